// A Session runs the view with no terminal.
import ./grid { Cell }

type Screen { app: App, session: ui.Session }

fn Screen.new() -> Screen {
  Screen { app: App.new(1), session: ui.Session.new((80, 24)) }
}

fn Screen.text(edit self) -> Text {
  edit app = @app
  @session.render((edit provider) => with ui.View = edit provider { show(edit app) }).text()
}

// Types the keys, lets some ticks pass, and returns what's on the screen.
fn Screen.play(edit self, keys: Str, ticks: Int = 0) -> Text {
  @session.send_keys(keys)
  for _ in 0..ticks {
    _ = @text()
    @session.advance(day.tick_length)
  }

  @text()
}

test "the screen shows the tree, the scout and the keys" {
  var screen = Screen.new()
  expect screen.text().contains(each("╰────┬────╯", "@", "quit"))
}

test "arrows, WASD and HJKL all steer the scout" {
  var screen = Screen.new()
  _ = screen.play(each("\x1b[A\x1b[D", "wa", "kh"), 40)
  expect screen.app.day.scout.cell == Cell { column: 14, row: 11 }
}

test "Space lays a trail, which shows its direction without color" {
  var screen = Screen.new()
  expect not screen.play("w", 10).contains("↑")
  expect screen.play(" a", 20).contains("←──←")
}

test "a trail past a thorn draws its ants out" {
  var screen = Screen.new()
  expect screen.text().contains("50 in thorns, 0 on branches")
  expect screen.play(" w", 80).contains("40 in thorns, 10 on branches")
}

test "every leaf is drawn at dawn" {
  var screen = Screen.new()
  expect screen.text().count("♣") == screen.app.day.crown.leaves()
}

test "the giraffe's next branch is marked before it comes into view" {
  var screen = Screen.new()
  dawn = screen.text()
  expect dawn.contains(" ? ") and not dawn.contains(" ! ") and not dawn.contains("▀")
  expect screen.play("", 125).contains(" ! ")
  expect screen.play("", 100).contains("▀")
}

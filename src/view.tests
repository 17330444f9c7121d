import ./day { Day }
import ./game { Game }
import ./grid { Cell }
import ./places { left_fork }

test "the screen shows the tree, the scout and the keys" {
  var game = Game.playing()
  expect game.text().contains(each("╰────┬────╯", "@", "quit"))
}

// Where some text starts on the screen.
fn place_of(text: Str, shown: Str) -> Cell? {
  for row, line in shown.lines() {
    if line.cut_text(text) is (before, some(_)) { return Cell { column: before.char_count(), row } }
  }

  none
}

test "the game is centered in a larger terminal" {
  (size, day_at, scout_at) = each(
    ((80, 24), Cell { column: 1, row: 0 }, Cell { column: 39, row: 20 }),
    ((100, 30), Cell { column: 11, row: 3 }, Cell { column: 49, row: 23 }),
    ((101, 31), Cell { column: 11, row: 3 }, Cell { column: 49, row: 23 }),
  )
  var game = Game.playing()
  game.session.resize(size)
  expect place_of("Day 1/5", game.text()) == day_at and place_of("@", game.text()) == scout_at
}

test "arrows, WASD and HJKL all steer the scout" {
  var game = Game.playing()
  _ = game.play(each("\x1b[A\x1b[D", "wa", "kh"), 40)
  expect game.app.season.today.scout.cell == left_fork
}

test "Space lays a trail, which shows its direction without color" {
  var game = Game.playing()
  expect not game.play("w", 10).contains("↑")
  expect game.play(" a", 20).contains("←──←")
}

test "a trail past a thorn draws its ants out" {
  var game = Game.playing()
  expect game.text().contains("30 in thorns, 0 on branches")
  expect game.play(" w", 80).contains("20 in thorns, 10 on branches")
}

test "the first trail goes as README.md shows, whatever the giraffe does" {
  var game = Game.playing(seed: each(0..4))
  expect game.text().contains("Ants: 30 in thorns, 0 on branches, 0 on giraffe")
  expect game.play(" ", 10).contains("SCENT ON")
  _ = game.play("\x1b[A", each(0, 40))
  shown = game.play("\x1b[D", 12 * 20)
  expect shown.contains("Ants: 10 in thorns, 20 on branches, 0 on giraffe")
  expect game.app.season.today.colony.count_at(left_fork) == 20
  expect game.app.season.today.scout.cell == left_fork and shown.lines()[11].contains("20")
}

test "an empty thorn is hollow and has no count, until its ants come home" {
  var game = Game.playing()
  expect around_trunk_thorn(game.play(" \x1b[A", 5 * 20)) == ("○", "")
  later = game.play("", 25 * 20)
  expect around_trunk_thorn(later) == ("●", "10") and later.contains("Ants: 30 in thorns")
}

// How the trunk's thorn is drawn, and the digits that are near it.
fn around_trunk_thorn(shown: Str) -> (Text, Text) {
  rows = shown.lines()[17..=19].map(line => line.pad_end(240).char_list())
  digits = rows.flat_map(row => row[37..=41].filter(char => char.is_digit()))
  ("{rows[1][39]}", digits.map(char => "{char}").join(""))
}

test "every leaf is drawn at dawn" {
  var game = Game.playing()
  expect game.text().count("♣") + game.text().count("^") == game.app.season.today.crown.leaves()
}

test "the giraffe's next branch is marked before it comes into view" {
  var game = Game.playing()
  dawn = game.text()
  expect dawn.contains(" ? ") and not dawn.contains(" ! ")
  expect game.play("", 125).contains(" ! ")

  // The sun is the only thing with this glyph until the giraffe walks in.
  expect game.text().count("▀") == 2
  expect game.play("", 100).count("▀") > 2
}

test "nothing moves until the instructions are dismissed" {
  var game = Game.new()
  expect game.play(" w", 20).contains("Press Enter to begin an ordinary season")
  expect game.app.season.today.ticks == 0
}

test "a pause stops the clock and shows the instructions" {
  var game = Game.playing()
  expect game.play(each("p", "P", "?"), 40).contains("AMBUSH")
  expect game.app.season.today.ticks == 0
  expect game.play("\r", 20).contains("Day 1/5 69s")
}

test "the instructions fit the smallest terminal, and say that a guarded branch can be bitten again" {
  var game = Game.new()
  (stage, card) =
    each((app.Stage.welcome, cards.welcome()), (app.Stage.paused, cards.paused(:ordinary)))
  game.app.stage = stage
  frame = boxed(card)
  expect frame.columns <= 80 and frame.rows <= 24
  expect card.lines.all(line => game.text().contains(line))
  expect game.text().contains(each("choose again", "most tempting gets a second bite"))
}

test "Esc pauses too" {
  var game = Game.playing()
  expect game.play("\x1b", 40).contains("Paused")
}

test "in a pause, the pause keys leave the card up, and Enter carries on" {
  var game = Game.playing()
  card = game.play("p")
  expect card.contains("Paused") and game.play(each("p", "?", "\x1b"), 20) == card
  expect not game.play("\r", 20).contains("Paused") and game.text().contains("Day 1/5 69s")
}

test "a terminal that's too small holds the game until it's enlarged" {
  var game = Game.playing()
  game.session.resize(each((79, 24), (80, 23)))
  expect game.play("", 20).contains("waiting for a terminal of 80 by 24")
  expect game.app.season.today.ticks == 0
  game.session.resize((120, 40))
  expect game.play("", 20).contains("Day 1/5 69s")
}

fn Game.skip_to_dusk(edit self) -> Text {
  while @app.stage is :playing { @app.tick() }
  @text()
}

test "dusk reports the day, and a lost season can be started again" {
  var game = Game.playing()
  card = game.skip_to_dusk()
  saved = game.app.season.today.crown.leaves()
  expect card.contains("You saved {saved} of 84 leaves") and card.contains("a yearling")

  // Keys that were meant for the scout don't dismiss the card.
  expect game.play(" wasd", 5).contains("Dusk on day 1")
  expect game.play("\r").contains("Leaves {saved * 3 / 2}/{saved * 3 / 2}")
  expect game.skip_to_dusk().contains("The tree is stripped")
  expect game.play("\r").contains("Day 1/5 70s")
}

// Left alone, this seed's tree has 33 leaves after one day, and none after two.
const doomed_seed = 11

test "the card at dusk says what was saved, what it grows to and who comes tomorrow" {
  var game = Game.playing(doomed_seed)
  expect game.skip_to_dusk().contains(
    each(
      "You saved 33 of 84 leaves, with 0 ambushes.",
      "Overnight they grow to 49, on 4 branches.",
      "Tomorrow brings a yearling, who eats faster.",
      "It takes 4 ants to guard a branch, and 8 for an ambush.",
    )
  )
}

test "a stripped tree's card sums up the season, and the next tree's leaves are spread afresh" {
  var game = Game.playing(doomed_seed)
  first_spread = copy game.app.season.today.crown.branches
  _ = game.skip_to_dusk()
  game.press("\r")
  card = game.skip_to_dusk()
  for words in ["The tree is stripped", "It needed 16 to live.", "Saved each day: 33, 0 "] {
    expect card.contains(words)
  }

  expect game.play("\r").contains("Day 1/5 70s") and game.text().contains("Leaves 84/84")
  expect game.app.season.today.crown.branches != first_spread
}

test "any screen can be drawn at any size" (columns: u8, rows: u8, stage: app.Stage) {
  var game = Game.new()
  game.app.stage = stage
  game.session.resize((Int(columns), Int(rows)))
  game.press("q")
  asks = columns >= 80 and rows >= 24 and stage is :playing | :paused | :dusk
  expect game.session.has_quit() != asks
  game.press("y")
  expect game.session.has_quit()
}

test "every letter does the same in either case, on every screen" {
  letter = each("abcdefghijklmnopqrstuvwxyz".char_list())
  (stage, size) = (each(app.Stage.all), each((80, 24), (40, 10)))
  var lower = Game.new(), upper = Game.new()
  (lower.app.stage, upper.app.stage) = (stage, stage)
  is_asking = stage is :playing and each(false, true)
  (lower.app.is_asking_to_quit, upper.app.is_asking_to_quit) = (is_asking, is_asking)
  lower.session.resize(size)
  upper.session.resize(size)

  expect upper.play("{letter.upper_ascii()}") == lower.play("{letter}")
  expect upper.session.has_quit() == lower.session.has_quit()
  expect upper.app.stage == lower.app.stage
    and upper.app.keyboard.last_press == lower.app.keyboard.last_press
  expect upper.app.season.today.scout == lower.app.season.today.scout
}

test "an ambush, played by its keys, is announced" {
  var game = Game.playing()
  side = if game.app.season.today.forecast() is some(tip) and tip.column < 40 { "a" } else { "wd" }

  expect game.play(" w", 10).contains("SCENT ON")
  _ = game.play(side, 40)
  while not game.play("", 1).contains("lead them up now") { expect game.app.stage is :playing }

  today = game.app.season.today
  _ = game.play(if today.herd.leader.mouth.column < today.scout.cell.column { "a" } else { "d" })
  expect game.play("", 40).contains("AMBUSH!")
  expect game.play("", 40).contains("It has bolted")
}

test "a tree that flowers is shown in blossom" {
  var game = Game.playing()
  while game.app.season.sleep() {}
  game.app.stage = :dusk
  expect game.text().contains(each("The tree flowers!", "✿", "84, 126, 189, 224, 224"))
}

test "the count of a branch's guards doesn't cover the count of its stings" {
  var game = Game.playing()
  tip = game.app.season.today.forecast() else panic("bare")
  _ = game.play(if tip.column < 40 { " wa" } else { " wdwd" }, 50)
  _ = game.play(if tip.column < game.app.season.today.scout.cell.column { "a" } else { "d" })
  while not game.play("", 1).contains("it flinches") { expect game.app.stage is :playing }
  expect game.app.season.today.colony.count_at(tip) > 2 and game.text().contains("@×3")
}

test "Enter leads through five days, and then to a new tree" {
  var game = Game.playing()
  for number in 1..=5 {
    expect game.text().contains("Day {number}/5 70s")
    game.app.stage = :dusk
    game.press("\r")
  }

  expect game.text().contains("Day 1/5 70s") and game.text().contains("Leaves 84/84")
}

test "dusk comes early to a tree that's been stripped" {
  var game = Game.playing()
  game.app.season.today = Day.new(:calf, 1, 4, 1)
  expect game.skip_to_dusk().contains("The tree is stripped")
  expect game.app.season.today.ticks < day.length / 2
}

test "a tree that falls short of flowering just lives" {
  var game = Game.playing()
  while game.app.season.sleep() {}
  game.app.season.today = Day.new(:old_bull, 7, 149, 1)
  game.app.stage = :dusk
  expect game.text().contains("The tree lives") and not game.text().contains("✿")
}

test "on the first card, 2 opens a dry season, whose clock waits for Enter" {
  var game = Game.new()
  expect game.text().contains("an ordinary season, or 2 for a dry one.")
  expect game.play("2", 20).contains(each("The dry season", "with 110 leaves", "196", "STAMPEDE"))
  expect game.app.season.today.ticks == 0

  dawn = game.play("\r")
  expect ["Day 1/5 70s", "Leaves 196/196", "70 in thorns", "A yearling", "B calf"].all(
    words => dawn.contains(words)
  )
  expect dawn.count("♣") + dawn.count("^") == 196
  expect not game.play("", 120).contains("A!")
  expect game.play("", 1).contains("A!") and game.text().contains("B!")
}

test "on the first card, Enter starts an ordinary season" {
  var game = Game.playing()
  expect game.text().contains(each("Leaves 84/84", "30 in thorns", "Here comes a calf"))
  expect game.app.season.today.herd.companion is none
}

test "2 does nothing in play, in a pause, on a card that has a tomorrow, or in a small terminal" {
  var game = if each(true, false) { Game.in_dry_season() } else { Game.playing() }
  (stage, size) = each(
    (app.Stage.playing, (80, 24)),
    (:paused, (80, 24)),
    (:dusk, (80, 24)),
    (:briefing, (80, 24)),
    (:welcome, (40, 10)),
  )
  game.app.stage = stage
  game.session.resize(size)
  (before, seed) = (game.text(), game.app.seed)
  expect game.play("2") == before and game.app.stage == stage and game.app.seed == seed
  expect not before.contains("or 2 for")
}

test "any season's last card offers both seasons" {
  var game = if each(true, false) { Game.in_dry_season() } else { Game.playing() }
  (is_day_five, saved) = each((false, 15), (true, 15), (true, 109), (true, 196))
  while is_day_five and game.app.season.sleep() {}
  game.app.season.today = Day.new(:calf, 7, saved, 1)
  game.app.stage = :dusk
  expect game.text().contains("an ordinary season, or 2 for a dry one.")

  (key, shown) = each(("\r", "Leaves 84/84"), ("2", "The dry season"))
  expect game.play(key).contains(shown) and game.text().contains("Day 1/5 70s")
  expect (game.app.season.climate is :dry) == (key == "2")
}

test "a pause in a dry season fits the smallest terminal, with that season's rules and the usual ones" {
  var game = Game.in_dry_season()
  (shown, card) = (game.play("p"), cards.paused(:dry))
  expect boxed(card).columns <= 80 and boxed(card).rows <= 24
  expect (card.lines + cards.briefing().lines).all(line => shown.contains(line))
  expect ["You are the scout", "GUARD", "AMBUSH", "Old trails", "Press Enter", "Day 1/5 70s"].all(
    words => shown.contains(words)
  )
  expect game.play("\r", 20).contains("Day 1/5 69s") and game.app.season.climate is :dry
}

test "the first card and both pauses say how to take back a turn, and leave the top line in view" {
  var game = Game.new()
  for key in each("", "\rp", "2\rp").chars { game.press("{key}") }
  expect game.text().contains(each("Backspace or u takes back a turn.", "Day 1/5 70s"))
}

const question = "Press y to quit"

test "in play, q asks first, with the game standing still, and only y or Enter answers" {
  var game = Game.playing()
  expect not game.play("y").contains(question) and not game.session.has_quit()
  asked = game.play("q")
  expect not game.session.has_quit() and asked.contains(question)
  for key in ["q", "\x1b[A", " ", "2"] { expect game.play(key, 20) == asked }
  expect not game.session.has_quit() and game.app.season.today.ticks == 0

  expect game.play("\r", 20).contains("Day 1/5 69s") and game.text().contains("scent off")
  expect game.app.season.today.scout.cell == Cell { column: 39, row: 19 }
  expect game.play("Q").contains(question) and not game.session.has_quit()
  game.press("Y")
  expect game.session.has_quit()
}

test "q asks at dusk and in a pause, and Enter goes back to that card" {
  var game = Game.playing()
  card = if each(true, false) { game.skip_to_dusk() } else { game.play("p") }
  expect game.play("q").contains(question) and not game.session.has_quit()
  expect game.play("\r", 20) == card and game.app.season.day_number() == 1
}

test "q quits at once on the first card, a dry season's opening card and a season's last" {
  var game = Game.new()
  (keys, days, title) = each(
    ("", 0, "Ants Against the Giraffe"),
    ("2", 0, "The dry season"),
    ("", 2, "The tree is stripped"),
  )
  game.press(keys)
  for _ in 0..days {
    game.press("\r")
    _ = game.skip_to_dusk()
  }

  expect game.text().contains(title)
  game.press("q")
  expect game.session.has_quit()
}

// Every key that's one byte, apart from Ctrl-C, and the arrows.
fn keys_but_ctrl_c() -> List<Text> {
  bytes = List.filled_by(128, byte => "{Char(u8(byte))}").filter(key => key != "\x03")
  bytes + ["\x1b[A", "\x1b[B", "\x1b[C", "\x1b[D"]
}

test "no one key quits a season that's under way" {
  var game = if each(true, false) { Game.in_dry_season() } else { Game.playing() }
  for _ in 1..each(1, 4) { expect game.app.season.sleep() }
  game.app.stage = each(app.Stage.playing, :paused, :dusk)
  game.session.resize(each((80, 24), (120, 40)))
  for key in keys_but_ctrl_c() {
    var slipped = copy game

    // A finger can stay on the wrong key long enough for it to repeat.
    for _ in 0..2 { slipped.press(key) }
    expect not slipped.session.has_quit()
  }
}

test "no key but y or Enter answers the question, or changes what's behind it" {
  var game = Game.playing()
  game.app.stage = each(app.Stage.playing, :paused, :dusk)
  (behind, asked) = (game.text(), game.play("q"))

  // Ctrl-Z suspends the program, and a Session has no way to resume.
  for key in keys_but_ctrl_c().filter(key => key is not "y" | "Y" | "\r" | "\x1a") {
    expect game.play(key, 2) == asked and not game.session.has_quit()
  }

  expect game.play("\r") == behind and game.app.season.today.scout.is_resting()
}

test "a terminal that's too small hides the question, so q quits at once and y doesn't" {
  var game = Game.playing()
  asked = game.play("q")
  game.session.resize((79, 24))
  expect game.play("y\r").contains("waiting for a terminal") and not game.session.has_quit()
  game.session.resize((80, 24))
  expect game.text() == asked
  game.session.resize((79, 24))
  game.press("q")
  expect game.session.has_quit()
}

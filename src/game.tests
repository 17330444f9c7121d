// The game on a screen with no terminal, for any test to type into and read.
import extra/term_ui as ui
import extra/tui
import ./app { App }
import ./day { Day }
import ./days { go_to }
import ./grid { Cell, Direction }
import ./keystrokes { left, up }
import ./places { left_fork }
import ./tree
import ./view

pub data Game { app: App, session: ui.Session }

// It's on the first card.
pub fn Game.new(seed: Int = 1) -> Game {
  Game { app: App.new(seed), session: ui.Session.new((80, 24)) }
}

pub fn Game.playing(seed: Int = 1) -> Game {
  var game = Game.new(seed)
  game.press("\r")
  game
}

pub fn Game.in_dry_season() -> Game {
  var game = Game.new()
  game.press("2")
  game.press("\r")
  game
}

// The scout starts from this place on a full-grown tree.
pub fn Game.full_grown(start: Cell = tree.foot) -> Game {
  var game = Game.playing()
  game.app.season.today = Day.new(:calf, tree.max_boughs, 224, 1)
  _ = go_to(edit game.app.season.today, start)
  game
}

pub fn Game.at_left_fork() -> Game {
  var game = Game.playing()
  for key in [up, left] {
    game.press(key)
    _ = game.stopping_place()
  }

  expect game.app.season.today.scout.cell == left_fork
  game
}

// Runs the view on the keys that were sent and the timers that are due.
pub fn Game.frame(edit self) -> tui.Frame {
  edit state = @app
  @session.render((edit provider) => with ui.View = edit provider { view.show(edit state) })
}

pub fn Game.text(edit self) -> Text { @frame().text() }

pub fn Game.press(edit self, key: Str) {
  @session.send_keys(key)
  _ = @frame()
}

pub fn Game.type_keys(edit self, keys: [Str], gap: Duration) {
  for key in keys {
    @press(key)
    @wait(gap)
  }
}

// Types the keys all at once, lets some ticks pass, and returns what's on the screen.
pub fn Game.play(edit self, keys: Str, ticks: Int = 0) -> Text {
  @session.send_keys(keys)
  for _ in 0..ticks {
    _ = @frame()
    @session.advance(day.tick_length)
  }

  @text()
}

// Stops at each of the view's timers, so that no tick is missed.
pub fn Game.wait(edit self, time: Duration) {
  var remaining = time
  while remaining > 0ms {
    step = min(remaining, @session.next_timeout() else remaining)
    @session.advance(step)
    _ = @frame()
    remaining -= step
  }
}

// Plays on until the scout stands still. It draws nothing, which would be slow.
pub fn Game.stopping_place(edit self) -> Cell {
  while not @app.season.today.scout.is_resting() { @app.tick() }
  @app.season.today.scout.cell
}

// Lets time pass, and returns each step that the scout took.
pub fn Game.steps_during(edit self, time: Duration) -> List<(Cell, Cell)> {
  var steps = List<(Cell, Cell)>(), remaining = time
  while remaining > 0ms {
    from = @app.season.today.scout.cell
    @wait(min(remaining, day.tick_length))
    remaining -= day.tick_length
    if @app.season.today.scout.cell != from { steps.push((from, @app.season.today.scout.cell)) }
  }

  steps
}

pub fn Game.stand_still(edit self, is_paused: Bool) {
  if is_paused { @press("p") } else { @session.resize((79, 24)) }
}

pub fn Game.carry_on(edit self) {
  @session.resize((80, 24))
  @press("\r")
}

pub fn Game.is_laying(self) -> Bool { @app.season.today.scout.is_laying }

pub fn Game.directions_waiting(self) -> List<Direction> {
  @app.season.today.scout.turns.map(turn => turn.direction)
}

// Direction keys that are typed ahead or held down, sent to the view with real times between them.
import extra/term_ui as ui
import ./app { App }
import ./grid { Cell, Direction }
import ./view

const up = "\x1b[A"
const down = "\x1b[B"
const right = "\x1b[C"
const left = "\x1b[D"

// Places on the first day's tree.
const left_fork = Cell { column: 14, row: 11 }
const foot_of_right_bough = Cell { column: 39, row: 14 }
const top_fork = Cell { column: 39, row: 8 }
const top_left_tip = Cell { column: 34, row: 7 }
const top_right_tip = Cell { column: 44, row: 6 }
const rightmost_tip = Cell { column: 69, row: 10 }

type Game { app: App, session: ui.Session }

fn Game.new() -> Game {
  var game = Game { app: App.new(1), session: ui.Session.new((80, 24)) }
  game.press("\r")
  game
}

fn Game.at_left_fork() -> Game {
  var game = Game.new()
  for key in [up, left] {
    game.press(key)
    _ = game.stopping_place()
  }

  expect game.app.season.today.scout.cell == left_fork
  game
}

fn Game.draw(edit self) {
  edit state = @app
  _ = @session.render((edit provider) => with ui.View = edit provider { view.show(edit state) })
}

fn Game.press(edit self, key: Str) {
  @session.send_keys(key)
  @draw()
}

// Stops at each of the view's timers, so that no tick is missed.
fn Game.wait(edit self, time: Duration) {
  var remaining = time
  while remaining > 0ms {
    step = min(remaining, @session.next_timeout() else remaining)
    @session.advance(step)
    @draw()
    remaining -= step
  }
}

fn Game.type_keys(edit self, keys: [Str], gap: Duration) {
  for key in keys {
    @press(key)
    @wait(gap)
  }
}

// Plays on until the scout stands still. It draws nothing, which would be slow.
fn Game.stopping_place(edit self) -> Cell {
  while not @app.season.today.scout.is_resting() { @app.tick() }
  @app.season.today.scout.cell
}

test "a turn typed ahead counts even if it's the same as the one before" {
  var game = Game.at_left_fork()
  game.type_keys(each([down, up, up, right], ["s", "w", "k", "d"]), 250ms)
  expect game.stopping_place() == top_right_tip
}

test "a trail typed ahead leaves the bough beside it alone" {
  var game = Game.at_left_fork()
  game.type_keys([" ", down, up, up, right], 250ms)
  expect game.stopping_place() == top_right_tip

  today = game.app.season.today
  expect not today.scout.is_laying
  var cell = left_fork
  while today.tree.way_toward(cell, top_right_tip) is some(way) {
    expect today.trails.strength(cell, way) > 0
    cell = cell.step(way)
  }

  right_bough = today.tree.cells().filter(each => each.column > 39 and each.row >= 10)
  expect right_bough.all(each => today.trails.leaving(each) + today.trails.arriving(each) == 0)
  expect today.colony.count_inside(Cell { column: 53, row: 13 }) == 10
}

test "a quick pair of the same turn counts twice" {
  var game = Game.at_left_fork()
  game.type_keys([down, up, right, right], 150ms)
  expect game.stopping_place() == rightmost_tip
}

test "a turn typed ahead that leads nowhere is skipped" {
  var game = Game.at_left_fork()
  game.type_keys([down, up, up, up, left], 250ms)
  expect game.stopping_place() == top_left_tip
}

test "a key that's held on the way to a fork counts once" {
  var game = Game.at_left_fork()
  game.type_keys([down] + List.filled(10, up), 30ms)
  expect game.stopping_place() == foot_of_right_bough
}

test "a key that stays held runs through one fork after another" {
  var game = Game.new()
  game.type_keys(List.filled(67, up), 30ms)
  expect game.stopping_place() == top_fork
}

// Direction keys, typed ahead or held down, sent to the view with real times between them.
import ./days { go_to, take_turns }
import ./game { Game }
import ./grid { Cell, Direction }
import ./keystrokes { KeySet, PressGap, RepeatGap, down, left, right, up }
import ./places {
  far_tip, full_tree, left_fork, second_fork, stops, top_fork, top_left_tip, top_right_tip, way,
}
import ./tree

// ---- Typing ahead ----

test "a turn typed ahead counts even if it's the same as the one before" {
  var game = Game.at_left_fork()
  game.type_keys(each([down, up, up, right], ["s", "w", "k", "d"]), 250ms)
  expect game.stopping_place() == top_right_tip
}

test "a trail typed ahead leaves the bough beside it alone" {
  var game = Game.at_left_fork()
  game.type_keys([" ", down, up, up, right], 250ms)
  expect game.stopping_place() == top_right_tip

  today = game.app.season.today
  expect not today.scout.is_laying
  var cell = left_fork
  while today.tree.way_toward(cell, top_right_tip) is some(way) {
    expect today.trails.strength(cell, way) > 0
    cell = cell.step(way)
  }

  right_bough = today.tree.cells().filter(each => each.column > 39 and each.row >= 10)
  expect right_bough.all(each => today.trails.leaving(each) + today.trails.arriving(each) == 0)
  expect today.colony.count_inside(Cell { column: 53, row: 13 }) == 10
}

test "a quick pair of the same turn counts twice" {
  var game = Game.at_left_fork()
  game.type_keys([down, up, right, right], 150ms)
  expect game.stopping_place() == far_tip
}

test "a turn typed ahead that leads nowhere is skipped" {
  var game = Game.at_left_fork()
  game.type_keys([down, up, up, up, left], 250ms)
  expect game.stopping_place() == top_left_tip
}

test "keys count however quick they are, if each differs from the one before" {
  var game = Game.at_left_fork()
  game.type_keys([down, up, left, up], 10ms)
  expect game.stopping_place() == top_fork
}

test "every route to a tip can be typed ahead at ten keys a second" {
  var game = Game.full_grown(each(stops))
  tip = each(full_tree.tips)
  var patient = copy game.app.season.today
  game.type_keys(go_to(edit patient, tip).map(turn => KeySet.arrows.key(turn)), 100ms)
  expect game.stopping_place() == tip
}

data Keystroke { turn: Direction, keys: KeySet, ms_after: PressGap }
type Route = List<Keystroke> where it.size <= 12

test "any keys typed ahead end where they would with a wait at every fork" (
  start: u8,
  route: Route,
) {
  var game = Game.full_grown(stops[start % stops.size])
  var patient = copy game.app.season.today
  for stroke in route {
    take_turns(edit patient, [stroke.turn])
    game.press(stroke.keys.key(stroke.turn))
    game.wait(Duration.from_ms(stroke.ms_after))
  }

  expect game.stopping_place() == patient.scout.cell
}

test "a long route isn't lost or cut short, with Space pressed along the way" {
  var game = Game.full_grown(), patient = copy game.app.season.today
  for tip in [full_tree.tips[10], full_tree.tips[13], full_tree.tips[0], full_tree.tips[6]] {
    game.type_keys(go_to(edit patient, tip).map(turn => KeySet.arrows.key(turn)) + [" "], 100ms)
  }

  expect game.app.season.today.scout.turns.size > 12
  expect game.stopping_place() == full_tree.tips[6]
}

// ---- Holding a key ----

test "a key that's held on the way to a fork counts once" {
  var game = Game.at_left_fork()
  game.type_keys([down] + List.filled(10, up), 30ms)
  expect game.stopping_place() == second_fork
}

test "a key that stays held runs through one fork after another" {
  var game = Game.playing()
  game.type_keys(List.filled(67, up), 30ms)
  expect game.stopping_place() == top_fork
}

test "the same direction is a second press from a tenth of a second on, whichever key it's on" {
  var game = Game.at_left_fork()
  (gap, expected) = each((99ms, second_fork), (100ms, top_fork))

  // The limit mustn't depend on where the keys fall between two ticks.
  game.type_keys([down], each(1ms, 25ms, 49ms, 50ms))
  game.type_keys([up, each(up, "w", "k")], gap)
  expect game.stopping_place() == expected
}

test "Space doesn't turn a held key's next repeat into a press" {
  var game = Game.at_left_fork()
  game.type_keys([down, up, " ", up], 30ms)
  expect game.stopping_place() == second_fork
}

type Repeats = List<RepeatGap> where it.size <= 60

test "a held key never has more than one turn waiting" (
  start: u8,
  turn: Direction,
  keys: KeySet,
  ms_between: Repeats,
) {
  var game = Game.full_grown(stops[start % stops.size])
  game.press(keys.key(turn))
  for ms in ms_between {
    game.wait(Duration.from_ms(ms))
    game.press(keys.key(turn))
    expect game.directions_waiting() == [turn]
  }
}

// ---- Capital letters ----

test "capital letters steer too" {
  var game = Game.playing()
  game.type_keys(each(["W", "A"], ["K", "H"]), 250ms)
  expect game.stopping_place() == left_fork
}

test "a letter can be a repeat of itself in the other case" {
  var game = Game.at_left_fork()
  game.type_keys(["S", "W", "w", "W", "w", "W", "w", "W", "w", "W"], 30ms)
  expect game.stopping_place() == second_fork
}

// ---- While the game stands still ----

test "direction keys add no turn while the game stands still" {
  var game = Game.playing()
  if each(true, false) { game.press("p") } else { game.session.resize((79, 24)) }
  game.type_keys([up, left], 250ms)
  expect game.stopping_place() == tree.foot
}

test "a key that's held through a pause counts once" {
  var game = Game.at_left_fork()
  game.type_keys([down, up, "p"] + List.filled(10, up) + ["\r", up], 30ms)
  expect game.stopping_place() == second_fork
}

test "a key that's held while the terminal is too small counts once" {
  var game = Game.at_left_fork()
  game.type_keys([down, up], 30ms)
  for size in [(79, 24), (80, 24)] {
    game.session.resize(size)
    game.type_keys(List.filled(10, up), 30ms)
  }

  expect game.stopping_place() == second_fork
}

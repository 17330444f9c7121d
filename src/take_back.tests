// Take-backs, sent to the view with real times between the keys.
import ./app { App }
import ./day { Day }
import ./days { go_to }
import ./game { Game }
import ./grid { Cell, Direction }
import ./keyboard { Press }
import ./keystrokes { PressGap, backspace, down, left, right, up }
import ./places {
  first_fork, full_tree, left_fork, left_tip, second_fork, stops, top_fork, top_left_tip,
  top_right_tip, trunk_thorn, way,
}
import ./tree

// Presses each key and lets the scout stop. Returns where it ends up.
fn Game.walk(edit self, keys: [Str]) -> Cell {
  for key in keys {
    @type_keys([key], 100ms)
    _ = @stopping_place()
  }

  @app.season.today.scout.cell
}

// ---- Going back ----

test "Backspace in mid-run turns the scout around on the spot, and it stays at the fork" {
  var game = Game.playing()
  expect game.walk([up]) == first_fork
  game.press(left)
  way_out = game.steps_during(500ms)
  game.press(backspace)
  expect way_out.size == 10
  expect game.steps_during(500ms) == way_out.reversed().map(((from, to)) => (to, from))
  expect game.steps_during(2s).is_empty() and game.app.season.today.scout.cell == first_fork
}

test "each Backspace takes back one more turn, as far as dawn" {
  var game = Game.at_left_fork()
  for (steps, place) in [(29, first_fork), (4, tree.foot), (0, tree.foot)] {
    game.press(backspace)
    expect game.steps_during(2s).size == steps and game.app.season.today.scout.cell == place
  }
}

test "u takes back a turn too, in either case, and so does a Backspace that's sent as Ctrl-H" {
  var game = Game.at_left_fork()
  expect game.walk([each("u", "U", "\x08")]) == first_fork
}

test "neither the way back nor a turn that's been taken back can be taken back" {
  var game = Game.playing()
  expect game.walk([up, up, up, right]) == top_right_tip
  expect game.walk(["u"]) == top_fork
  expect game.walk([left]) == top_left_tip
  expect game.walk([backspace]) == top_fork
  game.press(backspace)
  expect game.steps_during(2s).size == 6 and game.app.season.today.scout.cell == second_fork
}

test "taking back a turn toward the foot runs the scout out again" {
  var game = Game.playing()
  expect game.walk([up, left, down]) == first_fork
  expect game.walk([backspace]) == left_fork
}

test "a turn can be taken back in a dry season" {
  var game = Game.in_dry_season()
  third_fork = Cell { column: 39, row: 12 }
  expect game.walk([up, up, up]) == third_fork
  game.press(left)
  expect game.steps_during(2s).size == 15
  expect game.walk([backspace]) == third_fork
  expect game.walk([up]) == Cell { column: 39, row: 11 }
}

test "a take-back undoes nothing else" {
  var game = Game.at_left_fork(), untouched = Game.at_left_fork()
  game.press(backspace)
  game.wait(15s)
  untouched.wait(15s)
  (today, usual) = (game.app.season.today, untouched.app.season.today)
  expect today.crown.eaten > 0 and today.crown == usual.crown
  expect today.ticks == usual.ticks and today.herd == usual.herd
}

test "Backspace does nothing while the game stands still, and each day starts with nothing" {
  var game = Game.playing()
  _ = game.walk([up])
  game.stand_still(is_paused: each(true, false))
  game.type_keys([backspace], 250ms)
  game.carry_on()
  expect game.stopping_place() == first_fork

  while game.app.stage is :playing { game.app.tick() }
  at_dusk = copy game.app.season.today.scout
  game.type_keys([backspace], 250ms)
  expect game.app.stage is :dusk and game.app.season.today.scout == at_dusk

  game.type_keys(["\r", backspace], 250ms)
  expect game.app.season.day_number() == 2 and game.stopping_place() == tree.foot
}

// ---- The scent on the way back ----

test "with the scent on, the way back turns the wrong trail around" {
  var game = Game.playing()
  _ = game.walk([" ", up])
  game.press(left)
  way_out = game.steps_during(500ms)
  expect game.walk([backspace]) == first_fork and game.is_laying()
  for (from, to) in way_out {
    trails = game.app.season.today.trails
    expect trails.strength(to, way(to, from)) > 0 and trails.strength(from, way(from, to)) == 0
  }

  game.wait(5s)
  ants = game.app.season.today.colony
  expect ants.count_at(first_fork) == 10 and ants.census().in_thorns == 20
  expect ants.count_inside(trunk_thorn) == 0
}

test "the way back from a tip has no scent, and leaves the trail to it" {
  var game = Game.playing()
  expect game.walk([" ", up, left, left]) == left_tip and not game.is_laying()
  expect game.walk([backspace]) == left_fork and not game.is_laying()
  var cell = left_fork
  while full_tree.way_toward(cell, left_tip) is some(onward) {
    expect game.app.season.today.trails.strength(cell, onward) > 0
    cell = cell.step(onward)
  }
}

test "the way back to a tip has scent, until the tip turns it off" {
  var game = Game.at_left_fork()
  expect game.walk([left, down, " ", backspace]) == left_tip and not game.is_laying()
  expect game.app.season.today.trails.arriving(left_tip) > 0
}

// ---- Quick and held take-backs ----

test "a route with take-backs in it can be typed ahead" {
  var game = Game.at_left_fork()

  // The second Left leads nowhere.
  keys = [down, up, up, left, left, backspace, "u", right, right, backspace, left]
  game.type_keys(keys, each(100ms, 250ms, 400ms))
  var patient = Game.at_left_fork()
  expect patient.walk(keys) == Cell { column: 59, row: 10 }
  expect game.stopping_place() == Cell { column: 59, row: 10 }
}

test "turns and take-backs count however quick they are, if they alternate" {
  var game = Game.at_left_fork()
  game.type_keys([backspace, up], 100ms)
  game.press("{up}{backspace}{up}{backspace}{up}")
  expect game.directions_waiting() == [:up, :up] and game.stopping_place() == top_fork
}

test "a Backspace that's held on the way back counts once" {
  var game = Game.at_left_fork()
  game.type_keys(List.filled(40, backspace), 30ms)
  expect game.stopping_place() == first_fork
}

test "a Backspace that stays held goes back one run after another" {
  var game = Game.playing()
  expect game.walk([up, up, up, right]) == top_right_tip
  (repeats, expected) = each((5, top_fork), (17, second_fork), (60, tree.foot))
  game.type_keys(List.filled(repeats, backspace), 30ms)
  expect game.stopping_place() == expected
}

test "a take-back is a second press from a tenth of a second on, whichever key it's on" {
  var game = Game.at_left_fork()
  (gap, expected) = each((99ms, first_fork), (100ms, tree.foot))
  game.wait(each(0ms, 1ms, 25ms, 49ms))
  game.type_keys([backspace, each(backspace, "u")], gap)
  expect game.stopping_place() == expected
}

test "a Backspace that's held while the game stands still counts once" {
  var game = Game.at_left_fork()
  game.press(backspace)
  game.stand_still(is_paused: each(true, false))
  game.type_keys(List.filled(10, backspace), 30ms)
  game.carry_on()
  game.press(backspace)
  expect game.stopping_place() == first_fork
}

// ---- Passing over the turns from a held direction key ----

// Holds a key for this long, with its first repeat at 250 ms.
fn Game.hold(edit self, key: Str, time: Duration) {
  @type_keys([key], 250ms)
  @type_keys(List.filled((time - 250ms).ms() / 30, key), 30ms)
  @press(key)
  @wait(Duration.from_ms((time - 250ms).ms() % 30))
}

test "after a long press of an arrow, Backspace turns the scout around" {
  var game = Game.playing()
  expect game.walk([up]) == first_fork
  game.hold(left, 500ms)
  game.wait(150ms)
  expect game.walk([backspace]) == first_fork
  expect game.walk([backspace]) == tree.foot
}

test "a second press with no repeat after it is taken back by itself" {
  var game = Game.playing()
  expect game.walk([up]) == first_fork
  game.type_keys([left], 250ms)
  game.type_keys([left], 400ms)
  expect game.walk([backspace]) == left_fork
}

test "the turns that a held key has already taken go back one at a time" {
  var game = Game.playing()
  game.hold(up, 1.5s)
  expect game.stopping_place() == top_fork
  game.press(backspace)
  expect game.steps_during(2s).size == 6 and game.app.season.today.scout.cell == second_fork
}

test "a hold's first repeat is passed over even if the game stands still for the next" {
  var game = Game.playing()
  expect game.walk([up]) == first_fork
  game.type_keys([left], 250ms)
  game.type_keys([left, "p", left, "\r"], 10ms)
  expect game.walk([backspace]) == first_fork
}

test "a hold that begins while the game stands still doesn't hide a turn that was pressed" {
  var game = Game.playing()
  expect game.walk([up]) == first_fork
  game.type_keys([left, left, "p"], 250ms)
  game.type_keys([left, "\r", left], 10ms)
  expect game.walk([backspace]) == left_fork
}

test "a press can be a first repeat of the direction key before a take-back" {
  var game = Game.at_left_fork()
  game.type_keys([down, up, up, backspace], 100ms)
  game.type_keys([up, up, backspace], 30ms)
  expect game.stopping_place() == first_fork
}

// A finger goes down on a key, and stays for some repeats. Then it may take back some turns.
data Touch { turn: Direction, repeats: Few, ms_after: PressGap, take_backs: Two }
type Few = Int where 0 <= it <= 4
type Two = Int where 0 <= it <= 2
type Touches = List<Touch> where it.size <= 8

// Where a take-back should leave the scout: at the last turn that the player pressed and the scout
// would take, or else at the last that it has taken. `were_pressed` says which of the waiting turns
// the player pressed.
fn place_to_go_back_to(take today: Day, were_pressed: [Bool]) -> Cell {
  var place = today.scout.turned_at.last() else today.scout.going_back_to else today.scout.cell
  while not today.scout.is_resting() {
    (from, taken) = (today.scout.cell, today.scout.turned_at.size)
    today.tick()
    used = were_pressed.size - today.scout.turns.size
    if today.scout.turned_at.size > taken and were_pressed[used - 1] { place = from }
  }

  place
}

// A game with no view, which is quick enough for many drawn cases.
type Undrawn { app: App, ms: Int = 0 }

fn Undrawn.now(self) -> Duration { Duration.from_ms(@ms) }

fn Undrawn.wait(edit self, ms: Int) {
  for _ in @ms / 50..(@ms + ms) / 50 { @app.tick() }
  @ms += ms
}

fn Undrawn.waiting(self) -> Int { @app.season.today.scout.turns.size }

test "however keys are held, a take-back undoes a turn that the player pressed or saw taken" (
  start: u8,
  touches: Touches,
) {
  var game = Undrawn { app: App.new(1) }, were_pressed = List<Bool>()
  game.app.season.today = Day.new(:calf, tree.max_boughs, 224, 1)
  _ = go_to(edit game.app.season.today, stops[start % stops.size])
  for touch in touches {
    for repeat in 0..=touch.repeats {
      if repeat > 0 {
        game.wait(if repeat == 1 { 250 } else { 30 })
      }

      before = game.waiting()
      game.app.steer(Press { turn: touch.turn, at: game.now() }, is_still: false)

      // A hold with one repeat can't be told from two presses.
      if game.waiting() > before { were_pressed.push(repeat == 0 or touch.repeats == 1) }
    }

    game.wait(touch.ms_after)
    for _ in 0..touch.take_backs {
      before = game.waiting()
      expected = place_to_go_back_to(game.app.season.today, were_pressed.last_items(before))
      game.app.take_back(game.now(), is_still: false)
      were_pressed.truncate(were_pressed.size - (before - game.waiting()))
      var left_alone = copy game.app.season.today
      while not left_alone.scout.is_resting() { left_alone.tick() }
      expect left_alone.scout.cell == expected
      game.wait(100)
    }
  }
}

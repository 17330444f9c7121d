// Space, tapped and held, sent to the view with real times between the keys.
import ./days { go_to }
import ./game { Game }
import ./grid { Direction }
import ./keystrokes { KeySet, RepeatGap, backspace, down, left, right, up }
import ./places { first_fork, full_tree, left_fork, left_tip, stops, way }
import ./tree

// ---- Taps ----

test "Space is a second tap from a tenth of a second on" {
  var game = Game.playing()
  (gap, expected) = each((100ms, [true, false, true, false]), (99ms, [true, true, true, true]))

  // The limit mustn't depend on where the keys fall between two ticks.
  game.wait(each(0ms, 1ms, 25ms, 49ms))
  for is_on in expected {
    game.type_keys([" "], gap)
    expect game.is_laying() == is_on
  }
}

test "a quick second Space is a repeat, even with a direction key between them" {
  var game = Game.playing()
  game.press(" {up} ")
  expect game.stopping_place() == first_fork and game.is_laying()
}

// ---- Holds ----

// A keyboard waits longer before a held key's first repeat than between the others.
fn Game.hold_space(edit self, repeats: Int) {
  @press(" ")
  @wait(400ms)
  @type_keys(List.filled(repeats, " "), 30ms)
}

test "holding Space leaves the scent on, whether it began on or off" {
  var game = Game.playing()
  if each(true, false) { game.type_keys([" "], 1s) }
  game.hold_space(each(2, 3, 10, 11))
  expect game.is_laying()
}

test "a run after holding Space draws the ants out" {
  var game = Game.playing()
  game.hold_space(11)
  game.type_keys([up, left], 250ms)
  game.wait(16s)
  today = game.app.season.today
  expect today.scout.cell == left_fork and today.colony.count_at(left_fork) == 20
  expect today.colony.census().in_thorns == 10
}

test "a hold lays an unbroken trail to a tip, and then the scent is off until a new press" {
  var game = Game.playing()
  game.type_keys([up, left, left], 250ms)
  game.hold_space(1)
  var cell = game.app.season.today.scout.cell
  game.type_keys(List.filled(each(100, 101) - 1, " "), 30ms)

  today = copy game.app.season.today
  expect today.scout.cell == left_tip and not game.is_laying()
  expect cell.column > left_fork.column
  while today.tree.way_toward(cell, left_tip) is some(way) {
    expect today.trails.strength(cell, way) > 0
    cell = cell.step(way)
  }

  game.wait(300ms)
  game.hold_space(each(0, 10, 11))
  expect game.is_laying()
}

test "a hold that has run into a tip gives no scent on the next day" {
  var game = Game.playing()
  game.type_keys([up, left, left], 250ms)
  game.hold_space(100)
  game.app.stage = :dusk
  game.type_keys(["\r", " ", " "], 30ms)
  expect game.app.season.day_number() == 2 and not game.is_laying()
}

type FirstDelay = Int where 100 <= it <= 700

test "from a held Space's second repeat, every step has scent as far as a tip, and none after it" (
  start: u8,
  goal: u8,
  began_on: Bool,
  first_delay: FirstDelay,
  ms_between: RepeatGap,
) {
  var game = Game.full_grown(stops[start % stops.size])
  if began_on { game.type_keys([" "], 1s) }

  // The route goes to a tip, and on to the foot.
  var patient = copy game.app.season.today
  route =
    go_to(edit patient, full_tree.tips[goal % full_tree.tips.size]) + go_to(edit patient, tree.foot)
  for turn in route { game.app.season.today.steer(turn) }
  game.type_keys([" "], Duration.from_ms(first_delay))
  game.press(" ")

  var has_met_tip = false
  for repeat in 2..=100 {
    for (from, to) in game.steps_during(Duration.from_ms(ms_between)) {
      if repeat > 2 {
        expect (game.app.season.today.trails.strength(from, way(from, to)) > 0) != has_met_tip
      }

      if full_tree.tips.has(to) { has_met_tip = true }
    }

    game.press(" ")
    expect game.is_laying() != has_met_tip
  }
}

// ---- Other keys during a hold ----

test "a take-back doesn't end a hold of Space" {
  var game = Game.at_left_fork()
  game.hold_space(3)
  game.type_keys([backspace, " "], 30ms)
  expect game.is_laying()
}

test "steering leaves no gap in the trail of a Space that goes on repeating" {
  var game = Game.playing(), now = 0ms
  late = each(0ms, 1ms, 10ms, 20ms, 29ms, 45ms)
  var keys: List<(Duration, Str)> = [(0ms, " "), (1s + late, up), (1.5s + late, left)]
  for ms in 400..=3200 by 30 { keys.push((Duration.from_ms(ms), " ")) }
  for (time, key) in keys.sorted_by(((time, _)) => time) {
    game.wait(time - now)
    game.press(key)
    now = time
  }

  var cell = tree.foot
  while full_tree.way_toward(cell, left_fork) is some(onward) {
    expect game.app.season.today.trails.strength(cell, onward) > 0
    cell = cell.step(onward)
  }

  while game.app.season.today.ticks < 19 * 20 { game.app.tick() }
  expect game.app.season.today.colony.count_at(left_fork) == 20
}

// The keys that do something, and one that doesn't.
const other_keys = [up, down, left, right, "w", "A", backspace, "u", "p", "q", "\r", "2", "x"]

data Interruption { key: u8, ms_before: RepeatGap, ms_to_space: RepeatGap }
type Interruptions = List<Interruption> where it.size <= 12

test "whatever keys come between a held Space's repeats, the scent stays on as far as a tip" (
  start: u8,
  interruptions: Interruptions,
) {
  var game = Game.full_grown(stops[start % stops.size]), has_met_tip = false
  game.type_keys([" ", " "], 0ms)
  for other in interruptions {
    // Together, the two waits are under a tenth of a second.
    keys = [(other.ms_before, other_keys[other.key % other_keys.size]), (other.ms_to_space, " ")]
    for (ms, key) in keys {
      steps = game.steps_during(Duration.from_ms(ms / 2))
      if steps.any(((_, to)) => full_tree.tips.has(to)) { has_met_tip = true }
      game.press(key)
      expect game.is_laying() != has_met_tip
    }
  }
}

// ---- While the game stands still ----

test "Space does nothing while the game stands still, but the next one can be a repeat of it" {
  var game = Game.playing()
  began_on = each(true, false)
  if began_on { game.type_keys([" "], 1s) }
  game.stand_still(is_paused: each(true, false))
  game.hold_space(each(2, 3))
  expect game.is_laying() == began_on
  game.carry_on()
  game.press(" ")
  expect game.is_laying()
}

test "a direction key doesn't end a hold of Space while the game stands still either" {
  var game = Game.playing()
  game.press(" ")
  game.stand_still(is_paused: each(true, false))
  game.press(up)
  game.carry_on()
  game.press(" ")
  expect game.is_laying()
}

test "after a tip, a new hold gives scent even if it began while the game stood still" {
  var game = Game.at_left_fork()
  game.press(left)
  expect game.stopping_place() == left_tip
  game.stand_still(is_paused: each(true, false))
  game.hold_space(3)
  game.carry_on()
  game.press(" ")
  expect game.is_laying()
}

// ---- Against a slow model ----

type Action = space | steer(Direction) | pause | enter | shrink | enlarge | dusk
data Move { action: Action, ms_after: Gap, spaces_after: FewRepeats }
type Gap = Int where 0 <= it <= 200
type FewRepeats = Int where 0 <= it <= 8
type Moves = List<Move> where it.size <= 12

// What Space should do, worked out the slow way from all that has happened.
type Event = space(at: Duration, is_repeat: Bool) | tip

fn is_repeat(history: [Event], now: Duration) -> Bool {
  history.last_where(event => event is not :tip) is some(:space(at, _)) and now - at < 100ms
}

fn is_past_tip(history: [Event]) -> Bool {
  history.last_where(event => event is :tip | :space(_, false)) is some(:tip)
}

test "whatever came before, a tap turns the scent on or off, and a repeat only on" (
  start: u8,
  moves: Moves,
) {
  var game = Game.full_grown(stops[start % stops.size])
  var history = List<Event>()
  var now = 0ms
  var is_too_small = false
  for move in moves {
    for action in [move.action] + List.filled(move.spaces_after, Action.space) {
      match action {
        :space => {
          is_held = is_repeat(history, now)
          history.push(:space(now, is_held))
          was_on = game.is_laying()
          is_still = game.app.stage is not :playing or is_too_small
          game.press(" ")
          expect game.is_laying()
            == if is_still or is_past_tip(history) { was_on } else { is_held or not was_on }
        }
        :steer(turn) => game.press(KeySet.arrows.key(turn))
        :pause => game.press("p")
        :enter => game.press("\r")
        :shrink | :enlarge => {
          is_too_small = action is :shrink
          game.session.resize((if is_too_small { 79 } else { 80 }, 24))
        }
        :dusk => game.app.stage = :dusk
      }

      gap = Duration.from_ms(move.ms_after)
      now += gap
      if game.steps_during(gap).any(((_, to)) => full_tree.tips.has(to)) { history.push(:tip) }
    }
  }
}

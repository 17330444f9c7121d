// Keys that are typed ahead or held down, sent to the view with real times between them.
import ./app { App }
import ./day { Day }
import ./days { go_to, take_turns }
import ./game { Game }
import ./grid { Cell, Direction }
import ./keyboard { Press }
import ./keystrokes { KeySet, PressGap, RepeatGap, backspace, down, left, right, up }
import ./places {
  far_tip, first_fork, full_tree, left_fork, left_tip, second_fork, top_fork, top_left_tip,
  top_right_tip, trunk_thorn,
}
import ./tree

test "a turn typed ahead counts even if it's the same as the one before" {
  var game = Game.at_left_fork()
  game.type_keys(each([down, up, up, right], ["s", "w", "k", "d"]), 250ms)
  expect game.stopping_place() == top_right_tip
}

test "a trail typed ahead leaves the bough beside it alone" {
  var game = Game.at_left_fork()
  game.type_keys([" ", down, up, up, right], 250ms)
  expect game.stopping_place() == top_right_tip

  today = game.app.season.today
  expect not today.scout.is_laying
  var cell = left_fork
  while today.tree.way_toward(cell, top_right_tip) is some(way) {
    expect today.trails.strength(cell, way) > 0
    cell = cell.step(way)
  }

  right_bough = today.tree.cells().filter(each => each.column > 39 and each.row >= 10)
  expect right_bough.all(each => today.trails.leaving(each) + today.trails.arriving(each) == 0)
  expect today.colony.count_inside(Cell { column: 53, row: 13 }) == 10
}

test "a quick pair of the same turn counts twice" {
  var game = Game.at_left_fork()
  game.type_keys([down, up, right, right], 150ms)
  expect game.stopping_place() == far_tip
}

test "a turn typed ahead that leads nowhere is skipped" {
  var game = Game.at_left_fork()
  game.type_keys([down, up, up, up, left], 250ms)
  expect game.stopping_place() == top_left_tip
}

test "a key that's held on the way to a fork counts once" {
  var game = Game.at_left_fork()
  game.type_keys([down] + List.filled(10, up), 30ms)
  expect game.stopping_place() == second_fork
}

test "a key that stays held runs through one fork after another" {
  var game = Game.playing()
  game.type_keys(List.filled(67, up), 30ms)
  expect game.stopping_place() == top_fork
}

test "the same direction is a second press from a tenth of a second on, whichever key it's on" {
  var game = Game.at_left_fork()
  (gap, expected) = each((99ms, second_fork), (100ms, top_fork))

  // The limit mustn't depend on where the keys fall between two ticks.
  game.type_keys([down], each(1ms, 25ms, 49ms, 50ms))
  game.type_keys([up, each(up, "w", "k")], gap)
  expect game.stopping_place() == expected
}

test "capital letters steer too" {
  var game = Game.playing()
  game.type_keys(each(["W", "A"], ["K", "H"]), 250ms)
  expect game.stopping_place() == left_fork
}

test "a letter can be a repeat of itself in the other case" {
  var game = Game.at_left_fork()
  game.type_keys(["S", "W", "w", "W", "w", "W", "w", "W", "w", "W"], 30ms)
  expect game.stopping_place() == second_fork
}

test "keys count however quick they are, if each differs from the one before" {
  var game = Game.at_left_fork()
  game.type_keys([down, up, left, up], 10ms)
  expect game.stopping_place() == top_fork
}

test "Space doesn't turn a held key's next repeat into a press" {
  var game = Game.at_left_fork()
  game.type_keys([down, up, " ", up], 30ms)
  expect game.stopping_place() == second_fork
}

test "a key that's held through a pause counts once" {
  var game = Game.at_left_fork()
  game.type_keys([down, up, "p"] + List.filled(10, up) + ["\r", up], 30ms)
  expect game.stopping_place() == second_fork
}

test "a key that's held while the terminal is too small counts once" {
  var game = Game.at_left_fork()
  game.type_keys([down, up], 30ms)
  for size in [(79, 24), (80, 24)] {
    game.session.resize(size)
    game.type_keys(List.filled(10, up), 30ms)
  }

  expect game.stopping_place() == second_fork
}

test "direction keys add no turn while the game stands still" {
  var game = Game.playing()
  if each(true, false) { game.press("p") } else { game.session.resize((79, 24)) }
  game.type_keys([up, left], 250ms)
  expect game.stopping_place() == tree.foot
}

// The foot, the forks and the tips of the full-grown tree.
const stops = full_tree.cells().filter(cell => full_tree.ways(cell).size != 2)

test "every route to a tip can be typed ahead at ten keys a second" {
  var game = Game.full_grown(each(stops))
  tip = each(full_tree.tips)
  var patient = copy game.app.season.today
  game.type_keys(go_to(edit patient, tip).map(turn => KeySet.arrows.key(turn)), 100ms)
  expect game.stopping_place() == tip
}

data Keystroke { turn: Direction, keys: KeySet, ms_after: PressGap }
type Route = List<Keystroke> where it.size <= 12

test "any keys typed ahead end where they would with a wait at every fork" (
  start: u8,
  route: Route,
) {
  var game = Game.full_grown(stops[start % stops.size])
  var patient = copy game.app.season.today
  for stroke in route {
    take_turns(edit patient, [stroke.turn])
    game.press(stroke.keys.key(stroke.turn))
    game.wait(Duration.from_ms(stroke.ms_after))
  }

  expect game.stopping_place() == patient.scout.cell
}

test "a long route isn't lost or cut short, with Space pressed along the way" {
  var game = Game.full_grown(), patient = copy game.app.season.today
  for tip in [full_tree.tips[10], full_tree.tips[13], full_tree.tips[0], full_tree.tips[6]] {
    game.type_keys(go_to(edit patient, tip).map(turn => KeySet.arrows.key(turn)) + [" "], 100ms)
  }

  expect game.app.season.today.scout.turns.size > 12
  expect game.stopping_place() == full_tree.tips[6]
}

fn Game.directions_waiting(self) -> List<Direction> {
  @app.season.today.scout.turns.map(turn => turn.direction)
}

type Repeats = List<RepeatGap> where it.size <= 60

test "a held key never has more than one turn waiting" (
  start: u8,
  turn: Direction,
  keys: KeySet,
  ms_between: Repeats,
) {
  var game = Game.full_grown(stops[start % stops.size])
  game.press(keys.key(turn))
  for ms in ms_between {
    game.wait(Duration.from_ms(ms))
    game.press(keys.key(turn))
    expect game.directions_waiting() == [turn]
  }
}

fn Game.is_laying(self) -> Bool { @app.season.today.scout.is_laying }

// A keyboard waits longer before a held key's first repeat than between the others.
fn Game.hold_space(edit self, repeats: Int) {
  @press(" ")
  @wait(400ms)
  @type_keys(List.filled(repeats, " "), 30ms)
}

test "holding Space leaves the scent on, whether it began on or off" {
  var game = Game.playing()
  if each(true, false) { game.type_keys([" "], 1s) }
  game.hold_space(each(2, 3, 10, 11))
  expect game.is_laying()
}

test "a run after holding Space draws the ants out" {
  var game = Game.playing()
  game.hold_space(11)
  game.type_keys([up, left], 250ms)
  game.wait(16s)
  today = game.app.season.today
  expect today.scout.cell == left_fork and today.colony.count_at(left_fork) == 20
  expect today.colony.census().in_thorns == 10
}

test "Space is a second tap from a tenth of a second on" {
  var game = Game.playing()
  (gap, expected) = each((100ms, [true, false, true, false]), (99ms, [true, true, true, true]))

  // The limit mustn't depend on where the keys fall between two ticks.
  game.wait(each(0ms, 1ms, 25ms, 49ms))
  for is_on in expected {
    game.type_keys([" "], gap)
    expect game.is_laying() == is_on
  }
}

test "a quick second Space is a repeat, even with a direction key between them" {
  var game = Game.playing()
  game.press(" {up} ")
  expect game.stopping_place() == first_fork and game.is_laying()
}

test "a hold lays an unbroken trail to a tip, and then the scent is off until a new press" {
  var game = Game.playing()
  game.type_keys([up, left, left], 250ms)
  game.hold_space(1)
  var cell = game.app.season.today.scout.cell
  game.type_keys(List.filled(each(100, 101) - 1, " "), 30ms)

  today = copy game.app.season.today
  expect today.scout.cell == left_tip and not game.is_laying()
  expect cell.column > left_fork.column
  while today.tree.way_toward(cell, left_tip) is some(way) {
    expect today.trails.strength(cell, way) > 0
    cell = cell.step(way)
  }

  game.wait(300ms)
  game.hold_space(each(0, 10, 11))
  expect game.is_laying()
}

// Lets time pass, and returns each step that the scout took.
fn Game.steps_during(edit self, time: Duration) -> List<(Cell, Cell)> {
  var steps = List<(Cell, Cell)>(), remaining = time
  while remaining > 0ms {
    from = @app.season.today.scout.cell
    @wait(min(remaining, day.tick_length))
    remaining -= day.tick_length
    if @app.season.today.scout.cell != from { steps.push((from, @app.season.today.scout.cell)) }
  }

  steps
}

type FirstDelay = Int where 100 <= it <= 700

test "from a held Space's second repeat, every step has scent as far as a tip, and none after it" (
  start: u8,
  goal: u8,
  began_on: Bool,
  first_delay: FirstDelay,
  ms_between: RepeatGap,
) {
  var game = Game.full_grown(stops[start % stops.size])
  if began_on { game.type_keys([" "], 1s) }

  // The route goes to a tip, and on to the foot.
  var patient = copy game.app.season.today
  route =
    go_to(edit patient, full_tree.tips[goal % full_tree.tips.size]) + go_to(edit patient, tree.foot)
  for turn in route { game.app.season.today.steer(turn) }
  game.type_keys([" "], Duration.from_ms(first_delay))
  game.press(" ")

  var has_met_tip = false
  for repeat in 2..=100 {
    for (from, to) in game.steps_during(Duration.from_ms(ms_between)) {
      if repeat > 2 {
        expect (game.app.season.today.trails.strength(from, way(from, to)) > 0) != has_met_tip
      }

      if full_tree.tips.has(to) { has_met_tip = true }
    }

    game.press(" ")
    expect game.is_laying() != has_met_tip
  }
}

fn way(from: Cell, to: Cell) -> Direction {
  full_tree.way_toward(from, to) else panic("a step leads to another cell")
}

type Action = space | steer(Direction) | pause | enter | shrink | enlarge | dusk
data Move { action: Action, ms_after: Gap, spaces_after: FewRepeats }
type Gap = Int where 0 <= it <= 200
type FewRepeats = Int where 0 <= it <= 8
type Moves = List<Move> where it.size <= 12

// What Space should do, worked out the slow way from all that has happened.
type Event = space(at: Duration, is_repeat: Bool) | tip

fn is_repeat(history: [Event], now: Duration) -> Bool {
  history.last_where(event => event is not :tip) is some(:space(at, _)) and now - at < 100ms
}

fn is_past_tip(history: [Event]) -> Bool {
  history.last_where(event => event is :tip | :space(_, false)) is some(:tip)
}

test "whatever came before, a tap turns the scent on or off, and a repeat only on" (
  start: u8,
  moves: Moves,
) {
  var game = Game.full_grown(stops[start % stops.size])
  var history = List<Event>()
  var now = 0ms
  var is_too_small = false
  for move in moves {
    for action in [move.action] + List.filled(move.spaces_after, Action.space) {
      match action {
        :space => {
          is_held = is_repeat(history, now)
          history.push(:space(now, is_held))
          was_on = game.is_laying()
          is_still = game.app.stage is not :playing or is_too_small
          game.press(" ")
          expect game.is_laying()
            == if is_still or is_past_tip(history) { was_on } else { is_held or not was_on }
        }
        :steer(turn) => game.press(KeySet.arrows.key(turn))
        :pause => game.press("p")
        :enter => game.press("\r")
        :shrink | :enlarge => {
          is_too_small = action is :shrink
          game.session.resize((if is_too_small { 79 } else { 80 }, 24))
        }
        :dusk => game.app.stage = :dusk
      }

      gap = Duration.from_ms(move.ms_after)
      now += gap
      if game.steps_during(gap).any(((_, to)) => full_tree.tips.has(to)) { history.push(:tip) }
    }
  }
}

fn Game.stand_still(edit self, is_paused: Bool) {
  if is_paused { @press("p") } else { @session.resize((79, 24)) }
}

fn Game.carry_on(edit self) {
  @session.resize((80, 24))
  @press("\r")
}

test "Space does nothing while the game stands still, but the next one can be a repeat of it" {
  var game = Game.playing()
  began_on = each(true, false)
  if began_on { game.type_keys([" "], 1s) }
  game.stand_still(is_paused: each(true, false))
  game.hold_space(each(2, 3))
  expect game.is_laying() == began_on
  game.carry_on()
  game.press(" ")
  expect game.is_laying()
}

test "a direction key doesn't end a hold of Space while the game stands still either" {
  var game = Game.playing()
  game.press(" ")
  game.stand_still(is_paused: each(true, false))
  game.press(up)
  game.carry_on()
  game.press(" ")
  expect game.is_laying()
}

test "after a tip, a new hold gives scent even if it began while the game stood still" {
  var game = Game.at_left_fork()
  game.press(left)
  expect game.stopping_place() == left_tip
  game.stand_still(is_paused: each(true, false))
  game.hold_space(3)
  game.carry_on()
  game.press(" ")
  expect game.is_laying()
}

test "a hold that has run into a tip gives no scent on the next day" {
  var game = Game.playing()
  game.type_keys([up, left, left], 250ms)
  game.hold_space(100)
  game.app.stage = :dusk
  game.type_keys(["\r", " ", " "], 30ms)
  expect game.app.season.day_number() == 2 and not game.is_laying()
}

// Presses each key and lets the scout stop. Returns where it ends up.
fn Game.walk(edit self, keys: [Str]) -> Cell {
  for key in keys {
    @type_keys([key], 100ms)
    _ = @stopping_place()
  }

  @app.season.today.scout.cell
}

test "Backspace in mid-run turns the scout around on the spot, and it stays at the fork" {
  var game = Game.playing()
  expect game.walk([up]) == first_fork
  game.press(left)
  way_out = game.steps_during(500ms)
  game.press(backspace)
  expect way_out.size == 10
  expect game.steps_during(500ms) == way_out.reversed().map(((from, to)) => (to, from))
  expect game.steps_during(2s).is_empty() and game.app.season.today.scout.cell == first_fork
}

test "each Backspace takes back one more turn, as far as dawn" {
  var game = Game.at_left_fork()
  for (steps, place) in [(29, first_fork), (4, tree.foot), (0, tree.foot)] {
    game.press(backspace)
    expect game.steps_during(2s).size == steps and game.app.season.today.scout.cell == place
  }
}

test "u takes back a turn too, in either case, and so does a Backspace that's sent as Ctrl-H" {
  var game = Game.at_left_fork()
  expect game.walk([each("u", "U", "\x08")]) == first_fork
}

test "neither the way back nor a turn that's been taken back can be taken back" {
  var game = Game.playing()
  expect game.walk([up, up, up, right]) == top_right_tip
  expect game.walk(["u"]) == top_fork
  expect game.walk([left]) == top_left_tip
  expect game.walk([backspace]) == top_fork
  game.press(backspace)
  expect game.steps_during(2s).size == 6 and game.app.season.today.scout.cell == second_fork
}

test "taking back a turn toward the foot runs the scout out again" {
  var game = Game.playing()
  expect game.walk([up, left, down]) == first_fork
  expect game.walk([backspace]) == left_fork
}

test "with the scent on, the way back turns the wrong trail around" {
  var game = Game.playing()
  _ = game.walk([" ", up])
  game.press(left)
  way_out = game.steps_during(500ms)
  expect game.walk([backspace]) == first_fork and game.is_laying()
  for (from, to) in way_out {
    trails = game.app.season.today.trails
    expect trails.strength(to, way(to, from)) > 0 and trails.strength(from, way(from, to)) == 0
  }

  game.wait(5s)
  ants = game.app.season.today.colony
  expect ants.count_at(first_fork) == 10 and ants.census().in_thorns == 20
  expect ants.count_inside(trunk_thorn) == 0
}

test "the way back from a tip has no scent, and leaves the trail to it" {
  var game = Game.playing()
  expect game.walk([" ", up, left, left]) == left_tip and not game.is_laying()
  expect game.walk([backspace]) == left_fork and not game.is_laying()
  var cell = left_fork
  while full_tree.way_toward(cell, left_tip) is some(onward) {
    expect game.app.season.today.trails.strength(cell, onward) > 0
    cell = cell.step(onward)
  }
}

test "the way back to a tip has scent, until the tip turns it off" {
  var game = Game.at_left_fork()
  expect game.walk([left, down, " ", backspace]) == left_tip and not game.is_laying()
  expect game.app.season.today.trails.arriving(left_tip) > 0
}

test "Backspace does nothing while the game stands still, and each day starts with nothing" {
  var game = Game.playing()
  _ = game.walk([up])
  game.stand_still(is_paused: each(true, false))
  game.type_keys([backspace], 250ms)
  game.carry_on()
  expect game.stopping_place() == first_fork

  while game.app.stage is :playing { game.app.tick() }
  at_dusk = copy game.app.season.today.scout
  game.type_keys([backspace], 250ms)
  expect game.app.stage is :dusk and game.app.season.today.scout == at_dusk

  game.type_keys(["\r", backspace], 250ms)
  expect game.app.season.day_number() == 2 and game.stopping_place() == tree.foot
}

test "a turn can be taken back in a dry season" {
  var game = Game.in_dry_season()
  third_fork = Cell { column: 39, row: 12 }
  expect game.walk([up, up, up]) == third_fork
  game.press(left)
  expect game.steps_during(2s).size == 15
  expect game.walk([backspace]) == third_fork
  expect game.walk([up]) == Cell { column: 39, row: 11 }
}

test "a take-back undoes nothing else" {
  var game = Game.at_left_fork(), untouched = Game.at_left_fork()
  game.press(backspace)
  game.wait(15s)
  untouched.wait(15s)
  (today, usual) = (game.app.season.today, untouched.app.season.today)
  expect today.crown.eaten > 0 and today.crown == usual.crown
  expect today.ticks == usual.ticks and today.herd == usual.herd
}

test "a route with take-backs in it can be typed ahead" {
  var game = Game.at_left_fork()

  // The second Left leads nowhere.
  keys = [down, up, up, left, left, backspace, "u", right, right, backspace, left]
  game.type_keys(keys, each(100ms, 250ms, 400ms))
  var patient = Game.at_left_fork()
  expect patient.walk(keys) == Cell { column: 59, row: 10 }
  expect game.stopping_place() == Cell { column: 59, row: 10 }
}

test "a Backspace that's held on the way back counts once" {
  var game = Game.at_left_fork()
  game.type_keys(List.filled(40, backspace), 30ms)
  expect game.stopping_place() == first_fork
}

test "a Backspace that stays held goes back one run after another" {
  var game = Game.playing()
  expect game.walk([up, up, up, right]) == top_right_tip
  (repeats, expected) = each((5, top_fork), (17, second_fork), (60, tree.foot))
  game.type_keys(List.filled(repeats, backspace), 30ms)
  expect game.stopping_place() == expected
}

test "a take-back is a second press from a tenth of a second on, whichever key it's on" {
  var game = Game.at_left_fork()
  (gap, expected) = each((99ms, first_fork), (100ms, tree.foot))
  game.wait(each(0ms, 1ms, 25ms, 49ms))
  game.type_keys([backspace, each(backspace, "u")], gap)
  expect game.stopping_place() == expected
}

test "a Backspace that's held while the game stands still counts once" {
  var game = Game.at_left_fork()
  game.press(backspace)
  game.stand_still(is_paused: each(true, false))
  game.type_keys(List.filled(10, backspace), 30ms)
  game.carry_on()
  game.press(backspace)
  expect game.stopping_place() == first_fork
}

test "turns and take-backs count however quick they are, if they alternate" {
  var game = Game.at_left_fork()
  game.type_keys([backspace, up], 100ms)
  game.press("{up}{backspace}{up}{backspace}{up}")
  expect game.directions_waiting() == [:up, :up] and game.stopping_place() == top_fork
}

test "a take-back doesn't end a hold of Space" {
  var game = Game.at_left_fork()
  game.hold_space(3)
  game.type_keys([backspace, " "], 30ms)
  expect game.is_laying()
}

// Holds a key for this long, with its first repeat at 250 ms.
fn Game.hold(edit self, key: Str, time: Duration) {
  @type_keys([key], 250ms)
  @type_keys(List.filled((time - 250ms).ms() / 30, key), 30ms)
  @press(key)
  @wait(Duration.from_ms((time - 250ms).ms() % 30))
}

test "after a long press of an arrow, Backspace turns the scout around" {
  var game = Game.playing()
  expect game.walk([up]) == first_fork
  game.hold(left, 500ms)
  game.wait(150ms)
  expect game.walk([backspace]) == first_fork
  expect game.walk([backspace]) == tree.foot
}

test "a second press with no repeat after it is taken back by itself" {
  var game = Game.playing()
  expect game.walk([up]) == first_fork
  game.type_keys([left], 250ms)
  game.type_keys([left], 400ms)
  expect game.walk([backspace]) == left_fork
}

test "the turns that a held key has already taken go back one at a time" {
  var game = Game.playing()
  game.hold(up, 1.5s)
  expect game.stopping_place() == top_fork
  game.press(backspace)
  expect game.steps_during(2s).size == 6 and game.app.season.today.scout.cell == second_fork
}

test "a hold's first repeat is passed over even if the game stands still for the next" {
  var game = Game.playing()
  expect game.walk([up]) == first_fork
  game.type_keys([left], 250ms)
  game.type_keys([left, "p", left, "\r"], 10ms)
  expect game.walk([backspace]) == first_fork
}

test "a hold that begins while the game stands still doesn't hide a turn that was pressed" {
  var game = Game.playing()
  expect game.walk([up]) == first_fork
  game.type_keys([left, left, "p"], 250ms)
  game.type_keys([left, "\r", left], 10ms)
  expect game.walk([backspace]) == left_fork
}

test "a press can be a first repeat of the direction key before a take-back" {
  var game = Game.at_left_fork()
  game.type_keys([down, up, up, backspace], 100ms)
  game.type_keys([up, up, backspace], 30ms)
  expect game.stopping_place() == first_fork
}

// A finger goes down on a key, and stays for some repeats. Then it may take back some turns.
data Touch { turn: Direction, repeats: Few, ms_after: PressGap, take_backs: Two }
type Few = Int where 0 <= it <= 4
type Two = Int where 0 <= it <= 2
type Touches = List<Touch> where it.size <= 8

// Where a take-back should leave the scout: at the last turn that the player pressed and the scout
// would take, or else at the last that it has taken. `were_pressed` says which of the waiting turns
// the player pressed.
fn place_to_go_back_to(take today: Day, were_pressed: [Bool]) -> Cell {
  var place = today.scout.turned_at.last() else today.scout.going_back_to else today.scout.cell
  while not today.scout.is_resting() {
    (from, taken) = (today.scout.cell, today.scout.turned_at.size)
    today.tick()
    used = were_pressed.size - today.scout.turns.size
    if today.scout.turned_at.size > taken and were_pressed[used - 1] { place = from }
  }

  place
}

// A game with no view, which is quick enough for many drawn cases.
type Undrawn { app: App, ms: Int = 0 }

fn Undrawn.now(self) -> Duration { Duration.from_ms(@ms) }

fn Undrawn.wait(edit self, ms: Int) {
  for _ in @ms / 50..(@ms + ms) / 50 { @app.tick() }
  @ms += ms
}

fn Undrawn.waiting(self) -> Int { @app.season.today.scout.turns.size }

test "however keys are held, a take-back undoes a turn that the player pressed or saw taken" (
  start: u8,
  touches: Touches,
) {
  var game = Undrawn { app: App.new(1) }, were_pressed = List<Bool>()
  game.app.season.today = Day.new(:calf, tree.max_boughs, 224, 1)
  _ = go_to(edit game.app.season.today, stops[start % stops.size])
  for touch in touches {
    for repeat in 0..=touch.repeats {
      if repeat > 0 {
        game.wait(if repeat == 1 { 250 } else { 30 })
      }

      before = game.waiting()
      game.app.steer(Press { turn: touch.turn, at: game.now() }, is_still: false)

      // A hold with one repeat can't be told from two presses.
      if game.waiting() > before { were_pressed.push(repeat == 0 or touch.repeats == 1) }
    }

    game.wait(touch.ms_after)
    for _ in 0..touch.take_backs {
      before = game.waiting()
      expected = place_to_go_back_to(game.app.season.today, were_pressed.last_items(before))
      game.app.take_back(game.now(), is_still: false)
      were_pressed.truncate(were_pressed.size - (before - game.waiting()))
      var left_alone = copy game.app.season.today
      while not left_alone.scout.is_resting() { left_alone.tick() }
      expect left_alone.scout.cell == expected
      game.wait(100)
    }
  }
}

test "steering leaves no gap in the trail of a Space that goes on repeating" {
  var game = Game.playing(), now = 0ms
  late = each(0ms, 1ms, 10ms, 20ms, 29ms, 45ms)
  var keys: List<(Duration, Str)> = [(0ms, " "), (1s + late, up), (1.5s + late, left)]
  for ms in 400..=3200 by 30 { keys.push((Duration.from_ms(ms), " ")) }
  for (time, key) in keys.sorted_by(((time, _)) => time) {
    game.wait(time - now)
    game.press(key)
    now = time
  }

  var cell = tree.foot
  while full_tree.way_toward(cell, left_fork) is some(onward) {
    expect game.app.season.today.trails.strength(cell, onward) > 0
    cell = cell.step(onward)
  }

  while game.app.season.today.ticks < 19 * 20 { game.app.tick() }
  expect game.app.season.today.colony.count_at(left_fork) == 20
}

// The keys that do something, and one that doesn't.
const other_keys = [up, down, left, right, "w", "A", backspace, "u", "p", "q", "\r", "2", "x"]

data Interruption { key: u8, ms_before: RepeatGap, ms_to_space: RepeatGap }
type Interruptions = List<Interruption> where it.size <= 12

test "whatever keys come between a held Space's repeats, the scent stays on as far as a tip" (
  start: u8,
  interruptions: Interruptions,
) {
  var game = Game.full_grown(stops[start % stops.size]), has_met_tip = false
  game.type_keys([" ", " "], 0ms)
  for other in interruptions {
    // Together, the two waits are under a tenth of a second.
    keys = [(other.ms_before, other_keys[other.key % other_keys.size]), (other.ms_to_space, " ")]
    for (ms, key) in keys {
      steps = game.steps_during(Duration.from_ms(ms / 2))
      if steps.any(((_, to)) => full_tree.tips.has(to)) { has_met_tip = true }
      game.press(key)
      expect game.is_laying() != has_met_tip
    }
  }
}

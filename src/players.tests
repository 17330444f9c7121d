// Players with one idea each, who use only the keys and what's on the screen. They check that the
// game rewards what the brief says it should.
import random
import ./app { App }
import ./cards
import ./colony
import ./day { Day }
import ./giraffe { Giraffe, Role }
import ./grid { Cell, Direction }
import ./keyboard { Press }
import ./scent
import ./tree
import ./season { Climate, Season }

type Tactic = idle | chase | guard | ambush | flood

// A quick player takes this many ticks over each key.
const ticks_per_key = 5

fn wait(edit today: Day, ticks: Int) {
  for _ in 0..ticks {
    if not today.is_over() { today.tick() }
  }
}

// Runs to a fork or a dead end, with the scent on or off.
fn run_to(edit today: Day, goal: Cell, lays_scent: Bool) {
  while not today.is_over() and today.tree.way_toward(today.scout.cell, goal) is some(way) {
    if today.scout.is_laying != lays_scent {
      today.toggle_scent()
      wait(edit today, ticks_per_key)
    }

    today.steer(way)
    wait(edit today, ticks_per_key)
    while not today.is_over() and not today.scout.is_resting() { today.tick() }
  }
}

// The next fork toward the foot, or the foot itself.
fn stop_below(today: Day, start: Cell) -> Cell {
  var cell = start
  while today.tree.way_toward(cell, tree.foot) is some(way) {
    cell = cell.step(way)
    if today.tree.ways(cell).size > 2 { break }
  }

  cell
}

fn distance(today: Day, from: Cell, to: Cell) -> Int {
  var cell = from, steps = 0
  while today.tree.way_toward(cell, to) is some(way) { (cell, steps) = (cell.step(way), steps + 1) }
  steps
}

// Lays a trail to a goal from below the nearest thorn, or from the foot if one thorn isn't enough.
fn call_ants(edit today: Day, goal: Cell, wanted: Int) {
  nearest = today.tree.thorns.min_by(thorn => distance(today, thorn, goal)) else panic("no thorn")
  start = if today.colony.count_inside(nearest) >= wanted {
    stop_below(today, nearest)
  } else {
    tree.foot
  }

  run_to(edit today, start, lays_scent: false)
  run_to(edit today, goal, lays_scent: true)
}

fn chase(edit today: Day) {
  for animal in today.herd.giraffes() {
    if animal.activity is :feeding(tip, _) { return call_ants(edit today, tip, 1) }
  }
}

fn guard(edit today: Day) {
  tip = today.forecast() else return
  if today.trails.arriving(tip) < scent.fresh / 2 {
    call_ants(edit today, tip, today.herd.leader.visitor.to_flinch)
  }
}

fn flood(edit today: Day) {
  for tip in copy today.tree.tips {
    if today.herd.can_reach(tip) {
      call_ants(edit today, tip, today.herd.leader.visitor.to_flinch)
    }
  }
}

// Gathers a column at the fork below the branch that's next, and springs it at the bite.
fn ambush(edit today: Day) {
  wanted = today.herd.leader.visitor.to_bolt
  fork = stop_below(today, today.forecast() else return)
  call_ants(edit today, fork, wanted)
  while not today.is_over() and today.trails.arriving(fork) > 60 {
    if today.herd.leader.activity is :sniffing(tip, _) | :feeding(tip, _)
        and stop_below(today, tip) == fork
        and today.colony.count_at(fork) >= 3 {
      run_to(edit today, tip, lays_scent: true)
      while not today.is_over() and today.herd.leader.target() == tip { today.tick() }
      run_to(edit today, fork, lays_scent: true)
      return wait(edit today, 25)
    }

    expected = [today.herd.leader.target(), today.forecast()]
    if not expected.any(pick => pick is some(tip) and stop_below(today, tip) == fork) { return }
    today.tick()
  }
}

// About how many ticks it is until a giraffe's bite, if it's on its way to one.
fn ticks_to_bite(animal: Giraffe) -> Int? {
  match animal.activity {
    :approaching(tip) => 2 * (tip.column - animal.mouth.column).abs() + giraffe.sniff_time
    :sniffing(_, ticks_left) => ticks_left
    :feeding(_, ticks_left) => ticks_left - giraffe.meal_time
    else => none
  }
}

// The ants on the wood that are within this many steps of a fork.
fn ants_near(today: Day, fork: Cell, steps: Int) -> Int {
  today.colony.ants.count(
    ant => ant.place is :on_branch(cell) and distance(today, cell, fork) <= steps
  )
}

// The nearest stop from which a trail up to a fork passes enough ants, or else the foot.
fn start_for(today: Day, fork: Cell, wanted: Int) -> Cell {
  var cell = fork, passed = today.colony.count_at(fork)
  while today.tree.way_toward(cell, tree.foot) is some(way) {
    cell = cell.step(way)
    passed += today.colony.count_inside(cell) + today.colony.count_at(cell)
    if today.tree.ways(cell).size > 2 and passed >= wanted { break }
  }

  cell
}

// Waits at the fork for a giraffe's bite, leads the column up, and then calls back what's left.
fn spring(edit today: Day, role: Role, tip: Cell) {
  fork = stop_below(today, tip)
  run_to(edit today, fork, lays_scent: false)
  while not today.is_over() and today.herd.member(role)?.activity == :approaching(tip) {
    today.tick()
  }

  run_to(edit today, tip, lays_scent: true)
  while not today.is_over() and today.herd.member(role)?.target() == tip { today.tick() }
  run_to(edit today, fork, lays_scent: true)
}

// Springs a column on either giraffe, and will wait longer for the leader, which eats more. In
// between, it keeps columns at the forks below their marks.
fn ambush_both(edit today: Day) {
  for animal in today.herd.giraffes() {
    tip = animal.target() else continue
    time_left = ticks_to_bite(animal) else continue
    fork = stop_below(today, tip)
    time_to_spare = time_left - 3 * distance(today, today.scout.cell, fork) / 2
    patience = if animal.role is :leader { 150 } else { 70 }
    column = ants_near(today, fork, 6 + time_left / colony.ticks_per_step)
    if -40 < time_to_spare < patience and column >= animal.visitor.to_bolt {
      return spring(edit today, animal.role, tip)
    }
  }

  for animal in today.herd.giraffes() {
    is_far_off = ticks_to_bite(animal) is some(time_left) and time_left > 60
    tip = (if is_far_off { animal.target() } else { today.forecast(animal.role) }) else continue
    fork = stop_below(today, tip)
    if today.trails.arriving(fork) < 150 {
      run_to(edit today, start_for(today, fork, animal.visitor.to_bolt), lays_scent: false)
      return run_to(edit today, fork, lays_scent: true)
    }
  }
}

fn take_turn(edit today: Day, tactic: Tactic) {
  match tactic {
    :idle => {}
    :chase => chase(edit today)
    :guard => guard(edit today)
    :ambush => if today.herd.companion is none {
      ambush(edit today)
    } else {
      ambush_both(edit today)
    }
    :flood => flood(edit today)
  }

  wait(edit today, 1)
}

fn play_season(seed: Int, tactic: Tactic, climate: Climate = :ordinary) -> Season {
  var played = Season.new(seed, climate)
  loop {
    while not played.today.is_over() { take_turn(edit played.today, tactic) }
    if not played.sleep() { return played }
  }
}

const seeds = [0, 10, 20, 30, 40, 50]

fn leaves_saved(tactic: Tactic) -> Int {
  seeds.sum(seed => {
    played = play_season(seed, tactic)
    played.saved_before.sum() + played.today.crown.leaves()
  })
}

test "every thorn is too far from every tip for an ant to get there during one meal" {
  today = Day.new(:calf, each(1..=tree.max_boughs), 0, 1)
  for thorn in today.tree.thorns {
    for tip in today.tree.tips {
      expect distance(today, thorn, tip) * colony.ticks_per_step > giraffe.meal_time
    }
  }
}

test "ants called from their thorns as it starts to sniff are too late to stop its chewing" {
  var today = Day.new(each(giraffe.Visitor.all), tree.max_boughs, 224, 1)
  while today.herd.leader.activity is not :sniffing(_, _) { today.tick() }
  arrived_at = today.ticks
  while today.herd.leader.activity is :sniffing(_, _) | :feeding(_, _) { today.tick() }

  // At best, each thorn lets an ant out at once, and another at every step.
  steps = (today.ticks - arrived_at) / colony.ticks_per_step
  for tip in today.tree.tips {
    in_time = today.tree.thorns.sum(thorn => max(steps + 1 - distance(today, thorn, tip), 0))
    expect in_time < today.herd.leader.visitor.to_flinch
  }
}

test "chasing the giraffe's mouth loses the tree" {
  expect play_season(each(seeds), :chase).outcome() == :dies
}

test "ambushes bring the tree to flower" {
  expect play_season(each(seeds), :ambush).outcome() == :flowers
}

test "guarding alone, or scenting everything, doesn't" {
  expect play_season(each(seeds), each(Tactic.guard, :flood)).outcome() != :flowers
}

test "the further ahead a player thinks, the more leaves are saved" {
  expect [Tactic.idle, :chase, :flood, :guard, :ambush]
    .map(tactic => leaves_saved(tactic))
    .is_sorted()
}

// One number for all that can be seen of a day's ants, leaves and giraffe.
fn fingerprint(today: Day) -> Int {
  animal = today.herd.leader
  ants = today.colony.census()
  doing: List<Int> = match animal.activity {
    :away(ticks_left) => [1, ticks_left]
    :approaching(tip) => [2, tip.column]
    :sniffing(_, ticks_left) => [3, ticks_left]
    :feeding(_, ticks_left) => [4, ticks_left]
    :ambushed(ticks_left) => [5, ticks_left]
    :flinching(ticks_left) => [6, ticks_left]
    else => [7]
  }

  var facts = doing + [today.ticks, animal.mouth.column, animal.mouth.row, animal.ambushes]
  facts.extend([ants.in_thorns, ants.on_branches, today.forecast()?.column else -1])
  for branch in today.crown.branches {
    facts.extend([branch.leaves, today.herd.memory.stings_at(branch.tip)])
    facts.push(today.colony.count_at(branch.tip))
  }

  var sum = 0
  for fact in facts { sum = (31 * sum + fact) % 1_000_000_007 }
  sum
}

fn fingerprint_of(tactic: Tactic) -> Int {
  var sum = 0
  for seed in seeds {
    var played = Season.new(seed)
    loop {
      while not played.today.is_over() {
        take_turn(edit played.today, tactic)
        sum = (31 * sum + fingerprint(played.today)) % 1_000_000_007
      }

      if not played.sleep() { break }
    }
  }

  sum
}

// These numbers were recorded before the game had a dry season.
test "an ordinary season plays exactly as it always has" {
  expect Tactic.all.map(tactic => fingerprint_of(tactic))
    == [846181941, 845475366, 904285897, 181026157, 362722624]
}

test "doing nothing, or only chasing, loses the tree in a dry season" {
  expect play_season(each(seeds), each(Tactic.idle, :chase), :dry).outcome() == :dies
}

test "ambushing both giraffes brings the tree to flower in some dry seasons, and not in all" {
  flowered = seeds.count(seed => play_season(seed, :ambush, :dry).outcome() is :flowers)
  expect 0 < flowered < seeds.size
}

test "the dusk card counts both giraffes' ambushes, and the stampede" {
  var played = Season.new(seeds[0], :dry)
  edit today = played.today
  while today.herd.stampedes == 0 {
    expect not today.is_over()
    take_turn(edit today, :ambush)
  }

  expect cards.dusk(played).lines[0].ends_with("with 2 ambushes and 1 stampede.")
}

// Plays a season on random turns and Spaces, many of them typed ahead or repeats. Returns one
// number for the scout and all that `fingerprint` sees, at every tick.
fn fingerprint_of_random_keys(climate: Climate) -> Int {
  var game = App.new(1), whim = random.new(1), now = 0ms, sum = 0

  // When the record was made, a Space after a direction key was always a tap. Putting off the
  // Spaces at each direction key keeps it one.
  var space_delay = 0ms
  if climate is :dry { game.choose_dry_season() }
  loop {
    game.carry_on()
    while game.stage is :playing {
      while whim.below(8) == 0 {
        game.steer(Press { turn: Direction.all[whim.below(4)], at: now }, is_still: false)
        space_delay += 100ms
      }

      if whim.below(20) == 0 { game.press_space(now + space_delay, is_still: false) }
      game.tick()
      now += day.tick_length
      today = game.season.today
      scent_on = if today.scout.is_laying { 1 } else { 0 }
      for fact in [today.scout.cell.column, today.scout.cell.row, scent_on, fingerprint(today)] {
        sum = (31 * sum + fact) % 1_000_000_007
      }
    }

    if game.season.outcome() is not :grows(_) { return sum }
  }
}

// These numbers were recorded before a turn could be taken back.
test "with no turn taken back, both seasons play exactly as they did" {
  expect Climate.all.map(climate => fingerprint_of_random_keys(climate)) == [236399863, 227071285]
}

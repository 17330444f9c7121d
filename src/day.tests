import ./days { take_turns, wait_until }
import ./places { left_fork, left_tip }

// A tree of one bough with every leaf on, so the calf starts at `left_tip`.
fn small_day() -> Day { Day.new(:calf, 1, 32, 1) }

test "an unguarded branch loses a meal, and the giraffe moves to a leafier one" {
  var today = small_day()
  wait_until(edit today, now => now.herd.leader.activity is :feeding(_, 0))
  expect today.crown.branches.map(branch => branch.leaves) == [10, 16]
  today.tick()
  expect today.herd.leader.target() == today.tree.tips[1]
}

test "guards make it flinch, and it remembers where" {
  var today = small_day()
  today.toggle_scent()
  take_turns(edit today, [:up, :left])
  wait_until(edit today, now => now.herd.leader.activity is :flinching(_))
  expect today.crown.eaten == 0 and today.colony.census().on_giraffe == 3
  wait_until(edit today, now => now.herd.leader.activity is :approaching(_))
  expect today.herd.leader.target() == today.tree.tips[1]
    and today.herd.memory.stings_at(left_tip) > 0
  expect today.colony.census().on_giraffe == 0 and today.colony.count_at(tree.foot) == 3
}

test "ants held at the fork until it bites send it bolting" {
  var today = small_day()
  today.toggle_scent()
  take_turns(edit today, [:up])
  wait_until(edit today, now => now.herd.leader.activity is :sniffing(_, _))
  expect today.scout.cell == left_fork and today.colony.count_at(left_fork) >= 8
  take_turns(edit today, [:left])
  wait_until(edit today, now => now.herd.leader.activity is :away(_))
  expect today.herd.leader.ambushes == 1 and today.crown.eaten <= 1
}

test "after an ambush it stays away for 13 seconds, and then has to walk back" {
  var today = small_day()
  today.toggle_scent()
  take_turns(edit today, [:up])
  wait_until(edit today, now => now.herd.leader.activity is :sniffing(_, _))
  take_turns(edit today, [:left])
  wait_until(edit today, now => now.herd.leader.activity is :away(_))
  left_at = today.ticks
  while tick_length * (today.ticks - left_at) < 13s { today.tick() }
  expect today.herd.leader.activity is :away(_) and not today.herd.leader.mouth.is_in_scene()
  today.tick()
  expect today.herd.leader.activity is :approaching(_) and not today.herd.leader.mouth.is_in_scene()
}

test "a column splits between two trails as the day runs" {
  var today = Day.new(:calf, 1, 32, each(0..5))
  today.toggle_scent()
  take_turns(edit today, [:up, :left, :down])
  today.toggle_scent()
  take_turns(edit today, [:right])
  for _ in 0..130 { today.tick() }
  expect today.tree.tips.all(each_tip => today.colony.count_at(each_tip) > 0)
}

test "a day lasts 70 seconds, and a trail 24" {
  var today = Day.new(:calf, tree.max_boughs, 224, 1)
  today.toggle_scent()
  today.steer(:up)
  today.tick()
  while today.trails.leaving(tree.foot) > 0 { today.tick() }
  expect tick_length * (today.ticks - 1) == 24s
  while not today.is_over() { today.tick() }
  expect tick_length * today.ticks == 70s
}

test "the day ends early once nothing is left within reach" {
  var today = Day.new(:calf, 1, 4, 1)
  while not today.is_over() { today.tick() }
  expect today.crown.leaves() == 0 and today.ticks < length
}

test "with two giraffes, the day ends early only when both have given up" {
  var today = Day.new(:yearling, 3, 30, each(0..5), :calf), ticks_alone = 0
  while not today.is_over() {
    if today.herd.giraffes().any(animal => animal.activity is :finished) { ticks_alone += 1 }
    today.tick()
  }

  expect today.crown.leaves() == 0 and today.ticks < length and ticks_alone > 0
}

type Move = run(Direction) | toggle_scent | wait
type Moves = List<Move> where it.size <= 30

test "whatever the scout does, each ant is somewhere real" (
  visitor: Visitor,
  companion: Visitor?,
  boughs: tree.BoughCount,
  seed: Int,
  moves: Moves,
) {
  // The taller of two leads.
  var today = if companion is some(other) and other.top_row < visitor.top_row {
    Day.new(other, boughs, 26 * boughs, seed, visitor)
  } else {
    Day.new(visitor, boughs, 26 * boughs, seed, companion)
  }

  today.toggle_scent()
  take_turns(edit today, [:up])
  for move in moves {
    match move {
      :run(turn) => today.steer(turn)
      :toggle_scent => today.toggle_scent()
      :wait => {}
    }

    for _ in 0..30 { today.tick() }
    for ant in today.colony.ants {
      expect match ant.place {
        :in_thorn => today.tree.thorns.has(ant.home)
        :on_branch(cell) => today.tree.has(cell)
        :on_giraffe(role) =>
          today.herd.member(role)?.activity is some(:feeding(_, _) | :flinching(_) | :ambushed(_))
      }
    }
  }
}

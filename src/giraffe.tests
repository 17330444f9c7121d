import random
import ./herd { Herd }
import ./places { left_tip, right_tip }
import ./visit { Visit }

fn Visit.leaves(self) -> List<Int> { @crown.branches.map(branch => Int(branch.leaves)) }

test "a meal ends when its branch is bare, and the next branch is left alone" {
  var visit = Visit.alone(each(Visitor.all), left_leaves: 3, right_leaves: 2)
  visit.wait_until(now => now.herd.leader.activity is :feeding(_, _))
  began_at = visit.ticks
  visit.wait_until(now => now.herd.leader.activity is not :feeding(_, _))
  expect visit.ticks - began_at < meal_time
  expect visit.leaves() == [0, 2] and visit.herd.leader.target() == right_tip
  visit.wait_until(now => now.herd.leader.activity is :finished)
  expect visit.leaves() == [0, 0]
}

test "each day's giraffe takes more leaves in a meal" {
  var visit = Visit.alone(each(Visitor.all))
  visit.wait_until(now => now.herd.leader.activity is :feeding(_, _))
  visit.wait_until(now => now.herd.leader.activity is not :feeding(_, _))
  expect visit.leaves() == [16 - [6, 8, 10, 12, 15][Int(visit.herd.leader.visitor)], 16]
}

test "it remembers the stings of a meal, and goes by them" {
  // Without the stings, the ten leaves that its meal leaves would beat the five.
  var visit = Visit.alone(:calf, right_leaves: 5)
  visit.wait_until(now => now.herd.leader.activity is :feeding(_, 1))
  visit.send([left_tip], 2)
  visit.tick()
  expect visit.herd.memory.stings_at(left_tip) == 2 and visit.leaves() == [10, 5]
  expect visit.herd.memory.stings_at(right_tip) == 0
  visit.tick()
  expect visit.herd.leader.target() == right_tip
}

test "the forecast is the other branch, as long as it has a leaf" {
  leaves = each(0..=16)
  var visit = Visit.alone(:calf, right_leaves: leaves)
  expect visit.herd.leader.forecast(visit.crown, visit.herd.memory, none) == left_tip
  visit.wait_until(now => now.herd.leader.activity is :approaching(_))
  expect visit.herd.leader.forecast(visit.crown, visit.herd.memory, none)
    == if leaves > 0 { some(right_tip) } else { none }
}

// The numbers that the game was balanced with, apart from the table that they check.
table guards_needed(visitor: Visitor) -> Int {
  :calf     => 3
  :yearling => 4
  :cow      => 6
  :bull     => 8
  :old_bull => 11
}

table stings_to_bolt(visitor: Visitor) -> Int {
  :calf         => 6
  :yearling     => 8
  :cow or :bull => 10
  :old_bull     => 14
}

test "it takes exactly its number of guards to make each giraffe flinch and choose again" {
  (visitor, guards) = (each(Visitor.all), each(0..=20))
  var visit = Visit.alone(visitor)
  visit.send([left_tip], guards)
  visit.wait_until(now => now.herd.leader.activity is :feeding(_, _) | :flinching(_) | :ambushed(_))
  expect visit.colony.census().on_giraffe == min(guards, guards_needed(visitor))
  expect (visit.herd.leader.activity is :feeding(_, _)) == (guards < guards_needed(visitor))
  visit.wait_until(now => now.herd.leader.activity is :approaching(_))
  expect (visit.crown.eaten == 0) == (guards >= guards_needed(visitor))
  expect visit.herd.leader.target() == right_tip and visit.herd.leader.ambushes == 0
}

test "stings in mid-meal are chewed through, stop the chewing or make it bolt, by their number" {
  (visitor, stings) = (each(Visitor.all), each(0..=20))
  var visit = Visit.alone(visitor), unstung = Visit.alone(visitor)
  unstung.wait_until(now => now.herd.leader.activity is :feeding(_, 0))
  visit.wait_until(now => now.herd.leader.activity is :feeding(_, 30))
  eaten_before = visit.crown.eaten
  visit.send([left_tip], stings)
  visit.wait_until(now => now.herd.leader.activity is :approaching(_) | :away(_))

  is_sore = stings >= guards_needed(visitor)
  expect visit.crown.eaten == if is_sore { eaten_before } else { unstung.crown.eaten }
  has_bolted = stings >= stings_to_bolt(visitor)
  expect (visit.herd.leader.activity is :away(_)) == has_bolted
  expect visit.herd.leader.ambushes == if has_bolted { 1 } else { 0 }
  expect visit.colony.count_at(tree.foot) == stings
}

test "stings add up over a meal, along with those of too few guards" {
  var visit = Visit.alone(:calf)
  visit.send([left_tip], 2)
  visit.wait_until(now => now.herd.leader.activity is :feeding(_, _))
  for stings in 3..=6 {
    visit.send([left_tip], 1)
    visit.tick()
    expect (visit.herd.leader.activity is :ambushed(_)) == (stings == 6)
  }
}

test "after a flinch it goes back to the same branch, if that still tempts it most" {
  (right_leaves, expected) = each((4, left_tip), (11, right_tip))
  var visit = Visit.alone(:calf, right_leaves: right_leaves)

  // It may or may not forget a sting as it flinches.
  visit.ticks = each(0..100)
  visit.send([left_tip], 3)
  visit.wait_until(now => now.herd.leader.activity is :flinching(_))
  visit.wait_until(now => now.herd.leader.activity is :approaching(_))
  expect visit.herd.leader.target() == expected
}

test "a giraffe that's left alone gets to every branch within its reach, and to no other" {
  (visitor, reachable) =
    each((Visitor.calf, 4), (:yearling, 6), (:cow, 10), (:bull, 14), (:old_bull, 14))
  var rng = random.new(1)
  var ants = Colony.new([])
  var animals = Herd.new(visitor, none, each(true, false))
  var foliage = Crown.new(tree.Tree.new(tree.max_boughs).tips, 224, edit rng)
  for now in 1..10_000 { animals.tick(now, edit foliage, edit ants) }
  expect animals.leader.activity is :finished and foliage.eaten == 16 * reachable
  expect foliage.branches.all(branch => (branch.leaves == 0) == (branch.tip.row >= visitor.top_row))
}

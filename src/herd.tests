import random
import ./places { far_tip, full_tree, left_tip, right_tip }
import ./visit { Visit }

const tips = full_tree.tips

fn Visit.yearling(self) -> Giraffe { @herd.leader }

fn Visit.calf(self) -> Giraffe { @herd.companion else panic("a visit has a pair") }

test "one giraffe or two forget one sting at each branch every five seconds" {
  var rng = random.new(1), foliage = Crown.new([left_tip, right_tip], 32, edit rng)
  var animals = Herd.new(:calf, each(none, some(Visitor.calf)), true)
  var ants = Colony.new([])
  var now = 0
  animals.memory.remember(left_tip, 3)
  animals.memory.remember(right_tip, 1)
  for (ticks, stings) in [
    (99, [3, 1]),
    (100, [2, 0]),
    (199, [2, 0]),
    (200, [1, 0]),
    (300, [0, 0]),
  ] {
    while now < ticks {
      now += 1
      animals.tick(now, edit foliage, edit ants)
    }

    expect [left_tip, right_tip].map(tip => Int(animals.memory.stings_at(tip))) == stings
  }
}

test "when both choose at once, the leader has the most tempting branch and the companion the next" {
  (stings, picks) = each((0, (left_tip, right_tip)), (3, (right_tip, tips[2])))
  var visit = Visit.pair([16, 12, 9, 5], others: 8)
  visit.wait_until(now => now.ticks == 120)
  expect visit.yearling().mouth.column < 0 and visit.calf().mouth.column >= grid.columns
  visit.herd.memory.remember(left_tip, stings)
  visit.tick()
  expect visit.yearling().target() == picks.0 and visit.calf().target() == picks.1
}

test "the stings that one gets warn the other" {
  // Unwarned, the calf would leave the 9 leaves of its own branch for the 16.
  var visit = Visit.pair([16, 0, 14, 15])
  visit.send([left_tip], 4)
  visit.wait_until(now => now.calf().activity is :feeding(_, 0))
  expect visit.yearling().taken() == tips[2] and visit.crown.branches[0].leaves == 16
  visit.tick()
  expect visit.calf().target() == far_tip
}

test "with one branch for two, the calf waits through every helping, and then both give up" {
  var visit = Visit.pair([16])
  visit.wait_until(now => now.ticks == 121)
  while visit.crown.leaves() > 0 {
    expect visit.yearling().taken() == left_tip and visit.calf().activity is :waiting
    visit.tick()
  }

  expect visit.calf().activity is :finished and not visit.herd.has_given_up()
  visit.wait_until(now => now.herd.has_given_up())
  expect visit.ticks < 600
}

test "a branch stays taken through a flinch" {
  var visit = Visit.pair([16])
  visit.send([left_tip], 4)
  visit.wait_until(now => now.yearling().activity is :flinching(_))
  while visit.yearling().activity is not :feeding(_, _) {
    expect visit.yearling().taken() == left_tip and visit.calf().activity is :waiting
    visit.tick()
  }
}

test "one that's waiting sets off as the other bolts, and not while that's still at the branch" {
  var visit = Visit.pair([16])
  visit.wait_until(now => now.yearling().activity is :feeding(_, _))
  visit.send([left_tip], 8)
  while visit.yearling().activity is not :away(_) {
    expect visit.calf().activity is :waiting
    visit.tick()
  }

  expect visit.calf().activity == :approaching(left_tip)

  // The leader is just as quick, when it's the one that's left waiting.
  visit.wait_until(now => now.yearling().activity is :waiting)
  visit.wait_until(now => now.calf().activity is :feeding(_, _))
  visit.send([left_tip], 6)
  while visit.calf().activity is not :away(_) {
    expect visit.yearling().activity is :waiting
    visit.tick()
  }

  expect visit.yearling().activity == :approaching(left_tip)
}

test "one with no leaf in reach walks off, and the other eats on" {
  low_leaves = each(0, 1)
  var visit = Visit.pair([0, low_leaves, 0, 0, 16])
  expect visit.herd.can_reach(tips[4]) and not visit.herd.can_reach(tips[6])
  visit.wait_until(now => now.calf().activity is :finished)
  expect visit.calf().mouth.is_in_scene() == (low_leaves > 0) and visit.crown.leaves() > 0
  visit.wait_until(now => now.herd.has_given_up())
  expect visit.crown.leaves() == 0 and not visit.calf().mouth.is_in_scene()
}

test "three guards make the calf flinch, and not the yearling" {
  var visit = Visit.pair([16, 0, 0, 15])
  visit.send([left_tip, far_tip], 3)
  visit.wait_until(now => now.colony.census().on_giraffe == 6)
  expect visit.calf().activity is :flinching(_) and visit.yearling().activity is :feeding(_, _)
}

test "an ambush counts only its victim's ants, and drives off only its victim" {
  var visit = Visit.pair([16, 0, 0, 15])
  visit.wait_until(now => now.herd.giraffes().all(animal => animal.activity is :feeding(_, _)))
  visit.send([left_tip, far_tip], 5)
  visit.tick()
  expect visit.colony.census().on_giraffe == 10
  expect visit.herd.giraffes().all(animal => animal.activity is :feeding(_, _))

  visit.send([far_tip], 1)
  visit.tick()
  expect visit.calf().activity is :ambushed(_)
  visit.wait_until(now => now.calf().activity is :away(_))
  expect visit.colony.count_at(tree.foot) == 6 and visit.yearling().activity is :feeding(_, _)
  while visit.yearling().activity is :feeding(_, _) {
    expect visit.colony.riders(:leader) == 5
    visit.tick()
  }

  expect visit.colony.count_at(tree.foot) == 11 and visit.herd.ambushes() == 1
}

// A giraffe that will bolt from a branch on its next tick.
fn about_to_bolt(visitor: Visitor, role: Role, tip: Cell) -> Giraffe {
  var visit = Visit.pair(tips[..4].map(each => if each == tip { 16 } else { 0 }))
  var animal = Giraffe.new(visitor, role, true), memory = Memory.new(), now = 0
  while animal.activity != :ambushed(0) {
    if animal.activity is :feeding(_, _) { visit.send([tip], visitor.to_bolt) }
    now += 1
    animal.tick(now, none, edit memory, edit visit.crown, edit visit.colony)
  }

  animal
}

// Plays on until this tick, on which one of the two bolts from a branch.
fn Visit.bolt_at(edit self, role: Role, ticks: Int) {
  while @ticks < ticks - 1 { @tick() }
  match role {
    :leader => @herd.leader = about_to_bolt(:yearling, role, left_tip)
    :companion => @herd.companion = about_to_bolt(:calf, role, far_tip)
  }
}

// The ticks on which the yearling and the calf next set off, once each is away.
fn Visit.returns(edit self) -> List<Int> {
  @tick()
  Role.all.map(role => {
    var later = copy self
    later.wait_until(now => now.herd.member(role)?.activity is not some(:away(_)))
    later.ticks
  })
}

// There are 20 ticks to a second, and a giraffe chooses on the tick after its time is up.
test "one that bolts while the other is still away makes a stampede, and they return together" {
  (first, second) = each((Role.companion, Role.leader), (:leader, :companion))
  second_at = each(20 * 20, 20 * 20 + 1, 28 * 20, 33 * 20)
  var visit = Visit.pair([], others: 16)
  visit.bolt_at(first, 20 * 20)
  visit.bolt_at(second, second_at)
  back_at = second_at + 13 * 20 + 1
  expect visit.returns() == [back_at, back_at]
  expect visit.herd.is_stampeding() and visit.herd.ambushes() == 2

  visit.wait_until(now => now.ticks == back_at)
  expect visit.herd.stampedes == 1 and not visit.herd.is_stampeding()
  best = visit.herd.memory.pick(visit.crown.branches, Visitor.yearling.top_row)
  expect visit.yearling().target() == best?.tip and visit.calf().activity is :approaching(_)
}

test "one that bolts once the other is back makes no stampede" {
  (first, second) = each((Role.companion, Role.leader), (:leader, :companion))
  second_at = each(33 * 20 + 1, 34 * 20)
  var visit = Visit.pair([4, 4, 16, 4, 16])
  visit.bolt_at(first, 20 * 20)
  expect visit.returns()[Int(first)] == 33 * 20 + 1
  visit.bolt_at(second, second_at)
  expect visit.returns()[Int(second)] == second_at + 13 * 20 + 1
  expect visit.herd.stampedes == 0 and visit.herd.ambushes() == 2
}

test "two that feed side by side both keep their bodies in view" {
  (leader_at, companion_at) = (each(0..tips.size), each(0..6))
  if leader_at == companion_at { return }
  var visit = Visit.pair(List.filled_by(tips.size, at => if at == leader_at {
    16
  } else if at == companion_at {
    15
  } else {
    0
  }))

  // They can come from the same side, after ambushes.
  visit.herd.leader = Giraffe.new(:bull, :leader, each(true, false))
  visit.herd.companion = Giraffe.new(:yearling, :companion, each(true, false))

  // The first to get there stands at its branch until the other does.
  while not visit.herd.giraffes().all(animal => animal.activity is :feeding(_, _)) {
    before = copy visit
    visit.tick()
    if before.herd.leader.activity is :feeding(_, _) { visit.herd.leader = before.herd.leader }
    if before.herd.companion?.activity is some(:feeding(_, _)) {
      visit.herd.companion = before.herd.companion
    }

    visit.crown = before.crown
  }

  for _ in 0..20 { visit.tick() }
  columns = visit.herd.giraffes().map(animal => animal.body_column)
  expect (columns[0] - columns[1]).abs() > 12 and columns.all(column => 6 <= column <= 73)
}

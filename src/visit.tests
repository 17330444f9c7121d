// Giraffes at a tree with no scout, where a test puts the ants in place.
import random
import ./colony { Colony }
import ./crown { Crown }
import ./giraffe { Visitor }
import ./grid { Cell }
import ./herd { Herd }
import ./places { full_tree }
import ./scent { Trails }
import ./tree { Tree }

pub data Visit { herd: Herd, crown: Crown, colony: Colony, ticks: Int = 0 }

// The tree has a branch for each count of leaves. Twenty ants are hidden just below each of the
// four lowest tips.
fn Visit.new(animals: Herd, leaves: [Int]) -> Visit {
  tips = full_tree.tips[..leaves.size]
  var rng = random.new(1), foliage = Crown.new(tips, 16 * tips.size, edit rng)
  for index, tip in tips {
    for _ in leaves[index]..16 { expect foliage.eat_leaf(tip) }
  }

  doors = tips.first_items(4).map(tip => tip.step(:down))
  Visit { herd: animals, crown: foliage, colony: Colony.new(doors + doors) }
}

// One giraffe at a tree of one bough.
pub fn Visit.alone(visitor: Visitor, left_leaves: Int = 16, right_leaves: Int = 16) -> Visit {
  Visit.new(Herd.new(visitor, none, true), [left_leaves, right_leaves])
}

// A yearling and a calf at a full-grown tree. The first branches have these leaves, and all the
// rest have `others`.
pub fn Visit.pair(leaves: [Int], others: Int = 0) -> Visit {
  all_leaves = List.filled_by(full_tree.tips.size, index => leaves.get(index) else others)
  Visit.new(Herd.new(:yearling, :calf, true), all_leaves)
}

pub fn Visit.tick(edit self) {
  @ticks += 1
  @herd.tick(@ticks, edit @crown, edit @colony)
}

// No wait should take 50 seconds, or outlast a day.
pub fn Visit.wait_until(edit self, is_done: fn(Visit) -> Bool) {
  deadline = min(@ticks + 1000, 1400)
  while not is_done(self) {
    expect @ticks < deadline
    @tick()
  }
}

// Puts this many ants on each of some low tips, in no time. Any on the other tips walk home.
pub fn Visit.send(edit self, goals: [Cell], count: Int) {
  var trails = Trails.new(), rng = random.new(1)
  for tip in goals { trails.lay(tip.step(:down), :up) }
  while @colony.count_at(goals[0]) < count { @colony.march(Tree.new(2), trails, edit rng) }
  expect goals.all(tip => @colony.count_at(tip) == count)
}

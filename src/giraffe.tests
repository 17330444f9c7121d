import random

const left_tip = Cell { column: 9, row: 10 }
const right_tip = Cell { column: 19, row: 10 }

// A giraffe at a tree of one bough.
type Visit { giraffe: Giraffe, crown: Crown, colony: Colony, ticks: Int = 0 }

fn Visit.new(visitor: Visitor, left_leaves: Int = 16, right_leaves: Int = 16) -> Visit {
  var rng = random.new(1), foliage = Crown.new([left_tip, right_tip], 32, edit rng)
  for _ in left_leaves..16 { expect foliage.eat_leaf(left_tip) }
  for _ in right_leaves..16 { expect foliage.eat_leaf(right_tip) }
  Visit { giraffe: Giraffe.new(visitor, true), crown: foliage, colony: Colony.new([]) }
}

fn Visit.tick(edit self) {
  @ticks += 1
  @giraffe.tick(@ticks, edit @crown, edit @colony)
}

// Returns how many ticks it took.
fn Visit.wait_until(edit self, is_done: fn(Activity) -> Bool) -> Int {
  start = @ticks
  while not is_done(@giraffe.activity) {
    expect @ticks - start < 1000
    @tick()
  }

  @ticks - start
}

fn Visit.leaves(self) -> List<Int> { @crown.branches.map(branch => Int(branch.leaves)) }

test "a meal ends when its branch is bare, and the next branch is left alone" {
  var visit = Visit.new(each(Visitor.all), left_leaves: 3, right_leaves: 2)
  _ = visit.wait_until(activity => activity is :feeding(_, _))
  expect visit.wait_until(activity => activity is not :feeding(_, _)) < meal_time
  expect visit.leaves() == [0, 2] and visit.giraffe.target() == right_tip
  _ = visit.wait_until(activity => activity is :finished)
  expect visit.leaves() == [0, 0]
}

test "each day's giraffe takes more leaves in a meal" {
  var visit = Visit.new(each(Visitor.all))
  _ = visit.wait_until(activity => activity is :feeding(_, _))
  _ = visit.wait_until(activity => activity is not :feeding(_, _))
  expect visit.leaves() == [16 - [6, 8, 10, 12, 15][Int(visit.giraffe.visitor)], 16]
}

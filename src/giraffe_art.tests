import random
import ./appetite { Memory }
import ./colony { Colony }
import ./crown { Crown }
import ./giraffe { Role }
import ./tree { Tree }

test "at any tip, from either side, a feeding giraffe's body and legs are all in the scene" {
  tip = each(Tree.new(tree.max_boughs).tips)
  var rng = random.new(1), foliage = Crown.new([tip], 16, edit rng), ants = Colony.new([])
  var animal = Giraffe.new(:bull, :leader, each(true, false)), memory = Memory.new(), now = 0
  while animal.activity is not :feeding(_, _) {
    stood_at = animal.body_column
    now += 1
    animal.tick(now, none, edit memory, edit foliage, edit ants)
    expect (animal.body_column - stood_at).abs() <= 1
  }

  // Every tip is above the bull's back.
  shoulder_row = 2 * grid.ground_row - leg_length(:bull) - body.size
  for pixel, _ in paint(animal, 0, now) {
    expect pixel.row < shoulder_row or 0 <= pixel.column < grid.columns
  }
}

test "a companion has a paler coat than its leader" {
  role = each(Role.all)
  colors = paint(Giraffe.new(:yearling, role, true), 0, 0).values()
  expect colors.has(coat) == (role is :leader) and colors.has(pale_coat) == (role is :companion)
}

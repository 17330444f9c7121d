import ./tree { Tree }

test "any number of leaves that fits is shared out exactly" (
  boughs: tree.BoughCount,
  leaves: u8,
  seed: Int,
) {
  tips = Tree.new(boughs).tips
  fitting = min(Int(leaves), tips.size * max_leaves)
  var rng = random.new(seed)
  crown = Crown.new(tips, fitting, edit rng)
  expect crown.leaves() == fitting and crown.branches.map(branch => branch.tip) == tips
}

test "a branch can be eaten bare, and no further" {
  tips = Tree.new(1).tips
  var rng = random.new(1), crown = Crown.new(tips, 2 * max_leaves, edit rng)
  for _ in 0..max_leaves { expect crown.eat_leaf(tips[1]) }
  expect not crown.eat_leaf(tips[1])
  expect crown.branches.map(branch => branch.leaves) == [max_leaves, 0]
}

fn steps_between(tree: Tree, from: Cell, goal: Cell) -> Int {
  var cell = from, steps = 0
  while tree.way_toward(cell, goal) is some(way) {
    expect tree.has_way(cell, way)
    cell = cell.step(way)
    steps += 1
  }

  expect cell == goal
  steps
}

test "the full-grown tree is the whole drawing" {
  tree = Tree.new(max_boughs)
  expect tree.cells().size == marks.size
  expect tree.tips.size == 2 * max_boughs and tree.thorns.size == 7
}

test "the only dead ends are the tips and the foot" {
  tree = Tree.new(each(1..=max_boughs))
  for cell in tree.cells() {
    expect (tree.ways(cell).size == 1) == (cell == foot or tree.tips.has(cell))
  }
}

test "even the smallest tree has a thorn" { expect not Tree.new(1).thorns.is_empty() }

test "there's a way between any two tips, as long there as back" {
  tree = Tree.new(max_boughs)
  for from in tree.tips {
    for goal in tree.tips {
      expect steps_between(tree, from, goal) == steps_between(tree, goal, from)
    }
  }

  expect steps_between(tree, foot, Cell { column: 34, row: 7 }) == 17
}

test "a bigger tree keeps all of a smaller one, and each bough but the third adds a thorn" {
  boughs = each(1..max_boughs)
  (small, big) = (Tree.new(boughs), Tree.new(boughs + 1))
  expect small.cells().all(cell => big.has(cell)) and big.tips[..small.tips.size] == small.tips
  expect small.thorns.all(thorn => big.thorns.has(thorn))
  expect big.thorns.size == small.thorns.size + if boughs + 1 == 3 { 0 } else { 1 }
}

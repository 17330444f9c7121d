const wood = Tree.new(tree.max_boughs)

fn cell_after(turns: [Direction]) -> (Int, Int) {
  var scout = Scout.new(), trails = Trails.new()
  for turn in turns {
    scout.steer(turn)
    while not scout.is_resting() { scout.run(wood, edit trails) }
  }

  (scout.cell.column, scout.cell.row)
}

test "one key runs around bends, as far as the next fork or tip" {
  expect cell_after([:up]) == (39, 15)
  expect cell_after([:up, :left]) == (14, 11)
  expect cell_after([:up, :left, :left]) == (9, 10)
}

test "a key that leads nowhere is ignored" {
  expect cell_after([:down, :left, :right]) == (39, 19)
  expect cell_after([:up, :left, :left, :left, :up]) == (9, 10)
}

test "a tip can be left by down, or by the side that its twig leads to" {
  expect cell_after([:up, :left, :left, each(Direction.down, :right)]) == (14, 11)
}

test "turns can be typed ahead, and a held key counts once" {
  var scout = Scout.new(), trails = Trails.new()
  scout.steer(:up)
  for _ in 0..2 { scout.steer(:up, is_repeat: true) }
  for turn in [Direction.left, :right] { scout.steer(turn) }
  while not scout.is_resting() { scout.run(wood, edit trails) }
  expect scout.cell == Cell { column: 19, row: 10 }
}

test "the scout never leaves the wood" (boughs: tree.BoughCount, keys: List<Direction?>) {
  grown = Tree.new(boughs)
  var scout = Scout.new(), trails = Trails.new()
  for key in keys {
    if key is some(turn) { scout.steer(turn) }
    for _ in 0..5 { scout.run(grown, edit trails) }
    expect grown.cells().has(scout.cell)
  }
}

test "scent is laid only while it's on, and a tip turns it off" {
  var scout = Scout.new(), trails = Trails.new()
  scout.steer(:up)
  while not scout.is_resting() { scout.run(wood, edit trails) }
  scout.toggle_scent()
  for turn in [Direction.left, :right, :down] { scout.steer(turn) }
  while not scout.is_resting() { scout.run(wood, edit trails) }

  fork = Cell { column: 14, row: 11 }
  expect scout.cell == fork and not scout.is_laying
  expect trails.leaving(tree.foot) == 0 and trails.strength(fork, :right) == scent.fresh
}

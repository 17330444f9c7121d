import ./places { first_fork, full_tree, left_fork, left_tip, right_tip }

fn cell_after(turns: [Direction]) -> Cell {
  var scout = Scout.new(), trails = Trails.new()
  for turn in turns {
    scout.steer(turn)
    while not scout.is_resting() { scout.run(full_tree, edit trails) }
  }

  scout.cell
}

test "one key runs around bends, as far as the next fork or tip" {
  expect cell_after([:up]) == first_fork
  expect cell_after([:up, :left]) == left_fork
  expect cell_after([:up, :left, :left]) == left_tip
}

test "a key that leads nowhere is ignored" {
  expect cell_after([:down, :left, :right]) == tree.foot
  expect cell_after([:up, :left, :left, :left, :up]) == left_tip
}

test "a tip can be left by down, or by the side that its twig leads to" {
  expect cell_after([:up, :left, :left, each(Direction.down, :right)]) == left_fork
}

test "turns can be typed ahead, and a held key counts once" {
  var scout = Scout.new(), trails = Trails.new()
  scout.steer(:up)
  for _ in 0..2 { scout.steer(:up, is_repeat: true) }
  for turn in [Direction.left, :right] { scout.steer(turn) }
  while not scout.is_resting() { scout.run(full_tree, edit trails) }
  expect scout.cell == right_tip
}

test "the scout never leaves the wood" (boughs: tree.BoughCount, keys: List<Direction?>) {
  grown = Tree.new(boughs)
  var scout = Scout.new(), trails = Trails.new()
  for key in keys {
    if key is some(turn) { scout.steer(turn) }
    for _ in 0..5 { scout.run(grown, edit trails) }
    expect grown.cells().has(scout.cell)
  }
}

test "scent is laid only while it's on, and a tip turns it off" {
  var scout = Scout.new(), trails = Trails.new()
  scout.steer(:up)
  while not scout.is_resting() { scout.run(full_tree, edit trails) }
  scout.toggle_scent()
  for turn in [Direction.left, :right, :down] { scout.steer(turn) }
  while not scout.is_resting() { scout.run(full_tree, edit trails) }

  expect scout.cell == left_fork and not scout.is_laying
  expect trails.leaving(tree.foot) == 0 and trails.strength(left_fork, :right) == scent.fresh
}

// Runs until it stands still, and returns how many steps that took.
fn Scout.finish(edit self, grown: Tree = full_tree) -> Int {
  var trails = Trails.new(), steps = 0
  while not @is_resting() {
    from = @cell
    @run(grown, edit trails)
    if @cell != from { steps += 1 }
  }

  steps
}

// A scout that has been given these turns, and has had this many ticks for them.
fn scout_with(turns: [Direction], ticks: Int) -> Scout {
  var scout = Scout.new(), trails = Trails.new()
  for turn in turns { scout.steer(turn) }
  for _ in 0..ticks { scout.run(full_tree, edit trails) }
  scout
}

test "a take-back turns the scout around, however far it has got" {
  steps_out = each(1..=29)
  var scout = scout_with([:up, :left], ticks: 4 + steps_out)
  scout.take_back(full_tree)
  expect scout.finish() == steps_out and scout.cell == first_fork
}

test "a turn that's taken back while it's waiting is never run" {
  var scout = scout_with([:up, :left, :left], ticks: 4)
  scout.take_back(full_tree)
  expect scout.finish() == 29 and scout.cell == left_fork
}

test "a turn that leads nowhere isn't the one that's taken back, whether or not it's been skipped" {
  // Up leads nowhere from the left fork, but it does from the lowest one.
  var scout = scout_with([:up, :left, :up], ticks: each(0, 4, 10, 33, 40))
  scout.take_back(full_tree)
  _ = scout.finish()
  expect scout.cell == first_fork
}

test "a second take-back on the way back sends it straight for the earlier place" {
  var scout = scout_with([:up, :left, :down], ticks: 100), trails = Trails.new()
  scout.take_back(full_tree)
  for _ in 0..5 { scout.run(full_tree, edit trails) }
  scout.take_back(full_tree)
  expect scout.finish() == 5 and scout.cell == first_fork
}

test "a turn typed on the way back is taken where that ends, and not at a fork on the way" {
  var scout = scout_with([:up, :up, :up, :left], ticks: 100)
  for _ in 0..3 { scout.take_back(full_tree) }
  scout.steer(:left)
  _ = scout.finish()
  expect scout.cell == left_fork
}

test "with nothing to take back, nothing changes" {
  var scout = scout_with([:up], ticks: 4), trails = Trails.new()
  scout.take_back(full_tree)
  for _ in 0..each(0, 2, 4) { scout.run(full_tree, edit trails) }
  before = copy scout
  scout.take_back(full_tree)
  expect scout == before
}

type Order = steer(Direction) | take_back
type Ticks = Int where 0 <= it <= 40

// The plain way to take back a turn is to keep a copy of the scout from before each one.
test "any turns and take-backs, at any pace, end where the turns that are left would" (
  boughs: tree.BoughCount,
  orders: List<(Order, Ticks)>,
) {
  grown = Tree.new(boughs)
  var scout = Scout.new(), trails = Trails.new(), patient = Scout.new(), copies = List<Scout>()
  for (order, ticks) in [(Order.steer(:up), 0)] + orders {
    match order {
      :steer(turn) => {
        scout.steer(turn)
        before = copy patient
        patient.steer(turn)
        if patient.finish(grown) > 0 { copies.push(before) }
      }
      :take_back => {
        from = scout.cell
        scout.take_back(grown)
        expect scout.cell == from
        if copies.pop() is some(before) { patient = before }
      }
    }

    var left_alone = copy scout
    _ = left_alone.finish(grown)
    expect left_alone == patient

    for _ in 0..ticks {
      from = scout.cell
      scout.run(grown, edit trails)
      expect scout.cell == from or grown.ways(from).any(way => from.step(way) == scout.cell)
    }
  }
}

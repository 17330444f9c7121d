import ./places { full_tree, left_fork }

const wood = Tree.new(1)
const limb_thorn = Cell { column: 23, row: 13 }

type Nest { colony: Colony, trails: Trails, rng: random.Rng }

fn Nest.new() -> Nest {
  Nest { colony: Colony.new(wood.thorns), trails: Trails.new(), rng: random.new(1) }
}

fn Nest.lay(edit self, from: Cell, to: Cell) {
  var cell = from
  while wood.way_toward(cell, to) is some(way) {
    @trails.lay(cell, way)
    cell = cell.step(way)
  }
}

fn Nest.march(edit self, steps: Int) {
  for _ in 0..steps {
    for _ in 0..ticks_per_step { @trails.fade() }
    @colony.march(wood, @trails, edit @rng)
  }
}

test "ants stay in a thorn that no trail passes" {
  var nest = Nest.new()
  nest.lay(left_fork, wood.tips[0])
  nest.march(30)
  expect nest.colony.census().on_branches == 0
}

test "ants leave in single file, gather where the trail ends, and go home when it fades" {
  var nest = Nest.new()
  nest.lay(limb_thorn, left_fork)
  nest.march(4)
  expect nest.colony.count_inside(limb_thorn) == 6 and nest.colony.count_at(limb_thorn) == 1
  nest.march(30)
  expect nest.colony.count_at(left_fork) == 10
  nest.march(100)
  expect nest.colony.ants == Nest.new().colony.ants
}

test "an old trail splits the column at a fork" {
  var nest = Nest.new()
  nest.lay(left_fork, wood.tips[0])
  nest.march(10)
  nest.lay(tree.foot, wood.tips[1])
  nest.march(60)
  (strays, arrivals) = (nest.colony.count_at(wood.tips[0]), nest.colony.count_at(wood.tips[1]))
  expect strays > 0 and arrivals > 0 and strays + arrivals == 20
}

test "a trail back from a tip calls its guards off" {
  var nest = Nest.new()
  nest.lay(limb_thorn, wood.tips[0])
  nest.march(30)
  expect nest.colony.count_at(wood.tips[0]) == 10
  nest.lay(wood.tips[0], left_fork)
  nest.march(6)
  expect nest.colony.count_at(left_fork) == 10
}

const forks = full_tree.cells().filter(cell => full_tree.ways(cell).size > 2)

test "a crowd splits by the scent at any fork, whichever ways the trails lead" {
  junction = each(forks)
  ways = full_tree.ways(junction)
  first = each(0..3)
  (oldest, older, newest) = (ways[first], ways[(first + 1) % 3], ways[(first + 2) % 3])

  // These come to 160, 320 and 480.
  var trails = Trails.new(), rng = random.new(1)
  for way in [oldest, older] {
    trails.lay(junction, way)
    for _ in 0..160 { trails.fade() }
  }

  trails.lay(junction, newest)
  var crowd = Colony {
    ants: List.filled(3000, Ant { home: limb_thorn, place: :on_branch(junction) }),
  }

  crowd.march(full_tree, trails, edit rng)
  for (way, share) in [(oldest, 500), (older, 1000), (newest, 1500)] {
    expect (crowd.count_at(junction.step(way)) - share).abs() < 100
  }
}

test "with no scent, an ant walks every step of the way to its own thorn" {
  home = each(full_tree.thorns)
  for start in full_tree.tips + [tree.foot] {
    var stray = Colony { ants: [Ant { home, place: :on_branch(start) }] }
    var rng = random.new(1), cell = start
    while full_tree.way_toward(cell, home) is some(way) {
      cell = cell.step(way)
      stray.march(full_tree, Trails.new(), edit rng)
      expect stray.count_at(cell) == 1
    }

    stray.march(full_tree, Trails.new(), edit rng)
    expect stray.count_inside(home) == 1
  }
}

test "the faintest trail draws an ant from every thorn at once, and holds it at its end" {
  var trails = Trails.new(), rng = random.new(1), ants = Colony.new(full_tree.thorns)
  for thorn in full_tree.thorns { trails.lay(thorn, full_tree.ways(thorn)[0]) }
  for _ in 1..scent.fresh { trails.fade() }
  for _ in 0..4 { ants.march(full_tree, trails, edit rng) }
  for thorn in full_tree.thorns {
    expect ants.count_inside(thorn) == 6 and ants.count_at(thorn) == 1
    expect ants.count_at(thorn.step(full_tree.ways(thorn)[0])) == 3
  }
}

test "ants on one giraffe aren't counted on the other, or shaken off with its ants" {
  (first, second) = each((Role.leader, Role.companion), (:companion, :leader))
  var crowd = Colony {
    ants: List.filled(10, Ant { home: limb_thorn, place: :on_branch(left_fork) }),
  }

  expect crowd.climb_aboard(first, left_fork, 6) == 6
    and crowd.climb_aboard(second, left_fork, 6) == 4
  expect crowd.riders(first) == 6 and crowd.riders(second) == 4 and crowd.census().on_giraffe == 10
  crowd.shake_off(first, tree.foot)
  expect crowd.count_at(tree.foot) == 6 and crowd.riders(first) == 0 and crowd.riders(second) == 4
}

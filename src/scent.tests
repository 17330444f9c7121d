import ./places { left_fork }

fn Trails.wait(edit self, ticks: Int) {
  for _ in 0..ticks { @fade() }
}

test "a trail lingers, and then is gone" {
  var trails = Trails.new(), rng = random.new(1)
  trails.lay(left_fork, :left)
  trails.wait(fresh - 1)
  expect trails.follow(left_fork, edit rng) == :left and trails.arriving(left_fork.step(:left)) == 1
  trails.wait(1)
  expect trails.follow(left_fork, edit rng) is none and trails.steps.is_empty()
}

test "running back over a trail turns it around" {
  var trails = Trails.new()
  trails.lay(left_fork, :left)
  trails.lay(left_fork.step(:left), :right)
  expect trails.leaving(left_fork) == 0 and trails.arriving(left_fork) == fresh
}

test "an old trail at a third of the strength draws off a quarter of the ants" {
  var trails = Trails.new(), rng = random.new(1), strays = 0
  trails.lay(left_fork, :left)
  trails.wait(fresh * 2 / 3)
  trails.lay(left_fork, :right)
  for _ in 0..4000 {
    if trails.follow(left_fork, edit rng) == :left { strays += 1 }
  }

  expect 900 < strays < 1100
}

test "laying a trail again makes it fresh, and no stronger than that" {
  var trails = Trails.new()
  trails.lay(left_fork, :left)
  trails.wait(each(0, 1, fresh - 1))
  trails.lay(left_fork, :left)
  expect trails.leaving(left_fork) == fresh
}

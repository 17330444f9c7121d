const fork = Cell { column: 14, row: 11 }

fn Trails.wait(edit self, ticks: Int) {
  for _ in 0..ticks { @fade() }
}

test "a trail lingers, and then is gone" {
  var trails = Trails.new(), rng = random.new(1)
  trails.lay(fork, :left)
  trails.wait(fresh - 1)
  expect trails.follow(fork, edit rng) == :left and trails.arriving(fork.step(:left)) == 1
  trails.wait(1)
  expect trails.follow(fork, edit rng) is none and trails.steps.is_empty()
}

test "running back over a trail turns it around" {
  var trails = Trails.new()
  trails.lay(fork, :left)
  trails.lay(fork.step(:left), :right)
  expect trails.leaving(fork) == 0 and trails.arriving(fork) == fresh
}

test "an old trail at a third of the strength draws off a quarter of the ants" {
  var trails = Trails.new(), rng = random.new(1), strays = 0
  trails.lay(fork, :left)
  trails.wait(fresh * 2 / 3)
  trails.lay(fork, :right)
  for _ in 0..4000 {
    if trails.follow(fork, edit rng) == :left { strays += 1 }
  }

  expect 900 < strays < 1100
}

test "laying a trail again makes it fresh, and no stronger than that" {
  var trails = Trails.new()
  trails.lay(fork, :left)
  trails.wait(each(0, 1, fresh - 1))
  trails.lay(fork, :left)
  expect trails.leaving(fork) == fresh
}

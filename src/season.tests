test grow {
  0   => none
  15  => none
  16  => Growth { boughs: 1, leaves: 24 }
  56  => Growth { boughs: 3, leaves: 84 }
  57  => Growth { boughs: 4, leaves: 85 }
  224 => Growth { boughs: 7, leaves: 224 }
}

test "each day has its own giraffe, and a tree grown from the day before" {
  var season = Season.new(1), boughs = List<Int>()
  for visitor in Visitor.all {
    expect season.today.herd.leader.visitor == visitor
    boughs.push(season.today.tree.tips.size / 2)
    expect season.sleep() == (visitor != :old_bull)
  }

  expect boughs == [3, 5, 7, 7, 7] and season.saved_before == [84, 126, 189, 224]
  expect season.outcome() == :flowers
}

test "a tree that comes back to the same size has its leaves spread anew" {
  var season = Season.new(each(0..5))
  first_spread = season.today.crown.branches
  season.today = Day.new(:calf, 3, 56, 1)
  expect season.sleep() and season.today.crown.leaves() == 84
  expect season.today.crown.branches != first_spread
}

test "the last dusk decides between flowering, surviving and dying" {
  (saved, outcome) = each(
    (15, Outcome.dies),
    (16, :survives),
    (fewest_to_flower - 1, :survives),
    (fewest_to_flower, :flowers),
  )
  season = Season { today: Day.new(:old_bull, 7, saved, 1), saved_before: [1, 1, 1, 1], seed: 1 }
  expect season.outcome() == outcome
}

test "a tree that nobody defends is dead within three days" {
  var season = Season.new(each(0..3))
  loop {
    while not season.today.is_over() { season.today.tick() }
    if not season.sleep() { break }
  }

  expect season.outcome() == :dies and season.day_number() <= 3
}

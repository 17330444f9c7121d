test grow {
  0, :ordinary   => none
  15, :ordinary  => none
  16, :ordinary  => Growth { boughs: 1, leaves: 24 }
  56, :ordinary  => Growth { boughs: 3, leaves: 84 }
  57, :ordinary  => Growth { boughs: 4, leaves: 85 }
  180, :ordinary => Growth { boughs: 7, leaves: 224 }
  224, :ordinary => Growth { boughs: 7, leaves: 224 }
  15, :dry       => none
  100, :dry      => Growth { boughs: 6, leaves: 150 }
  130, :dry      => Growth { boughs: 7, leaves: 195 }
  131, :dry      => Growth { boughs: 7, leaves: 196 }
  180, :dry      => Growth { boughs: 7, leaves: 196 }
}

test "each day has its own giraffe, and a tree grown from the day before" {
  var season = Season.new(1), boughs = List<Int>()
  for visitor in Visitor.all {
    expect season.today.herd.leader.visitor == visitor
    boughs.push(season.today.tree.tips.size / 2)
    expect season.sleep() == (visitor != :old_bull)
  }

  expect boughs == [3, 5, 7, 7, 7] and season.saved_before == [84, 126, 189, 224]
  expect season.outcome() == :flowers
}

test "a tree that comes back to the same size has its leaves spread anew" {
  var season = Season.new(each(0..5))
  first_spread = season.today.crown.branches
  season.today = Day.new(:calf, 3, 56, 1)
  expect season.sleep() and season.today.crown.leaves() == 84
  expect season.today.crown.branches != first_spread
}

test "the last dusk decides between flowering, surviving and dying" {
  (climate, saved, outcome) = each(
    (Climate.ordinary, 15, Outcome.dies),
    (:ordinary, 16, :survives),
    (:ordinary, 149, :survives),
    (:ordinary, 150, :flowers),
    (:dry, 15, :dies),
    (:dry, 16, :survives),
    (:dry, 109, :survives),
    (:dry, 110, :flowers),
  )
  today = Day.new(:old_bull, 7, saved, 1)
  season = Season { today, climate, saved_before: [1, 1, 1, 1], seed: 1 }
  expect season.outcome() == outcome
}

test "a tree that nobody defends is dead within three days" {
  var season = Season.new(each(0..3))
  loop {
    while not season.today.is_over() { season.today.tick() }
    if not season.sleep() { break }
  }

  expect season.outcome() == :dies and season.day_number() <= 3
}

test "each dry day has its own pair, which sets off from opposite sides after six seconds" {
  var season = Season.new(each(0..4), :dry)
  for pair in [
    [Visitor.yearling, :calf],
    [:cow, :calf],
    [:cow, :yearling],
    [:bull, :yearling],
    [:old_bull, :yearling],
  ] {
    edit today = season.today
    expect today.crown.leaves() == 196 and today.tree.tips.size == 14
    expect today.colony.census().in_thorns == 70
    expect today.herd.giraffes().map(animal => animal.visitor) == pair
    while day.tick_length * today.ticks < 6s { today.tick() }
    expect today.herd.giraffes().all(animal => animal.activity is :away(_))

    today.tick()
    [leader, companion] = today.herd.giraffes() else panic("not a pair")
    expect leader.activity is :approaching(_) and companion.activity is :approaching(_)
    expect leader.target() != companion.target()
    expect (leader.mouth.column < 0) != (companion.mouth.column < 0)
    expect season.sleep() == (pair[0] != :old_bull)
  }
}

import random

const left_tip = Cell { column: 9, row: 10 }
const right_tip = Cell { column: 19, row: 10 }

test "it forgets one sting at each branch every five seconds" {
  var rng = random.new(1), foliage = Crown.new([left_tip, right_tip], 32, edit rng)
  var animals = Herd.new(:calf, true), ants = Colony.new([]), now = 0
  animals.memory.remember(left_tip, 3)
  animals.memory.remember(right_tip, 1)
  for (ticks, stings) in [
    (99, [3, 1]),
    (100, [2, 0]),
    (199, [2, 0]),
    (200, [1, 0]),
    (300, [0, 0]),
  ] {
    while now < ticks {
      now += 1
      animals.tick(now, edit foliage, edit ants)
    }

    expect [left_tip, right_tip].map(tip => Int(animals.memory.stings_at(tip))) == stings
  }
}

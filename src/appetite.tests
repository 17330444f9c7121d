const high = Branch { tip: Cell { column: 34, row: 2 }, leaves: 16 }
const lush = Branch { tip: Cell { column: 9, row: 10 }, leaves: 14 }
const thin = Branch { tip: Cell { column: 19, row: 10 }, leaves: 9 }

test "it picks the leafiest branch that it can reach" {
  expect Appetite.new(10).pick([thin, high, lush]) == lush
  expect Appetite.new(2).pick([thin, high, lush]) == high
}

test "it picks nothing that's bare or too high" {
  expect Appetite.new(10).pick([]) is none
  expect Appetite.new(10).pick([high, Branch { ..lush, leaves: 0 }]) is none
}

test "a tie goes to the older branch" {
  expect Appetite.new(10).pick([lush, Branch { ..thin, leaves: 14 }]) == lush
}

test "stings turn it away until it forgets them" {
  var appetite = Appetite.new(10)
  appetite.remember(lush.tip, 2)
  expect appetite.pick([lush, thin]) == thin
  appetite.forget()
  expect appetite.pick([lush, thin]) == lush
}

test "it goes back to the last leaves, however much they hurt" {
  var appetite = Appetite.new(10)
  appetite.remember(thin.tip, 70)
  expect appetite.pick([high, thin]) == thin
}

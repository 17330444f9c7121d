import ./places { left_tip, right_tip }

const high = Branch { tip: Cell { column: 34, row: 2 }, leaves: 16 }
const lush = Branch { tip: left_tip, leaves: 14 }
const thin = Branch { tip: right_tip, leaves: 9 }

test "it picks the leafiest branch that it can reach" {
  expect Memory.new().pick([thin, high, lush], 10) == lush
  expect Memory.new().pick([thin, high, lush], 2) == high
}

test "it picks nothing that's bare or too high" {
  expect Memory.new().pick([], 10) is none
  expect Memory.new().pick([high, Branch { ..lush, leaves: 0 }], 10) is none
}

test "a tie goes to the older branch" {
  expect Memory.new().pick([lush, Branch { ..thin, leaves: 14 }], 10) == lush
}

test "stings turn it away until it forgets them" {
  var memory = Memory.new()
  memory.remember(lush.tip, 2)
  expect memory.pick([lush, thin], 10) == thin
  memory.forget()
  expect memory.pick([lush, thin], 10) == lush
}

test "it goes back to the last leaves, however much they hurt" {
  var memory = Memory.new()
  memory.remember(thin.tip, 70)
  expect memory.pick([high, thin], 10) == thin
}

test "it passes over a branch that's taken, even for none" {
  expect Memory.new().pick([thin, high, lush], 10, lush.tip) == thin
  expect Memory.new().pick([high, lush], 10, lush.tip) is none
}

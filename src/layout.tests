const crowd = Cell { column: 20, row: 10 }

test "a second label goes elsewhere, with a gap between the two" {
  var room = Layout.new()
  expect room.place_label(crowd, 2) == crowd.shifted(1, 0)
  expect room.place_label(crowd.shifted(4, 0), 1) == crowd.shifted(5, 0)
  expect room.place_label(crowd.shifted(2, 0), 1) == crowd.shifted(2, -1)
}

test "a label takes the last place that touches its cell, and then there's none" {
  var room = Layout.new()
  for row in 9..=10 { room.reserve(Cell { column: 0, row }, grid.columns) }
  room.reserve(crowd.shifted(0, 1), 2)
  expect room.place_label(crowd, 2) == crowd.shifted(-2, 1)
  expect room.place_label(crowd, 2) is none
}

test "a label stays inside the scene" {
  var room = Layout.new()
  edge = Cell { column: grid.columns - 2, row: 0 }
  expect room.place_label(edge, 2) == edge.shifted(-2, 0)
}

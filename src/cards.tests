import ./day { Day }

test "a dry day's dusk card names tomorrow's pair, with each one's numbers" {
  var played = Season.new(1, :dry)
  expect dusk(played).lines == [
    "You saved 196 of 196 leaves, with 0 ambushes and 0 stampedes.",
    "",
    "Overnight they grow to 196, on 14 branches.",
    "",
    "Tomorrow brings a hungry cow and a calf.",
    "For the cow: 6 ants to guard a branch, and 10 for an ambush.",
    "For the calf: 3 ants to guard a branch, and 6 for an ambush.",
  ]

  for pair in [
    "a hungry cow and a yearling",
    "a bull and a yearling",
    "the old bull and a yearling",
  ] {
    expect played.sleep() and dusk(played).lines.has("Tomorrow brings {pair}.")
    expect dusk(played).lines.all(line => line.char_count() <= 74)
  }
}

test "a dry season that falls short says what it needed" {
  var played = Season.new(1, :dry)
  while played.sleep() {}
  played.today = Day.new(:old_bull, 7, 109, 1, :yearling)
  expect dusk(played).lines.has("With 110, it would have flowered.")
}

test "each card with the instructions shows a leaf that's too high" {
  card = each(welcome(), briefing(), paused(:ordinary), paused(:dry))
  expect card.lines.join(" ").contains("Leaves like ^ are too high")
}

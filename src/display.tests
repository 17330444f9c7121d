// What the screen says about a day, set beside the day itself while ants march, guard and ambush.
import colors { ColorSupport }
import random
import extra/tui
import ./day { Day }
import ./days { take_turns, wait_until }
import ./game { Game }
import ./giraffe { Giraffe, Visitor }
import ./grid { Cell, Direction }
import ./places { left_fork, left_tip, right_tip, trunk_thorn }
import ./season { Climate }
import ./tree

fn frame_for(today: Day) -> tui.Frame {
  var game = Game.new()
  game.app.season.today = today
  game.app.carry_on()
  game.frame()
}

// The screen's lines. The scene starts on the second.
fn screen_for(today: Day) -> List<Text> {
  frame_for(today).text().lines().map(line => line + " ".repeat(80 - line.char_count()))
}

fn runs_for(today: Day) -> List<tui.Run> { frame_for(today).runs().flat_map(row => row) }

fn text_at(screen: [Text], start: Cell, width: Int) -> Text {
  var text = ""
  for char in screen[start.row + 1].char_list()[start.column..].first_items(width) {
    text.push_char(char)
  }

  text
}

// Plays a day on one bough, with an ambush at the first bite and guards on that branch afterward.
// Keeps the day as it was each time that the number of ants on the giraffe changed, and every
// second.
fn moments_of(visitor: Visitor) -> List<Day> {
  var today = Day.new(visitor, 1, 32, 1), moments = List<Day>(), is_sprung = false
  today.toggle_scent()
  take_turns(edit today, [:up])
  while today.ticks < 900 and not today.is_over() {
    riders = today.colony.census().on_giraffe
    today.tick()
    if not is_sprung and today.herd.leader.activity is :sniffing(_, _) {
      today.steer(:left)
      is_sprung = true
    }

    if today.ticks % 20 == 0 or today.colony.census().on_giraffe != riders { moments.push(today) }
  }

  moments
}

test "the status line counts every ant where it is, and every leaf" {
  var most_riders = 0
  for today in moments_of(each(Visitor.calf, :old_bull)) {
    var inside = 0, walking = 0, riding = 0
    for ant in today.colony.ants {
      match ant.place {
        :in_thorn => inside += 1
        :on_branch(_) => walking += 1
        :on_giraffe(_) => riding += 1
      }
    }

    status = screen_for(today)[0]
    expect status.contains("Ants: {inside} in thorns, {walking} on branches, {riding} on giraffe")
    expect status.contains("Leaves {32 - today.crown.eaten}/32")
    most_riders = max(most_riders, riding)
  }

  expect most_riders >= 6
}

// A whole run of digits, as a player would read it.
data Number { start: Cell, digits: Text }

// Those in the scene, apart from the counts of stings and a pair's numbers on the ground.
fn numbers_on(screen: [Text]) -> List<Number> {
  var found = List<Number>()
  for row in 0..grid.rows {
    if row == grid.ground_row and screen[row + 1].contains(": guard ") { continue }
    line = screen[row + 1].char_list()
    for column, char in line {
      if char.is_digit() and (column == 0 or line[column - 1] is not '0'..='9' | '×') {
        start = Cell { column, row }
        found.push(Number { start, digits: digits_at(screen, start) })
      }
    }
  }

  found
}

fn digits_at(screen: [Text], start: Cell) -> Text {
  rest = screen[start.row + 1].char_list()[start.column..]
  text_at(screen, start, rest.find_where(char => not char.is_digit()) else rest.size)
}

fn Number.says(self, count: Int, beside: Cell) -> Bool {
  @digits == "{count}"
    and (beside.row - @start.row).abs() <= 1
    and -1 <= beside.column - @start.column <= @digits.size
}

// Every ant is drawn, and every number is the count of a crowd or a thorn that it touches. Only a
// crowd on a cell that's `may_skip` can go without one.
fn expect_ants_shown(screen: [Text], today: Day, may_skip: fn(Cell) -> Bool) {
  numbers = numbers_on(screen)
  var counts = List<(Cell, Int)>()
  for cell in today.tree.cells() {
    crowd = today.colony.ants.count(ant => ant.place == :on_branch(cell))
    inside = today.colony.ants.count(ant => ant.place is :in_thorn and ant.home == cell)
    glyph = text_at(screen, cell, 1)
    expect glyph.to_int() is none
    expect (glyph == "@") == (cell == today.scout.cell)
    if cell != today.scout.cell {
      expect (glyph == "•") == (crowd == 1) and (glyph == "∷") == (crowd > 1)
      expect (glyph == "●") == (crowd == 0 and inside > 0)
    }

    if crowd > 2 {
      counts.push((cell, crowd))
      expect may_skip(cell) or numbers.any(number => number.says(crowd, cell))
    }

    if inside > 0 {
      counts.push((cell, inside))
      expect numbers.any(number => number.says(inside, cell))
    }
  }

  for number in numbers {
    expect counts.any(((cell, count)) => number.says(count, cell))
  }

  expect numbers.size <= counts.size
}

fn is_bound_for(animal: Giraffe, tip: Cell) -> Bool {
  animal.activity is :approaching(goal) | :sniffing(goal, _) and goal == tip
}

fn letter_of(animal: Giraffe) -> Str {
  if animal.role is :leader { "A" } else { "B" }
}

fn expect_marks_shown(screen: [Text], today: Day) {
  for tip in today.tree.tips {
    if today.herd.companion is none {
      mark = text_at(screen, tip.shifted(-2, 0), 1)
      expect (mark == "!") == is_bound_for(today.herd.leader, tip)
      expect (mark == "?") == (today.forecast() == tip)
    } else {
      signs = text_at(screen, tip.shifted(-4, 0), 4)
      for animal in today.herd.giraffes() {
        letter = letter_of(animal)
        expect signs.contains("{letter}!") == is_bound_for(animal, tip)
        expect signs.contains("{letter}?") == (today.forecast(animal.role) == tip)
        expect not (signs.contains("{letter}?") and today.herd.taken_from(animal.role) == tip)
      }
    }

    stings = today.herd.memory.stings_at(tip)
    expect (text_at(screen, tip.shifted(1, 0), 1) == "×") == (stings > 0)
    if stings > 0 { expect digits_at(screen, tip.shifted(2, 0)) == "{stings}" }
  }
}

// Each has its numbers on the ground, and its letter on its body if that's in view.
fn expect_pair_named(screen: [Text], today: Day) {
  for animal in today.herd.giraffes() {
    (letter, visitor) = (letter_of(animal), animal.visitor)
    needs = "guard {visitor.to_flinch}, ambush {visitor.to_bolt} ants"
    expect screen[grid.ground_row + 1].contains(
      "{letter} {visitor.name.replace("_", " ")}: {needs}"
    )
    if 3 <= animal.body_column < grid.columns - 3 {
      side = [13, 14, 15, 16, 17].map(
        row => text_at(screen, Cell { column: animal.body_column - 3, row }, 7)
      )
      expect side.join("").count(letter) == 1
    }
  }
}

fn is_too_high(today: Day, tip: Cell) -> Bool {
  today.herd.giraffes().all(animal => tip.row < animal.visitor.top_row)
}

// Only the giraffe, which is drawn in blocks, may be in front of a leaf.
fn expect_leaves_shown(screen: [Text], today: Day) {
  for branch in today.crown.branches {
    spray = [-1, -2].map(row => text_at(screen, branch.tip.shifted(-4, row), 9)).join("")
    blocks = spray.char_list().count(char => char is '█' | '▀' | '▄')
    drawn = spray.count(if is_too_high(today, branch.tip) { "^" } else { "♣" })
    expect drawn <= branch.leaves <= drawn + blocks
  }
}

test "each ant on a branch is drawn, and each thorn says how many are inside" {
  for today in moments_of(:calf) { expect_ants_shown(screen_for(today), today, _ => false) }
}

test "the marks are beside the branches that they're about" {
  moments = moments_of(:calf)
  for today in moments { expect_marks_shown(screen_for(today), today) }
  expect moments.any(today => today.herd.memory.stings_at(left_tip) > 0)
}

// Plays a day with a scout that wanders, and checks the screen twice a second.
fn expect_wandering_shown(take start: Day, seed: Int) {
  var today = start, whim = random.new(seed)
  while not today.is_over() {
    // The scout wanders, mostly with its scent on, which breaks the column into many crowds.
    if today.scout.is_resting() and whim.below(15) == 0 {
      if not today.scout.is_laying or whim.below(3) == 0 { today.toggle_scent() }
      today.steer(Direction.all[whim.below(4)])
    }

    today.tick()
    if today.ticks % 10 == 0 {
      screen = screen_for(today)

      // Between two forks, a crowd can be hemmed in so that there's nowhere to write its count.
      expect_ants_shown(screen, today, cell => today.tree.ways(cell).size == 2)
      expect_marks_shown(screen, today)
      expect_leaves_shown(screen, today)
      if today.herd.companion is not none { expect_pair_named(screen, today) }
    }
  }
}

test "wherever the ants are led, the screen shows them, their counts, the marks and the leaves" {
  (visitor, boughs) = (each(Visitor.all), each(1..=tree.max_boughs))
  seed = 10 * boughs + Int(visitor)
  expect_wandering_shown(Day.new(visitor, boughs, 26 * boughs, seed), seed)
}

fn dry_day(days_past: Int, boughs: tree.BoughCount, leaves: Int, seed: Int) -> Day {
  (leader, companion) = Climate.dry.visitors(days_past)
  Day.new(leader, boughs, leaves, seed, companion)
}

test "with two giraffes too, no mark or count hides another, wherever the ants are led" {
  (days_past, boughs) = (each(0..5), each(1..=tree.max_boughs))
  seed = 10 * boughs + days_past
  expect_wandering_shown(dry_day(days_past, boughs, 26 * boughs, seed), seed)
}

test "two giraffes can have their ? on one branch, until one of them takes it" {
  var today = dry_day(0, 1, 32, 1)
  expect text_at(screen_for(today), left_tip.shifted(-4, 0), 4) == "A?B?"
  wait_until(edit today, now => now.herd.leader.target() is not none)
  screen = screen_for(today)
  expect text_at(screen, left_tip.shifted(-4, 0), 4) == "  A!"
  expect text_at(screen, right_tip.shifted(-4, 0), 4) == "  B!"
  expect not screen[1..=grid.rows].any(line => line.contains("?"))
}

test "the screen gives the numbers that today's giraffe goes by" {
  visitor = each(Visitor.all)
  screen = screen_for(Day.new(visitor, tree.max_boughs, 224, 1))
  expect screen[23].contains("guard {visitor.to_flinch}, ambush {visitor.to_bolt} ants")
  expect screen[0].contains("Leaves 224/224") and screen[0].contains("Ants: 70 in thorns")
}

test "leaves vanish from the screen as they're eaten, down to a bare branch" {
  var today = Day.new(:calf, 1, 20, 1)
  while not today.is_over() {
    today.tick()

    // Its own branch's leaves aren't counted, since its head may be in front of some.
    if today.herd.leader.activity is :feeding(tip, 0) {
      other = today.crown.branches.first_where(branch => branch.tip != tip) else panic("two tips")
      screen = screen_for(today)
      drawn = [-1, -2].sum(row => text_at(screen, other.tip.shifted(-4, row), 9).count("♣"))
      expect drawn == other.leaves
    }
  }

  expect today.crown.leaves() == 0
}

test "the bluer leaves are just those that none of the day's giraffes can reach" {
  climate = each(Climate.all)
  (leader, companion) = climate.visitors(each(0..5))
  today = Day.new(leader, tree.max_boughs, climate.most_leaves, 1, companion)
  too_high = today.crown.branches.filter(branch => is_too_high(today, branch.tip))
  bluish = runs_for(today).filter(run => run.style.color == :rgb(96, 178, 160))
  expect bluish.map(run => run.text).join("") == "^".repeat(too_high.sum(branch => branch.leaves))
}

test "the top line counts the ants on both giraffes" {
  var today = dry_day(0, 1, 32, 1), was_on_both = false
  today.toggle_scent()
  take_turns(edit today, [:up, :left, :down])
  today.toggle_scent()
  take_turns(edit today, [:right])
  while today.ticks < 600 {
    today.tick()
    (first, second) = (today.colony.riders(:leader), today.colony.riders(:companion))
    if first > 0 and second > 0 {
      was_on_both = true
      status = screen_for(today)[0]
      expect status.contains(" {first + second} on giraffes") and status.contains("/32 ")
    }
  }

  expect was_on_both
}

test "as ants file onto the giraffe in mid-meal, they're shown on it, and the third makes it sore" {
  var today = Day.new(:calf, 1, 32, 1)

  // A trail that's begun this far ahead of it brings the column in mid-meal.
  while not (today.herd.leader.target() is some(tip)
      and (today.herd.leader.mouth.column - tip.column).abs() < 30) {
    today.tick()
  }

  today.toggle_scent()
  take_turns(edit today, [:up, :left, :left])

  red = tui.Color.rgb(255, 40, 30)
  for riders in 0..6 {
    while today.herd.leader.activity is not :feeding(_, _)
        or today.colony.census().on_giraffe < riders {
      expect not today.is_over()
      today.tick()
    }

    expect today.colony.census().on_giraffe == riders
    expect runs_for(today).any(run => run.style.color == red or run.style.background == red)
      == (riders > 0)
    expect screen_for(today)[22].contains("Too sore to chew") == (riders >= 3)
  }
}

// A day on one bough, with ten ants waiting at the fork below the leaves.
fn crowd_at_fork() -> Day {
  var today = Day.new(:calf, 1, 32, 1)
  today.toggle_scent()
  take_turns(edit today, [:up])
  wait_until(edit today, now => now.colony.count_at(left_fork) >= 10)
  today
}

test "the count of a crowd on its way up to a branch doesn't cover the ?" {
  var today = crowd_at_fork()
  take_turns(edit today, [:right])
  while today.colony.count_at(right_tip) == 0 {
    today.tick()
    expect text_at(screen_for(today), right_tip.shifted(-2, 0), 1) == "?"
  }
}

test "the count of guards that are called off a branch doesn't cover its stings" {
  var today = crowd_at_fork()
  take_turns(edit today, [:left])
  wait_until(edit today, now => now.herd.leader.activity is :flinching(_) | :ambushed(_))
  today.toggle_scent()
  take_turns(edit today, [:down])
  for _ in 0..30 {
    today.tick()
    expect text_at(screen_for(today), left_tip.shifted(1, 0), 1) == "×"
  }
}

test "the count of a branch's guards doesn't cover its leaves" {
  var today = Day.new(:calf, 1, 4, 1)
  today.toggle_scent()
  take_turns(edit today, [:up, :left])
  wait_until(edit today, now => now.colony.count_at(left_tip) > 2)
  expect frame_for(today).text().count("♣") == 4
}

test "three ants that walk past a thorn of ten aren't shown as thirty" {
  var today = Day.new(:calf, 1, 32, 1)
  today.steer(:up)
  wait_until(edit today, now => now.scout.cell.row < trunk_thorn.row)
  today.toggle_scent()
  take_turns(edit today, [:left])

  // These are the guards that made the giraffe flinch, on their way home from the foot.
  wait_until(edit today, now => now.colony.count_at(trunk_thorn) == 3)
  expect today.colony.count_inside(trunk_thorn) == 10
  expect not screen_for(today)[1..].any(line => line.contains("30"))
}

test "the ! stays up all through the sniff, and goes at the bite" {
  var today = Day.new(:calf, 1, 32, 1)
  wait_until(edit today, now => now.herd.leader.activity is :sniffing(_, _))
  while today.herd.leader.activity is :sniffing(_, _) {
    expect text_at(screen_for(today), left_tip.shifted(-2, 0), 1) == "!"
    today.tick()
  }

  expect text_at(screen_for(today), left_tip.shifted(-2, 0), 1) != "!"
}

// What a terminal with these colors makes of the screen.
fn frame_on(palette: ColorSupport, today: Day) -> tui.Frame {
  var display = tui.Display.new(tui.Modes { palette }), pane = tui.Pane.new(80, 24, 0)
  _ = pane.push(display.draw(frame_for(today)).bytes)
  pane.frame(0)
}

fn is_legible(style: tui.Style) -> Bool { style.color is :usual or style.color != style.background }

test "with no color, the leaves that are too high at a dry season's dawn have their own character" {
  today = dry_day(0, tree.max_boughs, 196, 1)
  shown = frame_on(each(ColorSupport.no_color, :ansi16), today).text()
  high = today.crown.branches.filter(branch => branch.tip.row < 6)
  expect high.size == 8 and shown.count("^") == high.sum(branch => branch.leaves)
  expect shown.count("♣") + shown.count("^") == 196
}

test "with 16 colors, no leaf is the color of its background" {
  runs = frame_on(:ansi16, dry_day(0, tree.max_boughs, 196, 1)).runs().flat_map(row => row)
  for run in runs {
    if run.text.contains("♣") or run.text.contains("^") { expect is_legible(run.style) }
  }
}

test "on any terminal, each leaf's character says whether it's too high" {
  days_past = each(0..5)
  (leader, companion) = each(Climate.all).visitors(days_past)
  today = Day.new(leader, tree.max_boughs, 196, 1, companion)
  screen = frame_on(each(ColorSupport.all), today).text().lines().map(line => line.pad_end(240))
  for branch in today.crown.branches {
    spray = [-1, -2].map(row => text_at(screen, branch.tip.shifted(-4, row), 9)).join("")
    expect spray.count(if is_too_high(today, branch.tip) { "^" } else { "♣" }) == branch.leaves
  }
}

// Blocks are left out, since their two colors are both parts of a picture.
test "on any terminal, no character is the color of its background, from dawn to dusk" {
  palette = each(ColorSupport.all)
  var today = dry_day(0, tree.max_boughs, 196, 1)
  today.toggle_scent()
  take_turns(edit today, [:up, :left, :left])
  while not today.is_over() {
    today.tick()
    if today.ticks % 50 != 0 { continue }
    for run in frame_on(palette, today).runs().flat_map(row => row) {
      marks = run.text.char_list().filter(char => not " █▀▄▌▐".contains("{char}"))
      if not is_legible(run.style) { expect marks == [] }
    }
  }
}

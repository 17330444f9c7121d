// Paints the savanna and the tree.
import extra/tui { Frame, Style }
import ./commentary
import ./crown { Branch }
import ./day { Day }
import ./giraffe { Giraffe, Role }
import ./giraffe_art
import ./grid { Cell, Direction }
import ./herd { Herd }
import ./layout { Layout }
import ./picture { Picture, Rgb, blend, rgb }
import ./scent
import ./tree

// The dark colors are saturated enough not to turn gray on a terminal with 256 colors. One
// with 16 goes mostly by hue, so a character needs another hue than its background, or a bright
// one.
const zenith: Rgb = (6, 20, 78)
const horizon: Rgb = (20, 88, 128)
const dusk_zenith: Rgb = (70, 12, 80)
const dusk_horizon: Rgb = (168, 74, 44)
const sun: Rgb = (255, 236, 170)
const blossom: Rgb = (255, 226, 90)
const earth: Rgb = (92, 68, 30)
const grass: Rgb = (214, 182, 90)
const bark: Rgb = (214, 178, 132)
const leaf: Rgb = (134, 214, 84)
const leaf_shade: Rgb = (18, 94, 32)
const high_leaf: Rgb = (96, 178, 160)
const high_leaf_shade: Rgb = (14, 60, 120)
const warning: Rgb = (255, 222, 70)
const second_warning: Rgb = (200, 206, 255)
const sore: Rgb = (255, 130, 120)
const heartwood: Rgb = (96, 46, 18)
const ink: Rgb = (10, 14, 24)
const scout_blue: Rgb = (130, 240, 255)
const scout_pink: Rgb = (255, 190, 245)
const ant_white: Rgb = (255, 250, 235)
const ant_red: Rgb = (226, 36, 24)
const amber: Rgb = (255, 176, 120)
const alarm: Rgb = (176, 40, 160)
const stale_alarm: Rgb = (84, 26, 112)

// The leaves, the wood and the marks each reserve their cells in `room` as they're painted, so that
// the counts of ants stay off them.
pub fn paint(today: Day, is_flowering: Bool) -> Frame {
  var scene = Picture.new(), room = Layout.new()
  paint_savanna(edit scene, today.ticks)
  for branch in today.crown.branches {
    paint_leaves(edit scene, edit room, branch, today.herd.can_reach(branch.tip), is_flowering)
  }

  // The companion is the smaller, so it goes in front.
  for animal in today.herd.giraffes() {
    scene.draw(giraffe_art.paint(animal, today.colony.riders(animal.role), today.ticks))
  }

  paint_wood(edit scene, edit room, today)
  paint_stings(edit scene, edit room, today)
  paint_signs(edit scene, edit room, today)
  paint_ants(edit scene, today)
  paint_counts(edit scene, edit room, today)
  if today.herd.is_pair() {
    for animal in today.herd.giraffes() { paint_name(edit scene, edit room, animal) }
  }

  scene.write(today.scout.cell, "@", Style {
    color: rgb(ink),
    background: rgb(if today.scout.is_laying { scout_pink } else { scout_blue }),
    bold: true,
  })

  scene.frame
}

// The sky reddens through the last quarter of the day.
fn paint_savanna(edit scene: Picture, ticks: Int) {
  evening = day.length / 4
  redness = (ticks - (day.length - evening)).clamp(0, evening)
  (top, bottom) =
    (blend(zenith, dusk_zenith, redness, evening), blend(horizon, dusk_horizon, redness, evening))
  for row in 0..grid.ground_row {
    sky = Style { background: rgb(blend(top, bottom, row, grid.ground_row)) }
    scene.write(Cell { column: 0, row }, " ".repeat(grid.columns), sky)
  }

  paint_sun(edit scene, ticks)
  tufts = `,.  "  ,   .'", .   ,"  . ' `.repeat(3)
  ground = Style { color: rgb(grass), background: rgb(earth) }
  scene.write(Cell { column: 0, row: grid.ground_row }, tufts, ground)
}

// The sun crosses the sky in an arc, from the left edge at dawn to the right at dusk.
fn paint_sun(edit scene: Picture, ticks: Int) {
  from_noon = 2 * ticks - day.length
  corner = Cell {
    column: (grid.columns - 4) * ticks / day.length,
    row: (grid.ground_row - 2) * from_noon * from_noon / (day.length * day.length),
  }

  scene.write(corner, "▄██▄", Style { color: rgb(sun) })
  scene.write(corner.step(:down), "▀██▀", Style { color: rgb(sun) })
}

// The trunk is wider than the path up its middle. This goes from the ground up.
const trunk = ["▄█████▄", "▐███▌", "███", "███", "▐█▌", "▐█▌"]

// Where each leaf sits in relation to its tip. A branch is eaten from the end of this list.
const leaf_places: [(Int, Int); crown.max_leaves] = [
  (0, -1),
  (1, -1),
  (-1, -1),
  (0, -2),
  (2, -1),
  (-2, -1),
  (1, -2),
  (-1, -2),
  (3, -1),
  (-3, -1),
  (2, -2),
  (-2, -2),
  (4, -1),
  (-4, -1),
  (3, -2),
  (-3, -2),
]

// Leaves that are too high for all of today's giraffes are bluer, and have their own character.
fn paint_leaves(
  edit scene: Picture,
  edit room: Layout,
  branch: Branch,
  is_in_reach: Bool,
  is_flowering: Bool,
) {
  (glyph, color, shade) = if is_in_reach {
    ("♣", leaf, leaf_shade)
  } else {
    ("^", high_leaf, high_leaf_shade)
  }

  for (across, downward) in leaf_places[..branch.leaves] {
    is_blossom = is_flowering and (across + downward) % 2 == 0
    style = Style { color: rgb(if is_blossom { blossom } else { color }), background: rgb(shade) }
    cell = branch.tip.shifted(across, downward)
    scene.write(cell, if is_blossom { "✿" } else { glyph }, style)
    room.reserve(cell)
  }
}

// The ways are in the order of `Direction.all`.
fn wood_glyph(ways: [Direction]) -> Str {
  match ways {
    [:up] => "┴"
    [:left, :right] => "─"
    [:down, :right] => "╭"
    [:down, :left] => "╮"
    [:up, :right] => "╰"
    [:up, :left] => "╯"
    [:up, :down, :right] => "├"
    [:up, :down, :left] => "┤"
    [:down, :left, :right] => "┬"
    else => "│"
  }
}

table arrow(way: Direction) -> Str {
  :up    => "↑"
  :down  => "↓"
  :left  => "←"
  :right => "→"
}

// Arrows drift along a trail, on every third cell, to show which way it leads.
fn trail_arrow(today: Day, cell: Cell) -> Str? {
  way = try Direction.all.first_where(each => today.trails.strength(cell, each) > 0)
  distance_along = cell.column * way.across + cell.row * way.downward
  if (distance_along - today.ticks / 4).floor_mod(3) == 0 { arrow(way) } else { none }
}

fn paint_wood(edit scene: Picture, edit room: Layout, today: Day) {
  for above, girth in trunk {
    scene.write(tree.foot.shifted(-girth.char_count() / 2, -above), girth, Style {
      color: rgb(heartwood),
    })
  }

  for cell in today.tree.cells() {
    glyph = trail_arrow(today, cell) else wood_glyph(today.tree.ways(cell))
    strength = today.trails.arriving(cell)
    glow = if strength > 0 {
      rgb(blend(stale_alarm, alarm, strength, scent.fresh))
    } else {
      rgb(heartwood)
    }

    scene.write(cell, glyph, Style { color: rgb(bark), background: glow })
    room.reserve(cell)
  }

  for cell in today.tree.thorns {
    inside = today.colony.count_inside(cell)
    style = Style { color: rgb(if inside > 0 { amber } else { bark }), bold: inside > 0 }
    scene.write(cell, if inside > 0 { "●" } else { "○" }, style)
  }
}

table color_of(role: Role) -> Rgb {
  :leader    => warning
  :companion => second_warning
}

fn bold_on(role: Role) -> Style {
  Style { color: rgb(ink), background: rgb(color_of(role)), bold: true }
}

fn write_mark(edit scene: Picture, edit room: Layout, start: Cell, text: Str, style: Style) {
  scene.write(start, text, style)
  room.reserve_label(start, text.char_count())
}

// The stings that are remembered at a branch go to the right of its tip.
fn paint_stings(edit scene: Picture, edit room: Layout, today: Day) {
  style = Style { color: rgb(sore), background: rgb(ink) }
  for tip in today.tree.tips {
    stings = today.herd.memory.stings_at(tip)
    if stings > 0 {
      write_mark(edit scene, edit room, tip.step(:right), "×{stings}", style)
    }
  }
}

// A branch's signs line up to the left of its tip. They're written from the tip outward, so the
// leader's goes last, to be read first.
fn paint_signs(edit scene: Picture, edit room: Layout, today: Day) {
  var widths = Map<Cell, Int>()
  for animal in reverse today.herd.giraffes() {
    for sign in signs(today, animal) {
      edit width = widths.get_or_insert(sign.tip, 0)
      width += sign.text.size
      write_mark(edit scene, edit room, sign.tip.shifted(-width, 0), sign.text, sign.style)
    }
  }
}

data Sign { tip: Cell, text: Text, style: Style }

// A `?` for the branch that a giraffe may want next, and a `!` for the one that it's going for.
fn signs(today: Day, animal: Giraffe) -> List<Sign> {
  var found = List<Sign>()
  role = animal.role
  if today.forecast(role) is some(tip) {
    style = Style { color: rgb(color_of(role)), background: rgb(ink), bold: true }
    found.push(Sign { tip, text: sign_text("?", role, today.herd), style })
  }

  if animal.activity is :approaching(tip) | :sniffing(tip, _) {
    found.push(Sign { tip, text: sign_text("!", role, today.herd), style: bold_on(role) })
  }

  found
}

fn sign_text(symbol: Str, role: Role, animals: Herd) -> Text {
  if animals.is_pair() { "{role.letter}{symbol}" } else { " {symbol} " }
}

const ant_style = Style { color: rgb(ant_white), background: rgb(ant_red), bold: true }

fn paint_ants(edit scene: Picture, today: Day) {
  for cell in today.tree.cells() {
    crowd = today.colony.count_at(cell)
    if crowd > 0 {
      scene.write(cell, if crowd == 1 { "•" } else { "∷" }, ant_style)
    }
  }
}

// A crowd's size is written beside it, since the scout may be standing on top.
fn paint_counts(edit scene: Picture, edit room: Layout, today: Day) {
  for thorn in today.tree.thorns {
    inside = today.colony.count_inside(thorn)
    style = Style { color: rgb(amber), background: rgb(ink), bold: true }
    if inside > 0 { write_count(edit scene, edit room, thorn, inside, style) }
  }

  // Those at forks and tips go first, since that's where a player holds them.
  for cell in today.tree.cells().sorted_by(each => today.tree.ways(each).size == 2) {
    crowd = today.colony.count_at(cell)
    if crowd > 2 { write_count(edit scene, edit room, cell, crowd, ant_style) }
  }
}

fn write_count(edit scene: Picture, edit room: Layout, cell: Cell, count: Int, style: Style) {
  digits = "{count}"
  if room.place_label(cell, digits.size) is some(start) { scene.write(start, digits, style) }
}

// Each of a pair has its letter on its side, and its name and numbers along the ground.
fn paint_name(edit scene: Picture, edit room: Layout, animal: Giraffe) {
  (role, visitor) = (animal.role, animal.visitor)
  if room.place_among(giraffe_art.flank(animal), 1) is some(cell) {
    scene.write(cell, role.letter, bold_on(role))
  }

  text = " {role.letter} {visitor.noun}: {commentary.ants_needed(visitor)} "
  column = if role is :leader { 0 } else { grid.columns - text.size }
  style = Style { color: rgb(color_of(role)), background: rgb(ink) }
  scene.write(Cell { column, row: grid.ground_row }, text, style)
}

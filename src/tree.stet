// The wood of the acacia: where an ant can walk, and where the thorns and the branches' tips are.
import ./grid { Cell, Direction, opposite }

// The full-grown tree. A ● is a hollow thorn, and a letter is the tip of a branch. Branches grow in
// alphabetical order, two to a bough, so that there's always a fork just short of the leaves.
const drawing_top = 2

const drawing: [Str; 18] = [
  "                        g         h          i         j",
  "              l         ╰────┬────╯          ╰────┬────╯         m",
  "     k        │              │                    │              │        n",
  "     ╰────┬───╯             ╭╯                    ╰╮             ╰───┬────╯",
  "          ╰──────╮          │               f      │          ╭──────╯",
  "                 ╰──●────╮  │     e         │      │  ╭────●──╯",
  "                         ╰──┤     ╰────┬────╯      ├──╯",
  "                            │          │           │",
  "         a         b        ╰──╮       │     ╭──●──╯       c         d",
  "         ╰────┬────╯           ╰─●─╮   ├─────╯             ╰────┬────╯",
  "              ╰─────╮              ╰───┤               ╭────────╯",
  "                    ╰──●───╮           │      ╭──────●─╯",
  "                           ╰─────╮     ├──────╯",
  "                                 ╰─────┤",
  "                                       │",
  "                                       ●",
  "                                       │",
  "                                       ┴",
]

pub const foot = Cell { column: 39, row: 19 }
pub const max_boughs = 7

pub type BoughCount = Int where 1 <= it <= max_boughs

pub type Tree {
  // Each cell of wood, with the way that leads from it toward the foot.
  inward: Map<Cell, Direction?>,
  pub readonly tips: List<Cell>,
  pub readonly thorns: List<Cell>,
}
  claim is_rooted(@inward, foot)
  claim @inward.has(foot)
  claim every thorn in @thorns { @inward.has(thorn) }

// Each cell is in the scene, and its way inward leads onto more wood, or else to `loose_end`. Only
// the foot has no way inward.
spec fn is_rooted(inward: Map<Cell, Direction?>, loose_end: Cell) -> Bool {
  every cell, way in inward {
    cell.is_in_scene()
      and if way is some(step) {
        inward.has(cell.step(step)) or cell.step(step) == loose_end
      } else {
        cell == foot
      }
  }
}

table openings(mark: Char) -> List<Direction> {
  '─'       => [:left, :right]
  '│'       => [:up, :down]
  '╭'       => [:down, :right]
  '╮'       => [:down, :left]
  '╰'       => [:up, :right]
  '╯'       => [:up, :left]
  '├'       => [:up, :down, :right]
  '┤'       => [:up, :down, :left]
  '┬'       => [:down, :left, :right]
  '┴'       => [:up]
  '●'       => [:up, :down, :left, :right]
  'a'..='z' => [:down]
  else      => []
}

// The build checks the drawing against this.
type Traced = Map<Cell, Direction?>
  where every cell, way in it { cell.is_in_scene() and (way is not none or cell == foot) }

const marks = read_marks()
const full_grown: Traced = trace_from_foot()

fn read_marks() -> Map<Cell, Char> {
  var found = Map<Cell, Char>()
  for line_index, line in drawing {
    for column, mark in line.char_list() {
      if mark != ' ' { found[Cell { column, row: drawing_top + line_index }] = mark }
    }
  }

  found
}

fn is_open(cell: Cell, way: Direction) -> Bool {
  marks.get(cell) is some(mark) and openings(mark).has(way)
}

// Finds the way toward the foot from each cell of the drawing.
fn trace_from_foot() -> Map<Cell, Direction?> {
  var inward = Map<Cell, Direction?>(), waiting: List<Cell> = [foot]
  inward[foot] = none
  while waiting.pop() is some(cell) {
    for way in Direction.all {
      next = cell.step(way)
      if is_open(cell, way) and is_open(next, opposite(way)) and not inward.has(next) {
        inward[next] = opposite(way)
        waiting.push(next)
      }
    }
  }

  inward
}

pub fn Tree.new(boughs: BoughCount) -> Tree {
  claim result.tips.size == 2 * boughs

  branches = 2 * boughs
  tips = marks.keys().filter(cell => marks[cell] is 'a'..='z').sorted_by(cell => Int(marks[cell]))
  var inward = Map<Cell, Direction?>()
  for done, tip in tips[..branches] {
    invariant is_rooted(inward, foot)
    invariant done == 0 or inward.has(foot)

    var cell = tip
    loop {
      invariant is_rooted(inward, cell)

      inward[cell] = full_grown[cell]
      cell = cell.step(full_grown[cell] else break)
    }
  }

  Tree { inward, tips: tips[..branches], thorns: inward.keys().filter(cell => marks[cell] == '●') }
}

pub fn Tree.cells(self) -> List<Cell> { @inward.keys() }

pub fn Tree.has(self, cell: Cell) -> Bool { @inward.has(cell) }

// Whether the wood carries on that way from a cell.
pub fn Tree.has_way(self, cell: Cell, way: Direction) -> Bool {
  here = @inward.get(cell) else return false
  there = @inward.get(cell.step(way)) else return false
  here == some(way) or there == some(opposite(way))
}

pub fn Tree.ways(self, cell: Cell) -> List<Direction> {
  Direction.all.filter(way => @has_way(cell, way))
}

// The first step from one cell of the tree to another, or none if they're the same cell.
pub fn Tree.way_toward(self, from: Cell, goal: Cell) -> Direction? {
  claim (result is none) == (from == goal)
  claim if result is some(way) { @has_way(from, way) }

  if from == goal { return none }
  var cell = goal
  while @inward[cell] is some(way) {
    cell = cell.step(way)
    if cell == from { return opposite(way) }
  }

  @inward[from]
}

// Places on the tree, for any test to use. A bough is in the same place on every tree that has it.
import ./grid { Cell, Direction }
import ./tree { Tree }

pub const full_tree = Tree.new(tree.max_boughs)

// The foot, the forks and the tips of the full-grown tree.
pub const stops = full_tree.cells().filter(cell => full_tree.ways(cell).size != 2)

// Up the trunk.
pub const trunk_thorn = Cell { column: 39, row: 17 }
pub const first_fork = Cell { column: 39, row: 15 }
pub const second_fork = Cell { column: 39, row: 14 }

// The first bough, which goes left.
pub const left_fork = Cell { column: 14, row: 11 }
pub const left_tip = Cell { column: 9, row: 10 }
pub const right_tip = Cell { column: 19, row: 10 }

// The end of the second, which goes right.
pub const far_tip = Cell { column: 69, row: 10 }

// The third, which goes straight up.
pub const top_fork = Cell { column: 39, row: 8 }
pub const top_left_tip = Cell { column: 34, row: 7 }
pub const top_right_tip = Cell { column: 44, row: 6 }

// The direction of a step from one cell to the next.
pub fn way(from: Cell, to: Cell) -> Direction {
  full_tree.way_toward(from, to) else panic("a step leads to another cell")
}

// Positions in the scene, which is a grid of terminal cells with row 0 at the top.

pub const columns = 80
pub const rows = 21
pub const ground_row = 20

pub data Cell { column: Int, row: Int }

pub table Direction | across: Int | downward: Int {
  up                | 0           | -1
  down              | 0           | 1
  left              | -1          | 0
  right             | 1           | 0
}

pub table opposite(way: Direction) -> Direction {
  :up    => :down
  :down  => :up
  :left  => :right
  :right => :left
}

pub fn Cell.is_in_scene(self) -> Bool { 0 <= @column < columns and 0 <= @row < rows }

pub fn Cell.step(self, way: Direction) -> Cell {
  Cell { column: @column + way.across, row: @row + way.downward }
}

pub spec fn Cell.leads_to(self, next: Cell, way: Direction) -> Bool {
  next.column == @column + way.across and next.row == @row + way.downward
}

pub fn Cell.shifted(self, across: Int, downward: Int) -> Cell {
  Cell { column: @column + across, row: @row + downward }
}

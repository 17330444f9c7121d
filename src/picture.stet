// A picture the size of the scene, which is painted from back to front.
import extra/tui { Color, Frame, Style }
import ./grid { Cell }

pub type Rgb = (u8, u8, u8)

pub fn rgb(shade: Rgb) -> Color { :rgb(shade.0, shade.1, shade.2) }

// The color that's `part / whole` of the way from one to another.
pub fn blend(from: Rgb, to: Rgb, part: Int, whole: Int) -> Rgb {
  require 0 <= part <= whole, whole > 0

  (
    between(from.0, to.0, part, whole),
    between(from.1, to.1, part, whole),
    between(from.2, to.2, part, whole),
  )
}

fn between(from: u8, to: u8, part: Int, whole: Int) -> u8 {
  u8((Int(from) * (whole - part) + Int(to) * part) / whole)
}

pub type Picture { pub readonly frame: Frame, backgrounds: List<Color> }

pub fn Picture.new() -> Picture {
  Picture {
    frame: Frame.new((grid.columns, grid.rows)),
    backgrounds: List.filled(grid.columns * grid.rows, Color.usual),
  }
}

fn index_of(cell: Cell) -> Int? {
  if not cell.is_in_scene() { return none }
  cell.row * grid.columns + cell.column
}

// Writes rightward from a cell. If the style has no background, what's behind shows through.
// Whatever falls outside the scene is left out.
pub fn Picture.write(edit self, start: Cell, text: Str, style: Style) {
  for offset, char in text.char_list() {
    cell = start.shifted(offset, 0)
    index = index_of(cell) else continue
    if style.background is not :usual { @backgrounds[index] = style.background }
    @frame.put(cell.column, cell.row, "{char}", Style { ..style, background: @backgrounds[index] })
  }
}

// Colors by position, where two rows make up one cell's height.
pub type Pixels = Map<Cell, Rgb>

// Pixels are drawn as block characters, so that they still make a shape with no color.
pub fn Picture.draw(edit self, pixels: Pixels) {
  for pixel, color in pixels {
    cell = Cell { column: pixel.column, row: pixel.row.floor_div(2) }
    upper = pixels.get(Cell { column: cell.column, row: 2 * cell.row })
    lower = pixels.get(Cell { column: cell.column, row: 2 * cell.row + 1 })
    match (upper, lower) {
      (some(top), some(bottom)) => @write(cell, if top == bottom { "█" } else { "▀" }, Style {
        color: rgb(top),
        background: rgb(bottom),
      })
      (some(_), none) => @write(cell, "▀", Style { color: rgb(color) })
      (none, _) => @write(cell, "▄", Style { color: rgb(color) })
    }
  }
}

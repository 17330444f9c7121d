// Paints the savanna and the tree.
import extra/tui { Frame, Style }
import ./day { Day }
import ./grid { Cell, Direction }
import ./picture { Picture, Rgb, blend, rgb }
import ./tree { Tree }

const zenith: Rgb = (14, 30, 58)
const horizon: Rgb = (44, 78, 104)
const earth: Rgb = (92, 68, 30)
const grass: Rgb = (196, 164, 74)
const bark: Rgb = (214, 178, 132)
const ink: Rgb = (10, 14, 24)
const scout_blue: Rgb = (130, 240, 255)

pub fn paint(today: Day) -> Frame {
  var scene = Picture.new()
  paint_savanna(edit scene)
  paint_wood(edit scene, today.tree)
  scene.write(today.scout.cell, "@", Style {
    color: rgb(ink),
    background: rgb(scout_blue),
    bold: true,
  })

  scene.frame
}

fn paint_savanna(edit scene: Picture) {
  for row in 0..grid.ground_row {
    sky = Style { background: rgb(blend(zenith, horizon, row, grid.ground_row)) }
    scene.write(Cell { column: 0, row }, " ".repeat(grid.columns), sky)
  }

  tufts = `,.  "  ,   .'", .   ,"  . ' `.repeat(3)
  ground = Style { color: rgb(grass), background: rgb(earth) }
  scene.write(Cell { column: 0, row: grid.ground_row }, tufts, ground)
}

// The ways are in the order of `Direction.all`.
fn wood_glyph(ways: [Direction]) -> Str {
  match ways {
    [:up] => "┴"
    [:left, :right] => "─"
    [:down, :right] => "╭"
    [:down, :left] => "╮"
    [:up, :right] => "╰"
    [:up, :left] => "╯"
    [:up, :down, :right] => "├"
    [:up, :down, :left] => "┤"
    [:down, :left, :right] => "┬"
    else => "│"
  }
}

fn paint_wood(edit scene: Picture, wood: Tree) {
  for cell in wood.cells() {
    glyph = if wood.thorns.has(cell) { "●" } else { wood_glyph(wood.ways(cell)) }
    scene.write(cell, glyph, Style { color: rgb(bark) })
  }
}

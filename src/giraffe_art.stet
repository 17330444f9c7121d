// Paints the giraffe in half-cell pixels, which are about square.
import ./giraffe { Giraffe, Visitor }
import ./grid { Cell }
import ./picture { Pixels, Rgb }

const coat: Rgb = (226, 176, 84)
const patch: Rgb = (160, 96, 40)
const pale_coat: Rgb = (222, 214, 200)
const pale_patch: Rgb = (128, 116, 140)
const muzzle: Rgb = (244, 220, 168)
const dark: Rgb = (52, 32, 20)
const tongue: Rgb = (140, 110, 220)
const ant: Rgb = (255, 40, 30)

// These face right. The head's last pixel is the mouth.
const head = ["..k.k...", "..o.o...", "ooooo...", ".ookooom", ".oooommm"]
const body = [".......opoo.", "..oopoooopo.", "poopooppooop", "p.oooooopooo", "k.popoopoop."]

// Where the ants that are on it show, back and up from the mouth.
const perches = [(1, 1), (3, 0), (5, 2), (2, 1), (6, 0), (4, 2), (0, 0), (6, 1), (4, 0), (7, 2)]

table color_of(mark: Char) -> Rgb? {
  'o'  => coat
  'p'  => patch
  'm'  => muzzle
  'k'  => dark
  else => none
}

table leg_length(visitor: Visitor) -> Int {
  :calf              => 5
  :yearling          => 7
  :cow               => 8
  :bull or :old_bull => 9
}

// A pixel's row counts half cells.
pub fn paint(animal: Giraffe, riders: Int, ticks: Int) -> Pixels {
  facing = if animal.mouth.column >= animal.body_column { 1 } else { -1 }
  belly = belly_of(animal)
  shake = if animal.activity is :flinching(_) | :ambushed(_) { 2 + ticks / 2 % 2 * 2 } else { 0 }
  mouth = Cell { column: animal.mouth.column - facing * shake, row: 2 * animal.mouth.row - 1 }

  var pixels = Pixels()
  paint_legs(edit pixels, belly, facing)
  paint_sprite(edit pixels, body, belly.shifted(5 * facing, 0), facing)
  paint_neck(edit pixels, belly.shifted(3 * facing, -4), mouth.shifted(-6 * facing, 0))
  paint_sprite(edit pixels, head, mouth, facing)
  if animal.activity is :feeding(_, _) {
    pixels[mouth.shifted(facing, 0)] = tongue
    pixels[mouth.shifted(facing, -1 - ticks / 4 % 2)] = tongue
  }

  for (back, up) in perches.first_items(riders) { pixels[mouth.shifted(-back * facing, -up)] = ant }
  if animal.role is :companion {
    for _, edit color in pixels { color = paler(color) }
  }

  pixels
}

fn paler(color: Rgb) -> Rgb {
  if color == coat { pale_coat } else if color == patch { pale_patch } else { color }
}

fn belly_of(animal: Giraffe) -> Cell {
  Cell { column: animal.body_column, row: 2 * grid.ground_row - 1 - leg_length(animal.visitor) }
}

// The cells on its side where a letter could go, from the middle outward. These aren't pixels.
pub fn flank(animal: Giraffe) -> List<Cell> {
  middle = Cell { column: animal.body_column, row: (belly_of(animal).row - 1) / 2 }
  [0, -1, 1].flat_map(
    downward => [0, 1, -1, 2, -2, 3, -3].map(across => middle.shifted(across, downward))
  )
}

// `corner` is the sprite's bottom pixel on the side that it faces.
fn paint_sprite(edit pixels: Pixels, sprite: [Str], corner: Cell, facing: Int) {
  for row, line in sprite {
    for column, mark in line.char_list() {
      color = color_of(mark) else continue
      pixels[corner.shifted((column + 1 - line.size) * facing, row + 1 - sprite.size)] = color
    }
  }
}

// The legs swing as the body moves along.
fn paint_legs(edit pixels: Pixels, belly: Cell, facing: Int) {
  swing = [0, 1, 0, -1][belly.column.floor_div(2).floor_mod(4)]
  length = 2 * grid.ground_row - 1 - belly.row
  for (hip, phase) in [(-4, 1), (-2, -1), (2, -1), (4, 1)] {
    for down in 1..=length {
      color = if down == length { dark } else if 2 * down > length { muzzle } else { coat }
      kick = if 2 * down > length { swing * phase } else { 0 }
      pixels[belly.shifted(hip * facing + kick, down)] = color
    }
  }
}

fn paint_neck(edit pixels: Pixels, shoulder: Cell, nape: Cell) {
  (across, downward) = (nape.column - shoulder.column, nape.row - shoulder.row)
  steps = max(max(across.abs(), downward.abs()), 1)
  for step in 0..=steps {
    middle = shoulder.shifted(across * step / steps, downward * step / steps)
    for side in -1..=1 {
      pixels[middle.shifted(side, 0)] = if (step + 2 * side).floor_mod(4) == 0 {
        patch
      } else {
        coat
      }
    }
  }
}

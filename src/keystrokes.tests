// What a terminal sends for each key, and the times between keys, for any test to use.
import ./grid { Direction }

pub const up = "\x1b[A"
pub const down = "\x1b[B"
pub const right = "\x1b[C"
pub const left = "\x1b[D"
pub const backspace = "\x7f"

pub table KeySet | keys: [Str; 4] {
  arrows         | [up, down, left, right]
  wasd           | ["w", "s", "a", "d"]
  hjkl           | ["k", "j", "h", "l"]
}

pub fn KeySet.key(self, turn: Direction) -> Str { @keys[Int(turn)] }

// These are in milliseconds.
pub type RepeatGap = Int where 0 <= it < 100
pub type PressGap = Int where 100 <= it <= 400

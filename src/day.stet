// One day in the tree, which moves on a tick at a time.
import ./grid { Direction }
import ./scout { Scout }
import ./tree { Tree }

pub const tick_length = 50ms

pub type Day { pub readonly tree: Tree, pub readonly scout: Scout }

pub fn Day.new(boughs: tree.BoughCount) -> Day {
  Day { tree: Tree.new(boughs), scout: Scout.new() }
}

pub fn Day.steer(edit self, turn: Direction) { @scout.steer(turn) }

pub fn Day.tick(edit self) { @scout.run(@tree) }

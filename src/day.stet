// One day in the tree, which moves on a tick at a time.
import ./grid { Direction }
import ./scent { Trails }
import ./scout { Scout }
import ./tree { Tree }

pub const tick_length = 50ms

pub type Day {
  pub readonly ticks: Int = 0,
  pub readonly tree: Tree,
  pub readonly scout: Scout,
  pub readonly trails: Trails,
}

pub fn Day.new(boughs: tree.BoughCount) -> Day {
  Day { tree: Tree.new(boughs), scout: Scout.new(), trails: Trails.new() }
}

pub fn Day.steer(edit self, turn: Direction) { @scout.steer(turn) }

pub fn Day.toggle_scent(edit self) { @scout.toggle_scent() }

pub fn Day.tick(edit self) {
  @ticks += 1
  @trails.fade()
  @scout.run(@tree, edit @trails)
}

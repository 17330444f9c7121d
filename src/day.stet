// One day in the tree, which moves on a tick at a time.
import random
import ./colony { Colony }
import ./crown { Crown }
import ./grid { Direction }
import ./scent { Trails }
import ./scout { Scout }
import ./tree { Tree }

pub const tick_length = 50ms

pub type Day {
  pub readonly ticks: Int = 0,
  pub readonly tree: Tree,
  pub readonly scout: Scout,
  pub readonly trails: Trails,
  pub readonly colony: Colony,
  pub readonly crown: Crown,
  rng: random.Rng,
}
  // No ant is ever lost or made up.
  claim @colony.ants.size == @tree.thorns.size * colony.ants_per_thorn

pub fn Day.new(boughs: tree.BoughCount, leaves: Int, seed: Int) -> Day {
  wood = Tree.new(boughs)
  var rng = random.new(seed)
  foliage = Crown.new(wood.tips, leaves, edit rng)
  Day {
    tree: wood,
    scout: Scout.new(),
    trails: Trails.new(),
    colony: Colony.new(wood.thorns),
    crown: foliage,
    rng,
  }
}

pub fn Day.steer(edit self, turn: Direction) { @scout.steer(turn) }

pub fn Day.toggle_scent(edit self) { @scout.toggle_scent() }

pub fn Day.tick(edit self) {
  @ticks += 1
  @trails.fade()
  @scout.run(@tree, edit @trails)
  if @ticks % colony.ticks_per_step == 0 { @colony.march(@tree, @trails, edit @rng) }
}

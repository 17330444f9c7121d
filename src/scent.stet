// Alarm scent. A trail points the way that the scout ran, and fades until it's gone.
import random
import ./grid { Cell, Direction, opposite }
import ./tree { Tree }

// A trail loses one of these each tick, so it lasts 24 seconds.
pub const fresh = 480

pub type Strength = Int where 0 <= it <= fresh

// The scent on each step, from a cell to the next one that way.
pub type Trails { steps: Map<(Cell, Direction), Strength> = Map() }

pub fn Trails.new() -> Trails { Trails {} }

pub fn Trails.strength(self, cell: Cell, way: Direction) -> Strength {
  @steps.get((cell, way)) else 0
}

pub spec fn Trails.are_on(self, wood: Tree) -> Bool {
  every (cell, way), _ in @steps { wood.has_way(cell, way) }
}

// All the scent that leads away from a cell.
pub fn Trails.leaving(self, cell: Cell) -> Int {
  claim result == Direction.all.sum(way => @strength(cell, way))

  @strength(cell, :up) + @strength(cell, :down) + @strength(cell, :left) + @strength(cell, :right)
}

// The strongest scent that leads into a cell.
pub fn Trails.arriving(self, cell: Cell) -> Strength {
  claim (result > 0) == any way: Direction { @strength(cell.step(way), opposite(way)) > 0 }

  var strongest: Strength = 0
  for way in Direction.all {
    strongest = max(strongest, @strength(cell.step(way), opposite(way)))
  }

  strongest
}

// Laying a step turns around any trail that ran the other way.
pub fn Trails.lay(edit self, cell: Cell, way: Direction) {
  claim @strength(cell, way) == fresh and @strength(cell.step(way), opposite(way)) == 0

  // The scent on every other step is left alone.
  claim every step: (Cell, Direction) {
    step == (cell, way)
      or step == (cell.step(way), opposite(way))
      or @strength(step.0, step.1) == (old self).strength(step.0, step.1)
  }

  @steps[(cell, way)] = fresh
  @steps.swap_remove((cell.step(way), opposite(way)))
}

pub fn Trails.fade(edit self) {
  claim every cell: Cell {
    every way: Direction {
      @strength(cell, way) == max((old self).strength(cell, way) - 1, 0)
    }
  }

  @steps.retain((_, strength) => strength > 1)
  for _, edit strength in @steps { strength -= 1 }
}

// The way that one ant takes from a cell, or none if no trail leads on.
pub fn Trails.follow(self, cell: Cell, edit rng: random.Rng) -> Direction? {
  // An ant never takes an unscented way, and never misses a trail.
  claim if result is some(way) { @strength(cell, way) > 0 }
  claim if result is none {
    every way: Direction { @strength(cell, way) == 0 }
  }

  // It makes one draw over all the scent there, and takes the way that wins it.
  claim if result is some(way) { @wins(cell, way, @draw_at(cell, old rng)) }
  claim rng == @after_draw_at(cell, old rng)

  total = @leaving(cell)
  if total == 0 { return none }
  @way_for_draw(cell, rng.below(total))
}

fn Trails.way_for_draw(self, cell: Cell, draw: Int) -> Direction {
  require 0 <= draw < @leaving(cell)

  claim every way: Direction { (result == way) == @wins(cell, way, draw) }

  up = @strength(cell, :up)
  down = @strength(cell, :down)
  left = @strength(cell, :left)
  if draw < up { return :up }
  if draw < up + down { return :down }
  if draw < up + down + left { return :left }
  :right
}

// Each way wins a run of draws that's as long as its scent is strong.
pub spec fn Trails.wins(self, cell: Cell, way: Direction, draw: Int) -> Bool {
  0 <= draw - @scent_before(cell, way) < @strength(cell, way)
}

// What an ant at a cell draws, if the generator is in this state.
pub spec fn Trails.draw_at(self, cell: Cell, rng: random.Rng) -> Int {
  if @leaving(cell) == 0 { return 0 }
  var dice = rng
  dice.below(@leaving(cell))
}

// The state that its draw leaves the generator in.
pub spec fn Trails.after_draw_at(self, cell: Cell, rng: random.Rng) -> random.Rng {
  var dice = rng
  if @leaving(cell) > 0 { _ = dice.below(@leaving(cell)) }
  dice
}

spec fn Trails.scent_before(self, cell: Cell, way: Direction) -> Int {
  match way {
    :up => 0
    :down => @strength(cell, :up)
    :left => @strength(cell, :up) + @strength(cell, :down)
    :right => @leaving(cell) - @strength(cell, :right)
  }
}

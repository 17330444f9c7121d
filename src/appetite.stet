// How a giraffe picks a branch. It can't see ants, so it goes by leaves and by what it remembers.
import ./crown { Branch }
import ./grid { Cell }

// One remembered sting makes a branch seem this many leaves barer.
const leaves_per_sting = 3

// Where giraffes have been stung, and how often.
pub type Memory { stings: Map<Cell, Size> = Map() }

pub fn Memory.new() -> Memory { Memory {} }

pub fn Memory.stings_at(self, tip: Cell) -> Size { @stings.get(tip) else 0 }

pub fn Memory.remember(edit self, tip: Cell, stings: Size) {
  claim every cell: Cell {
    @stings_at(cell) == (old self).stings_at(cell) + if cell == tip { stings } else { 0 }
  }

  @stings[tip] = @stings_at(tip) + stings
}

// Forgets one sting at each branch.
pub fn Memory.forget(edit self) {
  claim every tip: Cell { @stings_at(tip) == max((old self).stings_at(tip) - 1, 0) }

  @stings.retain((_, count) => count > 1)
  for _, edit count in @stings { count -= 1 }
}

fn Memory.temptation(self, branch: Branch) -> Int {
  branch.leaves - leaves_per_sting * @stings_at(branch.tip)
}

pub spec fn is_food(branch: Branch, top_row: Int) -> Bool {
  branch.leaves > 0 and branch.tip.row >= top_row
}

// `taken` is the tip of the other giraffe's branch.
pub spec fn is_free_food(branch: Branch, top_row: Int, taken: Cell?) -> Bool {
  is_food(branch, top_row) and some(branch.tip) != taken
}

// How tempting a branch should be. It's apart from `temptation` so that a slip there is caught.
pub spec fn Memory.appeal(self, branch: Branch) -> Int {
  branch.leaves - 3 * @stings_at(branch.tip)
}

// The most tempting free branch, or none if none within reach has a leaf. Hunger beats any memory.
pub fn Memory.pick(self, branches: [Branch], top_row: Int, taken: Cell? = none) -> Branch? {
  claim (result is none) == every branch in branches { not is_free_food(branch, top_row, taken) }
  claim if result is some(picked) {
    branches.has(picked) and is_free_food(picked, top_row, taken)
  }

  claim if result is some(picked) {
    every other in branches {
      if is_free_food(other, top_row, taken) { @appeal(other) <= @appeal(picked) }
    }
  }

  // Of two that tempt it equally, it takes the one that grew first.
  claim if result is some(picked) {
    every i, other in branches {
      if is_free_food(other, top_row, taken) and @appeal(other) == @appeal(picked) {
        branches[..=i].has(picked)
      }
    }
  }

  // Stings never backfire: it doesn't pass over a branch that's as leafy and has hurt it less.
  claim if result is some(picked) {
    every other in branches {
      if is_free_food(other, top_row, taken) and other.leaves >= picked.leaves {
        @stings_at(other.tip) >= @stings_at(picked.tip)
      }
    }
  }

  branches
    .filter(branch => branch.leaves > 0 and branch.tip.row >= top_row and some(branch.tip) != taken)
    .max_by(branch => @temptation(branch))
}

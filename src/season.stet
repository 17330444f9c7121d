// Five days, each with a worse giraffe, and a tree that grows overnight from the leaves saved.
import ./crown
import ./day { Day }
import ./giraffe { Visitor }
import ./tree { BoughCount }

pub const length = 5
pub const fewest_to_live = 16
pub const fewest_to_flower = 150

const first_tree = Growth { boughs: 3, leaves: 84 }
const leaves_per_bough = 28
const most_leaves = tree.max_boughs * 2 * crown.max_leaves

pub data Growth { boughs: BoughCount, leaves: Int }

// Tomorrow's tree, or none if it dies. Every two leaves saved grow a third.
pub fn grow(saved: Int) -> Growth? {
  claim (result is none) == (saved < 16)
  claim if result is some(grown) { grown.leaves == min(saved * 3 / 2, 224) }

  // It has a bough for each 28 leaves or part of that, up to seven.
  claim if result is some(grown) {
    28 * (grown.boughs - 1) < grown.leaves
      and (grown.leaves <= 28 * grown.boughs or grown.boughs == 7)
  }

  // There's room on the branches for every leaf.
  claim if result is some(grown) { grown.leaves <= grown.boughs * 2 * crown.max_leaves }

  if saved < fewest_to_live { return none }
  leaves = min(saved + saved / 2, most_leaves)
  Growth { boughs: min(leaves.ceil_div(leaves_per_bough), tree.max_boughs), leaves }
}

pub proof fn saving_more_never_hurts(fewer: Size, more: Size) {
  require fewer <= more

  claim if grow(fewer) is some(small) {
    grow(more) is some(large) and large.leaves >= small.leaves and large.boughs >= small.boughs
  }
}

pub type Outcome = grows(Growth) | dies | survives | flowers

pub type Season { pub today: Day, pub readonly saved_before: List<Int> = [], seed: Int }
  claim @saved_before.size < 5

pub fn Season.new(seed: Int) -> Season {
  claim result.day_number() == 1 and result.today.ticks == 0

  Season { today: dawn(0, first_tree, seed), seed }
}

fn dawn(days_past: Int, grown: Growth, seed: Int) -> Day {
  claim result.crown.at_dawn == grown.leaves and result.crown.eaten == 0
  claim result.tree.tips.size == 2 * grown.boughs and result.ticks == 0

  Day.new(Visitor.all[days_past], grown.boughs, grown.leaves, seed +% days_past)
}

pub fn Season.day_number(self) -> Int { @saved_before.size + 1 }

// What the night brings, if today ends with the leaves that are on the tree now.
pub fn Season.outcome(self) -> Outcome {
  claim match result {
    :dies => @today.crown.leaves() < 16
    :grows(grown) => @day_number() < 5 and grow(@today.crown.leaves()) == grown
    :survives => @day_number() == 5 and 16 <= @today.crown.leaves() < 150
    :flowers => @day_number() == 5 and @today.crown.leaves() >= 150
  }

  saved = @today.crown.leaves()
  grown = grow(saved) else return :dies
  if @day_number() < length { return :grows(grown) }
  if saved >= fewest_to_flower { :flowers } else { :survives }
}

// Starts the next day. Returns false if there isn't one.
pub fn Season.sleep(edit self) -> Bool {
  claim result == (old @day_number() < 5 and old @today.crown.leaves() >= 16)
  claim if result {
    grow(old @today.crown.leaves()) is some(grown)
      and @today.crown.leaves() == grown.leaves
      and @today.tree.tips.size == 2 * grown.boughs
      and @today.ticks == 0
  }

  claim @day_number() == old @day_number() + if result { 1 } else { 0 }

  :grows(grown) = @outcome() else return false
  @saved_before.push(@today.crown.leaves())
  @today = dawn(@saved_before.size, grown, @seed)
  true
}

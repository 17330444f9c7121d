// Five days, each with a worse giraffe or pair, and a tree that grows overnight from the leaves
// saved.
import ./crown
import ./day { Day }
import ./giraffe { Visitor }
import ./tree { BoughCount }

pub const length = 5
pub const fewest_to_live = 16

const leaves_per_bough = 28

pub table Climate | first_leaves: Int | most_leaves: Int | fewest_to_flower: Int {
  ordinary        | 84                | 224              | 150
  dry             | 196               | 196              | 110
}

// Each day's leader and companion, in a dry season.
const pairs: [(Visitor, Visitor); length] = [
  (:yearling, :calf),
  (:cow, :calf),
  (:cow, :yearling),
  (:bull, :yearling),
  (:old_bull, :yearling),
]

// A day's leader, and its companion if it has one.
pub fn Climate.visitors(self, days_past: Int) -> (Visitor, Visitor?) {
  match self {
    :ordinary => (Visitor.all[days_past], none)
    :dry => (pairs[days_past].0, pairs[days_past].1)
  }
}

// These two are apart from the table so that a slip there is caught.
pub spec fn Climate.cap(self) -> Int {
  if self is :dry { 196 } else { 224 }
}

spec fn Climate.goal(self) -> Int {
  if self is :dry { 110 } else { 150 }
}

pub data Growth { boughs: BoughCount, leaves: Int }

// Tomorrow's tree, or none if it dies. Every two leaves saved grow a third.
pub fn grow(saved: Int, climate: Climate) -> Growth? {
  claim (result is none) == (saved < 16)
  claim if result is some(grown) { grown.leaves == min(saved * 3 / 2, climate.cap()) }

  // It has a bough for each 28 leaves or part of that, up to seven.
  claim if result is some(grown) {
    28 * (grown.boughs - 1) < grown.leaves
      and (grown.leaves <= 28 * grown.boughs or grown.boughs == 7)
  }

  // There's room on the branches for every leaf.
  claim if result is some(grown) { grown.leaves <= grown.boughs * 2 * crown.max_leaves }

  if saved < fewest_to_live { return none }
  tree_for(min(saved + saved / 2, climate.most_leaves))
}

fn tree_for(leaves: Int) -> Growth {
  Growth { boughs: min(leaves.ceil_div(leaves_per_bough), tree.max_boughs), leaves }
}

pub proof fn saving_more_never_hurts(fewer: Size, more: Size, climate: Climate) {
  require fewer <= more

  claim if grow(fewer, climate) is some(small) {
    grow(more, climate) is some(large)
      and large.leaves >= small.leaves
      and large.boughs >= small.boughs
  }
}

pub type Outcome = grows(Growth) | dies | survives | flowers

pub type Season {
  pub today: Day,
  pub readonly climate: Climate,
  pub readonly saved_before: List<Int> = [],
  seed: Int,
}
  claim @saved_before.size < 5

pub fn Season.new(seed: Int, climate: Climate = :ordinary) -> Season {
  claim result.day_number() == 1 and result.today.ticks == 0 and result.climate == climate
  claim result.today.crown.leaves() == if climate is :dry { 196 } else { 84 }
  claim result.today.tree.tips.size == if climate is :dry { 14 } else { 6 }

  Season { today: dawn(climate, 0, tree_for(climate.first_leaves), seed), climate, seed }
}

fn dawn(climate: Climate, days_past: Int, grown: Growth, seed: Int) -> Day {
  claim result.crown.at_dawn == grown.leaves and result.crown.eaten == 0
  claim result.tree.tips.size == 2 * grown.boughs and result.ticks == 0

  (leader, companion) = climate.visitors(days_past)
  Day.new(leader, grown.boughs, grown.leaves, seed +% days_past, companion)
}

pub fn Season.day_number(self) -> Int { @saved_before.size + 1 }

// What the night brings, if today ends with the leaves that are on the tree now.
pub fn Season.outcome(self) -> Outcome {
  claim match result {
    :dies => @today.crown.leaves() < 16
    :grows(grown) => @day_number() < 5 and grow(@today.crown.leaves(), @climate) == grown
    :survives => @day_number() == 5 and 16 <= @today.crown.leaves() < @climate.goal()
    :flowers => @day_number() == 5 and @today.crown.leaves() >= @climate.goal()
  }

  saved = @today.crown.leaves()
  grown = grow(saved, @climate) else return :dies
  if @day_number() < length { return :grows(grown) }
  if saved >= @climate.fewest_to_flower { :flowers } else { :survives }
}

// Starts the next day. Returns false if there isn't one.
pub fn Season.sleep(edit self) -> Bool {
  claim result == (old @day_number() < 5 and old @today.crown.leaves() >= 16)
  claim if result {
    grow(old @today.crown.leaves(), @climate) is some(grown)
      and @today.crown.leaves() == grown.leaves
      and @today.tree.tips.size == 2 * grown.boughs
      and @today.ticks == 0
  }

  claim @day_number() == old @day_number() + if result { 1 } else { 0 }
  claim @climate == old @climate

  :grows(grown) = @outcome() else return false
  @saved_before.push(@today.crown.leaves())
  @today = dawn(@climate, @saved_before.size, grown, @seed)
  true
}

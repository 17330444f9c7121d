// The leaves on each branch.
import random
import ./grid { Cell }
import ./tree

pub const max_leaves = 16

// How far a branch's share of the leaves strays from the average, which makes some more tempting.
const unevenness = 3

pub type LeafCount = Int where 0 <= it <= max_leaves

pub data Branch { tip: Cell, leaves: LeafCount }

pub type Crown {
  pub readonly branches: List<Branch>,
  pub readonly at_dawn: Int,
  pub readonly eaten: Int = 0,
}
  // A leaf is still on its branch unless it's been eaten.
  claim @branches.sum(branch => branch.leaves) + @eaten == @at_dawn
  claim every branch in @branches { branch.tip != tree.foot }

// Shares out the leaves among the tips.
pub fn Crown.new(tips: [Cell], leaves: Int, edit rng: random.Rng) -> Crown {
  require 0 <= leaves <= tips.size * max_leaves
  require not tips.has(tree.foot)

  claim result.at_dawn == leaves and result.eaten == 0
  claim result.branches.map(branch => branch.tip) == tips

  var branches = List<Branch>(), unplaced = leaves
  for done, tip in tips {
    invariant 0 <= unplaced <= (tips.size - done) * max_leaves
    invariant branches.sum(branch => branch.leaves) + unplaced == leaves

    tips_left = tips.size - done
    fewest = max(unplaced - (tips_left - 1) * max_leaves, 0)
    wanted = unplaced / tips_left + rng.between(-unevenness, unevenness)
    share = wanted.clamp(fewest, min(unplaced, max_leaves))
    branches.push(Branch { tip, leaves: share })
    unplaced -= share
  }

  Crown { branches, at_dawn: leaves }
}

pub fn Crown.leaves(self) -> Int {
  claim result == @at_dawn - @eaten

  @branches.sum(branch => branch.leaves)
}

// No branch has gained a leaf, and only the one with this tip has lost any.
pub spec fn Crown.is_eaten_only_at(self, tip: Cell, before: Crown) -> Bool {
  @branches.size == before.branches.size and every i, branch in @branches {
    was = before.branches[i]
    branch == was or (branch.tip == tip and was.tip == tip and branch.leaves < was.leaves)
  }
}

// Takes one leaf from the branch with this tip. Returns false if there's none to take.
pub fn Crown.eat_leaf(edit self, tip: Cell) -> Bool {
  claim @at_dawn == old @at_dawn and @eaten == old @eaten + if result { 1 } else { 0 }

  // The leaf comes from that branch and no other, and is never refused if it's there.
  claim result == any branch in old @branches { branch.tip == tip and branch.leaves > 0 }
  claim @is_eaten_only_at(tip, old self)

  index = @branches.find_where(branch => branch.tip == tip and branch.leaves > 0) else return false
  @branches[index].leaves -= 1
  @eaten += 1
  true
}

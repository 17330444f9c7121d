// One day in the tree, which moves on a tick at a time.
import random
import ./colony { Ant, Colony }
import ./crown { Crown }
import ./giraffe { Role, Visitor }
import ./grid { Cell, Direction }
import ./herd { Herd }
import ./scent { Trails }
import ./scout { Scout }
import ./tree { Tree }

pub const tick_length = 50ms

// From dawn to dusk, in ticks.
pub const length = 1400

pub type Day {
  pub readonly ticks: Int = 0,
  pub readonly tree: Tree,
  pub readonly scout: Scout,
  pub readonly trails: Trails,
  pub readonly colony: Colony,
  pub readonly crown: Crown,
  pub readonly herd: Herd,
  rng: random.Rng,
}
  // No ant is ever lost or made up.
  claim @colony.ants.size == @tree.thorns.size * colony.ants_per_thorn
  // The ants, the scout and the trails are all on this tree.
  claim @colony.lives_in(@tree)
  claim @scout.is_on(@tree) and @trails.are_on(@tree)
  // No ant is left on a giraffe that has moved on, or isn't there, so each meal starts with no
  // stings.
  claim @herd.has_no_stray_riders(@colony)
  // From setting off until its bite, a giraffe's branch has leaves and is within its reach.
  claim every role: Role {
    if @herd.member(role) is some(animal)
        and animal.activity is :approaching(tip) | :sniffing(tip, _) {
      tip.row >= animal.visitor.top_row
        and any branch in @crown.branches { branch.tip == tip and branch.leaves > 0 }
    }
  }
  claim @herd.has_no_needless_wait(@crown)
  // At dawn, there's no turn to go back to.
  claim @scout.turned_at.size <= @ticks
  // Nothing but a tick moves an ant or a giraffe, or changes a leaf or a trail.
  claim every method except [tick] { identical(self, Day { ..old self, scout: @scout }) }
  // Nor does anything else move the scout.
  claim every method except [tick] { @scout.cell == old @scout.cell }

pub fn Day.new(
  visitor: Visitor,
  boughs: tree.BoughCount,
  leaves: Int,
  seed: Int,
  companion: Visitor? = none,
) -> Day {
  claim result.crown.at_dawn == leaves and result.crown.eaten == 0
  claim result.tree.tips.size == 2 * boughs and result.ticks == 0

  wood = Tree.new(boughs)
  var rng = random.new(seed)
  foliage = Crown.new(wood.tips, leaves, edit rng)
  comes_from_left = rng.below(2) == 0
  Day {
    tree: wood,
    scout: Scout.new(),
    trails: Trails.new(),
    colony: Colony.new(wood.thorns),
    crown: foliage,
    herd: Herd.new(visitor, companion, comes_from_left),
    rng,
  }
}

pub fn Day.steer(edit self, turn: Direction, is_repeat: Bool = false) {
  @scout.steer(turn, is_repeat)
}

pub fn Day.mark_last_turn_as_repeat(edit self) { @scout.mark_last_turn_as_repeat() }

pub fn Day.take_back(edit self) { @scout.take_back(@tree) }

pub fn Day.toggle_scent(edit self) { @scout.toggle_scent() }

// The tip of the branch that tempts a giraffe most, apart from its target and the other's branch.
pub fn Day.forecast(self, role: Role = :leader) -> Cell? {
  claim result is none or result != @herd.taken_from(role)

  animal = try @herd.member(role)
  animal.forecast(@crown, @herd.memory, @herd.taken_from(role))
}

pub fn Day.tick(edit self) {
  // No leaf goes unless a giraffe is feeding, and then only from the branch at its mouth.
  claim @crown.at_dawn == old @crown.at_dawn
  claim (old @herd).accounts_for_leaves(old @crown, @crown)

  claim @ticks == old @ticks + 1

  // The scout takes one step, if it has anywhere to go.
  claim Scout.run.calls.size == 1
  claim @scout.cell == old @scout.cell
    or any way: Direction { (old @scout.cell).leads_to(@scout.cell, way) }

  // Every trail fades by one, apart from the step that the scout has just laid or turned around.
  claim every cell: Cell {
    every way: Direction {
      faded = max((old @trails).strength(cell, way) - 1, 0)
      @trails.strength(cell, way) == (old @scout).scent_after(@scout.cell, cell, way, faded)
    }
  }

  // The ants march on every fifth tick, by the scent as it is then, and never use a draw twice.
  claim Colony.march.calls.size == if @ticks % 5 == 0 { 1 } else { 0 }
  claim before Colony.march(_, _, _, rng) { rng == old @rng }
  claim Colony.march called or @rng == old @rng
  claim every Colony.march(_, _, trails, rng) returned _ {
    identical(trails, @trails) and rng == @rng
  }

  // Apart from that march, an ant only moves to get onto a giraffe, or to land at the foot.
  claim every i, before in old @colony.ants {
    after = @colony.ants[i]
    after.place is :on_giraffe(_)
      or (before.place is :on_giraffe(_) and after.place == :on_branch(tree.foot))
      or if @ticks % 5 == 0 { colony.walks(before, after) } else { after == before }
  }

  // It only gets onto a giraffe at the tip which that one is biting, where it was or has just
  // marched to.
  claim every i, before in old @colony.ants {
    if @colony.ants[i].place is :on_giraffe(role) and before.place != :on_giraffe(role) {
      (old @herd).member(role) is some(animal)
        and animal.activity is :sniffing(tip, 0) | :feeding(tip, _)
        and (before.place == :on_branch(tip)
          or (@ticks % 5 == 0 and colony.walks(before, Ant { ..before, place: :on_branch(tip) })))
    }
  }

  // The herd moves once, by the day's clock.
  claim Herd.tick.calls.size == 1 and Herd.tick(now: @ticks) called

  @ticks += 1
  @trails.fade()
  @scout.run(@tree, edit @trails)
  if @ticks % colony.ticks_per_step == 0 { @colony.march(@tree, @trails, edit @rng) }
  prove @colony.lives_in(@tree)
  spec marched = @colony
  @herd.tick(@ticks, edit @crown, edit @colony)

  // A giraffe puts no ant on the wood, except at the foot.
  prove every i, ant in @colony.ants {
    ant.home == marched.ants[i].home
      and if ant.place is :on_branch(cell) { cell == tree.foot or ant == marched.ants[i] }
  }
}

pub fn Day.is_over(self) -> Bool {
  spec have_given_up = @herd.leader.activity is :finished
    and if @herd.companion is some(second) { second.activity is :finished }
  claim result == (@ticks * tick_length.ms() >= 70_000 or have_given_up)

  @ticks >= length or @herd.has_given_up()
}

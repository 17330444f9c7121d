// The giraffe walks to the branch that tempts it most, sniffs it and bites. Guards make it flinch
// and choose again. Otherwise its tongue is in among the thorns for a whole meal, and enough stings
// in that time are an ambush. Then it bolts, which is to leave the branch and stay away.
import ./appetite { Memory, is_food, is_free_food }
import ./colony { Ant, Colony }
import ./crown { Crown }
import ./grid { Cell }
import ./tree

// These are in ticks. It reels at the branch for as long after a flinch as after an ambush.
const dawn_wait = 120
pub const sniff_time = 16
pub const meal_time = 60
const reel_time = 24
const away_time = 260
const stride_time = 2

// These are in columns.
const neck_span = 13
const offstage = 20
const half_body = 6

// With its body's middle between these columns, all of the body is in the scene.
const leftmost_stand = half_body
const rightmost_stand = grid.columns - 1 - half_body

// It takes `to_flinch` stings to keep a giraffe from eating, and `to_bolt` to drive it off.
pub table Visitor | noun: Str | title: Str | top_row: Int | ticks_per_leaf: Int | to_flinch: Size
    | to_bolt: Size {
  calf     | "calf"     | "a calf"       | 10 | 10 | 3  | 6
  yearling | "yearling" | "a yearling"   | 6  | 8  | 4  | 8
  cow      | "cow"      | "a hungry cow" | 3  | 6  | 6  | 10
  bull     | "bull"     | "a bull"       | 2  | 5  | 8  | 10
  old_bull | "old bull" | "the old bull" | 2  | 4  | 11 | 14
}

// An ordinary day's giraffe is a leader with no companion.
pub table Role | letter: Str {
  leader       | "A"
  companion    | "B"
}

pub type Activity =
  | away(ticks_left: Int)
  | approaching(tip: Cell)
  | sniffing(tip: Cell, ticks_left: Int)
  | feeding(tip: Cell, ticks_left: Int)
  | flinching(ticks_left: Int)  // Guards met its bite. Next it chooses again.
  | ambushed(ticks_left: Int)   // It was stung enough in mid-meal. Next it bolts.
  | waiting                     // Its only food is the other giraffe's branch.
  | finished                    // There's no leaf left that it can reach.

pub type Giraffe {
  pub readonly visitor: Visitor,
  pub readonly role: Role,
  pub readonly activity: Activity = :away(dawn_wait),
  pub readonly mouth: Cell,
  pub readonly body_column: Int,
  pub readonly ambushes: Size = 0,
}
  // It only sniffs or eats what's at its mouth.
  claim if @activity is :sniffing(tip, _) | :feeding(tip, _) { @mouth == tip }
  claim if @activity is :ambushed(_) { @ambushes > 0 }
  // It never takes a branch that's too high for it.
  claim if @taken() is some(tip) { tip.row >= @visitor.top_row }
  // It never bites at the foot, so an ant that's shaken off the other can't land on it.
  claim @taken() != tree.foot
  // From its bite until it leaves the branch, it stands in view.
  claim if @activity is :sniffing(_, 0) | :feeding(_, _) | :flinching(_) | :ambushed(_) {
    6 <= @body_column <= 73
  }

pub fn Giraffe.new(visitor: Visitor, role: Role, comes_from_left: Bool) -> Giraffe {
  column = if comes_from_left { -offstage } else { grid.columns + offstage }
  Giraffe { visitor, role, mouth: Cell { column, row: visitor.top_row }, body_column: column }
}

// The tip of the branch that it has picked.
pub fn Giraffe.target(self) -> Cell? {
  claim if @activity is :approaching(tip) | :sniffing(tip, _) | :feeding(tip, _) {
    result == tip
  } else {
    result is none
  }

  match @activity {
    :approaching(tip) | :sniffing(tip, _) | :feeding(tip, _) => tip
    :away(_) | :flinching(_) | :ambushed(_) | :waiting | :finished => none
  }
}

// The tip of the branch that it has set off for and hasn't left.
pub fn Giraffe.taken(self) -> Cell? {
  claim match @activity {
    :approaching(tip) | :sniffing(tip, _) | :feeding(tip, _) => result == tip
    :flinching(_) | :ambushed(_) => result == @mouth
    :away(_) | :waiting | :finished => result is none
  }

  if @activity is :flinching(_) | :ambushed(_) { @mouth } else { @target() }
}

// Whether it picks a branch on its next tick.
pub fn Giraffe.is_choosing(self) -> Bool {
  @activity is :away(0) | :flinching(0) | :feeding(_, 0) | :waiting
}

// Whether it's away after an ambush, and not just at dawn.
pub fn Giraffe.has_bolted(self) -> Bool { @activity is :away(_) and @ambushes > 0 }

// Starts its time away afresh.
pub fn Giraffe.stay_away(edit self) {
  proved require @activity is :away(_)

  @activity = :away(away_time)
}

// Two that stand at the tree edge apart, a column a tick, so that neither's body hides the other's.
pub fn Giraffe.step_aside(edit self, other: Giraffe) {
  claim identical(self, Giraffe { ..old self, body_column: @body_column })

  is_crowded = (@body_column - other.body_column).abs() <= 2 * half_body
  if not (is_crowded and @is_standing() and other.is_standing()) { return }
  is_on_left = (@mouth.column, Int(@role)) < (other.mouth.column, Int(other.role))
  column = @body_column + if is_on_left { -1 } else { 1 }
  if leftmost_stand <= column <= rightmost_stand and (column - @mouth.column).abs() <= neck_span {
    @body_column = column
  }
}

fn Giraffe.is_standing(self) -> Bool {
  @activity is :sniffing(_, _) | :feeding(_, _) | :flinching(_) | :ambushed(_) | :waiting
}

// The tip of the branch that tempts it most, apart from its target and the other giraffe's branch.
pub fn Giraffe.forecast(self, foliage: Crown, memory: Memory, taken: Cell?) -> Cell? {
  spec others = foliage.branches.filter(
    branch => some(branch.tip) != @target() and is_free_food(branch, @visitor.top_row, taken)
  )
  claim (result is none) == others.is_empty()
  claim if result is some(tip) {
    any next in others {
      next.tip == tip and every other in others { memory.appeal(other) <= memory.appeal(next) }
    }
  }

  rest = foliage.branches.filter(branch => some(branch.tip) != @target())
  picked = try memory.pick(rest, @visitor.top_row, taken)

  // This is the branch that the second claim asks for. Without the hint, its proof is slow.
  prove others.has(picked)
    and every other in others { memory.appeal(other) <= memory.appeal(picked) }
  picked.tip
}

// `taken` is the tip of the other giraffe's branch.
pub fn Giraffe.tick(
  edit self,
  now: Int,
  taken: Cell?,
  edit memory: Memory,
  edit foliage: Crown,
  edit ants: Colony,
) {
  claim @visitor == old @visitor and @role == old @role
  claim ants.ants.size == old ants.ants.size and foliage.at_dawn == old foliage.at_dawn

  // ---- Choosing a branch ----

  // When a meal or a flinch is over, it chooses again, as it does all through a wait.
  claim if old @activity is :feeding(_, 0) | :flinching(0) | :waiting {
    @activity is :approaching(_) | :waiting | :finished
  }

  // It sets off only for the branch that its appetite picks, and bites no other. That goes for a
  // second helping at the same branch too.
  claim if @target() is some(tip)
      and (old @target() != some(tip) or old @activity is :feeding(_, 0)) {
    memory.pick(foliage.branches, @visitor.top_row, taken) is some(picked) and picked.tip == tip
  }

  // It waits just when its only food is taken.
  claim if @activity is :waiting {
    (any branch in foliage.branches { is_food(branch, @visitor.top_row) })
      and every branch in foliage.branches { not is_free_food(branch, @visitor.top_row, taken) }
  }

  // It gives up for the day only when there's no leaf left within reach.
  claim if @activity is :finished and old @activity is not :finished {
    every branch in foliage.branches { not is_food(branch, @visitor.top_row) }
  }

  // Once it has given up, it doesn't come back.
  claim if old @activity is :finished { @activity is :finished }

  // It keeps its branch until it chooses again or bolts, and takes one only by choosing.
  claim (old self).is_choosing()
    or @taken() == if old @activity is :ambushed(0) { none } else { (old self).taken() }

  // Choosing changes nothing that the other goes by.
  claim if (old self).is_choosing() {
    identical(memory, old memory) and identical(foliage, old foliage)
  }

  // ---- The walk and the bite ----

  // It can't see ants, so nothing turns it from its branch before the bite.
  claim if old @activity is :approaching(tip) {
    @activity == :approaching(tip) or (@activity is :sniffing(_, _) and @mouth == tip)
  }

  claim if old @activity is :sniffing(tip, ticks_left) and ticks_left != 0 {
    @activity == :sniffing(tip, ticks_left - 1)
  }

  // At its bite, it flinches if the branch has enough guards, and otherwise settles in to feed.
  claim if old @activity is :sniffing(tip, 0) {
    if (old ants).count_at(tip) >= @visitor.to_flinch {
      @activity is :flinching(_)
    } else {
      @activity == :feeding(tip, 60)
    }
  }

  // The guards sting at that bite, up to as many as it takes.
  claim if old @activity is :sniffing(tip, 0) {
    ants.riders(@role)
      == (old ants).riders(@role) + min((old ants).count_at(tip), @visitor.to_flinch)
  }

  // A flinch only runs down, so guards never drive it off.
  claim if old @activity is :flinching(ticks_left) and ticks_left != 0 {
    @activity == :flinching(ticks_left - 1)
  }

  // ---- The meal and the ambush ----

  // No meal starts without that bite.
  claim if @activity is :feeding(_, _) { old @activity is :sniffing(_, 0) | :feeding(_, _) }

  // Apart from an ambush, only a bare branch cuts a meal short, and nothing makes one longer. So a
  // column has all of it to arrive in, and the giraffe never waits for a late one.
  claim if old @activity is :feeding(tip, ticks_left) and ticks_left != 0 {
    @activity is :ambushed(_)
      or @activity == :feeding(tip, ticks_left - 1)
      or (@activity == :feeding(tip, 0)
        and every branch in foliage.branches { branch.tip != tip or branch.leaves == 0 })
  }

  // In mid-meal, every ant at the tip gets on, and it's ambushed just when they come to enough.
  claim if old @activity is :feeding(tip, ticks_left) and ticks_left != 0 {
    ants.riders(@role) == (old ants).riders(@role) + (old ants).count_at(tip)
      and (@activity is :ambushed(_)) == (ants.riders(@role) >= @visitor.to_bolt)
  }

  // Nothing else is an ambush, and each one is counted once.
  claim if @activity is :ambushed(_) and old @activity is not :ambushed(_) {
    old @activity is :feeding(_, _)
      and ants.riders(@role) >= @visitor.to_bolt
      and @ambushes == old @ambushes + 1
  } else {
    @ambushes == old @ambushes
  }

  // After an ambush it bolts, counts off 13 seconds away, and then sets off again.
  claim if old @activity is :ambushed(ticks_left) {
    @activity == if ticks_left == 0 { Activity.away(260) } else { :ambushed(ticks_left - 1) }
  }

  claim if old @activity is :away(ticks_left) {
    if ticks_left == 0 {
      @activity is :approaching(_) | :waiting | :finished
    } else {
      @activity == :away(ticks_left - 1)
    }
  }

  // ---- Leaves ----

  // A leaf only goes while it's feeding, and then just one at a time.
  claim foliage.eaten == old foliage.eaten
    or (old @activity is :feeding(_, _) and foliage.eaten == old foliage.eaten + 1)

  // That leaf comes from the branch at its mouth.
  claim foliage.is_eaten_only_at(old @mouth, old foliage)

  // With as many ants on it as would guard a branch, it's too sore to chew.
  claim if ants.riders(@role) >= @visitor.to_flinch { foliage.eaten == old foliage.eaten }

  // With fewer, it takes each leaf that's due, as long as the branch has one.
  claim if old @activity is :feeding(tip, ticks_left)
      and ticks_left > 0
      and (ticks_left - 1) % @visitor.ticks_per_leaf == 0
      and ants.riders(@role) < @visitor.to_flinch {
    (foliage.eaten > old foliage.eaten)
      == any branch in old foliage.branches { branch.tip == tip and branch.leaves > 0 }
  }

  // It takes no leaf before it's due.
  claim if old @activity is :feeding(_, ticks_left) and foliage.eaten != old foliage.eaten {
    ticks_left != 0 and (ticks_left - 1) % @visitor.ticks_per_leaf == 0
  }

  // ---- Ants and their stings ----

  // An ant only gets on from the tip that's being bitten, and only gets off at the foot of the
  // trunk. None gets on or off the other giraffe.
  claim every i in 0..ants.ants.size { (old self).may_move((old ants.ants)[i], ants.ants[i]) }
  claim every other: Role {
    other == @role or ants.riders(other) == (old ants).riders(other)
  }

  // Its own ants all get off when it moves on, and none gets on until its next bite.
  claim if (old self).is_moving_on() {
    ants.riders(@role) == 0
  } else if old @activity is not :sniffing(_, 0) | :feeding(_, _) {
    ants.riders(@role) == (old ants).riders(@role)
  }

  // A sting is remembered at its mouth for each ant that gets on.
  claim every tip: Cell {
    stings = if tip == old @mouth {
      max(ants.riders(@role) - (old ants).riders(@role), 0)
    } else {
      0
    }

    memory.stings_at(tip) == (old memory).stings_at(tip) + stings
  }

  match @activity {
    :away(0) | :flinching(0) | :feeding(_, 0) | :waiting =>
      @move_on(taken, memory, foliage, edit ants)
    :away(ticks_left) => {
      @stride_toward(@nearest_exit())
      @activity = :away(ticks_left - 1)
    }
    :approaching(tip) => {
      if now % stride_time == 0 { @stride_toward(tip) }
      if @mouth == tip { @activity = :sniffing(tip, sniff_time) }
    }
    :sniffing(tip, 0) => @bite(tip, edit memory, edit ants)
    :sniffing(tip, ticks_left) => @sniff(tip, ticks_left - 1)
    :feeding(tip, ticks_left) => @feed(tip, ticks_left - 1, edit memory, edit foliage, edit ants)
    :flinching(ticks_left) => @activity = :flinching(ticks_left - 1)
    :ambushed(0) => {
      ants.shake_off(@role, tree.foot)
      @activity = :away(away_time)
    }
    :ambushed(ticks_left) => @activity = :ambushed(ticks_left - 1)
    :finished => @stride_toward(@nearest_exit())
  }
}

pub spec fn Giraffe.may_move(self, before: Ant, after: Ant) -> Bool {
  after.home == before.home and match (before.place, after.place) {
    (:on_branch(cell), :on_giraffe(role)) =>
      role == @role and @activity is :sniffing(tip, 0) | :feeding(tip, _) and cell == tip
    (:on_giraffe(role), :on_branch(cell)) => role == @role and @is_moving_on() and cell == tree.foot
    else => after.place == before.place
  }
}

pub spec fn Giraffe.is_moving_on(self) -> Bool { @is_choosing() or @activity == :ambushed(0) }

fn Giraffe.move_on(edit self, taken: Cell?, memory: Memory, foliage: Crown, edit ants: Colony) {
  ants.shake_off(@role, tree.foot)
  @activity = if memory.pick(foliage.branches, @visitor.top_row, taken) is some(branch) {
    :approaching(branch.tip)
  } else if memory.pick(foliage.branches, @visitor.top_row) is not none {
    :waiting
  } else {
    :finished
  }
}

// At an outer branch, the body catches up as it sniffs, a column a tick, to be in view by the bite.
fn Giraffe.sniff(edit self, tip: Cell, ticks_left: Int) {
  proved require @activity is :sniffing(_, _) and @mouth == tip

  @body_column = @body_column.clamp(leftmost_stand - ticks_left, rightmost_stand + ticks_left)
  @activity = :sniffing(tip, ticks_left)
}

// It bites gingerly, so no more guards get onto it than it takes to turn it away.
fn Giraffe.bite(edit self, tip: Cell, edit memory: Memory, edit ants: Colony) {
  proved require @activity == :sniffing(tip, 0)

  stings = ants.climb_aboard(@role, tip, @visitor.to_flinch)
  memory.remember(tip, stings)
  @activity = if stings == @visitor.to_flinch {
    :flinching(reel_time)
  } else {
    :feeding(tip, meal_time)
  }
}

// Each ant stings once, as it climbs on, and stays on until the meal is over.
fn Giraffe.feed(
  edit self,
  tip: Cell,
  ticks_left: Int,
  edit memory: Memory,
  edit foliage: Crown,
  edit ants: Colony,
) {
  proved require @activity is :feeding(_, _) and @mouth == tip

  memory.remember(tip, ants.climb_aboard(@role, tip, ants.ants.size))
  @activity = :feeding(tip, ticks_left)
  stings = ants.riders(@role)
  if stings >= @visitor.to_bolt {
    @ambushes += 1
    @activity = :ambushed(reel_time)
  } else if stings < @visitor.to_flinch and ticks_left % @visitor.ticks_per_leaf == 0 {
    if not foliage.eat_leaf(tip) { @activity = :feeding(tip, 0) }
  }
}

fn Giraffe.nearest_exit(self) -> Cell {
  column = if @mouth.column < grid.columns / 2 { -offstage } else { grid.columns + offstage }
  Cell { column, row: @visitor.top_row }
}

// The head leads, held high until it's close, and the body follows once the neck is at full
// stretch.
fn Giraffe.stride_toward(edit self, goal: Cell) {
  proved require @activity is :away(_) | :approaching(_) | :finished

  distance = goal.column - @mouth.column
  row = max(@visitor.top_row, goal.row - distance.abs())
  @mouth = @mouth.shifted(distance.sign(), (row - @mouth.row).sign())
  @body_column = @body_column.clamp(@mouth.column - neck_span, @mouth.column + neck_span)
}

// The day's giraffe, or its pair of them. They share a memory, and never a branch.
import ./appetite { Memory, is_free_food }
import ./colony { Ant, Colony }
import ./crown { Crown }
import ./giraffe { Giraffe, Role, Visitor }
import ./grid { Cell }
import ./tree

// This is in ticks.
const time_to_forget = 100

pub type Herd {
  pub readonly leader: Giraffe,
  pub readonly companion: Giraffe?,
  pub readonly memory: Memory,
  pub readonly stampedes: Int = 0,
}
  claim @leader.role is :leader and if @companion is some(second) { second.role is :companion }
  claim if @companion is some(second) { @leader.visitor.top_row <= second.visitor.top_row }
  // No branch is ever taken by both.
  claim @leader.taken() is none or @leader.taken() != @companion?.taken()
  // Two that have stampeded come back together.
  claim if @is_stampeding() { @companion?.activity == @leader.activity }

pub fn Herd.new(leader: Visitor, companion: Visitor?, leads_from_left: Bool) -> Herd {
  // The leader chooses first. If it were the shorter, it could be left waiting for a branch that
  // the companion leaves a moment later.
  require if companion is some(second) { leader.top_row <= second.top_row }

  Herd {
    leader: Giraffe.new(leader, :leader, leads_from_left),
    companion: companion.map(visitor => Giraffe.new(visitor, :companion, not leads_from_left)),
    memory: Memory.new(),
  }
}

pub fn Herd.is_pair(self) -> Bool { @companion is not none }

// The leader is first.
pub fn Herd.giraffes(self) -> List<Giraffe> {
  if @companion is some(second) { [@leader, second] } else { [@leader] }
}

pub fn Herd.member(self, role: Role) -> Giraffe? {
  match role {
    :leader => @leader
    :companion => @companion
  }
}

// The tip of the branch that the other giraffe has taken.
pub fn Herd.taken_from(self, role: Role) -> Cell? {
  match role {
    :leader => @companion?.taken()
    :companion => @leader.taken()
  }
}

pub fn Herd.can_reach(self, tip: Cell) -> Bool {
  @giraffes().any(animal => tip.row >= animal.visitor.top_row)
}

pub fn Herd.has_given_up(self) -> Bool { @giraffes().all(animal => animal.activity is :finished) }

pub fn Herd.ambushes(self) -> Int { @giraffes().sum(animal => animal.ambushes) }

pub fn Herd.is_stampeding(self) -> Bool {
  claim result == every role: Role {
    @member(role) is some(animal) and animal.activity is :away(_) and animal.ambushes > 0
  }

  @leader.has_bolted() and @companion is some(second) and second.has_bolted()
}

pub fn Herd.tick(edit self, now: Int, edit foliage: Crown, edit ants: Colony) {
  // Each giraffe moves once, by the day's clock.
  claim Giraffe.tick.calls.size == @giraffes().size
  claim before Giraffe.tick(now: time) { time == now }

  // An ant only gets onto the giraffe that's biting its tip, and stays on until that one moves on.
  claim ants.ants.size == old ants.ants.size
  claim every i in 0..ants.ants.size { (old self).may_move((old ants.ants)[i], ants.ants[i]) }
  claim if (old self).has_no_stray_riders(old ants) { @has_no_stray_riders(ants) }

  claim foliage.at_dawn == old foliage.at_dawn
  claim (old self).accounts_for_leaves(old foliage, foliage)

  // Each sets off for the best branch that the other hasn't taken. When both choose at once, the
  // leader goes by what the companion had, and the companion by what the leader has just taken.
  claim if (old @leader).is_choosing() and @leader.target() is some(tip) {
    is_first = (old @companion)?.is_choosing() == true
    taken = if is_first { (old self).taken_from(:leader) } else { @taken_from(:leader) }
    @memory.pick(foliage.branches, @leader.visitor.top_row, taken)?.tip == tip
  }

  claim if (old @companion)?.is_choosing() == true
      and @companion is some(second)
      and second.target() is some(tip) {
    @memory.pick(foliage.branches, second.visitor.top_row, @leader.taken())?.tip == tip
  }

  // An ambush drives off only its victim, and only a stampede keeps one away for longer.
  claim every role: Role {
    if (old self).member(role) is some(before)
        and @member(role)?.activity is some(:away(ticks_left)) {
      (before.activity == :ambushed(0) and ticks_left == 260)
        or (before.activity is :away(was_left)
          and ticks_left == if @stampedes == old @stampedes { was_left - 1 } else { 260 })
    }
  }

  // A sting is remembered for each ant that gets on either, and one is forgotten at each branch
  // every five seconds.
  claim every tip: Cell {
    forgotten = if now % 100 == 0 { 1 } else { 0 }
    @memory.stings_at(tip)
      == max((old @memory).stings_at(tip) - forgotten, 0)
        + (old self).stings(:leader, tip, old ants, ants)
        + (old self).stings(:companion, tip, old ants, ants)
  }

  // Neither waits while there's a free branch that it could eat.
  claim @has_no_needless_wait(foliage)

  // It's a stampede just when one bolts and the other is then away after an ambush. Both stay
  // away for 13 seconds from then.
  claim if (old self).is_about_to_bolt() and @is_stampeding() {
    @stampedes == old @stampedes + 1 and @leader.activity == :away(260)
  } else {
    @stampedes == old @stampedes
  }

  was_stampeding = @is_stampeding()
  if now % time_to_forget == 0 { @memory.forget() }
  edit second =
    @companion else return @leader.tick(now, none, edit @memory, edit foliage, edit ants)

  // One that's choosing goes last, so that it sees at once if the other has bolted from a branch.
  // When both are, the leader goes first.
  if @leader.is_choosing() and not second.is_choosing() {
    second.tick(now, @leader.taken(), edit @memory, edit foliage, edit ants)
    @leader.tick(now, second.taken(), edit @memory, edit foliage, edit ants)
  } else {
    @leader.tick(now, second.taken(), edit @memory, edit foliage, edit ants)
    second.tick(now, @leader.taken(), edit @memory, edit foliage, edit ants)
  }

  @leader.step_aside(second)
  second.step_aside(@leader)
  if @leader.has_bolted() and second.has_bolted() and not was_stampeding {
    @leader.stay_away()
    second.stay_away()
    @stampedes += 1
  }
}

spec fn Herd.may_move(self, before: Ant, after: Ant) -> Bool {
  after.home == before.home and match (before.place, after.place) {
    (:on_branch(cell), :on_giraffe(role)) =>
      @member(role)?.activity is some(:sniffing(tip, 0) | :feeding(tip, _)) and cell == tip
    (:on_giraffe(role), :on_branch(cell)) =>
      @member(role) is some(animal) and animal.is_moving_on() and cell == tree.foot
    else => after.place == before.place
  }
}

spec fn Herd.is_about_to_bolt(self) -> Bool {
  @leader.activity == :ambushed(0) or @companion?.activity == :ambushed(0)
}

// How many ants have got onto one giraffe at a tip.
spec fn Herd.stings(self, role: Role, tip: Cell, before: Colony, after: Colony) -> Int {
  if @member(role)?.mouth == tip { max(after.riders(role) - before.riders(role), 0) } else { 0 }
}

// No branch has gained a leaf, and none has lost one unless a giraffe was feeding there.
pub spec fn Herd.accounts_for_leaves(self, before: Crown, after: Crown) -> Bool {
  (after.eaten == before.eaten
      or @feeds_at(@leader.mouth)
      or (@companion is some(second) and @feeds_at(second.mouth)))
    and after.branches.size == before.branches.size
    and every i, branch in after.branches {
      was = before.branches[i]
      branch == was or (branch.tip == was.tip and branch.leaves < was.leaves and @feeds_at(was.tip))
    }
}

spec fn Herd.feeds_at(self, tip: Cell) -> Bool {
  (@leader.activity is :feeding(_, _) and @leader.mouth == tip)
    or (@companion is some(second) and second.activity is :feeding(_, _) and second.mouth == tip)
}

pub spec fn Herd.has_no_stray_riders(self, ants: Colony) -> Bool {
  every role: Role {
    @member(role)?.activity is some(:feeding(_, _) | :flinching(_) | :ambushed(_))
      or ants.riders(role) == 0
  }
}

pub spec fn Herd.has_no_needless_wait(self, foliage: Crown) -> Bool {
  every role: Role {
    if @member(role) is some(animal) and animal.activity is :waiting {
      every branch in foliage.branches {
        not is_free_food(branch, animal.visitor.top_row, @taken_from(role))
      }
    }
  }
}

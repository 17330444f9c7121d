// The day's giraffe, and what it remembers.
import ./appetite { Memory }
import ./colony { Colony }
import ./crown { Crown }
import ./giraffe { Giraffe, Visitor }
import ./grid { Cell }

// This is in ticks.
const time_to_forget = 100

pub type Herd { pub readonly leader: Giraffe, pub readonly memory: Memory }

pub fn Herd.new(leader: Visitor, leads_from_left: Bool) -> Herd {
  Herd { leader: Giraffe.new(leader, :leader, leads_from_left), memory: Memory.new() }
}

pub fn Herd.can_reach(self, tip: Cell) -> Bool { tip.row >= @leader.visitor.top_row }

pub fn Herd.tick(edit self, now: Int, edit foliage: Crown, edit ants: Colony) {
  // The giraffe moves once, by the day's clock.
  claim Giraffe.tick.calls.size == 1 and Giraffe.tick(now: now) called

  // A sting is remembered for each ant that gets on, and one is forgotten at each branch every
  // five seconds.
  claim every tip: Cell {
    forgotten = if now % 100 == 0 { 1 } else { 0 }
    stings = if tip == old @leader.mouth {
      max(ants.riders(:leader) - (old ants).riders(:leader), 0)
    } else {
      0
    }

    @memory.stings_at(tip) == max((old @memory).stings_at(tip) - forgotten, 0) + stings
  }

  if now % time_to_forget == 0 { @memory.forget() }
  @leader.tick(now, edit @memory, edit foliage, edit ants)
}

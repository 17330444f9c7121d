// The defenders. An ant remembers nothing but its home, and goes by the scent under its feet.
import random
import ./giraffe { Role }
import ./grid { Cell }
import ./scent { Trails }
import ./tree { Tree }

pub const ants_per_thorn = 10

// An ant takes a step once in this many ticks. The scout takes one every tick.
pub const ticks_per_step = 5

pub type Place = in_thorn | on_branch(Cell) | on_giraffe(Role)

pub data Ant { home: Cell, place: Place }

pub data Census { in_thorns: Int, on_branches: Int, on_giraffe: Int }

pub type Colony { pub readonly ants: List<Ant> }

pub fn Colony.new(thorns: [Cell]) -> Colony {
  claim result.ants.size == thorns.size * ants_per_thorn
  claim every i, ant in result.ants { ant == Ant { home: thorns[i / 10], place: :in_thorn } }

  var ants = List<Ant>()
  for home in thorns { ants.grow_by(ants_per_thorn, Ant { home, place: :in_thorn }) }
  Colony { ants }
}

// Each ant's home is one of this tree's thorns, and those on a branch are on its wood.
pub spec fn Colony.lives_in(self, wood: Tree) -> Bool {
  every ant in @ants { wood.thorns.has(ant.home) and is_on(ant.place, wood) }
}

spec fn is_on(place: Place, wood: Tree) -> Bool {
  if place is :on_branch(cell) { wood.has(cell) }
}

pub fn Colony.census(self) -> Census {
  claim result.in_thorns + result.on_branches + result.on_giraffe == @ants.size
  claim result.on_giraffe == @riders(:leader) + @riders(:companion)

  Census {
    in_thorns: @ants.count(ant => ant.place is :in_thorn),
    on_branches: @ants.count(ant => ant.place is :on_branch(_)),
    on_giraffe: @ants.count(ant => ant.place is :on_giraffe(_)),
  }
}

// How many ants are on one giraffe.
pub fn Colony.riders(self, role: Role) -> Int { @ants.count(ant => ant.place == :on_giraffe(role)) }

pub fn Colony.count_at(self, cell: Cell) -> Int {
  @ants.count(ant => ant.place == :on_branch(cell))
}

pub fn Colony.count_inside(self, thorn: Cell) -> Int {
  @ants.count(ant => ant.place is :in_thorn and ant.home == thorn)
}

// Every ant on the wood takes one step. A thorn with a trail at its door lets one ant out, so they
// leave in a column.
pub fn Colony.march(edit self, wood: Tree, trails: Trails, edit rng: random.Rng) {
  claim @ants.size == old @ants.size

  claim every role: Role { @riders(role) == (old self).riders(role) }

  // No ant jumps, or walks off the wood.
  claim every i in 0..@ants.size { walks((old @ants)[i], @ants[i]) }
  claim if (old self).lives_in(wood) and trails.are_on(wood) { @lives_in(wood) }

  // Wherever a trail leads on from an ant, that ant steps along one.
  claim every i in 0..@ants.size { heeds_scent((old @ants)[i].place, @ants[i].place, trails) }

  // Each of those ants makes a draw of its own, in turn, and takes the way that wins it.
  claim every i in 0..@ants.size {
    takes_its_draw(
      (old @ants)[i].place,
      @ants[i].place,
      trails,
      after_draws((old @ants)[..i], trails, old rng),
    )
  }

  claim rng == after_draws(old @ants, trails, old rng)

  // An ant with no trail to follow waits where one ends, or else takes a step toward home.
  claim every i in 0..@ants.size {
    waits_or_goes_home((old @ants)[i], @ants[i].place, wood, trails)
  }

  // Of the ants in a thorn, just the first comes out, and only if a trail leads from the door.
  claim every i, ant in old @ants {
    if ant.place is :in_thorn {
      (@ants[i].place is not :in_thorn)
        == (trails.leaving(ant.home) > 0 and not (old @ants)[..i].has(ant))
    }
  }

  var used_doors = List<Cell>()
  for at, edit ant in @ants {
    invariant every home: Cell {
      used_doors.has(home)
        == (trails.leaving(home) > 0 and (old @ants)[..at].has(Ant { home, place: :in_thorn }))
    }

    invariant rng == after_draws((old @ants)[..at], trails, old rng)

    match ant.place {
      :in_thorn => if trails.leaving(ant.home) > 0 and not used_doors.has(ant.home) {
        used_doors.push(ant.home)
        ant.place = :on_branch(ant.home)
      }
      :on_branch(cell) => ant.place = next_place(cell, ant.home, wood, trails, edit rng)
      :on_giraffe(_) => {}
    }
  }
}

// An ant moves by one cell at most, and only goes into or out of its own thorn, at the door.
pub spec fn walks(before: Ant, after: Ant) -> Bool {
  after.home == before.home and match (before.place, after.place) {
    (:on_branch(from), :on_branch(to)) =>
      (to.column - from.column).abs() + (to.row - from.row).abs() <= 1
    (:in_thorn, :on_branch(door)) | (:on_branch(door), :in_thorn) => door == before.home
    else => after.place == before.place
  }
}

spec fn heeds_scent(before: Place, after: Place, trails: Trails) -> Bool {
  :on_branch(from) = before else return true
  if trails.leaving(from) == 0 { return true }
  after is :on_branch(to)
    and (is_scented_step(from, to, :up, trails)
      or is_scented_step(from, to, :down, trails)
      or is_scented_step(from, to, :left, trails)
      or is_scented_step(from, to, :right, trails))
}

spec fn is_scented_step(from: Cell, to: Cell, way: grid.Direction, trails: Trails) -> Bool {
  trails.strength(from, way) > 0
    and to.column == from.column + way.across
    and to.row == from.row + way.downward
}

spec fn takes_its_draw(before: Place, after: Place, trails: Trails, rng: random.Rng) -> Bool {
  :on_branch(from) = before else return true
  every way: grid.Direction {
    if trails.wins(from, way, trails.draw_at(from, rng)) {
      after is :on_branch(to) and is_scented_step(from, to, way, trails)
    }
  }
}

spec fn waits_or_goes_home(ant: Ant, after: Place, wood: Tree, trails: Trails) -> Bool {
  :on_branch(cell) = ant.place else return true
  if trails.leaving(cell) > 0 { return true }
  if trails.arriving(cell) > 0 { return after == ant.place }
  if wood.way_toward(cell, ant.home) is some(way) {
    after == :on_branch(cell.step(way))
  } else {
    after is :in_thorn
  }
}

// The generator, once each of these ants that has a trail to follow has drawn from it.
spec fn after_draws(ants: [Ant], trails: Trails, rng: random.Rng) -> random.Rng {
  last = ants.last() else return rng
  before = after_draws(ants[..ants.size - 1], trails, rng)
  if last.place is :on_branch(cell) { trails.after_draw_at(cell, before) } else { before }
}

// An ant follows a trail, waits where it ends, and goes home once there's no scent.
fn next_place(cell: Cell, home: Cell, wood: Tree, trails: Trails, edit rng: random.Rng) -> Place {
  claim walks(Ant { home, place: :on_branch(cell) }, Ant { home, place: result })
  claim if wood.has(cell) and trails.are_on(wood) { is_on(result, wood) }
  claim heeds_scent(:on_branch(cell), result, trails)
  claim takes_its_draw(:on_branch(cell), result, trails, old rng)
  claim rng == trails.after_draw_at(cell, old rng)
  claim waits_or_goes_home(Ant { home, place: :on_branch(cell) }, result, wood, trails)

  if trails.follow(cell, edit rng) is some(way) { return :on_branch(cell.step(way)) }
  if trails.arriving(cell) > 0 { return :on_branch(cell) }
  way_home = wood.way_toward(cell, home) else return :in_thorn
  :on_branch(cell.step(way_home))
}

// Up to `most` of the ants at a cell climb onto a giraffe. Returns how many did.
pub fn Colony.climb_aboard(edit self, role: Role, cell: Cell, most: Size) -> Size {
  claim @ants.size == old @ants.size

  claim result == min((old self).count_at(cell), most)
  claim every each: Role {
    @riders(each) == (old self).riders(each) + if each == role { result } else { 0 }
  }

  // Only an ant that's at the cell gets on.
  claim every i in 0..@ants.size {
    @ants[i] == (old @ants)[i]
      or ((old @ants)[i].place == :on_branch(cell)
        and @ants[i] == Ant { ..(old @ants)[i], place: :on_giraffe(role) })
  }

  var climbed: Size = 0
  for edit ant in @ants {
    if ant.place == :on_branch(cell) and climbed < most {
      ant.place = :on_giraffe(role)
      climbed += 1
    }
  }

  climbed
}

// Every ant on one giraffe lands at this cell.
pub fn Colony.shake_off(edit self, role: Role, landing: Cell) {
  claim @ants.size == old @ants.size
  claim every each: Role {
    @riders(each) == if each == role { 0 } else { (old self).riders(each) }
  }

  claim every i in 0..@ants.size {
    before = (old @ants)[i]
    @ants[i]
      == if before.place == :on_giraffe(role) {
        Ant { ..before, place: :on_branch(landing) }
      } else {
        before
      }
  }

  for edit ant in @ants {
    if ant.place == :on_giraffe(role) { ant.place = :on_branch(landing) }
  }
}

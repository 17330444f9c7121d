// The player's ant. A terminal can't say when a key is let go, so one key sends it all the way to
// the next fork or tip.
import ./grid { Cell, Direction, opposite }
import ./scent { Trails }
import ./tree { Tree }

// It's `from_repeats` if only a held key put it in line, so that the player doesn't know of it.
pub data Turn { direction: Direction, from_repeats: Bool = false }

pub type Scout {
  pub readonly cell: Cell = tree.foot,
  pub readonly is_laying: Bool = false,
  // The way that it will step next, or none if it's standing at a fork or a dead end.
  heading: Direction? = none,
  // Turns that were typed ahead, for the forks to come.
  pub readonly turns: List<Turn> = [],
  // Where it took each turn that hasn't been taken back, oldest first.
  pub readonly turned_at: List<Cell> = [],
  pub readonly going_back_to: Cell? = none,
}
  // On its way back, it never stands still short of the place or runs on past it.
  claim if @going_back_to is some(goal) { @heading is not none and @cell != goal }
  // A turn only goes by being run or taken back.
  claim every method except [run, take_back] { (old self).route().is_prefix_of(@route()) }

pub fn Scout.new() -> Scout { Scout {} }

pub fn Scout.is_resting(self) -> Bool { @heading is none and @turns.is_empty() }

pub spec fn Scout.route(self) -> [Direction] { @turns.map(turn => turn.direction) }

pub spec fn Scout.is_on(self, wood: Tree) -> Bool {
  wood.has(@cell) and if @heading is some(way) { wood.has_way(@cell, way) }
}

// Each press adds a turn. A key that's held down repeats, and shouldn't pile up turns.
pub fn Scout.steer(edit self, direction: Direction, is_repeat: Bool = false) {
  if not is_repeat or @turns.last()?.direction != some(direction) {
    @turns.push(Turn { direction, from_repeats: is_repeat })
  }
}

// The last turn has proved to be a held key's first repeat. If it's been taken, none is waiting.
pub fn Scout.mark_last_turn_as_repeat(edit self) {
  if not @turns.is_empty() { @turns[@turns.size - 1].from_repeats = true }
}

pub fn Scout.toggle_scent(edit self) { @is_laying = not @is_laying }

// Takes back the last turn that leads somewhere, passing over any waiting turns from repeats. If
// that's still waiting, it's only dropped.
pub fn Scout.take_back(edit self, wood: Tree) {
  claim @cell == old @cell and @is_laying == old @is_laying
  claim if (old self).is_on(wood) { @is_on(wood) }

  // It only drops turns from the end, and never undoes more than one that it has taken.
  claim @turns.is_prefix_of(old @turns)
  claim self == Scout { ..old self, turns: @turns }
    or (@turns.is_empty() and old @turned_at == @turned_at + [@going_back_to else @cell])

  // It's never used up on a turn that the player doesn't know of.
  claim (old @turned_at).is_empty()
    or @turned_at != old @turned_at
    or (@turns.size < old @turns.size and not (old @turns)[@turns.size].from_repeats)

  // With no turn waiting but those from repeats, it goes for the place where it took the last, if
  // there is one.
  claim if (old @turns).all(turn => turn.from_repeats) {
    if (old @turned_at).is_empty() {
      self == Scout { ..old self, turns: [] }
    } else {
      old @turned_at == @turned_at + [@going_back_to else @cell]
        and (@heading is none) == (@going_back_to is none)
    }
  }

  if @last_waiting_turn(wood) is some(index) { return @turns.truncate(index) }

  // These are from repeats, or lead nowhere from the next stop. They might lead on from the one
  // that it goes back to.
  @turns.clear()
  goal = @turned_at.pop() else return
  @heading = wood.way_toward(@cell, goal)
  @going_back_to = if @cell == goal { none } else { goal }
}

// The position of the last waiting turn that the player pressed, and that won't be skipped.
fn Scout.last_waiting_turn(self, wood: Tree) -> Int? {
  claim if result is some(index) { 0 <= index < @turns.size and not @turns[index].from_repeats }

  var stop = @next_stop(wood), last: Int? = none
  for index, turn in @turns {
    way = way_for_turn(wood, stop, turn.direction) else continue
    stop = end_of_run(wood, stop, way)
    if not turn.from_repeats { last = index }
  }

  last
}

// Where it will be when it's ready for another turn.
fn Scout.next_stop(self, wood: Tree) -> Cell {
  way = @heading else return @cell
  @going_back_to else end_of_run(wood, @cell, way)
}

// Moves one cell, if it has anywhere to go.
pub fn Scout.run(edit self, wood: Tree, edit trails: Trails) {
  claim if (old self).is_on(wood) and (old trails).are_on(wood) {
    @is_on(wood) and trails.are_on(wood)
  }

  // It only stands still at a stop, with no turn left to take.
  claim @cell != old @cell or (old @heading is none and @turns.is_empty())

  // Turns are used in order, and only at a stop. None is passed over if the wood goes that way.
  claim @turns.size <= old @turns.size and @turns == (old @turns)[old @turns.size - @turns.size..]
  claim old @heading is none or @turns == old @turns
  claim every i in 0..old @turns.size - @turns.size {
    turn = (old @turns)[i].direction
    if wood.has_way(old @cell, turn) {
      @turns == (old @turns)[i + 1..] and @cell == (old @cell).step(turn)
    }
  }

  // It remembers where it takes each turn. The way back isn't one, and ends just at its goal.
  claim @turned_at
    == if old @heading is none and @cell != old @cell {
      old @turned_at + [old @cell]
    } else {
      old @turned_at
    }

  claim @going_back_to == if old @going_back_to == @cell { none } else { old @going_back_to }
  claim if old @going_back_to == @cell { @heading is none }

  // It never jumps, which would leave a gap in its trail.
  claim @cell == old @cell or any way: Direction { (old @cell).leads_to(@cell, way) }

  // Its scent goes on the step that it takes, and a tip turns it off.
  claim if old @is_laying and @cell != old @cell {
    every way: Direction {
      if @cell == (old @cell).step(way) { trails.strength(old @cell, way) == scent.fresh }
    }
  }

  claim @is_laying == (old @is_laying and (@cell == old @cell or not wood.tips.has(@cell)))

  // Old trails linger: it changes no scent but that on the step that it takes.
  claim every cell: Cell {
    every way: Direction {
      trails.strength(cell, way)
        == (old self).scent_after(@cell, cell, way, (old trails).strength(cell, way))
    }
  }

  while @heading is none and not @turns.is_empty() {
    invariant if (old self).is_on(wood) { @is_on(wood) }
    invariant every i in 0..old @turns.size - @turns.size {
      turn = (old @turns)[i].direction
      if wood.has_way(@cell, turn) { @heading == turn and i + 1 + @turns.size == old @turns.size }
    }

    @heading = way_for_turn(wood, @cell, @turns.remove(0).direction)
    if @heading is not none { @turned_at.push(@cell) }
  }

  way = @heading else return
  if @is_laying { trails.lay(@cell, way) }
  @cell = @cell.step(way)
  if @going_back_to is some(goal) {
    // A way back can lead through forks.
    @heading = wood.way_toward(@cell, goal)
    if @cell == goal { @going_back_to = none }
  } else {
    @heading = way_onward(wood, @cell, way)
  }

  // Otherwise, running back from the leaves would undo the trail that was just finished.
  if wood.tips.has(@cell) { @is_laying = false }
}

// What becomes of the scent that leads one way from a cell, when the scout steps to `next`.
pub spec fn Scout.scent_after(self, next: Cell, cell: Cell, way: Direction, was: Int) -> Int {
  if @is_laying and cell == @cell and cell.leads_to(next, way) { return scent.fresh }
  if @is_laying and cell == next and cell.leads_to(@cell, way) { return 0 }
  was
}

// How the wood carries on after a step, or none at a fork or a dead end.
fn way_onward(wood: Tree, cell: Cell, last_step: Direction) -> Direction? {
  claim if result is some(way) { wood.has_way(cell, way) }

  [only] = wood.ways(cell).filter(way => way != opposite(last_step)) else return none
  only
}

// Left and right also take a way that starts up or down, if it then leads to that side.
fn way_for_turn(wood: Tree, cell: Cell, turn: Direction) -> Direction? {
  claim if result is some(way) { wood.has_way(cell, way) }

  if wood.has_way(cell, turn) { return turn }
  ways = wood.ways(cell)
  way = try ways.max_by(each => columns_gained(wood, cell, each, turn))
  if columns_gained(wood, cell, way, turn) > 1 { way } else { none }
}

// How far to one side the next stop is, for a run that starts with this step.
fn columns_gained(wood: Tree, start: Cell, first_step: Direction, side: Direction) -> Int {
  (end_of_run(wood, start, first_step).column - start.column) * side.across
}

// The fork or dead end that a run comes to, if it starts with this step.
fn end_of_run(wood: Tree, start: Cell, first_step: Direction) -> Cell {
  var cell = start.step(first_step), last_step = first_step
  while way_onward(wood, cell, last_step) is some(way) { (cell, last_step) = (cell.step(way), way) }

  cell
}

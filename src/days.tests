// Ways for any test to play part of a day, with no keyboard or screen.
import ./day { Day }
import ./grid { Cell, Direction }

// Takes each turn, and plays on until the scout stands still.
pub fn take_turns(edit today: Day, turns: [Direction]) {
  for turn in turns {
    today.steer(turn)
    while not today.scout.is_resting() { today.tick() }
  }
}

// Goes to a goal a fork at a time, and returns the turns that it took.
pub fn go_to(edit today: Day, goal: Cell) -> List<Direction> {
  var route = List<Direction>()
  while today.tree.way_toward(today.scout.cell, goal) is some(turn) {
    route.push(turn)
    take_turns(edit today, [turn])
  }

  route
}

pub fn wait_until(edit today: Day, is_done: fn(Day) -> Bool) {
  while not is_done(today) {
    expect not today.is_over()
    today.tick()
  }
}

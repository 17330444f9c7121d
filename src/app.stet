// Which screen the player is on, and the season behind it.
import ./grid { Direction }
import ./season { Season }

// A terminal can't say that a key is held, so the same direction again within this time is taken
// for a repeat.
const repeat_limit = 100ms

// A direction key, and how long after the program started it came.
pub data Press { turn: Direction, at: Duration }

pub type Stage = welcome | playing | paused | dusk

pub data App { season: Season, stage: Stage = :welcome, seed: Int, last_press: Press? = none }

pub fn App.new(seed: Int) -> App { App { season: Season.new(seed), seed } }

pub fn App.steer(edit self, press: Press) {
  is_repeat =
    @last_press is some(last) and last.turn == press.turn and press.at - last.at < repeat_limit
  @season.today.steer(press.turn, is_repeat)
  @last_press = press
}

pub fn App.tick(edit self) {
  @season.today.tick()
  if @season.today.is_over() { @stage = :dusk }
}

// Leaves the current card. After a season's last dusk, a new one begins.
pub fn App.carry_on(edit self) {
  if @stage is :dusk and not @season.sleep() {
    @seed = @seed +% season.length
    @season = Season.new(@seed)
  }

  @stage = :playing
}

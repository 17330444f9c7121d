// Which screen the player is on, and the season behind it.
import ./season { Season }

pub type Stage = welcome | playing | paused | dusk

pub data App { season: Season, stage: Stage = :welcome, seed: Int }

pub fn App.new(seed: Int) -> App { App { season: Season.new(seed), seed } }

pub fn App.tick(edit self) {
  @season.today.tick()
  if @season.today.is_over() { @stage = :dusk }
}

// Leaves the current card. After a season's last dusk, a new one begins.
pub fn App.carry_on(edit self) {
  if @stage is :dusk and not @season.sleep() {
    @seed = @seed +% season.length
    @season = Season.new(@seed)
  }

  @stage = :playing
}

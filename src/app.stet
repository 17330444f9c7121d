// Which screen the player is on, and the season behind it.
import ./grid { Direction }
import ./scout { Scout, Turn }
import ./season { Climate, Season }

// A terminal can't say that a key is held, so the same direction, take-back or Space again within
// this time is taken for a repeat.
const repeat_limit = 100ms

// A direction key, and how long after the program started it came.
pub data Press { turn: Direction, at: Duration }

// A dry season opens on a `briefing`.
pub type Stage = welcome | briefing | playing | paused | dusk

pub data App {
  season: Season,
  stage: Stage = :welcome,
  // The question covers the stage, which stays as it was.
  is_asking_to_quit: Bool = false,
  seed: Int,
  // The last direction key.
  last_press: Press? = none,
  // Whether that key added a turn as a press, in the same direction as the key before it. If a
  // repeat follows, it was really a held key's first repeat.
  may_be_first_repeat: Bool = false,
  // When the last take-back came, unless a direction key has come since.
  last_take_back: Duration? = none,
  // When the last Space came.
  last_space: Duration? = none,
  // Whether the scout has arrived at a tip since the last Space that wasn't a repeat.
  has_met_tip: Bool = false,
}

pub fn App.new(seed: Int) -> App { App { season: Season.new(seed), seed } }

fn App.is_laying(self) -> Bool { @season.today.scout.is_laying }

// Whether quitting now would throw away a season that has begun and isn't over.
pub fn App.is_under_way(self) -> Bool {
  spec has_tomorrow = @season.day_number() < 5 and @season.today.crown.leaves() >= 16
  claim result == (@stage is :playing | :paused or (@stage is :dusk and has_tomorrow))

  match @stage {
    :welcome | :briefing => false
    :playing | :paused => true
    :dusk => @season.outcome() is :grows(_)
  }
}

pub fn App.steer(edit self, press: Press) {
  spec waiting = (old @season).today.scout.route()

  // However the keys are timed, none is ignored, and no turn is lost, overtaken or doubled.
  claim @season.today.scout.route().last() == press.turn
  claim @season.today.scout.route() == waiting
    or @season.today.scout.route() == waiting + [press.turn]

  // Keys that are a tenth of a second apart each add their turn as a press, whatever is waiting.
  claim if old @last_press is some(last) and press.at - last.at >= 100ms {
    @season.today.scout.turns
      == (old @season).today.scout.turns + [Turn { direction: press.turn, from_repeats: false }]
  }

  // So does the first one after a take-back, however soon it comes.
  claim if old @last_press is none or old @last_take_back is not none {
    @season.today.scout.route() == waiting + [press.turn]
  }

  // Otherwise, the same direction any sooner adds nothing while its turn is the last one waiting.
  claim if old @last_press is some(last)
      and old @last_take_back is none
      and last.turn == press.turn
      and press.at - last.at < 100ms {
    if waiting.last() == press.turn { @season.today.scout.route() == waiting }
  }

  claim @last_press == press and @last_take_back is none

  // It leaves the scent and a hold of Space as they are.
  claim @last_space == old @last_space and @has_met_tip == old @has_met_tip
  claim @is_laying() == (old self).is_laying()

  // A key takes no time off the day.
  claim @season.today.ticks == old @season.today.ticks

  is_repeat = @is_repeat(press)
  is_same_again = @last_press?.turn == some(press.turn)
  @note_direction(press)
  @season.today.steer(press.turn, is_repeat)
  @may_be_first_repeat = is_same_again and not is_repeat
}

fn App.is_repeat(self, press: Press) -> Bool {
  last = @last_press else return false
  last.turn == press.turn and press.at - last.at < repeat_limit and @last_take_back is none
}

// A key can be held while the game stands still, and is still a repeat when it carries on.
pub fn App.note_direction(edit self, press: Press) {
  if @may_be_first_repeat and @is_repeat(press) { @season.today.note_first_repeat() }
  @may_be_first_repeat = false
  @last_press = press
  @last_take_back = none
}

// A repeat waits for the scout to get back, or a short hold would take back the whole day.
pub fn App.take_back(edit self, at: Duration, is_still: Bool) {
  spec is_press = if old @last_take_back is some(last) { at - last >= 100ms } else { true }
  spec is_going_back = (old @season).today.scout.going_back_to is not none

  // In play, every press counts once, and a repeat never sends the scout further back than it's
  // already going.
  claim if not is_still and (is_press or not is_going_back) {
    Scout.take_back.calls.size == 1
  } else {
    identical(@season, old @season)
  }

  claim @last_take_back == at and @last_press == old @last_press

  // It leaves the scent and a hold of Space as they are.
  claim @is_laying() == (old self).is_laying()
  claim @last_space == old @last_space and @has_met_tip == old @has_met_tip

  is_repeat = @last_take_back is some(last) and at - last < repeat_limit
  @last_take_back = at
  if is_still or (is_repeat and @season.today.scout.going_back_to is not none) { return }
  @season.today.take_back()
}

// A tap turns the scent on or off. A repeat turns it on, unless the hold has run into a tip.
pub fn App.press_space(edit self, at: Duration, is_still: Bool) {
  spec is_tap = if old @last_space is some(last) { at - last >= 100ms } else { true }
  spec was_on = (old self).is_laying()

  // Every tap counts, whatever came before it.
  claim if is_tap and not is_still { @is_laying() != was_on }

  // A repeat never breaks a trail, and only a tip keeps it from giving scent.
  claim if not is_tap and not is_still { @is_laying() == (was_on or not old @has_met_tip) }
  claim @has_met_tip == (old @has_met_tip and not is_tap)

  // While the game stands still it does nothing, but the next one can be a repeat of it.
  claim if is_still { identical(@season, old @season) }
  claim @last_space == at

  is_repeat = @last_space is some(last) and at - last < repeat_limit
  @last_space = at
  if not is_repeat { @has_met_tip = false }
  if is_still or @has_met_tip { return }
  if not is_repeat or not @is_laying() { @season.today.toggle_scent() }
}

pub fn App.tick(edit self) {
  claim @stage == if @season.today.is_over() { Stage.dusk } else { old @stage }

  // Each beat of the clock is one tick of the same day.
  claim @season.today.ticks == old @season.today.ticks + 1
  claim @season.day_number() == (old @season).day_number()

  // Only arriving at a tip turns the scent off, or stops a hold of Space.
  spec scout = (old @season).today.scout
  claim if @season.today.scout.cell != scout.cell
      and @season.today.tree.tips.has(@season.today.scout.cell) {
    @has_met_tip and not @is_laying()
  } else {
    @has_met_tip == old @has_met_tip and @is_laying() == scout.is_laying
  }

  claim @last_space == old @last_space

  from = @season.today.scout.cell
  @season.today.tick()
  to = @season.today.scout.cell
  if to != from and @season.today.tree.tips.has(to) { @has_met_tip = true }
  if @season.today.is_over() { @stage = :dusk }
}

// Leaves the current card. After a season's last dusk, an ordinary one begins.
pub fn App.carry_on(edit self) {
  claim @stage is :playing
  claim if old @stage is :dusk { @season.today.ticks == 0 } else { identical(@season, old @season) }
  claim if old @stage is :dusk {
    day_number = (old @season).day_number()
    saved = (old @season).today.crown.leaves()
    if day_number < 5 and saved >= 16 {
      @season.day_number() == day_number + 1
        and @season.today.crown.leaves() == min(saved * 3 / 2, @season.climate.cap())
        and @season.climate == (old @season).climate
    } else {
      @season.day_number() == 1 and @season.climate is :ordinary
    }
  }

  if @stage is :dusk and not @season.sleep() { @plant(:ordinary) }
  @stage = :playing
}

// On the first card or a season's last, this opens a dry season. Elsewhere it does nothing.
pub fn App.choose_dry_season(edit self) {
  spec is_last_day = (old @season).day_number() == 5 or (old @season).today.crown.leaves() < 16
  claim if old @stage is :welcome or (old @stage is :dusk and is_last_day) {
    @stage is :briefing
      and @season.climate is :dry
      and @season.day_number() == 1
      and @season.today.ticks == 0
  } else {
    identical(self, old self)
  }

  if @stage is :welcome or (@stage is :dusk and @season.outcome() is not :grows(_)) {
    @plant(:dry)
    @stage = :briefing
  }
}

fn App.plant(edit self, climate: Climate) {
  @seed = @seed +% season.length
  @season = Season.new(@seed, climate)
}

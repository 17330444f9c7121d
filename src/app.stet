// Which screen the player is on, and the season behind it.
import ./keyboard { Keyboard, Press }
import ./scout { Scout, Turn }
import ./season { Climate, Season }

// A dry season opens on a `briefing`.
pub type Stage = welcome | briefing | playing | paused | dusk

pub data App {
  season: Season,
  stage: Stage = :welcome,
  // The question covers the stage, which stays as it was.
  is_asking_to_quit: Bool = false,
  seed: Int,
  keyboard: Keyboard,
}

pub fn App.new(seed: Int) -> App {
  App { season: Season.new(seed), seed, keyboard: Keyboard.new() }
}

fn App.is_laying(self) -> Bool { @season.today.scout.is_laying }

// Whether the clock and the scout are stopped.
pub fn App.is_still(self, is_too_small: Bool) -> Bool {
  is_too_small or @is_asking_to_quit or @stage is not :playing
}

// Whether quitting now would throw away a season that has begun and isn't over.
pub fn App.is_under_way(self) -> Bool {
  spec has_tomorrow = @season.day_number() < 5 and @season.today.crown.leaves() >= 16
  claim result == (@stage is :playing | :paused or (@stage is :dusk and has_tomorrow))

  match @stage {
    :welcome | :briefing => false
    :playing | :paused => true
    :dusk => @season.outcome() is :grows(_)
  }
}

// Each of the scout's keys is read even while the game stands still, since one that's held then is
// still a repeat when the game carries on.
pub fn App.steer(edit self, press: Press, is_still: Bool) {
  spec waiting = (old @season).today.scout.route()
  spec before = old @keyboard

  // In play, however the keys are timed, none is ignored, and no turn is lost, overtaken or
  // doubled.
  claim if not is_still { @season.today.scout.route().last() == press.turn }
  claim @season.today.scout.route() == waiting
    or (not is_still and @season.today.scout.route() == waiting + [press.turn])

  // Keys that are a tenth of a second apart each add their turn as a press, whatever is waiting.
  claim if not is_still and before.last_press is some(last) and press.at - last.at >= 100ms {
    @season.today.scout.turns
      == (old @season).today.scout.turns + [Turn { direction: press.turn, from_repeats: false }]
  }

  // So does the first one after a take-back, however soon it comes.
  claim if not is_still and (before.last_press is none or before.last_take_back is not none) {
    @season.today.scout.route() == waiting + [press.turn]
  }

  // Otherwise, the same direction any sooner adds nothing while its turn is the last one waiting.
  claim if before.last_press is some(last)
      and before.last_take_back is none
      and last.turn == press.turn
      and press.at - last.at < 100ms {
    if waiting.last() == press.turn { @season.today.scout.route() == waiting }
  }

  claim @keyboard.last_press == press and @keyboard.last_take_back is none

  // It leaves the scent and a hold of Space as they are.
  claim @keyboard.last_space == before.last_space and @keyboard.has_met_tip == before.has_met_tip
  claim @is_laying() == (old self).is_laying()

  // A key takes no time off the day.
  claim @season.today.ticks == old @season.today.ticks

  key = @keyboard.read_direction(press, is_still)

  // The first repeat's turn is the last in line until this key adds one, so it's marked first.
  if key is :second_repeat { @season.today.mark_last_turn_as_repeat() }
  if not is_still {
    @season.today.steer(press.turn, is_repeat: key is not :press)
  }
}

// A repeat waits for the scout to get back, or a short hold would take back the whole day.
pub fn App.take_back(edit self, at: Duration, is_still: Bool) {
  spec is_press = if old @keyboard.last_take_back is some(last) { at - last >= 100ms } else { true }
  spec is_going_back = (old @season).today.scout.going_back_to is not none

  // In play, every press counts once, and a repeat never sends the scout further back than it's
  // already going.
  claim if not is_still and (is_press or not is_going_back) {
    Scout.take_back.calls.size == 1
  } else {
    identical(@season, old @season)
  }

  claim @keyboard.last_take_back == at and @keyboard.last_press == old @keyboard.last_press

  // It leaves the scent and a hold of Space as they are.
  claim @is_laying() == (old self).is_laying()
  claim @keyboard.last_space == old @keyboard.last_space
    and @keyboard.has_met_tip == old @keyboard.has_met_tip

  key = @keyboard.read_take_back(at)
  if is_still or (key is :repeat and @season.today.scout.going_back_to is not none) { return }
  @season.today.take_back()
}

// A tap turns the scent on or off. A repeat turns it on, unless the hold has run into a tip.
pub fn App.press_space(edit self, at: Duration, is_still: Bool) {
  spec is_tap = if old @keyboard.last_space is some(last) { at - last >= 100ms } else { true }
  spec was_on = (old self).is_laying()

  // Every tap counts, whatever came before it.
  claim if is_tap and not is_still { @is_laying() != was_on }

  // A repeat never breaks a trail, and only a tip keeps it from giving scent.
  claim if not is_tap and not is_still { @is_laying() == (was_on or not old @keyboard.has_met_tip) }
  claim @keyboard.has_met_tip == (old @keyboard.has_met_tip and not is_tap)

  // While the game stands still it does nothing, but the next one can be a repeat of it.
  claim if is_still { identical(@season, old @season) }
  claim @keyboard.last_space == at

  key = @keyboard.read_space(at)
  if is_still { return }
  if key is :tap or (key is :repeat and not @is_laying()) { @season.today.toggle_scent() }
}

pub fn App.tick(edit self) {
  claim @stage == if @season.today.is_over() { Stage.dusk } else { old @stage }

  // Each beat of the clock is one tick of the same day.
  claim @season.today.ticks == old @season.today.ticks + 1
  claim @season.day_number() == (old @season).day_number()

  // Only arriving at a tip turns the scent off, or stops a hold of Space.
  spec scout = (old @season).today.scout
  claim if @season.today.scout.cell != scout.cell
      and @season.today.tree.tips.has(@season.today.scout.cell) {
    @keyboard.has_met_tip and not @is_laying()
  } else {
    @keyboard.has_met_tip == old @keyboard.has_met_tip and @is_laying() == scout.is_laying
  }

  claim @keyboard.last_space == old @keyboard.last_space

  from = @season.today.scout.cell
  @season.today.tick()
  to = @season.today.scout.cell
  if to != from and @season.today.tree.tips.has(to) { @keyboard.note_tip() }
  if @season.today.is_over() { @stage = :dusk }
}

pub fn App.pause(edit self) { @stage = :paused }

// Returns true to quit at once, and otherwise puts up the question. A terminal that's too small
// couldn't show it.
pub fn App.ask_to_quit(edit self, is_too_small: Bool) -> Bool {
  if is_too_small or not @is_under_way() { return true }
  @is_asking_to_quit = true
  false
}

pub fn App.cancel_quit(edit self) { @is_asking_to_quit = false }

// Leaves the current card. After a season's last dusk, an ordinary one begins.
pub fn App.carry_on(edit self) {
  claim @stage is :playing
  claim if old @stage is :dusk { @season.today.ticks == 0 } else { identical(@season, old @season) }
  claim if old @stage is :dusk {
    day_number = (old @season).day_number()
    saved = (old @season).today.crown.leaves()
    if day_number < 5 and saved >= 16 {
      @season.day_number() == day_number + 1
        and @season.today.crown.leaves() == min(saved * 3 / 2, @season.climate.cap())
        and @season.climate == (old @season).climate
    } else {
      @season.day_number() == 1 and @season.climate is :ordinary
    }
  }

  if @stage is :dusk and not @season.sleep() { @plant(:ordinary) }
  @stage = :playing
}

// On the first card or a season's last, this opens a dry season. Elsewhere it does nothing.
pub fn App.choose_dry_season(edit self) {
  spec is_last_day = (old @season).day_number() == 5 or (old @season).today.crown.leaves() < 16
  claim if old @stage is :welcome or (old @stage is :dusk and is_last_day) {
    @stage is :briefing
      and @season.climate is :dry
      and @season.day_number() == 1
      and @season.today.ticks == 0
  } else {
    identical(self, old self)
  }

  if @stage is :welcome or (@stage is :dusk and @season.outcome() is not :grows(_)) {
    @plant(:dry)
    @stage = :briefing
  }
}

fn App.plant(edit self, climate: Climate) {
  @seed = @seed +% season.length
  @season = Season.new(@seed, climate)
}

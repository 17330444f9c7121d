// Tells a press from a held key's repeat. A terminal can't say that a key is held, so this goes by
// the time between keys.
import ./grid { Direction }

const repeat_limit = 100ms

// A direction key, and how long after the program started it came.
pub data Press { turn: Direction, at: Duration }

// A held key's first repeat comes after a longer delay, so it passes for a press. That only shows
// at the `second_repeat`.
pub type DirectionKey = press | second_repeat | repeat

pub type TakeBackKey = press | repeat

// A hold is `spent` once the scout has arrived at a tip.
pub type SpaceKey = tap | repeat | spent

pub type Keyboard {
  // The last direction key.
  pub readonly last_press: Press? = none,
  // Whether that key added a turn as a press, in the same direction as the key before it.
  may_be_first_repeat: Bool = false,
  // When the last take-back came, unless a direction key has come since.
  pub readonly last_take_back: Duration? = none,
  // When the last Space came.
  pub readonly last_space: Duration? = none,
  // Whether the scout has arrived at a tip since the last tap of Space.
  pub readonly has_met_tip: Bool = false,
}

pub fn Keyboard.new() -> Keyboard { Keyboard {} }

// `last` is when the same key last came.
fn is_repeat(last: Duration?, now: Duration) -> Bool {
  last is some(time) and now - time < repeat_limit
}

// A press adds no turn while the game stands still, so it leaves no first repeat to find out.
pub fn Keyboard.read_direction(edit self, press: Press, is_still: Bool) -> DirectionKey {
  is_same_again = @last_press?.turn == some(press.turn)
  is_held = is_same_again and @last_take_back is none and is_repeat(@last_press?.at, press.at)
  key: DirectionKey = if not is_held {
    :press
  } else if @may_be_first_repeat {
    :second_repeat
  } else {
    :repeat
  }

  @may_be_first_repeat = is_same_again and not is_held and not is_still
  @last_press = press
  @last_take_back = none
  key
}

pub fn Keyboard.read_take_back(edit self, at: Duration) -> TakeBackKey {
  is_held = is_repeat(@last_take_back, at)
  @last_take_back = at
  if is_held { :repeat } else { :press }
}

pub fn Keyboard.read_space(edit self, at: Duration) -> SpaceKey {
  is_held = is_repeat(@last_space, at)
  @last_space = at
  if is_held {
    return if @has_met_tip { :spent } else { :repeat }
  }

  @has_met_tip = false
  :tap
}

pub fn Keyboard.note_tip(edit self) { @has_met_tip = true }

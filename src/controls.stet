// What each key does, and the clock that moves the day on.
import extra/term_ui as ui
import extra/tui { Key }
import ./app { App }
import ./day
import ./grid { Direction }
import ./keyboard { Press }

table keys_for(turn: Direction) -> [Key; 3] {
  :up    => [:up, :char('w'), :char('k')]
  :down  => [:down, :char('s'), :char('j')]
  :left  => [:left, :char('a'), :char('h')]
  :right => [:right, :char('d'), :char('l')]
}

// This runs several times for each key or timer, so it changes the state only inside a handler.
pub fn respond(edit app: App, is_too_small: Bool) {
  read_scout_keys(edit app, app.is_still(is_too_small))
  if is_pressed(:char('q')) and app.ask_to_quit(is_too_small) { ui.quit() }
  if is_too_small { return }
  if app.is_asking_to_quit {
    read_answer(edit app)
  } else if app.stage is :playing {
    if is_pause_pressed() { app.pause() }
    if ui.every("tick", day.tick_length) { app.tick() }
  } else {
    read_card_keys(edit app)
  }
}

fn read_scout_keys(edit app: App, is_still: Bool) {
  if direction_pressed() is some(press) { app.steer(press, is_still) }
  if is_pressed(:char(' ')) { app.press_space(ui.elapsed(), is_still) }
  if is_take_back_pressed() { app.take_back(ui.elapsed(), is_still) }
}

fn read_answer(edit app: App) {
  if is_pressed(:char('y')) { ui.quit() }
  if is_pressed(:enter) { app.cancel_quit() }
}

fn read_card_keys(edit app: App) {
  if is_pressed(:enter) {
    app.carry_on()
  } else if is_pressed(:char('2')) {
    app.choose_dry_season()
  }
}

// Every plain key is read through this, so that a letter counts in either case.
fn is_pressed(key: Key) -> Bool {
  ui.is_pressed(key) or (key is :char(letter) and ui.is_pressed(:char(letter.upper_ascii())))
}

fn direction_pressed() -> Press? {
  for turn in Direction.all {
    for key in keys_for(turn) {
      if is_pressed(key) { return Press { turn, at: ui.elapsed() } }
    }
  }

  none
}

// Some terminals send Backspace as Ctrl-H.
fn is_take_back_pressed() -> Bool {
  is_pressed(:backspace) or is_pressed(:char('u')) or ui.is_pressed(:char('h'), mods: :ctrl)
}

fn is_pause_pressed() -> Bool {
  is_pressed(:char('p')) or is_pressed(:char('?')) or is_pressed(:escape)
}

// What the screen shows, and what each key does.
import extra/term_ui as ui
import extra/tui { Key }
import ./app { App }
import ./day { Day }
import ./grid { Direction }
import ./scene

table keys_for(turn: Direction) -> [Key; 3] {
  :up    => [:up, :char('w'), :char('k')]
  :down  => [:down, :char('s'), :char('j')]
  :left  => [:left, :char('a'), :char('h')]
  :right => [:right, :char('d'), :char('l')]
}

// This runs again after every key or timer, so it changes the state only inside a handler.
pub fn show(edit app: App) {
  ui.label(status(app.day))
  ui.canvas(height: :fixed(grid.rows), (edit frame) => frame.put_frame(0, 0, scene.paint(app.day)))
  ui.label("arrows run   Space scent   q quit")

  for turn in Direction.all {
    for key in keys_for(turn) {
      if ui.is_pressed(key) { app.day.steer(turn) }
    }
  }

  if ui.is_pressed(:char(' ')) { app.day.toggle_scent() }
  if ui.every("tick", day.tick_length) { app.day.tick() }
  if ui.is_pressed(:char('q')) { ui.quit() }
}

fn status(today: Day) -> Text {
  ants = today.colony.census()
  "Ants: {ants.in_thorns} in thorns, {ants.on_branches} on branches, {ants.on_giraffe} on giraffe"
}

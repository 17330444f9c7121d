// What the screen shows, and what each key does.
import extra/term_ui as ui
import ./app { App }
import ./grid
import ./scene

// This runs again after every key or timer, so it changes the state only inside a handler.
pub fn show(edit app: App) {
  ui.label("Ants Against the Giraffe")
  ui.canvas(height: :fixed(grid.rows), (edit frame) => frame.put_frame(0, 0, scene.paint(app.tree)))
  if ui.is_pressed(:char('q'), help: "quit") { ui.quit() }
  ui.key_help()
}

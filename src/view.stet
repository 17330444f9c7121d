// What the screen shows: the scene, the lines above and below it, and any card in front.
import extra/term_ui as ui
import extra/tui { Frame }
import ./app { App }
import ./card_art { boxed }
import ./cards
import ./controls
import ./grid
import ./scene
import ./status

// The scene has a row above it and two below.
const screen_rows = grid.rows + 3

// This runs again after every key or timer.
pub fn show(edit app: App) {
  ui.with_size((columns, rows) => {
    is_too_small = columns < grid.columns or rows < screen_rows
    controls.respond(edit app, is_too_small)
    if is_too_small {
      ui.text(
        "The game is waiting for a terminal of {grid.columns} by {screen_rows}. This one is {columns} by {rows}. Press q to quit."
      )
    } else {
      ui.canvas((edit frame) => put_centered(edit frame, screen(app)))
    }
  })
}

fn put_centered(edit frame: Frame, inner: Frame) {
  frame.put_frame(
    max(frame.columns - inner.columns, 0) / 2,
    max(frame.rows - inner.rows, 0) / 2,
    inner,
  )
}

fn screen(app: App) -> Frame {
  is_flowering = app.stage is :dusk and app.season.outcome() is :flowers
  var frame = Frame.new((grid.columns, screen_rows))
  status.put_top_line(edit frame, app.season)
  frame.put_frame(0, 1, scene.paint(app.season.today, is_flowering))
  match app.stage {
    _ if app.is_asking_to_quit => put_centered(edit frame, boxed(cards.quitting()))
    :playing => status.put_bottom_lines(edit frame, app.season.today)
    :welcome => put_centered(edit frame, boxed(cards.welcome()))
    :briefing => put_centered(edit frame, boxed(cards.briefing()))
    :paused => put_centered(edit frame, boxed(cards.paused(app.season.climate)))
    :dusk => {
      // This card sits low, so that the crown can be seen.
      card = boxed(cards.dusk(app.season))
      frame.put_frame((grid.columns - card.columns) / 2, screen_rows - card.rows, card)
    }
  }

  frame
}

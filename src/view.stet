// What the screen shows.
import extra/term_ui as ui
import extra/tui { Frame, Style }
import ./app { App }
import ./cards { Card }
import ./commentary
import ./controls
import ./day { Day }
import ./grid
import ./scene
import ./season { Season }

// The scene has a row above it and two below.
const screen_rows = grid.rows + 3

// This runs again after every key or timer.
pub fn show(edit app: App) {
  ui.with_size((columns, rows) => {
    is_too_small = columns < grid.columns or rows < screen_rows
    controls.respond(edit app, is_too_small)
    if is_too_small {
      ui.text(
        "The game is waiting for a terminal of {grid.columns} by {screen_rows}. This one is {columns} by {rows}. Press q to quit."
      )
    } else {
      ui.canvas((edit frame) => put_centered(edit frame, screen(app)))
    }
  })
}

fn put_centered(edit frame: Frame, inner: Frame) {
  frame.put_frame(
    max(frame.columns - inner.columns, 0) / 2,
    max(frame.rows - inner.rows, 0) / 2,
    inner,
  )
}

fn screen(app: App) -> Frame {
  is_flowering = app.stage is :dusk and app.season.outcome() is :flowers
  var frame = Frame.new((grid.columns, screen_rows))
  put_status(edit frame, app.season)
  frame.put_frame(0, 1, scene.paint(app.season.today, is_flowering))
  match app.stage {
    _ if app.is_asking_to_quit => put_centered(edit frame, boxed(cards.quitting()))
    :playing => put_advice(edit frame, app.season.today)
    :welcome => put_centered(edit frame, boxed(cards.welcome()))
    :briefing => put_centered(edit frame, boxed(cards.briefing()))
    :paused => put_centered(edit frame, boxed(cards.paused(app.season.climate)))
    :dusk => {
      // This card sits low, so that the crown can be seen.
      card = boxed(cards.dusk(app.season))
      frame.put_frame((grid.columns - card.columns) / 2, screen_rows - card.rows, card)
    }
  }

  frame
}

fn put_status(edit frame: Frame, current: Season) {
  today = current.today
  seconds_left = (day.tick_length * (day.length - today.ticks)).ms().ceil_div(1000)
  frame.put(1, 0, "Day {current.day_number()}/{season.length} {seconds_left}s", Style {
    bold: true,
  })

  frame.put(14, 0, "Leaves {today.crown.leaves()}/{today.crown.at_dawn}", Style {
    color: :green,
    bold: true,
  })

  ants = today.colony.census()
  animals = if today.herd.is_pair() { "giraffes" } else { "giraffe" }
  census = "Ants: {ants.in_thorns} in thorns, {ants.on_branches} on branches, {ants.on_giraffe} on {animals}"
  frame.put(grid.columns - 1 - census.size, 0, census, Style {})
}

fn put_advice(edit frame: Frame, today: Day) {
  frame.put(1, screen_rows - 2, commentary.describe(today), Style {
    color: :yellow,
    reverse: commentary.is_triumph(today),
  })

  row = screen_rows - 1
  if today.scout.is_laying {
    frame.put(1, row, " SCENT ON ", Style { color: :magenta, reverse: true, bold: true })
  } else {
    frame.put(1, row, "scent off", Style { color: :cyan })
  }

  frame.put(13, row, "Space scent  arrows run  p help  q quit", Style { dim: true })

  // A pair's numbers don't fit here, so the scene has them.
  if not today.herd.is_pair() {
    needs = commentary.ants_needed(today.herd.leader.visitor)
    frame.put(grid.columns - 1 - needs.size, row, needs, Style {})
  }
}

fn boxed(card: Card) -> Frame {
  lines = [""] + card.lines + ["", "Press Enter to {card.prompt}."]
  width = lines.map(line => line.char_count()).max() else panic("a card always has a prompt")
  border = Style { color: :yellow }
  var frame = Frame.new((width + 6, lines.size + 2))
  frame.put(0, 0, "╭{"─".repeat(width + 4)}╮", border)
  frame.put(2, 0, " {card.title} ", Style { ..border, bold: true })
  for index, line in lines {
    frame.put(0, index + 1, "│{" ".repeat(width + 4)}│", border)
    frame.put(3, index + 1, line, Style { bold: index == lines.size - 1 })
  }

  frame.put(0, lines.size + 1, "╰{"─".repeat(width + 4)}╯", border)
  frame
}

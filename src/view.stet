// What the screen shows, and what each key does.
import extra/term_ui as ui
import extra/tui { Frame, Key, Style }
import ./app { App }
import ./cards { Card }
import ./day
import ./grid { Direction }
import ./scene
import ./season { Season }

// The scene has a row above it and two below.
const screen_rows = grid.rows + 3

table keys_for(turn: Direction) -> [Key; 3] {
  :up    => [:up, :char('w'), :char('k')]
  :down  => [:down, :char('s'), :char('j')]
  :left  => [:left, :char('a'), :char('h')]
  :right => [:right, :char('d'), :char('l')]
}

// This runs again after every key or timer, so it changes the state only inside a handler.
pub fn show(edit app: App) {
  ui.with_size((columns, rows) => {
    if columns < grid.columns or rows < screen_rows {
      ui.text(
        "The game is waiting for a terminal of {grid.columns} by {screen_rows}. This one is {columns} by {rows}. Press q to quit."
      )
    } else {
      ui.canvas((edit frame) => put_centered(edit frame, screen(app)))
      if app.stage is :playing { play(edit app) } else if ui.is_pressed(:enter) { app.carry_on() }
    }
  })

  if ui.is_pressed(:char('q')) { ui.quit() }
}

fn play(edit app: App) {
  for turn in Direction.all {
    for key in keys_for(turn) {
      if ui.is_pressed(key) { app.season.today.steer(turn) }
    }
  }

  if ui.is_pressed(:char(' ')) { app.season.today.toggle_scent() }
  if ui.is_pressed(:char('p')) or ui.is_pressed(:char('?')) or ui.is_pressed(:escape) {
    app.stage = :paused
  }

  if ui.every("tick", day.tick_length) { app.tick() }
}

fn put_centered(edit frame: Frame, inner: Frame) {
  frame.put_frame(
    max(frame.columns - inner.columns, 0) / 2,
    max(frame.rows - inner.rows, 0) / 2,
    inner,
  )
}

fn screen(app: App) -> Frame {
  var frame = Frame.new((grid.columns, screen_rows))
  put_status(edit frame, app.season)
  frame.put_frame(0, 1, scene.paint(app.season.today))
  frame.put(1, screen_rows - 1, "arrows run   Space scent   p pause and help   q quit", Style {
    dim: true,
  })

  match app.stage {
    :playing => {}
    :welcome => put_centered(edit frame, boxed(cards.welcome()))
    :paused => put_centered(edit frame, boxed(cards.paused()))
    :dusk => put_centered(edit frame, boxed(cards.dusk(app.season)))
  }

  frame
}

fn put_status(edit frame: Frame, current: Season) {
  today = current.today
  seconds_left = (day.tick_length * (day.length - today.ticks)).ms().ceil_div(1000)
  frame.put(1, 0, "Day {current.day_number()}/{season.length} {seconds_left}s", Style {
    bold: true,
  })

  frame.put(14, 0, "Leaves {today.crown.leaves()}/{today.crown.at_dawn}", Style {
    color: :green,
    bold: true,
  })

  ants = today.colony.census()
  census =
    "Ants: {ants.in_thorns} in thorns, {ants.on_branches} on branches, {ants.on_giraffe} on giraffe"
  frame.put(grid.columns - 1 - census.size, 0, census, Style {})
}

fn boxed(card: Card) -> Frame {
  lines = [""] + card.lines + ["", "Press Enter to {card.prompt}."]
  width = lines.map(line => line.char_count()).max() else panic("a card always has a prompt")
  border = Style { color: :yellow }
  var frame = Frame.new((width + 6, lines.size + 2))
  frame.put(0, 0, "╭{"─".repeat(width + 4)}╮", border)
  frame.put(2, 0, " {card.title} ", Style { ..border, bold: true })
  for index, line in lines {
    frame.put(0, index + 1, "│{" ".repeat(width + 4)}│", border)
    frame.put(3, index + 1, line, Style { bold: index == lines.size - 1 })
  }

  frame.put(0, lines.size + 1, "╰{"─".repeat(width + 4)}╯", border)
  frame
}

// The line of counts above the scene, and the two lines of advice and keys below it.
import extra/tui { Frame, Style }
import ./commentary
import ./day { Day }
import ./grid
import ./season { Season }

pub fn put_top_line(edit frame: Frame, current: Season) {
  today = current.today
  seconds_left = (day.tick_length * (day.length - today.ticks)).ms().ceil_div(1000)
  frame.put(1, 0, "Day {current.day_number()}/{season.length} {seconds_left}s", Style {
    bold: true,
  })

  frame.put(14, 0, "Leaves {today.crown.leaves()}/{today.crown.at_dawn}", Style {
    color: :green,
    bold: true,
  })

  ants = today.colony.census()
  animals = if today.herd.is_pair() { "giraffes" } else { "giraffe" }
  census = "Ants: {ants.in_thorns} in thorns, {ants.on_branches} on branches, {ants.on_giraffe} on {animals}"
  frame.put(grid.columns - 1 - census.size, 0, census, Style {})
}

pub fn put_bottom_lines(edit frame: Frame, today: Day) {
  frame.put(1, frame.rows - 2, commentary.describe(today), Style {
    color: :yellow,
    reverse: commentary.is_triumph(today),
  })

  row = frame.rows - 1
  if today.scout.is_laying {
    frame.put(1, row, " SCENT ON ", Style { color: :magenta, reverse: true, bold: true })
  } else {
    frame.put(1, row, "scent off", Style { color: :cyan })
  }

  frame.put(13, row, "Space scent  arrows run  p help  q quit", Style { dim: true })

  // A pair's numbers don't fit here, so the scene has them.
  if not today.herd.is_pair() {
    needs = commentary.ants_needed(today.herd.leader.visitor)
    frame.put(grid.columns - 1 - needs.size, row, needs, Style {})
  }
}

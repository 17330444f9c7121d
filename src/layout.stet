// Finds room in the scene for the counts of ants, so that none hides what a player has to see.
import ./grid { Cell }

// The cells that a count has to stay out of.
pub type Layout { taken: Set<Cell> = Set() }

pub fn Layout.new() -> Layout { Layout {} }

// Keeps counts out of this many cells, going rightward.
pub fn Layout.reserve(edit self, start: Cell, width: Int = 1) {
  for offset in 0..width { @taken.add(start.shifted(offset, 0)) }
}

// The cell at each end is kept too, or two numbers side by side would read as one.
pub fn Layout.reserve_label(edit self, start: Cell, width: Int) {
  @reserve(start.step(:left), width + 2)
}

// Finds and reserves a place that touches a cell, or returns none if it's hemmed in.
pub fn Layout.place_label(edit self, beside: Cell, width: Int) -> Cell? {
  sides = [(1, 0), (-width, 0), (0, -1), (1 - width, -1), (0, 1), (1 - width, 1)]
  corners = [(1, -1), (-width, -1), (1, 1), (-width, 1)]
  places = (sides[..] + corners).map(((across, downward)) => beside.shifted(across, downward))
  @place_among(places, width)
}

// Reserves the first of these places that's free, or returns none.
pub fn Layout.place_among(edit self, places: [Cell], width: Int) -> Cell? {
  start = try places.first_where(place => @is_free(place, width))
  @reserve_label(start, width)
  start
}

fn Layout.is_free(self, start: Cell, width: Int) -> Bool {
  for offset in 0..width {
    cell = start.shifted(offset, 0)
    if not cell.is_in_scene() or @taken.has(cell) { return false }
  }

  true
}

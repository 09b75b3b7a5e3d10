// Works out where the text may be divided for each entry, from what's known of it so far.
part of boundaries

// Where an entry may begin. That's one point if it's settled, and otherwise anywhere from
// `earliest` until just before `latest`, or for an end, from just after `earliest` until `latest`.
pub data Window { earliest: Position, latest: Position }

fn Window.at(all: Collection, entry: Entry, at: Position) -> Window {
  point = if entry.kind is :end { positions.after(all, at) } else { at }
  Window { earliest: point, latest: point }
}

fn Window.over(range: RowRange) -> Window {
  Window { earliest: Position { row: range.first }, latest: Position { row: range.end } }
}

// The list alone puts an entry at its decision, even one that waits, or else in its range.
fn Window.as_listed(all: Collection, entry: Entry) -> Window {
  if entry.decided is some(at) { Window.at(all, entry, at) } else { Window.over(entry.range) }
}

// A sure match narrows that to a point.
fn Window.as_searched(all: Collection, boundary: Boundary) -> Window {
  entry = boundary.entry
  if boundary.status is :found(at) {
    Window.at(all, entry, at)
  } else {
    Window.as_listed(all, entry)
  }
}

// Text on leaves in a guessed order may really lie on the other side of a decision that's on one of
// them, or of a range that ends there.
pub fn Boundary.window(self, all: Collection) -> Window {
  claim match @status {
    :decided(at) | :found(at) => result.earliest == result.latest == cut_for(all, @entry, at)
    // All the leaves with that number are in doubt, and nothing else is.
    :undecided(:decision_waits(at)) => at.row < all.rows.size and every index, row in all.rows {
      (result.earliest <= Position { row: index } < result.latest)
        == (row.place.leaf.numbered() == all.rows[at.row].place.leaf.numbered())
    }
    :undecided(_) => result.earliest <= Position { row: @entry.range.first }
      and Position { row: @entry.range.end } <= result.latest
  }

  match @status {
    :decided(at) | :found(at) => Window.at(all, @entry, at)
    :undecided(:decision_waits(at)) =>
      Window.over(all.rows_numbered_as(all.rows[at.row].place.leaf))
    :undecided(_) => Window.over(all.in_any_order(@entry.range, @entry.first_leaf))
  }
}

// Returns how early each entry can begin, given that it can't begin before those listed above it.
pub fn earliest_starts(windows: [Window]) -> List<Position> {
  claim result.size == windows.size
  claim every index, floor in result { is_floor(windows, index, floor) }

  var floors = windows.map(window => window.earliest)
  for index in 1..floors.size {
    invariant every done in 0..min(index, floors.size) { is_floor(windows, done, floors[done]) }
    invariant every rest in index..floors.size { floors[rest] == windows[rest].earliest }

    if floors[index] < floors[index - 1] { floors[index] = floors[index - 1] }
  }

  floors
}

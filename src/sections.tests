fn window(earliest: Size, latest: Size) -> Window {
  Window { earliest: Position { row: earliest }, latest: Position { row: latest } }
}

fn outline(windows: [Window]) -> List<(Int, Int, Int)> {
  divide(windows)
    .map(section => (Int(section.start.row), Int(section.begun), Int(section.maybe_begun)))
}

test "settled boundaries give each entry one section" {
  expect outline([]) == [(0, 0, 0)]
  expect outline([window(2, 2), window(2, 2), window(5, 5)])
    == [(0, 0, 0), (2, 1, 1), (2, 2, 2), (5, 3, 3)]
}

test "an undecided range stops at its settled neighbors" {
  expect outline([window(3, 3), window(0, 9), window(6, 6)])
    == [(0, 0, 0), (3, 1, 1), (3, 1, 2), (6, 2, 2), (6, 3, 3)]
}

type Point = Int where 0 <= it <= 4

// Lists every way of starting the entries in order, each within its window.
fn rulings(windows: [Window]) -> List<List<Int>> {
  last = windows.last() else return [[]]
  var found = List<List<Int>>()
  for earlier in rulings(windows[..windows.size - 1]) {
    for start in last.earliest.row..=last.latest.row {
      if earlier.all(other => other <= start) { found.push(earlier + [start]) }
    }
  }

  found
}

test "a section's candidates are just the owners that some ruling would give it" (
  ends: List<(Point, Point)>,
) {
  windows = ends.first_items(4).map(((a, b)) => window(min(a, b), max(a, b)))
  possible = rulings(windows)
  if possible.is_empty() { return }  // Such a list is refused before it's divided.

  sections = divide(windows)
  for row in 0..=4 {
    owners = possible.map(starts => Size.of(starts.count(start => start <= row) - 1))
    expect Set.of(sections[holding(sections, Position { row })].candidates()) == Set.of(owners)
  }
}

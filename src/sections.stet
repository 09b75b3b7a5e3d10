// Works out whose each stretch of the text is. A stretch has one owner only where every way of
// settling the undecided boundaries would give it the same one.
import ./boundaries { Window, earliest_starts }
import ./positions { Position }

// A stretch that runs until the next one starts. The first `begun` entries of the contents list
// have surely begun by here, and the first `maybe_begun` may have.
pub data Section { start: Position, begun: Size, maybe_begun: Size } where begun <= maybe_begun

pub fn Section.is_undecided(self) -> Bool { @begun < @maybe_begun }

// Returns the entries that it may belong to, where none stands for what precedes the first work.
pub fn Section.candidates(self) -> List<Size?> {
  List.filled_by(@maybe_begun - @begun + 1, index => Size.of(@begun + index - 1))
}

// The first section starts the collection. Each settled entry has a section, even if it's empty.
pub fn divide(windows: [Window]) -> List<Section> {
  (floors, ceilings) = (earliest_starts(windows), latest_starts(windows))
  var sections = List<Section>()
  var current = Section { start: Position { row: 0 }, begun: 0, maybe_begun: 0 }
  while current.begun < windows.size {
    Section { begun, maybe_begun, .. } = current
    opens_next =
      maybe_begun < windows.size and (maybe_begun == begun or floors[maybe_begun] < ceilings[begun])
    next = if opens_next {
      Section { start: floors[maybe_begun], begun, maybe_begun: maybe_begun + 1 }
    } else {
      Section { start: ceilings[begun], begun: begun + 1, maybe_begun }
    }

    if not (current.is_undecided() and current.start == next.start) { sections.push(current) }
    current = next
  }

  sections + [current]
}

// Returns how late each entry can begin, given that it can't begin after those listed below it.
fn latest_starts(windows: [Window]) -> List<Position> {
  var ceilings = windows.map(window => window.latest)
  for index in reverse 1..ceilings.size {
    if ceilings[index] < ceilings[index - 1] { ceilings[index - 1] = ceilings[index] }
  }

  ceilings
}

// Returns the index of the section that holds the text just after a position.
pub fn holding(sections: [Section], position: Position) -> Size {
  sections.partition_point(section => section.start <= position) - 1
}

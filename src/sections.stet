// Works out whose each stretch of the text is. A stretch has one owner only where every way of
// settling the undecided boundaries would give it the same one.
import ./boundaries { Window, earliest_starts }
import ./positions { Position }

// A stretch that runs until the next one starts. The first `begun` entries of the contents list
// have surely begun by here, and the first `maybe_begun` may have.
pub data Section { start: Position, begun: Size, maybe_begun: Size } where begun <= maybe_begun

pub fn Section.is_undecided(self) -> Bool { @begun < @maybe_begun }

// Returns the entries that it may belong to, where none stands for what precedes the first work.
pub fn Section.candidates(self) -> List<Size?> {
  List.filled_by(@maybe_begun - @begun + 1, index => Size.of(@begun + index - 1))
}

// One way in which the undecided boundaries could be settled, with a start for each entry.
spec fn is_ruling(windows: [Window], starts: [Position]) -> Bool {
  starts.size == windows.size
    and (every i, start in starts { windows[i].earliest <= start <= windows[i].latest })
    and every later in 0..starts.size {
      every earlier in 0..later { starts[earlier] <= starts[later] }
    }
}

// All of a section, up to its `end`, belongs to its candidates if the entries have these starts.
spec fn is_right_for(starts: [Position], section: Section, end: Position?) -> Bool {
  every i, start in starts {
    (i >= section.begun or start <= section.start)
      and (i < section.maybe_begun or (end is some(at) and at <= start))
  }
}

// The first section starts the collection. Each settled entry has a section, even if it's empty.
pub fn divide(windows: [Window]) -> List<Section> {
  claim result.size > 0 and result[0].start == Position { row: 0 }

  // However the boundaries are settled, no text turns out to have an owner that wasn't named.
  claim every starts: List<Position> {
    if is_ruling(windows, starts) {
      every i, section in result { is_right_for(starts, section, result.get(i + 1)?.start) }
    }
  }

  (floors, ceilings) = (earliest_starts(windows), latest_starts(windows))

  // Every ruling begins each entry between its floor and its ceiling.
  prove every starts: List<Position> {
    if is_ruling(windows, starts) {
      every i, start in starts { floors[i] <= start <= ceilings[i] }
    }
  }

  var sections = List<Section>()
  var current = Section { start: Position { row: 0 }, begun: 0, maybe_begun: 0 }
  while current.begun < windows.size {
    // The entries that have surely begun had to do so before the next one could.
    invariant if current.begun > 0 and current.maybe_begun < windows.size {
      ceilings[current.begun - 1] <= floors[current.maybe_begun]
    }

    invariant every starts: List<Position> {
      if is_ruling(windows, starts) {
        (every i, section in sections {
          is_right_for(starts, section, (sections.get(i + 1) else current).start)
        }) and every i in 0..current.begun { starts[i] <= current.start }
      }
    }

    Section { begun, maybe_begun, .. } = current
    opens_next =
      maybe_begun < windows.size and (maybe_begun == begun or floors[maybe_begun] < ceilings[begun])
    next = if opens_next {
      Section { start: floors[maybe_begun], begun, maybe_begun: maybe_begun + 1 }
    } else {
      Section { start: ceilings[begun], begun: begun + 1, maybe_begun }
    }

    if not (current.is_undecided() and current.start == next.start) { sections.push(current) }
    current = next
  }

  sections + [current]
}

// Returns how late each entry can begin, given that it can't begin after those listed below it.
fn latest_starts(windows: [Window]) -> List<Position> {
  claim result.size == windows.size
  claim every index, ceiling in result { is_ceiling(windows, index, ceiling) }

  var ceilings = windows.map(window => window.latest)
  for index in reverse 1..ceilings.size {
    invariant every done in max(index - 1, 0)..ceilings.size {
      is_ceiling(windows, done, ceilings[done])
    }

    invariant every rest in 0..index - 1 { ceilings[rest] == windows[rest].latest }

    if ceilings[index] < ceilings[index - 1] { ceilings[index - 1] = ceilings[index] }
  }

  ceilings
}

spec fn is_ceiling(windows: [Window], index: Int, ceiling: Position) -> Bool {
  0 <= index < windows.size
    and (every below in index..windows.size { ceiling <= windows[below].latest })
    and any below in index..windows.size { windows[below].latest == ceiling }
}

// Returns the index of the section that holds the text just after a position.
pub fn holding(sections: [Section], position: Position) -> Size {
  sections.partition_point(section => section.start <= position) - 1
}

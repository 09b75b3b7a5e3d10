// The collection as it's remodeled, before it's written out.
import ./boundaries { Boundary }
import ./collection { Collection }
import ./contents { Entry }
import ./margins { Margins }
import ./passages { Passage }
import ./places { LeafId }
import ./positions
import ./sections { Section }
import ./title_pages { Role, role_of }

pub data Edition {
  all: Collection,
  boundaries: List<Boundary>,
  sections: List<Section>,
  passages: List<List<Passage>>,  // Those of each section.
  margins: Margins,
}

pub fn Edition.new(take all: Collection, entries: [Entry]) -> Edition {
  located = boundaries.locate(all, entries)
  divided = sections.divide(located.map(boundary => boundary.window(all)))
  parts = passages.cut(all.rows, divided[1..].map(section => section.start))
  notes = margins.attach(all, divided)
  Edition { all, boundaries: located, sections: divided, passages: parts, margins: notes }
}

// Returns the work that a section belongs to however its boundaries are decided, if there is one.
pub fn Edition.sure_work(self, section: Section) -> Str? {
  // No work gets text that may lie after an end, or in another work.
  claim if result is some(work) {
    section.begun > 0 and every index in section.begun - 1..section.maybe_begun {
      @boundaries[index].entry.work == work and @boundaries[index].entry.kind is not :end
    }
  }

  // Any other text goes to its work.
  claim if result is none and section.begun > 0 {
    any index in section.begun - 1..section.maybe_begun {
      @boundaries[index].entry.kind is :end
        or @boundaries[index].entry.work != @boundaries[section.begun - 1].entry.work
    }
  }

  if section.begun == 0 { return none }
  possible = @boundaries[section.begun - 1..section.maybe_begun]
  work = try possible[0].entry.owner()
  if possible.all(boundary => boundary.entry.owner() == work) { work } else { none }
}

// Some of a section's passages, which are written together, in `work` or else among the unassigned.
pub data Stretch { section: Size, role: Role, work: Str?, passages: [Passage] }

// The leaf's volume says yes, and the leaf is its first, or has the same heading as that.
spec fn may_bear_title(all: Collection, leaf: LeafId) -> Bool {
  first = LeafId { volume: leaf.volume, number: 1 }
  all.shelf.get(leaf.volume)?.has_title_page == true
    and leaf.number == 1
    and (leaf == first or any twin in all.twins { twin.id == leaf and twin.first_id == first })
}

// Divides a section where a title page, or a side that may be one, begins or ends.
pub fn Edition.stretches(self, section: Size) -> List<Stretch> {
  // No passage is lost, repeated or moved, and only a title page's are taken from their work.
  claim result.flat_map(stretch => stretch.passages) == @passages[section]
  claim every stretch in result {
    stretch.section == section and every passage in stretch.passages {
      stretch.role == role_of(@all, passage.place)
        and stretch.work
          == if stretch.role is :ordinary { @sure_work(@sections[section]) } else { none }
    }
  }

  // Whatever the rule for roles says, no work gets a line that is a title page's, or may be.
  claim every stretch in result {
    every passage in stretch.passages {
      if stretch.work is not none and passage.place.part is :line(:a, _) {
        not may_bear_title(@all, passage.place.leaf)
      }
    }
  }

  owner = @sure_work(@sections[section])
  runs = @passages[section].chunks_by(passage => role_of(@all, passage.place))
  stretches = runs.map(run => {
    role = role_of(@all, run[0].place)
    Stretch { section, role, work: if role is :ordinary { owner } else { none }, passages: run }
  })

  proof flat_map_same(stretches, stretch => stretch.passages, runs, run => run)
  stretches
}

// Whether a stretch belongs to no work, however its boundaries are decided. One that's in doubt may
// always be a work's, since no end follows another or comes first.
pub fn Edition.is_outside(self, stretch: Stretch) -> Bool {
  if stretch.role is :title_page(_) { return true }
  section = @sections[stretch.section]
  not section.is_undecided()
    and (section.begun == 0 or @boundaries[section.begun - 1].entry.kind is :end)
}

// Cites the first and last of some passages.
pub fn Edition.extent(self, part: [Passage]) -> Text {
  first = positions.cite(@all, part[0].start)
  last = part[part.size - 1].place
  if last == part[0].place { first } else { "{first} to {@all.cite(last)}" }
}

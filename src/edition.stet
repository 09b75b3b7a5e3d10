// The collection as it's remodeled, before it's written out.
import ./boundaries { Boundary }
import ./collection { Collection }
import ./contents { Entry }
import ./margins { Margins }
import ./passages { Passage }
import ./places { LeafId }
import ./positions
import ./sections { Section }
import ./title_pages { Role, role_of }

pub data Edition {
  all: Collection,
  boundaries: List<Boundary>,
  sections: List<Section>,
  passages: List<List<Passage>>,  // Those of each section.
  margins: Margins,
}

pub fn Edition.new(take all: Collection, entries: [Entry]) -> Edition {
  located = boundaries.locate(all, entries)
  divided = sections.divide(located.map(boundary => boundary.window(all)))
  parts = passages.cut(all.rows, divided[1..].map(section => section.start))
  notes = margins.attach(all, divided)
  Edition { all, boundaries: located, sections: divided, passages: parts, margins: notes }
}

// Returns the work that a section belongs to however its boundaries are decided, if there is one.
pub fn Edition.sure_work(self, section: Section) -> Str? {
  // No work gets text that may lie after an end, or in another work.
  claim if result is some(work) {
    section.begun > 0 and every index in section.begun - 1..section.maybe_begun {
      @boundaries[index].entry.work == work and @boundaries[index].entry.kind is not :end
    }
  }

  // Any other text goes to its work.
  claim if result is none and section.begun > 0 {
    any index in section.begun - 1..section.maybe_begun {
      @boundaries[index].entry.kind is :end
        or @boundaries[index].entry.work != @boundaries[section.begun - 1].entry.work
    }
  }

  if section.begun == 0 { return none }
  possible = @boundaries[section.begun - 1..section.maybe_begun]
  work = try possible[0].entry.owner()
  if possible.all(boundary => boundary.entry.owner() == work) { work } else { none }
}

// Some of a section's passages, which are written together, in `work` or else among the unassigned.
pub data Stretch { section: Size, role: Role, work: Str?, passages: [Passage] }

// The leaf's volume says yes, and the leaf is its first, or has the same heading as that.
spec fn may_bear_title(all: Collection, leaf: LeafId) -> Bool {
  first = LeafId { volume: leaf.volume, number: 1 }
  all.shelf.get(leaf.volume)?.has_title_page == true
    and leaf.number == 1
    and (leaf == first or any twin in all.twins { twin.id == leaf and twin.first_id == first })
}

// Divides a section where a title page, or a side that may be one, begins or ends.
pub fn Edition.stretches(self, section: Size) -> List<Stretch> {
  // No passage is lost, repeated or moved, and only a title page's are taken from their work.
  claim result.flat_map(stretch => stretch.passages) == @passages[section]
  claim every stretch in result {
    stretch.section == section and every passage in stretch.passages {
      stretch.role == role_of(@all, passage.place)
        and stretch.work
          == if stretch.role is :ordinary { @sure_work(@sections[section]) } else { none }
    }
  }

  // Whatever the rule for roles says, no work gets a line that is a title page's, or may be.
  claim every stretch in result {
    every passage in stretch.passages {
      if stretch.work is not none and passage.place.part is :line(:a, _) {
        not may_bear_title(@all, passage.place.leaf)
      }
    }
  }

  owner = @sure_work(@sections[section])
  runs = @passages[section].chunks_by(passage => role_of(@all, passage.place))
  stretches = runs.map(run => {
    role = role_of(@all, run[0].place)
    Stretch { section, role, work: if role is :ordinary { owner } else { none }, passages: run }
  })

  proof flat_map_same(stretches, stretch => stretch.passages, runs, run => run)
  stretches
}

// Text that no work is given, and that's written under one heading. That's a single stretch, or all
// those of a title page that boundaries divide. It begins in `section`.
pub data Aside { section: Size, role: Role, stretches: List<Stretch> }

// Returns all the text that no work is given, in reading order, with each title page whole again.
pub fn Edition.asides(self) -> List<Aside> {
  var found = List<Aside>()
  for section in 0..@sections.size {
    for stretch in @stretches(section) {
      if stretch.work is not none { continue }
      if stretch.role is :title_page(_) and found.last()?.role == stretch.role {
        found[found.size - 1].stretches.push(stretch.without_repeated_gap(@all))
      } else {
        found.push(Aside { section, role: stretch.role, stretches: [stretch] })
      }
    }
  }

  found
}

// A boundary that's inside a gap has that gap again on its far side.
fn Stretch.without_repeated_gap(self, all: Collection) -> Stretch {
  is_repeat = positions.is_inside_gap(all, @passages[0].start)
  Stretch { ..self, passages: if is_repeat { @passages[1..] } else { @passages } }
}

// Where some text lies that's outside the works. `end` is the index of an entry.
pub type Outside = on_title_page(volume: Size) | before_first_work | after(end: Size)

// Returns none unless the text belongs to no work, however its boundaries are decided. Text that's
// in doubt may always be a work's, since no end follows another or comes first.
pub fn Edition.outside(self, aside: Aside) -> Outside? {
  if aside.role is :title_page(volume) { return :on_title_page(volume) }
  section = @sections[aside.section]
  if section.is_undecided() { return none }
  last = Size.of(section.begun - 1) else return :before_first_work
  if @boundaries[last].entry.kind is :end { :after(last) } else { none }
}

// Cites the first and last of some passages.
pub fn Edition.extent(self, part: [Passage]) -> Text {
  first = positions.cite(@all, part[0].start)
  last = part[part.size - 1].place
  if last == part[0].place { first } else { "{first} to {@all.cite(last)}" }
}

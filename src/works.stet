// Writes out the works. Each line of transcribed text follows a reference in brackets and a space,
// and no other line starts with a bracket, so the text never needs escaping.
import ./collection { Collection, Note }
import ./edition { Aside, Edition, Stretch }
import ./margins { Anchor }
import ./places { Place }
import ./positions
import ./sections { Section }
import ./title_pages

pub const unassigned_file = "unassigned.txt"

// `works` has the text of each work by its name, and `unassigned` has all the rest.
pub data Texts { works: Map<Text, Text>, unassigned: Text }

pub fn write(edition: Edition) -> Texts {
  var texts = Texts { works: Map(), unassigned: "# Text that isn't in any work\n" }
  for boundary in edition.boundaries {
    entry = boundary.entry
    if entry.kind is :work {
      texts.works[entry.work] = heading("#", entry.work, entry.title)
    }
  }

  for index in 0..edition.sections.size { texts.add_section(edition, index) }
  for aside in edition.asides() {
    texts.unassigned += unassigned_heading(edition, aside)
    for stretch in aside.stretches { texts.unassigned += lines(edition, stretch) }
  }

  texts
}

// Gives the works what they have of a section: its heading, its text, or pointers to that.
fn Texts.add_section(edit self, edition: Edition, index: Size) {
  section = edition.sections[index]
  (owner, stretches) = (edition.sure_work(section), edition.stretches(index))
  has_text = stretches.any(stretch => stretch.role is :ordinary)
  if owner is some(work) {
    @add_to_work(work, section_heading(edition, section, has_text))
  }

  for stretch in stretches {
    if stretch.work is some(work) {
      @add_to_work(work, lines(edition, stretch))
    } else if stretch.role is not :title_page(_) {
      @add_pointers(edition, stretch)

      // The work's text goes on after this pointer, which mustn't look like its heading.
      if owner is some(work) { @add_to_work(work, "\n") }
    }
  }
}

fn Texts.add_to_work(edit self, work: Str, more: Str) {
  edit text = @works.get(work) else panic("every chapter follows its work's row")
  text += more
}

// Tells the reader of each work that may own a stretch where to find it.
fn Texts.add_pointers(edit self, edition: Edition, stretch: Stretch) {
  var works = edition.sections[stretch.section].candidates()
    .filter_map(candidate => { edition.boundaries[try candidate].entry.owner() })

  works.dedup()
  extent = edition.extent(stretch.passages)
  for work in works {
    @add_to_work(
      work,
      "\n? Undecided: part of this work may be in {unassigned_file}, at {extent}\n",
    )
  }
}

fn heading(level: Str, name: Str, title: Str) -> Text {
  if title.is_empty() { "{level} {name}\n" } else { "{level} {name} {title}\n" }
}

fn unassigned_heading(edition: Edition, aside: Aside) -> Text {
  (all, section) = (edition.all, edition.sections[aside.section])
  match aside.role {
    :ordinary => section_heading(edition, section, has_text: true)
    :title_page(volume) => "\n? What follows is {title_pages.name(all, volume)}\n"
    :maybe_title_page(leaf) =>
      "\n? Undecided: what follows is {title_pages.name(all, leaf.volume)} "
        + "if {all.cite(Place { leaf })} is its first leaf, and otherwise {ownership(edition, section)}\n"
  }
}

// `has_text` is false if the section is empty, or has nothing but a title page.
fn section_heading(edition: Edition, section: Section, has_text: Bool) -> Text {
  if section.is_undecided() {
    return if has_text {
      "\n? Undecided: what follows {ownership(edition, section)}\n"
    } else {
      ""
    }
  }

  if section.begun == 0 { return "\n? What follows comes before the first work\n" }
  entry = edition.boundaries[section.begun - 1].entry
  match entry.kind {
    :work => if has_text { "\n" } else { "" }
    :chapter(chapter) => "\n" + heading("##", chapter, entry.title)
    :end => "\n? What follows comes after {entry.name()}\n"
  }
}

fn ownership(edition: Edition, section: Section) -> Text {
  names = section.candidates().map(candidate => {
    index = candidate else return "no work"
    entry = edition.boundaries[index].entry
    if entry.kind is :end { "no work (after {entry.name()})" } else { entry.name() }
  })

  "belongs to {names.join(", or to ")}"
}

fn lines(edition: Edition, stretch: Stretch) -> Text {
  var written = ""
  for passage in stretch.passages {
    reference = positions.cite(edition.all, passage.start)
    written += match passage.content {
      :text(text) => "[{reference}] {text}\n"
      :blank => "[{reference} blank]\n"
      :gap => "[{reference} gap]\n"
    }

    anchor = Anchor { section: stretch.section, row: passage.start.row }
    if edition.margins.attached.get(anchor) is some(notes) {
      for note in notes { written += note_line(edition.all, note) }
    }
  }

  written
}

pub fn note_line(all: Collection, note: Note) -> Text {
  "[{all.cite(note.beside)} note] {note.text}\n"
}

// Writes out the works. Each line of transcribed text follows a reference in brackets and a space,
// and no other line starts with a bracket, so the text never needs escaping.
import ./collection { Collection, Note }
import ./edition { Edition }
import ./margins { Anchor }
import ./positions
import ./sections { Section }

pub const unassigned_file = "unassigned.txt"

// `works` has the text of each work by its name, and `unassigned` has all the rest.
pub data Texts { works: Map<Text, Text>, unassigned: Text }

pub fn write(edition: Edition) -> Texts {
  var texts = Texts { works: Map(), unassigned: "# Text that isn't in any work\n" }
  for boundary in edition.boundaries {
    entry = boundary.entry
    if entry.kind is :work {
      texts.works[entry.work] = heading("#", entry.work, entry.title)
    }
  }

  for index, section in edition.sections {
    if edition.sure_work(section) is some(work) {
      texts.add_to_work(work, section_heading(edition, index) + lines(edition, index))
    } else if not edition.passages[index].is_empty() {
      texts.unassigned += section_heading(edition, index) + lines(edition, index)
      texts.add_pointers(edition, index)
    }
  }

  texts
}

fn Texts.add_to_work(edit self, work: Str, more: Str) {
  edit text = @works.get(work) else panic("every chapter follows its work's row")
  text += more
}

// Tells the reader of each work that may own a section where to find it.
fn Texts.add_pointers(edit self, edition: Edition, index: Size) {
  var works = edition.sections[index].candidates()
    .filter_map(candidate => { edition.boundaries[try candidate].entry.owner() })

  works.dedup()
  extent = edition.extent(edition.passages[index])
  for work in works {
    @add_to_work(
      work,
      "\n? Undecided: part of this work may be in {unassigned_file}, at {extent}\n",
    )
  }
}

fn heading(level: Str, name: Str, title: Str) -> Text {
  if title.is_empty() { "{level} {name}\n" } else { "{level} {name} {title}\n" }
}

fn section_heading(edition: Edition, index: Size) -> Text {
  section = edition.sections[index]
  if section.is_undecided() {
    return "\n? Undecided: what follows {ownership(edition, section)}\n"
  }

  if section.begun == 0 { return "\n? What follows comes before the first work\n" }
  entry = edition.boundaries[section.begun - 1].entry
  match entry.kind {
    :work => if edition.passages[index].is_empty() { "" } else { "\n" }
    :chapter(chapter) => "\n" + heading("##", chapter, entry.title)
    :end => "\n? What follows comes after {entry.name()}\n"
  }
}

fn ownership(edition: Edition, section: Section) -> Text {
  names = section.candidates().map(candidate => {
    index = candidate else return "no work"
    entry = edition.boundaries[index].entry
    if entry.kind is :end { "no work (after {entry.name()})" } else { entry.name() }
  })

  "belongs to {names.join(", or to ")}"
}

fn lines(edition: Edition, section: Size) -> Text {
  var written = ""
  for passage in edition.passages[section] {
    reference = positions.cite(edition.all, passage.start)
    written += match passage.content {
      :text(text) => "[{reference}] {text}\n"
      :blank => "[{reference} blank]\n"
      :gap => "[{reference} gap]\n"
    }

    if edition.margins.attached.get(Anchor { section, row: passage.start.row }) is some(notes) {
      for note in notes { written += note_line(edition.all, note) }
    }
  }

  written
}

pub fn note_line(all: Collection, note: Note) -> Text {
  "[{all.cite(note.beside)} note] {note.text}\n"
}

// The librarians' contents list, which has a row for each work and each chapter, in reading order.
import unicode
import ./collection { Collection, RowRange }
import ./places { LeafId, Place }
import ./positions { Position }
import ./problems { Mistake }
import ./search { Phrase }
import ./sheets

pub const file = "contents.csv"

// All are required, since a misspelled "to" would otherwise narrow every range unnoticed.
const columns: List<Text> = ["work", "chapter", "title", "from", "to", "opening", "decided"]

pub type Kind = work | chapter(Text)

pub data Entry {
  line: Int,
  work: Text,
  kind: Kind,
  title: Text,
  stated_range: Text,
  range: RowRange,     // The rows in which it's said to begin.
  first_leaf: LeafId,  // The leaf that `from` names.
  absent_end: Text?,   // An end of that range which has no row, not even a gap.
  words: Text,         // Its opening.
  decided: Position?,  // Where a librarian has ruled that it begins.
} where range.first < range.end

pub fn Entry.name(self) -> Text {
  match @kind {
    :work => "work {@work}"
    :chapter(chapter) => "work {@work} chapter {chapter}"
  }
}

pub fn parse(text: Str, all: Collection) -> List<Entry> {
  var entries = List<Entry>(), outline = Outline {}
  sheets.each_row(file, text, columns, row => {
    work = parse_work_name(row.cell("work"))
    chapter: Text? = match row.cell("chapter") {
      "" => none
      else => sheets.parse_name("chapter", row.cell("chapter"))
    }

    outline.add(work, chapter)
    kind: Kind = if chapter is some(name) { :chapter(name) } else { :work }
    entries.push(read_entry(row, work, kind, all))
  })

  entries
}

// A file's name has at most 255 bytes, and a work's ends with .txt.
const max_work_name_bytes = 251

fn parse_work_name(text: Str) -> Text {
  if text.size > max_work_name_bytes {
    fail Mistake {
      message: "the work's name is too long: it has {text.size} bytes in UTF-8, "
        + "and may have {max_work_name_bytes}",
    }
  }

  sheets.parse_name("work", text)
}

// The names that have been used so far.
type Outline { work_keys: Set<Text> = Set(), work: Text? = none, chapters: Set<Text> = Set() }

fn Outline.add(edit self, work: Str, chapter: Str?) {
  name = chapter else {
    @work = work
    @chapters = Set()

    // Works become files, and some disks can't tell D1 from d1.
    if not @work_keys.add(unicode.name_key(work)) {
      fail Mistake { message: "work {work} is listed twice" }
    }

    return
  }

  if @work != work {
    fail Mistake { message: "chapter {name} has to follow the row for work {work}" }
  }

  if not @chapters.add(name) { fail Mistake { message: "chapter {name} is listed twice" } }
}

fn read_entry(row: sheets.Row, work: Str, kind: Kind, all: Collection) -> Entry {
  from = row.cell("from")
  to = if row.cell("to").is_empty() { from } else { row.cell("to") }
  stated_range: Text = if from == to { from } else { "{from} to {to}" }
  (first, last) = (places.parse(from, all.shelf), range_end(to, all))
  range = all.rows_between(first, last)
  if last.last_key() < first.first_key() { fail Mistake { message: "{to} comes before {from}" } }
  if range.first >= range.end {
    fail Mistake { message: "{stated_range} isn't in the transcriptions" }
  }

  words = one_line(row.cell("opening"))
  if not words.is_empty() and Phrase.of_text(words) is none {
    fail Mistake { message: "the opening has nothing but punctuation" }
  }

  ruling = row.cell("decided")
  decided: Position? = if ruling.is_empty() { none } else { positions.parse(all, ruling) }
  if decided is some(position) and not (range.first <= position.row < range.end) {
    fail Mistake { message: "{ruling} is outside the range {stated_range}" }
  }

  title = one_line(row.cell("title"))
  absent_end: Text? = [from, to].first_where(end => not has_row(end, all))
  Entry {
    line: row.line,
    work,
    kind,
    title,
    stated_range,
    range,
    first_leaf: first.leaf,
    absent_end,
    words,
    decided,
  }
}

// A list that was made from the volumes themselves may not tell apart the leaves that share a
// number. So unless a turn is stated, a range runs on to the last of them.
fn range_end(citation: Str, all: Collection) -> Place {
  var place = places.parse(citation, all.shelf)
  if not citation.has('~') { place.leaf.turn = all.last_turn(place.leaf) }
  place
}

// Unless a turn is stated, the place may be on any of the leaves that have its number.
fn has_row(citation: Str, all: Collection) -> Bool {
  var place = places.parse(citation, all.shelf)
  for turn in place.leaf.turn..=range_end(citation, all).leaf.turn {
    place.leaf.turn = turn
    rows = all.rows_between(place, place)
    if rows.first < rows.end { return true }
  }

  false
}

// A line break in a cell could otherwise pass for a line of transcribed text in the output.
fn one_line(cell: Str) -> Text { unicode.words(cell).join(" ") }

// The librarians' contents list, which has a row for each work and each chapter, in reading order.
import unicode
import ./collection { Collection, RowRange }
import ./places { LeafId, Place }
import ./positions { Position }
import ./problems { Mistake }
import ./search { Phrase }
import ./sheets
import ./syllables { Direction }

pub const file = "contents.csv"

// Most are required, since a misspelled "to" would otherwise narrow every range unnoticed. Those of
// an end aren't, since older lists don't have them.
const columns = sheets.Columns {
  required: ["work", "chapter", "title", "from", "to", "opening", "decided"],
  optional: ["end_from", "end_to", "closing", "end_decided"],
}

// A work's end is an entry too, after its chapters. What begins there belongs to no work.
pub type Kind = work | chapter(Text) | end

// The columns that say where an entry is.
pub table Edge | from: Str  | to: Str  | words: Str | decided: Str  | direction: Direction {
  beginning    | "from"     | "to"     | "opening"  | "decided"     | :forward
  end          | "end_from" | "end_to" | "closing"  | "end_decided" | :backward
}

pub fn Kind.edge(self) -> Edge {
  if self is :end { :end } else { :beginning }
}

pub data Entry {
  line: Int,
  work: Text,
  kind: Kind,
  title: Text,
  stated_range: Text,
  range: RowRange,  // The rows in which it's said to begin, or for an end, to have its last text.
  first_leaf: LeafId,  // The leaf that the range is said to be from.
  absent_limit: Text?,  // The range's first or last place, if it has no row, not even a gap.
  words: Text,  // Its opening or closing.
  // Where a librarian has ruled that it begins, or the last thing that it keeps.
  decided: Position?,
} where range.first < range.end

pub fn Entry.name(self) -> Text {
  match @kind {
    :work => "work {@work}"
    :chapter(chapter) => "work {@work} chapter {chapter}"
    :end => "the end of work {@work}"
  }
}

pub fn Entry.phrase(self) -> Phrase? { Phrase.of_text(@words, @kind.edge().direction) }

// Returns the work that has the text from this entry until the next.
pub fn Entry.owner(self) -> Str? {
  if @kind is :end { none } else { @work }
}

pub fn parse(text: Str, all: Collection) -> List<Entry> {
  var entries = List<Entry>(), outline = Outline {}
  var end: Entry? = none  // It waits here until its work's chapters have been read.
  sheets.each_row(file, text, columns, row => {
    work = parse_work_name(row.cell("work"))
    chapter: Text? = match row.cell("chapter") {
      "" => none
      else => sheets.parse_name("chapter", row.cell("chapter"))
    }

    outline.add(work, chapter)
    if chapter is some(name) {
      entries.push(read_entry(row, work, :chapter(name), all))
      if first_end_column(row) is some(column) {
        fail Mistake { message: "'{column}' is only for a work's own row, and not a chapter's" }
      }
    } else {
      if end.take() is some(previous) { entries.push(previous) }
      entries.push(read_entry(row, work, :work, all))
      end = read_end(row, work, all)
    }
  })

  if end is some(last) { entries.push(last) }
  entries
}

// Returns the first of an end's columns that the row fills.
fn first_end_column(row: sheets.Row) -> Str? {
  edge = Edge.end
  [edge.from, edge.to, edge.words, edge.decided].first_where(
    column => not row.cell(column).is_empty()
  )
}

fn read_end(row: sheets.Row, work: Str, all: Collection) -> Entry? {
  column = try first_end_column(row)
  if column != Edge.end.from {
    fail Mistake { message: "'{column}' needs an '{Edge.end.from}'" }
  }

  read_entry(row, work, :end, all)
}

// A file's name has at most 255 bytes, and a work's ends with .txt.
const max_work_name_bytes = 251

fn parse_work_name(text: Str) -> Text {
  if text.size > max_work_name_bytes {
    fail Mistake {
      message: "the work's name is too long: it has {text.size} bytes in UTF-8, "
        + "and may have {max_work_name_bytes}",
    }
  }

  sheets.parse_name("work", text)
}

// The names that have been used so far.
type Outline { work_keys: Set<Text> = Set(), work: Text? = none, chapters: Set<Text> = Set() }

fn Outline.add(edit self, work: Str, chapter: Str?) {
  name = chapter else {
    @work = work
    @chapters = Set()

    // Works become files, and some disks can't tell D1 from d1.
    if not @work_keys.add(unicode.name_key(work)) {
      fail Mistake { message: "work {work} is listed twice" }
    }

    return
  }

  if @work != work {
    fail Mistake { message: "chapter {name} has to follow the row for work {work}" }
  }

  if not @chapters.add(name) { fail Mistake { message: "chapter {name} is listed twice" } }
}

fn read_entry(row: sheets.Row, work: Str, kind: Kind, all: Collection) -> Entry {
  edge = kind.edge()
  from = row.cell(edge.from)
  to = if row.cell(edge.to).is_empty() { from } else { row.cell(edge.to) }
  stated_range: Text = if from == to { from } else { "{from} to {to}" }
  (first, last) = (places.parse(from, all.shelf), range_end(to, all))
  range = all.rows_between(first, last)
  if last.last_key() < first.first_key() { fail Mistake { message: "{to} comes before {from}" } }
  if range.first >= range.end {
    fail Mistake { message: "{stated_range} isn't in the transcriptions" }
  }

  words = one_line(row.cell(edge.words))
  if not words.is_empty() and Phrase.of_text(words) is none {
    fail Mistake { message: "the {edge.words} has nothing but punctuation" }
  }

  ruling = row.cell(edge.decided)
  decided: Position? = match edge {
    _ if ruling.is_empty() => none
    :beginning => positions.parse(all, ruling)
    :end => positions.parse_last(all, ruling)
  }

  if decided is some(position) and not (range.first <= position.row < range.end) {
    fail Mistake { message: "{ruling} is outside the range {stated_range}" }
  }

  title = one_line(row.cell("title"))
  absent_limit: Text? = [from, to].first_where(limit => not has_row(limit, all))
  Entry {
    line: row.line,
    work,
    kind,
    title,
    stated_range,
    range,
    first_leaf: first.leaf,
    absent_limit,
    words,
    decided,
  }
}

// A list that was made from the volumes themselves may not tell apart the leaves that share a
// number. So unless a turn is stated, a range runs on to the last of them.
fn range_end(citation: Str, all: Collection) -> Place {
  var place = places.parse(citation, all.shelf)
  if not citation.has('~') { place.leaf.turn = all.last_turn(place.leaf) }
  place
}

// Unless a turn is stated, the place may be on any of the leaves that have its number.
fn has_row(citation: Str, all: Collection) -> Bool {
  var place = places.parse(citation, all.shelf)
  for turn in place.leaf.turn..=range_end(citation, all).leaf.turn {
    place.leaf.turn = turn
    rows = all.rows_between(place, place)
    if rows.first < rows.end { return true }
  }

  false
}

// A line break in a cell could otherwise pass for a line of transcribed text in the output.
fn one_line(cell: Str) -> Text { unicode.words(cell).join(" ") }

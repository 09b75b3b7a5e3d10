// Generates untidy collections, and reads what's written as a stranger would, by its references.
import random
import ./review
import ./samples { Columns, edition_of }
import ./works

// These are few, so that openings repeat. Some look like the output's own marks.
table Scrap | text: Str {
  om        | "ཨོཾ་"
  ka        | "ཀ་"
  stacked   | "\u{f43}\u{f73}"
  head      | "༄༅། །"
  emphasis  | "\u{f35}"
  early_om  | "ཨ\u{f7e}\u{f7c}\u{f37}་"
  space     | " "
  bracket   | "[ka:1 gap] "
  quote     | "\{ཀ}"
  control   | "\u{c}\t\u{0}"
}

type Small = Int where 1 <= it <= 4
type Sheet { number: Small, lines: List<List<Scrap>>, notes: List<(Small, List<Scrap>)> }
type Listed { is_chapter: Bool, skip: Bool, is_wide: Bool, opens_with_om: Bool, closing: Closing? }
type Closing = om | ka

fn spell(scraps: [Scrap]) -> Text { scraps.map(scrap => scrap.text).join("") }

// What the output should hold, by reference.
type Expected { texts: Map<Text, Text> = Map(), notes: List<Text> = [] }

fn transcribe(sheets: [Sheet], edit expected: Expected) -> Text {
  var file = ""
  for index, sheet in sheets {
    turn = sheets[..=index].count(other => other.number == sheet.number)
    leaf = if turn == 1 { "ka:{sheet.number}" } else { "ka:{sheet.number}~{turn}" }
    file += "leaf ka:{sheet.number}\nb blank\n"
    for at, line in sheet.lines {
      file += "a.{at + 1} {spell(line)}\n"
      expected.texts["{leaf}a.{at + 1}"] = spell(line)
    }

    for (line, note) in sheet.notes {
      file += "note a.{line} {spell(note)}\n"
      expected.notes.push("[{leaf}a.{line} note] {spell(note)}")
    }
  }

  file
}

// The ranges overlap, but never go backward. A work's end has the range of its last row.
fn contents_rows(listed: [Listed]) -> List<Text> {
  var rows = List<Text>(), ends = List<Text>(), work_row = 0, from = 1
  for index, entry in listed {
    is_chapter = entry.is_chapter and index > 0
    if not is_chapter { work_row = index }
    if entry.skip and from < 4 { from += 1 }
    chapter = if is_chapter { "{index}" } else { "" }
    range = "ka:{from},ka:{if entry.is_wide { 4 } else { from }}"
    opening = if entry.opens_with_om { "ཨོཾ" } else { "ཀ" }
    rows.push("W{work_row},{chapter},,{range},{opening},")
    ends.push(",,,")
    if listed[work_row].closing is some(closing) {
      ends[work_row] = "{range},{if closing is :om { "ཨོཾ" } else { "ཀ" }},"
    }
  }

  List.filled_by(rows.size, index => "{rows[index]},{ends[index]}")
}

// `rows` are those of contents.csv.
fn expect_all_kept(sheets: [Sheet], rows: [Text], has_title_page: Bool) {
  var expected = Expected {}
  listed = if has_title_page { "ka,4,yes" } else { "ka,4" }
  columns: Columns = if has_title_page { :with_both } else { :with_ends }
  edition = edition_of(listed, transcribe(sheets, edit expected), rows, columns)
  texts = works.write(edition)
  written = (texts.works.values() + [texts.unassigned, review.write(edition)]).join("")

  var pieces = List<(Int, Text, Text)>(), notes = List<Text>(), marks = List<Text>()
  for line in written.split('\n') {
    inside = line.strip_prefix("[") else continue
    (reference, some(after)) = inside.cut(']') else panic("a reference is closed")
    if reference.ends_with(" note") {
      notes.push(line)
    } else if reference.has(' ') {
      marks.push(reference)
    } else {
      (place, syllable) = reference.cut('/')
      pieces.push(((syllable else "1").to_int() else panic("that's a number"), place, after[1..]))
    }
  }

  var rejoined = Map<Text, Text>()
  for (_, place, text) in pieces.sorted() { rejoined.get_or_insert(place, "") += text }
  expect rejoined == expected.texts
  expect notes.sorted() == expected.notes.sorted()
  for number in 1..=4 {
    expect marks.count(mark => mark == "ka:{number} gap")
      == if sheets.any(sheet => sheet.number == number) { 0 } else { 1 }
  }
}

test "every character and note is written once under its own reference, and every lost leaf is marked" (
  sheets: List<Sheet>,
  listed: List<Listed>,
  has_title_page: Bool,
) {
  set_time_limit(120s)
  expect_all_kept(sheets, contents_rows(listed), has_title_page)
}

test "every character is kept of very long lines, with many cuts and thousands of matches" {
  set_time_limit(120s)
  var rng = random.new(each(1, 2, 3))
  lines = List.filled_by(2, _ => List.filled_by(20_000, _ => Scrap.all[rng.below(Scrap.all.size)]))
  var rows = List<Text>()
  for work in 0..20 {
    end = "ka:1,,,ka:1a.1/{101 + work * 250 + rng.below(150)}"
    rows.push("W{work},,,ka:1,,,ka:1a.1/{1 + work * 250 + rng.below(100)},{end}")
  }

  rows.push("unsure,,,ka:1,,ཨོཾ,,ka:1,,ཨོཾ,")
  expect_all_kept([Sheet { number: 1, lines, notes: [] }], rows, has_title_page: each(false, true))
}

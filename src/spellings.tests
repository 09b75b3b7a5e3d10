// Draws syllables and spells them out as a scribe might. So these tests know where each syllable
// is, and which are the same, without asking the program to divide any text.
import ./review
import ./samples { edition_of }
import ./works

// These are few, so that phrases repeat. No two make a third if a line's end comes between them.
table Word  | tibetan: Str       | needs_tsheg: Bool {
  a         | "ཨཱ"                | true
  ah        | "ཨཱཿ"               | false
  marked_ah | "ཨཱཿ\u{f83}\u{f3e}" | false
  hum       | "ཧཱུྃ"                | true
}

// These stay with the text before them.
table Closing | tibetan: Str {
  tsheg       | "་"
  shad        | "།"
  space       | " "
  terma_shad  | "༔"
  repetition  | "༴"
  flourish    | "༻"
  bracket     | "༽"
}

// These go with the text after them.
table Opening | tibetan: Str {
  head        | "༄༅། །"
  caret_head  | "༆"
  tsheg_head  | "༇"
  section     | "༈ "
  flourish    | "༺"
  bracket     | "༼"
}

type Written { before: Opening?, word: Word, after: Closing? }
type Line = List<Written> where it.size <= 6
type Side = List<Line> where it.size <= 4
type Quotation = List<Written> where 1 <= it.size <= 2

// Returns each syllable with its punctuation.
fn spell(line: [Written]) -> List<Text> {
  var pieces = List<Text>()
  for index, written in line {
    joint = if written.word.needs_tsheg and index + 1 < line.size { "་" } else { "" }
    pieces.push(
      "{written.before?.tibetan else ""}{written.word.tibetan}{written.after?.tibetan else joint}"
    )
  }

  pieces
}

// Where a syllable is, and the text of its line on either side of that point.
type Point { word: Word, reference: Text, before: Text, after: Text }

fn points_on(side: Side) -> List<Point> {
  var points = List<Point>()
  for row, line in side {
    pieces = spell(line)
    for at, written in line {
      points.push(Point {
        word: written.word,
        reference: if at == 0 { "ka:1a.{row + 1}" } else { "ka:1a.{row + 1}/{at + 1}" },
        before: pieces[..at].join(""),
        after: pieces[at..].join(""),
      })
    }
  }

  points
}

fn places_of(phrase: Quotation, side: Side) -> List<Point> {
  points = points_on(side)
  (wanted, words) = (phrase.map(written => written.word), points.map(point => point.word))
  var places = List<Point>()
  for at, point in points {
    if words[at..].first_items(wanted.size) == wanted { places.push(point) }
  }

  places
}

fn transcribe(side: Side) -> Text {
  var leaf = if side.is_empty() { "leaf ka:1\na blank\nb blank\n" } else { "leaf ka:1\nb blank\n" }
  for row, line in side { leaf += "a.{row + 1} {spell(line).join("")}\n" }
  leaf
}

fn expect_work_at(point: Point, texts: works.Texts) {
  expect texts.works.get("A")?.lines().get(2) == "[{point.reference}] {point.after}"
  if not point.before.is_empty() {
    expect texts.unassigned.ends_with("[{point.reference.cut('/').0}] {point.before}\n")
  }
}

test "a work begins at its opening's only place, or else the review lists every place" (
  side: Side,
  opening: Quotation,
) {
  edition = edition_of("ka,1", transcribe(side), ["A,,,ka:1,,{spell(opening).join("")},"])
  places = places_of(opening, side)
  expect review.is_needed(edition) == (places.size != 1)
  if places is [only] {
    expect_work_at(only, works.write(edition))
  } else {
    listed = review.write(edition).lines().filter(line => line.starts_with("    "))
    expect listed.map(line => "{line.trim().cut(' ').0}") == places.map(place => place.reference)
  }
}

test "a decision begins a work at the syllable that was counted, and is written as its reference" (
  side: Side,
) {
  for point in points_on(side) {
    edition = edition_of("ka,1", transcribe(side), ["A,,,ka:1,,,{point.reference}"])
    expect_work_at(point, works.write(edition))
  }
}

test "a note is attached just if its words are in one place" (side: Side, quoted: Quotation) {
  leaf = "{transcribe(side)}note a \{{spell(quoted).join("")}} gloss"
  edition = edition_of("ka,1", leaf, ["A,,,ka:1,,,ka:1"])
  attached_to = edition.margins.attached.keys().map(anchor => "ka:1a.{anchor.row + 1}")
  if places_of(quoted, side) is [only] {
    expect attached_to == ["{only.reference.cut('/').0}"]
  } else {
    expect attached_to.is_empty()
  }
}

// Draws syllables and spells them out as a scribe might. So these tests know where each syllable
// is, and which are the same, without asking the program to divide any text.
import ./edition { Edition }
import ./review
import ./samples { edition_of }
import ./works

type Script = tibetan | wylie

// These are few, so that phrases repeat. No two make a third if a line's end comes between them.
table Word  | tibetan: Str             | wylie: Str | needs_tsheg: Bool {
  a         | "ཨཱ"                      | "A"        | true
  ah        | "ཨཱཿ"                     | "AH"       | false
  marked_ah | "ཨཱཿ\u{f83}\u{f3e}"       | "AH~M"     | false
  hum       | "ཧཱུྃ"                      | "hU~M"     | true
  yak       | "གཡག"                    | "g.yag"    | true
  this      | "འདི"                     | "'di"      | true
  of_lord   | "རྗེའི"                     | "rje'i"    | true
  dha       | "ད\u{fb7}"               | "d+ha"     | true
  om        | "ཨོཾ"                      | "oM"       | true
  o         | "ཨོ"                      | "o"        | true
  plain_hum | "ཧ\u{f71}\u{f74}\u{f7e}" | "hUM"      | true
}

// These stay with the text before them.
table Closing | tibetan: Str | wylie: Str {
  tsheg       | "་"          | " "
  fixed_tsheg | "༌"          | "*"
  shad        | "།"          | "/"
  double_shad | "༎"          | "//"
  tsheg_shad  | "༏"          | ";"
  jewel_shad  | "༑"          | "|"
  space       | " "          | "_"
  terma_shad  | "༔"          | ":"
  repetition  | "༴"          | "="
  flourish    | "༻"          | ">"
  bracket     | "༽"          | ")"
  emphasis    | "་\u{f35} "  | " \u{f37}\u{f35}/"
}

// These go with the text after them.
table Opening | tibetan: Str | wylie: Str {
  head        | "༄༅། །"      | "@#/_/"
  first_head  | "༄"          | "@"
  second_head | "༅། །"       | "#/ /"
  caret_head  | "༆"          | "$"
  tsheg_head  | "༇"          | "%"
  section     | "༈ "         | "!_"
  flourish    | "༺"          | "<"
  bracket     | "༼"          | "("
}

// Keyboards type some letters in different ways.
table Keyboard  | apostrophe: Str | dha: Str   | om: Str           | hum: Str {
  plain         | "'"             | "ད\u{fb7}" | "ཨོཾ"               | "ཧ\u{f71}\u{f74}\u{f7e}"
  left_curling  | "‘"             | "\u{f52}"  | "\u{f00}"         | "ཧ\u{f7e}\u{f75}"
  right_curling | "’"             | "\u{f52}"  | "\u{f00}"         | "ཧ\u{f74}\u{f7e}\u{f71}"
  modifying     | "\u{2bc}"       | "ད\u{fb7}" | "ཨ\u{f7e}\u{f7c}" | "ཧ\u{f71}\u{f7e}\u{f74}"
}

fn Keyboard.type_out(self, letters: Str) -> Text {
  letters
    .replace("'", @apostrophe)
    .replace(Keyboard.plain.dha, @dha)
    .replace(Keyboard.plain.om, @om)
    .replace(Keyboard.plain.hum, @hum)
}

// A mark of emphasis may follow any of a syllable's characters.
type Emphasis { is_ring: Bool, follows: u8 }

type Written {
  before: Opening?,
  word: Word,
  keyboard: Keyboard,
  emphasis: Emphasis?,
  after: Closing?,
}

fn Written.type_out(self, letters: Str) -> Text {
  var typed = @keyboard.type_out(letters).chars.map(c => "{c}")
  if @emphasis is some(mark) {
    typed[Int(mark.follows) % typed.size] += if mark.is_ring { "\u{f37}" } else { "\u{f35}" }
  }

  typed.join("")
}

type Line = List<Written> where it.size <= 6
type Side { script: Script, lines: List<Line> } where lines.size <= 4
type Quotation = List<Written> where 1 <= it.size <= 2

// Returns each syllable with its punctuation.
fn Script.spell(self, line: [Written]) -> List<Text> {
  var pieces = List<Text>()
  for index, written in line {
    Written { before, word, after, .. } = written
    is_last = index + 1 == line.size
    pieces.push(match self {
      :tibetan => {
        joint = if word.needs_tsheg and not is_last { "་" } else { "" }
        "{before?.tibetan else ""}{written.type_out(word.tibetan)}{after?.tibetan else joint}"
      }
      :wylie => {
        joint = if is_last { "" } else { " " }
        "{before?.wylie else ""}{written.type_out(word.wylie)}{after?.wylie else joint}"
      }
    })
  }

  pieces
}

// Where a syllable is, and the text of its line on either side of that point.
type Point { word: Word, reference: Text, before: Text, after: Text }

fn points_on(side: Side) -> List<Point> {
  var points = List<Point>()
  for row, line in side.lines {
    pieces = side.script.spell(line)
    for at, written in line {
      points.push(Point {
        word: written.word,
        reference: if at == 0 { "ka:1a.{row + 1}" } else { "ka:1a.{row + 1}/{at + 1}" },
        before: pieces[..at].join(""),
        after: pieces[at..].join(""),
      })
    }
  }

  points
}

fn places_of(phrase: Quotation, side: Side) -> List<Point> {
  points = points_on(side)
  (wanted, words) = (phrase.map(written => written.word), points.map(point => point.word))
  var places = List<Point>()
  for at, point in points {
    if words[at..].first_items(wanted.size) == wanted { places.push(point) }
  }

  places
}

fn transcribe(side: Side) -> Text {
  var leaf = if side.lines.is_empty() {
    "leaf ka:1\na blank\nb blank\n"
  } else {
    "leaf ka:1\nb blank\n"
  }

  for row, line in side.lines { leaf += "a.{row + 1} {side.script.spell(line).join("")}\n" }
  leaf
}

fn expect_work_at(point: Point, texts: works.Texts) {
  expect texts.works.get("A")?.lines().get(2) == "[{point.reference}] {point.after}"
  if not point.before.is_empty() {
    expect texts.unassigned.ends_with("[{point.reference.cut('/').0}] {point.before}\n")
  }
}

test "a work begins at its opening's only place, or else the review lists every place" (
  side: Side,
  opening: Quotation,
) {
  row = "A,,,ka:1,,{side.script.spell(opening).join("")},"
  edition = edition_of("ka,1", transcribe(side), [row])
  places = places_of(opening, side)
  expect review.is_needed(edition) == (places.size != 1)
  if places is [only] {
    expect_work_at(only, works.write(edition))
  } else {
    listed = review.write(edition).lines().filter(line => line.starts_with("    "))
    expect listed.map(line => "{line.trim().cut(' ').0}") == places.map(place => place.reference)
  }
}

test "a decision begins a work at the syllable that was counted, and is written as its reference" (
  side: Side,
) {
  for point in points_on(side) {
    edition = edition_of("ka,1", transcribe(side), ["A,,,ka:1,,,{point.reference}"])
    expect_work_at(point, works.write(edition))
  }
}

test "a note is attached just if its words are in one place" (side: Side, quoted: Quotation) {
  leaf = "{transcribe(side)}note a \{{side.script.spell(quoted).join("")}} gloss"
  edition = edition_of("ka,1", leaf, ["A,,,ka:1,,,ka:1"])
  attached_to = edition.margins.attached.keys().map(anchor => "ka:1a.{anchor.row + 1}")
  if places_of(quoted, side) is [only] {
    expect attached_to == ["{only.reference.cut('/').0}"]
  } else {
    expect attached_to.is_empty()
  }
}

// Work A begins with the side, and this returns its edition if the row has these cells for its end.
fn with_end(side: Side, closing: Str, decided: Str) -> Edition {
  rows = ["A,,,ka:1,,,ka:1,ka:1,,{closing},{decided}"]
  edition_of("ka,1", transcribe(side), rows, :with_ends)
}

fn Point.numbered(self) -> Text {
  if @reference.has('/') { @reference } else { "{@reference}/1" }
}

// `index` is that of the last syllable that the work should keep.
fn expect_work_until(side: Side, index: Int, edition: Edition) {
  points = points_on(side)
  last = points[index]
  kept: Text = if points.get(index + 1) is some(next) and not next.before.is_empty() {
    next.before
  } else {
    last.before + last.after
  }

  expect works.write(edition).works.get("A")?.lines().last()
    == "[{last.reference.cut('/').0}] {kept}"
  expect review.summary(edition).ends_with("outside the works: {points.size - index - 1}\n")
}

test "a work ends at its closing's only place, or else at the one that's chosen from the review" (
  side: Side,
  closing: Quotation,
) {
  points = points_on(side)
  lasts = places_of(closing, side)
    .map(first => (points.find(first) else panic("it's a point")) + closing.size - 1)
  spelled = side.script.spell(closing).join("")
  edition = with_end(side, spelled, "")
  expect review.is_needed(edition) == (lasts.size != 1)
  if lasts is [only] {
    expect_work_until(side, only, edition)
    return
  }

  listed = review.write(edition)
    .lines()
    .filter(line => line.starts_with("    "))
    .map(line => "{line.trim().cut(' ').0}")
  expect listed == lasts.map(last => points[last].numbered())
  for index, reference in listed {
    expect_work_until(side, lasts[index], with_end(side, spelled, reference))
  }
}

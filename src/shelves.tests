// Draws small collections in reading order, and transcribes them out of order. So a test knows each
// row, syllable and match without asking the program.
import random { Rng }

// These are few, so that phrases repeat. A line's end may come between the parts of the longer two.
pub type Word = ka | kha | kakha | kakhaka

// A bare end has no punctuation, so a syllable may be broken there.
pub data Line { words: List<Word>, has_bare_start: Bool, has_bare_end: Bool }

pub type Kind = written(Line) | blank | lost

// `side` and `line` are empty if the row stands for a whole leaf or side.
pub data Row {
  number: Text,  // Such as ka:2.
  turn: Int,
  side: Text = "",
  line: Text = "",  // Such as .3.
  kind: Kind = :lost,
  is_guessed: Bool = false,         // Two leaves with this number have the same heading.
  is_title_page: Bool = false,      // It truly is, whatever the guess.
  may_be_title_page: Bool = false,  // It's on a front, and only a guess says if that's the one.
}

pub fn Row.is_sure_title_page(self) -> Bool { @is_title_page and not @may_be_title_page }

pub fn Row.leaf(self) -> Text {
  if @turn == 1 { @number } else { "{@number}~{@turn}" }
}

pub fn Row.reference(self) -> Text { @leaf() + @side + @line }

// `listed` has the rows of volumes.csv.
pub data Shelf { listed: Text, rows: List<Row> }

pub fn draw_words(edit rng: Rng, count: Int) -> List<Word> {
  common: List<Word> = [:ka, :ka, :ka, :kha, :kha, :kha, :kakha, :kakhaka]
  var words = List<Word>()
  for _ in 0..count { words.push(common[rng.below(common.size)]) }
  words
}

pub fn spell(words: [Word]) -> Text { words.map(word => word.name).join(" ") }

pub fn draw_shelf(edit rng: Rng) -> Shelf {
  var shelf = Shelf { listed: "", rows: [] }
  for volume in ["nga", "ca"] {  // These aren't in alphabetical order.
    last_leaf = 1 + rng.below(2)
    has_title_page = rng.chance(0.3)
    shelf.listed += "{volume},{last_leaf},{if has_title_page { "yes" } else { "no" }}\n"
    for number in 1..=last_leaf {
      rows = draw_leaves(edit rng, "{volume}:{number}")
      shelf.rows.append(if has_title_page and number == 1 { with_title_page(rows) } else { rows })
    }
  }

  shelf
}

// Marks the front of the first of some leaves with one number, unless that leaf is lost whole.
fn with_title_page(rows: [Row]) -> List<Row> {
  rows.map(row => {
    is_front =
      row.side == "a" and rows.any(other => other.turn == row.turn and other.kind is not :lost)
    Row {
      ..row,
      is_title_page: is_front and row.turn == 1,
      may_be_title_page: is_front and row.is_guessed,
    }
  })
}

// Draws the leaves that bear one number.
fn draw_leaves(edit rng: Rng, number: Str) -> List<Row> {
  is_guessed = rng.chance(0.2)
  turns = if is_guessed { 2 } else if rng.chance(0.15) { 2 + rng.below(2) } else { 1 }
  var rows = List<Row>()
  for turn in 1..=turns {
    leaf = Row { number, turn, is_guessed }

    // Nothing would show that a last turn was lost, unless it's also the first.
    if not is_guessed and (turn == 1 or turn < turns) and rng.chance(0.15) {
      rows.push(leaf)
    } else {
      for side in ["a", "b"] { rows.append(draw_side(edit rng, Row { ..leaf, side })) }
    }
  }

  rows
}

fn draw_side(edit rng: Rng, side: Row) -> List<Row> {
  if rng.chance(0.08) { return [side] }
  if rng.chance(0.15) { return [Row { ..side, kind: :blank }] }
  count = 1 + rng.below(3)
  var rows = List<Row>()
  for number in 1..=count {
    word_count = if rng.chance(0.08) { 0 } else { 1 + rng.below(3) }
    line = Line {
      words: draw_words(edit rng, word_count),
      has_bare_start: not rng.chance(0.25),
      has_bare_end: not rng.chance(0.3),
    }

    kind: Kind = if number < count and rng.chance(0.1) { :lost } else { :written(line) }
    rows.push(Row { ..side, line: ".{number}", kind })
  }

  rows
}

// Returns each syllable with its punctuation. A line without syllables is one piece.
pub fn Line.pieces(self) -> List<Text> {
  var pieces = @words.map(word => "{word.name} ")
  if pieces.is_empty() { pieces.push(" ") }
  _ = pieces[pieces.size - 1].pop()
  if not @has_bare_start { pieces[0].insert(0, "/") }
  if not @has_bare_end { pieces[pieces.size - 1] += "/" }
  pieces
}

// Writes the numbers and the lines backward, but the leaves that share a number in their order.
pub fn Shelf.transcribe(self) -> Text { @transcribe_with(_ => "") }

// `notes_on` returns the lines of a leaf's notes, given its reference.
pub fn Shelf.transcribe_with(self, notes_on: fn(Str) -> Text) -> Text {
  var file = ""
  for numbered in @rows.chunks_by(row => row.number[..]).reversed() {
    for leaf in numbered.chunks_by(row => row.turn).sorted_by(rows => rows[0].turn) {
      if leaf[0].side.is_empty() { continue }
      file += "leaf {if leaf[0].is_guessed { leaf[0].number } else { leaf[0].leaf() }}\n"
      file += notes_on(leaf[0].leaf())
      for row in leaf.reversed() {
        file += match row.kind {
          :written(line) => "{row.side}{row.line} {line.pieces().join("")}\n"
          :blank => "{row.side} blank\n"
          :lost => ""
        }
      }
    }
  }

  file
}

// Gives the leaves that have the same heading each other's turns, so that the guess will be wrong.
pub fn Shelf.misfiled(self) -> Shelf {
  rows = @rows.map(row => Row { ..row, turn: if row.is_guessed { 3 - row.turn } else { row.turn } })
  Shelf { ..self, rows }
}

// A syllable, by its index in its row.
pub data Point { row: Int, syllable: Int = 0 }

pub Point is Ordered

pub fn Shelf.cite(self, point: Point) -> Text {
  row = @rows[point.row]
  if row.kind is not :written(_) or point.syllable == 0 { return row.reference() }
  "{row.reference()}/{point.syllable + 1}"
}

// Cites the last thing that a work keeps, where even a first syllable has its number.
pub fn Shelf.cite_last(self, point: Point) -> Text {
  row = @rows[point.row]
  if row.kind is :written(line) and not line.words.is_empty() {
    "{row.reference()}/{point.syllable + 1}"
  } else {
    row.reference()
  }
}

pub fn Shelf.with_blank(self, is_blank: fn(Row) -> Bool) -> Shelf {
  rows = @rows.map(row => if is_blank(row) { Row { ..row, kind: :blank } } else { row })
  Shelf { ..self, rows }
}

// Whether something holds of a point on the shelf as it is, or would if the title pages were blank.
fn Shelf.either_way(self, at: Point, holds: fn(Shelf) -> Bool) -> Bool {
  if holds(self) { return true }
  not @rows[at.row].is_sure_title_page()
    and @rows.any(row => row.is_sure_title_page())
    and holds(@with_blank(row => row.is_sure_title_page()))
}

// Returns each way of reading on from a point, until the row `end` or a gap, as far as `length`
// bytes. A space follows each syllable that's taken to be complete.
fn Shelf.readings(self, from: Point, end: Int, length: Int) -> List<Text> {
  var readings: List<Text> = [""]
  for row in from.row..end {
    if @rows[row].kind is :lost { break }
    :written(line) = @rows[row].kind else continue
    words = if row == from.row { line.words[from.syllable..] } else { line.words[..] }
    if words.is_empty() {
      is_empty = line.has_bare_start and line.has_bare_end
      readings.retain(before => is_empty or before.size >= length or before.ends_with(" "))
      continue
    }

    readings = readings.flat_map(before => {
      if before.size >= length { return [before] }
      if not line.has_bare_start and not before.is_empty() and not before.ends_with(" ") {
        return []
      }

      text = before + spell(words)
      if line.has_bare_end { [text + " ", text] } else { [text + " "] }
    })
  }

  readings
}

// Whether the words agree with all the text from a point up to a row, and need more.
fn Shelf.runs_on_into(self, words: [Word], from: Point, row: Int) -> Bool {
  wanted = spell(words) + " "
  readings = @readings(from, row, wanted.size)
  not @rows[from.row..row].any(between => between.kind is :lost)
    and not readings.any(reading => reading.starts_with(wanted))
    and readings.any(reading => wanted.starts_with(reading) and is_partial(reading, wanted))
}

pub fn Shelf.runs_into(self, words: [Word], from: Point, row: Int) -> Bool {
  @either_way(from, shelf => shelf.runs_on_into(words, from, row))
}

// A syllable that has all its letters isn't broken.
fn is_partial(reading: Str, wanted: Str) -> Bool {
  reading.ends_with(" ") or wanted[reading.size] != ' '
}

// Returns the syllables in the rows from `first` up to, but not including, `end`.
pub fn Shelf.syllables(self, first: Int, end: Int) -> List<Point> {
  var points = List<Point>()
  for row in first..end {
    :written(line) = @rows[row].kind else continue
    for syllable in 0..line.words.size { points.push(Point { row, syllable }) }
  }

  points
}

pub fn Shelf.is_match(self, words: [Word], at: Point) -> Bool {
  wanted = spell(words) + " "
  @either_way(at, shelf => {
    shelf.readings(at, @rows.size, wanted.size).any(reading => reading.starts_with(wanted))
  })
}

pub fn Shelf.is_cut_off(self, words: [Word], at: Point) -> Bool {
  @either_way(at, shelf => {
    to_gap = shelf.rows[at.row..].find_where(row => row.kind is :lost) else return false
    shelf.runs_on_into(words, at, at.row + to_gap)
  })
}

pub fn Shelf.runs_into_guess(self, words: [Word], at: Point) -> Bool {
  to_guess = @rows[at.row..].find_where(row => row.is_guessed) else return false
  @runs_into(words, at, at.row + to_guess)
}

// Returns each way of reading back from a point, as far as the row `first`, a gap or `length`
// bytes. A space comes before each syllable that's taken to be complete.
fn Shelf.readings_back(self, from: Point, first: Int, length: Int) -> List<Text> {
  var readings: List<Text> = [""]
  for row in reverse first..from.row + 1 {
    if @rows[row].kind is :lost { break }
    :written(line) = @rows[row].kind else continue
    words = if row == from.row { line.words[..=from.syllable] } else { line.words[..] }
    if words.is_empty() {
      is_empty = line.has_bare_start and line.has_bare_end
      readings.retain(after => is_empty or after.size >= length or after.starts_with(" "))
      continue
    }

    readings = readings.flat_map(after => {
      if after.size >= length { return [after] }
      if not line.has_bare_end and not after.is_empty() and not after.starts_with(" ") { return [] }
      text = spell(words) + after
      if line.has_bare_start { [" " + text, text] } else { [" " + text] }
    })
  }

  readings
}

// Whether the words end with the syllable at this point.
pub fn Shelf.is_closing(self, words: [Word], at: Point) -> Bool {
  wanted = " " + spell(words)
  @either_way(at, shelf => {
    shelf.readings_back(at, 0, wanted.size).any(reading => reading.ends_with(wanted))
  })
}

// Whether the words agree with all the text from a point back to just after a row, and need more.
fn Shelf.runs_back_into(self, words: [Word], from: Point, row: Int) -> Bool {
  wanted = " " + spell(words)
  readings = @readings_back(from, row + 1, wanted.size)
  not @rows[row + 1..from.row + 1].any(between => between.kind is :lost)
    and not readings.any(reading => reading.ends_with(wanted))
    and readings.any(reading => {
      before = wanted.strip_suffix(reading) else return false
      reading.starts_with(" ") or not before.ends_with(" ")
    })
}

pub fn Shelf.is_closing_cut_off(self, words: [Word], at: Point) -> Bool {
  @either_way(at, shelf => {
    gap = shelf.rows[..at.row].find_last_where(row => row.kind is :lost) else return false
    shelf.runs_back_into(words, at, gap)
  })
}

pub fn Shelf.runs_back_into_guess(self, words: [Word], at: Point) -> Bool {
  guess = @rows[..at.row].find_last_where(row => row.is_guessed) else return false
  @either_way(at, shelf => shelf.runs_back_into(words, at, guess))
}

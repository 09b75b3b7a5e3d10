// What it means for a phrase to match, for the claims on the search and on the boundaries. None of
// this runs. A closing is read backward, so for one of those, "later" and "rest" mean what comes
// before its last syllable, with the nearest first.
import ./collection { Collection, Row }
import ./positions { Position }
import ./search { Phrase }
import ./syllables { Direction, Syllable }
import ./title_pages { is_title_page }

// If some text is `partial`, it agrees with a phrase but runs out after so many whole syllables,
// and so many bytes of the next.
pub spec type Fit = whole | wrong | partial(Int, Int)

// Each syllable of the phrase is one of the text's, or several that only the ends of lines divide.
pub spec fn fit(keys: [Text], count: Int, bytes: Int, text: [Syllable]) -> Fit {
  decreases text.size

  key = keys.get(count) else return :whole
  next = text.first() else return :partial(count, bytes)
  if not (0 <= bytes <= key.size) or (bytes > 0 and not next.touches_line_start) { return :wrong }
  wanted = key.bytes[bytes..]
  if next.key.bytes == wanted { return fit(keys, count + 1, 0, text[1..]) }
  if not (next.touches_line_end and next.key.bytes.is_prefix_of(wanted)) { return :wrong }
  fit(keys, count, bytes + next.key.size, text[1..])
}

pub spec fn syllables_of(row: Row, direction: Direction) -> [Syllable] {
  if row.content is :text(line) { syllables.read(line, direction) } else { [] }
}

// What a phrase meets as it runs on into a row. A line of nothing but punctuation reads as a
// syllable without letters. A phrase passes over that, but a broken syllable can't go on in it.
pub spec fn met_in(row: Row, direction: Direction) -> [Syllable] {
  found = syllables_of(row, direction)
  if row.content is :text(line) and not line.is_empty() and found.is_empty() {
    [Syllable { key: "", start: 0, touches_line_start: false, touches_line_end: true }]
  } else {
    found
  }
}

// A syllable at which a match might begin, with all that follows it in the volumes, and all that
// would if the title pages were blank. A point on one of those has only the first reading, twice.
pub spec data Point {
  at: Position,
  rest_of_line: List<Syllable>,
  later_rows: List<Row>,
  later_in_work: List<Row>,
}

pub spec fn with_blank_title_pages(all: Collection, rows: [Row]) -> [Row] {
  rows.map(row => if is_title_page(all, row.place) { Row { ..row, content: :blank } } else { row })
}

pub spec fn as_met(rows: [Row], direction: Direction) -> [Row] {
  if direction is :forward { rows } else { rows.reversed() }
}

// These are in reading order, whichever way the phrase is read.
pub spec fn points_on(all: Collection, row: Int, direction: Direction) -> [Point] {
  rows = all.rows
  if not (0 <= row < rows.size) { return [] }
  index_of_row = Size.of(row) else return []
  line = syllables_of(rows[row], direction)
  later_rows = as_met(if direction is :forward { rows[row + 1..] } else { rows[..row] }, direction)
  later_in_work = if is_title_page(all, rows[row].place) {
    later_rows
  } else {
    with_blank_title_pages(all, later_rows)
  }

  range_list(0, line.size).map(number => {
    index = if direction is :forward { number } else { line.size - 1 - number }
    Point {
      at: Position { row: index_of_row, offset: line[index].start },
      rest_of_line: line[index..],
      later_rows,
      later_in_work,
    }
  })
}

// Every syllable of the rows from `first` up to, but not including, `end`.
pub spec fn points_in(all: Collection, first: Int, end: Int, direction: Direction) -> [Point] {
  claim every point in result { first <= point.at.row < end }
  decreases end - first

  if end <= first { return [] }
  points_in(all, first, end - 1, direction) + points_on(all, end - 1, direction)
}

pub spec fn fit_on(phrase: Phrase, rest_of_line: [Syllable], rows: [Row]) -> Fit {
  fit(phrase.keys, 0, 0, rest_of_line + rows.flat_map(row => met_in(row, phrase.direction)))
}

pub spec fn before_gap(rows: [Row]) -> [Row] {
  rows[..rows.find_where(row => row.content is :gap) else rows.size]
}

pub spec fn is_match(phrase: Phrase, rest_of_line: [Syllable], later_rows: [Row]) -> Bool {
  fit_on(phrase, rest_of_line, before_gap(later_rows)) is :whole
}

// The phrase agrees with all the text up to one of the later rows, and needs more.
pub spec fn runs_into(
  phrase: Phrase,
  rest_of_line: [Syllable],
  later_rows: [Row],
  index: Int,
) -> Bool {
  0 <= index < later_rows.size
    and index <= before_gap(later_rows).size
    and fit_on(phrase, rest_of_line, later_rows[..index]) is :partial(_, _)
}

pub spec fn is_cut_off(phrase: Phrase, rest_of_line: [Syllable], later_rows: [Row]) -> Bool {
  runs_into(phrase, rest_of_line, later_rows, before_gap(later_rows).size)
}

pub spec fn Point.is_match(self, phrase: Phrase) -> Bool {
  is_match(phrase, @rest_of_line, @later_rows) or is_match(phrase, @rest_of_line, @later_in_work)
}

pub spec fn Point.is_cut_off(self, phrase: Phrase) -> Bool {
  is_cut_off(phrase, @rest_of_line, @later_rows)
    or is_cut_off(phrase, @rest_of_line, @later_in_work)
}

pub spec fn Point.runs_into(self, phrase: Phrase, index: Int) -> Bool {
  runs_into(phrase, @rest_of_line, @later_rows, index)
    or runs_into(phrase, @rest_of_line, @later_in_work, index)
}

pub spec fn whole_matches(phrase: Phrase, points: [Point]) -> [Position] {
  opaque
  points.filter(point => point.is_match(phrase)).map(point => point.at)
}

pub spec fn cut_off_matches(phrase: Phrase, points: [Point]) -> [Position] {
  opaque
  points.filter(point => point.is_cut_off(phrase)).map(point => point.at)
}

// From one of the points, the phrase runs on into this row.
pub spec fn reaches(phrase: Phrase, points: [Point], row: Int) -> Bool {
  any point in points {
    point.runs_into(phrase, later_row_index(phrase, point.at.row, row))
  }
}

// Where one row is among the later rows of another. It's negative for a row behind the phrase.
spec fn later_row_index(phrase: Phrase, from: Int, to: Int) -> Int {
  if phrase.direction is :forward { to - from - 1 } else { from - to - 1 }
}

// Wherever the phrase's syllables stand one after another, it matches, however they're punctuated.
pub proof fn same_syllables_fit(keys: [Text], count: Int, text: [Syllable]) {
  require 0 <= count <= keys.size <= count + text.size
  require every index in count..keys.size { text[index - count].key == keys[index] }
  claim fit(keys, count, 0, text) is :whole
  decreases text.size

  if count < keys.size { same_syllables_fit(keys, count + 1, text[1..]) }
}

// A match never has other letters than the phrase's.
pub proof fn fit_has_same_letters(keys: [Text], count: Int, bytes: Int, text: [Syllable]) {
  require 0 <= count < keys.size, 0 <= bytes <= keys[count].size
  require fit(keys, count, bytes, text) is :whole
  claim (keys[count].bytes[bytes..] + keys[count + 1..].flat_map(key => key.bytes)).is_prefix_of(
    text.flat_map(syllable => syllable.key.bytes)
  )
  decreases text.size

  spec first = text[0].key.bytes
  prove text.flat_map(syllable => syllable.key.bytes)
    == first + text[1..].flat_map(syllable => syllable.key.bytes)
  if first != keys[count].bytes[bytes..] {
    fit_has_same_letters(keys, count, bytes + first.size, text[1..])
  } else if count + 1 < keys.size {
    fit_has_same_letters(keys, count + 1, 0, text[1..])
  }
}

proof fn fit_joined(keys: [Text], count: Int, bytes: Int, a: [Syllable], b: [Syllable]) {
  claim fit(keys, count, bytes, a + b) == match fit(keys, count, bytes, a) {
    :partial(later_count, later_bytes) => fit(keys, later_count, later_bytes, b)
    else => fit(keys, count, bytes, a)
  }
}

pub proof fn one_more_row(phrase: Phrase, rest: [Syllable], rows: [Row], index: Int) {
  require 0 <= index < rows.size
  claim if fit_on(phrase, rest, rows[..index]) is :partial(count, bytes) {
    fit_on(phrase, rest, rows[..index + 1])
      == fit(phrase.keys, count, bytes, met_in(rows[index], phrase.direction))
  }

  spec done = rest + rows[..index].flat_map(row => met_in(row, phrase.direction))
  fit_joined(phrase.keys, 0, 0, done, met_in(rows[index], phrase.direction))
}

// Once a phrase has agreed or differed, no later row changes that.
pub proof fn verdict_stands(phrase: Phrase, rest: [Syllable], rows: [Row], count: Int) {
  require 0 <= count <= rows.size
  claim if fit_on(phrase, rest, rows[..count]) is not :partial(_, _) {
    every more in count..=rows.size {
      fit_on(phrase, rest, rows[..more]) == fit_on(phrase, rest, rows[..count])
    }
  } by {
    prove every more in count..=rows.size {
      fit_on(phrase, rest, rows[..more]) == fit_on(phrase, rest, rows[..count])
    } by {
      spec done = rest + rows[..count].flat_map(row => met_in(row, phrase.direction))
      spec added = rows[count..more].flat_map(row => met_in(row, phrase.direction))
      fit_joined(phrase.keys, 0, 0, done, added)
    }
  }
}

pub spec fn reads_alike(phrase: Phrase, rest: [Syllable], a: [Row], b: [Row]) -> Bool {
  is_match(phrase, rest, a) == is_match(phrase, rest, b)
    and is_cut_off(phrase, rest, a) == is_cut_off(phrase, rest, b)
    and every index: Int {
      runs_into(phrase, rest, a, index) == runs_into(phrase, rest, b, index)
    }
}

// If a phrase runs into just so many rows, it doesn't matter what the others hold.
pub proof fn unread_rows_change_nothing(
  phrase: Phrase,
  rest: [Syllable],
  a: [Row],
  b: [Row],
  count: Int,
) {
  require 0 <= count <= a.size == b.size, a[..count] == b[..count]
  require not runs_into(phrase, rest, a, count)
  claim reads_alike(phrase, rest, a, b)

  prove min(before_gap(a).size, count) == min(before_gap(b).size, count)

  verdict_stands(phrase, rest, b, count)
}

pub proof fn one_more_point(phrase: Phrase, done: [Point], point: Point) {
  claim whole_matches(phrase, done + [point])
    == whole_matches(phrase, done) + if point.is_match(phrase) { [point.at] } else { [] }
  claim cut_off_matches(phrase, done + [point])
    == cut_off_matches(phrase, done) + if point.is_cut_off(phrase) { [point.at] } else { [] }
  claim every row: Int {
    reaches(phrase, done + [point], row)
      == (reaches(phrase, done, row)
        or point.runs_into(phrase, later_row_index(phrase, point.at.row, row)))
  }
}

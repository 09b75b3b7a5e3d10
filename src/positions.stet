// Points in the collection's text. One inside a line is cited by the syllable that it comes before,
// as in ka:12a.3/5, since a librarian can count those, and mending a spelling doesn't move them.
import ./collection { Collection, RowRange }
import ./places { Place }
import ./problems { Mistake }
import ./syllables

// In a line, `offset` counts bytes. In a gap, it's 0 or `inside_gap`.
pub data Position { row: Size, offset: Size = 0 }

pub Position is Ordered

// Text that was lost lies on both sides of this offset.
pub const inside_gap = 1

pub fn cite(all: Collection, position: Position) -> Text {
  // Nearly every passage is a whole row, which would take too long to divide.
  if position.offset == 0 { return all.cite(all.rows[position.row].place) }
  row = DividedRow(all, position.row)
  row.cite(row.number_at(position.offset))
}

pub fn cite_last(all: Collection, last: Position) -> Text {
  row = DividedRow(all, last.row)
  row.cite_last(row.number_at(last.offset))
}

// A row that's divided into syllables just once, however many points in it are cited. `starts` has
// the offset of each syllable.
pub type DividedRow { place: Text, pub readonly starts: List<Size> }

pub fn DividedRow.new(all: Collection, row: Size) -> DividedRow {
  DividedRow { place: all.cite(all.rows[row].place), starts: syllable_starts(all, row) }
}

// Returns the number of the syllable that's at an offset, counting from 1, or 0 if there are none.
pub fn DividedRow.number_at(self, offset: Size) -> Size {
  @starts.partition_point(start => start <= offset)
}

// Cites the point before a syllable. A line alone means its start, so the first needs no number.
pub fn DividedRow.cite(self, number: Size) -> Text {
  if number <= 1 { @place } else { @cite_last(number) }
}

// Cites the last thing that a work keeps. A line alone would mean all of it, so even its first
// syllable has a number.
pub fn DividedRow.cite_last(self, number: Size) -> Text {
  if number == 0 { @place } else { "{@place}/{number}" }
}

// A citation that has no syllable stands for the start of its leaf, side or line.
pub fn parse(all: Collection, text: Str) -> Position {
  (citation, syllable) = text.cut('/')
  (place, range) = parse_place(all, citation)
  content = all.rows[range.first].content
  digits = syllable
    else return Position { row: range.first, offset: if content is :gap { inside_gap } else { 0 } }

  (:line(_, _), :text(line)) = (place.part, content)
    else fail Mistake { message: "{citation} isn't a transcribed line, so it has no syllables" }
  counted = syllables.split(line)
  chosen = counted.get(places.parse_ordinal(digits) - 1) else fail Mistake {
    message: "{citation} has only {counted.size.with_noun("syllable", "syllables")}",
  }

  Position { row: range.first, offset: chosen.start }
}

// Returns the start of the last thing that a citation takes in: a syllable, or a row that has none.
// If all that it names is lost, the position is inside the gap.
pub fn parse_last(all: Collection, text: Str) -> Position {
  if text.has('/') { return parse(all, text) }
  (_, range) = parse_place(all, text)
  row = range.end - 1
  is_lost = all.rows[range.first..range.end].all(each => each.content is :gap)
  Position {
    row,
    offset: if is_lost { inside_gap } else { syllable_starts(all, row).last() else 0 },
  }
}

fn parse_place(all: Collection, citation: Str) -> (Place, RowRange) {
  // No decision is at a line that's neither transcribed nor in a marked gap.
  claim if succeeds and result.0.part is :line(_, _) {
    every row in all.rows[result.1.first..result.1.end] {
      row.content is :gap or (row.content is :text(_) and row.place == result.0)
    }
  }

  place = places.parse(citation, all.shelf)
  range = all.rows_between(place, place)
  if range.first >= range.end {
    fail Mistake { message: "{citation} isn't in the transcriptions" }
  }

  (place, range)
}

pub fn is_inside_gap(all: Collection, position: Position) -> Bool {
  position.offset == inside_gap and all.rows.get(position.row)?.content is some(:gap)
}

// Returns where a work ends, given the last thing that it keeps. That's where another would begin
// at the line's next syllable, or else the start of the next row, even if there's no such row.
pub fn after(all: Collection, last: Position) -> Position {
  // The work keeps that last thing, and no syllable after it, and the cut is at a syllable's start.
  claim if is_inside_gap(all, last) {
    result == last
  } else {
    last < result
      and (every start in syllable_starts(all, last.row) {
        start <= last.offset or result <= Position { ..last, offset: start }
      })
      and (result == Position { row: last.row + 1 }
        or (result.row == last.row and syllable_starts(all, last.row).has(result.offset)))
  }

  if is_inside_gap(all, last) { return last }
  next = syllable_starts(all, last.row).filter(start => start > last.offset).min()
  if next is some(offset) { Position { ..last, offset } } else { Position { row: last.row + 1 } }
}

fn syllable_starts(all: Collection, row: Size) -> List<Size> {
  :text(line) = all.rows[row].content else return []
  syllables.split(line).map(syllable => syllable.start)
}

// Points in the collection's text. One inside a line is cited by the syllable that it comes before,
// as in ka:12a.3/5, since a librarian can count those, and mending a spelling doesn't move them.
import ./collection { Collection }
import ./places
import ./problems { Mistake }
import ./syllables

// In a line, `offset` counts bytes. In a gap, it's 0 or `inside_gap`.
pub data Position { row: Size, offset: Size = 0 }

pub Position is Ordered

// Text that was lost lies on both sides of this offset.
pub const inside_gap = 1

pub fn cite(all: Collection, position: Position) -> Text {
  row = all.rows[position.row]
  place = all.cite(row.place)
  :text(line) = row.content else return place
  if position.offset == 0 { return place }
  "{place}/{syllables.split(line).count(syllable => syllable.start <= position.offset)}"
}

// A citation that has no syllable stands for the start of its leaf, side or line.
pub fn parse(all: Collection, text: Str) -> Position {
  (citation, syllable) = text.cut('/')
  place = places.parse(citation, all.shelf)
  range = all.rows_between(place, place)
  if range.first >= range.end {
    fail Mistake { message: "{citation} isn't in the transcriptions" }
  }

  content = all.rows[range.first].content
  digits = syllable
    else return Position { row: range.first, offset: if content is :gap { inside_gap } else { 0 } }

  (:line(_, _), :text(line)) = (place.part, content)
    else fail Mistake { message: "{citation} isn't a transcribed line, so it has no syllables" }
  counted = syllables.split(line)
  chosen = counted.get(places.parse_ordinal(digits) - 1) else fail Mistake {
    message: "{citation} has only {counted.size.with_noun("syllable", "syllables")}",
  }

  Position { row: range.first, offset: chosen.start }
}

// Cuts the rows at the boundaries.
import ./collection { Content, Row }
import ./places { Place }
import ./positions { Position }

// A row, or the part of one that lies on one side of a boundary.
pub data Passage { start: Position, place: Place, content: Content }

// The bytes of some text, each with the place that it's cited by.
spec fn cited(place: Place, content: Content) -> [(Place, u8)] {
  if content is :text(text) { text.bytes.map(byte => (place, byte)) } else { [] }
}

spec fn cited_rows(rows: [Row]) -> [(Place, u8)] {
  rows.flat_map(row => cited(row.place, row.content))
}

spec fn cited_part(part: [Passage]) -> [(Place, u8)] {
  part.flat_map(passage => cited(passage.place, passage.content))
}

spec fn cited_parts(parts: [List<Passage>]) -> [(Place, u8)] {
  parts.flat_map(part => cited_part(part))
}

// The rest of a row, from an offset on.
spec fn cited_from(row: Row, offset: Int) -> [(Place, u8)] {
  if row.content is :text(text) and 0 <= offset <= text.size {
    text.bytes[offset..].map(byte => (row.place, byte))
  } else {
    []
  }
}

spec fn starts_in_place(rows: [Row], part: [Passage]) -> Bool {
  every passage in part {
    passage.start.row < rows.size and rows[passage.start.row].place == passage.place
  }
}

// Returns the passages before the first cut, and then those after each cut, which have to be in
// order. A gap that's cut appears on both sides, since each has lost some text.
pub fn cut(rows: [Row], cuts: [Position]) -> List<List<Passage>> {
  require cuts.is_sorted()

  // Wherever the cuts fall, no byte is lost, repeated, changed, moved or given another place.
  claim cited_parts(result) == cited_rows(rows)

  // A reference is written from a passage's start, so that has to be in the same place.
  claim every each_part in result { starts_in_place(rows, each_part) }

  var parts = List<List<Passage>>(), part = List<Passage>()
  for index, row in rows {
    // What has been handed out so far is exactly the rows that are done.
    invariant cited_parts(parts) + cited_part(part) == cited_rows(rows[..index])

    var offset: Size = 0
    while cuts.get(parts.size) is some(next) and next.row == index {
      invariant cited_parts(parts) + cited_part(part) + cited_from(row, offset)
        == cited_rows(rows[..index]) + cited(row.place, row.content)
      invariant offset == 0
        or (parts.size > 0 and cuts[parts.size - 1] == Position { row: index, offset })

      if next.offset > offset or (next.offset > 0 and row.content is :gap) {
        part.push(excerpt(row, Position { row: index, offset }, next.offset))
      }

      offset = next.offset
      parts.push(part)
      part = []
    }

    part.push(excerpt(row, Position { row: index, offset }, none))
  }

  parts.push(part)
  parts.grow_to(cuts.size + 1, [])  // The other cuts are at the very end.
  parts
}

fn excerpt(row: Row, start: Position, end: Size?) -> Passage {
  content: Content = match row.content {
    :text(line) => :text(line[start.offset..(end else line.size)])
    :blank => :blank
    :gap => :gap
  }

  Passage { start, place: row.place, content }
}

// Cuts the rows at the boundaries.
import ./collection { Content, Row }
import ./places { Place }
import ./positions { Position }

// A row, or the part of one that lies on one side of a boundary.
pub data Passage { start: Position, place: Place, content: Content }

// Returns the passages before the first cut, and then those after each cut, which have to be in
// order. A gap that's cut appears on both sides, since each has lost some text.
pub fn cut(rows: [Row], cuts: [Position]) -> List<List<Passage>> {
  var parts = List<List<Passage>>(), part = List<Passage>()
  for index, row in rows {
    var offset: Size = 0
    while cuts.get(parts.size) is some(next) and next.row == index {
      if next.offset > offset or (next.offset > 0 and row.content is :gap) {
        part.push(excerpt(row, Position { row: index, offset }, next.offset))
      }

      offset = next.offset
      parts.push(part)
      part = []
    }

    part.push(excerpt(row, Position { row: index, offset }, none))
  }

  parts.push(part)
  parts.grow_to(cuts.size + 1, [])  // The other cuts are at the very end.
  parts
}

fn excerpt(row: Row, start: Position, end: Size?) -> Passage {
  content: Content = match row.content {
    :text(line) => :text(line[start.offset..(end else line.size)])
    :blank => :blank
    :gap => :gap
  }

  Passage { start, place: row.place, content }
}

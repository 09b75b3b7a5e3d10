// Turns the leaves into rows, with a gap for each leaf, side or line that's missing.
part of collection

fn lay_out(shelf: [Volume], leaves: [Leaf]) -> List<Row> {
  proved require leaves.all_distinct(leaf => leaf.id)

  // There's a row for each line and each gap, and for nothing else, and no place comes twice.
  claim every row: Row { result.has(row) == is_called_for(shelf, leaves, row) }
  claim are_in_order(result)

  // Whatever that rule says, no line is left out, and every lost leaf is marked.
  claim every i in 1..result.size {
    result[i - 1].place.first_key() <= result[i].place.first_key()
  }

  claim every leaf in leaves {
    every line in leaf.lines {
      result.has(Row {
        place: Place { leaf: leaf.id, part: :line(line.side, line.number) },
        content: :text(line.text),
      })
    }
  }

  claim every id: LeafId {
    if is_lost(shelf, leaves, id) { result.has(Row { place: Place { leaf: id }, content: :gap }) }
  }

  var rows = leaves.flat_map(leaf => rows_of(leaf))
  spec transcribed = rows
  prove every row: Row {
    rows.has(row) == any leaf in leaves { is_row_of(leaf, row) }
  }

  prove rows.all_distinct(row => row.place) by { distinct_rows(leaves) }
  missing = missing_leaves(shelf, leaves)
  for index, leaf in missing {
    invariant rows
      == transcribed + missing[..index].map(id => Row { place: Place { leaf: id }, content: :gap })

    rows.push(Row { place: Place { leaf }, content: :gap })
  }

  rows.sort_by(row => row.place.first_key())
  prove every row: Row { rows.has(row) == is_called_for(shelf, leaves, row) }
  prove every later in 0..rows.size {
    every earlier in 0..later {
      rows[earlier].place.last_key() < rows[later].place.first_key()
    }
  } by {
    never_overlap(shelf, leaves, rows[earlier], rows[later])
  }

  rows
}

proof fn never_overlap(shelf: [Volume], leaves: [Leaf], a: Row, b: Row) {
  require leaves.all_distinct(leaf => leaf.id)
  require is_called_for(shelf, leaves, a), is_called_for(shelf, leaves, b)
  require a.place != b.place, a.place.first_key() <= b.place.first_key()
  claim a.place.last_key() < b.place.first_key()
}

proof fn distinct_rows(leaves: [Leaf]) {
  require leaves.all_distinct(leaf => leaf.id)
  require every leaf in leaves { rows_of(leaf) returns _ }
  claim leaves.flat_map(leaf => rows_of(leaf)).all_distinct(row => row.place)
}

// Each row ends before the next begins.
pub spec fn are_in_order(rows: [Row]) -> Bool {
  every later in 0..rows.size {
    every earlier in 0..later {
      rows[earlier].place.last_key() < rows[later].place.first_key()
    }
  }
}

spec fn is_called_for(shelf: [Volume], leaves: [Leaf], row: Row) -> Bool {
  if row.place.part is :whole {
    row.content is :gap and is_missing(shelf, leaves, row.place.leaf)
  } else {
    any leaf in leaves { is_row_of(leaf, row) }
  }
}

// A leaf has a row for each line that it has or skips, and for each side without lines.
spec fn is_row_of(leaf: Leaf, row: Row) -> Bool {
  row.place.leaf == leaf.id and match (row.place.part, row.content) {
    (:line(side, number), :text(text)) => leaf.lines.has(Line { side, number, text })
    (:line(side, number), :gap) => is_skipped(leaf, side, number)
    (:side(side), :blank) => has_no_lines(leaf, side) and leaf.blank_sides.has(side)
    (:side(side), :gap) => has_no_lines(leaf, side) and not leaf.blank_sides.has(side)
    else => false
  }
}

spec fn has_no_lines(leaf: Leaf, side: Side) -> Bool {
  every line in leaf.lines { line.side != side }
}

spec fn is_skipped(leaf: Leaf, side: Side, number: Int) -> Bool {
  (every line in leaf.lines { line.side != side or line.number != number })
    and any line in leaf.lines { line.side == side and line.number > number }
}

// Nobody transcribed this leaf, though the list of volumes or a later turn calls for it.
spec fn is_missing(shelf: [Volume], leaves: [Leaf], id: LeafId) -> Bool {
  id.volume < shelf.size
    and id.number <= shelf[id.volume].last_leaf
    and (every leaf in leaves { leaf.id != id })
    and (id.turn == 1 or any leaf in leaves {
      leaf.id.numbered() == id.numbered() and 1 < id.turn < leaf.id.turn
    })
}

// The list of volumes calls for this leaf, and it hasn't been transcribed.
spec fn is_lost(shelf: [Volume], leaves: [Leaf], id: LeafId) -> Bool {
  id.volume < shelf.size
    and id.number <= shelf[id.volume].last_leaf
    and id.turn == 1
    and every leaf in leaves { leaf.id != id }
}

fn missing_leaves(shelf: [Volume], leaves: [Leaf]) -> List<LeafId> {
  claim every id: LeafId { result.has(id) == is_missing(shelf, leaves, id) }
  claim result.all_distinct(id => id)

  present = Set.of(leaves.map(leaf => leaf.id))
  turns = last_turns(leaves)
  var missing = List<LeafId>()
  for volume, listed in shelf {
    // The lost leaves of the earlier volumes have all been listed.
    invariant every id: LeafId {
      missing.has(id) == (is_missing(shelf, leaves, id) and id.volume < volume)
    }

    for number in 1..listed.last_leaf + 1 {
      invariant every id: LeafId {
        missing.has(id)
          == (is_missing(shelf, leaves, id)
            and (id.volume < volume or (id.volume == volume and id.number < number)))
      }

      invariant missing.all_distinct(id => id)

      first = LeafId { volume, number }
      if not present.has(first) { missing.push(first) }
      missing.append(skipped_turns(first, turns.get(first.numbered()) else 1, present))
    }
  }

  missing
}

// Returns the highest turn of each volume and leaf number.
fn last_turns(leaves: [Leaf]) -> Map<(Size, Number), Int> {
  claim every leaf in leaves {
    result.get(leaf.id.numbered()) is some(last) and leaf.id.turn <= last
  }

  claim every numbered, last in result {
    last == 1 or any leaf in leaves { leaf.id.numbered() == numbered and leaf.id.turn == last }
  }

  var turns = Map<(Size, Number), Int>()
  for index, leaf in leaves {
    invariant every done in leaves[..index] {
      turns.get(done.id.numbered()) is some(last) and done.id.turn <= last
    }

    invariant every numbered, last in turns {
      last == 1 or any done in leaves { done.id.numbered() == numbered and done.id.turn == last }
    }

    edit turn = turns.get_or_insert(leaf.id.numbered(), 1)
    turn = max(turn, leaf.id.turn)
  }

  turns
}

// A leaf that's headed 12~3 shows that there was a 12~2.
fn skipped_turns(first: LeafId, last_turn: Int, present: Set<LeafId>) -> List<LeafId> {
  claim every id: LeafId {
    result.has(id)
      == (id.numbered() == first.numbered() and 1 < id.turn < last_turn and not present.has(id))
  }

  claim result.all_distinct(id => id)

  var skipped = List<LeafId>()
  for turn in 2..last_turn {
    id = LeafId { ..first, turn }
    if not present.has(id) { skipped.push(id) }
  }

  skipped
}

fn rows_of(leaf: Leaf) -> List<Row> {
  claim every row: Row { result.has(row) == is_row_of(leaf, row) }
  claim result.all_distinct(row => row.place)

  lines = leaf.lines.map(line => Row {
    place: Place { leaf: leaf.id, part: :line(line.side, line.number) },
    content: :text(line.text),
  })

  lines + unwritten_rows(leaf, :a) + unwritten_rows(leaf, :b)
}

spec fn is_on(row: Row, side: Side) -> Bool {
  match row.place.part {
    :whole => false
    :side(its) | :line(its, _) => its == side
  }
}

// Returns one row for a side that has no lines, or else a gap for each line number that it skips.
fn unwritten_rows(leaf: Leaf, side: Side) -> List<Row> {
  claim every row: Row {
    result.has(row) == (is_row_of(leaf, row) and is_on(row, side) and row.content is not :text(_))
  }

  claim result.all_distinct(row => row.place)

  numbers = leaf.lines.filter_map(line => if line.side == side { line.number } else { none })
  last = numbers.max() else {
    content: Content = if leaf.blank_sides.has(side) { :blank } else { :gap }
    return [Row { place: Place { leaf: leaf.id, part: :side(side) }, content }]
  }

  var rows = List<Row>()
  for number in 1..last {
    invariant every row: Row {
      rows.has(row)
        == (row.place.leaf == leaf.id
          and row.content is :gap
          and row.place.part is :line(its, skipped)
          and its == side
          and skipped < number
          and not numbers.has(skipped))
    }

    if numbers.has(number) { continue }
    rows.push(Row { place: Place { leaf: leaf.id, part: :line(side, number) }, content: :gap })
  }

  rows
}

spec fn some_row_of(leaf: Leaf) -> Row {
  claim is_row_of(leaf, result)

  line = leaf.lines.first() else return Row {
    place: Place { leaf: leaf.id, part: :side(:a) },
    content: if leaf.blank_sides.has(:a) { :blank } else { :gap },
  }

  Row {
    place: Place { leaf: leaf.id, part: :line(line.side, line.number) },
    content: :text(line.text),
  }
}

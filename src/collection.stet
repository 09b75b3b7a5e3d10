// Puts all the leaves in reading order, as one list of rows, and marks what's missing.
import ./places { LeafId, Place, Side }
import ./transcription { Leaf }
import ./volumes { Number, Volume }

pub type Content = text(Text) | blank | gap

// A transcribed line, a blank side, or a leaf, side or line that's missing.
pub data Row { place: Place, content: Content }

pub data Note { beside: Place, text: Text }

// A leaf whose heading was the same as another's, so that its turn had to be guessed.
pub data Twin { id: LeafId, source: Text, first_id: LeafId, first_source: Text, is_copy: Bool }

pub data Collection { shelf: List<Volume>, rows: List<Row>, notes: List<Note>, twins: List<Twin> }

pub fn Collection.new(take shelf: List<Volume>, take leaves: List<Leaf>) -> Collection {
  twins = separate_twins(edit leaves)
  leaves.sort_by(leaf => leaf.id)
  rows = lay_out(shelf, leaves)
  Collection { shelf, rows, notes: leaves.flat_map(leaf => notes_of(leaf)), twins }
}

pub fn Collection.cite(self, place: Place) -> Text { place.cite(@shelf) }

// A leaf keeps all but its turn. That changes just if its heading is a repeat, and then it's
// listed.
spec fn is_kept(given: [Leaf], index: Int, leaf: Leaf, twins: [Twin]) -> Bool {
  0 <= index < given.size
    and leaf.lines == given[index].lines
    and leaf.blank_sides == given[index].blank_sides
    and leaf.notes == given[index].notes
    and leaf.id.numbered() == given[index].id.numbered()
    and if any earlier in 0..index { given[earlier].id == given[index].id } {
      leaf.id.turn > given[index].id.turn and any twin in twins { twin.id == leaf.id }
    } else {
      leaf.id == given[index].id
    }
}

// A repeated heading gets the next turn that's free, so no turn that a transcriber wrote changes.
fn separate_twins(edit leaves: [Leaf]) -> List<Twin> {
  claim leaves.all_distinct(leaf => leaf.id)
  claim every index in 0..leaves.size { is_kept(old leaves, index, leaves[index], result) }
  claim every twin in result {
    any leaf in leaves { leaf.id == twin.id }
  }

  var turns = last_turns(leaves), first_with = Map<LeafId, Size>(), twins = List<Twin>()
  for index in 0..leaves.size {
    invariant every at in index..leaves.size { leaves[at] == (old leaves)[at] }
    invariant every at in 0..index { is_kept(old leaves, at, leaves[at], twins) }
    invariant every twin in twins {
      any at in 0..index { leaves[at].id == twin.id }
    }

    invariant every leaf in leaves {
      turns.get(leaf.id.numbered()) is some(last) and leaf.id.turn <= last
    }

    invariant every at in 0..index { first_with.has((old leaves)[at].id) }
    invariant every id, at in first_with { at < index and (old leaves)[at].id == id }
    invariant every at in 0..index {
      leaves[at].id == (old leaves)[at].id or every leaf in old leaves { leaf.id != leaves[at].id }
    }

    invariant every at in 0..index {
      every earlier in 0..at { leaves[earlier].id != leaves[at].id }
    }

    invariant every leaf in old leaves {
      turns.get(leaf.id.numbered()) is some(last) and leaf.id.turn <= last
    }

    first = first_with.get_or_insert(leaves[index].id, index)
    if first == index { continue }

    edit turn =
      turns.get(leaves[index].id.numbered()) else panic("every leaf's number has a last turn")
    turn += 1
    leaves[index].id.turn = turn
    twins.push(Twin {
      id: leaves[index].id,
      source: leaves[index].source,
      first_id: leaves[first].id,
      first_source: leaves[first].source,
      is_copy: leaves[index].lines == leaves[first].lines,
    })
  }

  twins
}

// Returns the highest turn of each volume and leaf number.
fn last_turns(leaves: [Leaf]) -> Map<(Size, Number), Int> {
  claim every leaf in leaves {
    result.get(leaf.id.numbered()) is some(last) and leaf.id.turn <= last
  }

  claim every numbered, last in result {
    last == 1 or any leaf in leaves { leaf.id.numbered() == numbered and leaf.id.turn == last }
  }

  var turns = Map<(Size, Number), Int>()
  for index, leaf in leaves {
    invariant every done in leaves[..index] {
      turns.get(done.id.numbered()) is some(last) and done.id.turn <= last
    }

    invariant every numbered, last in turns {
      last == 1 or any done in leaves { done.id.numbered() == numbered and done.id.turn == last }
    }

    edit turn = turns.get_or_insert(leaf.id.numbered(), 1)
    turn = max(turn, leaf.id.turn)
  }

  turns
}

fn lay_out(shelf: [Volume], leaves: [Leaf]) -> List<Row> {
  // The rows are in order, no line is left out, and every lost leaf is marked.
  claim every i in 1..result.size {
    result[i - 1].place.first_key() <= result[i].place.first_key()
  }

  claim every leaf in leaves {
    every line in leaf.lines {
      result.has(Row {
        place: Place { leaf: leaf.id, part: :line(line.side, line.number) },
        content: :text(line.text),
      })
    }
  }

  claim every id: LeafId {
    if is_lost(shelf, leaves, id) { result.has(Row { place: Place { leaf: id }, content: :gap }) }
  }

  var rows = leaves.flat_map(leaf => rows_of(leaf))
  for leaf in missing_leaves(shelf, leaves) {
    rows.push(Row { place: Place { leaf }, content: :gap })
  }

  rows.sort_by(row => row.place.first_key())
  rows
}

// The list of volumes calls for this leaf, and it hasn't been transcribed.
spec fn is_lost(shelf: [Volume], leaves: [Leaf], id: LeafId) -> Bool {
  id.volume < shelf.size
    and id.number <= shelf[id.volume].last_leaf
    and id.turn == 1
    and every leaf in leaves { leaf.id != id }
}

fn missing_leaves(shelf: [Volume], leaves: [Leaf]) -> List<LeafId> {
  claim every id: LeafId {
    if is_lost(shelf, leaves, id) { result.has(id) }
  }

  claim every id in result {
    every leaf in leaves { leaf.id != id }
  }

  present = Set.of(leaves.map(leaf => leaf.id))
  turns = last_turns(leaves)
  var missing = List<LeafId>()
  for volume, listed in shelf {
    invariant every id in missing { not present.has(id) }

    // The lost leaves of the earlier volumes have all been listed.
    invariant every id: LeafId {
      if is_lost(shelf, leaves, id) and id.volume < volume { missing.has(id) }
    }

    for number in 1..listed.last_leaf + 1 {
      invariant every id: LeafId {
        if is_lost(shelf, leaves, id)
            and (id.volume < volume or (id.volume == volume and id.number < number)) {
          missing.has(id)
        }
      }

      first = LeafId { volume, number }
      if not present.has(first) { missing.push(first) }
      missing.append(skipped_turns(first, turns.get(first.numbered()) else 1, present))
    }
  }

  missing
}

// A leaf that's headed 12~3 shows that there was a 12~2.
fn skipped_turns(first: LeafId, last_turn: Int, present: Set<LeafId>) -> List<LeafId> {
  claim every id in result { not present.has(id) }

  var skipped = List<LeafId>()
  for turn in 2..last_turn {
    id = LeafId { ..first, turn }
    if not present.has(id) { skipped.push(id) }
  }

  skipped
}

fn rows_of(leaf: Leaf) -> List<Row> {
  lines = leaf.lines.map(line => Row {
    place: Place { leaf: leaf.id, part: :line(line.side, line.number) },
    content: :text(line.text),
  })

  lines + unwritten_rows(leaf, :a) + unwritten_rows(leaf, :b)
}

// Returns one row for a side that has no lines, or else a gap for each line number that it skips.
fn unwritten_rows(leaf: Leaf, side: Side) -> List<Row> {
  numbers = leaf.lines.filter_map(line => if line.side == side { line.number } else { none })
  last = numbers.max() else {
    content: Content = if leaf.blank_sides.has(side) { :blank } else { :gap }
    return [Row { place: Place { leaf: leaf.id, part: :side(side) }, content }]
  }

  var rows = List<Row>()
  for number in 1..last {
    if numbers.has(number) { continue }
    rows.push(Row { place: Place { leaf: leaf.id, part: :line(side, number) }, content: :gap })
  }

  rows
}

fn notes_of(leaf: Leaf) -> List<Note> {
  leaf.notes.map(note => Note {
    beside: Place { leaf: leaf.id, part: note.beside },
    text: note.text,
  })
}

// The rows from `first` up to, but not including, `end`.
pub data RowRange { first: Size, end: Size }

// Returns the rows that overlap the stretch from the start of one place to the end of another.
pub fn Collection.rows_between(self, from: Place, to: Place) -> RowRange {
  RowRange {
    first: @rows.partition_point(row => row.place.last_key() < from.first_key()),
    end: @rows.partition_point(row => row.place.first_key() <= to.last_key()),
  }
}

// Returns the rows that could be in a range, whichever way its leaves in a guessed order belong.
pub fn Collection.in_any_order(self, range: RowRange) -> RowRange {
  (first, last) = (@rows_with_twins(range.first), @rows_with_twins(range.end - 1))
  RowRange { first: first.first, end: last.end }
}

// Returns just one row, or all that have its leaf's number if the order of those is a guess.
fn Collection.rows_with_twins(self, row: Size) -> RowRange {
  leaf = @rows[row].place.leaf
  if not @twins.any(twin => twin.id.numbered() == leaf.numbered()) {
    return RowRange { first: row, end: row + 1 }
  }

  @rows_between(
    Place { leaf: LeafId { ..leaf, turn: 1 } },
    Place { leaf: LeafId { ..leaf, turn: @last_turn(leaf) } },
  )
}

// Returns the turn of the last leaf that has the same volume and number as this one.
pub fn Collection.last_turn(self, leaf: LeafId) -> Int {
  end = @rows.partition_point(row => row.place.leaf <= LeafId { ..leaf, turn: Int.max_value() })
  @rows[end - 1].place.leaf.turn
}

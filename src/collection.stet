// Puts all the leaves in reading order, as one list of rows, and marks what's missing.
import ./places { LeafId, Place, Side }
import ./transcription { Leaf, Line }
import ./volumes { Number, Volume }

pub type Content = text(Text) | blank | gap

// A transcribed line, a blank side, or a leaf, side or line that's missing.
pub data Row { place: Place, content: Content }

pub data Note { beside: Place, text: Text }

// A leaf whose heading was the same as another's, so that its turn had to be guessed.
pub data Twin { id: LeafId, source: Text, first_id: LeafId, first_source: Text, is_copy: Bool }

pub type Collection {
  pub readonly shelf: List<Volume>,
  pub readonly rows: List<Row>,
  pub readonly notes: List<Note>,
  pub readonly twins: List<Twin>,
}
  claim are_in_order(@rows)
  claim every twin in @twins {
    any row in @rows { row.place.leaf == twin.id }
  }

pub fn Collection.new(take shelf: List<Volume>, take leaves: List<Leaf>) -> Collection {
  claim result.shelf == old shelf
  claim result.notes.size == (old leaves).sum(leaf => leaf.notes.size)
  claim any filed: List<Leaf> { is_made_from(result, old leaves, filed) }

  twins = separate_twins(edit leaves)
  spec filed = leaves
  prove filed.sum(leaf => leaf.notes.size) == (old leaves).sum(leaf => leaf.notes.size)
  leaves.sort_by(leaf => leaf.id)
  proof permutation_distinct(leaves, filed, leaf => leaf.id)
  rows = lay_out(shelf, leaves)
  prove every leaf in leaves { filed.has(leaf) }
  prove every leaf in filed { leaves.has(leaf) }
  prove every row: Row {
    is_called_for(shelf, leaves, row) == is_called_for(shelf, filed, row)
  }

  prove every leaf in filed {
    any row in rows { row.place.leaf == leaf.id }
  } by {
    spec row = some_row_of(leaf)
    prove is_row_of(leaf, row) and rows.has(row)
  }

  all = Collection { shelf, rows, notes: notes_of(leaves), twins }
  prove is_made_from(all, old leaves, filed)
  all
}

spec fn some_row_of(leaf: Leaf) -> Row {
  claim is_row_of(leaf, result)

  line = leaf.lines.first() else return Row {
    place: Place { leaf: leaf.id, part: :side(:a) },
    content: if leaf.blank_sides.has(:a) { :blank } else { :gap },
  }

  Row {
    place: Place { leaf: leaf.id, part: :line(line.side, line.number) },
    content: :text(line.text),
  }
}

// The rows and notes are those of `filed`, which has the given leaves under turns of their own.
spec fn is_made_from(all: Collection, given: [Leaf], filed: [Leaf]) -> Bool {
  filed.size == given.size
    and filed.all_distinct(leaf => leaf.id)
    and (every index, leaf in filed { is_kept(given, index, leaf, all.twins) })
    and (every twin in all.twins { is_renumbered(given, filed, twin.id) })
    and (every row: Row { all.rows.has(row) == is_called_for(all.shelf, filed, row) })
    and every leaf in filed { has_notes_of(all.notes, leaf) }
}

pub fn Collection.cite(self, place: Place) -> Text { place.cite(@shelf) }

// A leaf keeps all but its turn. That changes just if its heading is a repeat, and then it's
// listed.
spec fn is_kept(given: [Leaf], index: Int, leaf: Leaf, twins: [Twin]) -> Bool {
  0 <= index < given.size
    and leaf.lines == given[index].lines
    and leaf.blank_sides == given[index].blank_sides
    and leaf.notes == given[index].notes
    and leaf.id.numbered() == given[index].id.numbered()
    and if any earlier in 0..index { given[earlier].id == given[index].id } {
      leaf.id.turn > given[index].id.turn and any twin in twins { twin.id == leaf.id }
    } else {
      leaf.id == given[index].id
    }
}

spec fn is_renumbered(given: [Leaf], filed: [Leaf], id: LeafId) -> Bool {
  given.size == filed.size and any at in 0..filed.size { filed[at].id == id and given[at].id != id }
}

// A repeated heading gets the next turn that's free, so no turn that a transcriber wrote changes.
fn separate_twins(edit leaves: [Leaf]) -> List<Twin> {
  claim leaves.all_distinct(leaf => leaf.id)
  claim every index in 0..leaves.size { is_kept(old leaves, index, leaves[index], result) }
  claim every twin in result { is_renumbered(old leaves, leaves, twin.id) }

  var turns = last_turns(leaves), first_with = Map<LeafId, Size>(), twins = List<Twin>()
  for index in 0..leaves.size {
    invariant every at in index..leaves.size { leaves[at] == (old leaves)[at] }
    invariant every at in 0..index { is_kept(old leaves, at, leaves[at], twins) }
    invariant every twin in twins {
      any at in 0..index { leaves[at].id == twin.id and (old leaves)[at].id != twin.id }
    }

    invariant every leaf in leaves {
      turns.get(leaf.id.numbered()) is some(last) and leaf.id.turn <= last
    }

    invariant every at in 0..index { first_with.has((old leaves)[at].id) }
    invariant every id, at in first_with { at < index and (old leaves)[at].id == id }

    // A guessed turn is one that no heading has, so it can't meet a leaf that comes later.
    invariant every at in 0..index {
      leaves[at].id == (old leaves)[at].id or every leaf in old leaves { leaf.id != leaves[at].id }
    }

    invariant every at in 0..index {
      every earlier in 0..at { leaves[earlier].id != leaves[at].id }
    }

    invariant every leaf in old leaves {
      turns.get(leaf.id.numbered()) is some(last) and leaf.id.turn <= last
    }

    first = first_with.get_or_insert(leaves[index].id, index)
    if first == index { continue }

    edit turn =
      turns.get(leaves[index].id.numbered()) else panic("every leaf's number has a last turn")
    turn += 1
    leaves[index].id.turn = turn
    twins.push(Twin {
      id: leaves[index].id,
      source: leaves[index].source,
      first_id: leaves[first].id,
      first_source: leaves[first].source,
      is_copy: leaves[index].lines == leaves[first].lines,
    })
  }

  twins
}

// Returns the highest turn of each volume and leaf number.
fn last_turns(leaves: [Leaf]) -> Map<(Size, Number), Int> {
  claim every leaf in leaves {
    result.get(leaf.id.numbered()) is some(last) and leaf.id.turn <= last
  }

  claim every numbered, last in result {
    last == 1 or any leaf in leaves { leaf.id.numbered() == numbered and leaf.id.turn == last }
  }

  var turns = Map<(Size, Number), Int>()
  for index, leaf in leaves {
    invariant every done in leaves[..index] {
      turns.get(done.id.numbered()) is some(last) and done.id.turn <= last
    }

    invariant every numbered, last in turns {
      last == 1 or any done in leaves { done.id.numbered() == numbered and done.id.turn == last }
    }

    edit turn = turns.get_or_insert(leaf.id.numbered(), 1)
    turn = max(turn, leaf.id.turn)
  }

  turns
}

fn lay_out(shelf: [Volume], leaves: [Leaf]) -> List<Row> {
  proved require leaves.all_distinct(leaf => leaf.id)

  // There's a row for each line and each gap, and for nothing else, and no place comes twice.
  claim every row: Row { result.has(row) == is_called_for(shelf, leaves, row) }
  claim are_in_order(result)

  // Whatever that rule says, no line is left out, and every lost leaf is marked.
  claim every i in 1..result.size {
    result[i - 1].place.first_key() <= result[i].place.first_key()
  }

  claim every leaf in leaves {
    every line in leaf.lines {
      result.has(Row {
        place: Place { leaf: leaf.id, part: :line(line.side, line.number) },
        content: :text(line.text),
      })
    }
  }

  claim every id: LeafId {
    if is_lost(shelf, leaves, id) { result.has(Row { place: Place { leaf: id }, content: :gap }) }
  }

  var rows = leaves.flat_map(leaf => rows_of(leaf))
  spec transcribed = rows
  prove every row: Row {
    rows.has(row) == any leaf in leaves { is_row_of(leaf, row) }
  }

  prove rows.all_distinct(row => row.place) by { distinct_rows(leaves) }
  missing = missing_leaves(shelf, leaves)
  for index, leaf in missing {
    invariant rows
      == transcribed + missing[..index].map(id => Row { place: Place { leaf: id }, content: :gap })

    rows.push(Row { place: Place { leaf }, content: :gap })
  }

  rows.sort_by(row => row.place.first_key())
  prove every row: Row { rows.has(row) == is_called_for(shelf, leaves, row) }
  prove every later in 0..rows.size {
    every earlier in 0..later {
      rows[earlier].place.last_key() < rows[later].place.first_key()
    }
  } by {
    never_overlap(shelf, leaves, rows[earlier], rows[later])
  }

  rows
}

proof fn never_overlap(shelf: [Volume], leaves: [Leaf], a: Row, b: Row) {
  require leaves.all_distinct(leaf => leaf.id)
  require is_called_for(shelf, leaves, a), is_called_for(shelf, leaves, b)
  require a.place != b.place, a.place.first_key() <= b.place.first_key()
  claim a.place.last_key() < b.place.first_key()
}

proof fn distinct_rows(leaves: [Leaf]) {
  require leaves.all_distinct(leaf => leaf.id)
  require every leaf in leaves { rows_of(leaf) returns _ }
  claim leaves.flat_map(leaf => rows_of(leaf)).all_distinct(row => row.place)
}

// Each row ends before the next begins.
pub spec fn are_in_order(rows: [Row]) -> Bool {
  every later in 0..rows.size {
    every earlier in 0..later {
      rows[earlier].place.last_key() < rows[later].place.first_key()
    }
  }
}

spec fn is_called_for(shelf: [Volume], leaves: [Leaf], row: Row) -> Bool {
  if row.place.part is :whole {
    row.content is :gap and is_missing(shelf, leaves, row.place.leaf)
  } else {
    any leaf in leaves { is_row_of(leaf, row) }
  }
}

// A leaf has a row for each line that it has or skips, and for each side without lines.
spec fn is_row_of(leaf: Leaf, row: Row) -> Bool {
  row.place.leaf == leaf.id and match (row.place.part, row.content) {
    (:line(side, number), :text(text)) => leaf.lines.has(Line { side, number, text })
    (:line(side, number), :gap) => is_skipped(leaf, side, number)
    (:side(side), :blank) => has_no_lines(leaf, side) and leaf.blank_sides.has(side)
    (:side(side), :gap) => has_no_lines(leaf, side) and not leaf.blank_sides.has(side)
    else => false
  }
}

spec fn has_no_lines(leaf: Leaf, side: Side) -> Bool {
  every line in leaf.lines { line.side != side }
}

spec fn is_skipped(leaf: Leaf, side: Side, number: Int) -> Bool {
  (every line in leaf.lines { line.side != side or line.number != number })
    and any line in leaf.lines { line.side == side and line.number > number }
}

// Nobody transcribed this leaf, though the list of volumes or a later turn calls for it.
spec fn is_missing(shelf: [Volume], leaves: [Leaf], id: LeafId) -> Bool {
  id.volume < shelf.size
    and id.number <= shelf[id.volume].last_leaf
    and (every leaf in leaves { leaf.id != id })
    and (id.turn == 1 or any leaf in leaves {
      leaf.id.numbered() == id.numbered() and 1 < id.turn < leaf.id.turn
    })
}

// The list of volumes calls for this leaf, and it hasn't been transcribed.
spec fn is_lost(shelf: [Volume], leaves: [Leaf], id: LeafId) -> Bool {
  id.volume < shelf.size
    and id.number <= shelf[id.volume].last_leaf
    and id.turn == 1
    and every leaf in leaves { leaf.id != id }
}

fn missing_leaves(shelf: [Volume], leaves: [Leaf]) -> List<LeafId> {
  claim every id: LeafId { result.has(id) == is_missing(shelf, leaves, id) }
  claim result.all_distinct(id => id)

  present = Set.of(leaves.map(leaf => leaf.id))
  turns = last_turns(leaves)
  var missing = List<LeafId>()
  for volume, listed in shelf {
    // The lost leaves of the earlier volumes have all been listed.
    invariant every id: LeafId {
      missing.has(id) == (is_missing(shelf, leaves, id) and id.volume < volume)
    }

    for number in 1..listed.last_leaf + 1 {
      invariant every id: LeafId {
        missing.has(id)
          == (is_missing(shelf, leaves, id)
            and (id.volume < volume or (id.volume == volume and id.number < number)))
      }

      invariant missing.all_distinct(id => id)

      first = LeafId { volume, number }
      if not present.has(first) { missing.push(first) }
      missing.append(skipped_turns(first, turns.get(first.numbered()) else 1, present))
    }
  }

  missing
}

// A leaf that's headed 12~3 shows that there was a 12~2.
fn skipped_turns(first: LeafId, last_turn: Int, present: Set<LeafId>) -> List<LeafId> {
  claim every id: LeafId {
    result.has(id)
      == (id.numbered() == first.numbered() and 1 < id.turn < last_turn and not present.has(id))
  }

  claim result.all_distinct(id => id)

  var skipped = List<LeafId>()
  for turn in 2..last_turn {
    id = LeafId { ..first, turn }
    if not present.has(id) { skipped.push(id) }
  }

  skipped
}

fn rows_of(leaf: Leaf) -> List<Row> {
  claim every row: Row { result.has(row) == is_row_of(leaf, row) }
  claim result.all_distinct(row => row.place)

  lines = leaf.lines.map(line => Row {
    place: Place { leaf: leaf.id, part: :line(line.side, line.number) },
    content: :text(line.text),
  })

  lines + unwritten_rows(leaf, :a) + unwritten_rows(leaf, :b)
}

spec fn is_on(row: Row, side: Side) -> Bool {
  match row.place.part {
    :whole => false
    :side(its) | :line(its, _) => its == side
  }
}

// Returns one row for a side that has no lines, or else a gap for each line number that it skips.
fn unwritten_rows(leaf: Leaf, side: Side) -> List<Row> {
  claim every row: Row {
    result.has(row) == (is_row_of(leaf, row) and is_on(row, side) and row.content is not :text(_))
  }

  claim result.all_distinct(row => row.place)

  numbers = leaf.lines.filter_map(line => if line.side == side { line.number } else { none })
  last = numbers.max() else {
    content: Content = if leaf.blank_sides.has(side) { :blank } else { :gap }
    return [Row { place: Place { leaf: leaf.id, part: :side(side) }, content }]
  }

  var rows = List<Row>()
  for number in 1..last {
    invariant every row: Row {
      rows.has(row)
        == (row.place.leaf == leaf.id
          and row.content is :gap
          and row.place.part is :line(its, skipped)
          and its == side
          and skipped < number
          and not numbers.has(skipped))
    }

    if numbers.has(number) { continue }
    rows.push(Row { place: Place { leaf: leaf.id, part: :line(side, number) }, content: :gap })
  }

  rows
}

fn notes_of(leaves: [Leaf]) -> List<Note> {
  claim result.size == leaves.sum(leaf => leaf.notes.size)
  claim every leaf in leaves { has_notes_of(result, leaf) }

  var notes = List<Note>()
  for leaf in leaves {
    notes.append(leaf.notes.map(note => Note {
      beside: Place { leaf: leaf.id, part: note.beside },
      text: note.text,
    }))
  }

  notes
}

spec fn has_notes_of(notes: [Note], leaf: Leaf) -> Bool {
  every note in leaf.notes {
    notes.has(Note { beside: Place { leaf: leaf.id, part: note.beside }, text: note.text })
  }
}

// The rows from `first` up to, but not including, `end`.
pub data RowRange { first: Size, end: Size }

// Returns the rows that overlap the stretch from the start of one place to the end of another.
pub fn Collection.rows_between(self, from: Place, to: Place) -> RowRange {
  claim result.first <= @rows.size and result.end <= @rows.size
  claim every index, row in @rows {
    (result.first <= index < result.end)
      == (from.first_key() <= row.place.last_key() and row.place.first_key() <= to.last_key())
  }

  RowRange {
    first: @rows.partition_point(row => row.place.last_key() < from.first_key()),
    end: @rows.partition_point(row => row.place.first_key() <= to.last_key()),
  }
}

// Returns the rows that could be in a range, whichever way its leaves in a guessed order belong.
pub fn Collection.in_any_order(self, range: RowRange) -> RowRange {
  claim result.first <= range.first and range.end <= result.end

  (first, last) = (@rows_with_twins(range.first), @rows_with_twins(range.end - 1))
  RowRange { first: first.first, end: last.end }
}

// Returns just one row, or all that have its leaf's number if the order of those is a guess.
fn Collection.rows_with_twins(self, row: Size) -> RowRange {
  leaf = @rows[row].place.leaf
  if not @twins.any(twin => twin.id.numbered() == leaf.numbered()) {
    return RowRange { first: row, end: row + 1 }
  }

  @rows_between(
    Place { leaf: LeafId { ..leaf, turn: Int.min_value() } },
    Place { leaf: LeafId { ..leaf, turn: Int.max_value() } },
  )
}

// Returns the turn of the last leaf that has the same volume and number as this one.
pub fn Collection.last_turn(self, leaf: LeafId) -> Int {
  end = @rows.partition_point(row => row.place.leaf <= LeafId { ..leaf, turn: Int.max_value() })
  @rows[end - 1].place.leaf.turn
}

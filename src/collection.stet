// Puts all the leaves in reading order, as one list of rows, and marks what's missing.
part layout, twins

import ./places { LeafId, Place, Side, SortKey }
import ./transcription { Leaf, Line }
import ./volumes { Number, Volume }

pub type Content = text(Text) | blank | gap

// A transcribed line, a blank side, or a leaf, side or line that's missing.
pub data Row { place: Place, content: Content }

// A gap takes in all the lines that it may have had, but a blank side has none.
fn Row.last_key(self) -> SortKey {
  if @content is :blank { @place.first_key() } else { @place.last_key() }
}

pub data Note { beside: Place, text: Text }

// A leaf whose heading was the same as another's, so that its turn had to be guessed.
pub data Twin { id: LeafId, source: Text, first_id: LeafId, first_source: Text, is_copy: Bool }

pub type Collection {
  pub readonly shelf: List<Volume>,
  pub readonly rows: List<Row>,
  pub readonly notes: List<Note>,
  pub readonly twins: List<Twin>,
}
  claim are_in_order(@rows)
  claim every row in @rows {
    match row.content {
      :text(_) => row.place.part is :line(_, _)
      :blank => row.place.part is :side(_)
      :gap => true
    }
  }

  claim every twin in @twins {
    any row in @rows { row.place.leaf == twin.id }
  }

pub fn Collection.new(take shelf: List<Volume>, take leaves: List<Leaf>) -> Collection {
  claim result.shelf == old shelf
  claim result.notes.size == (old leaves).sum(leaf => leaf.notes.size)
  claim any filed: List<Leaf> { is_made_from(result, old leaves, filed) }

  twins = separate_twins(edit leaves)
  spec filed = leaves
  prove filed.sum(leaf => leaf.notes.size) == (old leaves).sum(leaf => leaf.notes.size)
  leaves.sort_by(leaf => leaf.id)
  proof permutation_distinct(leaves, filed, leaf => leaf.id)
  rows = lay_out(shelf, leaves)
  prove every leaf in leaves { filed.has(leaf) }
  prove every leaf in filed { leaves.has(leaf) }
  prove every row: Row {
    is_called_for(shelf, leaves, row) == is_called_for(shelf, filed, row)
  }

  prove every leaf in filed {
    any row in rows { row.place.leaf == leaf.id }
  } by {
    spec row = some_row_of(leaf)
    prove is_row_of(leaf, row) and rows.has(row)
  }

  all = Collection { shelf, rows, notes: notes_of(leaves), twins }
  prove is_made_from(all, old leaves, filed)
  all
}

// The rows and notes are those of `filed`, which has the given leaves under turns of their own.
spec fn is_made_from(all: Collection, given: [Leaf], filed: [Leaf]) -> Bool {
  filed.size == given.size
    and filed.all_distinct(leaf => leaf.id)
    and (every index, leaf in filed { is_kept(given, index, leaf, all.twins) })
    and skips_no_turn(given, filed)
    and (every twin in all.twins { is_renumbered(given, filed, twin.id) })
    and (every row: Row { all.rows.has(row) == is_called_for(all.shelf, filed, row) })
    and every leaf in filed { has_notes_of(all.notes, leaf) }
}

pub fn Collection.cite(self, place: Place) -> Text { place.cite(@shelf) }

fn notes_of(leaves: [Leaf]) -> List<Note> {
  claim result.size == leaves.sum(leaf => leaf.notes.size)
  claim every leaf in leaves { has_notes_of(result, leaf) }

  var notes = List<Note>()
  for leaf in leaves {
    notes.append(leaf.notes.map(note => Note {
      beside: Place { leaf: leaf.id, part: note.beside },
      text: note.text,
    }))
  }

  notes
}

spec fn has_notes_of(notes: [Note], leaf: Leaf) -> Bool {
  every note in leaf.notes {
    notes.has(Note { beside: Place { leaf: leaf.id, part: note.beside }, text: note.text })
  }
}

// The rows from `first` up to, but not including, `end`.
pub data RowRange { first: Size, end: Size }

// Returns the rows that overlap the stretch from the start of one place to the end of another.
pub fn Collection.rows_between(self, from: Place, to: Place) -> RowRange {
  claim result.first <= @rows.size and result.end <= @rows.size
  claim every index, row in @rows {
    (result.first <= index < result.end)
      == (from.first_key() <= row.last_key() and row.place.first_key() <= to.last_key())
  }

  RowRange {
    first: @rows.partition_point(row => row.last_key() < from.first_key()),
    end: @rows.partition_point(row => row.place.first_key() <= to.last_key()),
  }
}

// Returns the rows that could be in a range, whichever way its leaves in a guessed order belong.
// It's said to begin on `first_leaf`, though by the guess it may have none of that leaf's rows.
pub fn Collection.in_any_order(self, range: RowRange, first_leaf: LeafId) -> RowRange {
  claim result.first <= range.first and range.end <= result.end

  var wider = range
  for leaf in [first_leaf, @rows[range.end - 1].place.leaf] {
    if not @twins.any(twin => twin.id.numbered() == leaf.numbered()) { continue }
    shared = @rows_numbered_as(leaf)
    wider = RowRange { first: min(wider.first, shared.first), end: max(wider.end, shared.end) }
  }

  wider
}

// Returns the rows of all the leaves that have the same volume and number as this one.
pub fn Collection.rows_numbered_as(self, leaf: LeafId) -> RowRange {
  @rows_between(
    Place { leaf: LeafId { ..leaf, turn: Int.min_value() } },
    Place { leaf: LeafId { ..leaf, turn: Int.max_value() } },
  )
}

// Returns the turn of the last leaf that has the same volume and number as this one.
pub fn Collection.last_turn(self, leaf: LeafId) -> Int {
  end = @rows.partition_point(row => row.place.leaf <= LeafId { ..leaf, turn: Int.max_value() })
  @rows[end - 1].place.leaf.turn
}

pub spec fn is_guessed(all: Collection, row: Row) -> Bool {
  any twin in all.twins { twin.id.numbered() == row.place.leaf.numbered() }
}

// Whether any of the rows is on a leaf whose order is a guess.
pub fn has_twins(all: Collection, range: RowRange) -> Bool {
  claim if range.first < range.end {
    range.end <= all.rows.size
      and result == any index in range.first..range.end { is_guessed(all, all.rows[index]) }
  }

  (first, last) = (all.rows[range.first].place.leaf, all.rows[range.end - 1].place.leaf)
  all.twins.any(twin => first.numbered() <= twin.id.numbered() <= last.numbered())
}

// Tells which places are on a volume's title page, which is in no work.
import ./collection { Collection }
import ./places { LeafId, Place }

pub type Role =
  | ordinary
  | title_page(volume: Size)
  | maybe_title_page(LeafId)  // This leaf may be its volume's first, but the order is a guess.

pub fn role_of(all: Collection, place: Place) -> Role {
  leaf = place.leaf
  if leaf.number != 1 or not all.shelf[leaf.volume].has_title_page { return :ordinary }
  is_front = match place.part {
    :line(side, _) => side is :a
    :side(side) => side is :a and not is_lost_whole(all, Place { leaf })
    :whole => false
  }

  if not is_front { return :ordinary }

  // Any of the leaves that are all headed as the first may truly be so.
  first = LeafId { ..leaf, turn: 1 }
  if all.twins.any(twin => twin.first_id == first and (leaf == first or leaf == twin.id)) {
    return :maybe_title_page(leaf)
  }

  if leaf == first { :title_page(leaf.volume) } else { :ordinary }
}

// A heading with no lines marks a lost leaf too, though each of its sides has a gap.
fn is_lost_whole(all: Collection, leaf: Place) -> Bool {
  range = all.rows_between(leaf, leaf)
  all.rows[range.first..range.end].all(row => row.content is :gap)
}

pub fn name(all: Collection, volume: Size) -> Text {
  "the title page of volume {all.shelf[volume].name}"
}

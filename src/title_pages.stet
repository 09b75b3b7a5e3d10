// Tells which places are on a volume's title page, which is in no work.
import ./collection { Collection }
import ./places { LeafId, Place }

pub type Role =
  | ordinary
  | title_page(volume: Size)
  | maybe_title_page(LeafId)  // This leaf may be its volume's first, but the order is a guess.

// The place is on side a of a leaf 1 that isn't lost whole, in a volume that says yes.
spec fn is_on_a_front(all: Collection, place: Place) -> Bool {
  all.shelf.get(place.leaf.volume)?.has_title_page == true
    and place.leaf.number == 1
    and (place.part is :line(:a, _)
      or (place.part is :side(:a)
        and any row in all.rows { row.place.leaf == place.leaf and row.content is not :gap }))
}

// The leaf is one of several whose headings all say that they're the first with their number.
spec fn vies_for_first(all: Collection, leaf: LeafId) -> Bool {
  any twin in all.twins {
    twin.first_id.numbered() == leaf.numbered()
      and twin.first_id.turn == 1
      and (leaf == twin.first_id or leaf == twin.id)
  }
}

pub spec fn is_title_page(all: Collection, place: Place) -> Bool {
  is_on_a_front(all, place) and not vies_for_first(all, place.leaf) and place.leaf.turn == 1
}

pub fn role_of(all: Collection, place: Place) -> Role {
  claim match result {
    :title_page(volume) => is_title_page(all, place) and volume == place.leaf.volume
    :maybe_title_page(leaf) =>
      is_on_a_front(all, place) and vies_for_first(all, place.leaf) and leaf == place.leaf
    :ordinary => not is_on_a_front(all, place)
      or (place.leaf.turn != 1 and not vies_for_first(all, place.leaf))
  }

  leaf = place.leaf
  if leaf.number != 1 or not all.shelf[leaf.volume].has_title_page { return :ordinary }
  is_front = match place.part {
    :line(side, _) => side is :a
    :side(side) => side is :a and not is_lost_whole(all, Place { leaf })
    :whole => false
  }

  if not is_front { return :ordinary }

  // Any of the leaves that are all headed as the first may truly be so.
  first = LeafId { ..leaf, turn: 1 }
  if all.twins.any(twin => twin.first_id == first and (leaf == first or leaf == twin.id)) {
    return :maybe_title_page(leaf)
  }

  if leaf == first { :title_page(leaf.volume) } else { :ordinary }
}

// A heading with no lines marks a lost leaf too, though each of its sides has a gap.
fn is_lost_whole(all: Collection, leaf: Place) -> Bool {
  range = all.rows_between(leaf, leaf)
  all.rows[range.first..range.end].all(row => row.content is :gap)
}

pub fn name(all: Collection, volume: Size) -> Text {
  "the title page of volume {all.shelf[volume].name}"
}

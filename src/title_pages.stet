// Tells which places are on a volume's title page, which is in no work.
import ./collection { Collection }
import ./places { Place }

// A title page is named by its volume's index.
pub type Role = ordinary | title_page(Size)

pub fn role_of(all: Collection, place: Place) -> Role {
  leaf = place.leaf
  if leaf.number != 1 or not all.shelf[leaf.volume].has_title_page { return :ordinary }
  is_front = match place.part {
    :line(side, _) => side is :a
    :side(side) => side is :a and not is_lost_whole(all, Place { leaf })
    :whole => false
  }

  if is_front and leaf.turn == 1 { :title_page(leaf.volume) } else { :ordinary }
}

// A heading with no lines marks a lost leaf too, though each of its sides has a gap.
fn is_lost_whole(all: Collection, leaf: Place) -> Bool {
  range = all.rows_between(leaf, leaf)
  all.rows[range.first..range.end].all(row => row.content is :gap)
}

pub fn name(all: Collection, volume: Size) -> Text {
  "the title page of volume {all.shelf[volume].name}"
}

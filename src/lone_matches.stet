// Says whether a phrase's matches are enough to place a boundary or a note. That takes just one,
// and nothing that could be hiding another.
import ./collection { Collection, RowRange, has_twins }
import ./positions { Position }
import ./search { Matches, Phrase, rows_searched }

pub type Purpose = boundary | note

// In the last three cases, there's one match.
pub type Verdict = not_found | several | text_missing | order_guessed | enough(Position)

// `matches` are those of the phrase in the range.
pub fn weigh(
  all: Collection,
  range: RowRange,
  phrase: Phrase,
  matches: Matches,
  purpose: Purpose,
) -> Verdict {
  claim if result is :enough(at) { matches.whole == [at] }
  claim (result is :enough(_))
    == (matches.whole.size == 1
      and matches.cut_off.is_empty()
      and (every index in range.first..range.end { all.rows[index].content is not :gap })
      and not rests_on_a_guess(all, rows_searched(range, phrase, matches), purpose))

  if matches.whole.size > 1 { return :several }
  only = matches.whole.first() else return :not_found
  has_gap = all.rows[range.first..range.end].any(row => row.content is :gap)
  if has_gap or not matches.cut_off.is_empty() { return :text_missing }
  if rests_on_a_guess(all, rows_searched(range, phrase, matches), purpose) { return :order_guessed }
  :enough(only)
}

// A boundary decides who gets the leaves around it, so any guess at their order counts. A note goes
// with its leaf, wherever that belongs, so a guess only counts if its words may run on to another.
fn rests_on_a_guess(all: Collection, searched: RowRange, purpose: Purpose) -> Bool {
  match purpose {
    :boundary => has_twins(all, searched)
    :note => may_reach_another_leaf(all, searched) and has_twins(all, searched)
  }
}

// If the collection's last leaf is misfiled, another follows it.
fn may_reach_another_leaf(all: Collection, searched: RowRange) -> Bool {
  searched.end == all.rows.size
    or all.rows[searched.end - 1].place.leaf != all.rows[searched.first].place.leaf
}

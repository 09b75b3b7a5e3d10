// Decides where each work and chapter begins, and where a work ends, or else why a librarian has
// to.
part windows, list_order, boundary_rules

import ./collection { Collection, Row, RowRange, has_twins, is_guessed }
import ./contents { Entry }
import ./lone_matches { Verdict }
import ./matching { points_in }
import ./positions { Position }
import ./problems { Problem, fail_if_any }
import ./search { Matches }

pub type Doubt =
  | no_words
  | not_found
  | several_matches
  | text_missing                  // The one match may not be the only one.
  | limit_absent(citation: Text)  // The range names text that may have been lost without a gap.
  | leaf_order_guessed
  | out_of_order(rival: Size)     // The one match contradicts the entry at that index.
  | decision_waits(at: Position)  // It's on a leaf whose order only the headings can settle.

// A position here is that of a match or a decision. For an end, that's the last thing that its work
// keeps, and the text is divided after it.
pub type Status = decided(Position) | found(Position) | undecided(Doubt)

pub data Boundary { entry: Entry, matches: Matches = Matches {}, status: Status }

// Fails if the list contradicts itself, wherever its phrases may be.
pub fn locate(all: Collection, entries: [Entry]) -> List<Boundary> {
  claim fails == contradicts_itself(all, entries)
  claim if succeeds {
    result.size == entries.size
      and every i in 0..entries.size { is_fair(all, entries[i], result[i]) }
  }

  claim if succeeds {
    every i, boundary in result {
      is_judged(all, entries, i, boundary.status) and has_its_matches(all, boundary)
    }
  }

  // No beginning or end is ever settled to be before one that's listed above it.
  claim if succeeds {
    every later in 0..result.size {
      every earlier in 0..later {
        if result[earlier].point(all) is some(a) and result[later].point(all) is some(b) { a <= b }
      }
    }
  }

  check_listed_order(all, entries)
  var boundaries = entries.map(entry => examine(all, entry))
  windows = boundaries.map(boundary => Window.as_searched(all, boundary))
  prove windows == searched_windows(all, entries)
  for index, rival in find_rivals(all, entries, windows) {
    invariant every i in 0..index { is_judged(all, entries, i, boundaries[i].status) }

    if rival is some(other) and boundaries[index].status is :found(_) {
      boundaries[index].status = :undecided(:out_of_order(other))
    }
  }

  prove every later in 0..boundaries.size {
    every earlier in 0..later {
      if boundaries[earlier].point(all) is some(a) and boundaries[later].point(all) is some(b) {
        a <= b
      }
    }
  } by {
    prove not clash(all, entries, listed_windows(all, entries), earlier, later)
  }

  boundaries
}

fn examine(all: Collection, entry: Entry) -> Boundary {
  claim is_fair(all, entry, result) and has_its_matches(all, result)
  claim match result.status {
    :decided(_) | :undecided(:decision_waits(_)) => true
    :found(at) => sure_match(all, entry) == at
    :undecided(doubt) => sure_match(all, entry) is none and doubt is not :out_of_order(_)
  }

  if entry.decided is some(at) { return Boundary { entry, status: judge_decision(all, at) } }
  phrase = entry.phrase() else return Boundary { entry, status: :undecided(:no_words) }
  matches = search.find(all, entry.range, phrase)
  verdict = lone_matches.weigh(all, entry.range, phrase, matches, :boundary)

  // Outside the range, a guessed order was looked for in just the rows that the phrase runs into.
  spec searched = search.rows_searched(entry.range, phrase, matches)
  spec points = points_in(all, entry.range.first, entry.range.end, phrase.direction)
  prove every index in 0..all.rows.size {
    if not (entry.range.first <= index < entry.range.end) {
      (searched.first <= index < searched.end) == matching.reaches(phrase, points, index)
    }
  } by {
    search.reaches_just_so_far(phrase, points, entry.range, matches, index)
  }

  Boundary { entry, matches, status: judge_search(entry, verdict) }
}

fn judge_decision(all: Collection, at: Position) -> Status {
  is_on_twin = has_twins(all, RowRange { first: at.row, end: at.row + 1 })
  if is_on_twin { :undecided(:decision_waits(at)) } else { :decided(at) }
}

// Unlike a note's, an entry's range may name lost text that has no gap.
fn judge_search(entry: Entry, verdict: Verdict) -> Status {
  claim (result is :found(_)) == (verdict is :enough(_) and entry.absent_limit is none)

  match (verdict, entry.absent_limit) {
    (:not_found, _) => :undecided(:not_found)
    (:several, _) => :undecided(:several_matches)
    (:text_missing, _) => :undecided(:text_missing)
    (_, some(citation)) => :undecided(:limit_absent(citation))
    (:order_guessed, none) => :undecided(:leaf_order_guessed)
    (:enough(at), none) => :found(at)
  }
}

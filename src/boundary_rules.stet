// What it means for boundaries to be rightly settled, for the claims. None of this runs, and it's
// written apart from the code that it checks, so that one slip can't change both.
part of boundaries

// A librarian's decision waits if its leaf's order is a guess, and otherwise always stands. The
// program never chooses among matches.
spec fn is_fair(all: Collection, entry: Entry, boundary: Boundary) -> Bool {
  boundary.entry == entry and match boundary.status {
    :decided(at) =>
      entry.decided == at and at.row < all.rows.size and not is_guessed(all, all.rows[at.row])
    :undecided(:decision_waits(at)) =>
      entry.decided == at and at.row < all.rows.size and is_guessed(all, all.rows[at.row])
    :found(at) => entry.decided is none and boundary.matches.whole == [at]
    :undecided(_) => entry.decided is none
  }
}

// The phrase's only match, if no missing text and no guessed order could be hiding another.
spec fn sure_match(all: Collection, entry: Entry) -> Position? {
  phrase = entry.phrase() else return none
  points = points_in(all, entry.range.first, entry.range.end, phrase.direction)
  [only] = matching.whole_matches(phrase, points) else return none
  is_sure = entry.absent_limit is none
    and matching.cut_off_matches(phrase, points).is_empty()
    and every index, row in all.rows {
      if entry.range.first <= index < entry.range.end {
        row.content is not :gap and not is_guessed(all, row)
      } else {
        not (is_guessed(all, row) and matching.reaches(phrase, points, index))
      }
    }

  if is_sure { only } else { none }
}

// An entry that nobody has decided has all the matches of its phrase, for the review to list.
spec fn has_its_matches(all: Collection, boundary: Boundary) -> Bool {
  range = boundary.entry.range
  phrase = boundary.entry.phrase() else return true
  boundary.entry.decided is not none
    or search.are_found(
      phrase,
      points_in(all, range.first, range.end, phrase.direction),
      range,
      boundary.matches,
    )
}

// The program settles a boundary if its match is sure and in order with all the rest, and only
// then.
spec fn is_judged(all: Collection, entries: [Entry], index: Int, status: Status) -> Bool {
  if not (0 <= index < entries.size) { return false }
  is_in_order = not has_rival(all, entries, searched_windows(all, entries), index)
  match status {
    :decided(_) | :undecided(:decision_waits(_)) => true
    :found(at) => sure_match(all, entries[index]) == at and is_in_order
    :undecided(_) => sure_match(all, entries[index]) is none or not is_in_order
  }
}

// Where the text is divided if an entry's match or decision is at this position.
spec fn cut_for(all: Collection, entry: Entry, at: Position) -> Position {
  if entry.kind is :end { positions.after(all, at) } else { at }
}

spec fn Boundary.point(self, all: Collection) -> Position? {
  match @status {
    :decided(at) | :found(at) => cut_for(all, @entry, at)
    :undecided(_) => none
  }
}

// Where an entry may begin if its match or decision is `known`, or else by its range alone.
spec fn window_for(all: Collection, entry: Entry, known: Position?) -> Window {
  point = known.map(at => cut_for(all, entry, at))
  Window {
    earliest: point else Position { row: entry.range.first },
    latest: point else Position { row: entry.range.end },
  }
}

spec fn listed_windows(all: Collection, entries: [Entry]) -> [Window] {
  entries.map(entry => window_for(all, entry, entry.decided))
}

spec fn searched_windows(all: Collection, entries: [Entry]) -> [Window] {
  entries.map(entry => window_for(all, entry, entry.decided else sure_match(all, entry)))
}

pub spec fn is_floor(windows: [Window], index: Int, floor: Position) -> Bool {
  0 <= index < windows.size
    and (every above in 0..=index { windows[above].earliest <= floor })
    and any above in 0..=index { windows[above].earliest == floor }
}

// Two entries can't be in the order of the list, and may not be at one point.
spec fn clash(
  all: Collection,
  entries: [Entry],
  windows: [Window],
  earlier: Int,
  later: Int,
) -> Bool {
  if not (0 <= earlier < later < entries.size == windows.size) { return false }
  start = windows[later].earliest
  is_first_chapter =
    later == earlier + 1 and entries[earlier].kind is :work and entries[later].kind is :chapter(_)
  is_in_gap = start.offset == positions.inside_gap
    and start.row < all.rows.size
    and all.rows[start.row].content is :gap
  is_next_work =
    later == earlier + 1 or (later == earlier + 2 and entries[later].kind is :chapter(_))
  is_at_end = entries[earlier].kind is :end and windows[earlier].latest == start and is_next_work
  windows[earlier].earliest >= windows[later].latest
    and not (windows[earlier].earliest == start and (is_first_chapter or is_in_gap or is_at_end))
}

spec fn has_rival(all: Collection, entries: [Entry], windows: [Window], index: Int) -> Bool {
  any other in 0..entries.size {
    clash(all, entries, windows, other, index) or clash(all, entries, windows, index, other)
  }
}

spec fn contradicts_itself(all: Collection, entries: [Entry]) -> Bool {
  any index in 0..entries.size { has_rival(all, entries, listed_windows(all, entries), index) }
}

// A rival that's listed above an entry is preferred to one below it.
spec fn is_rival(
  all: Collection,
  entries: [Entry],
  windows: [Window],
  index: Int,
  rival: Size?,
  end: Int,
) -> Bool {
  has_earlier = any other in 0..index { clash(all, entries, windows, other, index) }
  match rival {
    some(other) => if has_earlier {
      clash(all, entries, windows, other, index)
    } else {
      clash(all, entries, windows, index, other)
    }
    none => not has_earlier
      and every other in 0..end { not clash(all, entries, windows, index, other) }
  }
}

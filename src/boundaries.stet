// Decides where each work and chapter begins, and where a work ends, or else why a librarian has
// to.
import ./collection { Collection, Row, RowRange, has_twins, is_guessed }
import ./contents { Entry }
import ./matching { points_in }
import ./positions { Position }
import ./problems { Problem, fail_if_any }
import ./search { Matches }

pub type Doubt =
  | no_words
  | not_found
  | several_matches
  | text_missing                  // The one match may not be the only one.
  | limit_absent(citation: Text)  // The range names text that may have been lost without a gap.
  | leaf_order_guessed
  | out_of_order(rival: Size)     // The one match contradicts the entry at that index.
  | decision_waits(at: Position)  // It's on a leaf whose order only the headings can settle.

// A position here is that of a match or a decision. For an end, that's the last thing that its work
// keeps, and the text is divided after it.
pub type Status = decided(Position) | found(Position) | undecided(Doubt)

pub data Boundary { entry: Entry, matches: Matches = Matches {}, status: Status }

// Where an entry may begin. That's one point if it's settled, and otherwise anywhere from
// `earliest` until just before `latest`, or for an end, from just after `earliest` until `latest`.
pub data Window { earliest: Position, latest: Position }

fn Window.at(all: Collection, entry: Entry, at: Position) -> Window {
  point = if entry.kind is :end { positions.after(all, at) } else { at }
  Window { earliest: point, latest: point }
}

// Where the text is divided if an entry's match or decision is at this position.
spec fn cut_for(all: Collection, entry: Entry, at: Position) -> Position {
  if entry.kind is :end { positions.after(all, at) } else { at }
}

fn Window.over(range: RowRange) -> Window {
  Window { earliest: Position { row: range.first }, latest: Position { row: range.end } }
}

// Text on leaves in a guessed order may really lie on the other side of a decision that's on one of
// them, or of a range that ends there.
pub fn Boundary.window(self, all: Collection) -> Window {
  claim match @status {
    :decided(at) | :found(at) => result.earliest == result.latest == cut_for(all, @entry, at)
    // All the leaves with that number are in doubt, and nothing else is.
    :undecided(:decision_waits(at)) => at.row < all.rows.size and every index, row in all.rows {
      (result.earliest <= Position { row: index } < result.latest)
        == (row.place.leaf.numbered() == all.rows[at.row].place.leaf.numbered())
    }
    :undecided(_) => result.earliest <= Position { row: @entry.range.first }
      and Position { row: @entry.range.end } <= result.latest
  }

  match @status {
    :decided(at) | :found(at) => Window.at(all, @entry, at)
    :undecided(:decision_waits(at)) =>
      Window.over(all.rows_numbered_as(all.rows[at.row].place.leaf))
    :undecided(_) => Window.over(all.in_any_order(@entry.range, @entry.first_leaf))
  }
}

// The list alone puts an entry at its decision, even one that waits, or else in its range.
fn Window.as_listed(all: Collection, entry: Entry) -> Window {
  if entry.decided is some(at) { Window.at(all, entry, at) } else { Window.over(entry.range) }
}

// A sure match narrows that to a point.
fn Window.as_searched(all: Collection, boundary: Boundary) -> Window {
  entry = boundary.entry
  if boundary.status is :found(at) {
    Window.at(all, entry, at)
  } else {
    Window.as_listed(all, entry)
  }
}

// A librarian's decision waits if its leaf's order is a guess, and otherwise always stands. The
// program never chooses among matches.
spec fn is_fair(all: Collection, entry: Entry, boundary: Boundary) -> Bool {
  boundary.entry == entry and match boundary.status {
    :decided(at) =>
      entry.decided == at and at.row < all.rows.size and not is_guessed(all, all.rows[at.row])
    :undecided(:decision_waits(at)) =>
      entry.decided == at and at.row < all.rows.size and is_guessed(all, all.rows[at.row])
    :found(at) => entry.decided is none and boundary.matches.whole == [at]
    :undecided(_) => entry.decided is none
  }
}

// Where an entry may begin if its match or decision is `known`, or else by its range alone.
spec fn window_for(all: Collection, entry: Entry, known: Position?) -> Window {
  point = known.map(at => cut_for(all, entry, at))
  Window {
    earliest: point else Position { row: entry.range.first },
    latest: point else Position { row: entry.range.end },
  }
}

spec fn listed_windows(all: Collection, entries: [Entry]) -> [Window] {
  entries.map(entry => window_for(all, entry, entry.decided))
}

spec fn searched_windows(all: Collection, entries: [Entry]) -> [Window] {
  entries.map(entry => window_for(all, entry, entry.decided else sure_match(all, entry)))
}

// Two entries can't be in the order of the list, and may not be at one point.
spec fn clash(
  all: Collection,
  entries: [Entry],
  windows: [Window],
  earlier: Int,
  later: Int,
) -> Bool {
  if not (0 <= earlier < later < entries.size == windows.size) { return false }
  start = windows[later].earliest
  is_first_chapter =
    later == earlier + 1 and entries[earlier].kind is :work and entries[later].kind is :chapter(_)
  is_in_gap = start.offset == positions.inside_gap
    and start.row < all.rows.size
    and all.rows[start.row].content is :gap
  is_next_work =
    later == earlier + 1 or (later == earlier + 2 and entries[later].kind is :chapter(_))
  is_at_end = entries[earlier].kind is :end and windows[earlier].latest == start and is_next_work
  windows[earlier].earliest >= windows[later].latest
    and not (windows[earlier].earliest == start and (is_first_chapter or is_in_gap or is_at_end))
}

spec fn has_rival(all: Collection, entries: [Entry], windows: [Window], index: Int) -> Bool {
  any other in 0..entries.size {
    clash(all, entries, windows, other, index) or clash(all, entries, windows, index, other)
  }
}

spec fn contradicts_itself(all: Collection, entries: [Entry]) -> Bool {
  any index in 0..entries.size { has_rival(all, entries, listed_windows(all, entries), index) }
}

// The program settles a boundary if its match is sure and in order with all the rest, and only
// then.
spec fn is_judged(all: Collection, entries: [Entry], index: Int, status: Status) -> Bool {
  if not (0 <= index < entries.size) { return false }
  is_in_order = not has_rival(all, entries, searched_windows(all, entries), index)
  match status {
    :decided(_) | :undecided(:decision_waits(_)) => true
    :found(at) => sure_match(all, entries[index]) == at and is_in_order
    :undecided(_) => sure_match(all, entries[index]) is none or not is_in_order
  }
}

spec fn Boundary.point(self, all: Collection) -> Position? {
  match @status {
    :decided(at) | :found(at) => cut_for(all, @entry, at)
    :undecided(_) => none
  }
}

// Fails if the list contradicts itself, wherever its phrases may be.
pub fn locate(all: Collection, entries: [Entry]) -> List<Boundary> {
  claim fails == contradicts_itself(all, entries)
  claim if succeeds {
    result.size == entries.size
      and every i in 0..entries.size { is_fair(all, entries[i], result[i]) }
  }

  claim if succeeds {
    every i, boundary in result {
      is_judged(all, entries, i, boundary.status) and has_its_matches(all, boundary)
    }
  }

  // No beginning or end is ever settled to be before one that's listed above it.
  claim if succeeds {
    every later in 0..result.size {
      every earlier in 0..later {
        if result[earlier].point(all) is some(a) and result[later].point(all) is some(b) { a <= b }
      }
    }
  }

  check_listed_order(all, entries)
  var boundaries = entries.map(entry => examine(all, entry))
  windows = boundaries.map(boundary => Window.as_searched(all, boundary))
  prove windows == searched_windows(all, entries)
  for index, rival in find_rivals(all, entries, windows) {
    invariant every i in 0..index { is_judged(all, entries, i, boundaries[i].status) }

    if rival is some(other) and boundaries[index].status is :found(_) {
      boundaries[index].status = :undecided(:out_of_order(other))
    }
  }

  prove every later in 0..boundaries.size {
    every earlier in 0..later {
      if boundaries[earlier].point(all) is some(a) and boundaries[later].point(all) is some(b) {
        a <= b
      }
    }
  } by {
    prove not clash(all, entries, listed_windows(all, entries), earlier, later)
  }

  boundaries
}

fn check_listed_order(all: Collection, entries: [Entry]) {
  claim fails == contradicts_itself(all, entries)

  var found = List<Problem>()
  windows = entries.map(entry => Window.as_listed(all, entry))
  for index, rival in find_rivals(all, entries, windows) {
    invariant found.is_empty() == every later in 0..index {
      every earlier in 0..later { not clash(all, entries, windows, earlier, later) }
    }

    if rival is some(earlier) and earlier < index {
      found.push(Problem {
        file: contents.file,
        line: entries[index].line,
        message: misordered(entries[earlier], entries[index]),
      })
    }
  }

  fail_if_any(found)
}

fn misordered(earlier: Entry, later: Entry) -> Text {
  match (earlier.kind, later.kind) {
    (:end, :end) => "{later.name()} has to come after {earlier.name()}, but can't"
    (_, :end) => "{later.name()} has to come after the beginning of {earlier.name()}, but can't"
    else => "{later.name()} is listed after {earlier.name()}, but can't begin after it"
  }
}

// The phrase's only match, if no missing text and no guessed order could be hiding another.
spec fn sure_match(all: Collection, entry: Entry) -> Position? {
  phrase = entry.phrase() else return none
  points = points_in(all, entry.range.first, entry.range.end, phrase.direction)
  [only] = matching.whole_matches(phrase, points) else return none
  is_sure = entry.absent_limit is none
    and matching.cut_off_matches(phrase, points).is_empty()
    and every index, row in all.rows {
      if entry.range.first <= index < entry.range.end {
        row.content is not :gap and not is_guessed(all, row)
      } else {
        not (is_guessed(all, row) and matching.reaches(phrase, points, index))
      }
    }

  if is_sure { only } else { none }
}

// An entry that nobody has decided has all the matches of its phrase, for the review to list.
spec fn has_its_matches(all: Collection, boundary: Boundary) -> Bool {
  range = boundary.entry.range
  phrase = boundary.entry.phrase() else return true
  boundary.entry.decided is not none
    or search.are_found(
      phrase,
      points_in(all, range.first, range.end, phrase.direction),
      range,
      boundary.matches,
    )
}

fn examine(all: Collection, entry: Entry) -> Boundary {
  claim is_fair(all, entry, result) and has_its_matches(all, result)
  claim match result.status {
    :decided(_) | :undecided(:decision_waits(_)) => true
    :found(at) => sure_match(all, entry) == at
    :undecided(doubt) => sure_match(all, entry) is none and doubt is not :out_of_order(_)
  }

  if entry.decided is some(at) { return Boundary { entry, status: judge_decision(all, at) } }
  phrase = entry.phrase() else return Boundary { entry, status: :undecided(:no_words) }
  matches = search.find(all, entry.range, phrase)
  has_gap = all.rows[entry.range.first..entry.range.end].any(row => row.content is :gap)
  searched = search.rows_searched(entry.range, phrase, matches)
  spec points = points_in(all, entry.range.first, entry.range.end, phrase.direction)
  prove every index in 0..all.rows.size {
    if not (entry.range.first <= index < entry.range.end) {
      (searched.first <= index < searched.end) == matching.reaches(phrase, points, index)
    }
  } by {
    search.reaches_just_so_far(phrase, points, entry.range, matches, index)
  }

  status = judge(matches, has_gap, entry.absent_limit, has_twins(all, searched))
  Boundary { entry, matches, status }
}

fn judge_decision(all: Collection, at: Position) -> Status {
  is_on_twin = has_twins(all, RowRange { first: at.row, end: at.row + 1 })
  if is_on_twin { :undecided(:decision_waits(at)) } else { :decided(at) }
}

fn judge(matches: Matches, has_gap: Bool, absent_limit: Str?, is_order_guessed: Bool) -> Status {
  claim (result is :found(_))
    == (matches.whole.size == 1
      and matches.cut_off.is_empty()
      and not has_gap
      and absent_limit is none
      and not is_order_guessed)

  if matches.whole.size > 1 { return :undecided(:several_matches) }
  only = matches.whole.first() else return :undecided(:not_found)
  if has_gap or not matches.cut_off.is_empty() { return :undecided(:text_missing) }
  if absent_limit is some(citation) { return :undecided(:limit_absent(citation)) }
  if is_order_guessed { return :undecided(:leaf_order_guessed) }
  :found(only)
}

// A rival that's listed above an entry is preferred to one below it.
spec fn is_rival(
  all: Collection,
  entries: [Entry],
  windows: [Window],
  index: Int,
  rival: Size?,
  end: Int,
) -> Bool {
  has_earlier = any other in 0..index { clash(all, entries, windows, other, index) }
  match rival {
    some(other) => if has_earlier {
      clash(all, entries, windows, other, index)
    } else {
      clash(all, entries, windows, index, other)
    }
    none => not has_earlier
      and every other in 0..end { not clash(all, entries, windows, index, other) }
  }
}

// Returns, for each entry, another with which it can't be in the listed order, if there is one.
fn find_rivals(all: Collection, entries: [Entry], windows: [Window]) -> List<Size?> {
  require entries.size == windows.size
  claim result.size == entries.size
  claim every index, rival in result { is_rival(all, entries, windows, index, rival, entries.size) }

  floors = earliest_starts(windows)
  var rivals: List<Size?> = List.filled(windows.size, none)
  for later, window in windows {
    invariant every index in later..rivals.size { rivals[index] is none }

    for earlier in reverse 0..later {
      invariant every index in 0..earlier {
        is_rival(all, entries, windows, index, rivals[index], later)
      }

      invariant every index in earlier..later {
        is_rival(all, entries, windows, index, rivals[index], later + 1)
      }

      invariant match rivals[later] {
        some(other) => clash(all, entries, windows, other, later)
        none => every other in earlier..later { not clash(all, entries, windows, other, later) }
      }

      if floors[earlier] < window.latest { break }  // Nothing from here back can be too late.
      if windows[earlier].earliest < window.latest { continue }
      if windows[earlier].earliest == window.earliest
          and may_coincide(all, entries, earlier, later, windows[earlier]) {
        continue
      }

      rivals[earlier] = rivals[earlier] else later
      rivals[later] = rivals[later] else earlier
    }
  }

  rivals
}

// Whether the later entry may be at the start of the earlier one's window. A work may open with its
// first chapter, and several short works may have been on one lost leaf. The next work may begin at
// an end, but not at the start of an end's range, since the work that ends keeps some of that.
fn may_coincide(
  all: Collection,
  entries: [Entry],
  earlier: Size,
  later: Size,
  window: Window,
) -> Bool {
  is_chapter = entries[later].kind is :chapter(_)
  positions.is_inside_gap(all, window.earliest) or match entries[earlier].kind {
    :work => later == earlier + 1 and is_chapter
    :chapter(_) => false
    :end => window.earliest == window.latest
      and (later == earlier + 1 or (later == earlier + 2 and is_chapter))
  }
}

// Returns how early each entry can begin, given that it can't begin before those listed above it.
pub fn earliest_starts(windows: [Window]) -> List<Position> {
  claim result.size == windows.size
  claim every index, floor in result { is_floor(windows, index, floor) }

  var floors = windows.map(window => window.earliest)
  for index in 1..floors.size {
    invariant every done in 0..min(index, floors.size) { is_floor(windows, done, floors[done]) }
    invariant every rest in index..floors.size { floors[rest] == windows[rest].earliest }

    if floors[index] < floors[index - 1] { floors[index] = floors[index - 1] }
  }

  floors
}

pub spec fn is_floor(windows: [Window], index: Int, floor: Position) -> Bool {
  0 <= index < windows.size
    and (every above in 0..=index { windows[above].earliest <= floor })
    and any above in 0..=index { windows[above].earliest == floor }
}

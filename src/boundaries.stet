// Decides where each work and chapter begins, and where a work ends, or else why a librarian has
// to.
part boundary_rules

import ./collection { Collection, Row, RowRange, has_twins, is_guessed }
import ./contents { Entry }
import ./matching { points_in }
import ./positions { Position }
import ./problems { Problem, fail_if_any }
import ./search { Matches }

pub type Doubt =
  | no_words
  | not_found
  | several_matches
  | text_missing                  // The one match may not be the only one.
  | limit_absent(citation: Text)  // The range names text that may have been lost without a gap.
  | leaf_order_guessed
  | out_of_order(rival: Size)     // The one match contradicts the entry at that index.
  | decision_waits(at: Position)  // It's on a leaf whose order only the headings can settle.

// A position here is that of a match or a decision. For an end, that's the last thing that its work
// keeps, and the text is divided after it.
pub type Status = decided(Position) | found(Position) | undecided(Doubt)

pub data Boundary { entry: Entry, matches: Matches = Matches {}, status: Status }

// Where an entry may begin. That's one point if it's settled, and otherwise anywhere from
// `earliest` until just before `latest`, or for an end, from just after `earliest` until `latest`.
pub data Window { earliest: Position, latest: Position }

fn Window.at(all: Collection, entry: Entry, at: Position) -> Window {
  point = if entry.kind is :end { positions.after(all, at) } else { at }
  Window { earliest: point, latest: point }
}

fn Window.over(range: RowRange) -> Window {
  Window { earliest: Position { row: range.first }, latest: Position { row: range.end } }
}

// Text on leaves in a guessed order may really lie on the other side of a decision that's on one of
// them, or of a range that ends there.
pub fn Boundary.window(self, all: Collection) -> Window {
  claim match @status {
    :decided(at) | :found(at) => result.earliest == result.latest == cut_for(all, @entry, at)
    // All the leaves with that number are in doubt, and nothing else is.
    :undecided(:decision_waits(at)) => at.row < all.rows.size and every index, row in all.rows {
      (result.earliest <= Position { row: index } < result.latest)
        == (row.place.leaf.numbered() == all.rows[at.row].place.leaf.numbered())
    }
    :undecided(_) => result.earliest <= Position { row: @entry.range.first }
      and Position { row: @entry.range.end } <= result.latest
  }

  match @status {
    :decided(at) | :found(at) => Window.at(all, @entry, at)
    :undecided(:decision_waits(at)) =>
      Window.over(all.rows_numbered_as(all.rows[at.row].place.leaf))
    :undecided(_) => Window.over(all.in_any_order(@entry.range, @entry.first_leaf))
  }
}

// The list alone puts an entry at its decision, even one that waits, or else in its range.
fn Window.as_listed(all: Collection, entry: Entry) -> Window {
  if entry.decided is some(at) { Window.at(all, entry, at) } else { Window.over(entry.range) }
}

// A sure match narrows that to a point.
fn Window.as_searched(all: Collection, boundary: Boundary) -> Window {
  entry = boundary.entry
  if boundary.status is :found(at) {
    Window.at(all, entry, at)
  } else {
    Window.as_listed(all, entry)
  }
}

// Fails if the list contradicts itself, wherever its phrases may be.
pub fn locate(all: Collection, entries: [Entry]) -> List<Boundary> {
  claim fails == contradicts_itself(all, entries)
  claim if succeeds {
    result.size == entries.size
      and every i in 0..entries.size { is_fair(all, entries[i], result[i]) }
  }

  claim if succeeds {
    every i, boundary in result {
      is_judged(all, entries, i, boundary.status) and has_its_matches(all, boundary)
    }
  }

  // No beginning or end is ever settled to be before one that's listed above it.
  claim if succeeds {
    every later in 0..result.size {
      every earlier in 0..later {
        if result[earlier].point(all) is some(a) and result[later].point(all) is some(b) { a <= b }
      }
    }
  }

  check_listed_order(all, entries)
  var boundaries = entries.map(entry => examine(all, entry))
  windows = boundaries.map(boundary => Window.as_searched(all, boundary))
  prove windows == searched_windows(all, entries)
  for index, rival in find_rivals(all, entries, windows) {
    invariant every i in 0..index { is_judged(all, entries, i, boundaries[i].status) }

    if rival is some(other) and boundaries[index].status is :found(_) {
      boundaries[index].status = :undecided(:out_of_order(other))
    }
  }

  prove every later in 0..boundaries.size {
    every earlier in 0..later {
      if boundaries[earlier].point(all) is some(a) and boundaries[later].point(all) is some(b) {
        a <= b
      }
    }
  } by {
    prove not clash(all, entries, listed_windows(all, entries), earlier, later)
  }

  boundaries
}

fn check_listed_order(all: Collection, entries: [Entry]) {
  claim fails == contradicts_itself(all, entries)

  var found = List<Problem>()
  windows = entries.map(entry => Window.as_listed(all, entry))
  for index, rival in find_rivals(all, entries, windows) {
    invariant found.is_empty() == every later in 0..index {
      every earlier in 0..later { not clash(all, entries, windows, earlier, later) }
    }

    if rival is some(earlier) and earlier < index {
      found.push(Problem {
        file: contents.file,
        line: entries[index].line,
        message: misordered(entries[earlier], entries[index]),
      })
    }
  }

  fail_if_any(found)
}

fn misordered(earlier: Entry, later: Entry) -> Text {
  match (earlier.kind, later.kind) {
    (:end, :end) => "{later.name()} has to come after {earlier.name()}, but can't"
    (_, :end) => "{later.name()} has to come after the beginning of {earlier.name()}, but can't"
    else => "{later.name()} is listed after {earlier.name()}, but can't begin after it"
  }
}

fn examine(all: Collection, entry: Entry) -> Boundary {
  claim is_fair(all, entry, result) and has_its_matches(all, result)
  claim match result.status {
    :decided(_) | :undecided(:decision_waits(_)) => true
    :found(at) => sure_match(all, entry) == at
    :undecided(doubt) => sure_match(all, entry) is none and doubt is not :out_of_order(_)
  }

  if entry.decided is some(at) { return Boundary { entry, status: judge_decision(all, at) } }
  phrase = entry.phrase() else return Boundary { entry, status: :undecided(:no_words) }
  matches = search.find(all, entry.range, phrase)
  has_gap = all.rows[entry.range.first..entry.range.end].any(row => row.content is :gap)
  searched = search.rows_searched(entry.range, phrase, matches)
  spec points = points_in(all, entry.range.first, entry.range.end, phrase.direction)
  prove every index in 0..all.rows.size {
    if not (entry.range.first <= index < entry.range.end) {
      (searched.first <= index < searched.end) == matching.reaches(phrase, points, index)
    }
  } by {
    search.reaches_just_so_far(phrase, points, entry.range, matches, index)
  }

  status = judge(matches, has_gap, entry.absent_limit, has_twins(all, searched))
  Boundary { entry, matches, status }
}

fn judge_decision(all: Collection, at: Position) -> Status {
  is_on_twin = has_twins(all, RowRange { first: at.row, end: at.row + 1 })
  if is_on_twin { :undecided(:decision_waits(at)) } else { :decided(at) }
}

fn judge(matches: Matches, has_gap: Bool, absent_limit: Str?, is_order_guessed: Bool) -> Status {
  claim (result is :found(_))
    == (matches.whole.size == 1
      and matches.cut_off.is_empty()
      and not has_gap
      and absent_limit is none
      and not is_order_guessed)

  if matches.whole.size > 1 { return :undecided(:several_matches) }
  only = matches.whole.first() else return :undecided(:not_found)
  if has_gap or not matches.cut_off.is_empty() { return :undecided(:text_missing) }
  if absent_limit is some(citation) { return :undecided(:limit_absent(citation)) }
  if is_order_guessed { return :undecided(:leaf_order_guessed) }
  :found(only)
}

// Returns, for each entry, another with which it can't be in the listed order, if there is one.
fn find_rivals(all: Collection, entries: [Entry], windows: [Window]) -> List<Size?> {
  require entries.size == windows.size
  claim result.size == entries.size
  claim every index, rival in result { is_rival(all, entries, windows, index, rival, entries.size) }

  floors = earliest_starts(windows)
  var rivals: List<Size?> = List.filled(windows.size, none)
  for later, window in windows {
    invariant every index in later..rivals.size { rivals[index] is none }

    for earlier in reverse 0..later {
      invariant every index in 0..earlier {
        is_rival(all, entries, windows, index, rivals[index], later)
      }

      invariant every index in earlier..later {
        is_rival(all, entries, windows, index, rivals[index], later + 1)
      }

      invariant match rivals[later] {
        some(other) => clash(all, entries, windows, other, later)
        none => every other in earlier..later { not clash(all, entries, windows, other, later) }
      }

      if floors[earlier] < window.latest { break }  // Nothing from here back can be too late.
      if windows[earlier].earliest < window.latest { continue }
      if windows[earlier].earliest == window.earliest
          and may_coincide(all, entries, earlier, later, windows[earlier]) {
        continue
      }

      rivals[earlier] = rivals[earlier] else later
      rivals[later] = rivals[later] else earlier
    }
  }

  rivals
}

// Whether the later entry may be at the start of the earlier one's window. A work may open with its
// first chapter, and several short works may have been on one lost leaf. The next work may begin at
// an end, but not at the start of an end's range, since the work that ends keeps some of that.
fn may_coincide(
  all: Collection,
  entries: [Entry],
  earlier: Size,
  later: Size,
  window: Window,
) -> Bool {
  is_chapter = entries[later].kind is :chapter(_)
  positions.is_inside_gap(all, window.earliest) or match entries[earlier].kind {
    :work => later == earlier + 1 and is_chapter
    :chapter(_) => false
    :end => window.earliest == window.latest
      and (later == earlier + 1 or (later == earlier + 2 and is_chapter))
  }
}

// Returns how early each entry can begin, given that it can't begin before those listed above it.
pub fn earliest_starts(windows: [Window]) -> List<Position> {
  claim result.size == windows.size
  claim every index, floor in result { is_floor(windows, index, floor) }

  var floors = windows.map(window => window.earliest)
  for index in 1..floors.size {
    invariant every done in 0..min(index, floors.size) { is_floor(windows, done, floors[done]) }
    invariant every rest in index..floors.size { floors[rest] == windows[rest].earliest }

    if floors[index] < floors[index - 1] { floors[index] = floors[index - 1] }
  }

  floors
}

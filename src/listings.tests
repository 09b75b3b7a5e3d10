// Draws the true beginnings of works and chapters in a drawn collection, and a contents list for
// them. Then it works out, from README.md's rules alone, which boundaries that list settles.
import random { Rng }
import ./shelves { Point, Row, Shelf, Word, draw_words, spell }

pub data Listed {
  work: Text,
  chapter: Text,  // This is empty in the work's own row.
  start: Point,   // Where it truly begins.
  first: Int,     // It's said to begin in the rows from `first` up to, but not including, `end`.
  end: Int,
  opening: List<Word>,
  is_decided: Bool,
}

pub fn Listed.name(self) -> Text {
  if @chapter.is_empty() { "work {@work}" } else { "work {@work} chapter {@chapter}" }
}

// The points at which ownership may change. A gap has one at its start, and one inside it.
pub fn points_in(shelf: Shelf, row: Int) -> List<Point> {
  count = match shelf.rows[row].kind {
    :written(line) => max(line.words.size, 1)
    :blank => 1
    :lost => 2
  }

  List.filled_by(count, syllable => Point { row, syllable })
}

pub fn draw_listing(edit rng: Rng, shelf: Shelf) -> List<Listed> {
  var starts = shelf.syllables(0, shelf.rows.size)
  for row, drawn in shelf.rows {
    if drawn.kind is :lost { starts.extend([Point { row, syllable: 1 }; 2]) }
  }

  var listing = List<Listed>()
  for index, start in rng.sample(starts, min(rng.below(6), starts.size)).sorted() {
    if listing.last() is some(previous) and rng.chance(0.4) {
      listing.push(draw_entry(edit rng, shelf, previous.work, "{index}", start))
      continue
    }

    listing.push(draw_entry(edit rng, shelf, "W{index}", "", start))
    if rng.chance(0.2) {
      listing.push(draw_entry(edit rng, shelf, "W{index}", "first", start))
    }
  }

  listing
}

fn draw_entry(edit rng: Rng, shelf: Shelf, work: Str, chapter: Str, start: Point) -> Listed {
  reach = if rng.chance(0.6) { 1 } else { 4 }
  first = max(start.row - rng.below(reach), 0)
  end = min(start.row + 1 + rng.below(reach), shelf.rows.size)
  is_lost = shelf.rows[start.row].kind is :lost
  length = rng.below(5)
  opening = if is_lost { draw_words(edit rng, length) } else { words_at(shelf, start, length) }
  Listed { work, chapter, start, first, end, opening, is_decided: rng.chance(0.25) }
}

// Returns up to `count` words from a point on, which may run on into a gap or the next volume.
pub fn words_at(shelf: Shelf, start: Point, count: Int) -> List<Word> {
  var words = List<Word>()
  for row in shelf.rows[start.row..] {
    match row.kind {
      :written(line) => words.extend(line.words)
      :blank => {}
      :lost => words.grow_by(count, :ka)
    }
  }

  words[start.syllable..].first_items(count)
}

// Writes a row of contents.csv, given the two ends of its range.
fn Listed.csv(self, shelf: Shelf, from: Str, to: Str) -> Text {
  decided: Text = if @is_decided { shelf.cite(@start) } else { "" }
  "{@work},{@chapter},,{from},{to},{spell(@opening)},{decided}"
}

// A range's ends state their turns here, so that it has just the rows that were drawn.
pub fn Listed.exact_csv(self, shelf: Shelf) -> Text {
  @csv(shelf, with_turn(shelf.rows[@first]), with_turn(shelf.rows[@end - 1]))
}

// This is from a list that doesn't tell apart the leaves that have the same heading.
pub fn Listed.turnless_csv(self, shelf: Shelf) -> Text {
  start = shelf.rows[@start.row]
  ends = [shelf.rows[@first], shelf.rows[@end - 1]].map(end => {
    row = if end.number == start.number { start } else { end }
    if end.is_guessed { "{row.number}{row.side}{row.line}" } else { with_turn(end) }
  })

  @csv(shelf, ends[0], ends[1])
}

fn with_turn(row: Row) -> Text { "{row.number}~{row.turn}{row.side}{row.line}" }

// An entry begins at `earliest` if it's settled, and otherwise between there and `latest`.
pub data Span { earliest: Point, latest: Point }

pub fn Span.is_settled(self) -> Bool { @earliest == @latest }

fn whole_range(listed: Listed) -> Span {
  Span { earliest: Point { row: listed.first }, latest: Point { row: listed.end } }
}

pub fn spans(shelf: Shelf, listing: [Listed]) -> List<Span> {
  alone = listing.map(listed => span_alone(shelf, listed))
  var found = copy alone
  for later in 0..listing.size {
    for earlier in 0..later {
      if alone[earlier].earliest < alone[later].latest { continue }
      may_coincide = (later == earlier + 1
          and listing[earlier].chapter.is_empty()
          and not listing[later].chapter.is_empty())
        or shelf.rows[alone[later].earliest.row].kind is :lost
      if may_coincide and alone[earlier].earliest == alone[later].earliest { continue }
      for index in [earlier, later] {
        if not listing[index].is_decided { found[index] = whole_range(listing[index]) }
      }
    }
  }

  // A decision on a leaf in a guessed order waits, and the rest of its range isn't in doubt.
  for index, listed in listing {
    row = listed.start.row
    if listed.is_decided and shelf.rows[row].is_guessed {
      found[index] = Span { earliest: Point { row }, latest: Point { row: row + 1 } }
    }
  }

  found.map(span => if span.is_settled() { span } else { with_guessed_leaves(shelf, span) })
}

// The doubt spreads to all the leaves that could change places with one in the range.
fn with_guessed_leaves(shelf: Shelf, span: Span) -> Span {
  var first = span.earliest.row, end = span.latest.row
  while may_swap_across(shelf, first) { first -= 1 }
  while may_swap_across(shelf, end) { end += 1 }
  Span { earliest: Point { row: first }, latest: Point { row: end } }
}

fn may_swap_across(shelf: Shelf, row: Int) -> Bool {
  0 < row < shelf.rows.size
    and shelf.rows[row].is_guessed
    and shelf.rows[row].number == shelf.rows[row - 1].number
}

fn span_alone(shelf: Shelf, listed: Listed) -> Span {
  if listed.is_decided { return Span { earliest: listed.start, latest: listed.start } }
  if listed.opening.is_empty() { return whole_range(listed) }
  starts = shelf.syllables(listed.first, listed.end)
  [only] = starts.filter(at => shelf.is_match(listed.opening, at)) else return whole_range(listed)
  is_doubtful = shelf.rows[listed.first..listed.end].any(row => row.kind is :lost or row.is_guessed)
    or starts.any(at => shelf.is_cut_off(listed.opening, at))
    or starts.any(at => shelf.runs_into_guess(listed.opening, at))
  if is_doubtful { whole_range(listed) } else { Span { earliest: only, latest: only } }
}

// Returns the entries that may own the text at a point, where -1 stands for no work. Each is one
// that could have begun by there, with all before it, while none after it has to have.
pub fn owners(all: [Span], point: Point) -> List<Int> {
  List.filled_by(all.size + 1, count => count - 1).filter(owner => {
    all[..owner + 1].all(span => span.earliest <= point)
      and all[owner + 1..].all(span => point < span.latest)
  })
}

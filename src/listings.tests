// Draws the true beginnings of works and chapters in a drawn collection, some works' ends, and a
// contents list for them. Then it works out, from README.md's rules alone, which boundaries that
// list settles.
import random { Rng }
import ./shelves { Point, Row, Shelf, Word, draw_words, spell }

pub data Listed {
  work: Text,
  chapter: Text,  // This is empty in the work's own row.
  start: Point,   // Where it truly begins.
  first: Int,     // It's said to begin in the rows from `first` up to, but not including, `end`.
  end: Int,
  words: List<Word>,
  is_decided: Bool,

  // An end is listed after its work's chapters. This is the last thing that the work keeps, and
  // `start` is where the text after that begins.
  last: Point? = none,
}

pub fn Listed.is_end(self) -> Bool { @last is not none }

// The point that its match or its decision names.
pub fn Listed.named(self) -> Point { @last else @start }

// Names the owner of the text that follows it.
pub fn Listed.name(self) -> Text {
  if @is_end() { return "no work (after the end of work {@work})" }
  if @chapter.is_empty() { "work {@work}" } else { "work {@work} chapter {@chapter}" }
}

// The points at which ownership may change. A gap has one at its start, and one inside it.
pub fn points_in(shelf: Shelf, row: Int) -> List<Point> {
  count = match shelf.rows[row].kind {
    :written(line) => max(line.words.size, 1)
    :blank => 1
    :lost => 2
  }

  List.filled_by(count, syllable => Point { row, syllable })
}

// Returns where a work ends if this is the last thing that it keeps.
fn after(shelf: Shelf, last: Point) -> Point {
  if shelf.rows[last.row].kind is :lost { return last }
  points_in(shelf, last.row).get(last.syllable + 1) else Point { row: last.row + 1 }
}

pub fn draw_listing(edit rng: Rng, shelf: Shelf) -> List<Listed> {
  beginnings = draw_beginnings(edit rng, shelf)
  var listing = List<Listed>()
  for index, listed in beginnings {
    listing.push(listed)
    next = beginnings.get(index + 1)
    if next?.work != listed.work and rng.chance(0.4) {
      limit = next?.start else Point { row: shelf.rows.size }
      listing.push(draw_end(edit rng, shelf, listed, limit))
    }
  }

  listing
}

// `previous` is the work's last row, and the next work begins at `limit`.
fn draw_end(edit rng: Rng, shelf: Shelf, previous: Listed, limit: Point) -> Listed {
  var lasts = List<Point>()
  for row, drawn in shelf.rows {
    lasts.extend(points_in(shelf, row)[if drawn.kind is :lost { 1 } else { 0 }..])
  }

  lasts.retain(last => previous.start <= last and after(shelf, last) <= limit)
  last = lasts[if rng.chance(0.3) { lasts.size - 1 } else { rng.below(lasts.size) }]
  (length, quoted) = (rng.below(5), draw_reading(edit rng, shelf, last))
  words: List<Word> = match shelf.rows[last.row].kind {
    :written(line) if not line.words.is_empty() => words_until(quoted, last, length)
    :lost => draw_words(edit rng, length)
    else => []
  }

  drawn = draw_entry(edit rng, shelf, previous.work, "", last)
  Listed { ..drawn, start: after(shelf, last), last, words }
}

fn draw_beginnings(edit rng: Rng, shelf: Shelf) -> List<Listed> {
  var starts = shelf.syllables(0, shelf.rows.size)
  for row, drawn in shelf.rows {
    if drawn.kind is :lost { starts.extend([Point { row, syllable: 1 }; 2]) }
  }

  var listing = List<Listed>()
  for index, start in rng.sample(starts, min(rng.below(6), starts.size)).sorted() {
    if listing.last() is some(previous) and rng.chance(0.4) {
      listing.push(draw_entry(edit rng, shelf, previous.work, "{index}", start))
      continue
    }

    listing.push(draw_entry(edit rng, shelf, "W{index}", "", start))
    if rng.chance(0.2) {
      listing.push(draw_entry(edit rng, shelf, "W{index}", "first", start))
    }
  }

  listing
}

fn draw_entry(edit rng: Rng, shelf: Shelf, work: Str, chapter: Str, start: Point) -> Listed {
  reach = if rng.chance(0.6) { 1 } else { 4 }
  first = max(start.row - rng.below(reach), 0)
  end = min(start.row + 1 + rng.below(reach), shelf.rows.size)
  is_lost = shelf.rows[start.row].kind is :lost
  (length, quoted) = (rng.below(5), draw_reading(edit rng, shelf, start))
  words = if is_lost { draw_words(edit rng, length) } else { words_at(quoted, start, length) }
  Listed { work, chapter, start, first, end, words, is_decided: rng.chance(0.25) }
}

// The words at a point may be quoted from the volumes as they are, or as the work reads.
pub fn draw_reading(edit rng: Rng, shelf: Shelf, at: Point) -> Shelf {
  if shelf.rows[at.row].is_title_page or rng.chance(0.5) { return shelf }
  shelf.with_blank(row => row.is_title_page)
}

// Returns up to `count` words from a point on, which may run on into a gap or the next volume.
pub fn words_at(shelf: Shelf, start: Point, count: Int) -> List<Word> {
  var words = List<Word>()
  for row in shelf.rows[start.row..] {
    match row.kind {
      :written(line) => words.extend(line.words)
      :blank => {}
      :lost => words.grow_by(count, :ka)
    }
  }

  words[start.syllable..].first_items(count)
}

// Returns up to `count` words that end with the one at a point.
fn words_until(shelf: Shelf, last: Point, count: Int) -> List<Word> {
  var words = List<Word>()
  for index, row in shelf.rows[..=last.row] {
    match row.kind {
      :written(line) =>
        words.extend(if index == last.row { line.words[..=last.syllable] } else { line.words[..] })
      :blank => {}
      :lost => words.grow_by(count, :ka)
    }
  }

  words.last_items(count)
}

pub fn Listed.cite(self, shelf: Shelf, at: Point) -> Text {
  if @is_end() { shelf.cite_last(at) } else { shelf.cite(at) }
}

// Writes the rows of contents.csv, with the columns for ends. `range` writes an entry's first two.
fn csv(shelf: Shelf, listing: [Listed], range: fn(Listed) -> Text) -> List<Text> {
  cells = listing.map(listed => {
    decided: Text = if listed.is_decided { listed.cite(shelf, listed.named()) } else { "" }
    "{range(listed)},{spell(listed.words)},{decided}"
  })

  var rows = List<Text>()
  for index, listed in listing {
    if listed.is_end() { continue }
    end = listing.find_where(other => other.is_end() and other.work == listed.work)
    ending: Text = if listed.chapter.is_empty() and end is some(at) { cells[at] } else { ",,," }
    rows.push("{listed.work},{listed.chapter},,{cells[index]},{ending}")
  }

  rows
}

// A range's ends state their turns here, so that it has just the rows that were drawn.
pub fn exact_csv(shelf: Shelf, listing: [Listed]) -> List<Text> {
  csv(
    shelf,
    listing,
    listed => "{with_turn(shelf.rows[listed.first])},{with_turn(shelf.rows[listed.end - 1])}",
  )
}

// This is from a list that doesn't tell apart the leaves that have the same heading.
pub fn turnless_csv(shelf: Shelf, listing: [Listed]) -> List<Text> {
  csv(shelf, listing, listed => {
    named = shelf.rows[listed.named().row]
    ends = [shelf.rows[listed.first], shelf.rows[listed.end - 1]].map(end => {
      row = if end.number == named.number { named } else { end }
      if end.is_guessed { "{row.number}{row.side}{row.line}" } else { with_turn(end) }
    })

    ends.join(",")
  })
}

fn with_turn(row: Row) -> Text { "{row.number}~{row.turn}{row.side}{row.line}" }

// An entry begins at `earliest` if it's settled, and otherwise between there and `latest`.
pub data Span { earliest: Point, latest: Point }

pub fn Span.is_settled(self) -> Bool { @earliest == @latest }

fn whole_range(listed: Listed) -> Span {
  Span { earliest: Point { row: listed.first }, latest: Point { row: listed.end } }
}

pub fn spans(shelf: Shelf, listing: [Listed]) -> List<Span> {
  alone = listing.map(listed => span_alone(shelf, listed))
  var found = copy alone
  for later in 0..listing.size {
    for earlier in 0..later {
      if alone[earlier].earliest < alone[later].latest { continue }
      if alone[earlier].earliest == alone[later].earliest
          and may_coincide(shelf, listing, alone, earlier, later) {
        continue
      }

      for index in [earlier, later] {
        if not listing[index].is_decided { found[index] = whole_range(listing[index]) }
      }
    }
  }

  // A decision on a leaf in a guessed order waits, and the rest of its range isn't in doubt.
  for index, listed in listing {
    row = listed.named().row
    if listed.is_decided and shelf.rows[row].is_guessed {
      found[index] = Span { earliest: Point { row }, latest: Point { row: row + 1 } }
    }
  }

  found.map(span => if span.is_settled() { span } else { with_guessed_leaves(shelf, span) })
}

fn may_coincide(shelf: Shelf, listing: [Listed], alone: [Span], earlier: Int, later: Int) -> Bool {
  point = alone[later].earliest
  if point.syllable == 1 and shelf.rows[point.row].kind is :lost { return true }

  // At an end, the next work may begin, and at a work's beginning, its first chapter may.
  if listing[earlier].is_end() and not alone[earlier].is_settled() { return false }
  steps = listing[earlier..=later].map(listed => {
    if listed.is_end() { "end" } else if listed.chapter.is_empty() { "work" } else { "chapter" }
  })

  steps.join(" ") is "end work" | "end work chapter" | "work chapter"
}

// The doubt spreads to all the leaves that could change places with one in the range.
fn with_guessed_leaves(shelf: Shelf, span: Span) -> Span {
  var first = span.earliest.row, end = span.latest.row
  while may_swap_across(shelf, first) { first -= 1 }
  while may_swap_across(shelf, end) { end += 1 }
  Span { earliest: Point { row: first }, latest: Point { row: end } }
}

fn may_swap_across(shelf: Shelf, row: Int) -> Bool {
  0 < row < shelf.rows.size
    and shelf.rows[row].is_guessed
    and shelf.rows[row].number == shelf.rows[row - 1].number
}

pub fn Listed.matches(self, shelf: Shelf) -> List<Point> {
  shelf.syllables(@first, @end).filter(at => {
    if @is_end() { shelf.is_closing(@words, at) } else { shelf.is_match(@words, at) }
  })
}

pub fn Listed.cut_off_matches(self, shelf: Shelf) -> List<Point> {
  shelf.syllables(@first, @end).filter(at => {
    if @is_end() { shelf.is_closing_cut_off(@words, at) } else { shelf.is_cut_off(@words, at) }
  })
}

fn Listed.runs_into_guess(self, shelf: Shelf) -> Bool {
  shelf.syllables(@first, @end).any(at => {
    if @is_end() {
      shelf.runs_back_into_guess(@words, at)
    } else {
      shelf.runs_into_guess(@words, at)
    }
  })
}

fn span_alone(shelf: Shelf, listed: Listed) -> Span {
  if listed.is_decided { return Span { earliest: listed.start, latest: listed.start } }
  if listed.words.is_empty() { return whole_range(listed) }
  [only] = listed.matches(shelf) else return whole_range(listed)
  is_doubtful = shelf.rows[listed.first..listed.end].any(row => row.kind is :lost or row.is_guessed)
    or not listed.cut_off_matches(shelf).is_empty()
    or listed.runs_into_guess(shelf)
  point = if listed.is_end() { after(shelf, only) } else { only }
  if is_doubtful { whole_range(listed) } else { Span { earliest: point, latest: point } }
}

// Returns the entries that may own the text at a point, where -1 stands for no work. Each is one
// that could have begun by there, with all before it, while none after it has to have.
pub fn owners(all: [Span], point: Point) -> List<Int> {
  List.filled_by(all.size + 1, count => count - 1).filter(owner => {
    all[..owner + 1].all(span => span.earliest <= point)
      and all[owner + 1..].all(span => point < span.latest)
  })
}

// Finds a phrase by its whole syllables, across the ends of lines, leaves and volumes. It's read
// both through the title pages, and past them as if they were blank.
import ./collection { Collection, Row, RowRange }
import ./matching {
  Point, as_met, fit, fit_on, is_cut_off, is_match, points_in, points_on, runs_into,
}
import ./positions { Position }
import ./syllables { Direction, Syllable }
import ./title_pages { role_of }

// `keys` are those of its syllables, as they're met in its direction.
pub type Phrase { pub readonly keys: List<Text>, pub readonly direction: Direction }
  where keys.size > 0 and keys.all(key => not key.is_empty())

// Returns none if the text has no syllables.
pub fn Phrase.of_text(text: Str, direction: Direction = :forward) -> Phrase? {
  claim (result?.keys else []) == syllables.read(text, direction).map(syllable => syllable.key)
  claim if result is some(phrase) { phrase.direction == direction }

  keys = syllables.read(text, direction).map(syllable => syllable.key)
  if keys.is_empty() { none } else { Phrase { keys, direction } }
}

// A match is known by the syllable that it's read from, which is the last if that's backward.
// `cut_off` has those from which the phrase agrees until it runs into a gap. One may be whole by
// one reading, and cut off by the other.
pub data Matches {
  whole: List<Position> = [],
  cut_off: List<Position> = [],
  rows_beyond_range: Size = 0,  // How far the search had to read.
}

// These are all the matches at some points of a range, once each and in order.
pub spec fn are_found(phrase: Phrase, points: [Point], range: RowRange, matches: Matches) -> Bool {
  matches.whole == matching.whole_matches(phrase, points)
    and matches.cut_off == matching.cut_off_matches(phrase, points)
    and every distance: Size {
      (distance < matches.rows_beyond_range)
        == matching.reaches(phrase, points, row_beyond(phrase, range, distance))
    }
}

spec fn row_beyond(phrase: Phrase, range: RowRange, distance: Int) -> Int {
  if phrase.direction is :forward { range.end + distance } else { range.first - 1 - distance }
}

// Returns the matches that are read from a syllable in the range, in reading order. They may
// overlap, or run on beyond it.
pub fn find(all: Collection, range: RowRange, phrase: Phrase) -> Matches {
  claim are_found(phrase, points_in(all, range.first, range.end, phrase.direction), range, result)

  (rows, direction) = (all.rows[..], phrase.direction)
  var matches = Matches {}
  for row in range.first..range.end {
    invariant are_found(phrase, points_in(all, range.first, row, direction), range, matches)

    :text(text) = rows[row].content else continue
    line = syllables.read(text, direction)
    (ahead, ahead_in_range) = match direction {
      :forward => (rows[row + 1..], range.end - 1 - row)
      :backward => (rows[..row], row - range.first)
    }

    is_on_title_page = role_of(all, rows[row].place) is :title_page(_)
    spec above = points_in(all, range.first, row, direction)
    spec points = points_on(all, row, direction)
    for number in 0..line.size {
      invariant are_found(phrase, above + points[..number], range, matches)

      index = direction.index(number, line.size)
      at = Position { row, offset: line[index].start }
      reading = read_both_ways(all, phrase, line[index..], ahead, is_on_title_page)
      if reading.is_match { matches.whole.push(at) }
      if reading.is_cut_off { matches.cut_off.push(at) }
      matches.rows_beyond_range = max(matches.rows_beyond_range, reading.rows_read - ahead_in_range)

      // What was just read is the next of the points that the claim speaks of.
      spec point = points[number]
      prove point.at == at
      prove point.rest_of_line == line[index..] and point.later_rows == as_met(ahead, direction)
      prove above + points[..number + 1] == above + points[..number] + [point]
      proof matching.one_more_point(phrase, above + points[..number], point)
    }
  }

  matches
}

// Returns the range, and the rows beyond it that had to be read for its matches.
pub fn rows_searched(range: RowRange, phrase: Phrase, matches: Matches) -> RowRange {
  match phrase.direction {
    :forward => RowRange { ..range, end: range.end + matches.rows_beyond_range }
    :backward => RowRange { ..range, first: range.first - matches.rows_beyond_range }
  }
}

// A phrase runs on into just the rows that were read, which are all on one side of its range.
pub proof fn reaches_just_so_far(
  phrase: Phrase,
  points: [Point],
  range: RowRange,
  matches: Matches,
  row: Size,
) {
  require are_found(phrase, points, range, matches)
  require every point in points { range.first <= point.at.row < range.end }
  require not (range.first <= row < range.end)

  spec distance = if phrase.direction is :forward { row - range.end } else { range.first - 1 - row }
  claim matching.reaches(phrase, points, row) == (0 <= distance < matches.rows_beyond_range)

  prove row_beyond(phrase, range, distance) == row
}

// What a phrase comes to from one syllable on, and how many later rows it took to tell.
type Reading { is_match: Bool = false, is_cut_off: Bool = false, rows_read: Size }

// Reads a phrase through the title pages and past them, and returns what either reading shows.
// `ahead` has the rows that it may run on into, in reading order.
fn read_both_ways(
  all: Collection,
  phrase: Phrase,
  rest_of_line: [Syllable],
  ahead: [Row],
  is_on_title_page: Bool,
) -> Reading {
  spec met = as_met(ahead, phrase.direction)
  spec in_work = if is_on_title_page { met } else { matching.with_blank_title_pages(all, met) }
  claim result.is_match
    == (is_match(phrase, rest_of_line, met) or is_match(phrase, rest_of_line, in_work))
  claim result.is_cut_off
    == (is_cut_off(phrase, rest_of_line, met) or is_cut_off(phrase, rest_of_line, in_work))
  claim every index: Int {
    (0 <= index < result.rows_read)
      == (runs_into(phrase, rest_of_line, met, index)
        or runs_into(phrase, rest_of_line, in_work, index))
  }

  through = read_one_way(all, phrase, rest_of_line, ahead, skips_title_pages: false)
  if is_on_title_page { return through }
  if not meets_title_page(all, ahead, phrase.direction, through.rows_read) {
    proof matching.unread_rows_change_nothing(phrase, rest_of_line, met, in_work, through.rows_read)
    return through
  }

  past = read_one_way(all, phrase, rest_of_line, ahead, skips_title_pages: true)
  Reading {
    is_match: through.is_match or past.is_match,
    is_cut_off: through.is_cut_off or past.is_cut_off,
    rows_read: max(through.rows_read, past.rows_read),
  }
}

// Whether one of the first rows that are met is on a title page. If not, both readings are the
// same.
fn meets_title_page(all: Collection, ahead: [Row], direction: Direction, count: Size) -> Bool {
  require count <= ahead.size
  spec met = as_met(ahead, direction)
  claim result or met[..count] == matching.with_blank_title_pages(all, met)[..count]

  for passed in 0..count {
    row = ahead[direction.index(passed, ahead.size)]
    if role_of(all, row.place) is :title_page(_) { return true }
  }

  false
}

fn read_one_way(
  all: Collection,
  phrase: Phrase,
  rest_of_line: [Syllable],
  ahead: [Row],
  skips_title_pages: Bool,
) -> Reading {
  spec met = as_met(ahead, phrase.direction)
  spec later_rows = if skips_title_pages { matching.with_blank_title_pages(all, met) } else { met }
  claim result.is_match == is_match(phrase, rest_of_line, later_rows)
  claim result.is_cut_off == is_cut_off(phrase, rest_of_line, later_rows)
  claim result.rows_read <= later_rows.size
  claim every index in 0..later_rows.size {
    (index < result.rows_read) == runs_into(phrase, rest_of_line, later_rows, index)
  }

  var progress = Progress {}
  prove fit_on(phrase, rest_of_line, later_rows[..0]) == fit(phrase.keys, 0, 0, rest_of_line)
  proof matching.verdict_stands(phrase, rest_of_line, later_rows, 0)
  if progress.follow(phrase, rest_of_line) is some(verdict) {
    return Reading { is_match: verdict is :agrees, rows_read: 0 }
  }

  for index in 0..ahead.size {
    invariant progress.is_within(phrase)
    invariant index <= matching.before_gap(later_rows).size
    invariant every done in 0..index { runs_into(phrase, rest_of_line, later_rows, done) }
    invariant fit_on(phrase, rest_of_line, later_rows[..index])
      == :partial(progress.syllables, progress.bytes)

    proof matching.one_more_row(phrase, rest_of_line, later_rows, index)
    proof matching.verdict_stands(phrase, rest_of_line, later_rows, index + 1)

    row = ahead[phrase.direction.index(index, ahead.size)]
    if skips_title_pages and role_of(all, row.place) is :title_page(_) { continue }
    match row.content {
      :text(text) => {
        line = syllables.read(text, phrase.direction)
        is_only_punctuation = line.is_empty() and not text.is_empty()
        if is_only_punctuation and progress.bytes > 0 { return Reading { rows_read: index + 1 } }
        if progress.follow(phrase, line) is some(verdict) {
          return Reading { is_match: verdict is :agrees, rows_read: index + 1 }
        }
      }
      :blank => {}
      :gap => return Reading { is_cut_off: true, rows_read: index + 1 }
    }
  }

  Reading { rows_read: ahead.size }
}

type Comparison = agrees | differs

// How much of a phrase has agreed: some whole syllables, and then some bytes of the next.
type Progress { syllables: Size = 0, bytes: Size = 0 }

spec fn Progress.is_within(self, phrase: Phrase) -> Bool {
  @syllables < phrase.keys.size and @bytes <= phrase.keys[@syllables].size
}

// Returns none if the line ends first. Where a line ends without punctuation, its last syllable may
// be complete, or may go on in the next line.
fn Progress.follow(edit self, phrase: Phrase, line: [Syllable]) -> Comparison? {
  proved require @is_within(phrase)
  claim match fit(phrase.keys, old @syllables, old @bytes, line) {
    :whole => result == :agrees
    :wrong => result == :differs
    :partial(count, bytes) => result is none and count == @syllables and bytes == @bytes
  }

  claim if result is none { @is_within(phrase) }

  for index, syllable in line {
    invariant fit(phrase.keys, @syllables, @bytes, line[index..])
      == fit(phrase.keys, old @syllables, old @bytes, line)

    if @bytes > 0 and not syllable.touches_line_start { return :differs }
    wanted = phrase.keys[@syllables][@bytes..]
    if wanted == syllable.key {
      self = Progress { syllables: @syllables + 1 }
      if @syllables == phrase.keys.size { return :agrees }
    } else if syllable.touches_line_end and wanted.starts_with(syllable.key) {
      @bytes += syllable.key.size
    } else {
      return :differs
    }
  }

  none
}

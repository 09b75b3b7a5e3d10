// Finds a phrase by its whole syllables, across the ends of lines, leaves and volumes.
import ./collection { Row, RowRange }
import ./matching { Point, fit, fit_on, points_in, points_on, runs_into }
import ./positions { Position }
import ./syllables { Syllable }

pub type Phrase { pub readonly keys: List<Text> }
  where keys.size > 0 and keys.all(key => not key.is_empty())

// Returns none if the text has no syllables.
pub fn Phrase.of_text(text: Str) -> Phrase? {
  claim (result?.keys else []) == syllables.split(text).map(syllable => syllable.key)

  keys = syllables.split(text).map(syllable => syllable.key)
  if keys.is_empty() { none } else { Phrase { keys } }
}

// `cut_off` has the places where the phrase begins, and agrees until it runs into a gap.
pub data Matches {
  whole: List<Position> = [],
  cut_off: List<Position> = [],
  rows_past_range: Size = 0,  // How many rows after the range had to be read.
}

// These are all the matches at some points, once each and in order. `end` is the range's end.
pub spec fn are_found(phrase: Phrase, points: [Point], end: Int, matches: Matches) -> Bool {
  matches.whole == matching.whole_matches(phrase.keys, points)
    and matches.cut_off == matching.cut_off_matches(phrase.keys, points)
    and every past: Size {
      (past < matches.rows_past_range) == matching.reaches(phrase.keys, points, end + past)
    }
}

// Returns the matches that begin in the range, in order. They may overlap, or end beyond it.
pub fn find(rows: [Row], range: RowRange, phrase: Phrase) -> Matches {
  claim are_found(phrase, points_in(rows, range.first, range.end), range.end, result)

  var matches = Matches {}
  for row in range.first..range.end {
    invariant are_found(phrase, points_in(rows, range.first, row), range.end, matches)

    :text(text) = rows[row].content else continue
    line = syllables.split(text)
    for index, syllable in line {
      invariant are_found(
        phrase,
        points_in(rows, range.first, row) + points_on(rows, row)[..index],
        range.end,
        matches,
      )

      spec done = points_in(rows, range.first, row) + points_on(rows, row)[..index]
      spec point = points_on(rows, row)[index]
      prove point.at == Position { row, offset: syllable.start }
      prove point.rest_of_line == line[index..] and point.later_rows == rows[row + 1..]
      prove points_in(rows, range.first, row) + points_on(rows, row)[..index + 1] == done + [point]
      proof matching.one_more_point(phrase.keys, done, point)

      (verdict, rows_read) = compare(phrase, line[index..], rows[row + 1..])
      matches.rows_past_range = max(matches.rows_past_range, row + 1 + rows_read - range.end)
      match verdict {
        :agrees => matches.whole.push(Position { row, offset: syllable.start })
        :cut_off => matches.cut_off.push(Position { row, offset: syllable.start })
        :differs => {}
      }
    }
  }

  matches
}

type Comparison = agrees | differs | cut_off

// Also returns how many of the later rows it had to read.
fn compare(phrase: Phrase, rest_of_line: [Syllable], later_rows: [Row]) -> (Comparison, Size) {
  claim (result.0 is :agrees) == matching.is_match(phrase.keys, rest_of_line, later_rows)
  claim (result.0 is :cut_off) == matching.is_cut_off(phrase.keys, rest_of_line, later_rows)
  claim result.1 <= later_rows.size
  claim every index in 0..later_rows.size {
    (index < result.1) == runs_into(phrase.keys, rest_of_line, later_rows, index)
  }

  var progress = Progress {}
  prove fit_on(phrase.keys, rest_of_line, later_rows[..0]) == fit(phrase.keys, 0, 0, rest_of_line)
  proof matching.verdict_stands(phrase.keys, rest_of_line, later_rows, 0)
  if progress.follow(phrase, rest_of_line) is some(verdict) { return (verdict, 0) }
  for index, row in later_rows {
    invariant progress.is_within(phrase)
    invariant index <= matching.before_gap(later_rows).size
    invariant every done in 0..index { runs_into(phrase.keys, rest_of_line, later_rows, done) }
    invariant fit_on(phrase.keys, rest_of_line, later_rows[..index])
      == :partial(progress.syllables, progress.bytes)

    proof matching.one_more_row(phrase.keys, rest_of_line, later_rows, index)
    proof matching.verdict_stands(phrase.keys, rest_of_line, later_rows, index + 1)

    match row.content {
      :text(text) => {
        line = syllables.split(text)
        is_only_punctuation = line.is_empty() and not text.is_empty()
        if is_only_punctuation and progress.bytes > 0 { return (:differs, index + 1) }
        if progress.follow(phrase, line) is some(verdict) { return (verdict, index + 1) }
      }
      :blank => {}
      :gap => return (:cut_off, index + 1)
    }
  }

  (:differs, later_rows.size)
}

// How much of a phrase has agreed: some whole syllables, and then some bytes of the next.
type Progress { syllables: Size = 0, bytes: Size = 0 }

spec fn Progress.is_within(self, phrase: Phrase) -> Bool {
  @syllables < phrase.keys.size and @bytes <= phrase.keys[@syllables].size
}

// Returns none if the line ends first. Where a line ends without punctuation, its last syllable may
// be complete, or may go on in the next line.
fn Progress.follow(edit self, phrase: Phrase, line: [Syllable]) -> Comparison? {
  proved require @is_within(phrase)
  claim match fit(phrase.keys, old @syllables, old @bytes, line) {
    :whole => result == :agrees
    :wrong => result == :differs
    :partial(count, bytes) => result is none and count == @syllables and bytes == @bytes
  }

  claim if result is none { @is_within(phrase) }

  for index, syllable in line {
    invariant @is_within(phrase)
    invariant fit(phrase.keys, @syllables, @bytes, line[index..])
      == fit(phrase.keys, old @syllables, old @bytes, line)

    if @bytes > 0 and not syllable.touches_line_start { return :differs }
    wanted = phrase.keys[@syllables][@bytes..]
    if wanted == syllable.key {
      self = Progress { syllables: @syllables + 1 }
      if @syllables == phrase.keys.size { return :agrees }
    } else if syllable.touches_line_end and wanted.starts_with(syllable.key) {
      @bytes += syllable.key.size
    } else {
      return :differs
    }
  }

  none
}

// Finds a phrase by its whole syllables, across the ends of lines, leaves and volumes.
import ./collection { Row, RowRange }
import ./positions { Position }
import ./syllables { Syllable }

pub type Phrase { keys: List<Text> } where keys.size > 0

// Returns none if the text has no syllables.
pub fn Phrase.of_text(text: Str) -> Phrase? {
  keys = syllables.split(text).map(syllable => syllable.key)
  if keys.is_empty() { none } else { Phrase { keys } }
}

// `cut_off` has the places where the phrase begins, and agrees until it runs into a gap.
pub data Matches {
  whole: List<Position> = [],
  cut_off: List<Position> = [],
  rows_past_range: Size = 0,  // How many rows after the range had to be read.
}

// Returns the matches that begin in the range, in order. They may overlap, or end beyond it.
pub fn find(rows: [Row], range: RowRange, phrase: Phrase) -> Matches {
  var matches = Matches {}
  for row in range.first..range.end {
    :text(text) = rows[row].content else continue
    line = syllables.split(text)
    for index, syllable in line {
      (verdict, rows_read) = compare(phrase, line[index..], rows[row + 1..])
      matches.rows_past_range = max(matches.rows_past_range, row + 1 + rows_read - range.end)
      match verdict {
        :agrees => matches.whole.push(Position { row, offset: syllable.start })
        :cut_off => matches.cut_off.push(Position { row, offset: syllable.start })
        :differs => {}
      }
    }
  }

  matches
}

type Comparison = agrees | differs | cut_off

// Also returns how many of the later rows it had to read.
fn compare(phrase: Phrase, rest_of_line: [Syllable], later_rows: [Row]) -> (Comparison, Size) {
  var progress = Progress {}
  if progress.follow(phrase, rest_of_line) is some(verdict) { return (verdict, 0) }
  for index, row in later_rows {
    match row.content {
      :text(line) => if progress.follow(phrase, syllables.split(line)) is some(verdict) {
        return (verdict, index + 1)
      }
      :blank => {}
      :gap => return (:cut_off, index + 1)
    }
  }

  (:differs, later_rows.size)
}

// How much of a phrase has agreed: some whole syllables, and then some bytes of the next.
type Progress { syllables: Size = 0, bytes: Size = 0 }

// Returns none if the line ends first. Where a line ends without punctuation, its last syllable may
// be complete, or may go on in the next line.
fn Progress.follow(edit self, phrase: Phrase, line: [Syllable]) -> Comparison? {
  for syllable in line {
    if @bytes > 0 and not syllable.touches_line_start { return :differs }
    wanted = phrase.keys[@syllables][@bytes..]
    if wanted == syllable.key {
      self = Progress { syllables: @syllables + 1 }
      if @syllables == phrase.keys.size { return :agrees }
    } else if syllable.touches_line_end and wanted.starts_with(syllable.key) {
      @bytes += syllable.key.size
    } else {
      return :differs
    }
  }

  none
}

// Attaches marginal notes to the passages that they're about. A note may begin by quoting, in
// braces, the words that its mark stands on.
import ./collection { Collection, Note, RowRange }
import ./lone_matches
import ./matching
import ./positions { Position }
import ./search { Phrase }
import ./sections { Section, holding }

pub table Obstacle | message: Str {
  no_line          | "It names only a side, and quotes no words."
  line_absent      | "Its line isn't in the transcription."
  line_divided     | "A boundary divides its line, and it quotes no words."
  words_absent     | "The words that it quotes aren't there."
  words_repeated   | "The words that it quotes are there more than once."
  text_missing     | "The words that it quotes are there once, but may also have been in text that's missing."
  order_guessed    | "The words that it quotes may run on to the next leaf, and the order of the leaves here is a guess."
}

// Identifies a passage, since a section has at most one from each row.
pub data Anchor { section: Size, row: Size }

pub data LooseNote { note: Note, obstacle: Obstacle }

pub data Margins { attached: Map<Anchor, List<Note>> = Map(), loose: List<LooseNote> = [] }

spec fn Margins.count_of(self, note: Note) -> Int {
  @attached.values().sum(notes => notes.count_of(note)) + @loose.count(loose => loose.note == note)
}

pub fn attach(all: Collection, divided: [Section]) -> Margins {
  // Each note is attached or listed, and never both.
  claim every note: Note { result.count_of(note) == all.notes.count_of(note) }

  var margins = Margins {}
  for index, note in all.notes {
    invariant every each: Note { margins.count_of(each) == all.notes[..index].count_of(each) }

    anchor = find_anchor(all, divided, note) catch obstacle {
      margins.loose.push(LooseNote { note, obstacle })
      continue
    }

    margins.attached.get_or_insert(anchor, []).push(note)
  }

  margins
}

fn find_anchor(all: Collection, divided: [Section], note: Note) -> Anchor {
  range = all.rows_between(note.beside, note.beside)
  if quoted_words(note.text) is some(phrase) {
    only = find_words(all, range, phrase)
    return Anchor { section: holding(divided, only), row: only.row }
  }

  if note.beside.part is not :line(_, _) { fail Obstacle.no_line }
  [line] = all.rows[range.first..range.end] else fail Obstacle.line_absent
  :text(text) = line.content else fail Obstacle.line_absent
  section = holding(divided, Position { row: range.first })
  if section != holding(divided, Position { row: range.first, offset: text.size }) {
    fail Obstacle.line_divided
  }

  Anchor { section, row: range.first }
}

// Returns the only match, if no gap and no guessed order could be hiding another.
fn find_words(all: Collection, range: RowRange, phrase: Phrase) -> Position {
  claim if succeeds {
    matching.whole_matches(
      phrase,
      matching.points_in(all, range.first, range.end, phrase.direction),
    ) == [result]
  }

  matches = search.find(all, range, phrase)
  match lone_matches.weigh(all, range, phrase, matches, :note) {
    :not_found => fail Obstacle.words_absent
    :several => fail Obstacle.words_repeated
    :text_missing => fail Obstacle.text_missing
    :order_guessed => fail Obstacle.order_guessed
    :enough(only) => only
  }
}

fn quoted_words(note: Str) -> Phrase? {
  (words, some(_)) = (try note.trim_start().strip_prefix("\{")).cut('}') else return none
  Phrase.of_text(words)
}

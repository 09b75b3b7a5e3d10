import random { Rng }
import ./listings { draw_reading, words_at }
import ./places
import ./samples { collection_of, edition_of }
import ./shelves { Point, Shelf, Word, draw_shelf, draw_words, spell }

// Work A is section 1, and work B, which begins at "three", is section 2.
fn placed(note: Str) -> Text {
  leaves = "leaf ka:1\na.1 one om\na.2 two om three\na.4 four\nb blank\nnote {note}"
  edition = edition_of("ka,1", leaves, ["A,,,ka:1a.1,,one,", "B,,,ka:1a.2,,three,"])
  attached = edition.margins.attached.keys().map(at => "section {at.section} row {at.row}")
  (attached + edition.margins.loose.map(loose => "{loose.obstacle.name}")).join(" and ")
}

test "a note goes with its line, or with the words that it quotes" {
  expect placed("a.1 gloss") == "section 1 row 0"
  expect placed(`a.4 {unclosed`) == "section 2 row 3"
  expect placed(`a.2 {om} gloss`) == "section 1 row 1"
  expect placed("a \{three} gloss\na.3 the missing line") == "section 2 row 1"
}

test "a note is never attached by a guess" {
  expect placed("a gloss") == "no_line"
  expect placed(each("a.3 gloss", "a.5 gloss", "b.1 gloss")) == "line_absent"
  expect placed("a.2 gloss") == "line_divided"
  expect placed(`a.1 {two} gloss`) == "words_absent"
  expect placed(`a {om} gloss`) == "words_repeated"
  expect placed(`a {three} gloss`) == "text_missing"
}

// Work B begins at "two". `more` has a note, and the rest of the collection.
fn is_listed(more: Str) -> Bool {
  leaves = "leaf ka:1\nb blank\na.1 om ah two om\n{more}"
  edition = edition_of("ka,2", leaves, ["A,,,ka:1a.1,,,ka:1a.1", "B,,,ka:1a.1,,two,"])
  edition.margins.attached.is_empty() and edition.margins.loose.size == 1
}

test "a lone match isn't enough if a note's words may also have been in a missing line" {
  expect is_listed("note a \{ah} gloss\na.3 hum")
  expect is_listed("note a.1 \{om ah} gloss\na.3 hum")
  expect not is_listed("note a.1 \{ah} gloss\na.3 hum")
}

test "a lone match isn't enough if a note's words run on into leaves in a guessed order" {
  twins = "leaf ka:2\na.1 hum\nb blank\nleaf ka:2\na.1 ah\nb blank\n"
  expect is_listed("note a.1 \{om ah} gloss\n{twins}")
  expect not is_listed("note a.1 \{ah two} gloss\n{twins}")
  expect not is_listed("{twins}note a \{ah} gloss")
}

// Each syllable has a section of its own, so an anchor shows which one a note was attached to.
fn section_for_each_syllable(all: Collection, shelf: Shelf) -> List<Section> {
  starts = shelf.syllables(0, shelf.rows.size).map(at => positions.parse(all, shelf.cite(at)))
  starts.sorted().map(start => Section { start, begun: 0, maybe_begun: 0 })
}

// Writes a note on the words at a point, beside their line and beside their side.
fn expect_there_or_listed(all: Collection, shelf: Shelf, at: Point, words: [Word]) {
  row = shelf.rows[at.row]
  divided = section_for_each_syllable(all, shelf)
  for beside in [row.reference(), row.leaf() + row.side] {
    note = Note { beside: places.parse(beside, all.shelf), text: "\{{spell(words)}} gloss" }
    anchor = find_anchor(all, divided, note) catch _ { continue }
    expect positions.cite(all, divided[anchor.section].start) == shelf.cite(at)
  }
}

fn expect_true_words(edit rng: Rng, shelf: Shelf) {
  all = collection_of(shelf.listed, shelf.transcribe(), :with_title_pages)
  for at in shelf.syllables(0, shelf.rows.size) {
    quoted = draw_reading(edit rng, shelf, at)
    expect_there_or_listed(all, shelf, at, words_at(quoted, at, 1 + rng.below(3)))
  }

  for row, drawn in shelf.rows {
    if drawn.kind is :lost {
      expect_there_or_listed(all, shelf, Point { row }, draw_words(edit rng, 1))
    }
  }
}

// This knows no rule for attaching a note, but only which words it's truly about.
test "no note is attached to other words than its own, even if they're lost or misfiled" (
  seed: u64,
) {
  set_time_limit(120s)
  var rng = random.new(seed)
  shelf = draw_shelf(edit rng)
  expect_true_words(edit rng, shelf)
  expect_true_words(edit rng, shelf.misfiled())
}

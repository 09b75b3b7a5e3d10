// This knows no rule for searching, but only which syllables follow one another as a work reads.
import random { Rng }
import ./listings { Listed, exact_csv }
import ./samples { edition_of }
import ./shelves { Point, Shelf, Word, draw_shelf, spell }

// Some words that stand one after another.
data Run { words: List<Word>, first: Point, last: Point }

// Returns every run of so many words. They pass over the true title pages, but over no other gap.
fn runs_of(shelf: Shelf, length: Int) -> List<Run> {
  var runs = List<Run>(), points = List<Point>(), words = List<Word>()
  for index, row in shelf.rows {
    if row.is_title_page { continue }
    if row.kind is :lost { (points, words) = ([], []) }
    :written(line) = row.kind else continue
    for syllable, word in line.words {
      last = Point { row: index, syllable }
      points.push(last)
      words.push(word)
      if words.size >= length {
        runs.push(Run {
          words: words.last_items(length),
          first: points[points.size - length],
          last,
        })
      }
    }
  }

  runs
}

// The range is the narrowest that has both points.
fn listed_between(words: [Word], one: Point, other: Point) -> Listed {
  Listed {
    work: "A",
    chapter: "",
    start: one,
    first: min(one.row, other.row),
    end: max(one.row, other.row) + 1,
    words,
    is_decided: false,
  }
}

fn expect_last_undecided(shelf: Shelf, listing: [Listed]) {
  edition = edition_of(shelf.listed, shelf.transcribe(), exact_csv(shelf, listing), :with_both)
  expect edition.boundaries[listing.size - 1].status is :undecided(_)
}

fn expect_left_to_a_librarian(shelf: Shelf, one: Run, other: Run) {
  expect_last_undecided(shelf, [listed_between(one.words, one.first, other.first)])

  start = Point { row: 0 }
  end = Listed { ..listed_between(one.words, one.last, other.last), last: one.last }
  expect_last_undecided(shelf, [listed_between([], start, start), end])

  (row, other_row) = (shelf.rows[one.first.row], shelf.rows[other.first.row])
  if row.leaf() + row.side == other_row.leaf() + other_row.side {
    note = "note {row.side} \{{spell(one.words)}} gloss\n"
    leaves = shelf.transcribe_with(leaf => if leaf == row.leaf() { note } else { "" })
    expect edition_of(shelf.listed, leaves, [], :with_title_pages).margins.attached.is_empty()
  }
}

test "words that stand twice as the work reads never settle a boundary or attach a note" (
  seed: u64,
) {
  set_time_limit(120s)
  var rng = random.new(seed)
  for _ in 0..10 {
    shelf = draw_shelf(edit rng)
    runs = runs_of(shelf, 2 + rng.below(2))

    // Each run that crosses the end of a leaf is tried with the nearest that has the same words.
    for one in runs {
      if shelf.rows[one.first.row].leaf() == shelf.rows[one.last.row].leaf() { continue }
      others = runs.filter(run => run.words == one.words and run.first != one.first)
      other = others.min_by(run => (run.first.row - one.first.row).abs()) else continue
      expect_left_to_a_librarian(shelf, one, other)
    }
  }
}

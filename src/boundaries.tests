import random { Rng }
import ./listings { Listed, exact_csv, words_at }
import ./samples { collection_of, contents_header, header_with_ends, problems_in }
import ./shelves { Point, Shelf, draw_shelf }

// Leaf 2 is missing, and two leaves are headed 4.
const leaves = """
  leaf ka:1
  a.1 om one two
  a.2 om three four
  b.1 five om
  leaf ka:3
  a.1 six seven
  b blank
  leaf ka:4
  a.1 eight
  b blank
  leaf ka:4
  a.1 nine
  b blank
  """

// Each row has a work, a chapter, a title, a range's two ends, an opening and a decision.
fn statuses(rows: [Text], header: Str = contents_header, transcribed: Str = leaves) -> List<Text> {
  all = collection_of("ka,4", transcribed)
  entries = contents.parse(header + rows.join("\n"), all)
  locate(all, entries).map(boundary => match boundary.status {
    :decided(at) => "decided {positions.cite(all, at)}"
    :found(at) => positions.cite(all, at)
    :undecided(:out_of_order(rival)) => "against {entries[rival].work}"
    :undecided(:decision_waits(at)) => "waiting {positions.cite(all, at)}"
    :undecided(doubt) => "{doubt}"
  })
}

test "one match in the range settles a boundary, whatever is outside it" {
  expect statuses(["A,,,ka:1a.1,,om,", "B,,,ka:1,,four five,"]) == ["ka:1a.1", "ka:1a.2/3"]
}

test "several matches are left to a librarian, even if the next work leaves room for only one" {
  expect statuses(["A,,,ka:1a,,om,", "B,,,ka:1a,,two,"]) == ["several_matches", "ka:1a.1/3"]
}

test "a decision settles a boundary, wherever the phrase is" {
  expect statuses(["A,,,ka:1a,,om,ka:1a.2/2"]) == ["decided ka:1a.2/2"]
}

test "a decision waits on any leaf whose order is a guess, but not just for one in its range" {
  decision = each("ka:4a.1", "ka:4b", "ka:4~2a.1", "ka:4~2b")
  expect statuses(["A,,,ka:3,ka:4,,ka:3b", "B,,,ka:3,ka:4,,{decision}"])
    == ["decided ka:3b", "waiting {decision}"]
}

test "each other doubt leaves a boundary undecided" {
  expect statuses(["A,,,ka:1a,,,"]) == ["no_words"]
  expect statuses(["A,,,ka:1a,,five,"]) == ["not_found"]
  expect statuses(["A,,,ka:2,ka:3,six,"]) == ["text_missing"]
  expect statuses(["A,,,ka:1,,om three,"]) == ["text_missing"]  // The last om runs into leaf 2.
  expect statuses(["A,,,ka:4,,nine,"]) == ["leaf_order_guessed"]
}

test "matches that are out of order or at one point are all in doubt, but a decision stands" {
  expect statuses(["A,,,ka:1,,four,", "B,,,ka:1,,one,", "C,,,ka:1,,two,", "D,,,ka:1,,five,"])
    == ["against B", "against A", "against A", "ka:1b.1"]
  expect statuses(["A,,,ka:1,,one,", "B,,,ka:1,,one,"]) == ["against B", "against A"]
  expect statuses(["A,,,ka:1,,,ka:1a.2", "B,,,ka:1,,one,"]) == ["decided ka:1a.2", "against A"]
  expect statuses(["A,,,ka:1,,five,", "B,,,ka:1a,,,"]) == ["against B", "no_words"]
}

test "only a work and its first chapter, or works on a lost leaf, may begin together" {
  expect statuses(["A,,,ka:1,,one,", "A,1,,ka:1,,one,"]) == ["ka:1a.1/2", "ka:1a.1/2"]
  expect statuses(["A,,,ka:2,,,ka:2a.1", "B,,,ka:2,,,ka:2b.1"]) == ["decided ka:2", "decided ka:2"]
  expect statuses(["A,,,ka:1a.1,,om,", "A,1,,ka:1,,two,", "A,2,,ka:1,,two,"])
    == ["ka:1a.1", "against A", "against A"]
}

test "a list that contradicts itself is refused" {
  rows = each(
    ("A,,,ka:3,,six,", "B,,,ka:1,ka:2,one,"),
    ("A,,,ka:1,,,ka:1a.2", "B,,,ka:1,,,ka:1a.2"),
    ("A,,,ka:1,,,ka:1a.2", "B,,,ka:1a.1,,one,"),
    ("A,,,ka:4,,,ka:4~2a.1", "B,,,ka:4,,,ka:4a.1"),
    ("A,,,ka:4,,,ka:4a.1", "B,,,ka:4,,,ka:4a.1"),
    ("A,,,ka:4,,,ka:4~2a.1", "B,,,ka:4~1,,eight,"),
  )

  expect problems_in(() => statuses([rows.0, rows.1]))
    == ["contents.csv:3: work B is listed after work A, but can't begin after it"]
}

test "a lone match isn't enough if the opening runs on into leaves in a guessed order" {
  expect statuses(["A,,,ka:3,,seven eight,"]) == ["leaf_order_guessed"]
  expect statuses(["A,,,ka:3,,six seven,"]) == ["ka:3a.1"]

  // If the two leaves change places, the second "om" is a match too.
  twins = "leaf ka:1\na.1 om ah om\nb blank\nleaf ka:2\na.1 hum\nleaf ka:2\na.1 ah"
  all = collection_of("ka,2", twins)
  entries = contents.parse("{contents_header}A,,,ka:1,,om ah,", all)
  expect locate(all, entries)[0].status == :undecided(:leaf_order_guessed)
}

// The list was made from the whole shelf, and the transcription has only the rows that are `kept`.
fn expect_not_settled(edit rng: Rng, shelf: Shelf, start: Point, kept: Shelf) {
  other = rng.below(shelf.rows.size)
  listed = Listed {
    work: "A",
    chapter: "",
    start,
    first: min(start.row, other),
    end: max(start.row, other) + 1,
    words: words_at(shelf, start, 1 + rng.below(2)),
    is_decided: false,
  }

  all = collection_of(kept.listed, kept.transcribe(), :with_title_pages)
  entries = contents.parse(header_with_ends + exact_csv(shelf, [listed])[0], all) catch _ { return }
  expect locate(all, entries)[0].status is :undecided(_)
}

// This knows no rule for gaps, but only that the true beginning wasn't transcribed.
test "a work whose range ends on its lost first line or leaf is never begun elsewhere" (seed: u64) {
  set_time_limit(120s)
  var rng = random.new(seed)
  shelf = draw_shelf(edit rng)
  for start in shelf.syllables(0, shelf.rows.size) {
    lost = shelf.rows[start.row]
    if lost.is_guessed { continue }  // The other leaf would take its turn.
    loses_leaf = rng.chance(0.5)
    rows =
      shelf.rows.filter(row => if loses_leaf { row.leaf() != lost.leaf() } else { row != lost })
    expect_not_settled(edit rng, shelf, start, Shelf { ..shelf, rows })
  }
}

// These rows also have an end's range, closing and decision. An end is given by its last syllable.
fn with_ends(rows: [Text]) -> List<Text> { statuses(rows, header_with_ends) }

test "an end is settled or left to a librarian as a beginning is, mirrored" {
  (end, expected) = each(
    ("ka:1a.2,,two om,", "ka:1a.2"),
    ("ka:1a.1,,two om,", "not_found"),
    ("ka:1b,,five om,", "ka:1b.1/2"),  // An opening would run on into leaf 2 here.
    ("ka:1a,,om,", "several_matches"),
    ("ka:1a,,om,ka:1a.2/1", "decided ka:1a.2"),
    ("ka:1a,,,", "no_words"),
    ("ka:1,ka:2,four,", "text_missing"),
    ("ka:1a.2,ka:1a.3,four,", "limit_absent(\"ka:1a.3\")"),
    ("ka:4,,nine,", "leaf_order_guessed"),
    ("ka:3,ka:4,,ka:3", "decided ka:3b"),  // That's just where the guessed leaves begin.
    ("ka:3,ka:4,,ka:4~2", "waiting ka:4~2b"),
  )

  expect with_ends(["A,,,ka:1a,,one,,{end}"]) == ["ka:1a.1/2", expected]
}

test "a lone match isn't enough if the closing agrees backward into a gap or a guessed order" {
  (before, doubt) =
    each(("", "text_missing"), ("leaf ka:2\nb.1 mdo\nleaf ka:2\nb.1 x\n", "leaf_order_guessed"))

  transcribed = "{before}leaf ka:3\na.1 so/ mdo so/\nb blank"
  row = "A,,,ka:1,,,ka:1,ka:3,,"
  expect statuses(["{row}mdo so,"], header_with_ends, transcribed)[1] == doubt
  expect statuses(["{row}so mdo,"], header_with_ends, transcribed)[1] == "ka:3a.1/2"
}

test "a work may have one syllable, and the next work and its first chapter may begin at its end" {
  expect with_ends(["A,,,ka:1a,,two,,ka:1a,,two,", "B,,,ka:1a.2,,om,,,,,", "B,1,,ka:1a.2,,om,,,,,"])
    == ["ka:1a.1/3", "ka:1a.1/3", "ka:1a.2", "ka:1a.2"]
}

test "works may begin and end on one lost leaf" {
  expect with_ends(["A,,,ka:2,,,ka:2,ka:2,,,ka:2", "B,,,ka:2,,,ka:2,ka:2,,,ka:2"])
    == ["decided ka:2", "decided ka:2", "decided ka:2", "decided ka:2"]
}

test "a closing's match is in doubt if it's before its work or chapter, or in the next work" {
  expect with_ends(["A,,,ka:1a,,two,,ka:1a,,one,"]) == ["against A", "against A"]
  expect with_ends(["A,,,ka:1a,,one,,ka:1a,,two,", "A,1,,ka:1a.2,,om,ka:1a.2,,,,"])
    == ["ka:1a.1/2", "decided ka:1a.2", "against A"]
  expect with_ends(["A,,,ka:1a,,one,,ka:1a,,three,", "B,,,ka:1a,,three,,,,,"])
    == ["ka:1a.1/2", "against B", "against A"]
  expect with_ends(["A,,,ka:1a,,one,,ka:1a.2,,,", "B,,,ka:1a.2,,om,,,,,"])
    == ["ka:1a.1/2", "no_words", "against A"]
}

test "a list whose ends can't be in order is refused" {
  too_early = "2: the end of work A has to come after the beginning of work A, but can't"
  too_late = "3: work B is listed after the end of work A, but can't begin after it"
  (first, second, message) = each(
    ("A,,,ka:1b,,five,,ka:1a,,,", "", too_early),
    ("A,,,ka:1,,,ka:1a.1/2,ka:1,,,ka:1a.1/1", "", too_early),
    ("A,,,ka:2,,,,ka:1,,,ka:1", "", too_early),  // That's just before the gap, and not in it.
    ("A,,,ka:1a,,one,,ka:3,,,", "B,,,ka:1,,five,,,,,", too_late),
    ("A,,,ka:1a,,one,,ka:1a,,,ka:1a.2", "B,,,ka:1a.2,,four,,,,,", too_late),
    ("A,,,ka:1a,,one,,ka:1a.2,,,", "B,,,ka:1a,,,ka:1a.2,,,,", too_late),
    ("A,,,ka:1a,,one,,ka:4,,,ka:4~2a.1", "B,,,ka:4,,,ka:4a.1,,,,", too_late),
  )

  expect problems_in(() => with_ends(["{first}", "{second}"])) == ["contents.csv:{message}"]
}

// Remodels drawn collections, and reads each library as a stranger would, by its headings.
import random { Rng }
import ./listings {
  Listed, Span, draw_listing, exact_csv, owners, points_in, spans, turnless_csv, words_at,
}
import ./problems { BadInput }
import ./review
import ./samples { edition_of }
import ./shelves { Point, Row, Shelf, Word, draw_shelf, draw_words, spell }
import ./works

// A line that begins with a reference, with the owners that the heading above it names.
data Filed { file: Text, owners: List<Text>, line: Text }

fn read_library(texts: works.Texts) -> List<Filed> {
  var filed = read_file("", texts.unassigned)
  for work, text in texts.works { filed.append(read_file(work, text)) }
  filed
}

// `work` is empty for unassigned.txt.
fn read_file(work: Str, text: Str) -> List<Filed> {
  var filed = List<Filed>(), named: List<Text> = ["work {work}"]
  for line in text.lines() {
    if line.starts_with("[") {
      filed.push(Filed { file: work, owners: named, line })
    } else if line.strip_prefix("## ") is some(chapter) {
      named = ["work {work} chapter {chapter}"]
    } else if line.strip_prefix("? Undecided: what follows belongs to ") is some(names) {
      named = names.split_text(", or to ").map(name => "{name}")
    } else if line == "? What follows comes before the first work" {
      named = ["no work"]
    } else if line.strip_prefix("? What follows comes after ") is some(end) {
      named = ["no work (after {end})"]
    } else if line.strip_prefix("? What follows is ") is some(page) {
      named = [page]
    } else if line.strip_prefix("? Undecided: what follows is ") is some(choice) {
      (_, some(names)) = choice.cut_text(" otherwise belongs to ") else panic("it names owners")
      named = names.split_text(", or to ").map(name => "{name}")
      named.insert(0, choice.cut_text(" if ").0)
    }
  }

  filed
}

// A note beside the rows from `first` up to `end`, which are a line or a side.
data Note { first: Int, end: Int, is_on_line: Bool, quoted: List<Word>, text: Text }

fn draw_notes(edit rng: Rng, shelf: Shelf) -> List<Note> {
  var notes = List<Note>(), first = 0
  for side in shelf.rows.chunks_by(row => row.leaf() + row.side) {
    for _ in 0..(if side[0].side.is_empty() { 0 } else { rng.below(3) }) {
      is_on_line = not side[0].line.is_empty() and rng.chance(0.7)
      from = if is_on_line { first + rng.below(side.size) } else { first }
      end = if is_on_line { from + 1 } else { first + side.size }
      length = rng.below(3)
      quoted = draw_words(edit rng, length)
      text = if quoted.is_empty() { "{notes.size}" } else { "\{{spell(quoted)}} {notes.size}" }
      notes.push(Note { first: from, end, is_on_line, quoted, text })
    }

    first += side.size
  }

  notes
}

fn Note.label(self, shelf: Shelf) -> Text {
  row = shelf.rows[@first]
  if @is_on_line { row.side + row.line } else { row.side }
}

fn Note.line(self, shelf: Shelf) -> Text {
  "[{shelf.rows[@first].leaf()}{@label(shelf)} note] {@text}"
}

fn transcribe(shelf: Shelf, notes: [Note]) -> Text {
  shelf.transcribe_with(
    leaf => notes
      .filter(note => shelf.rows[note.first].leaf() == leaf)
      .map(note => "note {note.label(shelf)} {note.text}\n")
      .join("")
  )
}

// Returns the point whose passage the note follows, or none if it can't be attached.
fn Note.anchor(self, shelf: Shelf, all: [Span]) -> Point? {
  if not @quoted.is_empty() {
    starts = shelf.syllables(@first, @end)
    [only] = starts.filter(at => shelf.is_match(@quoted, at)) else return none
    is_doubtful = shelf.rows[@first..@end].any(row => row.kind is :lost)
      or starts.any(at => shelf.is_cut_off(@quoted, at))
      or @may_run_on_by_a_guess(shelf)
    return if is_doubtful { none } else { only }
  }

  points = points_in(shelf, @first)
  is_undivided = points.all(point => owners(all, point) == owners(all, points[0]))
  is_written = shelf.rows[@first].kind is :written(_)
  if @is_on_line and is_written and is_undivided { points[0] } else { none }
}

// Its words are looked for as far as another leaf or the last row, and either leaf's turn is a
// guess.
fn Note.may_run_on_by_a_guess(self, shelf: Shelf) -> Bool {
  (own, starts) = (shelf.rows[@first], shelf.syllables(@first, @end))
  for index in @first..shelf.rows.size {
    row = shelf.rows[index]
    if index >= @end and not starts.any(at => shelf.runs_into(@quoted, at, index)) { break }
    is_beyond = row.leaf() != own.leaf() or index + 1 == shelf.rows.size
    if is_beyond and (own.is_guessed or row.is_guessed) { return true }
  }

  false
}

// Returns the lines that a row should give, each with the entries that may own it.
fn expected_lines(shelf: Shelf, all: [Span], notes: [Note], row: Int) -> List<(List<Int>, Text)> {
  points = points_in(shelf, row)
  reference = shelf.rows[row].reference()
  line = match shelf.rows[row].kind {
    :written(written) => written
    :blank => return [(owners(all, points[0]), "[{reference} blank]")]
    :lost if shelf.rows[row].is_sure_title_page() => return [([], "[{reference} gap]")]
    :lost =>
      return gap_owners(all, points[0], points[1]).map(some_of => (some_of, "[{reference} gap]"))
  }

  var lines = List<(List<Int>, Text)>()
  for passage in points.chunks_by(point => owners(all, point)) {
    text = passage.map(point => line.pieces()[point.syllable]).join("")
    lines.push((owners(all, passage[0]), "[{shelf.cite(passage[0])}] {text}"))
    for note in notes {
      if note.anchor(shelf, all) is some(point) and passage.has(point) {
        lines.push((owners(all, point), note.line(shelf)))
      }
    }
  }

  lines
}

// A gap is marked for the owners at each end, and for each entry that has to end inside it.
fn gap_owners(all: [Span], start: Point, inside: Point) -> List<List<Int>> {
  (before, after) = (owners(all, start), owners(all, inside))
  var marked: List<List<Int>> = [before]
  for owner in before[before.size - 1]..=after[0] { marked.push([owner]) }
  marked.push(after)
  marked.dedup()
  marked
}

fn name_of(listing: [Listed], owner: Int) -> Text {
  if owner < 0 { "no work" } else { listing[owner].name() }
}

fn is_no_work(listing: [Listed], owner: Int) -> Bool { owner < 0 or listing[owner].is_end() }

fn file_for(listing: [Listed], some_of: [Int]) -> Text {
  files =
    some_of.map(owner => if is_no_work(listing, owner) { "" } else { "{listing[owner].work}" })
  if files.all(file => file == files[0]) { files[0] } else { "" }
}

fn title_page_name(row: Row) -> Text { "the title page of volume {row.number.cut(':').0}" }

// Files one of a row's lines, given the entries that its place in the list leaves as its owners.
fn file_line(listing: [Listed], row: Row, some_of: [Int], line: Str) -> Filed {
  (page, names) = (title_page_name(row), some_of.map(owner => name_of(listing, owner)))
  if row.may_be_title_page { return Filed { file: "", owners: [page] + names, line } }
  if row.is_title_page { return Filed { file: "", owners: [page], line } }
  Filed { file: file_for(listing, some_of), owners: names, line }
}

fn expect_modeled_library(edit rng: Rng) {
  shelf = draw_shelf(edit rng)
  (listing, notes) = (draw_listing(edit rng, shelf), draw_notes(edit rng, shelf))
  rows = exact_csv(shelf, listing)
  edition = edition_of(shelf.listed, transcribe(shelf, notes), rows, :with_both)

  all = spans(shelf, listing)
  var expected = List<Filed>()
  for row in 0..shelf.rows.size {
    for (some_of, line) in expected_lines(shelf, all, notes, row) {
      expected.push(file_line(listing, shelf.rows[row], some_of, line))
    }
  }

  // The sorts are stable, so each file's lines have to be in reading order.
  texts = works.write(edition)
  expect read_library(texts).sorted_by(filed => filed.file[..])
    == expected.sorted_by(filed => filed.file[..])
  for work, text in texts.works { expect_pointers(work, text, expected) }

  reviewed = review.write(edition)
  expect_boundaries_listed(shelf, listing, all, reviewed)
  expect_leaves_listed(shelf, reviewed)
  expect_outside_listed(shelf, listing, all, reviewed)
  loose = notes.filter(note => note.anchor(shelf, all) is none).map(note => note.line(shelf))
  expect lines_under("Notes not attached", reviewed).filter(line => line.starts_with("[")).sorted()
    == loose.sorted()
  expect review.is_needed(edition)
    == (all.any(span => not span.is_settled())
      or not loose.is_empty()
      or shelf.rows.any(row => row.is_guessed))
}

fn Filed.reference(self) -> Str { @line[1..].cut(']').0.cut(' ').0 }

// A work points once to each stretch of unassigned.txt that it may own.
fn expect_pointers(work: Str, text: Str, expected: [Filed]) {
  var extents = List<Text>()
  passages = expected.filter(filed => not filed.line.contains(" note]"))
  for run in passages.chunks_by(filed => filed.owners[..]) {
    if run[0].file.is_empty() and run[0].owners.any(name => name.words().get(1) == work) {
      last = run[run.size - 1].reference().cut('/').0
      extents.push(
        if run.size == 1 { run[0].reference() } else { "{run[0].reference()} to {last}" }
      )
    }
  }

  pointer = "? Undecided: part of this work may be in unassigned.txt, at "
  expect text.lines().filter_map(line => "{try line.strip_prefix(pointer)}") == extents
}

// Returns the lines of one topic of the review, apart from its heading, its advice and empty ones.
fn lines_under(title: Str, reviewed: Str) -> List<Text> {
  (_, some(rest)) = reviewed.cut_text("## {title}") else panic("the review has every topic")
  lines = rest.cut_text("\n##").0.lines().filter(line => not line.is_empty())
  lines[min(2, lines.size)..].map(line => "{line}")
}

// Each undecided row is listed. Unless it has a decision that waits, it's followed by its matches
// and then the other places that are cut off.
fn expect_boundaries_listed(shelf: Shelf, listing: [Listed], all: [Span], reviewed: Str) {
  var expected = List<Text>()
  for index, listed in listing {
    if all[index].is_settled() { continue }
    row = listing
      .filter(other => not other.is_end())
      .find_where(other => other.work == listed.work and other.chapter == listed.chapter)
    expected.push("contents.csv:{(row else panic("an end's work is listed")) + 2}:")
    if listed.is_decided or listed.words.is_empty() { continue }
    whole = listed.matches(shelf)
    matches = whole + listed.cut_off_matches(shelf).filter(at => not whole.has(at))
    expected.append(matches.map(at => listed.cite(shelf, at)))
  }

  lines = lines_under("Boundaries to decide", reviewed)
    .filter(line => line.starts_with("contents.csv") or line.starts_with("    "))
  expect lines.map(line => "{line.trim().cut(' ').0}") == expected
}

// Each stretch's count is listed, and their total, if there's an end or a volume says yes.
fn expect_outside_listed(shelf: Shelf, listing: [Listed], all: [Span], reviewed: Str) {
  title = "Syllables outside the works"
  if not listing.any(listed => listed.is_end()) and not shelf.listed.contains("yes") {
    expect not reviewed.contains(title)
    return
  }

  // Each point is named for the stretch that it's in, or has no name if it may be a work's.
  var points = List<(Text, Bool)>()
  for index, row in shelf.rows {
    has_syllables = not shelf.syllables(index, index + 1).is_empty()
    for point in points_in(shelf, index) {
      some_of = owners(all, point)
      stretch: Text = if row.is_sure_title_page() {
        title_page_name(row)
      } else if some_of.all(owner => is_no_work(listing, owner)) {
        name_of(listing, some_of[0])
      } else {
        ""
      }

      points.push((stretch, has_syllables))
    }
  }

  sizes = points
    .chunks_by(point => point.0[..])
    .filter(run => not run[0].0.is_empty())
    .map(run => run.count(point => point.1))
    .filter(size => size > 0)
  expect reviewed.contains("## {title}: {sizes.sum()}\n")
  counts = lines_under(title, reviewed)
    .filter(line => not line.starts_with(" "))
    .map(line => "{(line.cut_text(": ").1 else "").cut(' ').0}")
  expect counts == sizes.map(size => "{size}")
}

fn expect_leaves_listed(shelf: Shelf, reviewed: Str) {
  var guessed = shelf.rows.filter(row => row.is_guessed).map(row => row.number)
  guessed.dedup()
  lines =
    lines_under("Leaves in a guessed order", reviewed).filter(line => not line.starts_with(" "))
  expect lines.map(line => "{line.cut(' ').0}").sorted() == guessed.sorted()

  runs = shelf.rows.split_where(row => row.kind is not :lost).filter(run => not run.is_empty())
  expect lines_under("Gaps", reviewed) == runs.map(run => {
    if run.size == 1 {
      run[0].reference()
    } else {
      "{run[0].reference()} to {run[run.size - 1].reference()}"
    }
  })
}

test "each passage and note is under the work or chapter that the rules give it" (seed: u64) {
  set_time_limit(120s)
  var rng = random.new(seed)
  for _ in 0..5 { expect_modeled_library(edit rng) }
}

// `rows` are those of contents.csv.
fn expect_true_owners(shelf: Shelf, listing: [Listed], rows: [Text]) {
  filed = read_library(works.write(edition_of(shelf.listed, shelf.transcribe(), rows, :with_both)))
  var named = List<Text>(), file = ""
  for point in shelf.syllables(0, shelf.rows.size) {
    passage = filed.first_where(each => each.line.starts_with("[{shelf.cite(point)}]"))
    if passage is some(begun) { (named, file) = (begun.owners, begun.file) }
    if shelf.rows[point.row].is_title_page {
      expect file.is_empty() and named.has(title_page_name(shelf.rows[point.row]))
      continue
    }

    owner = listing.count(listed => listed.start <= point) - 1
    expect named.has(name_of(listing, owner))
    expect file.is_empty() or file == file_for(listing, [owner])
  }
}

fn is_about_order(message: Str) -> Bool {
  message.contains(
    if message.starts_with("the end of") { "has to come after" } else { "can't begin after" }
  )
}

fn expect_true_owners_if_misfiled(drawn: Shelf, listing: [Listed]) {
  shelf = drawn.misfiled()
  waits = listing.map(listed => listed.is_decided and shelf.rows[listed.named().row].is_guessed)
  rows = turnless_csv(shelf, listing)
  expect_true_owners(shelf, listing, rows) catch BadInput(bad) {
    // The wrong guess may put a true decision out of order, and then the list is refused.
    expect waits.has(true) and bad.problems.all(each => is_about_order(each.message))
  }

  var undecided = copy listing
  for index, edit listed in undecided {
    if waits[index] { listed.is_decided = false }
  }

  expect_true_owners(shelf, listing, turnless_csv(shelf, undecided))
}

// This knows no rule for settling a boundary, but only where each entry truly begins or ends, and
// which side is truly a title page.
test "no syllable is given to the wrong owner, even if the order of leaves is guessed wrongly" (
  seed: u64,
) {
  set_time_limit(120s)
  var rng = random.new(seed)
  for round in 0..6 {
    shelf = draw_shelf(edit rng)
    listing = draw_listing(edit rng, shelf)
    if round == 0 {
      expect_true_owners(shelf, listing, turnless_csv(shelf, listing))
    } else {
      expect_true_owners_if_misfiled(shelf, listing)
    }
  }
}

// This list was made from the volumes themselves, so its turns name the other leaf of a wrong
// guess.
test "no syllable is given to the wrong owner if a list has the true turns of misfiled leaves" (
  seed: u64,
) {
  set_time_limit(120s)
  var rng = random.new(seed)
  shelf = draw_shelf(edit rng)
  for start in shelf.syllables(0, shelf.rows.size) {
    if not shelf.rows[start.row].is_guessed { continue }
    listed = Listed {
      work: "A",
      chapter: "",
      start,
      first: start.row,
      end: start.row + 1 + rng.below(shelf.rows.size - start.row),
      words: words_at(shelf, start, 1 + rng.below(2)),
      is_decided: rng.chance(0.25),
    }

    // It's refused if it names no text on the other leaf.
    expect_true_owners(shelf.misfiled(), [listed], exact_csv(shelf, [listed])) catch BadInput(_) {}
  }
}

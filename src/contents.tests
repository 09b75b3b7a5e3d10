import random
import ./problems { BadInput }
import ./samples { collection_of, contents_header, header_with_ends, problems_in }
import ./shelves { Shelf, draw_shelf }

// Its rows are 1a.1, 1a.2, 1b, 2a.1, 2b, 2~2a.1, 2~2b and 3.
fn sample() -> Collection {
  collection_of("ka,3", "leaf ka:1\na.1 p q\na.2 r\nleaf ka:2\na.1 s\nleaf ka:2~2\na.1 t")
}

fn parse_rows(rows: [Text], header: Str = contents_header) -> List<Entry> {
  parse(header + rows.join("\n"), sample())
}

test "reads a work and a chapter" {
  rows = "W,,\"Two\nlines\",ka:1a,,p,\nW,1,,ka:1,ka:3,,ka:1a.1/2"
  [work, chapter] = parse(contents_header + rows, sample()) else panic("there are two rows")
  expect (work.name(), work.title, work.words) == ("work W", "Two lines", "p")
  expect work.range == RowRange { first: 0, end: 2 } and work.decided is none
  expect (chapter.name(), chapter.stated_range) == ("work W chapter 1", "ka:1 to ka:3")
  expect chapter.decided == Position { row: 0, offset: 2 }
}

test "a range takes in all the leaves with its last number, unless it states a turn" {
  (from, first, end) = each(("ka:2", 3, 7), ("ka:2a.1", 3, 6), ("ka:2~1", 3, 5), ("ka:2~2", 5, 7))
  range = parse("{contents_header}W,,,{from},,s,", sample())[0].range
  expect (range.first, range.end) == (first, end)
}

test "an end of a range is absent just if no leaf that it may mean has a row for it" {
  all = collection_of("ka,2", "leaf ka:1\na.1 p\nb blank\nleaf ka:1~2\na.2 q\nb.1 r")
  (range, absent) = each(
    ("ka:1a.2,ka:2b.9", ""),
    ("ka:1~2a.1,ka:1b.1", ""),
    ("ka:1~2a.1,ka:1b.2", "ka:1b.2"),
    ("ka:1~1a.2,ka:2", "ka:1~1a.2"),
    ("ka:1a.3,ka:2", "ka:1a.3"),
    ("ka:1,ka:1~3", "ka:1~3"),
  )

  expect (parse("{contents_header}W,,,{range},p,", all)[0].absent_limit else "") == absent
}

test "a misspelled column is refused" {
  expect parse("work,chapter,title,from,until,opening,decided", sample()) fails BadInput { .. }
}

test "reports names that clash or are out of place" {
  rows = ["A,1", "A,", "A,1", "A,1", "a,", "A,2", "../x,"].map(names => "{names},,ka:1,,p,")
  expect problems_in(() => parse_rows(rows)) == [
    "contents.csv:2: chapter 1 has to follow the row for work A",
    "contents.csv:5: chapter 1 is listed twice",
    "contents.csv:6: work a is listed twice",
    "contents.csv:7: chapter 2 has to follow the row for work A",
    "contents.csv:8: '../x' can't name a work: use letters, digits, - and _, or . after the start",
  ]
}

test "reports ranges, openings and decisions that can't be used" {
  rows: List<Text> = [
    "A,,,ka:3b,ka:3a,p,",
    "B,,,ka:1a.3,,p,",
    "C,,,ka:1,,། །,",
    "D,,,ka:1,,p,ka:2a.1",
    "E,,,ka:1,,p,ka:1a.1/3",
    "F,,,ka:1a.2,,r,ka:1a.1/2",
  ]

  expect problems_in(() => parse_rows(rows)) == [
    "contents.csv:2: ka:3a comes before ka:3b",
    "contents.csv:3: ka:1a.3 isn't in the transcriptions",
    "contents.csv:4: the opening has nothing but punctuation",
    "contents.csv:5: ka:2a.1 is outside the range ka:1",
    "contents.csv:6: ka:1a.1 has only 2 syllables",
    "contents.csv:7: ka:1a.1/2 is outside the range ka:1a.2",
  ]
}

test "an end is listed after its work's chapters, and a work needn't have one" {
  rows = "A,,,ka:1,,p,,ka:1a,ka:2,q,\nA,1,,ka:1,,q,,,,,\nB,,,ka:2,,s,,,,,\nC,,,ka:2,,t,,ka:3,,,ka:3"
  expect parse(header_with_ends + rows, sample()).map(entry => "{entry.line} {entry.name()}") == [
    "2 work A",
    "3 work A chapter 1",
    "2 the end of work A",
    "4 work B",
    "5 work C",
    "5 the end of work C",
  ]
}

test "reports ends that can't be used" {
  ends = [
    ",ka:1,,", ",,p,", ",,,ka:1", "ka:3b,ka:3a,,", "ka:1a.3,,,", "ka:4,,,", "ka:1,,། །,",
    "ka:1a,,,ka:1", "ka:1,,,ka:1a.1/3",
  ]

  rows = List.filled_by(ends.size, index => "W{index},,,ka:1,,p,,{ends[index]}")
  expect problems_in(() => parse_rows(rows, header_with_ends)) == [
    "contents.csv:2: 'end_to' needs an 'end_from'",
    "contents.csv:3: 'closing' needs an 'end_from'",
    "contents.csv:4: 'end_decided' needs an 'end_from'",
    "contents.csv:5: ka:3a comes before ka:3b",
    "contents.csv:6: ka:1a.3 isn't in the transcriptions",
    "contents.csv:7: volume ka ends at leaf 3, before ka:4",
    "contents.csv:8: the closing has nothing but punctuation",
    "contents.csv:9: ka:1 is outside the range ka:1a",
    "contents.csv:10: ka:1a.1 has only 2 syllables",
  ]
}

test "a chapter can't have an end" {
  (end, column) = each(
    ("ka:1,,q,", "end_from"),
    (",ka:1,,", "end_to"),
    (",,q,", "closing"),
    (",,,ka:1", "end_decided"),
  )

  rows: List<Text> = ["A,,,ka:1,,p,,,,,", "A,1,,ka:1,,q,,{end}"]
  expect problems_in(() => parse_rows(rows, header_with_ends))
    == ["contents.csv:3: '{column}' is only for a work's own row, and not a chapter's"]
}

// The line is transcribed, or is in a marked gap.
fn has_line(shelf: Shelf, leaf: Str, side: Str, line: Str) -> Bool {
  shelf.rows.any(row => {
    is_in_gap =
      row.kind is :lost and row.line.is_empty() and (row.side.is_empty() or row.side == side)
    row.leaf() == leaf and (is_in_gap or (row.side == side and row.line == line))
  })
}

// Names a line as each decision, as each whole range, and then as each end of a range.
fn expect_named_just_if(is_there: Bool, all: Collection, line: Str) {
  (start, end) = (all.cite(all.rows[0].place), "ca:{all.shelf[1].last_leaf}")
  for cells in [
    "{start},{end},,{line},,,,",
    "{start},,,,{start},{end},,{line}",
    "{line},,,,,,,",
    "{start},,,,{line},,,",
  ] {
    expect problems_in(() => parse("{header_with_ends}A,,,{cells}", all))
      == if is_there { [] } else { ["contents.csv:2: {line} isn't in the transcriptions"] }
  }

  for range in ["{start},{line}", "{line},{end}"] {
    entries = parse("{contents_header}A,,,{range},,", all) catch _ {
      expect not is_there
      continue
    }

    expect (entries[0].absent_limit is none) == is_there
  }
}

test "a line can be named just if it's transcribed or in a marked gap" (seed: u64) {
  set_time_limit(120s)
  var rng = random.new(seed)
  shelf = draw_shelf(edit rng)
  all = collection_of(shelf.listed, shelf.transcribe(), :with_title_pages)
  for leaf in shelf.rows.chunks_by(row => row.leaf()) {
    for side in ["a", "b"] {
      line = ".{1 + rng.below(4)}"
      is_there = has_line(shelf, leaf[0].leaf(), side, line)
      expect_named_just_if(is_there, all, "{leaf[0].number}~{leaf[0].turn}{side}{line}")
    }
  }
}

test "a blank side can be named, and its lines come after it, like those past a side's last" {
  all = collection_of("ka,1", "leaf ka:1\na blank\nb.1 p")
  (cells, first, end) =
    each(("ka:1a,,,ka:1a", 0, 1), ("ka:1a,ka:1a.2,,ka:1", 0, 1), ("ka:1a.2,ka:1b,,", 1, 2))

  expect parse("{contents_header}A,,,{cells}", all)[0].range == RowRange { first, end }
  to = each("ka:1a.2", "ka:1a")
  expect parse("{contents_header}A,,,ka:1a.1,{to},,", all) fails BadInput { .. }
}

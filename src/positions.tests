import ./samples { collection_of }

fn sample() -> Collection {
  collection_of("ka,2", "leaf ka:1\na.1 །ཀ་ཁ། ༄༅། །ག\na.2 ང\nb blank")
}

test "a position is cited by its syllable, and reads back" {
  text = each("ka:1a.1", "ka:1a.1/2", "ka:1a.1/3", "ka:1a.2", "ka:1b", "ka:2")
  expect cite(sample(), parse(sample(), text)) == text
}

test "a place stands for its start, unless it's missing" {
  expect parse(sample(), each("ka:1", "ka:1a", "ka:1a.1/1")) == Position { row: 0 }
  expect parse(sample(), each("ka:2", "ka:2b.4")) == Position { row: 3, offset: inside_gap }
}

// Returns what a citation is taken to keep last, and where the text after that begins.
fn ending(leaves: Str, text: Str) -> (Text, Text) {
  all = collection_of("ka,3", leaves)
  last = parse_last(all, text)
  (cite_last(all, last), cite(all, after(all, last)))
}

test "a work ends after the syllable that's cited, or after all of a line, side or leaf" {
  (text, last, next) = each(
    ("ka:1a.1/1", "ka:1a.1/1", "ka:1a.1/2"),
    ("ka:1a.1/3", "ka:1a.1/3", "ka:1a.2"),
    ("ka:1a.1", "ka:1a.1/3", "ka:1a.2"),
    ("ka:1a.2", "ka:1a.2", "ka:1a.3"),
    ("ka:1a", "ka:1a.3/1", "ka:1b"),
    ("ka:1", "ka:1b", "ka:2"),
  )

  expect ending("leaf ka:1\na.1 །ཀ་ཁ། ༄༅། །ག\na.2 །\na.3 ང\nb blank", text) == (last, next)
}

test "a work ends inside a gap only if all that's cited is lost" {
  leaves = "leaf ka:1\na.2 ka\nleaf ka:2"
  expect ending(leaves, "ka:1a.1").1 == "ka:1a.1"
  expect ending(leaves, "ka:1b").1 == "ka:1b"
  expect ending(leaves, "ka:1").1 == "ka:2a"
  expect ending(leaves, "ka:2").1 == "ka:2b"
  expect ending(leaves, each("ka:3", "ka:3a.4")).1 == "ka:3"
}

test "refuses a point that isn't there" {
  text = each("ka:1a.3", "ka:1~2", "ka:1a.1/4", "ka:1a.1/0", "ka:1a/1", "ka:2a.1/1", "ka:1a.1/")
  expect parse(sample(), text) fails Mistake { .. }
  expect parse_last(sample(), text) fails Mistake { .. }
}

test "a syllable's number isn't limited as a leaf's is" {
  all = collection_of("ka,1", "leaf ka:1\na.1 {"ka ".repeat(99_999)}kha")
  last = Position { row: 0, offset: 3 * 99_999 }
  expect cite(all, last) == "ka:1a.1/100000"
  expect parse(all, "ka:1a.1/100000") == last
}

// Text of any kind is mixed with these, which end a syllable or move its start.
table Sign   | text: Str {
  tsheg      | "་"
  visarga    | "\u{f7f}"
  mark       | "\u{f83}"
  emphasis   | "\u{f37}"
  head       | "༄"
  opening    | "("
  closing    | ":"
  apostrophe | "’"
}

type Scrap = Text where it.size <= 20
type Pieces = List<(Scrap, Sign)> where it.size <= 12

test "in any line, each syllable's reference names that same point" (pieces: Pieces) {
  line = pieces.map(((text, sign)) => text.replace("\n", "").replace("\r", "") + sign.text).join("")
  all = collection_of("ka,1", "leaf ka:1\na.1 {line}")
  for syllable in syllables.split(line) {
    point = Position { row: 0, offset: syllable.start }
    expect parse(all, cite(all, point)) == point
    expect parse_last(all, cite_last(all, point)) == point
  }
}

test "a turn that was guessed can be cited, even past the limit on a heading's" {
  all = collection_of("ka,1", "leaf ka:1~99999\nleaf ka:1~99999\na.1 ka\nb blank")
  point = Position { row: all.rows.size - 2 }
  expect cite(all, point) == "ka:1~100000a.1"
  expect parse(all, "ka:1~100000a.1") == point
}

import ./samples { problems_in }

const shelf: List<Volume> = [Volume { name: "ka", last_leaf: 20 }]

fn parse_file(text: Str) -> List<Leaf> { parse("f", text, shelf) }

test "reads leaves with their lines, blank sides and notes" {
  text = "\u{feff}leaf ka:2\r\na blank\r\nb.1\tཀ་ཁ། \r\nnote b  ག\r\n\r\nleaf ka:2~2\r\na.3"
  expect parse_file(text) == [
    Leaf {
      id: LeafId { volume: 0, number: 2 },
      source: "f:1",
      lines: [Line { side: :b, number: 1, text: "ཀ་ཁ། " }],
      blank_sides: [:a],
      notes: [Note { beside: :side(:b), text: " ག" }],
    },
    Leaf {
      id: LeafId { volume: 0, number: 2, turn: 2 },
      source: "f:6",
      lines: [Line { side: :a, number: 3, text: "" }],
    },
  ]
}

test "any text on a line or in a note is read as it is" (drawn: Text) {
  text = drawn.replace("\n", "").replace("\r", "")
  leaf = parse_file("leaf ka:1\na.1 {text}\r\nnote a.1 {text}\r\n")[0]
  expect leaf.lines.map(line => line.text) == [text]
  expect leaf.notes.map(note => note.text) == [text]
}

table Ending | text: Str {
  lf         | "\n"
  crlf       | "\r\n"
  cr         | "\r"
}

// An empty line that ends with LF can't follow a lone CR, since the two would be one CR LF.
test "however each line ends, it's read under its own label and reported by its own number" (
  lines: List<(Ending, Bool)>,
  last: Ending?,
) {
  var text = "leaf ka:1", expected = List<Line>(), count = 1
  for (ending, is_empty) in lines {
    if text.ends_with("\r") and ending is :lf { continue }
    count += 1
    text += ending.text
    if is_empty { continue }
    text += "a.{count} text {count}"
    expected.push(Line { side: :a, number: count, text: "text {count}" })
  }

  expect parse_file(text + (last?.text else ""))[0].lines == expected
  expect problems_in(() => parse_file("{text}\rleaf ka:1a"))
    == ["f:{count + 1}: a heading names a leaf, with no side"]
}

test "reports every line that it would otherwise lose" {
  expect problems_in(
    () => parse_file(
      "leaf ka:1\na.1 x\na.1 y\nstray words\na more\na blank\nb blank\nb.1 z\nnote x"
    )
  )
    == [
      "f:3: this leaf already has a line a.1",
      "f:4: 'stray' isn't a side or a line, such as a or b.3",
      "f:5: expected a line, as in a.1, or 'a blank'",
      "f:6: side a has lines, and is also marked blank",
      "f:8: side b has lines, and is also marked blank",
      "f:9: 'x' isn't a side or a line, such as a or b.3",
    ]
}

test "stops at a heading that's bad or absent" {
  expect problems_in(() => parse_file("a.1 x\na.2 y"))
    == ["f:1: expected a heading, as in: leaf ka:12"]
  expect problems_in(() => parse_file("leaf ka:1~100000"))
    == ["f:1: '100000' isn't a number from 1 to 99,999"]
  expect problems_in(() => parse_file("leaf ka:1a"))
    == ["f:1: a heading names a leaf, with no side"]
  expect problems_in(() => parse_file("leaf ka:1\na.1 x\nleaf ka:21\na.1 y"))
    == ["f:3: volume ka ends at leaf 20, before ka:21"]
}

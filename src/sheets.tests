// Reads both lists under all sorts of headings.
import csv
import random { Rng }
import ./contents
import ./samples { collection_of }
import ./volumes

// The program's names are written out here, as README.md has them.
table Sheet | header: Str                   | row: Str {
  volumes   | "volume,last_leaf,title_page" | "ka,1,yes"
  contents  | "work,chapter,title,from,to,opening,decided,end_from,end_to,closing,end_decided" | "A,,T,ka:1a,ka:1b,p,ka:1a.1,ka:1a,ka:1b,q,ka:1b"
}

fn Sheet.names(self) -> List<Text> { @header.split(',').map(name => "{name}") }

fn Sheet.other(self) -> Sheet {
  if self is :volumes { :contents } else { :volumes }
}

type Parsed = volumes(List<volumes.Volume>) | contents(List<contents.Entry>) | refused(List<Text>)

fn Sheet.parse(self, text: Str) -> Parsed {
  all = collection_of("ka,1", "leaf ka:1\na.1 p\nb.1 q")
  {
    match self {
      :volumes => Parsed.volumes(volumes.parse(text))
      :contents => Parsed.contents(contents.parse(text, all))
    }
  } catch BadInput(bad) {
    :refused(bad.problems.map(problem => "{problem}".trim_prefix("{@name}.csv:")))
  }
}

// Respells a name with other spaces, hyphens or underscores, anywhere in it, and in any case.
fn draw_heading(edit rng: Rng, name: Str) -> Text {
  joiners: List<Text> = [" ", "-", "_", "\t", "\u{a0}", "\u{2010}"]
  var heading = ""
  for letter in name.replace("_", "").char_list().map(c => "{c}") + [""] {
    while rng.chance(0.12) { heading += joiners[rng.below(joiners.size)] }
    heading += if rng.chance(0.2) { letter.upper_ascii() } else { letter }
  }

  heading
}

test "a heading that's nearly one of the program's is read as that, or refused with its name" (
  seed: u64,
  sheet: Sheet,
) {
  var rng = random.new(seed)
  plain = sheet.parse("{sheet.header}\n{sheet.row}")
  expect plain is not :refused(_)
  for name in sheet.names() {
    heading = draw_heading(edit rng, name)
    header = sheet.names().map(each => if each == name { heading } else { each }).join(",")
    instead = sheet.parse("{header}\n{sheet.row}")
    if heading.trim().lower_ascii() == name {
      expect instead == plain
      continue
    }

    message = "1: the column '{heading.trim()}' has to be headed '{name}'"
    expect instead is :refused(messages) and messages.has(message)
    expect sheet.parse("{sheet.header},{heading}\n{sheet.row},") == :refused([message])

    // In the other list, it's one of the librarians' own.
    other = sheet.other()
    expect other.parse("{other.header},{heading}\n{other.row},x")
      == other.parse("{other.header}\n{other.row}")
  }
}

// Returns a list's rows of cells. Some are empty, and some have mistakes, which cite their lines.
fn draw_list(edit rng: Rng, sheet: Sheet) -> List<List<Text>> {
  var rows: List<List<Text>> = [sheet.names()]
  for number in 0..rng.below(5) {
    var cells = sheet.row.split(',').map(cell => "{cell}")
    cells[0] = if rng.chance(0.1) { "" } else { "n{number}" }
    rows.push(if rng.chance(0.4) { cells.map(_ => "") } else { cells })
  }

  rows
}

fn saved(rows: [List<Text>]) -> Text {
  var writer = csv.Writer.for_programs(',')
  for row in rows { writer.write_row(row) }
  writer.take_text()
}

type Remark = Text where it.size <= 20

test "the librarians' own columns change nothing, wherever they are and whatever they hold" (
  seed: u64,
  sheet: Sheet,
  remark: Remark,
) {
  var rng = random.new(seed)
  rows = draw_list(edit rng, sheet)
  headings: List<Text> = ["note", "Note", " note", "", "end_too", sheet.other().names()[0]]

  // A line break would move the later rows, and a message counts every line.
  cells: List<Text> = ["", "yes", "ka:1b", "a, \"b\"", remark.replace("\n", "").replace("\r", "")]
  var wider = copy rows
  for _ in 0..1 + rng.below(4) {
    column = rng.below(wider[0].size + 1)
    for index, edit row in wider {
      choices = if index == 0 { headings[..] } else { cells[..] }
      row.insert(column, choices[rng.below(choices.size)])
    }
  }

  expect sheet.parse(saved(wider)) == sheet.parse(saved(rows))
}

test "a message counts the lines of remarks, and empty ones" {
  expect Sheet.volumes.parse("volume,last_leaf,note\n,,\"to\ndo\"\n\nka,0,\n")
    == :refused(["5: '0' isn't a number from 1 to 99,999"])
}

test "two columns with one of the program's names are refused" {
  sheet = each(Sheet.all)
  for name in sheet.names() {
    expect sheet.parse("\n{sheet.header}, {name.upper_ascii()}\n{sheet.row},")
      == :refused(["2: two columns have the same name, '{name}'"])
  }
}

test "a row has to have a cell for each column" {
  expect Sheet.volumes.parse("volume,last_leaf,note\n{each("ka,1", "ka,1,x,y", ",,x,y")}\n")
    == :refused(["2: a row has a different number of cells than the header"])
}

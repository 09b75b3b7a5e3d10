// Reads the lists that librarians keep in spreadsheets, saved as CSV.
import csv
import unicode
import ./problems { BadInput, Mistake, Problem, fail_if_any }

// The program's names in one list. Any other column is the librarians' own.
pub data Columns { required: List<Text>, optional: List<Text> }

fn Columns.names(self) -> List<Text> { @required + @optional }

// It has a cell for each of the program's columns, and for no other.
pub type Row { pub readonly line: Int, cells: Map<Text, Text> }

// Returns a trimmed cell. A column that isn't required may be absent, and then it counts as empty.
pub fn Row.cell(self, column: Str) -> Str {
  @cells.get(column) else panic("the list declares each column that it reads")
}

// Passes each row that isn't empty to `handle`, and then fails with all the mistakes that it found.
pub fn each_row(file: Str, text: Str, columns: Columns, handle: fn(Row) fails Mistake) {
  rows = read_rows(file, text, columns) catch csv.ParseError(e) {
    fail BadInput { problems: [Problem { file, line: e.line, message: "{e.kind.message()}" }] }
  }

  var found = List<Problem>()
  for row in rows {
    handle(row) catch e {
      found.push(Problem { file, line: row.line, message: e.message })
    }
  }

  fail_if_any(found)
}

// A named reader won't do, since the librarians' own columns may share a name.
fn read_rows(file: Str, text: Str, columns: Columns) -> List<Row> {
  var reader = csv.reader(text, ',')
  headings: List<Text> = if reader.next() { reader.row } else { [] }
  fail_if_any(heading_mistakes(headings, columns)
    .map(message => Problem { file, line: reader.line, message }))

  indexes =
    Map.of(columns.names(), name => (name, headings.find_where(each => name_in(each) == name)))
  var rows = List<Row>()
  while reader.next() {
    if reader.row.size != headings.size {
      fail csv.ParseError { line: reader.line, kind: :wrong_cell_count }
    }

    var cells = Map<Text, Text>()
    for name, index in indexes {
      cells[name] = if index is some(at) { unicode.trim(reader.row[at]) } else { "" }
    }

    if cells.any((_, cell) => not cell.is_empty()) { rows.push(Row { line: reader.line, cells }) }
  }

  rows
}

fn name_in(heading: Str) -> Text { heading.trim().lower_ascii() }

fn heading_mistakes(headings: [Text], columns: Columns) -> List<Text> {
  var messages = List<Text>()
  for name in columns.names() {
    for heading in headings {
      if name_in(heading) != name and letters_of(heading) == letters_of(name) {
        messages.push("the column '{heading.trim()}' has to be headed '{name}'")
      }
    }

    count = headings.count(heading => name_in(heading) == name)
    if count > 1 { messages.push("two columns have the same name, '{name}'") }
    if count == 0 and columns.required.has(name) { messages.push("there's no column '{name}'") }
  }

  messages
}

// Leaves out underscores, and spaces and hyphens of every kind.
fn letters_of(heading: Str) -> List<Char> {
  heading.lower_ascii().chars
    .filter(c => not c.is_space() and c is not '_' | '-' | '\u{ad}' | '\u{2010}' | '\u{2011}')
}

// Volumes, works and chapters have names that are safe in a citation and as a file's name.
pub fn parse_name(what: Str, text: Str) -> Text {
  if text.is_empty() or text.starts_with(".") or not text.chars.all(c => is_name_char(c)) {
    fail Mistake {
      message: "'{text}' can't name a {what}: use letters, digits, - and _, or . after the start",
    }
  }

  text
}

fn is_name_char(c: Char) -> Bool {
  if Int(c) < 128 {
    return c is 'a'..='z' | 'A'..='Z' | '0'..='9' | '-' | '_' | '.'
  }

  not c.is_space() and not c.is_unsafe_to_print()
}

expect parse_name("work", "D12.a") == "D12.a"
expect parse_name("volume", "ཀ") == "ཀ"
expect parse_name("work", each("", "..", "a/b", "a b", "a:b", "a]")) fails Mistake { .. }

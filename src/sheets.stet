// Reads the lists that librarians keep in spreadsheets, saved as CSV.
import csv
import unicode
import ./problems { BadInput, Mistake, Problem, fail_if_any }

pub type Row { pub readonly line: Int, cells: Map<Text, Text> }

// Returns a trimmed cell. A column that isn't required may be absent, and then it counts as empty.
pub fn Row.cell(self, column: Str) -> Str { @cells.get(column) else "" }

// Passes each row that isn't empty to `handle`, and then fails with all the mistakes that it found.
pub fn each_row(file: Str, text: Str, required: [Text], handle: fn(Row) fails Mistake) {
  rows = read_rows(file, text, required) catch csv.ParseError(e) {
    fail BadInput { problems: [Problem { file, line: e.line, message: "{e.kind.message()}" }] }
  }

  var found = List<Problem>()
  for row in rows {
    handle(row) catch e {
      found.push(Problem { file, line: row.line, message: e.message })
    }
  }

  fail_if_any(found)
}

fn read_rows(file: Str, text: Str, required: [Text]) -> List<Row> {
  var reader = csv.named_reader(text, ',')
  reader.rename_columns(name => name.trim().lower_ascii())
  absent = required.filter(column => not reader.names.any(name => name == column))
  fail_if_any(absent.map(column => Problem {
    file,
    line: 1,
    message: "there's no column '{column}'",
  }))

  var rows = List<Row>()
  while reader.next() {
    var cells = Map<Text, Text>()
    for index, name in reader.names { cells[name] = unicode.trim(reader.row[index]) }
    if cells.any((_, cell) => not cell.is_empty()) { rows.push(Row { line: reader.line, cells }) }
  }

  rows
}

// Volumes, works and chapters have names that are safe in a citation and as a file's name.
pub fn parse_name(what: Str, text: Str) -> Text {
  if text.is_empty() or text.starts_with(".") or not text.chars.all(c => is_name_char(c)) {
    fail Mistake {
      message: "'{text}' can't name a {what}: use letters, digits, - and _, or . after the start",
    }
  }

  text
}

fn is_name_char(c: Char) -> Bool {
  if Int(c) < 128 {
    return c is 'a'..='z' | 'A'..='Z' | '0'..='9' | '-' | '_' | '.'
  }

  not c.is_space() and not c.is_unsafe_to_print()
}

expect parse_name("work", "D12.a") == "D12.a"
expect parse_name("volume", "ཀ") == "ཀ"
expect parse_name("work", each("", "..", "a/b", "a b", "a:b", "a]")) fails Mistake { .. }

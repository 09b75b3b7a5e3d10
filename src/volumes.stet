// The list of volumes. It gives their order, and shows which leaves ought to be there.
import ./problems { Mistake }
import ./sheets

pub const file = "volumes.csv"

const columns = sheets.Columns { required: ["volume", "last_leaf"], optional: ["title_page"] }

// Each leaf or line that's skipped is written as a gap, so a mistyped number mustn't be endless.
const max_number = 99_999

// The number of a leaf or a line.
pub type Number = Int where 1 <= it <= max_number

pub data Volume { name: Text, last_leaf: Number, has_title_page: Bool = false }

pub fn parse_number(text: Str) -> Number {
  digits = text.parse_digits(10) else fail not_a_number(text)
  Number.of(digits) else fail not_a_number(text)
}

pub fn not_a_number(text: Str) -> Mistake {
  Mistake { message: "'{text}' isn't a number from 1 to {max_number.with_commas()}" }
}

pub fn parse(text: Str) -> List<Volume> {
  var volumes = List<Volume>()
  sheets.each_row(file, text, columns, row => {
    name = sheets.parse_name("volume", row.cell("volume"))
    if volumes.any(volume => volume.name == name) {
      fail Mistake { message: "volume {name} is listed twice" }
    }

    volumes.push(Volume {
      name,
      last_leaf: parse_number(row.cell("last_leaf")),
      has_title_page: parse_title_page(row.cell("title_page")),
    })
  })

  volumes
}

fn parse_title_page(cell: Str) -> Bool {
  match cell.lower_ascii() {
    "yes" => true
    "no" | "" => false
    else => fail Mistake { message: "'title_page' has to be yes, no or empty, and not '{cell}'" }
  }
}

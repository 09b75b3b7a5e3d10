// Places in the original volumes, and how they're cited: ka:12a.3 is volume ka, leaf 12, side a,
// line 3. The second leaf that bears the number 12 is ka:12~2.
import ./problems { Mistake }
import ./volumes { Number, Volume, parse_number }

// `volume` is an index in the list of volumes. `turn` is 1 unless leaves share the number.
pub data LeafId { volume: Size, number: Number, turn: Int = 1 }

pub LeafId is Ordered

// What the leaves that share a number have in common.
pub fn LeafId.numbered(self) -> (Size, Number) { (@volume, @number) }

pub type Side = a | b

pub type Part = whole | side(Side) | line(Side, Number)

pub data Place { leaf: LeafId, part: Part = :whole }

// Places are compared by their leaf, side and line.
pub type SortKey = (LeafId, Int, Int)

pub fn Place.first_key(self) -> SortKey { @key(unstated: 0) }

pub fn Place.last_key(self) -> SortKey { @key(unstated: Int.max_value()) }

fn Place.key(self, unstated: Int) -> SortKey {
  match @part {
    :whole => (@leaf, unstated, unstated)
    :side(side) => (@leaf, Int(side), unstated)
    :line(side, line) => (@leaf, Int(side), line)
  }
}

pub fn Place.cite(self, shelf: [Volume]) -> Text {
  turn = if @leaf.turn == 1 { "" } else { "~{@leaf.turn}" }
  "{shelf[@leaf.volume].name}:{@leaf.number}{turn}{@part.label()}"
}

pub fn Part.label(self) -> Text {
  match self {
    :whole => ""
    :side(side) => side.name
    :line(side, line) => "{side.name}.{line}"
  }
}

// Reads a side or a line, such as b or b.3.
pub fn parse_part(text: Str) -> Part {
  (letter, line) = text.cut('.')
  side = Side.from_name(letter)
    else fail Mistake { message: "'{text}' isn't a side or a line, such as a or b.3" }
  if line is some(digits) { :line(side, parse_number(digits)) } else { :side(side) }
}

// Reads a citation of a leaf, a side or a line.
pub fn parse(text: Str, shelf: [Volume]) -> Place {
  (name, some(rest)) = text.cut(':')
    else fail Mistake { message: "'{text}' isn't a place, such as ka:12, ka:12a or ka:12a.3" }
  volume = shelf.find_where(each => each.name == name)
    else fail Mistake { message: "volume '{name}' isn't in {volumes.file}" }

  leaf_end = rest.skip(0, leaf_chars)
  (digits, turn_digits) = rest[..leaf_end].cut('~')
  number = parse_number(digits)
  if number > shelf[volume].last_leaf {
    fail Mistake { message: "volume {name} ends at leaf {shelf[volume].last_leaf}, before {text}" }
  }

  turn = if turn_digits is some(stated) { parse_ordinal(stated) } else { 1 }
  part: Part = if leaf_end == rest.size { :whole } else { parse_part(rest[leaf_end..]) }
  Place { leaf: LeafId { volume, number, turn }, part }
}

// Reads a turn or a syllable's number. Unlike a leaf's, these have no upper limit, since a line may
// be of any length, and a repeated heading may get a turn after the last.
pub fn parse_ordinal(digits: Str) -> Int {
  if digits.parse_digits(10) is some(number) and number >= 1 { return number }
  fail Mistake { message: "'{digits}' isn't a number from 1 up" }
}

const leaf_chars = ascii_set("0123456789~")

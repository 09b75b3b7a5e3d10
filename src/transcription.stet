// Reads a file of transcribed leaves. It has no comments or escapes: everything after a label and
// one space is text, and a line that can't be understood is reported, and never skipped.
//
//     leaf ka:12
//     a.1 the first line of the front
//     note a.1 a note in the margin
//     b blank
import ./places { LeafId, Part, Side }
import ./problems { Mistake, Problem, fail_if_any }
import ./volumes { Number, Volume }

pub data Line { side: Side, number: Number, text: Text }

// `beside` is the side or line in whose margin the note stands.
pub data Note { beside: Part, text: Text }

pub type Leaf {
  pub id: LeafId,
  pub source: Text,  // The file and line of its heading.
  pub readonly lines: List<Line> = [],
  pub readonly blank_sides: List<Side> = [],
  pub notes: List<Note> = [],
}
  // No two lines have the same label.
  claim @lines.all_distinct(line => (line.side, line.number))

pub fn parse(file: Str, text: Str, shelf: [Volume]) -> List<Leaf> {
  var leaves = List<Leaf>(), found = List<Problem>()
  for index, line in with_lf_endings(text).lines() {
    if line.is_blank() { continue }
    (label, rest) = split_label(line)
    if label == "leaf" {
      id = parse_heading(rest, shelf) catch e {
        // Stop here, or this leaf's lines would be blamed for clashing with the last leaf's.
        found.push(Problem { file, line: index + 1, message: e.message })
        break
      }

      leaves.push(Leaf { id, source: "{file}:{index + 1}" })
    } else if leaves.is_empty() {
      found.push(Problem {
        file,
        line: index + 1,
        message: "expected a heading, as in: leaf ka:12",
      })

      break
    } else {
      leaves[leaves.size - 1].add(label, rest) catch e {
        found.push(Problem { file, line: index + 1, message: e.message })
      }
    }
  }

  fail_if_any(found)
  leaves
}

// `lines` would take a lone CR for text.
fn with_lf_endings(text: Str) -> Text { text.replace("\r\n", "\n").replace("\r", "\n") }

const after_label = ascii_set(" \t")

fn split_label(line: Str) -> (Str, Str) {
  end = line.find_in(after_label) else return (line, "")
  (line[..end], line[end + 1..])
}

fn parse_heading(text: Str, shelf: [Volume]) -> LeafId {
  place = places.parse(text.trim(), shelf)
  if place.part is not :whole {
    fail Mistake { message: "a heading names a leaf, with no side" }
  }

  // Each turn that's skipped is written as a gap, so a heading's has the same limit as a number.
  if Number.of(place.leaf.turn) is none { fail volumes.not_a_number("{place.leaf.turn}") }
  place.leaf
}

fn Leaf.add(edit self, label: Str, rest: Str) {
  if label == "note" {
    (beside, text) = split_label(rest)
    @notes.push(Note { beside: places.parse_part(beside), text })
    return
  }

  match places.parse_part(label) {
    :line(side, number) => @add_line(Line { side, number, text: rest })
    :side(side) if rest.trim() == "blank" => @mark_blank(side)
    else => fail Mistake { message: "expected a line, as in {label}.1, or '{label} blank'" }
  }
}

fn Leaf.add_line(edit self, take line: Line) {
  if @blank_sides.has(line.side) { fail blank_with_text(line.side) }
  if @lines.any(other => other.side == line.side and other.number == line.number) {
    fail Mistake { message: "this leaf already has a line {line.side.name}.{line.number}" }
  }

  @lines.push(line)
}

fn Leaf.mark_blank(edit self, side: Side) {
  if @lines.any(line => line.side == side) { fail blank_with_text(side) }
  @blank_sides.push_unique(side)
}

fn blank_with_text(side: Side) -> Mistake {
  Mistake { message: "side {side.name} has lines, and is also marked blank" }
}

// Reads a collection's folder.
import io
import ./collection { Collection }
import ./contents
import ./edition { Edition }
import ./problems { BadInput, Problem, fail_if_any }
import ./transcription { Leaf }
import ./volumes { Volume }

pub fn load(folder: Path) -> Edition {
  shelf = volumes.parse(io.read_text("{folder}/{volumes.file}"))
  listing = io.read_text("{folder}/{contents.file}")
  leaves = read_leaves("{folder}/leaves", shelf)
  all = Collection(shelf, leaves)
  entries = contents.parse(listing, all)
  Edition(all, entries)
}

// Every file that isn't hidden has to be a transcription, so none is left out for its name.
fn read_leaves(folder: Path, shelf: [Volume]) -> List<Leaf> {
  var leaves = List<Leaf>(), found = List<Problem>()
  for entry in io.walk(folder, name => not is_hidden(name)) {
    if entry.stat.kind is :folder or is_hidden(entry.name) { continue }
    file = "leaves/{entry.name}"
    text = io.read(entry.path).into_text() else {
      found.push(Problem { file, line: none, message: "this isn't UTF-8 text" })
      continue
    }

    leaves.append(transcription.parse(file, text, shelf) catch BadInput(bad) {
      found.extend(bad.problems)
      continue
    })
  }

  fail_if_any(found)
  leaves
}

fn is_hidden(path: Str) -> Bool { path.starts_with(".") or path.contains("/.") }

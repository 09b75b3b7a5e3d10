// Saves the library as one folder, which appears whole or not at all.
import file_trees
import io
import system
import ./review
import ./works { Texts }

const works_folder = "works"

pub table Refusal | message: Str {
  overlaps        | "the library and the collection can't be inside one another"
  not_empty       | "the library's folder isn't empty. To replace an earlier library, add --replace"
  not_a_library   | "the library's folder has other files in it, so it won't be replaced"
}

// Fails unless saving there would remove nothing, or just an earlier library.
pub fn check_destination(library: Path, collection: Path, may_replace: Bool) {
  if io.is_within(library, collection) or io.is_within(collection, library) {
    fail Refusal.overlaps
  }

  names = io.list_names(library) catch io.Error { reason: :missing, .. } { return }
  if names.is_empty() { return }
  if not is_library(names) { fail Refusal.not_a_library }
  if not may_replace { fail Refusal.not_empty }
}

// A Mac leaves .DS_Store in any folder that someone has looked at.
fn is_library(names: [Text]) -> Bool {
  names.filter(name => name != ".DS_Store").sorted().join("/")
    == "{review.file}/{works.unassigned_file}/{works_folder}"
}

pub fn save(library: Path, texts: Texts, review_text: Str, may_replace: Bool) {
  options = system.TreeOptions {
    max_total_bytes: Size.largest(),
    mode: 0o666,
    allow_empty_target: true,
    replace_target: may_replace,
  }

  file_trees.save_tree_with(library, options, tree => {
    tree.add_folder(works_folder)
    for name, text in texts.works { tree.add_file("{works_folder}/{name}.txt", add => add(text)) }
    tree.add_file(works.unassigned_file, add => add(texts.unassigned))
    tree.add_file(review.file, add => add(review_text))
  })
}

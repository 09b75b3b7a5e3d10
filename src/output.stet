// Saves the library as one folder, which appears whole or not at all.
import file_trees
import io
import system
import ./review
import ./works { Texts }

const works_folder = "works"

const library_names: List<Text> = [review.file, works.unassigned_file, works_folder]

pub type Refusal = overlaps | not_empty | has_other_files | lacks(names: List<Text>)

pub fn Refusal.message(self) -> Text {
  match self {
    :overlaps => "the library and the collection can't be inside one another"
    :not_empty => "the library's folder isn't empty. To replace an earlier library, add --replace"
    :has_other_files => "the library's folder has other files in it, so it won't be replaced"
    :lacks(names) => "the library's folder lacks {names.join(" and ")}, so it won't be replaced"
  }
}

// Fails unless saving there would remove nothing, or just an earlier library.
pub fn check_destination(library: Path, collection: Path, may_replace: Bool) {
  if io.is_within(library, collection) or io.is_within(collection, library) {
    fail Refusal.overlaps
  }

  names = io.list_names(library) catch io.Error { reason: :missing, .. } { return }
  if names.is_empty() { return }

  // A Mac leaves .DS_Store in any folder that someone has looked at.
  if names.any(name => name != ".DS_Store" and not library_names.has(name)) {
    fail Refusal.has_other_files
  }

  absent = library_names.filter(name => not names.has(name))
  if not absent.is_empty() { fail Refusal.lacks(absent) }
  if not may_replace { fail Refusal.not_empty }
}

pub fn save(library: Path, texts: Texts, review_text: Str, may_replace: Bool) {
  options = system.TreeOptions {
    max_total_bytes: Size.largest(),
    mode: 0o666,
    allow_empty_target: true,
    replace_target: may_replace,
  }

  file_trees.save_tree_with(library, options, tree => {
    tree.add_folder(works_folder)
    for name, text in texts.works { tree.add_file("{works_folder}/{name}.txt", add => add(text)) }
    tree.add_file(works.unassigned_file, add => add(texts.unassigned))
    tree.add_file(review.file, add => add(review_text))
  })
}

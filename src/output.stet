// Saves the library as one folder, which appears whole or not at all.
import file_trees
import io
import system
import ./review
import ./works { Texts }

const works_folder = "works"

const work_extension = ".txt"

const library_names: List<Text> = [review.file, works.unassigned_file, works_folder]

pub type Refusal =
  | overlaps
  | not_empty
  | has_other_files
  | lacks(names: List<Text>)
  | not_a_work(name: Text)  // This is in works/.

pub fn Refusal.message(self) -> Text {
  match self {
    :overlaps => "the library and the collection can't be inside one another"
    :not_empty => "the library's folder isn't empty. To replace an earlier library, add --replace"
    :has_other_files => "the library's folder has other files in it, so it won't be replaced"
    :lacks(names) => "the library's folder lacks {names.join(" and ")}, so it won't be replaced"
    :not_a_work(name) => "--replace would delete {works_folder}/{name}, which isn't a work's file, so the library won't be replaced"
  }
}

// Fails unless saving there would remove nothing, or just an earlier library.
pub fn check_destination(library: Path, collection: Path, may_replace: Bool) {
  if io.is_within(library, collection) or io.is_within(collection, library) {
    fail Refusal.overlaps
  }

  top = io.list(library) catch io.Error { reason: :missing, .. } { return }
  if top.is_empty() { return }
  if not top.all(entry => belongs_at_top(entry)) { fail Refusal.has_other_files }

  absent = library_names.filter(name => not top.any(entry => entry.name == name))
  if not absent.is_empty() { fail Refusal.lacks(absent) }
  for entry in io.list("{library}/{works_folder}") {
    if not belongs_in_works(entry) { fail Refusal.not_a_work(entry.name) }
  }

  if not may_replace { fail Refusal.not_empty }
}

// A Mac leaves this in any folder that someone has looked at.
const finder_file = ".DS_Store"

fn belongs_at_top(entry: io.Entry) -> Bool {
  if entry.name == works_folder { return entry.stat.kind is :folder }
  entry.stat.kind is :file and (library_names.has(entry.name) or entry.name == finder_file)
}

fn belongs_in_works(entry: io.Entry) -> Bool {
  entry.stat.kind is :file and (entry.name.ends_with(work_extension) or entry.name == finder_file)
}

pub fn save(library: Path, texts: Texts, review_text: Str, may_replace: Bool) {
  options = system.TreeOptions {
    max_total_bytes: Size.largest(),
    mode: 0o666,
    allow_empty_target: true,
    replace_target: may_replace,
  }

  file_trees.save_tree_with(library, options, tree => {
    tree.add_folder(works_folder)
    for name, text in texts.works {
      tree.add_file("{works_folder}/{name}{work_extension}", add => add(text))
    }

    tree.add_file(works.unassigned_file, add => add(texts.unassigned))
    tree.add_file(review.file, add => add(review_text))
  })
}

// Saves the library as one folder, which appears whole or not at all.
import file_trees
import system
import ./review
import ./works { Texts }

const works_folder = "works"

pub fn save(library: Path, texts: Texts, review_text: Str) {
  options = system.TreeOptions {
    max_total_bytes: Size.largest(),
    mode: 0o666,
    allow_empty_target: true,
  }

  file_trees.save_tree_with(library, options, tree => {
    tree.add_folder(works_folder)
    for name, text in texts.works { tree.add_file("{works_folder}/{name}.txt", add => add(text)) }
    tree.add_file(works.unassigned_file, add => add(texts.unassigned))
    tree.add_file(review.file, add => add(review_text))
  })
}

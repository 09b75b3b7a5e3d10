import random
import ./samples { collection_of }
import ./shelves { draw_shelf }

fn Collection.outline(self) -> Text {
  @rows
    .map(row => match row.content {
      :text(text) => "{@cite(row.place)}={text}"
      :blank => "{@cite(row.place)} blank"
      :gap => "{@cite(row.place)} gap"
    })
    .join(", ")
}

test "orders volumes as listed, and leaves and lines by number" {
  leaves = "leaf ka:1\nb.1 z\na.2 y\na.1 x\nleaf kha:2\na.1 w\nb blank\nleaf kha:1\nb.1 v\na blank"
  expect collection_of("kha,2\nka,1", leaves).outline()
    == "kha:1a blank, kha:1b.1=v, kha:2a.1=w, kha:2b blank, ka:1a.1=x, ka:1a.2=y, ka:1b.1=z"
}

test "marks missing leaves at the start, middle and end, and in a volume that has none" {
  leaves = "leaf ka:2\na.1 x\nb blank\nleaf ka:4\na.1 y\nb blank"
  expect collection_of("ka,5\nkha,1", leaves).outline()
    == "ka:1 gap, ka:2a.1=x, ka:2b blank, ka:3 gap, ka:4a.1=y, ka:4b blank, ka:5 gap, kha:1 gap"
}

test "marks a missing side, skipped lines and a skipped turn" {
  expect collection_of("ka,1", "leaf ka:1~2\nb.2 x\nb.4 y").outline()
    == "ka:1 gap, ka:1~2a gap, ka:1~2b.1 gap, ka:1~2b.2=x, ka:1~2b.3 gap, ka:1~2b.4=y"
}

test "marks a turn that's skipped between two others" {
  expect collection_of("ka,1", "leaf ka:1\nleaf ka:1~3").outline()
    == "ka:1a gap, ka:1b gap, ka:1~2 gap, ka:1~3a gap, ka:1~3b gap"
}

test "keeps all the leaves that share a number, and guesses only where headings are the same" {
  headed = ["1~2\na.1 x", "1\na.1 y", "1\na.1 z\nnote a n", "1\na.1 y"]
  all = collection_of("ka,1", headed.map(leaf => "leaf ka:{leaf}\nb blank\n").join(""))
  expect all.outline().replace(" blank", "")
    == "ka:1a.1=y, ka:1b, ka:1~2a.1=x, ka:1~2b, ka:1~3a.1=z, ka:1~3b, ka:1~4a.1=y, ka:1~4b"
  expect all.twins.map(twin => (twin.id.turn, twin.is_copy)) == [(3, false), (4, true)]
  expect all.notes.map(note => all.cite(note.beside)) == ["ka:1~3a"]
}

test "a repeated heading takes the next free turn, even below one that's stated" {
  headed = ["1\na.1 x", "1\na.1 y", "1~3\na.1 z"]
  all = collection_of("ka,1", headed.map(leaf => "leaf ka:{leaf}\nb blank\n").join(""))
  expect all.outline().replace(" blank", "")
    == "ka:1a.1=x, ka:1b, ka:1~2a.1=y, ka:1~2b, ka:1~3a.1=z, ka:1~3b"
}

test "a drawn collection comes back in order, with each line once and every gap marked" (
  seed: u64,
) {
  var rng = random.new(seed)
  shelf = draw_shelf(edit rng)
  all = collection_of(shelf.listed, shelf.transcribe(), :with_title_pages)
  expected = shelf.rows.map(row => match row.kind {
    :written(line) => "{row.reference()}={line.pieces().join("")}"
    :blank => "{row.reference()} blank"
    :lost => "{row.reference()} gap"
  })

  expect all.outline() == expected.join(", ")
  expect Set.of(all.twins.map(twin => all.cite(Place { leaf: twin.id })))
    == Set.of(shelf.rows.filter(row => row.is_guessed and row.turn == 2).map(row => row.leaf()))
}

fn Collection.range_of(self, from: Str, to: Str) -> (Int, Int) {
  range = @rows_between(places.parse(from, @shelf), places.parse(to, @shelf))
  (range.first, range.end)
}

test "finds the rows of a range, even if it names a line of a missing leaf" {
  all = collection_of("ka,3", "leaf ka:1\na.1 x\na.2 y\nb.1 z\nleaf ka:3\na.1 w")
  expect all.range_of("ka:1", "ka:1") == (0, 3)
  expect all.range_of("ka:1a.2", "ka:1b") == (1, 3)
  expect all.range_of("ka:2b.4", "ka:2b.5") == (3, 4)
  expect all.range_of("ka:1a.3", "ka:1a.3") == (2, 2)
}

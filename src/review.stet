// Lists what a librarian should look at.
import ./boundaries { Boundary, Doubt }
import ./collection { Collection, Twin }
import ./contents
import ./edition { Edition }
import ./places { Place }
import ./positions { Position }
import ./syllables
import ./works

pub const file = "review.txt"

// Whether there's a question that a librarian can answer. A gap isn't one.
pub fn is_needed(edition: Edition) -> Bool {
  edition.boundaries.any(boundary => boundary.start is :undecided(_))
    or not edition.margins.loose.is_empty()
    or not edition.all.twins.is_empty()
}

type Topic { title: Text, advice: Text, items: List<Text> }

fn topics(edition: Edition) -> List<Topic> {
  all = edition.all
  [
    Topic {
      title: "Boundaries to decide",
      advice: "To decide one, put a place in the column 'decided' of its row, and run again.",
      items: edition.boundaries.filter_map(boundary => boundary_item(edition, boundary)),
    },
    Topic {
      title: "Leaves in a guessed order",
      advice: "To settle the order, head the second leaf with ~2 after its number, and so on.",
      items: all.twins.map(twin => twin_item(all, twin)),
    },
    Topic {
      title: "Notes not attached",
      advice: "To attach one, begin it with the words that it's about, in \{braces}.",
      items: edition.margins.loose.map(
        loose => "{works.note_line(all, loose.note)}  {loose.obstacle.message}\n"
      ),
    },
    Topic { title: "Gaps", advice: "These aren't in the transcriptions.", items: gap_items(all) },
  ]
}

// Returns a line for each topic, with its count.
pub fn summary(edition: Edition) -> Text {
  topics(edition).map(topic => "{topic.title}: {topic.items.size}\n").join("")
}

pub fn write(edition: Edition) -> Text {
  var text = "# Review\n"
  for topic in topics(edition) {
    text += "\n## {topic.title}: {topic.items.size}\n"
    if not topic.items.is_empty() { text += "{topic.advice}\n\n{topic.items.join("\n")}" }
  }

  text
}

fn boundary_item(edition: Edition, boundary: Boundary) -> Text? {
  :undecided(doubt) = boundary.start else return none
  entry = boundary.entry
  var item = "{contents.file}:{entry.line}: {entry.name()}, which begins in {entry.stated_range}\n"
  if not entry.title.is_empty() { item += "  Title: {entry.title}\n" }
  if not entry.words.is_empty() { item += "  Opening: {entry.words}\n" }
  item += "  {explain(edition, doubt)}\n"
  for quoted in in_context(edition.all, boundary.matches.whole) { item += "    {quoted}\n" }
  for quoted in in_context(edition.all, boundary.matches.cut_off) {
    item += "    {quoted} (cut off by a gap)\n"
  }

  item
}

fn explain(edition: Edition, doubt: Doubt) -> Text {
  match doubt {
    :no_opening => "No opening is given."
    :not_found => "The opening isn't found in the range."
    :several_matches => "The opening matches several places."
    :text_missing => "The opening matches once, but may also have been in text that's missing."
    :end_absent(citation) => "The opening matches once, but may also have been in {citation}, which isn't in the transcriptions."
    :leaf_order_guessed => "The opening matches once, but the order of the leaves here is a guess."
    :out_of_order(rival) => "The opening matches once, but that's out of order with {edition.boundaries[rival].entry.name()}."
    :decision_waits(at) => "The decision {positions.cite(edition.all, at)} waits, since the order of the leaves with that number is a guess.\n"
      + "  Mend their headings, and the decision too if its leaf gets another turn."
  }
}

const syllables_before = 4
const syllables_after = 8

// Cites each match, and quotes its line around it, with a mark where the boundary would fall. A
// long line may have thousands of matches, so it's divided only once.
fn in_context(all: Collection, matches: [Position]) -> List<Text> {
  matches.chunks_by(at => at.row).flat_map(on_row => {
    row = all.rows[on_row[0].row]
    :text(line) = row.content else panic("a match is in a transcribed line")
    starts = syllables.split(line).map(syllable => syllable.start)
    on_row.map(at => {
      index = starts.partition_point(start => start < at.offset)
      quote_opening(all.cite(row.place), line, starts, index)
    })
  })
}

// `starts` has the offset of each of the line's syllables, and `index` chooses one.
fn quote_opening(place: Str, line: Str, starts: [Size], index: Size) -> Text {
  reference: Text = if index == 0 { place } else { "{place}/{index + 1}" }
  from = starts[max(index - syllables_before, 0)]
  to = starts.get(index + syllables_after) else line.size
  "{reference}  {line[from..starts[index]]}>>{line[starts[index]..to]}"
}

fn twin_item(all: Collection, twin: Twin) -> Text {
  (cited, first) = (all.cite(Place { leaf: twin.id }), all.cite(Place { leaf: twin.first_id }))
  item = "{first} heads both {twin.first_source} and {twin.source}, which is cited as {cited}\n"
  if twin.is_copy {
    "{item}  Their lines are the same, so one may be a stray copy.\n"
  } else {
    item
  }
}

fn gap_items(all: Collection) -> List<Text> {
  all.rows.chunks_by(row => row.content is :gap).filter_map(run => {
    if run[0].content is not :gap { return none }
    first = all.cite(run[0].place)
    if run.size == 1 { "{first}\n" } else { "{first} to {all.cite(run[run.size - 1].place)}\n" }
  })
}

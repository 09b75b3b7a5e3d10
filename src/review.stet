// Lists what a librarian should look at.
import ./boundaries { Boundary, Doubt }
import ./collection { Collection, Twin }
import ./contents { Edge }
import ./edition { Edition, Outside }
import ./passages { Passage }
import ./places { Place }
import ./positions { DividedRow, Position }
import ./syllables
import ./title_pages
import ./works

pub const file = "review.txt"

// Whether there's a question that a librarian can answer. A gap isn't one, and nor is text outside
// the works.
pub fn is_needed(edition: Edition) -> Bool {
  edition.boundaries.any(boundary => boundary.status is :undecided(_))
    or not edition.margins.loose.is_empty()
    or not edition.all.twins.is_empty()
}

// `total` is for a topic that counts something else than its items.
type Topic { title: Text, advice: Text, items: List<Text>, total: Int? = none }

fn Topic.heading(self) -> Text { "{@title}: {@total else @items.size}\n" }

fn topics(edition: Edition) -> List<Topic> {
  all = edition.all
  var found: List<Topic> = [
    Topic {
      title: "Boundaries to decide",
      advice: boundary_advice(edition),
      items: edition.boundaries.filter_map(boundary => boundary_item(edition, boundary)),
    },
    Topic {
      title: "Leaves in a guessed order",
      advice: "To settle the order, head the second leaf with ~2 after its number, and so on.",
      items: all.twins.map(twin => twin_item(all, twin)),
    },
    Topic {
      title: "Notes not attached",
      advice: "To attach one, begin it with the words that it's about, in \{braces}.",
      items: edition.margins.loose.map(
        loose => "{works.note_line(all, loose.note)}  {loose.obstacle.message}\n"
      ),
    },
    Topic { title: "Gaps", advice: "These aren't in the transcriptions.", items: gap_items(all) },
  ]

  has_end = edition.boundaries.any(boundary => boundary.entry.kind is :end)
  if has_end or all.shelf.any(volume => volume.has_title_page) {
    found.push(outside_topic(edition))
  }

  found
}

// Returns a line for each topic, with its count.
pub fn summary(edition: Edition) -> Text { topics(edition).map(topic => topic.heading()).join("") }

pub fn write(edition: Edition) -> Text {
  var text = "# Review\n"
  for topic in topics(edition) {
    text += "\n## {topic.heading()}"
    if not topic.items.is_empty() { text += "{topic.advice}\n\n{topic.items.join("\n")}" }
  }

  text
}

fn boundary_advice(edition: Edition) -> Text {
  advice = "To decide one, put a place in the column 'decided' of its row, and run again."
  has_end = edition.boundaries.any(each => each.entry.kind is :end and each.status is :undecided(_))
  if not has_end { return advice }
  "{advice}\nFor an end, put the last syllable, line, side or leaf that the work keeps in 'end_decided'."
}

fn boundary_item(edition: Edition, boundary: Boundary) -> Text? {
  :undecided(doubt) = boundary.status else return none
  (entry, edge) = (boundary.entry, boundary.entry.kind.edge())
  (verb, label) = match edge {
    :beginning => ("begins", "Opening")
    :end => ("is", "Closing")
  }

  var item = "{contents.file}:{entry.line}: {entry.name()}, which {verb} in {entry.stated_range}\n"
  if not entry.title.is_empty() { item += "  Title: {entry.title}\n" }
  if not entry.words.is_empty() { item += "  {label}: {entry.words}\n" }
  item += "  {explain(edition, edge, doubt)}\n"
  whole = boundary.matches.whole
  for quoted in in_context(edition.all, edge, whole) { item += "    {quoted}\n" }
  cut_off = boundary.matches.cut_off.filter(at => not whole.has(at))
  for quoted in in_context(edition.all, edge, cut_off) {
    item += "    {quoted} (cut off by a gap)\n"
  }

  item
}

fn explain(edition: Edition, edge: Edge, doubt: Doubt) -> Text {
  words = edge.words
  match doubt {
    :no_words => "No {words} is given."
    :not_found => "The {words} isn't found in the range."
    :several_matches => "The {words} matches several places."
    :text_missing => "The {words} matches once, but may also have been in text that's missing."
    :limit_absent(citation) => "The {words} matches once, but may also have been in {citation}, which isn't in the transcriptions."
    :leaf_order_guessed => "The {words} matches once, but the order of the leaves here is a guess."
    :out_of_order(rival) => "The {words} matches once, but that's out of order with {edition.boundaries[rival].entry.name()}."
    :decision_waits(at) => "The decision {cite(edition.all, edge, at)} waits, since the order of the leaves with that number is a guess.\n"
      + "  Mend their headings, and the decision too if its leaf gets another turn."
  }
}

fn cite(all: Collection, edge: Edge, at: Position) -> Text {
  match edge {
    :beginning => positions.cite(all, at)
    :end => positions.cite_last(all, at)
  }
}

// How many syllables are quoted on the phrase's side of a boundary, and on the other.
const syllables_inside = 8
const syllables_outside = 4

// Cites and quotes each match. A long line may have thousands, so it's divided only once.
fn in_context(all: Collection, edge: Edge, matches: [Position]) -> List<Text> {
  matches.chunks_by(at => at.row).flat_map(on_row => {
    :text(line) = all.rows[on_row[0].row].content else panic("a match is in a transcribed line")
    row = DividedRow(all, on_row[0].row)
    on_row.map(at => quote(line, row, edge, row.number_at(at.offset)))
  })
}

// Cites a syllable by its number, and quotes its line with a mark where the boundary would fall.
fn quote(line: Str, row: DividedRow, edge: Edge, number: Size) -> Text {
  // `next` is the index of the syllable that follows the mark.
  (reference, next, shown_before, mark, shown_after) = match edge {
    :beginning => (row.cite(number), number - 1, syllables_outside, ">>", syllables_inside)
    :end => (row.cite_last(number), number, syllables_inside, "<<", syllables_outside)
  }

  from = row.starts[max(next - shown_before, 0)]
  cut = row.starts.get(next) else line.size
  to = row.starts.get(next + shown_after) else line.size
  "{reference}  {line[from..cut]}{mark}{line[cut..to]}"
}

fn twin_item(all: Collection, twin: Twin) -> Text {
  (cited, first) = (all.cite(Place { leaf: twin.id }), all.cite(Place { leaf: twin.first_id }))
  item = "{first} heads both {twin.first_source} and {twin.source}, which is cited as {cited}\n"
  if twin.is_copy {
    "{item}  Their lines are the same, so one may be a stray copy.\n"
  } else {
    item
  }
}

fn gap_items(all: Collection) -> List<Text> {
  all.rows.chunks_by(row => row.content is :gap).filter_map(run => {
    if run[0].content is not :gap { return none }
    first = all.cite(run[0].place)
    if run.size == 1 { "{first}\n" } else { "{first} to {all.cite(run[run.size - 1].place)}\n" }
  })
}

fn outside_topic(edition: Edition) -> Topic {
  var items = List<Text>(), total = 0

  // A front that only may be a title page has its own heading, but is listed with what's around it.
  for run in edition.asides().chunks_by(aside => edition.outside(aside)) {
    outside = edition.outside(run[0]) else continue
    part = run.flat_map(aside => aside.stretches).flat_map(stretch => stretch.passages)
    count = part.sum(passage => syllable_count(passage))
    if count == 0 { continue }
    total += count
    counted = count.with_noun("syllable", "syllables")
    items.push(
      "{edition.extent(part)}: {counted} {whereabouts(edition, outside)}\n"
        + "  First words: {first_words(part)}\n"
    )
  }

  Topic {
    title: "Syllables outside the works",
    advice: "These are in {works.unassigned_file}. If one is a work, give it a row in {contents.file}.",
    items,
    total,
  }
}

fn whereabouts(edition: Edition, outside: Outside) -> Text {
  match outside {
    :on_title_page(volume) => "on {title_pages.name(edition.all, volume)}"
    :before_first_work => "before the first work"
    :after(end) => "after {edition.boundaries[end].entry.name()}"
  }
}

fn syllable_count(passage: Passage) -> Size {
  if passage.content is :text(text) { syllables.split(text).size } else { 0 }
}

// Quotes the first syllables, from as many lines as that takes, but not from both sides of a gap.
fn first_words(part: [Passage]) -> Text {
  var pieces = List<Text>(), wanted = syllables_inside
  for passage in part {
    if wanted <= 0 or (passage.content is :gap and not pieces.is_empty()) { break }
    :text(text) = passage.content else continue
    found = syllables.split(text)
    if found.is_empty() { continue }
    pieces.push(text[..found.get(wanted)?.start else text.size].trim())
    wanted -= found.size
  }

  pieces.join(" ")
}

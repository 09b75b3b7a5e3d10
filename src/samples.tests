// Builds small collections for the tests of other modules, and reads their mistakes.
import ./collection { Collection }
import ./contents
import ./edition { Edition }
import ./problems { BadInput }
import ./transcription
import ./volumes

const volumes_header = "volume,last_leaf\n"

const header_with_title_pages = "volume,last_leaf,title_page\n"

pub const contents_header = "work,chapter,title,from,to,opening,decided\n"

pub const header_with_ends =
  "work,chapter,title,from,to,opening,decided,end_from,end_to,closing,end_decided\n"

// Which of the optional columns a sample's two lists have.
pub table Columns  | volumes: Str            | contents: Str {
  plain            | volumes_header          | contents_header
  with_ends        | volumes_header          | header_with_ends
  with_title_pages | header_with_title_pages | contents_header
  with_both        | header_with_title_pages | header_with_ends
}

// `listed` has the rows of volumes.csv, and `leaves` is one file of transcriptions.
pub fn collection_of(listed: Str, leaves: Str, columns: Columns = :plain) -> Collection {
  shelf = volumes.parse(columns.volumes + listed)
  Collection(shelf, transcription.parse("f", leaves, shelf))
}

// `rows` are those of contents.csv.
pub fn edition_of(listed: Str, leaves: Str, rows: [Text], columns: Columns = :plain) -> Edition {
  all = collection_of(listed, leaves, columns)
  entries = contents.parse(columns.contents + rows.join("\n"), all)
  Edition(all, entries)
}

// Returns the problems that `parse` fails with, as they'd be printed, or none if it succeeds.
pub fn problems_in<T>(parse: fn() -> T fails BadInput) -> List<Text> {
  _ = parse() catch bad { return bad.problems.map(problem => "{problem}") }
  []
}

// Builds small collections for the tests of other modules, and reads their mistakes.
import ./collection { Collection }
import ./contents
import ./edition { Edition }
import ./problems { BadInput }
import ./transcription
import ./volumes

// `listed` has its rows, which may all have a third cell, for `title_page`.
pub fn volumes_csv(listed: Str) -> Text {
  has_third = listed.cut('\n').0.count(",") == 2
  "volume,last_leaf{if has_third { ",title_page" } else { "" }}\n{listed}"
}

// `listed` has the rows of volumes.csv, and `leaves` is one file of transcriptions.
pub fn collection_of(listed: Str, leaves: Str) -> Collection {
  shelf = volumes.parse(volumes_csv(listed))
  Collection(shelf, transcription.parse("f", leaves, shelf))
}

pub const contents_header = "work,chapter,title,from,to,opening,decided\n"

pub const header_with_ends =
  "work,chapter,title,from,to,opening,decided,end_from,end_to,closing,end_decided\n"

// `rows` are those of contents.csv.
pub fn edition_of(
  listed: Str,
  leaves: Str,
  rows: [Text],
  header: Str = contents_header,
) -> Edition {
  all = collection_of(listed, leaves)
  entries = contents.parse(header + rows.join("\n"), all)
  Edition(all, entries)
}

// Returns the problems that `parse` fails with, as they'd be printed, or none if it succeeds.
pub fn problems_in<T>(parse: fn() -> T fails BadInput) -> List<Text> {
  _ = parse() catch bad { return bad.problems.map(problem => "{problem}") }
  []
}

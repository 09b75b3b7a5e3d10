// Builds small collections for the tests of other modules.
import ./collection { Collection }
import ./contents
import ./edition { Edition }
import ./transcription
import ./volumes

// `listed` has the rows of volumes.csv, and `leaves` is one file of transcriptions.
pub fn collection_of(listed: Str, leaves: Str) -> Collection {
  shelf = volumes.parse("volume,last_leaf\n{listed}")
  Collection(shelf, transcription.parse("f", leaves, shelf))
}

pub const contents_header = "work,chapter,title,from,to,opening,decided\n"

// `rows` are those of contents.csv.
pub fn edition_of(listed: Str, leaves: Str, rows: [Text]) -> Edition {
  all = collection_of(listed, leaves)
  entries = contents.parse(contents_header + rows.join("\n"), all)
  Edition(all, entries)
}

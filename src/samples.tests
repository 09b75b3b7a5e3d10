// Builds small collections for the tests of other modules.
import ./collection { Collection }
import ./contents
import ./edition { Edition }
import ./transcription
import ./volumes

// `listed` has the rows of volumes.csv, and `leaves` is one file of transcriptions.
pub fn collection_of(listed: Str, leaves: Str) -> Collection {
  shelf = volumes.parse("volume,last_leaf\n{listed}")
  Collection(shelf, transcription.parse("f", leaves, shelf))
}

pub const contents_header = "work,chapter,title,from,to,opening,decided\n"

pub const header_with_ends =
  "work,chapter,title,from,to,opening,decided,end_from,end_to,closing,end_decided\n"

// `rows` are those of contents.csv.
pub fn edition_of(
  listed: Str,
  leaves: Str,
  rows: [Text],
  header: Str = contents_header,
) -> Edition {
  all = collection_of(listed, leaves)
  entries = contents.parse(header + rows.join("\n"), all)
  Edition(all, entries)
}

import random
import ./samples { collection_of }
import ./shelves { draw_shelf, draw_words, spell }

// A match that's cut off has a question mark.
fn cited(all: Collection, matches: Matches) -> Text {
  whole = matches.whole.map(at => positions.cite(all, at))
  (whole + matches.cut_off.map(at => "{positions.cite(all, at)}?")).join(" ")
}

// Searches the first `row_count` rows, and returns the whole matches and then those cut off.
fn found(leaves: Str, text: Str, row_count: Size? = none) -> Text {
  all = collection_of("ka,2\nkha,1", leaves)
  phrase = Phrase.of_text(text) else panic("the phrase has syllables")
  cited(all, find(all, RowRange { first: 0, end: row_count else all.rows.size }, phrase))
}

test "matches whole syllables, whatever the punctuation" {
  expect found("leaf ka:1\na.1 བཀའ་ཁ་ཀ། །ཁ་ཀ་ཁྱི།", "༄༅། །ཀ་ཁ་") == "ka:1a.1/3"
  expect found("leaf ka:1\na.1 ཀི་ཁ།", "ཀ་ཁ") == ""
  expect Phrase.of_text("༄༅། །") is none
}

test "finds matches that overlap" {
  expect found("leaf ka:1\na.1 la la la so", "la la") == "ka:1a.1 ka:1a.1/2"
}

test "a match runs past its range, over a blank side and into the next volume" {
  leaves = "leaf ka:2\na.1 x rgya\na.2 gar\nb blank\nleaf kha:1\na.1 skad du"
  expect found(leaves, "rgya gar skad", row_count: 2) == "ka:2a.1/2"
}

test "a syllable may be broken by a line's end, but not by punctuation" {
  expect found("leaf ka:1\na.1 x bsgru\na.2 bs pa y", "bsgrubs pa") == "ka:1a.1/2"
  expect found("leaf ka:1\na.1 x bsgru/\na.2 bs pa y", "bsgrubs pa") == ""
  expect found("leaf ka:1\na.1 x bsgru\na.2 /bs pa y", "bsgrubs pa") == ""
}

test "a line of nothing but punctuation ends a broken syllable, but not a phrase" {
  marks = each("/", "།", " ", "@", "\u{f35}")
  expect found("leaf ka:1\na.1 bsgru\na.2 {marks}\na.3 bs pa", "bsgrubs pa") == ""
  expect found("leaf ka:1\na.1 bsgru\na.2 {marks}\na.4 bs pa", "bsgrubs pa") == ""
  expect found("leaf ka:1\na.1 bsgrubs\na.2 {marks}\na.3 pa", "bsgrubs pa") == "ka:1a.1"
}

test "an empty line or a blank side doesn't end a broken syllable" {
  between = each("a.2\na.3", "a.2 \na.3", "b blank\nleaf ka:2\na.1")
  expect found("leaf ka:1\na.1 bsgru\n{between} bs pa", "bsgrubs pa") == "ka:1a.1"
}

test "a syllable with a curly apostrophe may be broken by a line's end" {
  (first, second) = each(("rje", "’i"), ("rje’", "i"))
  expect found("leaf ka:1\na.1 rdo {first}\na.2 {second}", each("rje'i", "rje‘i")) == "ka:1a.1/2"
}

test "an emphasis mark on either side of a line's end doesn't end a broken syllable" {
  (first, second) = each(("སང\u{f35}", "ས"), ("སང", "\u{f37}ས"))
  expect found("leaf ka:1\na.1 {first}\na.2 {second}་རྒྱས", "སངས་རྒྱས") == "ka:1a.1"
}

test "a line may end just before a visarga, or just after it" {
  (first, second) = each(("ན་མ", "\u{0f7f}སརྦ"), ("ན་མཿ", "སརྦ"), ("ན་མཿས", "རྦ"))
  expect found("leaf ka:1\na.1 {first}\na.2 {second}", "ན་མཿ་སརྦ") == "ka:1a.1"
}

test "a match never bridges a gap" {
  expect found("leaf ka:1\na blank\nb.1 x rgya\nleaf kha:1\na.1 gar", "rgya gar") == "ka:1b.1/2?"
}

// Returns the last syllables of a closing's matches in one row, and then of those cut off.
fn closed(leaves: Str, text: Str, place: Str) -> Text {
  all = collection_of("ka,2\nkha,1", leaves)
  phrase = Phrase.of_text(text, :backward) else panic("the phrase has syllables")
  row = positions.parse(all, place).row
  cited(all, find(all, RowRange { first: row, end: row + 1 }, phrase))
}

test "a closing is found by its last syllable, and may begin in the volume before" {
  leaves = "leaf ka:2\na.1 mdo rdzo\nb blank\nleaf kha:1\na.1 gs so// mdo rdzogs\na.2 so//"
  expect closed(leaves, "mdo rdzogs so", "kha:1a.1") == "kha:1a.1/2"
  expect closed(leaves, "mdo rdzogs so", "kha:1a.2") == "kha:1a.2"
  expect closed(leaves, "mdo rdzogs", "kha:1a.1") == "kha:1a.1 kha:1a.1/4"
  expect closed(leaves, "mdo rdzogs", "ka:2a.1") == ""
}

test "a closing never bridges a gap" {
  leaves = "leaf ka:1\na blank\nb.1 mdo\nleaf kha:1\na.1 རྫོགས་སོ། mdo རྫོགས་སོ།"
  expect closed(leaves, "mdo རྫོགས་སོ", "kha:1a.1") == "kha:1a.1/5 kha:1a.1/2?"
}

type Word = ka | kha

test "finds what a plain search of the words finds" (
  lines: List<List<Word>>,
  one: Word,
  more: List<Word>,
) {
  wanted = [one] + more.first_items(2)
  var leaves = "leaf ka:1\n", words = List<Word>(), citations = List<Text>()
  for index, line in lines + [[]] {
    leaves += "a.{index + 1} {line.map(word => word.name).join(" ")} /\n"
    for at, word in line {
      words.push(word)
      citations.push(if at == 0 { "ka:1a.{index + 1}" } else { "ka:1a.{index + 1}/{at + 1}" })
    }
  }

  var expected = List<Text>()
  for at, citation in citations {
    if words[at..].first_items(wanted.size) == wanted { expected.push(citation) }
  }

  leaves += "b.1 end"
  expect found(leaves, wanted.map(word => word.name).join(" ")) == expected.join(" ")
}

test "finds every match that begins in a range of a drawn collection, and no other" (seed: u64) {
  var rng = random.new(seed)
  shelf = draw_shelf(edit rng)
  all = collection_of(shelf.listed, shelf.transcribe(), :with_title_pages)
  for first in 0..shelf.rows.size {
    end = first + 1 + rng.below(shelf.rows.size - first)
    words = draw_words(edit rng, 1 + first % 4)
    phrase = Phrase.of_text(spell(words)) else panic("the phrase has syllables")
    matches = find(all, RowRange { first, end }, phrase)
    starts = shelf.syllables(first, end)
    expect matches.whole.map(at => positions.cite(all, at))
      == starts.filter(at => shelf.is_match(words, at)).map(at => shelf.cite(at))
    expect matches.cut_off.map(at => positions.cite(all, at))
      == starts.filter(at => shelf.is_cut_off(words, at)).map(at => shelf.cite(at))
  }
}

test "finds every closing that ends in a range of a drawn collection, and no other" (seed: u64) {
  var rng = random.new(seed)
  shelf = draw_shelf(edit rng)
  all = collection_of(shelf.listed, shelf.transcribe(), :with_title_pages)
  for first in 0..shelf.rows.size {
    end = first + 1 + rng.below(shelf.rows.size - first)
    words = draw_words(edit rng, 1 + first % 4)
    phrase = Phrase.of_text(spell(words), :backward) else panic("the phrase has syllables")
    matches = find(all, RowRange { first, end }, phrase)
    lasts = shelf.syllables(first, end)
    expect matches.whole.map(at => positions.cite(all, at))
      == lasts.filter(at => shelf.is_closing(words, at)).map(at => shelf.cite(at))
    expect matches.cut_off.map(at => positions.cite(all, at))
      == lasts.filter(at => shelf.is_closing_cut_off(words, at)).map(at => shelf.cite(at))
  }
}

// Searches all of ka, which is followed by kha's title page, and then by the lines in `rest`.
fn found_before_title_page(text: Str, rest: Str) -> Text {
  leaves = "leaf ka:1\na blank\nb.1 x mdo\n{rest}"
  all = collection_of("ka,1,no\nkha,2,yes", leaves, :with_title_pages)
  phrase = Phrase.of_text(text) else panic("the phrase has syllables")
  cited(all, find(all, RowRange { first: 0, end: 2 }, phrase))
}

test "a phrase runs through a title page or past it, and a place that does both is one match" {
  leaf = "leaf kha:1\na.1 sde kha pa\nb.1 sde snod"
  expect found_before_title_page(each("mdo sde kha", "mdo sde snod", "mdo sde"), leaf)
    == "ka:1b.1/2"
}

test "a phrase is cut off by a gap that it meets by either reading" {
  (rest, expected) = each(
    ("leaf kha:1\na.1 sde\na.3 pa\nb.1 yin", "ka:1b.1/2"),
    ("leaf kha:1\na.2 pa\nb.1 yin", "ka:1b.1/2 ka:1b.1/2?"),
    ("leaf kha:1\nb.1 yin", "ka:1b.1/2 ka:1b.1/2?"),
    ("leaf kha:1\na.1 sde", "ka:1b.1/2?"),
    ("leaf kha:1\nleaf kha:2\na.1 yin", "ka:1b.1/2?"),  // That's a lost leaf, and no title page.
  )

  expect found_before_title_page("mdo yin", rest) == expected
}

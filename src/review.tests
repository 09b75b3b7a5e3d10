import ./samples { edition_of }

test "lists each kind of question, and the gaps" {
  leaves = """
    leaf ka:1
    a.1 a b c d e om f g h i j k l m om
    b blank
    note a gloss
    leaf ka:4
    a.1 end
    b blank
    leaf ka:4
    a.1 end
    b blank
    """
  edition = edition_of("ka,4", leaves, ["A,,First,ka:1,,om f,", "B,,,ka:4,,nowhere,"])
  expect is_needed(edition)
  expect write(edition) == """
    # Review

    ## Boundaries to decide: 2
    To decide one, put a place in the column 'decided' of its row, and run again.

    contents.csv:2: work A, which begins in ka:1
      Title: First
      Opening: om f
      The opening matches once, but may also have been in text that's missing.
        ka:1a.1/6  b c d e >>om f g h i j k l\u{20}
        ka:1a.1/15  j k l m >>om (cut off by a gap)

    contents.csv:3: work B, which begins in ka:4
      Opening: nowhere
      The opening isn't found in the range.

    ## Leaves in a guessed order: 1
    To settle the order, head the second leaf with ~2 after its number, and so on.

    ka:4 heads both f:5 and f:8, which is cited as ka:4~2
      Their lines are the same, so one may be a stray copy.

    ## Notes not attached: 1
    To attach one, begin it with the words that it's about, in \{braces}.

    [ka:1a note] gloss
      It names only a side, and quotes no words.

    ## Gaps: 1
    These aren't in the transcriptions.

    ka:2 to ka:3

    """
}

test "names the end of a range that isn't there" {
  edition = edition_of("ka,1", "leaf ka:1\na.1 om\nb blank", ["A,,,ka:1,ka:1~2,om,"])
  expect write(edition).contains("may also have been in ka:1~2, which isn't in the transcriptions.")
}

test "gives a decision that waits, and says why" {
  edition = edition_of("ka,1", "leaf ka:1\nleaf ka:1\na.1 x om", ["A,,,ka:1,,om,ka:1~2a.1/2"])
  expect write(edition).contains(
    "  Opening: om\n"
      + "  The decision ka:1~2a.1/2 waits, since the order of the leaves with that number is a guess.\n"
      + "  Mend their headings, and the decision too if its leaf gets another turn.\n\n"
  )
}

test "any one question calls for a review, but a gap doesn't" {
  (more, opening, needed) = each(
    ("", "x", false),
    ("", "y", true),
    ("note a n", "x", true),
    ("leaf ka:2\nleaf ka:2", "x", true),
  )

  edition = edition_of("ka,2", "leaf ka:1\na.1 x\n{more}", ["A,,,ka:1a,,{opening},"])
  expect is_needed(edition) == needed
}

test "says that a boundary is an end, and cites each match by its last syllable" {
  leaves = "leaf ka:2\na.1 so/ a b c d e f g rdzogs so// @h i j k l rdzogs\na.2 so\nb blank"
  rows: List<Text> = ["A,,First,ka:2,,,ka:2,ka:2,,rdzogs so,"]
  expect write(edition_of("ka,2", leaves, rows, :with_ends)).contains("""
    ## Boundaries to decide: 1
    To decide one, put a place in the column 'decided' of its row, and run again.
    For an end, put the last syllable, line, side or leaf that the work keeps in 'end_decided'.

    contents.csv:2: the end of work A, which is in ka:2
      Title: First
      Closing: rdzogs so
      The closing matches several places.
        ka:2a.1/10  b c d e f g rdzogs so// <<@h i j k\u{20}
        ka:2a.2/1  so<<
        ka:2a.1/1  so/ <<a b c d  (cut off by a gap)

    ## Leaves
    """)
}

test "gives an end's decision that waits by its last syllable" {
  rows: List<Text> = ["A,,,ka:1,,,ka:1,ka:2,,,ka:2~2a.1/1"]
  edition = edition_of("ka,2", "leaf ka:2\nleaf ka:2\na.1 x om", rows, :with_ends)
  expect write(edition).contains("  The decision ka:2~2a.1/1 waits, since")
}

test "lists each stretch outside the works that has syllables, but not as a question" {
  leaves = """
    leaf ka:1
    a.1 title/ one so// @#/ /a b
    a.2 /
    a.3 c d e f g h i two
    b.1 so three so
    b.2 //
    leaf ka:3
    a.1 prayer
    a.3 more four so
    b blank
    """
  rows: List<Text> = [
    "A,,,ka:1,,one,,ka:1a.1,,so,",
    "B,,,ka:1,,two,,ka:1b,,two so,",
    "C,,,ka:1,,three,,ka:1b,,three so,",
    "D,,,ka:3a.3,,four,,ka:3a.3,,so,",
  ]

  edition = edition_of("ka,3", leaves, rows, :with_ends)
  expect not is_needed(edition)
  expect summary(edition).ends_with("Gaps: 2\nSyllables outside the works: 12\n")
  expect write(edition).cut_text("ka:3a.2\n\n").1 == """
    ## Syllables outside the works: 12
    These are in unassigned.txt. If one is a work, give it a row in contents.csv.

    ka:1a.1: 1 syllable before the first work
      First words: title/

    ka:1a.1/4 to ka:1a.3: 9 syllables after the end of work A
      First words: @#/ /a b c d e f g h

    ka:1b.2 to ka:3a.3: 2 syllables after the end of work C
      First words: prayer

    """
}

test "a list whose columns for ends are empty gives what one without them does" {
  leaves = "leaf ka:1\na.1 title om one om\nb.1 two"
  plain = edition_of("ka,1", leaves, ["A,,,ka:1,,one,", "B,,,ka:1,,om,"])
  wide = edition_of("ka,1", leaves, ["A,,,ka:1,,one,,,,,", "B,,,ka:1,,om,,,,,"], :with_ends)
  expect (summary(wide), write(wide)) == (summary(plain), write(plain))
  expect works.write(wide) == works.write(plain)
  expect summary(wide).ends_with("Gaps: 0\n")
}

test "lists each title page that has syllables as one stretch of its own, wherever it lies" {
  leaves = """
    leaf ka:1
    a.1 ka pa
    b.1 na mo/ one so// prayer
    leaf kha:1
    a.1 kha pa
    a.2 bzhugs
    b.1 more/ two
    leaf ga:1
    a.1 ga pa three
    b.1 four
    leaf nga:1
    a.1 //
    b.1 five
    """
  rows: List<Text> = ["A,,,ka:1,,one,,ka:1,,so,", "B,,,kha:1,,two,,,,,", "C,,,ga:1,,three,,,,,"]
  edition = edition_of("ka,1,yes\nkha,1,yes\nga,1,yes\nnga,1,yes", leaves, rows, :with_both)
  expect not is_needed(edition)
  expect write(edition).cut_text("## Gaps: 0\n\n").1 == """
    ## Syllables outside the works: 12
    These are in unassigned.txt. If one is a work, give it a row in contents.csv.

    ka:1a.1: 2 syllables on the title page of volume ka
      First words: ka pa

    ka:1b.1: 2 syllables before the first work
      First words: na mo/

    ka:1b.1/5: 1 syllable after the end of work A
      First words: prayer

    kha:1a.1 to kha:1a.2: 3 syllables on the title page of volume kha
      First words: kha pa bzhugs

    kha:1b.1: 1 syllable after the end of work A
      First words: more/

    ga:1a.1: 3 syllables on the title page of volume ga
      First words: ga pa three

    """
}

test "a list in which no volume says yes gives what one without title_page does" {
  leaves = "leaf ka:1\na.1 title om one om\nb.1 two\nleaf kha:1\na.1 title\nb blank"
  rows: List<Text> = ["A,,,ka:1,,one,", "B,,,ka:1,,om,"]
  plain = edition_of("ka,1\nkha,1", leaves, rows)
  wide = edition_of("ka,1,no\nkha,1,", leaves, rows, :with_title_pages)
  expect (summary(wide), write(wide)) == (summary(plain), write(plain))
  expect works.write(wide) == works.write(plain)
}

test "a front that only may be a title page is listed with the text around it" {
  leaves = "leaf ka:1\na.1 one so/ prayer\nb blank\nleaf kha:1\na.1 x\nb.1 y\nleaf kha:1\na.1 z"
  edition = edition_of("ka,1,no\nkha,1,yes", leaves, ["A,,,ka:1a,,one,,ka:1a,,so,"], :with_both)
  expect write(edition).ends_with(
    "contents.csv.\n\nka:1a.1/3 to kha:1~2b: 4 syllables after the end of work A\n"
      + "  First words: prayer x y z\n"
  )
}

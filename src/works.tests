import ./samples { edition_of }

const leaves = """
  leaf ka:1
  a.1 title
  b.1 one om two om three
  b.2 four [five]
  leaf kha:1
  a.1 six seven
  b blank
  """

fn texts_for(rows: [Text]) -> Texts { write(edition_of("ka,2\nkha,1", leaves, rows)) }

test "a work begins midline, has chapters and a gap, and ends in another volume" {
  texts = texts_for([
    "A,,First,ka:1b,,one,",
    "B,,Second,ka:1b,,three,",
    "B,i,,ka:1b,,four,",
    "B,ii,End,kha:1,,seven,",
  ])

  expect texts.works.get("A") == "# A First\n\n[ka:1b.1] one om two om \n"
  expect texts.works.get("B") == """
    # B Second

    [ka:1b.1/5] three

    ## i
    [ka:1b.2] four [five]
    [ka:2 gap]
    [kha:1a.1] six\u{20}

    ## ii End
    [kha:1a.1/2] seven
    [kha:1b blank]

    """
  expect texts.unassigned
    == "# Text that isn't in any work\n\n? What follows comes before the first work\n[ka:1a.1] title\n"
}

test "text that two works may own is in neither, and both point to it" {
  texts = texts_for(["A,,,ka:1a,,title,", "B,,,ka:1b.1,,om,"])
  pointer = "\n? Undecided: part of this work may be in unassigned.txt, at ka:1b.1\n"
  expect texts.works.get("A") == "# A\n\n[ka:1a.1] title\n{pointer}"
  expect texts.works.get("B")?.starts_with("# B\n{pointer}\n[ka:1b.2] four") == true
  expect texts.unassigned == """
    # Text that isn't in any work

    ? Undecided: what follows belongs to work A, or to work B
    [ka:1b.1] one om two om three

    """
}

test "text that two chapters may own stays in their work" {
  texts =
    texts_for(["A,,,ka:1a,,title,", "A,1,,ka:1a,,title,", "A,2,,ka:1b.1,,om,", "B,,,ka:1b,,four,"])
  expect texts.works.get("A") == """
    # A

    ## 1
    [ka:1a.1] title

    ? Undecided: what follows belongs to work A chapter 1, or to work A chapter 2
    [ka:1b.1] one om two om three

    ## 2

    """
}

test "a lost leaf on which a work begins is a gap in the work before it too" {
  texts = texts_for(["A,,,ka:1b,,four,", "B,,,ka:2,,,ka:2a.4"])
  expect texts.works.get("A") == "# A\n\n[ka:1b.2] four [five]\n[ka:2 gap]\n"
  expect texts.works.get("B") == "# B\n\n[ka:2 gap]\n[kha:1a.1] six seven\n[kha:1b blank]\n"
}

test "a note follows its own part of a divided line" {
  noted = "leaf ka:1\na.1 one two\nb blank\nnote a \{two} x\nnote a.1 \{one} y\nnote a.1 z"
  texts = write(edition_of("ka,1", noted, ["A,,,ka:1,,one,", "B,,,ka:1,,two,"]))
  expect texts.works.get("A") == "# A\n\n[ka:1a.1] one \n[ka:1a.1 note] \{one} y\n"
  expect texts.works.get("B") == "# B\n\n[ka:1a.1/2] two\n[ka:1a note] \{two} x\n[ka:1b blank]\n"
}

test "leaves in a guessed order are wholly in doubt if an undecided range takes in any part" {
  twins = "leaf ka:1\na.1 one\nb blank\nleaf ka:2\na.1 x\nb.1 y\nleaf ka:2\na.1 z\nb.1 two"
  range = each("ka:2a", "ka:2b", "ka:2~1", "ka:2~2b.1")
  texts = write(edition_of("ka,2", twins, ["A,,,ka:1a,,one,", "B,,,{range},,two,"]))
  expect texts.unassigned.ends_with(
    "or to work B\n[ka:2a.1] x\n[ka:2b.1] y\n[ka:2~2a.1] z\n[ka:2~2b.1] two\n"
  )
}

test "they're in doubt too if the range begins at a line that only the other leaf has" {
  twins = "leaf ka:1\na.1 one\nb.1 x\nb.2 two\nleaf ka:1\na.1 zero\nb.1 y\nleaf ka:2\na.1 z"
  texts = write(edition_of("ka,2", twins, ["B,,,ka:1~2b.2,ka:2,two,"]))
  expect texts.unassigned.contains("belongs to no work, or to work B\n[ka:1a.1] one\n")
}

test "what follows an end is set aside under its work's name, with its gaps and notes" {
  noted = "leaf ka:1\na.1 mdo rdzogs so// @#/ /bkra shis\nb blank\nnote a.1 \{bkra} x\nnote a.1 y"
  rows: List<Text> = ["A,,,ka:1a,,mdo,,ka:1a,,rdzogs so,", "A,1,,ka:1a,,mdo,,,,,"]
  texts = write(edition_of("ka,2", noted, rows, :with_ends))
  expect texts.works.get("A") == "# A\n\n## 1\n[ka:1a.1] mdo rdzogs so// \n"
  expect texts.unassigned == """
    # Text that isn't in any work

    ? What follows comes after the end of work A
    [ka:1a.1/4] @#/ /bkra shis
    [ka:1a.1 note] \{bkra} x
    [ka:1b blank]
    [ka:2 gap]

    """
}

fn texts_with_ends(rows: [Text]) -> Texts {
  write(edition_of("ka,2\nkha,1", leaves, rows, :with_ends))
}

test "a gap in which a work ends is marked on both sides" {
  texts = texts_with_ends(["A,,,ka:1b,,four,,ka:2,,,ka:2", "B,,,kha:1,,six,,kha:1,,,kha:1"])
  expect texts.works.get("A") == "# A\n\n[ka:1b.2] four [five]\n[ka:2 gap]\n"
  expect texts.works.get("B") == "# B\n\n[kha:1a.1] six seven\n[kha:1b blank]\n"
  expect texts.unassigned.ends_with("? What follows comes after the end of work A\n[ka:2 gap]\n")
}

test "text that may lie after an end isn't in the work, which points to it" {
  texts = texts_with_ends(["A,,,ka:1a,,title,,ka:1b.1,,om,", "B,,,ka:1b.2,,,,,,,"])
  pointer = "\n? Undecided: part of this work may be in unassigned.txt, at ka:1b.1\n"
  expect texts.works.get("A") == "# A\n\n[ka:1a.1] title\n{pointer}"
  expect texts.unassigned == """
    # Text that isn't in any work

    ? Undecided: what follows belongs to work A, or to no work (after the end of work A)
    [ka:1b.1] one om two om three

    ? Undecided: what follows belongs to no work (after the end of work A), or to work B
    [ka:1b.2] four [five]

    """
}

const unassigned_top = "# Text that isn't in any work\n"
const title_heading = "\n? What follows is the title page of volume kha\n"

// Volume kha has a title page. `rest` follows the heading of its leaf 1.
fn texts_with_title(rest: Str, rows: [Text]) -> Texts {
  both = "leaf ka:1\na.1 one\nb.1 om two\nleaf kha:1\n{rest}"
  write(edition_of("ka,1,no\nkha,1,yes", both, rows, :with_both))
}

const only_a: List<Text> = ["A,,,ka:1a,,one,,,,,"]
const start_of_a = "# A\n\n[ka:1a.1] one\n[ka:1b.1] om two\n"

test "a work and its chapter read on past a title page, which keeps its notes and lost lines" {
  rest = "a.1 mdo sde\na.3 kha pa\nnote a.1 seal\nb.1 three\nnote b.1 gloss"
  texts = texts_with_title(rest, only_a + ["A,1,,ka:1b,,om,,,,,"])
  expect texts.works.get("A")
    == "# A\n\n[ka:1a.1] one\n\n## 1\n[ka:1b.1] om two\n[kha:1b.1] three\n[kha:1b.1 note] gloss\n"
  expect texts.unassigned
    == unassigned_top
      + title_heading
      + "[kha:1a.1] mdo sde\n[kha:1a.1 note] seal\n[kha:1a.2 gap]\n[kha:1a.3] kha pa\n"
}

test "a title page that's blank or lost is set aside too" {
  (front, mark) = each(("a blank", "blank"), ("", "gap"))
  texts = texts_with_title("{front}\nb blank", only_a)
  expect texts.works.get("A") == "{start_of_a}[kha:1b blank]\n"
  expect texts.unassigned == "{unassigned_top}{title_heading}[kha:1a {mark}]\n"
}

test "a leaf that's lost whole stays a gap in its work, with or without a heading" {
  (heading, gaps) = each(("", "[kha:1 gap]"), ("leaf kha:1", "[kha:1a gap]\n[kha:1b gap]"))
  both = "leaf ka:1\na.1 one\nb.1 om two\n{heading}\nleaf kha:1~2\na.1 x\nb blank"
  texts = write(edition_of("ka,1,\nkha,1,yes", both, only_a, :with_both))
  expect texts.works.get("A") == "{start_of_a}{gaps}\n[kha:1~2a.1] x\n[kha:1~2b blank]\n"
  expect texts.unassigned == unassigned_top
}

test "boundaries on a title page divide its line, but none of it goes to their works" {
  rows = only_a + ["B,,,kha:1a,,sde,,,,,", "C,,,kha:1a,,kha pa,,,,,"]
  texts = texts_with_title("a.1 mdo sde kha pa\nnote a \{pa} seal\nb.1 three", rows)
  expect texts.works.values() == [start_of_a, "# B\n", "# C\n\n[kha:1b.1] three\n"]
  expect texts.unassigned
    == unassigned_top
      + title_heading
      + "[kha:1a.1] mdo \n[kha:1a.1/2] sde \n[kha:1a.1/3] kha pa\n[kha:1a note] \{pa} seal\n"
}

test "a lost title page is marked once, though a work begins in it" {
  texts = texts_with_title("b.1 three", only_a + ["B,,,kha:1a,,,kha:1a,,,,"])
  expect texts.works.values() == [start_of_a, "# B\n\n[kha:1b.1] three\n"]
  expect texts.unassigned == "{unassigned_top}{title_heading}[kha:1a gap]\n"
}

test "text in doubt is headed again after a title page, and no work points to the page" {
  texts = texts_with_title("a.1 om\nb.1 three", only_a + ["B,,,ka:1b,kha:1,om,,,,,"])
  doubt = "\n? Undecided: what follows belongs to work A, or to work B\n"
  expect texts.unassigned
    == "{unassigned_top}{doubt}[ka:1b.1] om two\n"
      + "{title_heading}[kha:1a.1] om\n{doubt}[kha:1b.1] three\n"
  pointer = "\n? Undecided: part of this work may be in unassigned.txt, at"
  expect texts.works.get("B") == "# B\n{pointer} ka:1b.1\n{pointer} kha:1b.1\n"
}

test "a range that has only a title page leaves no doubt in a work" {
  (row, heading) = each(("A,1", "\n## 1\n"), ("B,", "# B\n\n"))
  texts = texts_with_title("a.1 om om\nb.1 three", only_a + ["{row},,kha:1a,,om,,,,,"])
  expect texts.works.values().join("") == "{start_of_a}{heading}[kha:1b.1] three\n"
  expect texts.unassigned == "{unassigned_top}{title_heading}[kha:1a.1] om om\n"
}

test "if two leaves are headed as the first, neither front is in the work, which points to both" {
  rest = "a.1 text\nb.1 three\nleaf kha:1\na.1 title\nb blank\nleaf kha:1~2\na.1 four\nb blank"
  texts = texts_with_title(rest, only_a)
  expect texts.works.get("A") == start_of_a + """

    ? Undecided: part of this work may be in unassigned.txt, at kha:1a.1

    [kha:1b.1] three
    [kha:1~2a.1] four
    [kha:1~2b blank]

    ? Undecided: part of this work may be in unassigned.txt, at kha:1~3a.1

    [kha:1~3b blank]

    """
  expect texts.unassigned == unassigned_top + """

    ? Undecided: what follows is the title page of volume kha if kha:1 is its first leaf, and otherwise belongs to work A
    [kha:1a.1] text

    ? Undecided: what follows is the title page of volume kha if kha:1~3 is its first leaf, and otherwise belongs to work A
    [kha:1~3a.1] title

    """
}

test "a guess among the later leaves with the number 1 leaves the title page sure" {
  texts = texts_with_title("a.1 title\nleaf kha:1~2\na.1 x\nleaf kha:1~2\na.1 y", only_a)
  expect texts.unassigned == "{unassigned_top}{title_heading}[kha:1a.1] title\n"
}

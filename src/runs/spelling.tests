// Runs the command on words that are punctuated and typed in different ways.
import server/scenarios { CommandResult, read_file }
import /src/main { Summary, remodel_leaf }

// Expects an opening to be left to a librarian, since each of two lines begins with it.
fn expect_both_listed(first: Str, second: Str, opening: Str) {
  remodel_leaf(["a.1 {first}", "a.2 {second}"], ["A,,,ka:1a,,{opening},"], outcome => {
    expect outcome == Summary { works: 1, to_decide: 1 }.outcome()
    listed = "several places.\n    ka:1a.1  >>{first}\n    ka:1a.2  >>{second}\n\n"
    expect read_file("out/review.txt")?.contains(listed) == true
  })
}

test "an opening is found with or without a tsheg after its visarga" with scenarios {
  expect_both_listed("ན་མཿསརྦ་ཛྙཱ་ཡ།", "ན་མཿ་སརྦ་ཛྙཱ་ཡ།", opening: each("ན་མཿ་སརྦ", "ན་མཿསརྦ"))
}

test "the syllable after a visarga is counted, and a note can quote it" with scenarios {
  lines: List<Text> = ["a.1 ཨོཾ་ཨཱཿཧཱུྃ། །སངས་རྒྱས།", `note a.1 {ཧཱུྃ} ལན་གསུམ།`]
  remodel_leaf(lines, ["A,,,ka:1a,,ཨོཾ,", "B,,,ka:1a,,,ka:1a.1/4"], outcome => {
    expect outcome == Summary { works: 2 }.outcome()
    expect read_file("out/works/A.txt")
      == "# A\n\n[ka:1a.1] ཨོཾ་ཨཱཿཧཱུྃ། །\n[ka:1a.1 note] \{ཧཱུྃ} ལན་གསུམ།\n"
    expect read_file("out/works/B.txt") == "# B\n\n[ka:1a.1/4] སངས་རྒྱས།\n[ka:1b blank]\n"
  })
}

test "a syllable with a visarga doesn't match one without" with scenarios {
  lines: List<Text> = ["a.1 ཨོཾ་ཨཱཿཧཱུྃ།", "a.2 ཨོཾ་ཨཱ་ལི།"]
  remodel_leaf(lines, ["A,,,ka:1a,,ཨོཾ་ཨཱཿ,", "B,,,ka:1a,,ཨོཾ་ཨཱ,"], outcome => {
    expect outcome == Summary { works: 2 }.outcome()
    expect read_file("out/works/A.txt") == "# A\n\n[ka:1a.1] ཨོཾ་ཨཱཿཧཱུྃ།\n"
    expect read_file("out/works/B.txt") == "# B\n\n[ka:1a.2] ཨོཾ་ཨཱ་ལི།\n[ka:1b blank]\n"
  })
}

test "an opening is found before a Wylie terma shad" with scenarios {
  expect_both_listed("e ma ho: chos sku kun bzang:", "e ma ho/ longs sku/", opening: "e ma ho")
}

test "Wylie's head marks and opening brackets go with the new work" with scenarios {
  lines: List<Text> = ["a.1 $na mo= rdzogs so: (bla ma) <yi dam> %g.yag ru"]
  rows: List<Text> = ["A,,,ka:1a,,na mo rdzogs,", "B,,,ka:1a,,bla ma yi dam,", "C,,,ka:1a,,g.yag,"]
  remodel_leaf(lines, rows, outcome => {
    expect outcome == Summary { works: 3 }.outcome()
    expect read_file("out/works/A.txt") == "# A\n\n[ka:1a.1] $na mo= rdzogs so: \n"
    expect read_file("out/works/B.txt") == "# B\n\n[ka:1a.1/5] (bla ma) <yi dam> \n"
    expect read_file("out/works/C.txt") == "# C\n\n[ka:1a.1/9] %g.yag ru\n[ka:1b blank]\n"
  })
}

test "Wylie's # goes with the new work, even without an @" with scenarios {
  lines: List<Text> = ["a.1 rdzogs so// #/ /rgya gar skad du/"]
  remodel_leaf(lines, ["A,,,ka:1a,,rdzogs so,", "B,,,ka:1a,,rgya gar,"], outcome => {
    expect outcome == Summary { works: 2 }.outcome()
    expect read_file("out/works/A.txt") == "# A\n\n[ka:1a.1] rdzogs so// \n"
    expect read_file("out/works/B.txt")
      == "# B\n\n[ka:1a.1/3] #/ /rgya gar skad du/\n[ka:1b blank]\n"
  })
}

test "an opening of nothing but Wylie punctuation is refused" with scenarios {
  opening = each("(:)", "$%<=>")
  remodel_leaf(["a.1 e ma ho:"], ["A,,,ka:1a,,{opening},"], outcome => {
    expect outcome == CommandResult {
      exit_code: 2,
      stderr: "folios: contents.csv:2: the opening has nothing but punctuation\n",
    }
  })
}

test "a syllable that a line of punctuation divides isn't a second match" with scenarios {
  last = "bsgrubs pa rdzogs so// #/ /rgya gar skad du/"
  lines: List<Text> = ["a.1 bsgru", "a.2 /", "a.3 bs pa/", "a.4 {last}"]
  remodel_leaf(lines, ["A,,,ka:1a,,bsgrubs pa,", "B,,,ka:1a,,rgya gar,"], outcome => {
    expect outcome == Summary { works: 2 }.outcome()
    expect read_file("out/works/A.txt") == "# A\n\n[ka:1a.4] bsgrubs pa rdzogs so// \n"
  })
}

test "an opening is found with curly apostrophes or straight ones" with scenarios {
  opening = each("'di skad rdo rje'i", "’di skad rdo rje‘i")
  expect_both_listed("‘di skad rdo rje’i tshig/", "'di skad rdo rje'i glu/", opening)
}

test "apostrophes are written as they were typed" with scenarios {
  lines: List<Text> = ["a.1 'o/ ‘di rje’i tshig/", `note a.1 {rje‘i} mchan`]
  remodel_leaf(lines, ["A,,,ka:1a,,’o,", "B,,,ka:1a,,'di,"], outcome => {
    expect outcome == Summary { works: 2 }.outcome()
    expect read_file("out/works/A.txt") == "# A\n\n[ka:1a.1] 'o/ \n"
    expect read_file("out/works/B.txt")
      == "# B\n\n[ka:1a.1/2] ‘di rje’i tshig/\n[ka:1a.1 note] \{rje‘i} mchan\n[ka:1b blank]\n"
  })
}

test "an opening is found where its stack is typed as one character" with scenarios {
  (single, parts) = each(
    ("\u{f00}", "ཨ\u{f7c}\u{f7e}"),
    ("ཀ\u{f77}", "ཀ\u{fb2}\u{f71}\u{f80}"),
    ("ཀ\u{f79}", "ཀ\u{fb3}\u{f71}\u{f80}"),
  )

  expect_both_listed("{single}་སྭ་སྟི།", "{parts}་སྭ་སྟི།", opening: "{each(single, parts)}་སྭ་སྟི")
}

test "an opening is found with emphasis marks, an early anusvara or ʼ" with scenarios {
  (typed, plain, rest) = each(
    ("སངས\u{f35}་རྒྱས\u{f37}་ལ", "སངས་རྒྱས་ལ", "་ཕྱག་འཚལ་ལོ།"),
    ("ཨ\u{f7e}\u{f7c}་སྭ་སྟི", "ཨ\u{f7c}\u{f7e}་སྭ་སྟི", "།"),
    ("\u{2bc}di skad", "'di skad", " bdag gis/"),
  )

  expect_both_listed(typed + rest, plain + rest, opening: each(typed, plain))
}

test "those ways of typing are overlooked in notes too, and are written as typed" with scenarios {
  first = "སངས\u{f35}་རྒྱས་\u{f35} །ཆོས། ཨོ་སྭ་སྟི།"
  second = "ཨ\u{f7e}\u{f7c}་སྭ་སྟི། ཧ\u{f71}\u{f7e}\u{f74}།"
  (on_first, on_second) = ("\{སངས་རྒྱས\u{f37}} སྟོན་པ།", "\{ཧ\u{f71}\u{f74}\u{f7e}} ས་བོན།")
  lines = ["a.1 {first}", "a.2 {second}", "note a.1 {on_first}", "note a.2 {on_second}"]
  remodel_leaf(lines, ["A,,,ka:1a,,སངས་རྒྱས་ཆོས,", "B,,,ka:1a,,ཨོཾ་སྭ་སྟི,"], outcome => {
    expect outcome == Summary { works: 2 }.outcome()
    expect read_file("out/works/A.txt") == "# A\n\n[ka:1a.1] {first}\n[ka:1a.1 note] {on_first}\n"
    expect read_file("out/works/B.txt")
      == "# B\n\n[ka:1a.2] {second}\n[ka:1a.2 note] {on_second}\n[ka:1b blank]\n"
  })
}

// Runs the command on works that have ends.
import server/scenarios { CommandResult, read_file, run_command, write_file }
import /src/main { Summary, remodel_leaves }

test "a printer's prayer and the next volume's title page are in no work" with scenarios {
  leaves = """
    leaf ka:1
    a.1 ༄༅། །མདོ་སྡེ་ཀ་པ་བཞུགས་སོ། །
    b.1 ༄༅། །རྒྱ་གར་སྐད་དུ། ཕུང་པོ་གསུམ་པ།
    leaf ka:2
    a.1 ཕུང་པོ་གསུམ་པ་རྫོགས་སོ།། །།༄༅། །རྒྱ་གར་སྐད་དུ། ཤེས་རབ་སྙིང་པོ།
    b.1 སྙིང་པོ་རྫོགས་སོ།། ༈ ཡེ་དྷརྨཱ་ཧེ་ཏུ།
    leaf kha:1
    a.1 ༄༅། །མདོ་སྡེ་ཁ་པ་བཞུགས་སོ། །
    b.1 ༄༅། །རྒྱ་གར་སྐད་དུ། རྡོ་རྗེ་གཅོད་པ།
    """
  rows: List<Text> = [
    "A,,,ka:1,,རྒྱ་གར་སྐད་དུ,,ka:2a,,གསུམ་པ་རྫོགས་སོ,", "B,,,ka:2,,རྒྱ་གར་སྐད་དུ,,ka:2,,སྙིང་པོ་རྫོགས་སོ,",
    "C,,,kha:1,,རྒྱ་གར་སྐད་དུ,,,,,",
  ]

  remodel_leaves("ka,2\nkha,1", leaves, rows, :with_ends, outcome => {
    expect outcome == Summary { works: 3, outside: 16 }.outcome()
    expect read_file("out/works/B.txt")?.ends_with("\n[ka:2b.1] སྙིང་པོ་རྫོགས་སོ།། \n") == true
    expect read_file("out/unassigned.txt")
        ?.ends_with("work B\n[ka:2b.1/5] ༈ ཡེ་དྷརྨཱ་ཧེ་ཏུ།\n[kha:1a.1] ༄༅། །མདོ་སྡེ་ཁ་པ་བཞུགས་སོ། །\n")
      == true
  })
}

test "a place from the review settles an end, and absent columns count as empty" with scenarios {
  leaves = "leaf ka:1\na.1 rgya gar skad du/\nb.1 le'u dang po rdzogs so// gnyis pa rdzogs\n"
    + "b.2 so// par byang/\nleaf ka:2\na.1 smon tshig/\na.2 bod skad du/\nb blank\n"
  rows: List<Text> = ["A,,,ka:1a,,rgya gar,,ka:1b,,rdzogs so,ka:1b.2/1", "B,,,ka:2,,bod skad,,,,,"]
  remodel_leaves("ka,2", leaves, rows, :with_ends, outcome => {
    expect outcome == Summary { works: 2, outside: 4 }.outcome()
    expect read_file("out/works/A.txt")?.ends_with("\n[ka:1b.2] so// \n") == true

    write_file(
      "in/contents.csv",
      "work,chapter,title,from,to,opening,decided,end_from,closing\n"
        + "A,,,ka:1a,,rgya gar,,ka:1b,rdzogs so\nB,,,ka:2,,bod skad,,,\n",
    )
    expect run_command("in undecided") == Summary { works: 2, to_decide: 1, outside: 2 }.outcome()
    expect read_file("undecided/review.txt")?.contains("    ka:1b.2/1  so// <<par byang/\n") == true
  })
}

test "an end closes the last chapter, and divides its line for a note" with scenarios {
  leaves = "leaf ka:1\na.1 rgya gar skad du/ le'u dang po/\na.2 mdo rdzo\nb blank\n"
    + "leaf kha:1\na.1 gs so// @#/ /bkra shis/ mdo rdzogs\na.2 so//\nb blank\n"
    + "note a.1 zhus dag\nnote a.1 \{bkra shis} mang+ga laM\n"
  rows: List<Text> = [
    "A,,,ka:1a,,rgya gar,,kha:1a.1,,mdo rdzogs so,",
    "A,1,,ka:1a,,le'u dang po,,,,,",
  ]
  remodel_leaves("ka,1\nkha,1", leaves, rows, :with_ends, outcome => {
    expect outcome == Summary { works: 1, notes: 1, outside: 5 }.outcome()
    expect read_file("out/works/A.txt")?.ends_with("\n[kha:1a.1] gs so// \n") == true
  })
}

test "a gap before a closing leaves it undecided, and a decision may name a gap" with scenarios {
  leaves = "leaf ka:1\na.1 rgya gar skad du/\nb blank\n"
    + "leaf ka:3\na.1 rdzogs so// mdo rdzogs so//\na.2 par byang/\nb.1 bod skad du/\n"
    + "leaf ka:5\na.1 smon lam tshig/\nb blank\n"
  rows: List<Text> = [
    "A,,,ka:1,,rgya gar,,ka:3a.1,,mdo rdzogs so,",
    "B,,,ka:3b,,bod skad,,ka:3b,ka:5,gzungs rdzogs so,ka:4",
  ]

  remodel_leaves("ka,5", leaves, rows, :with_ends, outcome => {
    expect outcome == Summary { works: 2, to_decide: 1, gaps: 2, outside: 5 }.outcome()
  })
}

test "an end's decision waits just if the leaf that it names is in a guessed order" with scenarios {
  leaves = "leaf ka:1\na.1 rgya gar skad du/\nb.1 mdo rdzogs so//\n"
    + "leaf ka:2\na.1 bod skad du/\nb.1 gzungs rdzogs so//\nleaf ka:2\na.1 bar ma/\nb blank\n"
    + "leaf ka:3\na.1 par byang/\nb blank\n"
  rows: List<Text> = [
    "A,,,ka:1a,,rgya gar,,ka:1b,,,ka:1b.1/3",
    "B,,,ka:2,,bod skad,,ka:2,ka:3,,ka:2b",
  ]
  remodel_leaves("ka,3", leaves, rows, :with_ends, outcome => {
    expect outcome == Summary { works: 2, to_decide: 2, guessed: 1, outside: 2 }.outcome()
    expect read_file("out/works/A.txt")?.ends_with("\n[ka:1b.1] mdo rdzogs so//\n") == true
  })
}

test "a closing after the next work's opening leaves both undecided" with scenarios {
  leaves = "leaf ka:1\na.1 rgya gar skad du/\nb.1 mdo yin/ bod skad du/ gzungs rdzogs so//\n"
    + "leaf ka:2\na.1 par byang/\nb blank\n"
  rows: List<Text> = ["A,,,ka:1a,,rgya gar,,ka:1b,,rdzogs so,", "B,,,ka:1b,,bod skad,,,,,"]
  remodel_leaves("ka,2", leaves, rows, :with_ends, outcome => {
    expect outcome == Summary { works: 2, to_decide: 2, outside: 0 }.outcome()
  })
}

test "an end in a chapter's row is a mistake" with scenarios {
  leaves = "leaf ka:1\na.1 rgya gar skad du/ le'u dang po/\nb.1 rdzogs so//\n"
  rows: List<Text> = ["A,,,ka:1a,,rgya gar,,,,,", "A,1,,ka:1a,,le'u dang po,,ka:1b,,rdzogs so,"]
  remodel_leaves("ka,1", leaves, rows, :with_ends, outcome => {
    expect outcome == CommandResult {
      exit_code: 2,
      stderr: "folios: contents.csv:3: 'end_from' is only for a work's own row, and not a chapter's\n",
    }
  })
}

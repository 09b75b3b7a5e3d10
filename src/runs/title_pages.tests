// Runs the command on volumes that have title pages.
import server/scenarios { CommandResult, read_file, run_command, write_file }
import /src/main { Summary, remodel_leaves, with_collection }

test "a work runs on into the next volume without its title page" with scenarios {
  leaves = """
    leaf ka:1
    a.1 ༄༅། །མདོ་སྡེ་ཀ་པ་བཞུགས་སོ། །
    b.1 ༄༅། །རྒྱ་གར་སྐད་དུ། རྡོ་རྗེ་གཅོད་པ།
    leaf ka:2
    a.1 བམ་པོ་དང་པོ། སེམས་ཅན་ཐམས་ཅད་
    b.1 ཡོངས་སུ་མྱ་ངན་ལས་
    leaf kha:1
    a.1 ༄༅། །མདོ་སྡེ་ཁ་པ་བཞུགས་སོ། །
    note a.1 དཔེ་མཛོད་ཀྱི་ཐམ་ག
    b.1 བཟླའོ། །
    """
  rows: List<Text> = ["A,,,ka:1b,,རྒྱ་གར་སྐད་དུ,", "A,1,,ka:2,,བམ་པོ་དང་པོ,"]
  remodel_leaves("ka,2,yes\nkha,1,yes", leaves, rows, :with_title_pages, outcome => {
    expect outcome == Summary { works: 1, outside: 12 }.outcome()
    expect read_file("out/works/A.txt")?.ends_with("མྱ་ངན་ལས་\n[kha:1b.1] བཟླའོ། །\n") == true
    expect read_file("out/unassigned.txt") == """
      # Text that isn't in any work

      ? What follows is the title page of volume ka
      [ka:1a.1] ༄༅། །མདོ་སྡེ་ཀ་པ་བཞུགས་སོ། །

      ? What follows is the title page of volume kha
      [kha:1a.1] ༄༅། །མདོ་སྡེ་ཁ་པ་བཞུགས་སོ། །
      [kha:1a.1 note] དཔེ་མཛོད་ཀྱི་ཐམ་ག

      """
  })
}

test "only a volume that says yes has a title page" with scenarios {
  leaves = "leaf ka:1\na.1 mdo sde ka pa/\nb.1 rgya gar skad du/ sems can thams cad\n"
    + "leaf kha:1\na.1 mdo sde kha pa\na.2 bzhugs so//\nb.1 bod skad du/\n"
    + "leaf ga:1\na.1 de nas yang/\nb blank\n"
  rows: List<Text> = ["A,,,ka:1a,,mdo sde,", "B,,,kha:1b,,bod skad du,"]
  remodel_leaves("ka,1,No\nkha,1,YES\nga,1,", leaves, rows, :with_title_pages, outcome => {
    expect outcome == Summary { works: 2, outside: 6 }.outcome()
  })
}

test "other columns are ignored, and without a yes nothing is counted" with scenarios {
  with_collection(() => {
    write_file("in/volumes.csv", "volume,last_leaf,title_page,shelf\nka,2,{each("no", "")},12\n")
    expect run_command("in out") == Summary { works: 2 }.outcome()
  })
}

test "a title_page that's neither yes nor no is a mistake" with scenarios {
  with_collection(() => {
    write_file("in/volumes.csv", "volume,last_leaf,title_page\nka,2,1a\n")
    expect run_command("in out") == CommandResult {
      exit_code: 2,
      stderr: "folios: volumes.csv:2: 'title_page' has to be yes, no or empty, and not '1a'\n",
    }
  })
}

test "a title page counts once before the first work or after an end" with scenarios {
  leaves = "leaf ka:1\na.1 mdo sde ka pa/\nb.1 rgya gar skad du/ mdo rdzogs so// bkra shis/\n"
    + "leaf kha:1\na.1 mdo sde kha pa/\nb.1 na mo/ bod skad du/\n"
  rows: List<Text> = [
    "A,,,ka:1b,,rgya gar skad du,,ka:1b,,rdzogs so,",
    "B,,,kha:1b,,bod skad du,,,,,",
  ]
  remodel_leaves("ka,1,yes\nkha,1,yes", leaves, rows, :with_both, outcome => {
    expect outcome == Summary { works: 2, outside: 12 }.outcome()
  })
}

test "title pages that are blank or lost have no syllables, and their gaps are listed"
    with scenarios {
  leaves = "leaf ka:1\na.1 mdo sde ka pa/\nb.1 rgya gar skad du/ sems can thams cad\n"
    + "leaf kha:1\na blank\nb.1 yongs su\nleaf ga:1\nb.1 mya ngan las\n"
    + "leaf nga:2\na.1 rdzogs so//\nb blank\n"
  listed = "ka,1,\nkha,1,yes\nga,1,yes\nnga,2,yes"
  remodel_leaves(listed, leaves, ["A,,,ka:1a,,mdo sde,"], :with_title_pages, outcome => {
    expect outcome == Summary { works: 1, gaps: 2, outside: 0 }.outcome()
  })
}

test "only the first of the leaves with the number 1 has the title page" with scenarios {
  leaves = "leaf ka:1\na.1 mdo sde ka pa/\nb.1 rgya gar skad du/ sems can thams cad\n"
    + "leaf kha:1~2\na.1 yongs su mya ngan las bzla'o//\nb.1 rdzogs so//\n"
    + "leaf kha:1\na.1 mdo sde kha pa/\nb blank\n"
  rows: List<Text> = ["A,,,ka:1a,,mdo sde,"]
  remodel_leaves("ka,1,no\nkha,1,yes", leaves, rows, :with_title_pages, outcome => {
    expect outcome == Summary { works: 1, outside: 4 }.outcome()
    expect read_file("out/works/A.txt")?.contains("cad\n[kha:1b blank]\n[kha:1~2a.1] yongs") == true
  })
}

test "a title page in a guessed order is in doubt until the headings are mended" with scenarios {
  start = "leaf ka:1\na.1 mdo/\nb.1 sems can\n"
  rest = "a.1 thams cad/\nb blank\nleaf kha:1\na.1 mdo sde kha pa/\nb blank\n"
  rows: List<Text> = ["A,,,ka:1a,,mdo,"]
  leaves = "{start}leaf kha:1\n{rest}"
  remodel_leaves("ka,1,\nkha,1,yes", leaves, rows, :with_title_pages, outcome => {
    expect outcome == Summary { works: 1, guessed: 1, outside: 0 }.outcome()
    expect read_file("out/works/A.txt")?.contains("kha pa") == false

    write_file("in/leaves/a.txt", "{start}leaf kha:1~2\n{rest}")
    expect run_command("in mended") == Summary { works: 1, outside: 4 }.outcome()
    expect read_file("mended/works/A.txt")
      == "# A\n\n[ka:1a.1] mdo/\n[ka:1b.1] sems can\n[kha:1b blank]\n[kha:1~2a.1] thams cad/\n"
        + "[kha:1~2b blank]\n"
  })
}

test "if two leaves are headed as the first, neither front is in the work" with scenarios {
  leaves = "leaf ka:1\na.1 rgya gar skad du/\nb.1 sems can\n"
    + "leaf kha:1\na.1 thams cad/\nb blank\nleaf kha:1\na.1 mdo sde kha pa/\nb blank\n"
  rows: List<Text> = ["A,,,ka:1a,,rgya gar,"]
  remodel_leaves("ka,1,\nkha,1,yes", leaves, rows, :with_title_pages, outcome => {
    expect outcome == Summary { works: 1, guessed: 1, outside: 0 }.outcome()
    for front in ["[kha:1a.1] thams cad/", "[kha:1~2a.1] mdo sde kha pa/"] {
      expect read_file("out/works/A.txt")?.contains(front) == false
      expect read_file("out/unassigned.txt")?.contains(front) == true
    }
  })
}

test "a title page is searched, and counts within an undecided range" with scenarios {
  leaves = "leaf ka:1\na.1 mdo sde ka pa/\nb.1 rgya gar skad du/ sems can thams cad\n"
    + "leaf kha:1\na.1 sher phyin kha pa bzhugs/\nb.1 sgrol lo// sher phyin snying po/\n"
  rows: List<Text> = ["A,,,ka:1a,,mdo sde ka pa,", "B,,,ka:1b,kha:1,sher phyin,"]
  remodel_leaves("ka,1,\nkha,1,yes", leaves, rows, :with_title_pages, outcome => {
    expect outcome == Summary { works: 2, to_decide: 1, outside: 5 }.outcome()
    expect read_file("out/review.txt")?.contains("    kha:1a.1  >>sher phyin kha pa") == true
  })
}

test "a closing that stands twice is left to a librarian, though a title page interrupts one"
    with scenarios {
  leaves = "leaf ka:1\na.1 rgya gar skad du/\nb.1 le'u rdzogs so// de nas mdo rdzogs\n"
    + "leaf kha:1\na.1 mdo sde kha pa/\nb.1 so// bkra shis/\n"
  rows: List<Text> = ["A,,,ka:1a,,rgya gar,,ka:1b,kha:1b,rdzogs so,"]
  remodel_leaves("ka,1,\nkha,1,yes", leaves, rows, :with_both, outcome => {
    expect outcome == Summary { works: 1, to_decide: 1, outside: 4 }.outcome()
    expect read_file("out/review.txt")?.contains("    kha:1b.1/1  so// <<bkra shis/\n") == true
  })
}

test "a closing and an opening are read past title pages, even one that has lost a line"
    with scenarios {
  leaves = """
    leaf ka:1
    a.1 རྒྱ་གར་སྐད་དུ།
    b.1 དེ་ནས་མདོ་རྫོགས་
    leaf kha:1
    a.1 མདོ་སྡེ་ཁ་པ།
    b.1 སོ། །བཀྲ་ཤིས། ༄༅། །བོད་
    leaf ga:1
    a.1 མདོ་སྡེ་
    a.3 ག་པ།
    b.1 སྐད་དུ། ཆོས།
    """
  rows: List<Text> = ["A,,,ka:1a,,རྒྱ་གར་སྐད་དུ,,kha:1b,,མདོ་རྫོགས་སོ,", "B,,,kha:1b,,བོད་སྐད་དུ,,,,,"]
  remodel_leaves("ka,1,\nkha,1,yes\nga,1,yes", leaves, rows, :with_both, outcome => {
    expect outcome == Summary { works: 2, gaps: 1, outside: 10 }.outcome()
    expect read_file("out/works/A.txt")?.ends_with("\n[kha:1b.1] སོ། །\n") == true
    expect read_file("out/works/B.txt") == "# B\n\n[kha:1b.1/4] ༄༅། །བོད་\n[ga:1b.1] སྐད་དུ། ཆོས།\n"
  })
}

test "a note's words are read past a title page" with scenarios {
  leaves = "leaf ka:1\na.1 rgya gar skad du/\nb.1 sems can thams cad/ de nas sems\n"
    + "note b.1 \{sems can} mchan dang po\nnote b \{sems can} mchan gnyis pa\n"
    + "note b.1 \{nas sems can} mchan gsum pa\nleaf kha:1\na.1 mdo sde kha pa/\nb.1 can rnams/\n"
  rows: List<Text> = ["A,,,ka:1a,,rgya gar,"]
  remodel_leaves("ka,1,\nkha,1,yes", leaves, rows, :with_title_pages, outcome => {
    expect outcome == Summary { works: 1, notes: 2, outside: 4 }.outcome()
    expect read_file("out/works/A.txt")?.ends_with(
      "nas sems\n[ka:1b.1 note] \{nas sems can} mchan gsum pa\n[kha:1b.1] can rnams/\n"
    ) == true
  })
}

test "a place that matches past a title page, and meets a gap on it, is listed once"
    with scenarios {
  leaves = "leaf ka:1\na.1 rgya gar skad du/\nb.1 mdo rdzogs so// bod\n"
    + "leaf kha:1\na.2 kha pa/\nb.1 skad du/\n"
  rows: List<Text> = ["A,,,ka:1a,,rgya gar,", "B,,,ka:1b,,bod skad du,"]
  remodel_leaves("ka,1,\nkha,1,yes", leaves, rows, :with_title_pages, outcome => {
    expect outcome == Summary { works: 2, to_decide: 1, gaps: 1, outside: 2 }.outcome()
    listed = "in text that's missing.\n    ka:1b.1/4  mdo rdzogs so// >>bod\n\n"
    expect read_file("out/review.txt")?.contains(listed) == true
  })
}

test "a title page that boundaries divide is headed, marked and listed once" with scenarios {
  leaves = "leaf ka:1\na.1 rgya gar skad du/\nb.1 rdzogs so//\nleaf kha:1\na.1 mdo sde kha pa/\n"
    + "a.3 bzhugs so//\nnote a.1 \{kha pa} tham ka\nb.1 bod skad du/\n"
  rows: List<Text> = ["A,,,ka:1a,,rgya gar,", "B,,,kha:1a.1,,kha pa,", "C,,,kha:1a,,,kha:1a.2"]
  remodel_leaves("ka,1,\nkha,1,yes", leaves, rows, :with_title_pages, outcome => {
    expect outcome == Summary { works: 3, gaps: 1, outside: 6 }.outcome()
    expect read_file("out/unassigned.txt") == """
      # Text that isn't in any work

      ? What follows is the title page of volume kha
      [kha:1a.1] mdo sde\u{20}
      [kha:1a.1/3] kha pa/
      [kha:1a.1 note] \{kha pa} tham ka
      [kha:1a.2 gap]
      [kha:1a.3] bzhugs so//

      """

    expect read_file("out/review.txt")?.ends_with(
      "contents.csv.\n\nkha:1a.1 to kha:1a.3: 6 syllables on the title page of volume kha\n"
        + "  First words: mdo sde kha pa/\n"
    ) == true
  })
}

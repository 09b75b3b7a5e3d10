// These tests run the real main on a simulated machine.
import server/scenarios { CommandResult, read_file, remove_file, run_command, write_file }
import ./samples { Columns, contents_header, header_with_ends }

// Starts a machine whose disk has these files, each with its path.
pub fn with_files(files: [(Str, [u8])], scene: fn()) {
  scenarios.run(main, autostart: false, files: files, scene)
}

// Two works on two leaves, in which nothing is left to decide.
pub fn with_collection(scene: fn()) {
  with_files(
    [
      ("in/volumes.csv", "volume,last_leaf\nka,2\n"),
      ("in/contents.csv", "{contents_header}A,,,ka:1a,,ཀ,\nB,,,ka:1,,ག,\n"),
      ("in/leaves/a.txt", "leaf ka:2\na.1 ང་ག\nb blank\n"),
      ("in/leaves/box/b.TXT", "leaf ka:1\na.1 ཀ་ཁ། ༄༅། །ག\nb blank\n"),
      ("in/leaves/box/.DS_Store", "junk"),
    ],
    scene,
  )
}

// Runs the command on one file of leaves, and then lets `check` read the library, or go on.
// `listed` has the rows of volumes.csv, and `rows` are those of contents.csv.
pub fn remodel_leaves(
  listed: Str,
  leaves: Str,
  rows: [Text],
  columns: Columns,
  check: fn(CommandResult),
) {
  with_files(
    [
      ("in/volumes.csv", columns.volumes + listed),
      ("in/contents.csv", columns.contents + rows.join("\n")),
      ("in/leaves/a.txt", leaves),
    ],
    () => check(run_command("in out")),
  )
}

// The collection is a single leaf, whose back is blank.
pub fn remodel_leaf(lines: [Text], rows: [Text], check: fn(CommandResult)) {
  remodel_leaves("ka,1", "leaf ka:1\nb blank\n{lines.join("\n")}\n", rows, :plain, check)
}

// What a run prints once it has written the library. `outside` is none if it has no such line.
pub data Summary {
  works: Int,
  to_decide: Int = 0,
  guessed: Int = 0,
  notes: Int = 0,
  gaps: Int = 0,
  outside: Int? = none,
}

pub fn Summary.outcome(self) -> CommandResult {
  var printed = "Wrote {@works.with_noun("work", "works")}.\nBoundaries to decide: {@to_decide}\n"
    + "Leaves in a guessed order: {@guessed}\nNotes not attached: {@notes}\nGaps: {@gaps}\n"
  if @outside is some(count) { printed += "Syllables outside the works: {count}\n" }
  if @to_decide + @guessed + @notes == 0 { return CommandResult { stdout: printed } }
  CommandResult {
    exit_code: 1,
    stdout: "{printed}A librarian should read review.txt in the library.\n",
  }
}

test "remodels a folder of leaves" with scenarios {
  with_collection(() => {
    expect run_command("in out") == Summary { works: 2 }.outcome()

    expect read_file("out/works/A.txt") == "# A\n\n[ka:1a.1] ཀ་ཁ། \n"
    expect read_file("out/works/B.txt")
      == "# B\n\n[ka:1a.1/3] ༄༅། །ག\n[ka:1b blank]\n[ka:2a.1] ང་ག\n[ka:2b blank]\n"
  })
}

test "a place from the review settles a boundary" with scenarios {
  with_collection(() => {
    listed = "{contents_header}A,,,ka:1a,,ཀ,\nB,,,ka:1,ka:2,ག,"
    write_file("in/contents.csv", listed)
    expect run_command("in first").exit_code == 1
    expect read_file("first/review.txt")?.contains("    ka:2a.1/2  ང་>>ག\n") == true

    write_file("in/contents.csv", "{listed}ka:2a.1/2")
    expect run_command("in second").exit_code == 0
    expect read_file("second/works/B.txt") == "# B\n\n[ka:2a.1/2] ག\n[ka:2b blank]\n"
  })
}

test "reports the mistakes in every file, and writes nothing" with scenarios {
  with_collection(() => {
    write_file("in/leaves/a.txt", "leaf ka:2\nང\n")
    write_file("in/leaves/c.doc", [0xff, 0xfe])
    expect run_command("in out") == CommandResult {
      exit_code: 2,
      stderr: "folios: leaves/a.txt:2: 'ང' isn't a side or a line, such as a or b.3\n"
        + "folios: leaves/c.doc: this isn't UTF-8 text\n",
    }

    expect read_file("out/unassigned.txt") is none
  })
}

test "reports a list that isn't there" with scenarios {
  with_collection(() => {
    remove_file("in/contents.csv")
    expect run_command("in out") == CommandResult {
      exit_code: 2,
      stderr: "folios: \"in/contents.csv\": no such file or folder\n",
    }
  })
}

test "a lone match isn't enough if the range names a leaf or line that isn't there" with scenarios {
  range = each("ka:1~2,ka:2", "ka:1a.2,ka:2", "ka:2,ka:2~2", "ka:2,ka:2a.2")
  with_collection(() => {
    write_file("in/contents.csv", "{contents_header}A,,,ka:1a,,ཀ,\nB,,,{range},ང,\n")
    expect run_command("in out").exit_code == 1
    expect read_file("out/unassigned.txt")?.contains("[ka:2a.1] ང་ག\n") == true
  })
}

test "a decision on a leaf in a guessed order waits until the headings are mended" with scenarios {
  listed = contents_header
    + "A,,,ka:1a,,sngon ma,\nB,,,ka:1,ka:3,rgya gar,ka:2a.1/3\nC,,,ka:2,ka:3,bod skad,ka:3a.1/3"
  files: List<(Str, [u8])> = [
    ("in/volumes.csv", "volume,last_leaf\nka,3\n"),
    ("in/contents.csv", listed),
    ("in/leaves/1.txt", "leaf ka:1\na.1 sngon ma/\nb blank\n"),
    ("in/leaves/3.txt", "leaf ka:3\na.1 tha ma/ bod skad du/\nb blank\n"),
    ("in/leaves/a.txt", "leaf ka:2\na.1 rdzogs so/ rgya gar skad du/\nb blank\n"),
    ("in/leaves/box/b.TXT", "leaf ka:2\na.1 bar ma/\nb blank\n"),
  ]

  with_files(files, () => {
    expect run_command("in first") == Summary { works: 3, to_decide: 1, guessed: 1 }.outcome()

    expect read_file("first/unassigned.txt") == """
      # Text that isn't in any work

      ? Undecided: what follows belongs to work A, or to work B
      [ka:2a.1] rdzogs so/ rgya gar skad du/
      [ka:2b blank]
      [ka:2~2a.1] bar ma/
      [ka:2~2b blank]

      """

    write_file("in/leaves/box/b.TXT", "leaf ka:2~2\na.1 bar ma/\nb blank\n")
    expect run_command("in second") == Summary { works: 3 }.outcome()
    expect read_file("second/works/B.txt")
      == "# B\n\n[ka:2a.1/3] rgya gar skad du/\n[ka:2b blank]\n[ka:2~2a.1] bar ma/\n"
        + "[ka:2~2b blank]\n[ka:3a.1] tha ma/ \n"
  })
}

test "a lone CR ends a line" with scenarios {
  with_collection(() => {
    write_file(
      "in/contents.csv",
      "{contents_header}A,,,ka:1a.1,,bla ma,\nB,,,ka:1a.2,,phyag 'tshal,",
    )
    write_file("in/leaves/box/b.TXT", "leaf ka:1\r\na.1 bla ma la\ra.2 phyag 'tshal lo/\nb blank\r")
    expect run_command("in out") == Summary { works: 2 }.outcome()
    expect read_file("out/works/A.txt") == "# A\n\n[ka:1a.1] bla ma la\n"
    expect read_file("out/works/B.txt")
      == "# B\n\n[ka:1a.2] phyag 'tshal lo/\n[ka:1b blank]\n[ka:2a.1] ང་ག\n[ka:2b blank]\n"
  })
}

test "a work's name that's too long for a file is a mistake in its row" with scenarios {
  remodel_leaf(["a.1 bla ma la"], ["{"ཆོས་".repeat(21)},,,ka:1a,,bla ma,"], outcome => {
    expect outcome == CommandResult {
      exit_code: 2,
      stderr: "folios: contents.csv:2: the work's name is too long: it has 252 bytes in UTF-8, "
        + "and may have 251\n",
    }
  })
}

test "a work's name is saved, or is refused in its row, whatever its letters" with scenarios {
  (letter, size) = (each("k", "é", "ཆ", "𠀀"), each(1, 250, 251, 252, 255, 256, 5000))
  name = letter.repeat(size / letter.size) + "a".repeat(size % letter.size)
  long = "c".repeat(300)  // A chapter's name and a title aren't in a file's name.
  rows = ["{name},,{long},ka:1a,,bla ma,", "{name},{long},,ka:1a,,la,"]
  remodel_leaf(["a.1 bla ma la"], rows, outcome => {
    if size <= 251 {
      expect outcome.exit_code == 0
      expect read_file("out/works/{name}.txt")?.contains("[ka:1a.1] bla ma \n") == true
    } else {
      expect outcome.exit_code == 2
      expect outcome.stderr.starts_with("folios: contents.csv:2: the work's name is too long")
    }
  })
}

test "a printer's prayer and the next volume's title page are in no work" with scenarios {
  leaves = """
    leaf ka:1
    a.1 ༄༅། །མདོ་སྡེ་ཀ་པ་བཞུགས་སོ། །
    b.1 ༄༅། །རྒྱ་གར་སྐད་དུ། ཕུང་པོ་གསུམ་པ།
    leaf ka:2
    a.1 ཕུང་པོ་གསུམ་པ་རྫོགས་སོ།། །།༄༅། །རྒྱ་གར་སྐད་དུ། ཤེས་རབ་སྙིང་པོ།
    b.1 སྙིང་པོ་རྫོགས་སོ།། ༈ ཡེ་དྷརྨཱ་ཧེ་ཏུ།
    leaf kha:1
    a.1 ༄༅། །མདོ་སྡེ་ཁ་པ་བཞུགས་སོ། །
    b.1 ༄༅། །རྒྱ་གར་སྐད་དུ། རྡོ་རྗེ་གཅོད་པ།
    """
  rows: List<Text> = [
    "A,,,ka:1,,རྒྱ་གར་སྐད་དུ,,ka:2a,,གསུམ་པ་རྫོགས་སོ,", "B,,,ka:2,,རྒྱ་གར་སྐད་དུ,,ka:2,,སྙིང་པོ་རྫོགས་སོ,",
    "C,,,kha:1,,རྒྱ་གར་སྐད་དུ,,,,,",
  ]

  remodel_leaves("ka,2\nkha,1", leaves, rows, :with_ends, outcome => {
    expect outcome == Summary { works: 3, outside: 16 }.outcome()
    expect read_file("out/works/B.txt")?.ends_with("\n[ka:2b.1] སྙིང་པོ་རྫོགས་སོ།། \n") == true
    expect read_file("out/unassigned.txt")
        ?.ends_with("work B\n[ka:2b.1/5] ༈ ཡེ་དྷརྨཱ་ཧེ་ཏུ།\n[kha:1a.1] ༄༅། །མདོ་སྡེ་ཁ་པ་བཞུགས་སོ། །\n")
      == true
  })
}

test "a place from the review settles an end, and absent columns count as empty" with scenarios {
  leaves = "leaf ka:1\na.1 rgya gar skad du/\nb.1 le'u dang po rdzogs so// gnyis pa rdzogs\n"
    + "b.2 so// par byang/\nleaf ka:2\na.1 smon tshig/\na.2 bod skad du/\nb blank\n"
  rows: List<Text> = ["A,,,ka:1a,,rgya gar,,ka:1b,,rdzogs so,ka:1b.2/1", "B,,,ka:2,,bod skad,,,,,"]
  remodel_leaves("ka,2", leaves, rows, :with_ends, outcome => {
    expect outcome == Summary { works: 2, outside: 4 }.outcome()
    expect read_file("out/works/A.txt")?.ends_with("\n[ka:1b.2] so// \n") == true

    write_file(
      "in/contents.csv",
      "work,chapter,title,from,to,opening,decided,end_from,closing\n"
        + "A,,,ka:1a,,rgya gar,,ka:1b,rdzogs so\nB,,,ka:2,,bod skad,,,\n",
    )
    expect run_command("in undecided") == Summary { works: 2, to_decide: 1, outside: 2 }.outcome()
    expect read_file("undecided/review.txt")?.contains("    ka:1b.2/1  so// <<par byang/\n") == true
  })
}

test "an end closes the last chapter, and divides its line for a note" with scenarios {
  leaves = "leaf ka:1\na.1 rgya gar skad du/ le'u dang po/\na.2 mdo rdzo\nb blank\n"
    + "leaf kha:1\na.1 gs so// @#/ /bkra shis/ mdo rdzogs\na.2 so//\nb blank\n"
    + "note a.1 zhus dag\nnote a.1 \{bkra shis} mang+ga laM\n"
  rows: List<Text> = [
    "A,,,ka:1a,,rgya gar,,kha:1a.1,,mdo rdzogs so,",
    "A,1,,ka:1a,,le'u dang po,,,,,",
  ]
  remodel_leaves("ka,1\nkha,1", leaves, rows, :with_ends, outcome => {
    expect outcome == Summary { works: 1, notes: 1, outside: 5 }.outcome()
    expect read_file("out/works/A.txt")?.ends_with("\n[kha:1a.1] gs so// \n") == true
  })
}

test "a gap before a closing leaves it undecided, and a decision may name a gap" with scenarios {
  leaves = "leaf ka:1\na.1 rgya gar skad du/\nb blank\n"
    + "leaf ka:3\na.1 rdzogs so// mdo rdzogs so//\na.2 par byang/\nb.1 bod skad du/\n"
    + "leaf ka:5\na.1 smon lam tshig/\nb blank\n"
  rows: List<Text> = [
    "A,,,ka:1,,rgya gar,,ka:3a.1,,mdo rdzogs so,",
    "B,,,ka:3b,,bod skad,,ka:3b,ka:5,gzungs rdzogs so,ka:4",
  ]

  remodel_leaves("ka,5", leaves, rows, :with_ends, outcome => {
    expect outcome == Summary { works: 2, to_decide: 1, gaps: 2, outside: 5 }.outcome()
  })
}

test "an end's decision waits just if the leaf that it names is in a guessed order" with scenarios {
  leaves = "leaf ka:1\na.1 rgya gar skad du/\nb.1 mdo rdzogs so//\n"
    + "leaf ka:2\na.1 bod skad du/\nb.1 gzungs rdzogs so//\nleaf ka:2\na.1 bar ma/\nb blank\n"
    + "leaf ka:3\na.1 par byang/\nb blank\n"
  rows: List<Text> = [
    "A,,,ka:1a,,rgya gar,,ka:1b,,,ka:1b.1/3",
    "B,,,ka:2,,bod skad,,ka:2,ka:3,,ka:2b",
  ]
  remodel_leaves("ka,3", leaves, rows, :with_ends, outcome => {
    expect outcome == Summary { works: 2, to_decide: 2, guessed: 1, outside: 2 }.outcome()
    expect read_file("out/works/A.txt")?.ends_with("\n[ka:1b.1] mdo rdzogs so//\n") == true
  })
}

test "a closing after the next work's opening leaves both undecided" with scenarios {
  leaves = "leaf ka:1\na.1 rgya gar skad du/\nb.1 mdo yin/ bod skad du/ gzungs rdzogs so//\n"
    + "leaf ka:2\na.1 par byang/\nb blank\n"
  rows: List<Text> = ["A,,,ka:1a,,rgya gar,,ka:1b,,rdzogs so,", "B,,,ka:1b,,bod skad,,,,,"]
  remodel_leaves("ka,2", leaves, rows, :with_ends, outcome => {
    expect outcome == Summary { works: 2, to_decide: 2, outside: 0 }.outcome()
  })
}

test "an end in a chapter's row is a mistake" with scenarios {
  leaves = "leaf ka:1\na.1 rgya gar skad du/ le'u dang po/\nb.1 rdzogs so//\n"
  rows: List<Text> = ["A,,,ka:1a,,rgya gar,,,,,", "A,1,,ka:1a,,le'u dang po,,ka:1b,,rdzogs so,"]
  remodel_leaves("ka,1", leaves, rows, :with_ends, outcome => {
    expect outcome == CommandResult {
      exit_code: 2,
      stderr: "folios: contents.csv:3: 'end_from' is only for a work's own row, and not a chapter's\n",
    }
  })
}

test "a work runs on into the next volume without its title page" with scenarios {
  leaves = """
    leaf ka:1
    a.1 ༄༅། །མདོ་སྡེ་ཀ་པ་བཞུགས་སོ། །
    b.1 ༄༅། །རྒྱ་གར་སྐད་དུ། རྡོ་རྗེ་གཅོད་པ།
    leaf ka:2
    a.1 བམ་པོ་དང་པོ། སེམས་ཅན་ཐམས་ཅད་
    b.1 ཡོངས་སུ་མྱ་ངན་ལས་
    leaf kha:1
    a.1 ༄༅། །མདོ་སྡེ་ཁ་པ་བཞུགས་སོ། །
    note a.1 དཔེ་མཛོད་ཀྱི་ཐམ་ག
    b.1 བཟླའོ། །
    """
  rows: List<Text> = ["A,,,ka:1b,,རྒྱ་གར་སྐད་དུ,", "A,1,,ka:2,,བམ་པོ་དང་པོ,"]
  remodel_leaves("ka,2,yes\nkha,1,yes", leaves, rows, :with_title_pages, outcome => {
    expect outcome == Summary { works: 1, outside: 12 }.outcome()
    expect read_file("out/works/A.txt")?.ends_with("མྱ་ངན་ལས་\n[kha:1b.1] བཟླའོ། །\n") == true
    expect read_file("out/unassigned.txt") == """
      # Text that isn't in any work

      ? What follows is the title page of volume ka
      [ka:1a.1] ༄༅། །མདོ་སྡེ་ཀ་པ་བཞུགས་སོ། །

      ? What follows is the title page of volume kha
      [kha:1a.1] ༄༅། །མདོ་སྡེ་ཁ་པ་བཞུགས་སོ། །
      [kha:1a.1 note] དཔེ་མཛོད་ཀྱི་ཐམ་ག

      """
  })
}

test "only a volume that says yes has a title page" with scenarios {
  leaves = "leaf ka:1\na.1 mdo sde ka pa/\nb.1 rgya gar skad du/ sems can thams cad\n"
    + "leaf kha:1\na.1 mdo sde kha pa\na.2 bzhugs so//\nb.1 bod skad du/\n"
    + "leaf ga:1\na.1 de nas yang/\nb blank\n"
  rows: List<Text> = ["A,,,ka:1a,,mdo sde,", "B,,,kha:1b,,bod skad du,"]
  remodel_leaves("ka,1,No\nkha,1,YES\nga,1,", leaves, rows, :with_title_pages, outcome => {
    expect outcome == Summary { works: 2, outside: 6 }.outcome()
  })
}

test "a title page counts once before the first work or after an end" with scenarios {
  leaves = "leaf ka:1\na.1 mdo sde ka pa/\nb.1 rgya gar skad du/ mdo rdzogs so// bkra shis/\n"
    + "leaf kha:1\na.1 mdo sde kha pa/\nb.1 na mo/ bod skad du/\n"
  rows: List<Text> = [
    "A,,,ka:1b,,rgya gar skad du,,ka:1b,,rdzogs so,",
    "B,,,kha:1b,,bod skad du,,,,,",
  ]
  remodel_leaves("ka,1,yes\nkha,1,yes", leaves, rows, :with_both, outcome => {
    expect outcome == Summary { works: 2, outside: 12 }.outcome()
  })
}

test "a title page is searched, and counts within an undecided range" with scenarios {
  leaves = "leaf ka:1\na.1 mdo sde ka pa/\nb.1 rgya gar skad du/ sems can thams cad\n"
    + "leaf kha:1\na.1 sher phyin kha pa bzhugs/\nb.1 sgrol lo// sher phyin snying po/\n"
  rows: List<Text> = ["A,,,ka:1a,,mdo sde ka pa,", "B,,,ka:1b,kha:1,sher phyin,"]
  remodel_leaves("ka,1,\nkha,1,yes", leaves, rows, :with_title_pages, outcome => {
    expect outcome == Summary { works: 2, to_decide: 1, outside: 5 }.outcome()
    expect read_file("out/review.txt")?.contains("    kha:1a.1  >>sher phyin kha pa") == true
  })
}

test "only the first of the leaves with the number 1 has the title page" with scenarios {
  leaves = "leaf ka:1\na.1 mdo sde ka pa/\nb.1 rgya gar skad du/ sems can thams cad\n"
    + "leaf kha:1~2\na.1 yongs su mya ngan las bzla'o//\nb.1 rdzogs so//\n"
    + "leaf kha:1\na.1 mdo sde kha pa/\nb blank\n"
  rows: List<Text> = ["A,,,ka:1a,,mdo sde,"]
  remodel_leaves("ka,1,no\nkha,1,yes", leaves, rows, :with_title_pages, outcome => {
    expect outcome == Summary { works: 1, outside: 4 }.outcome()
    expect read_file("out/works/A.txt")?.contains("cad\n[kha:1b blank]\n[kha:1~2a.1] yongs") == true
  })
}

test "title pages that are blank or lost have no syllables, and their gaps are listed"
    with scenarios {
  leaves = "leaf ka:1\na.1 mdo sde ka pa/\nb.1 rgya gar skad du/ sems can thams cad\n"
    + "leaf kha:1\na blank\nb.1 yongs su\nleaf ga:1\nb.1 mya ngan las\n"
    + "leaf nga:2\na.1 rdzogs so//\nb blank\n"
  listed = "ka,1,\nkha,1,yes\nga,1,yes\nnga,2,yes"
  remodel_leaves(listed, leaves, ["A,,,ka:1a,,mdo sde,"], :with_title_pages, outcome => {
    expect outcome == Summary { works: 1, gaps: 2, outside: 0 }.outcome()
  })
}

test "other columns are ignored, and without a yes nothing is counted" with scenarios {
  with_collection(() => {
    write_file("in/volumes.csv", "volume,last_leaf,title_page,shelf\nka,2,{each("no", "")},12\n")
    expect run_command("in out") == Summary { works: 2 }.outcome()
  })
}

test "a title_page that's neither yes nor no is a mistake" with scenarios {
  with_collection(() => {
    write_file("in/volumes.csv", "volume,last_leaf,title_page\nka,2,1a\n")
    expect run_command("in out") == CommandResult {
      exit_code: 2,
      stderr: "folios: volumes.csv:2: 'title_page' has to be yes, no or empty, and not '1a'\n",
    }
  })
}

test "a title page in a guessed order is in doubt until the headings are mended" with scenarios {
  start = "leaf ka:1\na.1 mdo/\nb.1 sems can\n"
  rest = "a.1 thams cad/\nb blank\nleaf kha:1\na.1 mdo sde kha pa/\nb blank\n"
  rows: List<Text> = ["A,,,ka:1a,,mdo,"]
  leaves = "{start}leaf kha:1\n{rest}"
  remodel_leaves("ka,1,\nkha,1,yes", leaves, rows, :with_title_pages, outcome => {
    expect outcome == Summary { works: 1, guessed: 1, outside: 0 }.outcome()
    expect read_file("out/works/A.txt")?.contains("kha pa") == false

    write_file("in/leaves/a.txt", "{start}leaf kha:1~2\n{rest}")
    expect run_command("in mended") == Summary { works: 1, outside: 4 }.outcome()
    expect read_file("mended/works/A.txt")
      == "# A\n\n[ka:1a.1] mdo/\n[ka:1b.1] sems can\n[kha:1b blank]\n[kha:1~2a.1] thams cad/\n"
        + "[kha:1~2b blank]\n"
  })
}

test "a closing that stands twice is left to a librarian, though a title page interrupts one"
    with scenarios {
  leaves = "leaf ka:1\na.1 rgya gar skad du/\nb.1 le'u rdzogs so// de nas mdo rdzogs\n"
    + "leaf kha:1\na.1 mdo sde kha pa/\nb.1 so// bkra shis/\n"
  rows: List<Text> = ["A,,,ka:1a,,rgya gar,,ka:1b,kha:1b,rdzogs so,"]
  remodel_leaves("ka,1,\nkha,1,yes", leaves, rows, :with_both, outcome => {
    expect outcome == Summary { works: 1, to_decide: 1, outside: 4 }.outcome()
    expect read_file("out/review.txt")?.contains("    kha:1b.1/1  so// <<bkra shis/\n") == true
  })
}

test "a closing and an opening are read past title pages, even one that has lost a line"
    with scenarios {
  leaves = """
    leaf ka:1
    a.1 རྒྱ་གར་སྐད་དུ།
    b.1 དེ་ནས་མདོ་རྫོགས་
    leaf kha:1
    a.1 མདོ་སྡེ་ཁ་པ།
    b.1 སོ། །བཀྲ་ཤིས། ༄༅། །བོད་
    leaf ga:1
    a.1 མདོ་སྡེ་
    a.3 ག་པ།
    b.1 སྐད་དུ། ཆོས།
    """
  rows: List<Text> = ["A,,,ka:1a,,རྒྱ་གར་སྐད་དུ,,kha:1b,,མདོ་རྫོགས་སོ,", "B,,,kha:1b,,བོད་སྐད་དུ,,,,,"]
  remodel_leaves("ka,1,\nkha,1,yes\nga,1,yes", leaves, rows, :with_both, outcome => {
    expect outcome == Summary { works: 2, gaps: 1, outside: 10 }.outcome()
    expect read_file("out/works/A.txt")?.ends_with("\n[kha:1b.1] སོ། །\n") == true
    expect read_file("out/works/B.txt") == "# B\n\n[kha:1b.1/4] ༄༅། །བོད་\n[ga:1b.1] སྐད་དུ། ཆོས།\n"
  })
}

test "a note's words are read past a title page" with scenarios {
  leaves = "leaf ka:1\na.1 rgya gar skad du/\nb.1 sems can thams cad/ de nas sems\n"
    + "note b.1 \{sems can} mchan dang po\nnote b \{sems can} mchan gnyis pa\n"
    + "note b.1 \{nas sems can} mchan gsum pa\nleaf kha:1\na.1 mdo sde kha pa/\nb.1 can rnams/\n"
  rows: List<Text> = ["A,,,ka:1a,,rgya gar,"]
  remodel_leaves("ka,1,\nkha,1,yes", leaves, rows, :with_title_pages, outcome => {
    expect outcome == Summary { works: 1, notes: 2, outside: 4 }.outcome()
    expect read_file("out/works/A.txt")?.ends_with(
      "nas sems\n[ka:1b.1 note] \{nas sems can} mchan gsum pa\n[kha:1b.1] can rnams/\n"
    ) == true
  })
}

const three_lines: List<Text> = ["a.1 na mo/", "a.2 rdzogs so//", "a.3 rgya gar skad du/"]

test "a decision at a line of a blank side is a mistake" with scenarios {
  remodel_leaf(three_lines, ["A,,,ka:1a.1,,na mo,", "B,,,ka:1,,,ka:1b.3"], outcome => {
    expect outcome == CommandResult {
      exit_code: 2,
      stderr: "folios: contents.csv:3: ka:1b.3 isn't in the transcriptions\n",
    }
  })
}

test "a lone match isn't enough if the range ends on a line of a blank side" with scenarios {
  remodel_leaf(three_lines, ["A,,,ka:1a.1,,na mo,", "B,,,ka:1a.2,ka:1b.3,rgya gar,"], outcome => {
    expect outcome == Summary { works: 2, to_decide: 1 }.outcome()

    expect read_file("out/review.txt")?.contains("in ka:1b.3, which isn't in the") == true
  })
}

test "a column headed 'end to' is a mistake, and the message gives the right name" with scenarios {
  listed =
    header_with_ends.replace("end_to", "end to") + "A,,,ka:1a.1,,na mo,,ka:1a,ka:1b,rdzogs so,\n"
  leaves = "leaf ka:1\na.1 na mo/ le'u rdzogs so//\nb.1 de nas mdo rdzogs so// bkra shis/\n"
  files: List<(Str, [u8])> = [
    ("in/volumes.csv", "volume,last_leaf\nka,1\n"),
    ("in/contents.csv", listed),
    ("in/leaves/a.txt", leaves),
  ]

  with_files(files, () => {
    expect run_command("in out") == CommandResult {
      exit_code: 2,
      stderr: "folios: contents.csv:1: the column 'end to' has to be headed 'end_to'\n",
    }
  })
}

test "the librarians' own columns may share a name, and a row may fill only them" with scenarios {
  remodel_leaf(three_lines, ["A,,,ka:1a.1,,na mo,", "B,,,ka:1,,rgya gar,"], without => {
    write_file("in/volumes.csv", "volume,last_leaf,note,Note\nka,1,x,y\n,,,to do\n")
    write_file(
      "in/contents.csv",
      "work,chapter,title,from,to,opening,decided,by,by\nA,,,ka:1a.1,,na mo,,x,y\n"
        + ",,,,,,,checked,\nB,,,ka:1,,rgya gar,,,\n",
    )
    expect run_command("in own") == without and without == Summary { works: 2 }.outcome()
    for file in ["works/A.txt", "works/B.txt", "unassigned.txt", "review.txt"] {
      expect read_file("own/{file}") == read_file("out/{file}")
    }
  })
}

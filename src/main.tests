// These tests run the real main on a simulated machine.
import server/scenarios { CommandResult, read_file, remove_file, run_command, write_file }
import ./samples { Columns, contents_header, header_with_ends }

// Starts a machine whose disk has these files, each with its path.
pub fn with_files(files: [(Str, [u8])], scene: fn()) {
  scenarios.run(main, autostart: false, files: files, scene)
}

// Two works on two leaves, in which nothing is left to decide.
pub fn with_collection(scene: fn()) {
  with_files(
    [
      ("in/volumes.csv", "volume,last_leaf\nka,2\n"),
      ("in/contents.csv", "{contents_header}A,,,ka:1a,,ཀ,\nB,,,ka:1,,ག,\n"),
      ("in/leaves/a.txt", "leaf ka:2\na.1 ང་ག\nb blank\n"),
      ("in/leaves/box/b.TXT", "leaf ka:1\na.1 ཀ་ཁ། ༄༅། །ག\nb blank\n"),
      ("in/leaves/box/.DS_Store", "junk"),
    ],
    scene,
  )
}

// Runs the command on one file of leaves, and then lets `check` read the library, or go on.
// `listed` has the rows of volumes.csv, and `rows` are those of contents.csv.
pub fn remodel_leaves(
  listed: Str,
  leaves: Str,
  rows: [Text],
  columns: Columns,
  check: fn(CommandResult),
) {
  with_files(
    [
      ("in/volumes.csv", columns.volumes + listed),
      ("in/contents.csv", columns.contents + rows.join("\n")),
      ("in/leaves/a.txt", leaves),
    ],
    () => check(run_command("in out")),
  )
}

// The collection is a single leaf, whose back is blank.
pub fn remodel_leaf(lines: [Text], rows: [Text], check: fn(CommandResult)) {
  remodel_leaves("ka,1", "leaf ka:1\nb blank\n{lines.join("\n")}\n", rows, :plain, check)
}

// What a run prints once it has written the library. `outside` is none if it has no such line.
pub data Summary {
  works: Int,
  to_decide: Int = 0,
  guessed: Int = 0,
  notes: Int = 0,
  gaps: Int = 0,
  outside: Int? = none,
}

pub fn Summary.outcome(self) -> CommandResult {
  var printed = "Wrote {@works.with_noun("work", "works")}.\nBoundaries to decide: {@to_decide}\n"
    + "Leaves in a guessed order: {@guessed}\nNotes not attached: {@notes}\nGaps: {@gaps}\n"
  if @outside is some(count) { printed += "Syllables outside the works: {count}\n" }
  if @to_decide + @guessed + @notes == 0 { return CommandResult { stdout: printed } }
  CommandResult {
    exit_code: 1,
    stdout: "{printed}A librarian should read review.txt in the library.\n",
  }
}

test "remodels a folder of leaves" with scenarios {
  with_collection(() => {
    expect run_command("in out") == Summary { works: 2 }.outcome()

    expect read_file("out/works/A.txt") == "# A\n\n[ka:1a.1] ཀ་ཁ། \n"
    expect read_file("out/works/B.txt")
      == "# B\n\n[ka:1a.1/3] ༄༅། །ག\n[ka:1b blank]\n[ka:2a.1] ང་ག\n[ka:2b blank]\n"
  })
}

test "a place from the review settles a boundary" with scenarios {
  with_collection(() => {
    listed = "{contents_header}A,,,ka:1a,,ཀ,\nB,,,ka:1,ka:2,ག,"
    write_file("in/contents.csv", listed)
    expect run_command("in first").exit_code == 1
    expect read_file("first/review.txt")?.contains("    ka:2a.1/2  ང་>>ག\n") == true

    write_file("in/contents.csv", "{listed}ka:2a.1/2")
    expect run_command("in second").exit_code == 0
    expect read_file("second/works/B.txt") == "# B\n\n[ka:2a.1/2] ག\n[ka:2b blank]\n"
  })
}

test "reports the mistakes in every file, and writes nothing" with scenarios {
  with_collection(() => {
    write_file("in/leaves/a.txt", "leaf ka:2\nང\n")
    write_file("in/leaves/c.doc", [0xff, 0xfe])
    expect run_command("in out") == CommandResult {
      exit_code: 2,
      stderr: "folios: leaves/a.txt:2: 'ང' isn't a side or a line, such as a or b.3\n"
        + "folios: leaves/c.doc: this isn't UTF-8 text\n",
    }

    expect read_file("out/unassigned.txt") is none
  })
}

test "reports a list that isn't there" with scenarios {
  with_collection(() => {
    remove_file("in/contents.csv")
    expect run_command("in out") == CommandResult {
      exit_code: 2,
      stderr: "folios: \"in/contents.csv\": no such file or folder\n",
    }
  })
}

test "a lone match isn't enough if the range names a leaf or line that isn't there" with scenarios {
  range = each("ka:1~2,ka:2", "ka:1a.2,ka:2", "ka:2,ka:2~2", "ka:2,ka:2a.2")
  with_collection(() => {
    write_file("in/contents.csv", "{contents_header}A,,,ka:1a,,ཀ,\nB,,,{range},ང,\n")
    expect run_command("in out").exit_code == 1
    expect read_file("out/unassigned.txt")?.contains("[ka:2a.1] ང་ག\n") == true
  })
}

test "a decision on a leaf in a guessed order waits until the headings are mended" with scenarios {
  listed = contents_header
    + "A,,,ka:1a,,sngon ma,\nB,,,ka:1,ka:3,rgya gar,ka:2a.1/3\nC,,,ka:2,ka:3,bod skad,ka:3a.1/3"
  files: List<(Str, [u8])> = [
    ("in/volumes.csv", "volume,last_leaf\nka,3\n"),
    ("in/contents.csv", listed),
    ("in/leaves/1.txt", "leaf ka:1\na.1 sngon ma/\nb blank\n"),
    ("in/leaves/3.txt", "leaf ka:3\na.1 tha ma/ bod skad du/\nb blank\n"),
    ("in/leaves/a.txt", "leaf ka:2\na.1 rdzogs so/ rgya gar skad du/\nb blank\n"),
    ("in/leaves/box/b.TXT", "leaf ka:2\na.1 bar ma/\nb blank\n"),
  ]

  with_files(files, () => {
    expect run_command("in first") == Summary { works: 3, to_decide: 1, guessed: 1 }.outcome()

    expect read_file("first/unassigned.txt") == """
      # Text that isn't in any work

      ? Undecided: what follows belongs to work A, or to work B
      [ka:2a.1] rdzogs so/ rgya gar skad du/
      [ka:2b blank]
      [ka:2~2a.1] bar ma/
      [ka:2~2b blank]

      """

    write_file("in/leaves/box/b.TXT", "leaf ka:2~2\na.1 bar ma/\nb blank\n")
    expect run_command("in second") == Summary { works: 3 }.outcome()
    expect read_file("second/works/B.txt")
      == "# B\n\n[ka:2a.1/3] rgya gar skad du/\n[ka:2b blank]\n[ka:2~2a.1] bar ma/\n"
        + "[ka:2~2b blank]\n[ka:3a.1] tha ma/ \n"
  })
}

test "a lone CR ends a line" with scenarios {
  with_collection(() => {
    write_file(
      "in/contents.csv",
      "{contents_header}A,,,ka:1a.1,,bla ma,\nB,,,ka:1a.2,,phyag 'tshal,",
    )
    write_file("in/leaves/box/b.TXT", "leaf ka:1\r\na.1 bla ma la\ra.2 phyag 'tshal lo/\nb blank\r")
    expect run_command("in out") == Summary { works: 2 }.outcome()
    expect read_file("out/works/A.txt") == "# A\n\n[ka:1a.1] bla ma la\n"
    expect read_file("out/works/B.txt")
      == "# B\n\n[ka:1a.2] phyag 'tshal lo/\n[ka:1b blank]\n[ka:2a.1] ང་ག\n[ka:2b blank]\n"
  })
}

test "a work's name that's too long for a file is a mistake in its row" with scenarios {
  remodel_leaf(["a.1 bla ma la"], ["{"ཆོས་".repeat(21)},,,ka:1a,,bla ma,"], outcome => {
    expect outcome == CommandResult {
      exit_code: 2,
      stderr: "folios: contents.csv:2: the work's name is too long: it has 252 bytes in UTF-8, "
        + "and may have 251\n",
    }
  })
}

test "a work's name is saved, or is refused in its row, whatever its letters" with scenarios {
  (letter, size) = (each("k", "é", "ཆ", "𠀀"), each(1, 250, 251, 252, 255, 256, 5000))
  name = letter.repeat(size / letter.size) + "a".repeat(size % letter.size)
  long = "c".repeat(300)  // A chapter's name and a title aren't in a file's name.
  rows = ["{name},,{long},ka:1a,,bla ma,", "{name},{long},,ka:1a,,la,"]
  remodel_leaf(["a.1 bla ma la"], rows, outcome => {
    if size <= 251 {
      expect outcome.exit_code == 0
      expect read_file("out/works/{name}.txt")?.contains("[ka:1a.1] bla ma \n") == true
    } else {
      expect outcome.exit_code == 2
      expect outcome.stderr.starts_with("folios: contents.csv:2: the work's name is too long")
    }
  })
}

const three_lines: List<Text> = ["a.1 na mo/", "a.2 rdzogs so//", "a.3 rgya gar skad du/"]

test "a decision at a line of a blank side is a mistake" with scenarios {
  remodel_leaf(three_lines, ["A,,,ka:1a.1,,na mo,", "B,,,ka:1,,,ka:1b.3"], outcome => {
    expect outcome == CommandResult {
      exit_code: 2,
      stderr: "folios: contents.csv:3: ka:1b.3 isn't in the transcriptions\n",
    }
  })
}

test "a lone match isn't enough if the range ends on a line of a blank side" with scenarios {
  remodel_leaf(three_lines, ["A,,,ka:1a.1,,na mo,", "B,,,ka:1a.2,ka:1b.3,rgya gar,"], outcome => {
    expect outcome == Summary { works: 2, to_decide: 1 }.outcome()

    expect read_file("out/review.txt")?.contains("in ka:1b.3, which isn't in the") == true
  })
}

test "a column headed 'end to' is a mistake, and the message gives the right name" with scenarios {
  listed =
    header_with_ends.replace("end_to", "end to") + "A,,,ka:1a.1,,na mo,,ka:1a,ka:1b,rdzogs so,\n"
  leaves = "leaf ka:1\na.1 na mo/ le'u rdzogs so//\nb.1 de nas mdo rdzogs so// bkra shis/\n"
  files: List<(Str, [u8])> = [
    ("in/volumes.csv", "volume,last_leaf\nka,1\n"),
    ("in/contents.csv", listed),
    ("in/leaves/a.txt", leaves),
  ]

  with_files(files, () => {
    expect run_command("in out") == CommandResult {
      exit_code: 2,
      stderr: "folios: contents.csv:1: the column 'end to' has to be headed 'end_to'\n",
    }
  })
}

test "the librarians' own columns may share a name, and a row may fill only them" with scenarios {
  remodel_leaf(three_lines, ["A,,,ka:1a.1,,na mo,", "B,,,ka:1,,rgya gar,"], without => {
    write_file("in/volumes.csv", "volume,last_leaf,note,Note\nka,1,x,y\n,,,to do\n")
    write_file(
      "in/contents.csv",
      "work,chapter,title,from,to,opening,decided,by,by\nA,,,ka:1a.1,,na mo,,x,y\n"
        + ",,,,,,,checked,\nB,,,ka:1,,rgya gar,,,\n",
    )
    expect run_command("in own") == without and without == Summary { works: 2 }.outcome()
    for file in ["works/A.txt", "works/B.txt", "unassigned.txt", "review.txt"] {
      expect read_file("own/{file}") == read_file("out/{file}")
    }
  })
}

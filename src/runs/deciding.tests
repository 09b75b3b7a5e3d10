// Runs the command on ranges and decisions, to see what's left to a librarian.
import server/scenarios { CommandResult, read_file, run_command, write_file }
import /src/main { Summary, remodel_leaf, with_collection, with_files }
import /src/samples { contents_header }

test "a place from the review settles a boundary" with scenarios {
  with_collection(() => {
    listed = "{contents_header}A,,,ka:1a,,ཀ,\nB,,,ka:1,ka:2,ག,"
    write_file("in/contents.csv", listed)
    expect run_command("in first").exit_code == 1
    expect read_file("first/review.txt")?.contains("    ka:2a.1/2  ང་>>ག\n") == true

    write_file("in/contents.csv", "{listed}ka:2a.1/2")
    expect run_command("in second").exit_code == 0
    expect read_file("second/works/B.txt") == "# B\n\n[ka:2a.1/2] ག\n[ka:2b blank]\n"
  })
}

test "a decision on a leaf in a guessed order waits until the headings are mended" with scenarios {
  listed = contents_header
    + "A,,,ka:1a,,sngon ma,\nB,,,ka:1,ka:3,rgya gar,ka:2a.1/3\nC,,,ka:2,ka:3,bod skad,ka:3a.1/3"
  files: List<(Str, [u8])> = [
    ("in/volumes.csv", "volume,last_leaf\nka,3\n"),
    ("in/contents.csv", listed),
    ("in/leaves/1.txt", "leaf ka:1\na.1 sngon ma/\nb blank\n"),
    ("in/leaves/3.txt", "leaf ka:3\na.1 tha ma/ bod skad du/\nb blank\n"),
    ("in/leaves/a.txt", "leaf ka:2\na.1 rdzogs so/ rgya gar skad du/\nb blank\n"),
    ("in/leaves/box/b.TXT", "leaf ka:2\na.1 bar ma/\nb blank\n"),
  ]

  with_files(files, () => {
    expect run_command("in first") == Summary { works: 3, to_decide: 1, guessed: 1 }.outcome()
    expect read_file("first/unassigned.txt") == """
      # Text that isn't in any work

      ? Undecided: what follows belongs to work A, or to work B
      [ka:2a.1] rdzogs so/ rgya gar skad du/
      [ka:2b blank]
      [ka:2~2a.1] bar ma/
      [ka:2~2b blank]

      """

    write_file("in/leaves/box/b.TXT", "leaf ka:2~2\na.1 bar ma/\nb blank\n")
    expect run_command("in second") == Summary { works: 3 }.outcome()
    expect read_file("second/works/B.txt")
      == "# B\n\n[ka:2a.1/3] rgya gar skad du/\n[ka:2b blank]\n[ka:2~2a.1] bar ma/\n"
        + "[ka:2~2b blank]\n[ka:3a.1] tha ma/ \n"
  })
}

test "a lone match isn't enough if the range names a leaf or line that isn't there" with scenarios {
  range = each("ka:1~2,ka:2", "ka:1a.2,ka:2", "ka:2,ka:2~2", "ka:2,ka:2a.2")
  with_collection(() => {
    write_file("in/contents.csv", "{contents_header}A,,,ka:1a,,ཀ,\nB,,,{range},ང,\n")
    expect run_command("in out").exit_code == 1
    expect read_file("out/unassigned.txt")?.contains("[ka:2a.1] ང་ག\n") == true
  })
}

const three_lines: List<Text> = ["a.1 na mo/", "a.2 rdzogs so//", "a.3 rgya gar skad du/"]

test "a lone match isn't enough if the range ends on a line of a blank side" with scenarios {
  remodel_leaf(three_lines, ["A,,,ka:1a.1,,na mo,", "B,,,ka:1a.2,ka:1b.3,rgya gar,"], outcome => {
    expect outcome == Summary { works: 2, to_decide: 1 }.outcome()
    expect read_file("out/review.txt")?.contains("in ka:1b.3, which isn't in the") == true
  })
}

test "a decision at a line of a blank side is a mistake" with scenarios {
  remodel_leaf(three_lines, ["A,,,ka:1a.1,,na mo,", "B,,,ka:1,,,ka:1b.3"], outcome => {
    expect outcome == CommandResult {
      exit_code: 2,
      stderr: "folios: contents.csv:3: ka:1b.3 isn't in the transcriptions\n",
    }
  })
}

// Runs the command to see how the collection's files are read, and their mistakes reported.
import server/scenarios { CommandResult, read_file, remove_file, run_command, write_file }
import /src/main { Summary, remodel_leaf, with_collection, with_files }
import /src/samples { contents_header, header_with_ends }

test "reports the mistakes in every file, and writes nothing" with scenarios {
  with_collection(() => {
    write_file("in/leaves/a.txt", "leaf ka:2\nང\n")
    write_file("in/leaves/c.doc", [0xff, 0xfe])
    expect run_command("in out") == CommandResult {
      exit_code: 2,
      stderr: "folios: leaves/a.txt:2: 'ང' isn't a side or a line, such as a or b.3\n"
        + "folios: leaves/c.doc: this isn't UTF-8 text\n",
    }

    expect read_file("out/unassigned.txt") is none
  })
}

test "reports a list that isn't there" with scenarios {
  with_collection(() => {
    remove_file("in/contents.csv")
    expect run_command("in out") == CommandResult {
      exit_code: 2,
      stderr: "folios: \"in/contents.csv\": no such file or folder\n",
    }
  })
}

test "a lone CR ends a line" with scenarios {
  with_collection(() => {
    write_file(
      "in/contents.csv",
      "{contents_header}A,,,ka:1a.1,,bla ma,\nB,,,ka:1a.2,,phyag 'tshal,",
    )
    write_file("in/leaves/box/b.TXT", "leaf ka:1\r\na.1 bla ma la\ra.2 phyag 'tshal lo/\nb blank\r")
    expect run_command("in out") == Summary { works: 2 }.outcome()
    expect read_file("out/works/A.txt") == "# A\n\n[ka:1a.1] bla ma la\n"
    expect read_file("out/works/B.txt")
      == "# B\n\n[ka:1a.2] phyag 'tshal lo/\n[ka:1b blank]\n[ka:2a.1] ང་ག\n[ka:2b blank]\n"
  })
}

test "a work's name that's too long for a file is a mistake in its row" with scenarios {
  remodel_leaf(["a.1 bla ma la"], ["{"ཆོས་".repeat(21)},,,ka:1a,,bla ma,"], outcome => {
    expect outcome == CommandResult {
      exit_code: 2,
      stderr: "folios: contents.csv:2: the work's name is too long: it has 252 bytes in UTF-8, "
        + "and may have 251\n",
    }
  })
}

test "a work's name is saved, or is refused in its row, whatever its letters" with scenarios {
  (letter, size) = (each("k", "é", "ཆ", "𠀀"), each(1, 250, 251, 252, 255, 256, 5000))
  name = letter.repeat(size / letter.size) + "a".repeat(size % letter.size)
  long = "c".repeat(300)  // A chapter's name and a title aren't in a file's name.
  rows = ["{name},,{long},ka:1a,,bla ma,", "{name},{long},,ka:1a,,la,"]
  remodel_leaf(["a.1 bla ma la"], rows, outcome => {
    if size <= 251 {
      expect outcome.exit_code == 0
      expect read_file("out/works/{name}.txt")?.contains("[ka:1a.1] bla ma \n") == true
    } else {
      expect outcome.exit_code == 2
      expect outcome.stderr.starts_with("folios: contents.csv:2: the work's name is too long")
    }
  })
}

test "a column headed 'end to' is a mistake, and the message gives the right name" with scenarios {
  listed =
    header_with_ends.replace("end_to", "end to") + "A,,,ka:1a.1,,na mo,,ka:1a,ka:1b,rdzogs so,\n"
  leaves = "leaf ka:1\na.1 na mo/ le'u rdzogs so//\nb.1 de nas mdo rdzogs so// bkra shis/\n"
  files: List<(Str, [u8])> = [
    ("in/volumes.csv", "volume,last_leaf\nka,1\n"),
    ("in/contents.csv", listed),
    ("in/leaves/a.txt", leaves),
  ]

  with_files(files, () => {
    expect run_command("in out") == CommandResult {
      exit_code: 2,
      stderr: "folios: contents.csv:1: the column 'end to' has to be headed 'end_to'\n",
    }
  })
}

test "the librarians' own columns may share a name, and a row may fill only them" with scenarios {
  lines: List<Text> = ["a.1 na mo/", "a.2 rdzogs so//", "a.3 rgya gar skad du/"]
  remodel_leaf(lines, ["A,,,ka:1a.1,,na mo,", "B,,,ka:1,,rgya gar,"], without => {
    write_file("in/volumes.csv", "volume,last_leaf,note,Note\nka,1,x,y\n,,,to do\n")
    write_file(
      "in/contents.csv",
      "work,chapter,title,from,to,opening,decided,by,by\nA,,,ka:1a.1,,na mo,,x,y\n"
        + ",,,,,,,checked,\nB,,,ka:1,,rgya gar,,,\n",
    )
    expect run_command("in own") == without and without == Summary { works: 2 }.outcome()
    for file in ["works/A.txt", "works/B.txt", "unassigned.txt", "review.txt"] {
      expect read_file("own/{file}") == read_file("out/{file}")
    }
  })
}

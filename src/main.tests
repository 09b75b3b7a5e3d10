// Runs the real main on a simulated machine. The tests in runs/ use these helpers, and have a file
// for each topic.
import server/scenarios { CommandResult, read_file, run_command }
import ./samples { Columns, contents_header }

// Starts a machine whose disk has these files, each with its path.
pub fn with_files(files: [(Str, [u8])], scene: fn()) {
  scenarios.run(main, autostart: false, files: files, scene)
}

// Two works on two leaves, in which nothing is left to decide.
pub fn with_collection(scene: fn()) {
  with_files(
    [
      ("in/volumes.csv", "volume,last_leaf\nka,2\n"),
      ("in/contents.csv", "{contents_header}A,,,ka:1a,,ཀ,\nB,,,ka:1,,ག,\n"),
      ("in/leaves/a.txt", "leaf ka:2\na.1 ང་ག\nb blank\n"),
      ("in/leaves/box/b.TXT", "leaf ka:1\na.1 ཀ་ཁ། ༄༅། །ག\nb blank\n"),
      ("in/leaves/box/.DS_Store", "junk"),
    ],
    scene,
  )
}

// Runs the command on one file of leaves, and then lets `check` read the library, or go on.
// `listed` has the rows of volumes.csv, and `rows` are those of contents.csv.
pub fn remodel_leaves(
  listed: Str,
  leaves: Str,
  rows: [Text],
  columns: Columns,
  check: fn(CommandResult),
) {
  with_files(
    [
      ("in/volumes.csv", columns.volumes + listed),
      ("in/contents.csv", columns.contents + rows.join("\n")),
      ("in/leaves/a.txt", leaves),
    ],
    () => check(run_command("in out")),
  )
}

// The collection is a single leaf, whose back is blank.
pub fn remodel_leaf(lines: [Text], rows: [Text], check: fn(CommandResult)) {
  remodel_leaves("ka,1", "leaf ka:1\nb blank\n{lines.join("\n")}\n", rows, :plain, check)
}

// What a run prints once it has written the library. `outside` is none if it has no such line.
pub data Summary {
  works: Int,
  to_decide: Int = 0,
  guessed: Int = 0,
  notes: Int = 0,
  gaps: Int = 0,
  outside: Int? = none,
}

pub fn Summary.outcome(self) -> CommandResult {
  var printed = "Wrote {@works.with_noun("work", "works")}.\nBoundaries to decide: {@to_decide}\n"
    + "Leaves in a guessed order: {@guessed}\nNotes not attached: {@notes}\nGaps: {@gaps}\n"
  if @outside is some(count) { printed += "Syllables outside the works: {count}\n" }
  if @to_decide + @guessed + @notes == 0 { return CommandResult { stdout: printed } }
  CommandResult {
    exit_code: 1,
    stdout: "{printed}A librarian should read review.txt in the library.\n",
  }
}

test "remodels a folder of leaves" with scenarios {
  with_collection(() => {
    expect run_command("in out") == Summary { works: 2 }.outcome()
    expect read_file("out/works/A.txt") == "# A\n\n[ka:1a.1] ཀ་ཁ། \n"
    expect read_file("out/works/B.txt")
      == "# B\n\n[ka:1a.1/3] ༄༅། །ག\n[ka:1b blank]\n[ka:2a.1] ང་ག\n[ka:2b blank]\n"
  })
}

// Runs the command at the limits that README.md warns of, which the owner has chosen to keep.
import server/scenarios { CommandResult, read_file, run_command, write_file }
import /src/main { Summary, remodel_leaves }
import /src/samples { header_with_ends }

test "a lone match settles a boundary on a title page, or inside a broken syllable" with scenarios {
  leaves = "leaf ka:1\na.1 ཀ་བསྒྲུ\na.2 བས་པ།\nb blank\nleaf kha:1\na.1 ཤེར་ཕྱིན་ཁ་པ།\nb.1 སྙིང་པོ།\n"
  rows: List<Text> = ["A,,,ka:1a.1,,ཀ,", "B,,,ka:1a,,བས་པ,", "C,,,kha:1,,ཤེར་ཕྱིན,"]
  remodel_leaves("ka,1,\nkha,1,yes", leaves, rows, :with_title_pages, outcome => {
    expect outcome == Summary { works: 3, outside: 4 }.outcome()
    expect read_file("out/works/B.txt") == "# B\n\n[ka:1a.2] བས་པ།\n[ka:1b blank]\n"
    expect read_file("out/works/C.txt") == "# C\n\n[kha:1b.1] སྙིང་པོ།\n"
  })
}

test "without a turn, a range runs on to the last leaf, but a decision names the first"
    with scenarios {
  leaves = "leaf ka:1\na.1 rgya gar skad du/\nb blank\n"
    + "leaf ka:2\na.1 rdzogs so//\nb.1 bod skad du/\n"
    + "leaf ka:2~2\na.1 par byang smon tshig/\nb blank\n"
  rows: List<Text> = ["A,,,ka:1a,,rgya gar,,,,,", "B,,,ka:2a.1,,bod skad,,ka:2,,,ka:2"]
  remodel_leaves("ka,2", leaves, rows, :with_ends, outcome => {
    expect outcome == Summary { works: 2, outside: 4 }.outcome()
    expect read_file("out/works/B.txt") == "# B\n\n[ka:2b.1] bod skad du/\n"
  })
}

test "an end on a side's lost last line is refused, until its range has a line that's there"
    with scenarios {
  leaves = "leaf ka:1\na.1 na mo/\nb.1 rgya gar skad du/\n"
  rows: List<Text> = [
    "A,,,ka:1a.1,,na mo,,ka:1a.2,ka:1b.1,rdzogs so,",
    "B,,,ka:1b,,rgya gar,ka:1b.1,,,,",
  ]

  remodel_leaves("ka,1", leaves, rows, :with_ends, outcome => {
    expect outcome == CommandResult {
      exit_code: 2,
      stderr: "folios: contents.csv:3: work B is listed after the end of work A, but can't begin after it\n",
    }

    write_file("in/contents.csv", header_with_ends + rows.join("\n").replace("ka:1a.2", "ka:1a.1"))
    expect run_command("in out") == Summary { works: 2, to_decide: 1, outside: 0 }.outcome()
  })
}

test "a note that quotes the last line stays unattached while its leaf's heading is a repeat"
    with scenarios {
  leaves = "leaf ka:1\na.1 rgya gar skad du/\nb.1 rdzogs so//\n"
    + "leaf ka:2\na blank\nb.1 de nas yang/\nnote b.1 \{de nas} mchan dang po\n"
    + "leaf ka:2\na blank\nb.1 bod skad du/\nnote b.1 \{bod skad} mchan gnyis pa\n"
  remodel_leaves("ka,2", leaves, ["A,,,ka:1a,,rgya gar,", "B,,,ka:2,,de nas,"], :plain, outcome => {
    expect outcome == Summary { works: 2, to_decide: 1, guessed: 1, notes: 1 }.outcome()
    expect read_file("out/unassigned.txt")?.ends_with(
      "[ka:2b.1 note] \{de nas} mchan dang po\n[ka:2~2a blank]\n[ka:2~2b.1] bod skad du/\n"
    ) == true

    listed = "[ka:2~2b.1 note] \{bod skad} mchan gnyis pa\n  The words that it quotes may run on"
    expect read_file("out/review.txt")?.contains(listed) == true
  })
}

// Runs the command to see how the library is saved, and when a folder is refused.
import server/scenarios {
  CommandResult, check_all_or_nothing, check_concurrent, read_file, remove_file, run_command,
  write_file,
}
import /src/main { Summary, with_collection }
import /src/output
import /src/samples { contents_header }

test "whatever fails, the library is whole or absent" with scenarios {
  set_time_limit(120s)
  with_collection(() => check_all_or_nothing("in out"))
}

// Leaves a library in out/, and then drops work B from the contents list.
fn make_earlier_library() {
  expect run_command("in out").exit_code == 0
  write_file("in/contents.csv", "{contents_header}A,,,ka:1a,,ཀ,\n")
}

test "an earlier library is replaced only on request, and nothing of it is left" with scenarios {
  with_collection(() => {
    make_earlier_library()
    expect run_command("in out")
      == CommandResult { exit_code: 3, stderr: "folios: {output.Refusal.not_empty.message()}\n" }

    expect read_file("out/works/B.txt") is not none
    expect run_command("in out --replace").exit_code == 0
    expect read_file("out/works/B.txt") is none
  })
}

test "without --replace, an earlier library is left just as it was" with scenarios {
  earlier = [
    ("out/works/old.txt", "# old\n"),
    ("out/unassigned.txt", "# Text that isn't in any work\n"),
    ("out/review.txt", "# Review\n"),
  ]

  with_collection(() => {
    for (path, text) in earlier { write_file(path, text) }
    outcome = run_command("in out")
    expect outcome.exit_code == 3 and outcome.stdout.is_empty()
    expect outcome.stderr.contains("--replace")
    expect earlier.all(((path, text)) => read_file(path) == text)
    expect read_file("out/works/A.txt") is none
  })
}

test "never replaces the collection, or a folder that has anything else in it" with scenarios {
  (library, refusal) = each(
    ("in", output.Refusal.overlaps),
    ("in/leaves/new", output.Refusal.overlaps),
    (".", output.Refusal.overlaps),
    ("out", output.Refusal.has_other_files),
  )

  with_collection(() => {
    make_earlier_library()
    write_file("out/.git/HEAD", "mine")
    expect run_command("in {library} --replace")
      == CommandResult { exit_code: 3, stderr: "folios: {refusal.message()}\n" }
    expect read_file("out/.git/HEAD") == "mine" and read_file("in/leaves/a.txt") is not none
  })
}

test "a library without its review isn't replaced, and the message says what it lacks"
    with scenarios {
  with_collection(() => {
    make_earlier_library()
    remove_file("out/review.txt")
    expect run_command("in out --replace") == CommandResult {
      exit_code: 3,
      stderr: "folios: the library's folder lacks review.txt, so it won't be replaced\n",
    }

    expect read_file("out/works/B.txt") is not none
  })
}

test "whatever a folder holds, it's replaced or else refused for a true reason" with scenarios {
  parts: List<Text> = ["review.txt", "unassigned.txt", "works/old.txt"]
  var held = List<Text>()
  for file in parts + ["mine.txt", ".DS_Store"] {
    if each(false, true) { held.push(file) }
  }

  with_collection(() => {
    for file in held { write_file("out/{file}", "old") }
    outcome = run_command("in out --replace")
    has_other = held.has("mine.txt")
    if held.is_empty() or (parts.all(part => held.has(part)) and not has_other) {
      expect outcome == Summary { works: 2 }.outcome()
      return
    }

    expect outcome.exit_code == 3 and held.all(file => read_file("out/{file}") == "old")
    expect outcome.stderr.contains("has other files") == has_other
    for part in parts {
      expect outcome.stderr.contains(part.cut('/').0) == (not has_other and not held.has(part))
    }
  })
}

test "a library isn't replaced if works/ has a document in it" with scenarios {
  with_collection(() => {
    make_earlier_library()
    write_file("out/works/thesis.docx", "my own work\n")
    outcome = run_command("in out --replace")
    expect outcome.exit_code == 3 and outcome.stdout.is_empty()
    expect outcome.stderr.contains("works/thesis.docx")
    expect read_file("out/works/thesis.docx") == "my own work\n"
    expect read_file("out/works/B.txt") is not none
  })
}

test "whatever fails, a replaced library is the old one or the new one" with scenarios {
  set_time_limit(120s)
  with_collection(() => {
    make_earlier_library()
    check_all_or_nothing("in out --replace")
  })
}

test "two runs at once leave one whole library" with scenarios {
  with_collection(() => {
    make_earlier_library()
    check_concurrent("in out --replace", "in out --replace", busy: ["busy"])
  })
}

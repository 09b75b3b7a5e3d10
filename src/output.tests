import file_details
import system { FakeDisk }
import unix

with Fs, Disk, FileInfo, FileControl = FakeDisk.new(), Process = unix.FakeProcess.new()

type Thing = file | empty_folder | full_folder | link | broken_link

fn put(thing: Thing, path: Path) {
  io.remove_tree(path)
  match thing {
    :file => io.save(path, "mine")
    :empty_folder => io.make_folders(path)
    :full_folder => {
      io.make_folders(path)
      io.save("{path}/draft.txt", "mine")
    }
    :link => file_details.make_symlink("/here/in", path)
    :broken_link => file_details.make_symlink("nowhere", path)
  }
}

// This has everything below the library, without following links.
fn listing() -> List<(Text, system.FileKind)> {
  io.walk("out", _ => true).map(entry => (entry.name, entry.stat.kind))
}

// It's the sort of thing that an earlier run wrote, or that a Mac leaves behind.
fn may_go(path: Str, kind: system.FileKind) -> Bool {
  match path.split('/').list() {
    ["works"] => kind is :folder
    ["review.txt" | "unassigned.txt" | ".DS_Store"] | ["works", ".DS_Store"] => kind is :file
    ["works", name] => kind is :file and name.ends_with(".txt")
    else => false
  }
}

test "a library may be replaced just if nothing would go with it but a library's own files" {
  io.make_folders("in")
  save("out", Texts { works: Map.of_pairs([("A", "# A")]), unassigned: "" }, "", may_replace: false)
  name = each(
    "works",
    "review.txt",
    "unassigned.txt",
    ".DS_Store",
    "old.txt",
    "thesis.docx",
    "A.TXT",
    "A.txt.bak",
    "txt",
    ".hidden",
  )

  folder: Path = if each(false, true) { "out/works" } else { "out" }
  put(each(Thing.all), "{folder}/{name}")

  foreign = listing().filter(((path, kind)) => not may_go(path, kind)).map(((path, _)) => path)
  check_destination("out", "in", may_replace: true) catch Refusal(refusal) {
    expect not foreign.is_empty()
    if foreign[0].starts_with("works/") { expect refusal.message().contains(foreign[0]) }
    return
  }

  expect foreign == []
}

// Finds the entries that can't be in the order in which they're listed.
part of boundaries

fn check_listed_order(all: Collection, entries: [Entry]) {
  claim fails == contradicts_itself(all, entries)

  var found = List<Problem>()
  windows = entries.map(entry => Window.as_listed(all, entry))
  for index, rival in find_rivals(all, entries, windows) {
    invariant found.is_empty() == every later in 0..index {
      every earlier in 0..later { not clash(all, entries, windows, earlier, later) }
    }

    if rival is some(earlier) and earlier < index {
      found.push(Problem {
        file: contents.file,
        line: entries[index].line,
        message: misordered(entries[earlier], entries[index]),
      })
    }
  }

  fail_if_any(found)
}

fn misordered(earlier: Entry, later: Entry) -> Text {
  match (earlier.kind, later.kind) {
    (:end, :end) => "{later.name()} has to come after {earlier.name()}, but can't"
    (_, :end) => "{later.name()} has to come after the beginning of {earlier.name()}, but can't"
    else => "{later.name()} is listed after {earlier.name()}, but can't begin after it"
  }
}

// Returns, for each entry, another with which it can't be in the listed order, if there is one.
fn find_rivals(all: Collection, entries: [Entry], windows: [Window]) -> List<Size?> {
  require entries.size == windows.size
  claim result.size == entries.size
  claim every index, rival in result { is_rival(all, entries, windows, index, rival, entries.size) }

  floors = earliest_starts(windows)
  var rivals: List<Size?> = List.filled(windows.size, none)
  for later, window in windows {
    invariant every index in later..rivals.size { rivals[index] is none }

    for earlier in reverse 0..later {
      invariant every index in 0..earlier {
        is_rival(all, entries, windows, index, rivals[index], later)
      }

      invariant every index in earlier..later {
        is_rival(all, entries, windows, index, rivals[index], later + 1)
      }

      invariant match rivals[later] {
        some(other) => clash(all, entries, windows, other, later)
        none => every other in earlier..later { not clash(all, entries, windows, other, later) }
      }

      if floors[earlier] < window.latest { break }  // Nothing from here back can be too late.
      if windows[earlier].earliest < window.latest { continue }
      if windows[earlier].earliest == window.earliest
          and may_coincide(all, entries, earlier, later, windows[earlier]) {
        continue
      }

      rivals[earlier] = rivals[earlier] else later
      rivals[later] = rivals[later] else earlier
    }
  }

  rivals
}

// Whether the later entry may be at the start of the earlier one's window. A work may open with its
// first chapter, and several short works may have been on one lost leaf. The next work may begin at
// an end, but not at the start of an end's range, since the work that ends keeps some of that.
fn may_coincide(
  all: Collection,
  entries: [Entry],
  earlier: Size,
  later: Size,
  window: Window,
) -> Bool {
  is_chapter = entries[later].kind is :chapter(_)
  positions.is_inside_gap(all, window.earliest) or match entries[earlier].kind {
    :work => later == earlier + 1 and is_chapter
    :chapter(_) => false
    :end => window.earliest == window.latest
      and (later == earlier + 1 or (later == earlier + 2 and is_chapter))
  }
}

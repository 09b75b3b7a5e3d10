// Gives each of the leaves that have the same heading a turn of its own.
part of collection

// A leaf keeps all but its turn. That changes just if its heading is a repeat, and then it's
// listed.
spec fn is_kept(given: [Leaf], index: Int, leaf: Leaf, twins: [Twin]) -> Bool {
  0 <= index < given.size
    and leaf.lines == given[index].lines
    and leaf.blank_sides == given[index].blank_sides
    and leaf.notes == given[index].notes
    and leaf.id.numbered() == given[index].id.numbered()
    and if any earlier in 0..index { given[earlier].id == given[index].id } {
      leaf.id.turn > given[index].id.turn and any twin in twins { twin.id == leaf.id }
    } else {
      leaf.id == given[index].id
    }
}

spec fn is_renumbered(given: [Leaf], filed: [Leaf], id: LeafId) -> Bool {
  given.size == filed.size and any at in 0..filed.size { filed[at].id == id and given[at].id != id }
}

// A leaf is only moved past turns that other leaves have, so no guess leaves a gap behind it.
spec fn skips_no_turn(given: [Leaf], filed: [Leaf]) -> Bool {
  given.size == filed.size and every index, leaf in filed {
    every turn in given[index].id.turn..leaf.id.turn {
      any other in filed { other.id == LeafId { ..leaf.id, turn } }
    }
  }
}

// A repeated heading gets the next turn that's free, so no turn that a transcriber wrote changes.
fn separate_twins(edit leaves: [Leaf]) -> List<Twin> {
  claim leaves.all_distinct(leaf => leaf.id)
  claim every index in 0..leaves.size { is_kept(old leaves, index, leaves[index], result) }
  claim every twin in result { is_renumbered(old leaves, leaves, twin.id) }
  claim skips_no_turn(old leaves, leaves)

  var taken = Set.of(leaves.map(leaf => leaf.id))
  var first_with = Map<LeafId, Size>(), twins = List<Twin>()
  for index in 0..leaves.size {
    invariant every at in index..leaves.size { leaves[at] == (old leaves)[at] }

    invariant every id: LeafId {
      taken.has(id) == any leaf in leaves { leaf.id == id }
    }

    invariant every leaf in old leaves { taken.has(leaf.id) }
    invariant every at in 0..index { first_with.has((old leaves)[at].id) }
    invariant every id, at in first_with {
      at < index and (old leaves)[at].id == id and leaves[at].id == id
    }

    // A guessed turn is one that no heading has, so it can't meet a leaf that comes later.
    invariant every at in 0..index {
      leaves[at].id == (old leaves)[at].id or every leaf in old leaves { leaf.id != leaves[at].id }
    }

    invariant every at in 0..index {
      every earlier in 0..at { leaves[earlier].id != leaves[at].id }
    }

    invariant every at, leaf in leaves {
      every turn in (old leaves)[at].id.turn..leaf.id.turn { taken.has(LeafId { ..leaf.id, turn }) }
    }

    first = first_with.get_or_insert(leaves[index].id, index)
    if first == index { continue }

    leaves[index].id = next_free(leaves[index].id, taken)
    taken.add(leaves[index].id)
    twins.push(Twin {
      id: leaves[index].id,
      source: leaves[index].source,
      first_id: leaves[first].id,
      first_source: leaves[first].source,
      is_copy: leaves[index].lines == leaves[first].lines,
    })
  }

  twins
}

fn next_free(heading: LeafId, taken: Set<LeafId>) -> LeafId {
  claim result.numbered() == heading.numbered() and result.turn >= heading.turn
  claim not taken.has(result)
  claim every turn in heading.turn..result.turn { taken.has(LeafId { ..heading, turn }) }

  var id = heading
  while taken.has(id) { id.turn += 1 }
  id
}

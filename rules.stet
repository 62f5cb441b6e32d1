// Proves the rules that compare several calls.

part of mergertree

// Two histories with the same tree still have the same tree after they've been given the same
// clumps, with any labels and in any order. Every query answers from the tree, and then names its
// clumps. New histories have the same tree, so this covers any number of snapshots.
pub fn renumbering_changes_no_link(
  take first: History,
  take second: History,
  step: Int,
  clumps: [Clump],
  renumbered: [Clump],
) -> ProofOnly<Bool> fails BadSnapshot {
  proved require identical(first.tree, second.tree)
  proved require is_permutation(particles_of(clumps), particles_of(renumbered))
  claim if succeeds { result }

  var a = first, b = second
  proof same_snapshot(step, clumps, renumbered)
  a.add_snapshot(step, clumps)
  b.add_snapshot(step, renumbered)
  proof_only(identical(a.tree, b.tree))
}

proof fn same_snapshot(step: Int, clumps: [Clump], renumbered: [Clump]) {
  require is_permutation(particles_of(clumps), particles_of(renumbered))
  claim if unlabeled(step, clumps) returns a and unlabeled(step, renumbered) returns b {
    identical(a, b)
  }

  if unlabeled(step, clumps) returns a and unlabeled(step, renumbered) returns b {
    order_is_ignored(a, b)
  }
}

// Of the clumps that have the same descendant, only one continues.
pub proof fn only_one_continues(history: History, first: ClumpId, second: ClumpId, later: ClumpId) {
  require history.leads_to(first, later), history.leads_to(second, later)
  claim if history.fate(first) returns :continued and history.fate(second) returns :continued {
    first == second
  }

  prove if history.has(first)
      and history.has(second)
      and history.place_of(first) == history.place_of(second) {
    first == second
  }

  prove if history.fate(first) returns :continued and history.fate(second) returns :continued {
    history.place_of(first) == history.place_of(second)
  }
}

// A clump that reemerges within the gap has continued, so it isn't merged, merging or dissolved.
// Its descendant is the clump that it came back as, unless it had already been seen again, or it
// comes back exactly later on. If it's a piece that gave way to its parent's line there, it may
// have rejoined instead.
pub proof fn reemerging_is_not_merging(history: History, before: ClumpId, after: ClumpId) {
  require history.tree.reemerges(history.place_of(before), history.place_of(after))
  claim if history.fate(before) returns fate {
    fate == :continued
      or (fate == :rejoined
        and history.tree.gave_way(history.place_of(before), history.place_of(after)))
  }

  claim if history.descendant(before) returns next {
    next is some(id)
      and (id == after
        or id.step < after.step
        or history.tree.is_copy(history.place_of(before), history.place_of(id))
        or history.tree.gave_way(history.place_of(before), history.place_of(after)))
  }

  reemerging_keeps_line(history.tree, history.place_of(before), history.place_of(after))
}

// A galaxy's own list has each clump that has merged into its main line, as the catalog does.
pub proof fn no_merger_is_left_out(
  history: History,
  galaxy: ClumpId,
  secondary: ClumpId,
  remnant: ClumpId,
) {
  require history.leads_to(secondary, remnant), history.fate(secondary) returns :merged
  require history.main_line(galaxy) returns line and line.has(remnant)
  claim if history.mergers(galaxy) returns mergers {
    any merger in mergers { merger.secondary == secondary }
  }

  (tree, from, to) = (history.tree, history.place_of(secondary), history.place_of(remnant))
  if history.mergers(galaxy) returns mergers {
    prove history.labels.locate(galaxy) returns place
      and tree.main_line(place) returns _
      and tree.main_line(place).has(to)
    prove are_complete(tree, history.labels, mergers, to, :merged)
    prove history.labels.locate(secondary) returns place
      and place == from
      and tree.fate(place) returns _
      and tree.fate(place) == :merged
    prove any merger in mergers { history.place_of(merger.secondary) == from }
  }
}

// Proves that a clump that reemerges within the gap keeps its line.

part of tree

// Whether a clump goes to the one that it came back as, unless it had already been seen again. Or
// else it gave way to its parent's line there, and has joined that unless it's seen again.
pub spec fn Tree.keeps_line(self, from: Place, to: Place) -> Bool {
  any next: Place {
    (@is_seen_next_as(from, next)
        and (next == to or next.step < to.step or @is_copy(from, next) or @gave_way(from, to)))
      or (@gave_way(from, to)
        and @gave_way(from, next)
        and @links_to(from, next)
        and not @has_faint_link(from))
  }
}

// Whether two clumps have just the same particles.
pub spec fn Tree.is_copy(self, from: Place, to: Place) -> Bool {
  any first in @timeline.snapshots {
    any second in @timeline.snapshots {
      is_clump(from, first, from.index)
        and is_clump(to, second, to.index)
        and are_same(first.members[from.index], second.members[to.index])
    }
  }
}

pub proof fn reemerging_keeps_line(tree: Tree, from: Place, to: Place) {
  require tree.reemerges(from, to)
  claim tree.keeps_line(from, to)

  prove every at in 0..tree.timeline.snapshots.size {
    every later in 0..tree.timeline.snapshots.size {
      if tree.reemerges_between(at, later, from, to) { tree.keeps_line(from, to) }
    }
  } by {
    is_seen_by_then(tree, at, later, from, to)
  }
}

proof fn is_seen_by_then(tree: Tree, at: Int, later: Int, from: Place, to: Place) {
  require tree.reemerges_between(at, later, from, to)
  claim tree.keeps_line(from, to)

  (snapshots, rows) = (tree.timeline.snapshots, tree.sightings.rows)
  if not is_seen(snapshots, rows, at, from.index, later) { is_matched(tree, at, later, from, to) }

  end = tree.timeline.reach_end(at)
  prove not never_comes_back(snapshots[at].members[from.index], snapshots[at + 1..end]) by {
    prove identical(snapshots[at + 1..end][..later - at - 1], snapshots[at + 1..later])
    prove identical(snapshots[at + 1..end][later - at - 1], snapshots[later])
  }

  if tree.gave_way(from, to) {
    link_is_allowed(tree, at, from.index)
    prove has_given_way(snapshots, rows, at, from.index, end)
    return
  }

  // Now that it has a lookalike, only its exact return can replace its match.
  prove are_alike(snapshots[at].members[from.index], snapshots[later].members[to.index])
  prove every beyond in later + 1..end {
    every index, entry in rows[beyond].matches {
      if entry?.from == from {
        index < snapshots[beyond].members.size
          and are_same(snapshots[at].members[from.index], snapshots[beyond].members[index])
      }
    }
  } by {
    row_is_sound(tree, beyond)
  }

  row_is_sound(tree, later)
  has_no_others(tree, at, later, from, to)
  prove every index, clump in snapshots[later].members {
    if are_alike(snapshots[at].members[from.index], clump) { index == to.index }
  }

  link_is_allowed(tree, at, from.index)
  prove is_seen(snapshots, rows, at, from.index, end)
  if tree.generations[at].outcomes[from.index].link is some(link) {
    prove tree.is_seen_next_as(from, link.to)
    prove link.to == to or link.to.step < to.step or tree.is_copy(from, link.to)
  }
}

proof fn has_no_others(tree: Tree, at: Int, later: Int, from: Place, to: Place) {
  require tree.reemerges_between(at, later, from, to)
  claim from.index < tree.sightings.rows[at].matches.size
  claim every particle in tree.timeline.snapshots[at].members[from.index] {
    not is_visitor(tree.timeline.snapshots, tree.sightings.rows, at, later, particle)
      and not is_guest(tree.sightings.rows[at].matches[from.index], particle)
  } by {
    others_are_lent(tree, at, from.index, later, particle)
  }
}

proof fn is_matched(tree: Tree, at: Int, later: Int, from: Place, to: Place) {
  require tree.reemerges_between(at, later, from, to)
  require not is_seen(tree.timeline.snapshots, tree.sightings.rows, at, from.index, later)
  claim to.index < tree.sightings.rows[later].matches.size
    and tree.sightings.rows[later].matches[to.index] is some(found)
    and (found.from == from or found.gave_way == from)

  (snapshots, rows) = (tree.timeline.snapshots, tree.sightings.rows)
  start = tree.timeline.reach_start(later)
  span = span_before(tree.timeline, rows, later)
  members = snapshots[at].members[from.index]
  row_is_sound(tree, later)
  has_no_others(tree, at, later, from, to)
  prove every earlier in 0..at - start {
    every index, clump in span.snapshots[earlier].members {
      is_seen(span.snapshots, span.rows, earlier, index, later - start) or are_apart(clump, members)
    }
  }

  seen_in_span(snapshots, rows, span, start, at - start, from.index, later - start)
  prove span.reemerges_as(at - start, from.index, to.index)
  prove is_current(tree.timeline, rows, later)

  // An older clump that was back exactly would have lent it those particles.
  if rows[later].matches[to.index]?.from is some(older) and older.step < from.step {
    prove every earlier in start..at {
      if is_clump(older, snapshots[earlier], older.index) {
        not are_same(snapshots[earlier].members[older.index], snapshots[later].members[to.index])
      }
    } by {
      prove tree.is_missing(earlier, older.index, at)
      prove are_apart(snapshots[earlier].members[older.index], members)
    }

    prove not span.is_restored(older, to.index)
  }
}

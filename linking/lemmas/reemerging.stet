// Proves that a clump that reemerges within the gap keeps its line.

part of tree

// It goes to the clump that it came back as, unless it had already been seen again.
pub proof fn reemerging_keeps_line(tree: Tree, from: Place, to: Place) {
  require tree.reemerges(from, to)
  claim any next: Place {
    tree.is_seen_next_as(from, next) and (next == to or next.step < to.step)
  }

  prove every at in 0..tree.timeline.snapshots.size {
    every later in 0..tree.timeline.snapshots.size {
      if tree.reemerges_between(at, later, from, to) {
        any next: Place {
          tree.is_seen_next_as(from, next) and (next == to or next.step < to.step)
        }
      }
    }
  } by {
    is_seen_by_then(tree, at, later, from, to)
  }
}

proof fn is_seen_by_then(tree: Tree, at: Int, later: Int, from: Place, to: Place) {
  require tree.reemerges_between(at, later, from, to)
  claim any next: Place {
    tree.is_seen_next_as(from, next) and (next == to or next.step < to.step)
  }

  (snapshots, rows) = (tree.timeline.snapshots, tree.sightings.rows)
  if is_seen(snapshots, rows, at, from.index, later) {
    prove every between in at + 1..later {
      every index, entry in rows[between] {
        if entry is some(found) and found.from == from {
          any next: Place { tree.is_seen_next_as(from, next) and next.step < to.step }
        }
      }
    } by {
      prove tree.is_seen_next_as(from, Place { step: snapshots[between].step, index })
    }
  } else {
    is_matched(tree, at, later, from, to)
  }
}

proof fn is_matched(tree: Tree, at: Int, later: Int, from: Place, to: Place) {
  require tree.reemerges_between(at, later, from, to)
  require not is_seen(tree.timeline.snapshots, tree.sightings.rows, at, from.index, later)
  claim to.index < tree.sightings.rows[later].size
    and tree.sightings.rows[later][to.index] is some(found)
    and found.from == from

  (snapshots, rows) = (tree.timeline.snapshots, tree.sightings.rows)
  start = tree.timeline.reach_start(later)
  span = span_before(tree.timeline, rows, later)
  members = snapshots[at].members[from.index]
  row_is_sound(tree, at)
  row_is_sound(tree, later)
  prove every particle in members {
    not is_visitor(snapshots, rows, at, later, particle)
      and not is_guest(rows[at][from.index], particle)
  } by {
    others_are_lent(tree, at, from.index, later, particle)
  }

  prove every earlier in 0..at - start {
    every index, clump in span.snapshots[earlier].members {
      is_seen(span.snapshots, span.rows, earlier, index, later - start) or are_apart(clump, members)
    }
  }

  seen_in_span(snapshots, rows, span, start, at - start, from.index, later - start)
  prove span.has_return(at - start, from.index, to.index)
  prove is_current(tree.timeline, rows, later)
}

pub proof fn sighting_is_a_link(tree: Tree, from: Place, to: Place) {
  require tree.is_seen_next_as(from, to)
  claim tree.leads_to(from, to)

  prove every at, row in tree.sightings.rows {
    if tree.timeline.snapshots[at].step == to.step
        and 0 <= to.index < row.size
        and row[to.index]?.from == from {
      tree.leads_to(from, to)
    }
  } by {
    match_is_a_link(tree, at, to.index, from)
  }
}

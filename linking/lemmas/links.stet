// Carries what's proved of one span over to the whole tree.

part of tree

proof fn row_is_sound(tree: Tree, at: Int) {
  require 0 <= at < tree.timeline.snapshots.size
  claim is_sound(
    tree.timeline.snapshots,
    tree.sightings.rows,
    tree.timeline.reach_start(at),
    at,
    tree.sightings.rows[at].matches,
  )

  (snapshots, rows) = (tree.timeline.snapshots, tree.sightings.rows)
  start = tree.timeline.reach_start(at)
  span = span_before(tree.timeline, rows, at)
  prove is_sound(span.snapshots, span.rows, 0, at - start, rows[at].matches)
}

spec fn starts_at(span: Span, snapshots: [Snapshot], rows: [Row], start: Int) -> Bool {
  0 <= start
    and start + span.snapshots.size <= snapshots.size
    and start + span.rows.size <= rows.size
    and identical(span.snapshots, snapshots[start..start + span.snapshots.size])
    and identical(span.rows, rows[start..start + span.rows.size])
}

proof fn seen_in_span(
  snapshots: [Snapshot],
  rows: [Row],
  span: Span,
  start: Int,
  at: Int,
  index: Int,
  end: Int,
) {
  require starts_at(span, snapshots, rows, start), 0 <= at < end <= span.rows.size
  claim is_seen(span.snapshots, span.rows, at, index, end)
    == is_seen(snapshots, rows, start + at, index, start + end)
}

proof fn link_is_allowed(tree: Tree, at: Int, index: Int) {
  require 0 <= at < tree.timeline.snapshots.size,
    0 <= index < tree.generations[at].outcomes.size
      or 0 <= index < tree.timeline.snapshots[at].members.size
  claim tree.generations[at].outcomes.size == tree.timeline.snapshots[at].members.size
  claim is_allowed(
    tree.timeline.snapshots,
    tree.sightings.rows,
    at,
    index,
    tree.timeline.reach_end(at),
    tree.generations[at].outcomes[index].link,
  )

  (snapshots, rows) = (tree.timeline.snapshots, tree.sightings.rows)
  end = tree.timeline.reach_end(at)
  span = span_after(tree.timeline, rows, at)
  prove is_allowed(
    span.snapshots,
    span.rows,
    0,
    index,
    end - at,
    tree.generations[at].outcomes[index].link,
  )
}

// Visitors and guests are only ever the particles of older clumps that are missing.
proof fn others_are_lent(tree: Tree, at: Int, index: Int, end: Int, particle: u64) {
  require 0 <= at < end <= tree.timeline.snapshots.size,
    0 <= index < tree.sightings.rows[at].matches.size
  claim if is_guest(tree.sightings.rows[at].matches[index], particle) { tree.is_lent(at, particle) }
  claim if is_visitor(tree.timeline.snapshots, tree.sightings.rows, at, end, particle) {
    tree.is_lent(at, particle)
  }

  row_is_sound(tree, at)
  survivors_lend(tree, at, end - 1, particle)
  prove every later in at + 1..end {
    every entry in tree.sightings.rows[later].matches {
      if entry is some(found)
          and found.from.step < tree.timeline.snapshots[at].step
          and found.carried.has(particle) {
        tree.is_lent(at, particle)
      }
    }
  } by {
    row_is_sound(tree, later)
  }
}

proof fn survivors_lend(tree: Tree, at: Int, last: Int, particle: u64) {
  require 0 <= at < tree.timeline.snapshots.size, 0 <= last < tree.timeline.snapshots.size
  claim if is_carried(
    tree.sightings.rows[last].reprieves,
    tree.timeline.snapshots[at].step,
    tree.timeline.snapshots[at].step,
    particle,
  ) {
    tree.is_lent(at, particle)
  }

  if last > 0 { survivors_lend(tree, at, last - 1, particle) }

  (snapshots, rows) = (tree.timeline.snapshots, tree.sightings.rows)
  span = span_before(tree.timeline, rows, last)
  prove every reprieve in rows[last].reprieves {
    is_sound_reprieve(span.snapshots, span.rows, reprieve)
      or (last > 0 and rows[last - 1].reprieves.has(reprieve))
  }
}

proof fn debris_is_sound(tree: Tree, last: Int, place: Place) {
  require 0 <= last < tree.timeline.snapshots.size
  claim if is_debris(tree.sightings.rows[last], place.step, place.index) {
    is_second_hand(tree.timeline.snapshots, place)
  }

  if last > 0 { debris_is_sound(tree, last - 1, place) }

  (snapshots, rows) = (tree.timeline.snapshots, tree.sightings.rows)
  span = span_before(tree.timeline, rows, last)
  prove every debris in rows[last].debris {
    is_second_hand(span.snapshots, debris.place) or (last > 0 and rows[last - 1].debris.has(debris))
  }

  prove if is_second_hand(span.snapshots, place) { is_second_hand(snapshots, place) } by {
    prove every particle: u64 {
      if was_held(span.snapshots, place.step, particle) {
        was_held(snapshots, place.step, particle)
      }
    }
  }
}

proof fn link_is_right(tree: Tree, at: Int, place: Place) {
  require 0 <= at < tree.timeline.snapshots.size, tree.timeline.snapshots[at].step == place.step
  require 0 <= place.index < tree.generations[at].outcomes.size
  claim is_clump(place, tree.timeline.snapshots[at], place.index)
  claim if tree.generations[at].outcomes[place.index].link is some(link) {
    tree.can_link(place, link.to)
  } else {
    tree.has_vanished(place) or tree.could_be_taken_back(place) or tree.could_be_debris(place)
  }

  (snapshots, rows) = (tree.timeline.snapshots, tree.sightings.rows)
  end = tree.timeline.reach_end(at)
  link_is_allowed(tree, at, place.index)
  if tree.generations[at].outcomes[place.index].link is some(link) {
    prove every later in at + 1..end {
      if snapshots[later].step == link.to.step {
        snapshots[later].shares(link.to.index, snapshots[at].members[place.index])
          and tree.timeline.is_in_reach(at, later)
      }
    } by {
      row_is_sound(tree, later)
    }
  } else if is_debris(rows[end - 1], place.step, place.index) {
    debris_is_sound(tree, end - 1, place)
  } else if not could_be_taken_back(snapshots, rows, at, place.index, end) {
    prove every particle in snapshots[at].members[place.index] {
      tree.is_lent(at, particle)
        or every later in at + 1..end { snapshots[later].holder(particle) is none }
    } by {
      others_are_lent(tree, at, place.index, end, particle)
    }
  }
}

proof fn listed_progenitors_lead_there(tree: Tree, at: Int, to: Place) {
  require 0 <= at < tree.timeline.snapshots.size
  claim if tree.generations[at].by_descendant.get(to) is some(listed) {
    are_in_order(listed) and every from in listed {
      tree.links_to(from, to) and from.step == tree.timeline.snapshots[at].step
    }
  }

  claim if tree.generations[at].best_by_descendant.get(to)?.from is some(from) {
    tree.links_to(from, to)
  }
}

proof fn progenitor_is_listed(tree: Tree, at: Int, from: Place, to: Place) {
  require 0 <= at < tree.timeline.snapshots.size, tree.timeline.snapshots[at].step == from.step
  require tree.links_to(from, to)
  claim tree.generations[at].best_by_descendant.has(to) and tree.can_link(from, to)
  claim tree.generations[at].by_descendant.get(to) is some(listed) and listed.has(from)

  link_is_right(tree, at, from)
  prove tree.generations[at].lists_all()
  prove tree.generations[at].is_indexed(from.step)
}

proof fn link_goes_forward(tree: Tree, from: Place, to: Place) {
  require tree.links_to(from, to)
  claim from.step < to.step
}

// Proves that a link is faint only if no clump has a tenth of the core, in terms of the whole tree.

part of tree

proof fn faintness_is_right(tree: Tree, at: Int, place: Place) {
  require 0 <= at < tree.timeline.snapshots.size, tree.timeline.snapshots[at].step == place.step
  require 0 <= place.index < tree.generations[at].outcomes.size
  claim if tree.generations[at].outcomes[place.index].link is some(link) {
    if link.is_faint {
      tree.is_scattered(place)
    } else {
      tree.has_a_tenth(place, link.to)
        or tree.is_seen_next_as(place, link.to)
        or tree.gave_way(place, link.to)
    }
  }

  (snapshots, rows) = (tree.timeline.snapshots, tree.sightings.rows)
  end = tree.timeline.reach_end(at)
  span = span_after(tree.timeline, rows, at)
  link_is_allowed(tree, at, place.index)
  link = tree.generations[at].outcomes[place.index].link else return
  if not link.is_faint and (tree.is_seen_next_as(place, link.to) or tree.gave_way(place, link.to)) {
    return
  }

  members = snapshots[at].members[place.index]
  prove is_weighed(span, place.index, link)
  seen_in_span(snapshots, rows, span, at, 0, place.index, end - at)
  prove is_seen(span.snapshots, span.rows, 0, place.index, end - at)
    or not has_given_way(span.snapshots, span.rows, 0, place.index, end - at)
  prove link.is_faint
    or not is_seen_as(span.snapshots, span.rows, 0, place.index, end - at, link.to)
  prove every particle in members {
    if is_visitor(span.snapshots, span.rows, 0, end - at, particle)
        or is_guest(span.rows[0].matches[place.index], particle) {
      tree.is_lent(at, particle)
    }
  } by {
    others_are_lent(tree, at, place.index, end, particle)
  }

  prove every core: List<u64> {
    if tree.could_be_core(at, place.index, core) and is_judged_by(span.snapshots[1..], link, core) {
      if link.is_faint { tree.is_scattered(place) } else { tree.has_a_tenth(place, link.to) }
    }
  } by {
    prove identical(span.snapshots[1..], snapshots[at + 1..end])
    core_decides(tree, at, place, link, core)
  }
}

spec fn Tree.could_be_core(self, at: Int, index: Int, core: [u64]) -> Bool {
  snapshot = @timeline.snapshots.get(at) else return false
  members = snapshot.members.get(index) else return false
  is_part_of(core, members)
    and has_no_repeats(core)
    and every particle in members { core.has(particle) or @is_lent(at, particle) }
}

proof fn core_decides(tree: Tree, at: Int, place: Place, link: Link, core: [u64]) {
  require tree.could_be_core(at, place.index, core), tree.timeline.snapshots[at].step == place.step
  require is_judged_by(tree.timeline.snapshots[at + 1..tree.timeline.reach_end(at)], link, core)
  claim if link.is_faint { tree.is_scattered(place) } else { tree.has_a_tenth(place, link.to) }

  (snapshots, members) = (tree.timeline.snapshots, tree.timeline.snapshots[at].members[place.index])
  unlent = tree.unlent(at, members)
  part_is_smaller(core, members)
  part_is_smaller(unlent, core)
  prove every snapshot in snapshots {
    every clump in snapshot.members {
      unlent.count(particle => clump.has(particle))
        <= core.count(particle => clump.has(particle))
        <= members.count(particle => clump.has(particle))
    }
  } by {
    // The core has all that wasn't lent, and nothing but members.
    part_shares_less(unlent, core, clump)
    part_shares_less(core, members, clump)
  }
}

proof fn part_shares_less(part: [u64], whole: [u64], clump: [u64]) {
  require has_no_repeats(part), is_part_of(part, whole)
  claim part.count(particle => clump.has(particle)) <= whole.count(particle => clump.has(particle))

  part_is_smaller(
    part.filter(particle => clump.has(particle)),
    whole.filter(particle => clump.has(particle)),
  )
}

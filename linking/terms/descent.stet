// The terms in which claims describe the links that are chosen.

part of descent

// Whether a link is one that this clump may have, given the snapshots before the position `end`.
// It goes to the clump's next sighting, or if there's none, to a clump that has some of it. It's
// only missing if all that later clumps have of it are visitors and guests, or if it's a scrap.
// A piece that gave way to its parent's line goes where that did. A clump that never comes back may
// pass over its sighting.
pub spec fn is_allowed(
  snapshots: [Snapshot],
  rows: [Row],
  at: Int,
  index: Int,
  end: Int,
  link: Link?,
) -> Bool {
  if not (0 <= at < end <= min(snapshots.size, rows.size)
      and 0 <= index < min(snapshots[at].members.size, rows[at].matches.size)) {
    return false
  }

  members = snapshots[at].members[index]
  if is_seen(snapshots, rows, at, index, end) {
    link is some(chosen)
      and ((not chosen.is_faint and is_seen_as(snapshots, rows, at, index, end, chosen.to))
        or (never_comes_back(members, snapshots[at + 1..end])
          and has_some(snapshots, at, end, chosen.to, members)))
  } else if has_given_way(snapshots, rows, at, index, end) {
    link is some(chosen) and not chosen.is_faint and any piece: Place {
      is_clump(piece, snapshots[at], index)
        and gave_way_at(snapshots, rows, at, end, piece, chosen.to)
    }
  } else if link is some(chosen) {
    has_some(snapshots, at, end, chosen.to, members)
  } else {
    could_be_taken_back(snapshots, rows, at, index, end)
      or is_debris(rows[end - 1], snapshots[at].step, index)
      or every particle in members {
        is_visitor(snapshots, rows, at, end, particle)
          or is_guest(rows[at].matches[index], particle)
          or every later in at + 1..end { snapshots[later].holder(particle) is none }
      }
  }
}

// Whether `to` is between the two positions, and has some of the particles.
spec fn has_some(snapshots: [Snapshot], at: Int, end: Int, to: Place, particles: [u64]) -> Bool {
  any later in at + 1..end {
    0 <= later < snapshots.size
      and snapshots[later].step == to.step
      and snapshots[later].shares(to.index, particles)
  }
}

// Whether a link that no match made was judged by a core that lacks only its visitors and guests.
pub spec fn is_weighed(span: Span, index: Int, link: Link?) -> Bool {
  opaque
  (snapshots, rows) = (span.snapshots, span.rows)
  if rows.size == 0 or not (0 <= index < min(snapshots[0].members.size, rows[0].matches.size)) {
    return false
  }

  chosen = link else return true
  if is_seen(snapshots, rows, 0, index, rows.size) {
    if not chosen.is_faint and is_seen_as(snapshots, rows, 0, index, rows.size, chosen.to) {
      return true
    }
  } else if has_given_way(snapshots, rows, 0, index, rows.size) {
    return true
  }

  members = snapshots[0].members[index]
  any core: List<u64> {
    is_part_of(core, members)
      and has_no_repeats(core)
      and is_judged_by(snapshots[1..], chosen, core)
      and every particle in members {
        core.has(particle)
          or is_visitor(snapshots, rows, 0, rows.size, particle)
          or is_guest(rows[0].matches[index], particle)
      }
  }
}

// Whether a link has a tenth of the core, or else is faint, and no other link would have a tenth.
pub spec fn is_judged_by(snapshots: [Snapshot], link: Link, core: [u64]) -> Bool {
  opaque
  if link.is_faint {
    every snapshot in snapshots {
      every clump in snapshot.members {
        10 * core.count(particle => clump.has(particle)) < core.size
      }
    }
  } else {
    any snapshot in snapshots {
      is_clump(link.to, snapshot, link.to.index)
        and 10 * core.count(particle => snapshot.members[link.to.index].has(particle)) >= core.size
    }
  }
}

// Whether there's an outcome for each clump of the span's first snapshot, with a link that's
// allowed.
pub spec fn are_allowed(span: Span, outcomes: [Outcome]) -> Bool {
  outcomes.size == span.snapshots[0].members.size
    and if span.rows.size == span.snapshots.size and span.rows[0].matches.size == outcomes.size {
      every index, outcome in outcomes {
        is_allowed(span.snapshots, span.rows, 0, index, span.rows.size, outcome.link)
          and is_weighed(span, index, outcome.link)
      }
    }
}

// Whether every snapshot of the span has been matched.
spec fn has_all_rows(span: Span) -> Bool {
  span.rows.size == span.snapshots.size
    and span.rows[0].matches.size == span.snapshots[0].members.size
}

// Whether these are the own particles and the next sighting of a clump in the first snapshot.
spec fn is_known(span: Span, index: Int, own: [u64], sighting: Place?) -> Bool {
  (snapshots, rows) = (span.snapshots, span.rows)
  members = snapshots[0].members.get(index) else return false
  is_part_of(own, members)
    and has_no_repeats(own)
    and (every particle in members {
      own.has(particle) or is_visitor(snapshots, rows, 0, rows.size, particle)
    })
    and if sighting is some(to) {
      is_seen_as(snapshots, rows, 0, index, rows.size, to)
    } else {
      not is_seen(snapshots, rows, 0, index, rows.size)
    }
}

// Whether a clump of the first snapshot could be a scrap of either kind.
spec fn could_be_scrap(span: Span, index: Int) -> Bool {
  could_be_taken_back(span.snapshots, span.rows, 0, index, span.rows.size)
    or (span.rows.size > 0
      and is_debris(span.rows[span.rows.size - 1], span.snapshots[0].step, index))
}

spec fn is_share(snapshots: [Snapshot], link: Link, particles: [u64]) -> Bool {
  any snapshot in snapshots {
    snapshot.step == link.to.step
      and snapshot.shares(link.to.index, particles)
      and link.shared == particles.count(particle => snapshot.members[link.to.index].has(particle))
  }
}

spec fn are_lost(snapshots: [Snapshot], particles: [u64]) -> Bool {
  every snapshot in snapshots {
    every particle in particles { snapshot.holder(particle) is none }
  }
}

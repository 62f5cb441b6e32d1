// The terms in which claims describe matches. They take a run of snapshots and its rows, which may
// be a span or the whole timeline, and name a clump by a position in that run and an index.

import /linking/descent { Reprieve }
import /linking/row { Match, Matches, Row }
import /linking/snapshot { Snapshot }
import ./particles { are_alike, are_same, has_no_lookalike, is_part_of }
import /linking/timeline { Place }

// Whether a clump has been seen again before the position `end`.
pub spec fn is_seen(snapshots: [Snapshot], rows: [Row], at: Int, index: Int, end: Int) -> Bool {
  any later in at + 1..end {
    0 <= at
      and later < rows.size
      and at < snapshots.size
      and is_sighting_in(rows[later].matches, snapshots[at], index)
  }
}

pub spec fn is_sighting_in(row: Matches, snapshot: Snapshot, index: Int) -> Bool {
  any entry in row {
    entry is some(found) and is_clump(found.from, snapshot, index)
  }
}

pub spec fn is_clump(place: Place, snapshot: Snapshot, index: Int) -> Bool {
  place.step == snapshot.step and place.index == index and 0 <= index < snapshot.members.size
}

pub spec fn has_match(row: Matches, from: Place) -> Bool {
  any entry in row { entry is some(found) and found.from == from }
}

// Whether no earlier clump is matched twice.
pub spec fn is_one_to_one(row: Matches) -> Bool {
  every later in 0..row.size {
    every earlier in 0..later {
      if row[earlier] is some(first) and row[later] is some(second) { first.from != second.from }
    }
  }
}

pub spec fn has_same_matches(row: Matches, other: Matches) -> Bool {
  row.size == other.size and every index in 0..row.size {
    if row[index] is some(found) {
      other[index] is some(same)
        and same.from == found.from
        and same.carried == found.carried
        and same.first_seen == found.first_seen
        and same.abandons == found.abandons
        and same.gave_way == found.gave_way
    } else {
      other[index] is none
    }
  }
}

// Whether the row for the snapshot at `at` only matches clumps from `start` on that were missing,
// or may match again, each at most once, and only takes their particles to be visitors or guests.
pub spec fn is_sound(
  snapshots: [Snapshot],
  rows: [Row],
  start: Int,
  at: Int,
  row: Matches,
) -> Bool {
  0 <= start <= at < snapshots.size
    and row.size == snapshots[at].members.size
    and is_one_to_one(row)
    and (every index, entry in row {
      if entry is some(found) {
        any earlier in start..at {
          is_clump(found.from, snapshots[earlier], found.from.index)
            and (not is_seen(snapshots, rows, earlier, found.from.index, at)
              or may_match_again(snapshots, rows, earlier, found.from.index, at, index))
            and snapshots[at].shares(index, snapshots[earlier].members[found.from.index])
            and is_part_of(found.carried, snapshots[earlier].members[found.from.index])
        }
      }
    })
    and (every index, entry in row {
      if entry?.gave_way is some(piece) {
        any earlier in start..at {
          is_clump(piece, snapshots[earlier], piece.index)
            and snapshots[at].shares(index, snapshots[earlier].members[piece.index])
        }
      }
    })
    and every entry in row {
      if entry is some(found) {
        every guest in found.guests {
          any earlier in start..at {
            any index, clump in snapshots[earlier].members {
              is_part_of(guest.core, clump)
                and not is_seen(snapshots, rows, earlier, index, at)
                and not is_sighting_in(row, snapshots[earlier], index)
            }
          }
        }
      }
    }
}

// Whether the clump `to` at `later` is the first to be like this one, apart from any visitors and
// guests, or else has exactly its particles.
spec fn may_match_again(
  snapshots: [Snapshot],
  rows: [Row],
  at: Int,
  index: Int,
  later: Int,
  to: Int,
) -> Bool {
  if not (0 <= at < later < snapshots.size and at < rows.size) { return false }
  clump = snapshots[at].members.get(index) else return false
  after = snapshots[later].members.get(to) else return false
  if are_same(clump, after) { return true }
  has_no_lookalike(clump, snapshots[at + 1..later])
    and (are_alike(clump, after) or any particle in clump {
      is_visitor(snapshots, rows, at, later, particle)
        or (index < rows[at].matches.size and is_guest(rows[at].matches[index], particle))
    })
}

// Whether a link carries the particle over the snapshot at `at`, to a position before `end`.
pub spec fn is_visitor(
  snapshots: [Snapshot],
  rows: [Row],
  at: Int,
  end: Int,
  particle: u64,
) -> Bool {
  0 <= at < snapshots.size and goes_back(snapshots, rows, at, end, snapshots[at].step, particle)
}

// The same, for a galaxy that was already hidden at the step `hidden_by`.
pub spec fn goes_back(
  snapshots: [Snapshot],
  rows: [Row],
  at: Int,
  end: Int,
  hidden_by: Int,
  particle: u64,
) -> Bool {
  (0 <= at < snapshots.size
      and 0 < end <= rows.size
      and is_carried(rows[end - 1].reprieves, hidden_by, snapshots[at].step, particle))
    or any later in at + 1..end {
      0 <= at and later < rows.size and any entry in rows[later].matches {
        entry is some(found) and found.from.step < hidden_by and found.carried.has(particle)
      }
    }
}

// Whether a survivor carries the particle from before the step `hidden_by` to after `step`.
pub spec fn is_carried(reprieves: [Reprieve], hidden_by: Int, step: Int, particle: u64) -> Bool {
  any reprieve in reprieves {
    reprieve.reason is :survival(carried)
      and reprieve.from.step < hidden_by
      and step < reprieve.link.to.step
      and carried.has(particle)
  }
}

// Whether a survivor has no match in these rows, and only carries its own particles.
pub spec fn is_sound_reprieve(snapshots: [Snapshot], rows: [Row], reprieve: Reprieve) -> Bool {
  if reprieve.reason is :survival(carried) {
    is_unmatched(snapshots, rows, reprieve.from, carried)
      and any snapshot in snapshots { snapshot.step == reprieve.link.to.step }
  }
}

// Whether a clump has these particles, and no match in these rows.
pub spec fn is_unmatched(
  snapshots: [Snapshot],
  rows: [Row],
  place: Place,
  particles: [u64],
) -> Bool {
  any at, snapshot in snapshots {
    is_clump(place, snapshot, place.index)
      and not is_seen(snapshots, rows, at, place.index, rows.size)
      and is_part_of(particles, snapshot.members[place.index])
  }
}

pub spec fn is_guest(entry: Match?, particle: u64) -> Bool {
  entry is some(found) and any guest in found.guests { guest.core.has(particle) }
}

// The step at which a clump's galaxy was first seen, unless that was long ago.
pub spec fn first_step(snapshot: Snapshot, entry: Match?) -> Int? {
  if entry is some(found) { found.first_seen?.step } else { snapshot.step }
}

// Whether a match leaves its galaxy as old as it was. If all do, no `first_step` is later than a
// sighting that leads to its clump.
pub spec fn keeps_age(snapshots: [Snapshot], rows: [Row], from: Place, first_seen: Int?) -> Bool {
  if first_seen is some(step) {
    any at in 0..min(snapshots.size, rows.size) {
      snapshots[at].step == from.step
        and 0 <= from.index < rows[at].matches.size
        and first_step(snapshots[at], rows[at].matches[from.index]) is some(known)
        and step <= known
    }
  }
}

// Whether a clump is on a branch that began at `first_seen`.
pub spec fn is_abandoned(rows: [Row], step: Int, index: Int, first_seen: Int) -> Bool {
  any row in rows {
    any entry in row.matches {
      entry?.abandons is some(branch)
        and branch.sightings.any(place => place.step == step and place.index == index)
        and branch.first_seen == first_seen
    }
  }
}

// Whether more than half of a clump goes back to galaxies that were hidden before it was first
// seen. If its galaxy has left it, that one's sightings don't count.
pub spec fn could_be_taken_back(
  snapshots: [Snapshot],
  rows: [Row],
  at: Int,
  index: Int,
  end: Int,
) -> Bool {
  if not (0 <= at < end <= min(snapshots.size, rows.size)) { return false }
  if not (0 <= index < min(snapshots[at].members.size, rows[at].matches.size)) { return false }
  members = snapshots[at].members[index]
  any step: Int {
    (first_step(snapshots[at], rows[at].matches[index]) == step
        or is_abandoned(rows[at..end], snapshots[at].step, index, step))
      and 2 * members.count(particle => goes_back(snapshots, rows, at, end, step, particle))
        > members.size
  }
}

// Whether more than half of a clump was in older clumps.
pub spec fn is_second_hand(snapshots: [Snapshot], place: Place) -> Bool {
  opaque
  any snapshot in snapshots {
    is_clump(place, snapshot, place.index)
      and was_mostly_held(snapshots, place.step, snapshot.members[place.index])
  }
}

pub spec fn was_mostly_held(snapshots: [Snapshot], step: Int, particles: [u64]) -> Bool {
  2 * particles.count(particle => was_held(snapshots, step, particle)) > particles.size
}

// Whether a clump had the particle before a step.
pub spec fn was_held(snapshots: [Snapshot], step: Int, particle: u64) -> Bool {
  any snapshot in snapshots {
    snapshot.step < step and snapshot.holder(particle) is not none
  }
}

// Whether a row takes a clump for debris.
pub spec fn is_debris(row: Row, step: Int, index: Int) -> Bool {
  any debris in row.debris { debris.place.step == step and debris.place.index == index }
}

// Whether the clump at `to`, which is before the position `end`, is a new sighting of this one.
pub spec fn is_seen_as(
  snapshots: [Snapshot],
  rows: [Row],
  at: Int,
  index: Int,
  end: Int,
  to: Place,
) -> Bool {
  any later in at + 1..end {
    0 <= at
      and later < rows.size
      and later < snapshots.size
      and snapshots[later].step == to.step
      and 0 <= to.index < rows[later].matches.size
      and rows[later].matches[to.index] is some(found)
      and is_clump(found.from, snapshots[at], index)
  }
}

// Whether a clump is matched here, or would have been but for its parent's line.
pub spec fn is_matched_or_gave_way(entry: Match?, snapshot: Snapshot, index: Int) -> Bool {
  entry is some(found)
    and (is_clump(found.from, snapshot, index)
      or (found.gave_way is some(piece) and is_clump(piece, snapshot, index)))
}

// Whether a piece gave way to its parent's line at `to`, which is between the two positions.
pub spec fn gave_way_at(
  snapshots: [Snapshot],
  rows: [Row],
  at: Int,
  end: Int,
  piece: Place,
  to: Place,
) -> Bool {
  any later in at + 1..end {
    0 <= later < min(rows.size, snapshots.size)
      and snapshots[later].step == to.step
      and 0 <= to.index < rows[later].matches.size
      and rows[later].matches[to.index]?.gave_way == piece
  }
}

pub spec fn has_given_way(
  snapshots: [Snapshot],
  rows: [Row],
  at: Int,
  index: Int,
  end: Int,
) -> Bool {
  any later in at + 1..end {
    0 <= at < snapshots.size and later < rows.size and any entry in rows[later].matches {
      entry?.gave_way is some(piece) and is_clump(piece, snapshots[at], index)
    }
  }
}

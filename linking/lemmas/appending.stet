// Proves that what has been called merged or dissolved stays so as the simulation goes on.

part of tree

pub spec fn Tree.has_appended(self, before: Tree) -> Bool {
  @timeline.has_gained(before.timeline, before.timeline.snapshots.size)
}

// The clump keeps its fate, its descendant and its mass.
pub proof fn appending_takes_nothing_back(before: Tree, after: Tree, place: Place) {
  require after.has_appended(before)
  claim if before.fate(place) returns was and was is :merged | :dissolved {
    (if after.fate(place) returns now { now == was })
      and if before.outcome(place) returns first and after.outcome(place) returns second {
        first == second
      }
  }

  prove every at, snapshot in before.timeline.snapshots {
    if before.has_run_out(snapshot.step) {
      identical(after.generations[at], before.generations[at])
    }
  } by {
    generation_is_final(before, after, at)
  }

  rows_are_kept(
    before.timeline, before.sightings.rows, after.timeline, after.sightings.rows,
    before.sightings.rows.size,
  )

  if before.descendant(place) returns link and link is some(to) {
    at = before.timeline.position(to)
    start = before.timeline.reach_start(at)
    reach_is_kept(before.timeline, after.timeline, before.timeline.snapshots.size, at)
    prove if every i in start..at { before.has_run_out(before.timeline.snapshots[i].step) } {
      identical(after.generations[start..at], before.generations[start..at])
    }
  }
}

proof fn generation_is_final(before: Tree, after: Tree, at: Int) {
  require after.has_appended(before), 0 <= at < before.timeline.snapshots.size
  require before.has_run_out(before.timeline.snapshots[at].step)
  claim identical(after.generations[at], before.generations[at])

  (old_rows, rows) = (before.sightings.rows, after.sightings.rows)
  rows_are_kept(before.timeline, old_rows, after.timeline, rows, old_rows.size)
  prove not after.timeline.is_in_reach(at, old_rows.size)
  reach_is_kept(before.timeline, after.timeline, old_rows.size, at)
}

// Tells which galaxy a new one has split off from.

import ./matching { is_most }
import ./snapshot { Snapshot }
import ./timeline { Place, is_within_gap }

// Takes a galaxy's first clump. Returns the clump of the snapshot just before that had most of it,
// if a piece of that one could still rejoin it at `step`.
pub fn parent_of(snapshots: [Snapshot], max_gap: u64, first: Place, step: Int) -> Place? {
  at = snapshots.partition_point(snapshot => snapshot.step < first.step)
  before = try snapshots.get(at - 1)
  if not is_within_gap(max_gap, before.step, step) { return none }

  members = snapshots[at].members[first.index]
  top = try before.top_holder(members)
  if is_most(top.shared, members.size) {
    Place { step: before.step, index: top.index }
  } else {
    none
  }
}

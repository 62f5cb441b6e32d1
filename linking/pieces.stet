// Tells which galaxy a new one has split off from.

import ./matching { core_of, is_faint, is_most }
import ./snapshot { Snapshot }
import ./span { Span }
import ./timeline { Place, is_within_gap }

// Takes a galaxy's first clump. Returns the clump of the snapshot just before that had most of it,
// if a piece of that one could still rejoin it at `step`.
pub fn parent_of(snapshots: [Snapshot], max_gap: u64, first: Place, step: Int) -> Place? {
  at = snapshots.partition_point(snapshot => snapshot.step < first.step)
  before = try snapshots.get(at - 1)
  if not is_within_gap(max_gap, before.step, step) { return none }

  members = snapshots[at].members[first.index]
  top = try before.top_holder(members)
  if is_most(top.shared, members.size) {
    Place { step: before.step, index: top.index }
  } else {
    none
  }
}

// Returns the host that each clump of the snapshot at `at` is a part of, by the clump's index. Most
// of a part was in the host just before, and at least a tenth of it is the host's core. Without
// that, it's only guests that have left together.
pub fn hosts_by_part(span: Span, at: Int) -> Map<Int, Place> {
  before = span.snapshots.get(at - 1) else return Map()
  after = span.snapshots[at]
  var hosts = Map<Int, Place>()
  for index, members in before.members {
    guests = span.guests(at - 1, index)
    if guests.is_empty() { continue }

    of_core = after.count_by_holder(core_of(members, guests))
    for part, shared in after.count_by_holder(members) {
      clump = after.members[part]
      if is_most(shared, clump.size) and not is_faint(of_core.get(part) else 0, clump) {
        hosts[part] = Place { step: before.step, index }
      }
    }
  }

  hosts
}

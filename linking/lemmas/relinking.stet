// Proves that relinking after an insertion gives the tree that linking from the start would.

part of tree

// A generation stays as it is if nothing in its span changes, wherever that span has moved to.
proof fn same_span(
  generation: Generation,
  before: Timeline,
  old_rows: List<Row>,
  was_at: Int,
  timeline: Timeline,
  rows: List<Row>,
  at: Int,
) {
  require is_chosen(generation, before, old_rows, was_at), before.max_gap == timeline.max_gap
  require 0 <= was_at < old_rows.size == before.snapshots.size,
    0 <= at < rows.size == timeline.snapshots.size
  require timeline.reach_end(at) - at == before.reach_end(was_at) - was_at
  require every i in at..timeline.reach_end(at) {
    identical(timeline.snapshots[i], before.snapshots[i - at + was_at])
      and identical(rows[i], old_rows[i - at + was_at])
  }

  claim is_chosen(generation, timeline, rows, at)
}

// Trees that were given the same snapshots, in any order, are the same, whenever they were ended.
pub proof fn insertion_order_is_ignored(first: Tree, second: Tree) {
  require first.timeline.max_gap == second.timeline.max_gap, first.has_ended == second.has_ended
  require is_permutation(first.timeline.snapshots, second.timeline.snapshots)
  claim identical(first, second)

  permutation_sorted(first.timeline.snapshots, second.timeline.snapshots, (a, b) => a.step < b.step)
  rows_are_determined(
    first.timeline, first.sightings.rows, second.sightings.rows, first.sightings.rows.size,
  )
}

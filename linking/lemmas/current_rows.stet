// Lemmas about rows that are up to date.

part of sightings

// A row stays current if nothing in its span changes, wherever that span has moved to.
proof fn same_span(
  before: Timeline,
  old_rows: List<Row>,
  was_at: Int,
  timeline: Timeline,
  rows: List<Row>,
  at: Int,
) {
  require is_current(before, old_rows, was_at), before.max_gap == timeline.max_gap
  require 0 <= was_at < old_rows.size == before.snapshots.size,
    0 <= at < rows.size == timeline.snapshots.size
  require at - timeline.reach_start(at) == was_at - before.reach_start(was_at)
  require every i in timeline.reach_start(at)..at + 1 {
    identical(timeline.snapshots[i], before.snapshots[i - at + was_at])
      and identical(rows[i], old_rows[i - at + was_at])
  }

  claim is_current(timeline, rows, at)
}

// A timeline has only one list of rows that's current.
pub proof fn rows_are_determined(
  timeline: Timeline,
  first: List<Row>,
  second: List<Row>,
  count: Int,
) {
  require are_current(timeline, first), are_current(timeline, second), 0 <= count <= first.size
  claim every at in 0..count { identical(first[at], second[at]) }

  if count > 0 { rows_are_determined(timeline, first, second, count - 1) }
}

// A snapshot that's appended changes no earlier row.
pub proof fn rows_are_kept(
  before: Timeline,
  old_rows: List<Row>,
  timeline: Timeline,
  rows: List<Row>,
  count: Int,
) {
  require are_current(before, old_rows), are_current(timeline, rows)
  require timeline.has_gained(before, old_rows.size), 0 <= count <= old_rows.size
  claim every at in 0..count { identical(rows[at], old_rows[at]) }

  if count > 0 {
    rows_are_kept(before, old_rows, timeline, rows, count - 1)

    // The last of these rows is reached by the same snapshots as before.
    reach_is_kept(before, timeline, old_rows.size, count - 1)

    // Their rows are kept, so it's worked out from the same span.
    same_span(before, old_rows, count - 1, timeline, rows, count - 1)
  }
}

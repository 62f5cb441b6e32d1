// Keeps the matches of all snapshots, which chain the sightings of each galaxy together.

part lemmas/current_rows

import ./row { Row }
import ./span { Span, span_before }
import ./timeline { Place, Timeline, reach_is_kept }

// Has a row for each snapshot of the timeline.
pub type Sightings { pub readonly rows: List<Row> }

pub fn Sightings.new() -> Sightings { Sightings { rows: [] } }

// Whether each row is what matching its snapshot would give now.
pub spec fn are_current(timeline: Timeline, rows: List<Row>) -> Bool {
  rows.size == timeline.snapshots.size
    and every at in 0..rows.size { is_current(timeline, rows, at) }
}

pub spec fn is_current(timeline: Timeline, rows: List<Row>, at: Int) -> Bool {
  opaque
  0 <= at < rows.size == timeline.snapshots.size
    and identical(row_for(span_before(timeline, rows, at)), some(rows[at]))
}

// To a proof, this is none if the matching panics.
pub fn row_for(span: Span) -> Row? { span.last_row() }

// Catches up with a snapshot that the timeline has gained at `at`. Returns the position of the last
// row that changed.
pub fn Sightings.insert(
  edit self,
  timeline: Timeline,
  at: Int,
  before: ProofOnly<Timeline>,
) -> Int {
  proved require timeline.has_gained(before, at), are_current(before, @rows)
  claim are_current(timeline, @rows)
  claim at <= result < @rows.size
  claim every kept in 0..at { identical(@rows[kept], (old @rows)[kept]) }
  claim every kept in result + 1..@rows.size { identical(@rows[kept], (old @rows)[kept - 1]) }

  spec old_rows = @rows
  @rows.insert(at, Row {})
  prove every kept in 0..at { is_current(timeline, @rows, kept) } by {
    reach_is_kept(before, timeline, at, kept)
  }

  // A row depends only on the snapshots and rows that reach it. So a change can be passed on well
  // beyond the gap, but it dies out once all that it reaches has stayed the same.
  var last_changed = at, later = at
  while later < timeline.reach_end(last_changed) {
    invariant @rows.size == timeline.snapshots.size and at <= last_changed <= later <= @rows.size

    // The rows so far are up to date, and none after `last_changed` has been touched.
    invariant every done in 0..later { is_current(timeline, @rows, done) }
    invariant every kept in last_changed + 1..@rows.size {
      identical(@rows[kept], old_rows[kept - 1])
    }

    spec so_far = @rows
    row = span_before(timeline, @rows, later).last_row()
    if row != @rows[later] {
      @rows[later] = row
      last_changed = later
    }

    prove is_current(timeline, @rows, later)
    prove every done in 0..later { is_current(timeline, @rows, done) } by {
      same_span(timeline, so_far, done, timeline, @rows, done)
    }

    later += 1
  }

  prove every kept in later..@rows.size { is_current(timeline, @rows, kept) } by {
    // Nothing that changed is in the span of a row that the loop didn't get to.
    prove timeline.reach_start(kept) > last_changed
    same_span(before, old_rows, kept - 1, timeline, @rows, kept)
  }

  last_changed
}

pub fn Sightings.truncate(edit self, size: Size) { @rows.truncate(size) }

pub fn Sightings.previous(self, timeline: Timeline, place: Place) -> Place? {
  @rows[timeline.position(place)].matches[place.index]?.from
}

pub fn Sightings.gave_way(self, timeline: Timeline, place: Place) -> Place? {
  @rows[timeline.position(place)].matches[place.index]?.gave_way
}

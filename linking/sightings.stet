// Keeps the matches of all snapshots, which chain the sightings of each galaxy together.

import ./matching { Row }
import ./span { Span }
import ./timeline { Place, Timeline }

// Has a row for each snapshot of the timeline.
pub type Sightings { pub readonly rows: List<Row> }

pub fn Sightings.new() -> Sightings { Sightings { rows: [] } }

// Catches up with a snapshot that the timeline has gained at `at`. Returns the position of the last
// row that changed.
pub fn Sightings.insert(edit self, timeline: Timeline, at: Int) -> Int {
  @rows.insert(at, span_before(timeline, @rows, at).match_last())

  // A row depends only on the snapshots and rows that reach it. So a change can be passed on well
  // beyond the gap, but it dies out once all that it reaches has stayed the same.
  var last_changed = at, later = at + 1
  while later < timeline.reach_end(last_changed) {
    row = span_before(timeline, @rows, later).match_last()
    if row != @rows[later] {
      @rows[later] = row
      last_changed = later
    }

    later += 1
  }

  last_changed
}

// The snapshot at `at`, after those that reach it.
pub fn span_before(timeline: Timeline, rows: [Row], at: Int) -> Span {
  start = timeline.reach_start(at)
  Span {
    max_gap: timeline.max_gap,
    snapshots: timeline.snapshots[start..at + 1],
    rows: rows[start..at],
  }
}

// The snapshot at `at`, and those that it reaches.
pub fn span_after(timeline: Timeline, rows: [Row], at: Int) -> Span {
  end = timeline.reach_end(at)
  Span { max_gap: timeline.max_gap, snapshots: timeline.snapshots[at..end], rows: rows[at..end] }
}

pub fn Sightings.previous(self, timeline: Timeline, place: Place) -> Place? {
  @rows[timeline.position(place)][place.index]?.from
}

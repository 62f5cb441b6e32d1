// Keeps the matches of all snapshots, which chain the sightings of each galaxy together.

import ./matching { Guest, Match, Seeker, match_clumps, without }
import ./timeline { Place, Timeline }

// Has a row for each snapshot of the timeline, with an entry for each of its clumps.
pub type Sightings { rows: List<List<Match?>> }

pub fn Sightings.new() -> Sightings { Sightings { rows: [] } }

// Catches up with a snapshot that the timeline has gained at `at`. Returns the position of the last
// row that changed.
pub fn Sightings.insert(edit self, timeline: Timeline, at: Int) -> Int {
  @rows.insert(at, @match_row(timeline, at))

  // A row depends only on the snapshots and rows that reach it. So a change can be passed on well
  // beyond the gap, but it dies out once all that it reaches has stayed the same.
  var last_changed = at, later = at + 1
  while later < timeline.reach_end(last_changed) {
    row = @match_row(timeline, later)
    if row != @rows[later] {
      @rows[later] = row
      last_changed = later
    }

    later += 1
  }

  last_changed
}

fn Sightings.match_row(self, timeline: Timeline, at: Int) -> List<Match?> {
  var seekers = List<Seeker>()
  for earlier in timeline.reach_start(at)..at {
    snapshot = timeline.snapshots[earlier]
    visitors = @visitors(timeline, earlier, at)
    for index, next in @next_sightings(timeline, earlier, at) {
      if next is not none { continue }
      place = Place { step: snapshot.step, index }
      guests = @guests(timeline, earlier, index)
      seekers.push(Seeker { place, particles: without(snapshot.members[index], visitors), guests })
    }
  }

  match_clumps(timeline, at, seekers)
}

// Returns where each clump of the snapshot at `at` is seen again, in the snapshots before `end`.
pub fn Sightings.next_sightings(self, timeline: Timeline, at: Int, end: Int) -> List<Place?> {
  claim every entry in result {
    if entry is some(place) { place.step > timeline.snapshots[at].step }
  }

  snapshot = timeline.snapshots[at]
  var next = List<Place?>.filled(snapshot.members.size, none)
  for later in at + 1..end {
    for index, entry in @rows[later] {
      if entry is some(found) and found.from.step == snapshot.step {
        next[found.from.index] = Place { step: timeline.snapshots[later].step, index }
      }
    }
  }

  next
}

// Returns the particles that are carried over the snapshot at `at`, to the snapshots before `end`.
pub fn Sightings.visitors(self, timeline: Timeline, at: Int, end: Int) -> Set<u64> {
  step = timeline.snapshots[at].step
  var visitors = Set<u64>()
  for row in @rows[at + 1..end] {
    for entry in row {
      if entry is some(found) and found.from.step < step { visitors.extend(found.carried) }
    }
  }

  visitors
}

// Returns the galaxies that are inside a clump of the snapshot at `at`, and still have time to come
// out in the next one.
pub fn Sightings.guests(self, timeline: Timeline, at: Int, index: Int) -> List<Guest> {
  found = @rows[at][index] else return []
  next = timeline.snapshots.get(at + 1) else return []
  found.guests.filter(guest => timeline.is_within_gap(guest.step, next.step))
}

pub fn Sightings.previous(self, timeline: Timeline, place: Place) -> Place? {
  @rows[timeline.position(place)][place.index]?.from
}

pub fn Sightings.is_same_galaxy(self, timeline: Timeline, earlier: Place, later: Place) -> Bool {
  var place = later
  while place.step > earlier.step { place = @previous(timeline, place) else return false }
  place == earlier
}

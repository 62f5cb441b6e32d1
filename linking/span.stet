// A run of snapshots with their matches. Each decision is given just the span that it may depend
// on, so it only has to be made again when something in that span changes.

import ./matching { Guest, Row, Seeker, match_clumps, without }
import ./snapshot { Snapshot }
import ./timeline { Place, is_within_gap }

// Has a row for each snapshot, apart from a last one that's still to be matched.
pub data Span { max_gap: u64, snapshots: [Snapshot], rows: [Row] }

// Matches the last snapshot's clumps with those that haven't been seen again in the others.
pub fn Span.match_last(self) -> Row { match_clumps(@max_gap, @snapshots[@rows.size], @seekers()) }

fn Span.seekers(self) -> List<Seeker> {
  var seekers = List<Seeker>()
  for at in 0..@rows.size {
    snapshot = @snapshots[at]
    visitors = @visitors(at)
    for index, next in @next_sightings(at) {
      if next is not none { continue }
      seekers.push(Seeker {
        place: Place { step: snapshot.step, index },
        members: snapshot.members[index],
        particles: without(snapshot.members[index], visitors),
        guests: @guests(at, index),
        skipped: @snapshots[at + 1..@rows.size],
      })
    }
  }

  seekers
}

// Returns where each clump of the snapshot at `at` is seen again.
pub fn Span.next_sightings(self, at: Int) -> List<Place?> {
  claim every entry in result {
    if entry is some(place) {
      any later in at + 1..@snapshots.size { @snapshots[later].step == place.step }
    }
  }

  snapshot = @snapshots[at]
  var next = List<Place?>.filled(snapshot.members.size, none)
  for later in at + 1..@rows.size {
    for index, entry in @rows[later] {
      if entry is some(found) and found.from.step == snapshot.step {
        next[found.from.index] = Place { step: @snapshots[later].step, index }
      }
    }
  }

  next
}

// Returns the particles that are carried over the snapshot at `at`.
pub fn Span.visitors(self, at: Int) -> Set<u64> {
  step = @snapshots[at].step
  var visitors = Set<u64>()
  for row in @rows[at + 1..] {
    for entry in row {
      if entry is some(found) and found.from.step < step { visitors.extend(found.carried) }
    }
  }

  visitors
}

// Returns the galaxies that are inside a clump of the snapshot at `at`, and still have time to come
// out in the next one.
pub fn Span.guests(self, at: Int, index: Int) -> List<Guest> {
  found = @rows[at][index] else return []
  next = @snapshots.get(at + 1) else return []
  found.guests.filter(guest => is_within_gap(@max_gap, guest.step, next.step))
}

pub fn Span.position(self, place: Place) -> Int {
  at = @snapshots.partition_point(snapshot => snapshot.step < place.step)
  if @snapshots[at].step != place.step { panic("a place is in one of the span's snapshots") }
  at
}

pub fn Span.count_held(self, place: Place, particles: [u64]) -> Int {
  @snapshots[@position(place)].count_held(place.index, particles)
}

pub fn Span.is_same_galaxy(self, earlier: Place, later: Place) -> Bool {
  var place = later
  while place.step > earlier.step {
    place = @rows[@position(place)][place.index]?.from else return false
  }

  place == earlier
}

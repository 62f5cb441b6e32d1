// A run of snapshots with their matches. Each decision is given just the span that it may depend
// on, so it only has to be made again when something in that span changes.

part lemmas/sound_matches, giving_back, matching, terms/span

import ./auction { Auction, has_guests_among }
import ./debris { Debris, fallen, find_debris, passers_by }
import ./descent { Reprieve, find_infallers, grant_reprieves, surviving_visitors }
import ./lines { Lines }
import ./pieces { Parts }
import ./rejoins { Rejoins }
import ./returns { ExactReturn, find_exact_returns }
import ./row { Branch, Guest, Match, Matches, Row, core_of }
import ./search { Seeker, is_first_back }
import ./snapshot { Snapshot }
import ./terms/particles { are_apart, are_same, comes_back, is_part_of }
import ./terms/rows {
  gave_way_at, goes_back, has_match, has_same_matches, is_abandoned, is_clump, is_guest,
  is_matched_or_gave_way, is_one_to_one, is_second_hand, is_seen, is_seen_as, is_sighting_in,
  is_sound, is_sound_reprieve, is_visitor, keeps_age,
}
import ./timeline { Place, Timeline, is_within_gap }

// Has a row for each snapshot, apart from a last one that's still to be matched.
pub type Span {
  pub readonly max_gap: u64,
  pub readonly snapshots: [Snapshot],
  pub readonly rows: [Row],
}
  claim @snapshots.size > 0 and @rows.size <= @snapshots.size
  claim every later in 0..@snapshots.size {
    every earlier in 0..later { @snapshots[earlier].step < @snapshots[later].step }
  }

// The snapshot at `at`, after those that reach it.
pub fn span_before(timeline: Timeline, rows: [Row], at: Int) -> Span {
  require 0 <= at < timeline.snapshots.size, at <= rows.size
  claim never panics
  claim terminates

  start = timeline.reach_start(at)
  Span {
    max_gap: timeline.max_gap,
    snapshots: timeline.snapshots[start..at + 1],
    rows: rows[start..at],
  }
}

// The snapshot at `at`, and those that it reaches.
pub fn span_after(timeline: Timeline, rows: [Row], at: Int) -> Span {
  require 0 <= at < timeline.snapshots.size, rows.size == timeline.snapshots.size
  claim never panics
  claim terminates

  end = timeline.reach_end(at)
  Span { max_gap: timeline.max_gap, snapshots: timeline.snapshots[at..end], rows: rows[at..end] }
}

// Returns the span as it was when it had only this many snapshots.
pub fn Span.cut_to(self, size: Int) -> Span {
  require 0 < size <= @rows.size

  Span { max_gap: @max_gap, snapshots: @snapshots[..size], rows: @rows[..size] }
}

// Works out the row of the last snapshot. Each of its fields depends on those before it.
pub fn Span.last_row(self) -> Row {
  claim is_sound(@snapshots, @rows, 0, @rows.size, result.matches) and @keeps_ages(result.matches)
  claim @keeps_reemerging_clumps(result.matches)
  claim every reprieve in result.reprieves {
    is_sound_reprieve(@snapshots, @rows, reprieve)
      or (@rows.size > 0 and @rows[@rows.size - 1].reprieves.has(reprieve))
  }

  claim every debris in result.debris {
    is_second_hand(@snapshots, debris.place)
      or (@rows.size > 0 and @rows[@rows.size - 1].debris.has(debris))
  }

  exact_returns = find_exact_returns(self)
  matches = @match_last(exact_returns)
  var rows = copy @rows
  rows.push(Row {
    exact_returns,
    matches,
    reprieves: @final_reprieves(matches),
    debris: @final_debris(),
  })

  matched = Span { max_gap: @max_gap, snapshots: @snapshots, rows }
  infallers = find_infallers(matched)
  var lines = Lines(matched, infallers)
  granted = grant_reprieves(matched, edit lines)
  debris = find_debris(matched, lines, passers_by(matched) + fallen(matched, infallers))

  var row = rows.remove(@rows.size)
  row.reprieves.append(granted)
  row.debris.append(debris)
  row
}

pub fn Span.exact_returns(self) -> List<ExactReturn> { @rows.flat_map(row => row.exact_returns) }

// Returns the reprieves as they stand at the last row.
pub fn Span.reprieves(self) -> [Reprieve] {
  if @rows.is_empty() { [] } else { @rows[@rows.size - 1].reprieves }
}

// Returns those that the last snapshot doesn't reopen. They're kept for a gap after they leave the
// span, since until then a survivor could be taken for a scrap.
fn Span.final_reprieves(self, matches: Matches) -> List<Reprieve> {
  seen_again = Set.of(matches.filter_map(entry => entry?.from))
  start = @snapshots[0].step
  @reprieves().filter(it => {
    stands = if it.reason is :rejoined_for_good {
      not seen_again.has(it.from)
    } else {
      it.since < start
    }

    stands and is_within_gap(@max_gap, it.link.to.step, start)
  })
}

// Returns the debris as it stands at the last row.
pub fn Span.debris(self) -> Set<Place> {
  row = @rows.last() else return Set()
  Set.of(row.debris.map(debris => debris.place))
}

// It's kept for a gap after it leaves the span, since until then it can be a clump's past.
fn Span.final_debris(self) -> List<Debris> {
  row = @rows.last() else return []
  start = @snapshots[0].step
  row.debris.filter(it => it.since < start and is_within_gap(@max_gap, it.place.step, start))
}

// Returns where each clump of the snapshot at `at` is seen again, by its latest match.
pub fn Span.next_sightings(self, at: Int) -> List<Place?> {
  require 0 <= at < @snapshots.size
  claim result.size == @snapshots[at].members.size
  claim every index, entry in result {
    if entry is some(to) {
      is_seen_as(@snapshots, @rows, at, index, @rows.size, to)
    } else {
      not is_seen(@snapshots, @rows, at, index, @rows.size)
    }
  }

  snapshot = @snapshots[at]
  var next = List<Place?>.filled(snapshot.members.size, none)
  for later in at + 1..@rows.size {
    for index, entry in @rows[later].matches {
      invariant every from, known in next {
        if known is some(to) {
          is_seen_as(@snapshots, @rows, at, from, @rows.size, to)
        } else {
          not is_seen(@snapshots, @rows, at, from, later) and every done in 0..index {
            not (@rows[later].matches[done] is some(found) and is_clump(found.from, snapshot, from))
          }
        }
      }

      if entry is some(found) and found.from.step == snapshot.step {
        next[found.from.index] = Place { step: @snapshots[later].step, index }
      }
    }
  }

  next
}

// Returns the clump that each stripped galaxy carries on as.
pub fn Span.survivals(self) -> Map<Place, Place> {
  Map.of(@reprieves().filter(it => it.reason is :survival(_)), it => (it.from, it.link.to))
}

// Returns the particles that are carried over the snapshot at `at`, from before a step, by any
// clump but those in `apart_from`.
pub fn Span.visitors(self, at: Int, step: Int, apart_from: Set<Place> = Set()) -> Set<u64> {
  require step <= @snapshots[at].step
  claim every particle: u64 {
    if result.has(particle) { goes_back(@snapshots, @rows, at, @rows.size, step, particle) }
  }

  var visitors = Set.of(surviving_visitors(@reprieves(), step, @snapshots[at].step, apart_from))
  for later in at + 1..@rows.size {
    invariant every particle: u64 {
      if visitors.has(particle) { goes_back(@snapshots, @rows, at, @rows.size, step, particle) }
    }

    for entry in @rows[later].matches {
      if entry is some(found) and found.from.step < step and not apart_from.has(found.from) {
        visitors.extend(found.carried)
      }
    }
  }

  visitors
}

// Returns the galaxies that are inside a clump of the snapshot at `at`, and still have time to come
// out in the next one.
pub fn Span.guests(self, at: Int, index: Int) -> List<Guest> {
  claim every guest in result {
    every particle in guest.core { is_guest(@rows[at].matches[index], particle) }
  }

  found = @rows[at].matches[index] else return []
  next = @snapshots.get(at + 1) else return []
  found.guests.filter(guest => is_within_gap(@max_gap, guest.step, next.step))
}

// Returns what's left of some of a clump's particles without its guests.
pub fn Span.core(self, place: Place, own: [u64]) -> List<u64> {
  core_of(own, @guests(@position(place), place.index))
}

// Returns the first sighting of a clump's galaxy, unless that was long ago.
pub fn Span.first_seen(self, at: Int, index: Int) -> Place? {
  found = @rows[at].matches[index] else return Place { step: @snapshots[at].step, index }
  found.first_seen
}

// Returns the clumps that a galaxy has left, by reemerging elsewhere from `at` on, with the step at
// which each one's line now begins.
pub fn Span.abandoned(self, at: Int) -> Map<Place, Int> {
  claim every left: Place {
    if result.get(left) is some(step) { is_abandoned(@rows[at..], left.step, left.index, step) }
  }

  branches = @rows[at..].flat_map(row => row.matches.filter_map(entry => entry?.abandons))

  // If several galaxies have left one, the last of them counts.
  var first_steps = Map<Place, Int>()
  for branch in branches.sorted_by(it => it.first_seen) {
    for place in branch.sightings { first_steps[place] = branch.first_seen }
  }

  first_steps
}

pub fn Span.position(self, place: Place) -> Int {
  at = @snapshots.partition_point(snapshot => snapshot.step < place.step)
  if @snapshots[at].step != place.step { panic("a place is in one of the span's snapshots") }
  at
}

pub fn Span.match_at(self, sighting: Place) -> read Match {
  @rows[@position(sighting)].matches[sighting.index] else panic("a sighting has a match")
}

pub fn Span.members(self, place: Place) -> [u64] {
  @snapshots[@position(place)].members[place.index]
}

pub fn Span.count_held(self, place: Place, particles: [u64]) -> Int {
  @snapshots[@position(place)].count_held(place.index, particles)
}

// The snapshots in time order, and which of them are close enough to be linked.

import ./snapshot { BadSnapshot, Snapshot }

// Identifies a clump. It has its snapshot's step, since an insertion changes positions.
pub data Place { step: Int, index: Int }

// Whether this clump has the earlier step, or else the lower index, and so the lower particle.
pub spec fn Place.precedes(self, other: Place) -> Bool {
  @step < other.step or (@step == other.step and @index < other.index)
}

pub spec fn are_in_order(places: [Place]) -> Bool {
  every later in 0..places.size {
    every earlier in 0..later { places[earlier].precedes(places[later]) }
  }
}

pub type Timeline { pub readonly max_gap: u64, pub readonly snapshots: List<Snapshot> }
  claim every later in 0..@snapshots.size {
    every earlier in 0..later { @snapshots[earlier].step < @snapshots[later].step }
  }

pub fn Timeline.new(max_gap: u64) -> Timeline { Timeline { max_gap, snapshots: [] } }

// Returns the position that the snapshot was given.
pub fn Timeline.insert(edit self, take snapshot: Snapshot) -> Int fails BadSnapshot {
  claim fails == (old @snapshots).any(other => other.step == (old snapshot).step)
  claim if fails { identical(self, old self) }
  claim if succeeds {
    @has_gained(old self, result) and identical(@snapshots[result], old snapshot)
  }

  if @find(snapshot.step) is not none { fail :repeated_step(snapshot.step) }
  at = @count_before(snapshot.step)
  @snapshots.insert(at, snapshot)
  at
}

pub fn Timeline.truncate(edit self, size: Size) { @snapshots.truncate(size) }

// Whether this is `before` with one more snapshot, which is at `at`.
pub spec fn Timeline.has_gained(self, before: Timeline, at: Int) -> Bool {
  @max_gap == before.max_gap
    and 0 <= at < @snapshots.size
    and @snapshots.size == before.snapshots.size + 1
    and (every kept in 0..at { identical(@snapshots[kept], before.snapshots[kept]) })
    and every kept in at + 1..@snapshots.size {
      identical(@snapshots[kept], before.snapshots[kept - 1])
    }
}

fn Timeline.count_before(self, step: Int) -> Int {
  @snapshots.partition_point(other => other.step < step)
}

// Returns the position of the snapshot that was taken at a step.
pub fn Timeline.find(self, step: Int) -> Int? {
  claim (result is none) == @snapshots.all(snapshot => snapshot.step != step)
  claim if result is some(at) { 0 <= at < @snapshots.size and @snapshots[at].step == step }

  at = @count_before(step)
  if @snapshots.get(at)?.step == step { at } else { none }
}

pub fn Timeline.position(self, place: Place) -> Int {
  claim 0 <= result < @snapshots.size and @snapshots[result].step == place.step

  @find(place.step) else panic("a place is in a snapshot that was added")
}

pub fn Timeline.snapshot_of(self, place: Place) -> read Snapshot { @snapshots[@position(place)] }

pub fn Timeline.members(self, place: Place) -> [u64] { @snapshot_of(place).members[place.index] }

// Steps may be any Ints, so their difference needs more room.
fn Timeline.steps_between(self, earlier: Int, later: Int) -> i128 {
  i128(@snapshots[later].step) - i128(@snapshots[earlier].step)
}

pub fn is_within_gap(max_gap: u64, earlier_step: Int, later_step: Int) -> Bool {
  i128(later_step) - i128(earlier_step) <= i128(max_gap)
}

// A link can always go to the next snapshot. One that skips a snapshot has to fit in the gap.
pub spec fn Timeline.is_in_reach(self, earlier: Int, later: Int) -> Bool {
  0 <= earlier < later < @snapshots.size
    and (later == earlier + 1 or @snapshots[later].step - @snapshots[earlier].step <= @max_gap)
}

fn Timeline.reaches(self, earlier: Int, later: Int) -> Bool {
  later == earlier + 1 or is_within_gap(@max_gap, @snapshots[earlier].step, @snapshots[later].step)
}

// The snapshots that can link to `at` are those in `reach_start(at)..at`.
pub fn Timeline.reach_start(self, at: Int) -> Int {
  require 0 <= at < @snapshots.size
  claim never panics
  claim terminates
  claim 0 <= result <= at
  claim every earlier in 0..at { @is_in_reach(earlier, at) == (result <= earlier) }

  var start = at
  while start > 0 and @reaches(start - 1, at) { start -= 1 }
  start
}

// The snapshots that `at` can link to are those in `at + 1..reach_end(at)`.
pub fn Timeline.reach_end(self, at: Int) -> Int {
  require 0 <= at < @snapshots.size
  claim never panics
  claim terminates
  claim at < result <= @snapshots.size
  claim every later in at + 1..@snapshots.size { @is_in_reach(at, later) == (later < result) }

  var end = at + 1
  while end < @snapshots.size and @reaches(at, end) { end += 1 }
  end
}

// An insertion only changes what a snapshot reaches, or is reached by, if it's in that reach.
pub proof fn reach_is_kept(before: Timeline, after: Timeline, added: Int, at: Int) {
  require after.has_gained(before, added), 0 <= at < after.snapshots.size
  claim if at < added { after.reach_start(at) == before.reach_start(at) }
  claim if after.reach_start(at) > added { after.reach_start(at) == before.reach_start(at - 1) + 1 }
  claim if at > added { after.reach_end(at) == before.reach_end(at - 1) + 1 }
  claim if after.reach_end(at) <= added { after.reach_end(at) == before.reach_end(at) }
}

// Whether a snapshot that's appended from now on could still be in reach of this one.
pub fn Timeline.is_gap_open(self, at: Int) -> Bool {
  last = @snapshots.size - 1
  at == last or @steps_between(at, last) < i128(@max_gap)
}

// Whether there's a snapshot after this step.
pub fn Timeline.goes_beyond(self, step: Int) -> Bool {
  claim result == any snapshot in @snapshots { snapshot.step > step }

  @snapshots.last() is some(last) and last.step > step
}

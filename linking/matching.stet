// Decides which earlier clump, if any, each clump of one snapshot is a new sighting of.

import ./snapshot { Holding, Snapshot }
import ./timeline { Place, Timeline }

// An earlier clump that hasn't been seen again yet, with the particles that count as its own.
pub data Seeker { place: Place, particles: List<u64> }

// If a match skips snapshots, `carried` has the particles that its two ends share. They were only
// visiting whichever clumps held them in between.
pub data Match { from: Place, carried: List<u64> }

// A seeker's attempt to be matched with a clump.
data Bid { has_reemerged: Bool, is_sighting: Bool, shared: Int, proposal: Match }

// Returns an entry for each clump of the snapshot at `at`. Each seeker bids for one clump, and each
// clump takes its best bid. The seekers have to be oldest first, so that one that reemerges has
// taken its particles back before its host bids.
pub fn match_clumps(timeline: Timeline, at: Int, seekers: [Seeker]) -> List<Match?> {
  snapshot = timeline.snapshots[at]
  var best = List<Bid?>.filled(snapshot.members.size, none)
  var taken_back = Set<u64>(), of_older_seekers = Set<u64>()
  for seeker in seekers {
    own = without(seeker.particles, taken_back)
    core = without(own, of_older_seekers)
    if timeline.position(seeker.place) < at - 1 { of_older_seekers.extend(own) }

    found = find_core(snapshot, core, own) else snapshot.top_holder(own) else continue
    bid = make_bid(timeline, at, Seeker { place: seeker.place, particles: own }, found, taken_back)
    if bid.has_reemerged { taken_back.extend(bid.proposal.carried) }
    if best[found.index] is some(rival) and rival.beats(bid) { continue }
    best[found.index] = bid
  }

  best.map(entry => if entry is some(bid) and bid.is_sighting { some(bid.proposal) } else { none })
}

fn make_bid(
  timeline: Timeline,
  at: Int,
  seeker: Seeker,
  found: Holding,
  taken_back: Set<u64>,
) -> Bid {
  snapshot = timeline.snapshots[at]
  skipped = timeline.snapshots[timeline.position(seeker.place) + 1..at]
  var proposal = Match { from: seeker.place, carried: [] }, has_reemerged = false
  if not skipped.is_empty() {
    // What looked like visitors may belong to the seeker after all, so it can also come back whole.
    whole = without(timeline.members(seeker.place), taken_back)
    is_whole = is_reemergence(whole, skipped, snapshot, found.index)
      and not skipped.any(between => dominates_a_clump(whole, between))

    has_reemerged = is_whole or is_reemergence(seeker.particles, skipped, snapshot, found.index)
    proposal.carried = snapshot.held(found.index, if is_whole { whole } else { seeker.particles })
  }

  // A few stray particles aren't a sighting, even if no other clump sent more. If they were, they'd
  // end the search for a clump that's about to come back whole.
  smaller = min(seeker.particles.size, snapshot.members[found.index].size)
  Bid { has_reemerged, is_sighting: is_most(found.shared, smaller), shared: found.shared, proposal }
}

// A reemergence takes back most of the clump's particles, so a clump never gets two of them.
fn Bid.beats(self, other: Bid) -> Bool {
  if @has_reemerged != other.has_reemerged { return @has_reemerged }
  rank(@proposal.from, @shared) > rank(other.proposal.from, other.shared)
}

// Of several clumps that lead to the same one, the highest in rank carries on its galaxy's line.
// That's the one that shares the most, then the one seen last, then the one with the lowest
// particle.
pub fn rank(from: Place, shared: Int) -> (Int, Int, Int) { (shared, from.step, -from.index) }

// A host's core is what's left without the missing clumps that are still inside it. If that turns
// up as a clump by itself, the host has come out, even if those that it left behind outweigh it.
fn find_core(snapshot: Snapshot, core: [u64], own: [u64]) -> Holding? {
  if core.size == own.size { return none }
  top = try snapshot.top_holder(core)
  if not is_most_of_both(top.shared, core, snapshot.members[top.index]) { return none }
  Holding { index: top.index, shared: snapshot.count_held(top.index, own) }
}

// A missing clump has reemerged as another if most of it makes up most of that one, which has come
// apart from every host that it was in. Without the last test, the remnant of a merger of equals
// would pass for either of them as soon as it shed a particle of the other.
fn is_reemergence(before: [u64], skipped: [Snapshot], snapshot: Snapshot, index: Int) -> Bool {
  after = snapshot.members[index]
  is_most_of_both(snapshot.count_held(index, before), before, after)
    and not skipped.any(between => brings_host_along(before, between, after))
}

// Whether `after` has most of the other particles of the clump that `before` was in.
fn brings_host_along(before: [u64], between: Snapshot, after: [u64]) -> Bool {
  host = between.top_holder(before) else return false
  brought = between.count_held(host.index, without(after, Set.of(before)))
  is_most(brought, between.members[host.index].size - host.shared)
}

// Whether the particles make up most of the clump that holds the most of them. This keeps a large
// visitor that has already come out from being taken, a snapshot later, for its host coming back.
fn dominates_a_clump(particles: [u64], snapshot: Snapshot) -> Bool {
  top = snapshot.top_holder(particles) else return false
  is_most(top.shared, snapshot.members[top.index].size)
}

fn is_most_of_both(shared: Int, first: [u64], second: [u64]) -> Bool {
  is_most(shared, max(first.size, second.size))
}

pub fn is_most(part: Int, whole: Int) -> Bool { part > whole / 2 }

pub fn without(particles: [u64], excluded: Set<u64>) -> List<u64> {
  particles.filter(particle => not excluded.has(particle))
}

// Decides which earlier clump, if any, each clump of one snapshot is a new sighting of.

import ./snapshot { Holding, Snapshot }
import ./timeline { Place, Timeline }

// An earlier clump that hasn't been seen again yet.
pub data Seeker { place: Place, particles: [u64] }

pub data Match { from: Place }

// A seeker's attempt to be matched with a clump.
data Bid { index: Int, shared: Int, proposal: Match }

// Returns an entry for each clump of the snapshot at `at`. Each seeker bids for one clump, and each
// clump takes its best bid.
pub fn match_clumps(timeline: Timeline, at: Int, seekers: [Seeker]) -> List<Match?> {
  snapshot = timeline.snapshots[at]
  var best = List<Bid?>.filled(snapshot.members.size, none)
  for seeker in seekers {
    found = find_continuation(snapshot, seeker.particles) else continue
    bid = Bid { index: found.index, shared: found.shared, proposal: Match { from: seeker.place } }
    if best[bid.index] is some(rival) and rival.rank() > bid.rank() { continue }
    best[bid.index] = bid
  }

  best.map(bid => bid?.proposal)
}

fn Bid.rank(self) -> (Int, Int, Int) { rank(@proposal.from, @shared) }

// Of several clumps that lead to the same one, the highest in rank carries on its galaxy's line.
// That's the one that shares the most, then the one seen last, then the one with the lowest
// particle.
pub fn rank(from: Place, shared: Int) -> (Int, Int, Int) { (shared, from.step, -from.index) }

// A few stray particles aren't a sighting. If they were, they'd end the search for a clump that's
// about to come back whole.
fn find_continuation(snapshot: Snapshot, particles: [u64]) -> Holding? {
  top = try snapshot.top_holder(particles)
  smaller = min(particles.size, snapshot.members[top.index].size)
  if is_most(top.shared, smaller) { top } else { none }
}

pub fn is_most(part: Int, whole: Int) -> Bool { part > whole / 2 }

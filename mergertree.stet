// A family tree of the particle clumps in a simulation's snapshots.

import ./linking/snapshot { BadSnapshot, Clump, Snapshot }
import ./linking/timeline { Timeline }

// The snapshots that have been added, and the links between their clumps.
pub type History { timeline: Timeline }

// Starts an empty history. A clump may be missing from some snapshots, as long as it's seen again
// at most `max_gap` time steps after it was last seen.
export fn History.new(max_gap: u64) -> History { History { timeline: Timeline(max_gap) } }

// Adds the clumps that were found at a time step, which may be before, between or after the others.
// They're copied, so the caller can reuse its buffers.
export fn History.add_snapshot(edit self, step: Int, clumps: [Clump]) fails BadSnapshot {
  claim if fails { identical(self, old self) }

  _ = @timeline.insert(Snapshot(step, clumps))
}

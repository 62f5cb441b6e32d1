// The terms in which claims compare clumps, by their particles alone. They restate the rules on
// purpose, so no code uses them, and they use none of the code's helpers.

import /linking/snapshot { Snapshot }

pub spec fn is_part_of(part: [u64], whole: [u64]) -> Bool {
  every particle in part { whole.has(particle) }
}

pub spec fn are_apart(first: [u64], second: [u64]) -> Bool {
  every particle in second { not first.has(particle) }
}

// Whether two clumps have just the same particles.
pub spec fn are_same(first: [u64], second: [u64]) -> Bool {
  opaque
  is_part_of(first, second) and is_part_of(second, first)
}

pub spec fn are_alike(first: [u64], second: [u64]) -> Bool {
  2 * first.count(particle => second.has(particle)) > max(first.size, second.size)
}

// Whether more than half of a clump is made of these particles.
pub spec fn fills(particles: [u64], clump: [u64]) -> Bool {
  2 * clump.count(particle => particles.has(particle)) > clump.size
}

// Whether no clump of the snapshots has more than half of this one, and is more than half made of
// it.
pub spec fn has_no_lookalike(clump: [u64], snapshots: [Snapshot]) -> Bool {
  every snapshot in snapshots {
    every other in snapshot.members { not are_alike(clump, other) }
  }
}

// Whether more than half of `before` makes up more than half of `after`, and that has left behind
// at least half of the rest of each clump that had any of it in between.
pub spec fn comes_back(before: [u64], skipped: [Snapshot], after: [u64]) -> Bool {
  shared = before.count(particle => after.has(particle))
  skipped.size > 0
    and 2 * shared > before.size
    and 2 * shared > after.size
    and every between in skipped {
      every host in between.members {
        are_apart(host, before) or leaves_behind(before, host, after)
      }
    }
}

pub spec fn leaves_behind(before: [u64], host: [u64], after: [u64]) -> Bool {
  brought = after.count(particle => host.has(particle) and not before.has(particle))
  2 * brought <= host.size - before.count(particle => host.has(particle))
}

pub spec fn never_comes_back(before: [u64], later: [Snapshot]) -> Bool {
  opaque
  every at, snapshot in later {
    every after in snapshot.members { not comes_back(before, later[..at], after) }
  }
}

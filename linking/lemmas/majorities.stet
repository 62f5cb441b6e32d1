// Lemmas about how many particles two clumps share.

import /linking/snapshot { Snapshot, has_no_repeats }
import /linking/terms/particles { are_apart, are_same, fills, is_part_of }

// The particles that a list without repeats has in a clump are at least as many of the clump's.
pub proof fn shared_both_ways(particles: [u64], clump: [u64]) {
  require has_no_repeats(particles)
  claim particles.count(particle => clump.has(particle))
    <= clump.count(particle => particles.has(particle))

  pigeonhole(
    particles.filter(particle => clump.has(particle)),
    particle => particle,
    clump.filter(particle => particles.has(particle)),
  )
}

// A list without repeats is no longer than one that has all of it.
pub proof fn part_is_smaller(part: [u64], whole: [u64]) {
  require has_no_repeats(part), is_part_of(part, whole)
  claim part.size <= whole.size

  pigeonhole(part, particle => particle, whole)
}

// If it's just as long, they have the same particles.
pub proof fn part_is_all(part: [u64], whole: [u64]) {
  require has_no_repeats(part), is_part_of(part, whole), part.size == whole.size
  claim are_same(whole, part)

  prove every particle in whole { part.has(particle) } by {
    if not part.has(particle) { part_is_smaller(part + [particle], whole) }
  }
}

pub proof fn only_one_fills(first: [u64], second: [u64], clump: [u64]) {
  require are_apart(first, second)
  claim not (fills(first, clump) and fills(second, clump))
}

pub proof fn whole_fills(part: [u64], whole: [u64], clump: [u64]) {
  require is_part_of(part, whole), fills(part, clump)
  claim fills(whole, clump)
}

pub proof fn majority_is_top(snapshot: Snapshot, particles: [u64], index: Int) {
  require 2 * snapshot.count_held(index, particles) > particles.size
  claim if snapshot.top_holder(particles) returns top { top?.index == index }
}

// The fractions by which the rules judge shared particles. They're exact, with no floats.

import ./snapshot { has_no_repeats }

pub fn is_most(part: Int, whole: Int) -> Bool { part > whole / 2 }

pub fn is_most_of_both(shared: Int, first: [u64], second: [u64]) -> Bool {
  is_most(shared, max(first.size, second.size))
}

pub fn is_a_quarter(shared: Int, whole: [u64]) -> Bool { 4 * shared >= whole.size }

// A clump that has less than a tenth of a galaxy's core has only strays of it.
pub fn is_faint(shared: Int, core: [u64]) -> Bool { 10 * shared < core.size }

pub fn without(particles: [u64], excluded: Set<u64>) -> List<u64> {
  claim every particle: u64 {
    result.has(particle) == (particles.has(particle) and not excluded.has(particle))
  }

  claim if has_no_repeats(particles) { has_no_repeats(result) }
  claim if particles.all(particle => not excluded.has(particle)) { result == particles }

  particles.filter(particle => not excluded.has(particle))
}

// Galaxies whose true histories are known, and a clump finder that observes them with noise.

import random
import ./universes { Frame, Group }
import /labels { ClumpId }

pub data Galaxy { label: Int, particles: List<u64> }

// Many are of nearly equal mass, which is where lines are most easily swapped.
pub fn make_galaxies(edit rng: random.Rng) -> List<Galaxy> {
  List.filled_by(8, label => {
    mass = if rng.chance(0.6) { rng.between(99, 101) } else { rng.between(40, 300) }
    Galaxy { label, particles: List.filled_by(mass, at => u64(8 * at + label)) }
  })
}

pub fn blend(galaxies: [Galaxy]) -> Galaxy {
  Galaxy { label: galaxies[0].label, particles: galaxies.flat_map(galaxy => galaxy.particles) }
}

// A noisy clump finder loses about 5% of the particles, and puts up to two of each clump's in
// another.
pub type Finder = noisy | exact

pub fn Finder.observe(self, edit frames: List<Frame>, galaxies: [Galaxy], edit rng: random.Rng) {
  step = frames.size
  var groups = galaxies.map(galaxy => Group {
    id: ClumpId { step, label: galaxy.label },
    particles: galaxy.particles.filter(_ => self == :exact or rng.chance(0.95)),
  })

  for from in 0..groups.size {
    if self == :exact { break }
    for _ in 0..rng.below(3) {
      stray = groups[from].particles.swap_remove(rng.below(groups[from].particles.size))
      groups[rng.below(groups.size)].particles.push(stray)
    }
  }

  frames.push(Frame { step, groups })
}

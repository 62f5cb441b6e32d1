// Galaxies whose true histories are known, and a clump finder that observes them with noise.

import random
import ./universes { Frame, Group, Universe }
import /labels { ClumpId }

pub data Galaxy { label: Int, particles: List<u64> }

const galaxy_count = 8

// The galaxies' particles are interleaved, so those with different labels share none.
pub fn make_galaxy(label: Int, mass: Size) -> Galaxy {
  require 0 <= label < galaxy_count

  Galaxy { label, particles: List.filled_by(mass, at => u64(galaxy_count * at + label)) }
}

// Many are of nearly equal mass, which is where lines are most easily swapped.
pub fn make_galaxies(edit rng: random.Rng) -> List<Galaxy> {
  List.filled_by(galaxy_count, label => {
    make_galaxy(label, if rng.chance(0.6) { rng.between(99, 101) } else { rng.between(40, 300) })
  })
}

pub fn blend(galaxies: [Galaxy]) -> Galaxy {
  Galaxy { label: galaxies[0].label, particles: galaxies.flat_map(galaxy => galaxy.particles) }
}

pub fn Galaxy.of(label: Int, start: Int, end: Int) -> Galaxy {
  Galaxy { label, particles: List.filled_by(end - start, at => u64(start + at)) }
}

// Cuts it into as many as four clumps, anywhere, and may miss any of them. Their labels begin
// at 10.
pub fn Galaxy.divide_wrongly(self, edit rng: random.Rng) -> List<Galaxy> {
  var rest = copy @particles, parts = List<Galaxy>()
  if rng.chance(0.15) { rng.shuffle(edit rest) }
  for cuts_left in reverse 0..rng.between(1, 4) {
    particles = rest.split_off(if cuts_left == 0 { 0 } else { rng.between(0, rest.size) })
    if not particles.is_empty() and rng.chance(0.85) {
      parts.push(Galaxy { label: 10 + cuts_left, particles })
    }
  }

  parts
}

// A noisy clump finder loses about 5% of the particles, and puts up to two of each clump's in
// another.
pub type Finder = noisy | exact

pub fn Finder.observe(self, edit frames: List<Frame>, galaxies: [Galaxy], edit rng: random.Rng) {
  step = frames.size
  var groups = galaxies.map(galaxy => Group {
    id: ClumpId { step, label: galaxy.label },
    particles: galaxy.particles.filter(_ => self == :exact or rng.chance(0.95)),
  })

  for from in 0..groups.size {
    if self == :exact { break }
    for _ in 0..rng.below(3) {
      stray = groups[from].particles.swap_remove(rng.below(groups[from].particles.size))
      groups[rng.below(groups.size)].particles.push(stray)
    }
  }

  frames.push(Frame { step, groups })
}

// Takes the galaxies that are seen at steps 0, 1, 2 and so on, with no noise.
pub fn observe_all(max_gap: Int, snapshots: [List<Galaxy>], edit rng: random.Rng) -> Universe {
  var frames = List<Frame>()
  for seen in snapshots { Finder.exact.observe(edit frames, seen, edit rng) }
  Universe { max_gap, frames }
}

// The clumps that were found at one time step, and which of them holds each particle.

// Why a snapshot was refused. Each case holds the step, the label or the particle that's at fault.
pub type BadSnapshot =
  | repeated_step(Int)
  | repeated_label(Int)
  | empty_clump(Int)
  | repeated_particle(u64)

// A clump is known by its index here. Clumps are in order of their lowest particle, so an index
// doesn't depend on how the simulation labeled or ordered them, and is safe for breaking ties.
pub type Snapshot {
  pub readonly step: Int,
  pub readonly members: List<List<u64>>,
  index_by_particle: Map<u64, Int>,
}

pub fn Snapshot.new(step: Int, take clumps: List<List<u64>>) -> Snapshot fails BadSnapshot {
  claim if succeeds { result.step == step }

  var members = clumps, index_by_particle = Map<u64, Int>()
  members.sort_by(lowest_particle)
  index_by_particle.reserve(members.sum(clump => clump.size))
  for index, clump in members {
    for particle in clump {
      if index_by_particle.has(particle) { fail :repeated_particle(particle) }
      index_by_particle[particle] = index
    }
  }

  Snapshot { step, members, index_by_particle }
}

fn lowest_particle(clump: List<u64>) -> u64 { clump.min() else panic("a clump isn't empty") }

// Returns the index of the clump that a particle is in.
pub fn Snapshot.holder(self, particle: u64) -> Int? { @index_by_particle.get(particle) }

// Returns those of the particles that are in one clump.
pub fn Snapshot.held(self, index: Int, particles: [u64]) -> List<u64> {
  particles.filter(particle => @holder(particle) == index)
}

// Counts how many of the particles are in one clump.
pub fn Snapshot.count_held(self, index: Int, particles: [u64]) -> Int {
  particles.count(particle => @holder(particle) == index)
}

// A clump, and how many of some particles it holds.
pub data Holding { index: Int, shared: Int }

// Returns the clump that holds the most of the particles. A tie goes to the lowest index.
pub fn Snapshot.top_holder(self, particles: [u64]) -> Holding? {
  claim (result is none) == particles.all(particle => @holder(particle) is none)
  claim if result is some(top) {
    top.shared > 0 and top.shared == @count_held(top.index, particles)
  }

  claim if result is some(top) {
    every other: Int {
      @count_held(other, particles) < top.shared
        or (@count_held(other, particles) == top.shared and top.index <= other)
    }
  }

  var counts = Map<Int, Int>(), top = Holding { index: 0, shared: 0 }
  for at, particle in particles {
    invariant every other: Int {
      (counts.get(other) else 0) == @count_held(other, particles[..at])
    }

    invariant top.shared >= 0 and top.shared == (counts.get(top.index) else 0)
    invariant (top.shared == 0) == particles[..at].all(seen => @holder(seen) is none)

    index = @holder(particle) else continue
    edit shared = counts.get_or_insert(index, 0)
    shared += 1
    if shared > top.shared or (shared == top.shared and index < top.index) {
      top = Holding { index, shared }
    }
  }

  if top.shared > 0 { top } else { none }
}

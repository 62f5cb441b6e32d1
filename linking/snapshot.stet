// The clumps that were found at one time step, and which of them holds each particle.

// Why a snapshot was refused. Each case holds the step, the label or the particle that's at fault.
pub type BadSnapshot =
  | repeated_step(Int)
  | repeated_label(Int)
  | empty_clump(Int)
  | repeated_particle(u64)
  // It comes after the last snapshot of a run that has ended, and would change a merger, a
  // dissolution or a row.
  | changes_ended_run(Int)

// A clump is known by its index here. Clumps are in order of their lowest particle, so an index
// doesn't depend on how the simulation labeled or ordered them, and is safe for breaking ties.
pub type Snapshot {
  pub readonly step: Int,
  pub readonly members: List<List<u64>>,
  index_by_particle: Map<u64, Int>,
}
  claim is_index_of(@index_by_particle, @members)
  claim identical(@index_by_particle, index_particles(@members))
  claim every clump in @members { clump.size > 0 and has_no_repeats(clump) }
  claim every particle: u64 { times_listed(@members, particle) <= 1 }
  claim every later in 0..@members.size {
    every earlier in 0..later { has_lower_particle(@members[earlier], @members[later]) }
  }

// Whether the index has each particle under its clump, and has nothing else.
spec fn is_index_of(index_by_particle: Map<u64, Int>, members: [List<u64>]) -> Bool {
  (every index, clump in members {
    every particle in clump { index_by_particle.get(particle) == index }
  })
    and every particle: u64 {
      if index_by_particle.get(particle) is some(index) {
        0 <= index < members.size and members[index].has(particle)
      }
    }
}

pub spec fn times_listed(clumps: [List<u64>], particle: u64) -> Int {
  clumps.sum(clump => clump.count_of(particle))
}

pub spec fn has_no_repeats(particles: [u64]) -> Bool {
  particles.all_distinct(particle => particle)
}

pub spec fn has_lower_particle(first: [u64], second: [u64]) -> Bool {
  any lowest in first {
    every particle in second { lowest < particle }
  }
}

pub fn Snapshot.new(step: Int, take clumps: List<List<u64>>) -> Snapshot fails BadSnapshot {
  require clumps.all(clump => not clump.is_empty())
  claim fails == any particle: u64 { times_listed(old clumps, particle) > 1 }
  claim if succeeds {
    result.step == step and is_permutation(result.members, old clumps)
  }

  var members = clumps
  members.sort_by(lowest_particle)
  index_by_particle = index_particles(members)
  prove every at, clump in members { has_no_repeats(clump) } by { is_listed_once(members, at) }
  Snapshot { step, members, index_by_particle }
}

fn index_particles(members: [List<u64>]) -> Map<u64, Int> fails BadSnapshot {
  claim fails == any particle: u64 { times_listed(members, particle) > 1 }
  claim if succeeds { is_index_of(result, members) }

  var index_by_particle = Map<u64, Int>()
  index_by_particle.reserve(members.sum(clump => clump.size))
  for index, clump in members {
    invariant every other: u64 {
      times_listed(members[..index], other) == Int(index_by_particle.has(other))
    }

    for done, particle in clump {
      invariant every other: u64 {
        times_listed(members[..index], other) + clump[..done].count_of(other)
          == Int(index_by_particle.has(other))
      }

      invariant every at in 0..index {
        every other in members[at] { index_by_particle.get(other) == at }
      }

      invariant every other in clump[..done] { index_by_particle.get(other) == index }

      if index_by_particle.has(particle) {
        prove clump.count_of(particle) > clump[..done].count_of(particle)
        prove times_listed(members, particle)
          >= times_listed(members[..index], particle) + clump.count_of(particle)
        fail :repeated_particle(particle)
      }

      index_by_particle[particle] = index
    }
  }

  index_by_particle
}

proof fn is_listed_once(members: [List<u64>], at: Int) {
  require 0 <= at < members.size, every particle: u64 { times_listed(members, particle) <= 1 }
  claim has_no_repeats(members[at])

  clump = members[at]
  prove every later in 0..clump.size {
    every earlier in 0..later { clump[earlier] != clump[later] }
  } by {
    prove clump.count_of(clump[later]) <= times_listed(members, clump[later])
  }
}

// Two snapshots that were given the same clumps, in any order, are the same.
pub proof fn order_is_ignored(first: Snapshot, second: Snapshot) {
  require first.step == second.step, is_permutation(first.members, second.members)
  claim identical(first, second)

  permutation_sorted(first.members, second.members, (a, b) => has_lower_particle(a, b))
}

fn lowest_particle(clump: List<u64>) -> u64 { clump.min() else panic("a clump isn't empty") }

// Returns the index of the clump that a particle is in.
pub fn Snapshot.holder(self, particle: u64) -> Int? { @index_by_particle.get(particle) }

// Whether there's a clump at `index`, and it has any of the particles.
pub spec fn Snapshot.shares(self, index: Int, particles: [u64]) -> Bool {
  0 <= index < @members.size and any particle in particles { @members[index].has(particle) }
}

// Returns those of the particles that are in one clump.
pub fn Snapshot.held(self, index: Int, particles: [u64]) -> List<u64> {
  particles.filter(particle => @holder(particle) == index)
}

// Counts how many of the particles are in one clump.
pub fn Snapshot.count_held(self, index: Int, particles: [u64]) -> Int {
  claim if 0 <= index < @members.size {
    result == particles.count(particle => @members[index].has(particle))
  }

  particles.count(particle => @holder(particle) == index)
}

// Returns the index of the clump that has just these particles, which mustn't repeat.
pub fn Snapshot.find(self, particles: [u64]) -> Int? {
  claim if result is some(index) {
    @shares(index, particles)
      and @members[index].size == particles.size
      and every particle in particles { @members[index].has(particle) }
  }

  index = try @holder(try particles.first())
  clump = @members[index]
  is_same = clump == particles
    or (clump.size == particles.size and particles.all(particle => @holder(particle) == index))
  if is_same { index } else { none }
}

// Counts the particles in each clump that has any of them, by its index.
pub fn Snapshot.count_by_holder(self, particles: [u64]) -> Map<Int, Int> {
  var counts = Map<Int, Int>()
  for particle in particles {
    if @holder(particle) is some(index) { counts.increment(index) }
  }

  counts
}

// A clump, and how many of some particles it holds.
pub data Holding { index: Int, shared: Int }

// Returns the clump that holds the most of the particles. A tie goes to the lowest index.
pub fn Snapshot.top_holder(self, particles: [u64]) -> Holding? {
  claim if result is some(top) { @shares(top.index, particles) }
  claim (result is none) == particles.all(particle => @holder(particle) is none)
  claim if result is some(top) {
    top.shared > 0 and top.shared == @count_held(top.index, particles)
  }

  claim if result is some(top) {
    every other: Int {
      @count_held(other, particles) < top.shared
        or (@count_held(other, particles) == top.shared and top.index <= other)
    }
  }

  claim every index, clump in @members {
    particles.count(particle => clump.has(particle)) <= (result?.shared else 0)
  } by {
    prove @count_held(index, particles) == particles.count(particle => clump.has(particle))
  }

  var counts = Map<Int, Int>(), top = Holding { index: 0, shared: 0 }
  for at, particle in particles {
    invariant every other: Int {
      (counts.get(other) else 0) == @count_held(other, particles[..at])
    }

    invariant top.shared >= 0 and top.shared == (counts.get(top.index) else 0)
    invariant (top.shared == 0) == particles[..at].all(seen => @holder(seen) is none)

    index = @holder(particle) else continue
    edit shared = counts.get_or_insert(index, 0)
    shared += 1
    if shared > top.shared or (shared == top.shared and index < top.index) {
      top = Holding { index, shared }
    }
  }

  if top.shared > 0 { top } else { none }
}

// The simulation's names for its clumps. They're kept apart from the linking, which never sees one.

import ./linking/snapshot { BadSnapshot, Snapshot, times_listed }
import ./linking/timeline { Place }

// A clump as the simulation found it. Its label only has to be unique within its snapshot, and its
// particles can be in any order.
pub data Clump { label: Int, particles: [u64] }

// A clump, by its snapshot's time step and the label that the simulation gave it there.
pub data ClumpId { step: Int, label: Int }

// Why an id doesn't name a clump.
pub type Unknown = step | label

// No clump is empty, and no label or particle is repeated.
pub spec fn are_well_formed(clumps: [Clump]) -> Bool {
  clumps.all(clump => clump.particles.size > 0)
    and clumps.all_distinct(clump => clump.label)
    and every particle: u64 { clumps.sum(clump => clump.particles.count_of(particle)) <= 1 }
}

pub fn particles_of(clumps: [Clump]) -> List<List<u64>> {
  claim result.size == clumps.size
  claim every at, clump in clumps { result[at] == clump.particles }

  clumps.map(clump => clump.particles.list())
}

// Returns the clumps as a snapshot, without their labels.
pub fn unlabeled(step: Int, clumps: [Clump]) -> Snapshot fails BadSnapshot {
  claim succeeds == are_well_formed(clumps)
  claim if succeeds {
    result.step == step and is_permutation(result.members, particles_of(clumps))
  }

  var seen = Set<Int>()
  for at, clump in clumps {
    invariant every label: Int {
      seen.has(label) == any i in 0..at { clumps[i].label == label }
    }

    invariant clumps[..at].all_distinct(other => other.label)

    if clump.particles.is_empty() { fail :empty_clump(clump.label) }
    if seen.has(clump.label) { fail :repeated_label(clump.label) }
    seen.add(clump.label)
  }

  members = particles_of(clumps)

  Snapshot(step, members)
}

// The labels of one snapshot's clumps.
pub type SnapshotLabels { label_by_index: List<Int>, index_by_label: Map<Int, Int> }
  // Each clump has one label, and each label has one clump.
  claim every index, label in @label_by_index { @index_by_label.get(label) == index }
  claim every label: Int {
    if @index_by_label.get(label) is some(index) { @label_by_index.get(index) == label }
  }

// The snapshot has to be the one that was made from these clumps.
pub fn SnapshotLabels.new(snapshot: Snapshot, clumps: [Clump]) -> SnapshotLabels {
  proved require are_well_formed(clumps), is_permutation(snapshot.members, particles_of(clumps))
  claim result.label_by_index.size == snapshot.members.size
  claim every label: Int {
    result.index_by_label.has(label) == clumps.any(clump => clump.label == label)
  }

  claim every clump in clumps {
    result.index_by_label.get(clump.label) is some(index)
      and snapshot.members[index] == clump.particles
  }

  spec lists = particles_of(clumps)
  proof permutation_has_same_items(snapshot.members, lists)
  proof permutation_size(snapshot.members, lists)
  prove every at in 0..clumps.size {
    any index in 0..snapshot.members.size { snapshot.members[index] == lists[at] }
  }

  prove every clump in clumps {
    snapshot.holder(clump.particles[0]) is some(index)
      and snapshot.members[index] == clump.particles
  }

  prove every index in 0..snapshot.members.size {
    any clump in clumps { snapshot.holder(clump.particles[0]) == index }
  }

  prove every later in 0..clumps.size {
    every earlier in 0..later { clumps[earlier].particles != clumps[later].particles }
  } by {
    prove snapshot.members.all_distinct(clump => clump)
    permutation_distinct(snapshot.members, lists, clump => clump)
  }

  var label_by_index = List.filled(clumps.size, 0), index_by_label = Map<Int, Int>()
  for at, clump in clumps {
    invariant label_by_index.size == clumps.size
    invariant every label: Int {
      index_by_label.has(label) == any i in 0..at { clumps[i].label == label }
    }

    invariant every i in 0..at {
      snapshot.holder(clumps[i].particles[0]) is some(index)
        and index_by_label.get(clumps[i].label) == index
        and label_by_index[index] == clumps[i].label
    }

    index = snapshot.holder(clump.particles[0]) else panic("the snapshot has these clumps")
    label_by_index[index] = clump.label
    index_by_label[clump.label] = index
  }

  SnapshotLabels { label_by_index, index_by_label }
}

// The labels of all the snapshots.
pub type Labels { by_step: Map<Int, SnapshotLabels> }

pub fn Labels.new() -> Labels { Labels { by_step: Map() } }

pub fn Labels.add(edit self, step: Int, take labels: SnapshotLabels) { @by_step[step] = labels }

// How many clumps have labels at a step, if there's a snapshot there.
pub spec fn Labels.count_at(self, step: Int) -> Int? { @by_step.get(step)?.label_by_index.size }

pub spec fn Labels.index_of(self, id: ClumpId) -> Int? {
  labels = try @by_step.get(id.step)
  labels.index_by_label.get(id.label)
}

pub spec fn Labels.place_of(self, id: ClumpId) -> Place {
  Place { step: id.step, index: @index_of(id) else -1 }
}

pub fn Labels.locate(self, id: ClumpId) -> Place fails Unknown {
  claim fails == (@index_of(id) is none)
  claim if succeeds { result.step == id.step and result.index == @index_of(id) }
  claim if succeeds {
    @count_at(id.step) is some(count) and 0 <= result.index < count
  }

  labels = @by_step.get(id.step) else fail :step
  index = labels.index_by_label.get(id.label) else fail :label
  Place { step: id.step, index }
}

pub fn Labels.id_of(self, place: Place) -> ClumpId {
  claim result.step == place.step and @index_of(result) == place.index

  ClumpId { step: place.step, label: @by_step[place.step].label_by_index[place.index] }
}

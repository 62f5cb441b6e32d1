// The simulation's names for its clumps. They're kept apart from the linking, which never sees one.

import ./linking/snapshot { BadSnapshot, Snapshot }
import ./linking/timeline { Place }

// A clump as the simulation found it. Its label only has to be unique within its snapshot, and its
// particles can be in any order.
pub data Clump { label: Int, particles: [u64] }

// A clump, by its snapshot's time step and the label that the simulation gave it there.
pub data ClumpId { step: Int, label: Int }

// Why an id doesn't name a clump.
pub type Unknown = step | label

// Returns the clumps as a snapshot, without their labels.
pub fn unlabeled(step: Int, clumps: [Clump]) -> Snapshot fails BadSnapshot {
  var seen = Set<Int>()
  for clump in clumps {
    if clump.particles.is_empty() { fail :empty_clump(clump.label) }
    if seen.has(clump.label) { fail :repeated_label(clump.label) }
    seen.add(clump.label)
  }

  Snapshot(step, clumps.map(clump => clump.particles.list()))
}

// The labels of one snapshot's clumps.
pub type Catalog { label_by_index: List<Int>, index_by_label: Map<Int, Int> }

// The snapshot has to be the one that was made from these clumps.
pub fn Catalog.new(snapshot: Snapshot, clumps: [Clump]) -> Catalog {
  var label_by_index = List.filled(clumps.size, 0), index_by_label = Map<Int, Int>()
  for clump in clumps {
    index = snapshot.holder(clump.particles[0]) else panic("the snapshot has these clumps")
    label_by_index[index] = clump.label
    index_by_label[clump.label] = index
  }

  Catalog { label_by_index, index_by_label }
}

// Has a catalog for each snapshot, by its step.
pub type Labels { catalogs: Map<Int, Catalog> }

pub fn Labels.new() -> Labels { Labels { catalogs: Map() } }

pub fn Labels.add(edit self, step: Int, take catalog: Catalog) { @catalogs[step] = catalog }

pub fn Labels.locate(self, id: ClumpId) -> Place fails Unknown {
  catalog = @catalogs.get(id.step) else fail :step
  index = catalog.index_by_label.get(id.label) else fail :label
  Place { step: id.step, index }
}

pub fn Labels.id_of(self, place: Place) -> ClumpId {
  ClumpId { step: place.step, label: @catalogs[place.step].label_by_index[place.index] }
}

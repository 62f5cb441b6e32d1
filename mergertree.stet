// A family tree of the particle clumps in a simulation's snapshots.

import ./linking/sightings { Sightings }
import ./linking/snapshot { BadSnapshot, Clump, Snapshot }
import ./linking/timeline { Place, Timeline }

// A clump, by its snapshot's time step and the label that the simulation gave it there.
pub data ClumpId { step: Int, label: Int }

// Why an id doesn't name a clump.
pub type Unknown = step | label

// The snapshots that have been added, and the links between their clumps.
pub type History { timeline: Timeline, sightings: Sightings }

// Starts an empty history. A clump may be missing from some snapshots, as long as it's seen again
// at most `max_gap` time steps after it was last seen.
export fn History.new(max_gap: u64) -> History {
  History { timeline: Timeline(max_gap), sightings: Sightings() }
}

// Adds the clumps that were found at a time step, which may be before, between or after the others.
// They're copied, so the caller can reuse its buffers.
export fn History.add_snapshot(edit self, step: Int, clumps: [Clump]) fails BadSnapshot {
  claim if fails { identical(self, old self) }

  at = @timeline.insert(Snapshot(step, clumps))
  _ = @sightings.insert(@timeline, at)
}

// Returns a galaxy's main line of ancestors, oldest first, ending with the clump itself.
export fn History.main_line(self, id: ClumpId) -> List<ClumpId> fails Unknown {
  var line: List<Place> = [@locate(id)]
  while @sightings.previous(@timeline, line[line.size - 1]) is some(previous) {
    line.push(previous)
  }

  line.reversed().map(place => @id_of(place))
}

// Labels stop here. The linking works on places, which renumbering can't change.
fn History.locate(self, id: ClumpId) -> Place fails Unknown {
  at = @timeline.find(id.step) else fail :step
  index = @timeline.snapshots[at].find_label(id.label) else fail :label
  Place { step: id.step, index }
}

fn History.id_of(self, place: Place) -> ClumpId {
  ClumpId { step: place.step, label: @timeline.snapshot_of(place).labels[place.index] }
}

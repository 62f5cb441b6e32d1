// With no gap, the rules fit in a few lines. This compares the library with those. It's kept apart
// from the full model in model/, which is long enough to share a mistake with the library.

import random
import ./universes { Frame, Group, Universe }

// The candidate that shares the most particles, or of those that tie, has the lowest particle.
fn closest(group: Group, candidates: [Group]) -> Group? {
  sharing = candidates.filter(other => group.shared(other) > 0)
  sharing.sorted_by(other => (-group.shared(other), other.particles.sorted()[0])).first()
}

fn progenitors(group: Group, before: Frame, now: Frame) -> List<Group> {
  before.groups.filter(earlier => closest(earlier, now.groups) == group)
}

test "with no gap, links and mergers are those of the plain rules" (seed: u64) {
  var rng = random.new(seed)
  frames = Universe.random(edit rng).frames
  history = Universe { max_gap: 0, frames }.history()
  for at in 1..frames.size {
    for group in frames[at - 1].groups {
      descendant = closest(group, frames[at].groups) else {
        expect history.descendant(group.id) is none and history.fate(group.id) == :dissolved
        continue
      }

      rivals = progenitors(descendant, frames[at - 1], frames[at])
      main = closest(descendant, rivals) else panic("the group itself is a progenitor")
      if main != group and 10 * group.shared(descendant) < group.particles.size {
        expect history.descendant(group.id) is none and history.fate(group.id) == :dissolved
        continue
      }

      expect history.descendant(group.id) == descendant.id
      expect history.fate(group.id) == if main == group { :continued } else { :merged }
      if main == group { continue }

      masses = [main.particles.size, group.particles.size]
      expect history.mergers(descendant.id).any(merger => {
        (merger.primary, merger.secondary) == (main.id, group.id)
          and [merger.primary_mass, merger.secondary_mass] == masses
          and merger.mass_ratio == F64(masses.sorted()[0]) / F64(masses.sorted()[1])
      })
    }
  }
}

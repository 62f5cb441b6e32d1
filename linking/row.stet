// What's recorded for each snapshot. All of the linking shares these.

import ./counting { without }
import ./debris { Debris }
import ./descent { Reprieve }
import ./returns { ExactReturn }
import ./snapshot { has_no_repeats }
import ./terms/particles { are_apart, is_part_of }
import ./timeline { Place }

// What's decided on the strength of a snapshot and those before it.
pub data Row {
  exact_returns: List<ExactReturn> = [],
  matches: Matches = [],
  reprieves: List<Reprieve> = [],
  debris: List<Debris> = [],
}

// Has an entry for each clump of a snapshot.
pub type Matches = List<Match?>

pub data Match {
  from: Place,
  // If the match skips snapshots, the particles that its two ends share. They were only visiting
  // whichever clumps held them in between.
  carried: List<u64>,
  // The guests of the later clump.
  guests: List<Guest>,
  // The galaxy's first sighting, for as long as an earlier snapshot is in reach.
  first_seen: Place?,
  // Whether the two ends are mostly the same. If not, the earlier one may still reemerge elsewhere.
  is_alike: Bool,
  // The step of the clump on this line that has reemerged here, if one has.
  reemerged_from: Int?,
  // If this replaces an earlier match, the sightings that that one led to.
  abandons: Branch? = none,
  // A piece of this galaxy that would have reemerged here, but gave way to this line.
  gave_way: Place? = none,
}

// A galaxy that was last seen at `step`, and is now inside another. It may come out, or merge.
pub data Guest { step: Int, core: List<u64> }

// Sightings that their galaxy has left, and the step of the first.
pub data Branch { first_seen: Int, sightings: List<Place> }

// A host's core is what's left without its guests, and it goes where that does. If it followed its
// guests, even when they outweigh it, it would lose its line as soon as they came out.
pub fn core_of(own: [u64], guests: [Guest]) -> List<u64> {
  claim is_part_of(result, own)
  claim if has_no_repeats(own) { has_no_repeats(result) }
  claim if every guest in guests { are_apart(guest.core, own) } { result == own }
  claim every particle in own {
    result.has(particle) or any guest in guests { guest.core.has(particle) }
  }

  if guests.is_empty() { return own.list() }
  core = without(own, Set.of(guests.flat_map(guest => guest.core)))
  if core.is_empty() { own.list() } else { core }
}

// Of several clumps that lead to the same one, the highest in rank carries on its galaxy's line.
// That's the one that shares the most, then the one seen last, then the one with the lowest
// particle.
pub fn rank(from: Place, shared: Int) -> (Int, Int, Int) { (shared, from.step, -from.index) }

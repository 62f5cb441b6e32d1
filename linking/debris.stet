// Finds the clumps that are only loose parts of galaxies whose fates are known. They're scraps.

import ./counting { is_most }
import ./lines { Lines }
import ./returns { ExactReturn }
import ./span { Span }
import ./terms/rows { is_second_hand, was_held, was_mostly_held }
import ./timeline { Place }

// A clump that's debris. That's final once the gap has run out for the step `since`.
pub data Debris { place: Place, since: Int }

// The last sighting of a galaxy that accounts for its particles, up to and including a step.
pub data Owner { place: Place, until: Int }

// Returns the new debris, which is mostly the owners' particles, and has no past but debris.
pub fn find_debris(span: Span, lines: Lines, owners: [Owner]) -> List<Debris> {
  claim every debris in result { is_second_hand(span.snapshots, debris.place) }

  if owners.is_empty() { return [] }

  until_by_owner = Map.of(owners, owner => (owner.place, owner.until))
  var found = List<Debris>(), known = span.debris()
  for snapshot in span.snapshots[1..] {
    for index, members in snapshot.members {
      place = Place { step: snapshot.step, index }
      if known.has(place) { continue }
      if lines.main_progenitor(place) is some(past) and not known.has(past) { continue }

      since = owned_since(span, until_by_owner, members, place.step) else continue
      found.push(Debris { place, since })
      known.add(place)
    }
  }

  found
}

// If most of the particles are accounted for at a step, returns the step of their oldest owner.
fn owned_since(span: Span, until_by_owner: Map<Place, Int>, particles: [u64], step: Int) -> Int? {
  claim result is none or was_mostly_held(span.snapshots, step, particles)

  var owned = 0, since = step
  for done, particle in particles {
    invariant owned <= particles[..done].count(it => was_held(span.snapshots, step, it))

    oldest = span.snapshots.first_where(snapshot => {
      snapshot.step < step
        and snapshot.holder(particle) is some(index)
        and until_by_owner.get(Place { step: snapshot.step, index }) is some(until)
        and step <= until
    }) else continue

    owned += 1
    since = min(since, oldest.step)
  }

  if is_most(owned, particles.size) { since } else { none }
}

// Returns the galaxies that came back exactly, and shared a clump with another that did.
pub fn passers_by(span: Span) -> List<Owner> {
  passages = span.exact_returns().map(back => (back, clumps_on_the_way(span, back)))
  var galaxy_counts = Map<Place, Int>()
  for (_, clumps) in passages {
    for clump in clumps { galaxy_counts.increment(clump) }
  }

  passages
    .filter(((_, clumps)) => clumps.any(clump => galaxy_counts[clump] > 1))
    .map(((back, _)) => Owner { place: back.from, until: back.to.step - 1 })
}

fn clumps_on_the_way(span: Span, back: ExactReturn) -> List<Place> {
  var clumps = List<Place>()
  for snapshot in span.snapshots {
    if not back.skips(snapshot.step) { continue }
    for index, _ in snapshot.count_by_holder(span.members(back.to)) {
      clumps.push(Place { step: snapshot.step, index })
    }
  }

  clumps
}

// A galaxy that has fallen into another accounts for its particles until its gap runs out.
pub fn fallen(span: Span, infallers: [Place]) -> List<Owner> {
  until = span.snapshots[span.snapshots.size - 1].step
  infallers.map(place => Owner { place, until })
}

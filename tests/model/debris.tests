// The third part of the plain model: which clumps are only debris of galaxies with known fates.

import ./links { Clump }
import ./sightings { Galaxies, Pasts, held, is_most }
import /tests/universes { Group }

// That's final once `since` is out of reach.
pub data Debris { group: Group, since: Int }

// Returns all that's known at a step.
pub fn find_debris(
  galaxies: Galaxies,
  pasts: Pasts,
  infallers: [Group],
  step: Int,
) -> List<Debris> {
  var found = galaxies.debris(step).filter(it => not galaxies.reaches(it.since, step))
  passers = passers_by(galaxies, step)
  for group in galaxies.universe.until(step).groups() {
    if found.any(it => it.group == group) { continue }
    if pasts.get(group.id) is some(past) and not found.any(it => it.group == past) { continue }

    owners = passers.filter(it => is_on_the_way(group, it)).map(it => it.0)
      + infallers.filter(it => it.id.step < group.id.step and it.shared(group) > 0)
    if is_most(held(group, Set.of(owners.flat_map(it => it.particles))), group.particles.size)
        and owners.map(it => it.id.step).min() is some(since) {
      found.push(Debris { group, since })
    }
  }

  found
}

// The exact returns in reach that shared a clump with another.
fn passers_by(galaxies: Galaxies, step: Int) -> List<(Group, Group)> {
  (all, groups) = (galaxies.exact_returns, galaxies.universe.groups())
  shared = groups.filter(group => all.count(it => is_on_the_way(group, it)) > 1)
  all.filter(
    it => galaxies.reaches(it.0.id.step, step) and shared.any(group => is_on_the_way(group, it))
  )
}

fn is_on_the_way(group: Group, passage: (Group, Group)) -> Bool {
  (from, to) = passage
  from.id.step < group.id.step < to.id.step and group.shared(from) > 0
}

// Debris is a scrap, which only has a descendant if it's seen again or has rejoined.
pub fn unless_debris(galaxies: Galaxies, clump: Clump) -> Clump {
  step = clump.group.id.step
  until = galaxies.universe.frames.last_where(it => galaxies.reaches(step, it.step))?.step else step
  debris = galaxies.debris(until).map(it => it.group)
  if not debris.has(clump.group) { return clump }

  if galaxies.next(clump.group, until) is some(next) {
    return Clump {
      group: clump.group,
      own: clump.own,
      descendant: next,
      is_sighting: true,
      is_scrap: true,
    }
  }

  descendant = if clump.has_rejoined_for_good { clump.descendant } else { none }
  Clump { ..clump, descendant, is_scrap: true }
}

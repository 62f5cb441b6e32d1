// The second part of the plain model: where each clump goes, as far as is known by some step.

import ./plain_sightings { Galaxies, Particles, closest, held, is_most, lowest }
import ./universes { Group }

// If its descendant has less than a tenth of its core, that only stands if it's the main
// progenitor.
pub data Clump {
  group: Group,
  own: Particles,
  descendant: Group?,
  is_sighting: Bool,
  is_faint: Bool = false,
  // Whether it's a piece that would have reemerged, but for its parent's line.
  has_returned: Bool = false,
}

pub fn follow(galaxies: Galaxies, group: Group, known_by: Int) -> Clump {
  step = group.id.step
  ahead = galaxies.universe.frames.filter(
    frame => galaxies.reaches(step, frame.step) and frame.step <= known_by
  )
  until = ahead.last()?.step else step
  own = galaxies.own(group, until)
  if galaxies.next(group, until) is some(next) {
    return Clump { group, own, descendant: next, is_sighting: true }
  }

  if galaxies.sightings.first_where(seen => seen.rejoined_by == group) is some(seen) {
    return Clump { group, own, descendant: seen.to, is_sighting: false, has_returned: true }
  }

  if galaxies.is_scrap(group, until) {
    return Clump { group, own, descendant: none, is_sighting: false }
  }

  core = galaxies.core(group, own)
  trail = ahead.filter_map(frame => closest(core, frame))
  var descendant: Group? = none
  for holder in reverse trail {
    if not is_most(held(holder, core), core.size) { continue }
    if descendant is some(later) and not leads_to(galaxies, holder, later, until) { continue }
    descendant = holder
  }

  largest_share = trail.sorted_by(holder => (-held(holder, core), holder.id.step)).first()
  descendant = descendant else largest_share
  is_faint = descendant is some(remnant) and 10 * held(remnant, core) < core.size
  Clump { group, own, descendant, is_sighting: false, is_faint }
}

fn leads_to(galaxies: Galaxies, from: Group, to: Group, until: Int) -> Bool {
  var last = copy from
  while galaxies.next(last, until) is some(next) {
    if next == to { return true }
    last = next
  }

  core = galaxies.core(from, galaxies.own(from, until))
  last == from and not galaxies.is_scrap(from, until) and is_most(held(to, core), core.size)
}

pub fn Clump.mass(self) -> Int {
  if @own.is_empty() { @group.particles.size } else { @own.size }
}

// An unmatched clump that doesn't merge. That's final once `since` is out of reach.
pub data Reprieve { from: Group, to: Group, shared: Int, since: Int }

// Adds the reprieves that aren't final at a step to those that are.
pub fn with_open_reprieves(galaxies: Galaxies, step: Int) -> List<Reprieve> {
  recent = galaxies.universe.groups().filter(group => galaxies.reaches(group.id.step, step))
  clumps =
    recent.sorted_by(it => (it.id.step, lowest(it))).map(group => follow(galaxies, group, step))
  links = clumps
    .filter(clump => not clump.is_sighting and not clump.has_returned)
    .filter_map(clump => {
      to = try clump.descendant
      some(Reprieve {
        from: clump.group,
        to,
        shared: held(to, clump.own),
        since: clump.group.id.step,
      })
    })

  var reprieves = galaxies.reprieves(step)
  pasts = galaxies.pasts(reprieves + links)
  for link in links {
    if pasts.get(link.to.id) == link.from { reprieves.push(link) }
  }

  reprieves
}

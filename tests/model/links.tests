// The second part of the plain model: where each clump goes, as far as is known by some step.

import ./sightings {
  Galaxies, Particles, Pasts, closest, comes_out, held, is_most, line_of, lowest,
}
import /tests/universes { Group }

// If its descendant has less than a tenth of its core, that only stands if it's the main
// progenitor.
pub data Clump {
  group: Group,
  own: Particles,
  descendant: Group?,
  is_sighting: Bool,
  is_scrap: Bool = false,
  is_faint: Bool = false,
  has_rejoined_for_good: Bool = false,
}

pub fn follow(galaxies: Galaxies, group: Group, known_by: Int) -> Clump {
  step = group.id.step
  ahead = galaxies.universe.frames.filter(
    frame => galaxies.reaches(step, frame.step) and frame.step <= known_by
  )
  until = ahead.last()?.step else step
  own = galaxies.own(group, until)
  is_scrap = galaxies.is_scrap(group, until)
  if next_sighting(galaxies, group, until) is some(next) {
    return Clump { group, own, descendant: next, is_sighting: true, is_scrap }
  }

  if galaxies.sightings.first_where(seen => seen.gave_way == group) is some(seen) {
    return Clump {
      group,
      own,
      descendant: seen.to,
      is_sighting: false,
      is_scrap,
      has_rejoined_for_good: true,
    }
  }

  if is_scrap {
    return Clump { group, own, descendant: none, is_sighting: false, is_scrap }
  }

  core = galaxies.core(group, own)
  if galaxies.rejoined(group, until) is some(joined)
      and 10 * held(joined, core) >= max(1, core.size) {
    return Clump { group, own, descendant: joined, is_sighting: false, has_rejoined_for_good: true }
  }

  if survives_as(galaxies, group, until) is some(remains) {
    return Clump { group, own, descendant: remains, is_sighting: false }
  }

  trail = ahead.filter_map(frame => closest(core, frame))
  var descendant: Group? = none
  for holder in reverse trail {
    if not is_most(held(holder, core), core.size) { continue }
    if descendant is some(later) and not leads_to(galaxies, holder, later, until) { continue }
    descendant = holder
  }

  largest_share = trail.sorted_by(holder => (-held(holder, core), holder.id.step)).first()
  descendant = descendant else largest_share
  is_faint = descendant is some(remnant) and 10 * held(remnant, core) < core.size
  Clump { group, own, descendant, is_sighting: false, is_faint }
}

fn next_sighting(galaxies: Galaxies, group: Group, until: Int) -> Group? {
  if is_infaller(galaxies, group, until) { none } else { galaxies.next(group, until) }
}

// Whether less than a quarter of a galaxy is seen, and most of it turns up in another.
pub fn is_infaller(galaxies: Galaxies, group: Group, until: Int) -> Bool {
  (step, line) = (group.id.step, galaxies.onward(group, until + 1))
  if line.is_empty() or line[0].is_alike or galaxies.is_scrap(group, until) { return false }
  if line.flat_map(seen => seen.returners).any(older => older.id.step < step) { return false }

  core = galaxies.core(group, galaxies.own(group, until))
  later = galaxies.between(step, until + 1).flat_map(frame => frame.groups)
  is_seen = later.any(it => {
    is_new = galaxies.previous(it, until) is none
      and it.id.step - step <= galaxies.universe.max_gap
      and is_most(held(it, core), it.particles.size)
    (4 * held(it, core) >= core.size and (is_new or line.any(seen => seen.to == it)))
      or comes_out(group.set(), galaxies.between(step, it.id.step), it)
  })

  not is_seen and later.any(it => is_most(held(it, core), core.size))
}

fn survives_as(galaxies: Galaxies, group: Group, until: Int) -> Group? {
  galaxies.reprieves(until).first_where(it => it.from == group and it.reason == :survival)?.to
}

// The clump that survives as this one, or is next seen as it.
fn previous(galaxies: Galaxies, group: Group, until: Int) -> Group? {
  galaxies.reprieves(until).first_where(it => it.to == group and it.reason == :survival)?.from
    else galaxies.previous(group, until)
}

fn leads_to(galaxies: Galaxies, from: Group, to: Group, until: Int) -> Bool {
  var first = copy to
  while (previous(galaxies, first, until) else galaxies.host_of_part(first)) is some(before) {
    if before == from { return true }
    first = before
  }

  core = galaxies.core(from, galaxies.own(from, until))
  (next_sighting(galaxies, from, until) else survives_as(galaxies, from, until)) is none
    and not galaxies.is_scrap(from, until)
    and (galaxies.rejoined(from, until).map(it => it == to) else is_most(held(to, core), core.size))
}

pub fn Clump.mass(self) -> Int {
  if @own.is_empty() { @group.particles.size } else { @own.size }
}

// An unmatched clump that doesn't merge. That's final once `since` is out of reach.
pub data Reprieve {
  from: Group,
  to: Group,
  shared: Int,
  has_a_quarter: Bool,
  // What an infaller was matched with.
  scrap: Group?,
  since: Int,
  reason: Reason = :weak_link,
  carried: Particles = Set(),
}

pub type Reason = weak_link | rejoined_for_now | rejoined_for_good | survival

// Adds the reprieves that aren't final at a step to those that are. Returns the links that it
// judged.
pub fn add_open_reprieves(
  edit galaxies: Galaxies,
  infallers: [Group],
  step: Int,
) -> List<Reprieve> {
  recent = galaxies.universe.groups().filter(group => galaxies.reaches(group.id.step, step))
  clumps =
    recent.sorted_by(it => (it.id.step, lowest(it))).map(group => follow(galaxies, group, step))
  links = clumps
    .filter(clump => not clump.is_sighting and not clump.has_rejoined_for_good)
    .filter(clump => galaxies.rejoined(clump.group, step) is none)
    .filter_map(clump => {
      to = try clump.descendant
      core = galaxies.core(clump.group, clump.own)
      some(Reprieve {
        from: clump.group,
        to,
        shared: held(to, clump.own),
        has_a_quarter: 4 * held(to, core) >= core.size,
        scrap: galaxies.next(clump.group, step),
        since: clump.group.id.step,
      })
    })

  for link in links {
    so_far = galaxies.reprieves(step)
    if reprieve(galaxies, link, galaxies.pasts(so_far + links, infallers), step) is some(granted) {
      galaxies.reprieves_by_step.push((step, so_far + [granted]))
    }
  }

  links
}

fn reprieve(galaxies: Galaxies, link: Reprieve, pasts: Pasts, step: Int) -> Reprieve? {
  (from, universe) = (link.from, galaxies.universe)
  if pasts.get(link.to.id) == from { return link }
  if universe.parent(line_of(from, pasts)[0], step) is some(parent)
      and line_of(link.to, pasts).has(parent) {
    reason = if link.has_a_quarter { Reason.rejoined_for_good } else { :rejoined_for_now }
    return Reprieve { ..link, since: parent.id.step, reason }
  }

  if galaxies.reprieves(step)
      .any(it => it.reason == :rejoined_for_now and it.from == from and it.to == link.to) {
    return none
  }

  if galaxies.next(from, step) is not none { return none }
  own = galaxies.own(from, step)
  core = galaxies.core(from, own)
  remains = universe.until(step).groups().filter(group => {
    0 < group.id.step - from.id.step <= universe.max_gap
      and not pasts.has(group.id)
      and 4 * held(group, core) >= core.size
      and is_most(held(group, core), group.particles.size)
  })

  to = try remains.sorted_by(it => (-held(it, core), it.id.step, lowest(it))).first()
  carried = own.intersection(to.set())
  Reprieve { ..link, to, shared: carried.size, reason: :survival, carried }
}

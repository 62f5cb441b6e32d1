// Chooses the descendants of one snapshot's clumps.

import ./matching { core_of, is_most, without }
import ./sightings { Sightings }
import ./timeline { Place, Timeline }

// A later clump, and how many of an earlier one's own particles it holds.
pub data Link { to: Place, shared: Int }

// What became of a clump. Its mass leaves out the particles that were only visiting. Its hosts are
// the clumps that held most of it in the snapshots that its link skips.
pub data Outcome { mass: Int, link: Link?, hosts: List<Place> }

pub spec fn all_lead_past(outcomes: [Outcome], step: Int) -> Bool {
  every outcome in outcomes {
    if outcome.link is some(link) { link.to.step > step }
  }
}

// The snapshot at `at`, and those that it reaches. Nothing from `end` on may affect its outcomes,
// since they aren't chosen again when something changes there.
type Window {
  timeline: read Timeline,
  sightings: read Sightings,
  at: Int,
  end: Int,
  // Remembers `falls_into`, which every recent satellite of a large galaxy asks about.
  falls: Map<(Place, Place), Bool> = Map(),
}

// Returns an outcome for each clump of the snapshot at `at`.
pub fn choose_descendants(timeline: Timeline, sightings: Sightings, at: Int) -> List<Outcome> {
  claim all_lead_past(result, timeline.snapshots[at].step)

  end = timeline.reach_end(at)
  visitors = sightings.visitors(timeline, at, end)
  var window = Window { timeline, sightings, at, end }, outcomes = List<Outcome>()
  for index, next in sightings.next_sightings(timeline, at, end) {
    members = timeline.snapshots[at].members[index]
    own = without(members, visitors)
    descendant =
      next else window.choose_absorber(core_of(own, sightings.guests(timeline, at, index)))
    link =
      descendant.map(to => Link { to, shared: timeline.snapshot_of(to).count_held(to.index, own) })

    // A clump with nothing but visitors is a loose piece of a missing galaxy, and not a host.
    mass = if own.is_empty() { members.size } else { own.size }
    hosts = link.map(chosen => window.find_hosts(own, chosen.to)) else []
    outcomes.push(Outcome { mass, link, hosts })
  }

  outcomes
}

// Returns the clump that holds the most of the particles, in each later snapshot before `end`.
fn Window.follow(self, particles: [u64], end: Int) -> List<Link> {
  require 0 <= @at < @timeline.snapshots.size
  claim every link in result { link.to.step > @timeline.snapshots[@at].step }

  @timeline.snapshots[@at + 1..end].filter_map(snapshot => {
    top = try snapshot.top_holder(particles)
    some(Link { to: Place { step: snapshot.step, index: top.index }, shared: top.shared })
  })
}

// A clump that isn't seen again ends up in the last clump to hold most of it. It joined the
// earliest holder that leads there, and only crossed the others. If nothing holds most of it, the
// largest share decides, and the earliest wins a tie.
fn Window.choose_absorber(edit self, core: [u64]) -> Place? {
  trail = @follow(core, @end)
  var holders = trail.filter(link => is_most(link.shared, core.size))
  var chosen =
    holders.pop() else return trail.max_by(link => (link.shared, -i128(link.to.step)))?.to
  for holder in reverse holders {
    if @leads_to(holder.to, chosen.to) { chosen = holder }
  }

  chosen.to
}

fn Window.leads_to(edit self, earlier: Place, later: Place) -> Bool {
  if @sightings.is_same_galaxy(@timeline, earlier, later) { return true }
  does_fall = @falls.get((earlier, later)) else @falls_into(earlier, later)
  @falls[(earlier, later)] = does_fall
  does_fall
}

// Whether a clump isn't seen again, and most of it is in a later one.
fn Window.falls_into(self, earlier: Place, later: Place) -> Bool {
  at = @timeline.position(earlier)
  if @sightings.next_sightings(@timeline, at, @end)[earlier.index] is not none { return false }
  own = without(@timeline.members(earlier), @sightings.visitors(@timeline, at, @end))
  core = core_of(own, @sightings.guests(@timeline, at, earlier.index))
  is_most(@timeline.snapshot_of(later).count_held(later.index, core), core.size)
}

fn Window.find_hosts(self, own: [u64], descendant: Place) -> List<Place> {
  trail = @follow(own, @timeline.position(descendant))
  trail.filter(link => is_most(link.shared, own.size)).map(link => link.to)
}

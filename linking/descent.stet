// Chooses the descendants of one snapshot's clumps.

import ./matching { core_of, is_most, without }
import ./snapshot { Snapshot }
import ./span { Span }
import ./timeline { Place }

// A later clump, and how many of an earlier one's own particles it holds.
pub data Link { to: Place, shared: Int }

// What became of a clump. Its mass leaves out the particles that were only visiting. Its hosts are
// the clumps that held most of it in the snapshots that its link skips.
pub data Outcome { mass: Int, link: Link?, hosts: List<Place> }

pub spec fn all_lead_past(outcomes: [Outcome], step: Int) -> Bool {
  every outcome in outcomes {
    if outcome.link is some(link) { link.to.step > step }
  }
}

// Remembers `falls_into`, which every recent satellite of a large galaxy asks about.
type Falls = Map<(Place, Place), Bool>

// Returns an outcome for each clump of the span's first snapshot.
pub fn choose_descendants(span: Span) -> List<Outcome> {
  claim if span.snapshots[1..].all(later => later.step > span.snapshots[0].step) {
    all_lead_past(result, span.snapshots[0].step)
  }

  visitors = span.visitors(0)
  var falls = Falls(), outcomes = List<Outcome>()
  for index, next in span.next_sightings(0) {
    members = span.snapshots[0].members[index]
    own = without(members, visitors)
    descendant = next else choose_absorber(span, core_of(own, span.guests(0, index)), edit falls)
    link = descendant.map(to => Link { to, shared: span.count_held(to, own) })

    // A clump with nothing but visitors is a loose piece of a missing galaxy, and not a host.
    mass = if own.is_empty() { members.size } else { own.size }
    hosts = descendant.map(to => find_hosts(span, own, to)) else []
    outcomes.push(Outcome { mass, link, hosts })
  }

  outcomes
}

// Returns the clump that holds the most of the particles, in each of the snapshots.
fn follow(particles: [u64], snapshots: [Snapshot]) -> List<Link> {
  claim every link in result {
    any snapshot in snapshots { snapshot.step == link.to.step }
  }

  snapshots.filter_map(snapshot => {
    top = try snapshot.top_holder(particles)
    some(Link { to: Place { step: snapshot.step, index: top.index }, shared: top.shared })
  })
}

// A clump that isn't seen again ends up in the last clump to hold most of it. It joined the
// earliest holder that leads there, and only crossed the others. If nothing holds most of it, the
// largest share decides, and the earliest wins a tie.
fn choose_absorber(span: Span, core: [u64], edit falls: Falls) -> Place? {
  trail = follow(core, span.snapshots[1..])
  var holders = trail.filter(link => is_most(link.shared, core.size))
  var chosen =
    holders.pop() else return trail.max_by(link => (link.shared, -i128(link.to.step)))?.to
  for holder in reverse holders {
    if leads_to(span, holder.to, chosen.to, edit falls) { chosen = holder }
  }

  chosen.to
}

fn leads_to(span: Span, earlier: Place, later: Place, edit falls: Falls) -> Bool {
  if span.is_same_galaxy(earlier, later) { return true }
  does_fall = falls.get((earlier, later)) else falls_into(span, earlier, later)
  falls[(earlier, later)] = does_fall
  does_fall
}

// Whether a clump isn't seen again, and most of its core is in a later one.
fn falls_into(span: Span, earlier: Place, later: Place) -> Bool {
  at = span.position(earlier)
  if span.next_sightings(at)[earlier.index] is not none { return false }
  own = without(span.snapshots[at].members[earlier.index], span.visitors(at))
  core = core_of(own, span.guests(at, earlier.index))
  is_most(span.count_held(later, core), core.size)
}

fn find_hosts(span: Span, own: [u64], descendant: Place) -> List<Place> {
  trail = follow(own, span.snapshots[1..span.position(descendant)])
  trail.filter(link => is_most(link.shared, own.size)).map(link => link.to)
}

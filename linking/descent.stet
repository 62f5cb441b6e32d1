// Chooses the descendants of one snapshot's clumps.

import ./matching { is_most, without }
import ./sightings { Sightings }
import ./timeline { Place, Timeline }

// A later clump, and how many of an earlier one's own particles it holds.
pub data Link { to: Place, shared: Int }

// What became of a clump. Its mass leaves out the particles that were only visiting. Its hosts are
// the clumps that held most of it in the snapshots that its link skips.
pub data Outcome { mass: Int, link: Link?, hosts: List<Place> }

// Returns an outcome for each clump of the snapshot at `at`.
pub fn choose_descendants(timeline: Timeline, sightings: Sightings, at: Int) -> List<Outcome> {
  end = timeline.reach_end(at)
  visitors = sightings.visitors(timeline, at, end)
  var outcomes = List<Outcome>()
  for index, next in sightings.next_sightings(timeline, at, end) {
    own = without(timeline.snapshots[at].members[index], visitors)
    link: Link? = if next is some(to) {
      Link { to, shared: timeline.snapshot_of(to).count_held(to.index, own) }
    } else {
      choose_absorber(timeline, sightings, follow(timeline, at, end, own), own.size)
    }

    hosts = link.map(chosen => find_hosts(timeline, at, chosen.to, own)) else []
    outcomes.push(Outcome { mass: own.size, link, hosts })
  }

  outcomes
}

// Returns the clump that holds the most of the particles, in each snapshot between `at` and `end`.
fn follow(timeline: Timeline, at: Int, end: Int, particles: [u64]) -> List<Link> {
  timeline.snapshots[at + 1..end].filter_map(snapshot => {
    top = try snapshot.top_holder(particles)
    some(Link { to: Place { step: snapshot.step, index: top.index }, shared: top.shared })
  })
}

// A clump that isn't seen again went into the last galaxy to hold most of it, at the first time
// that galaxy did. An earlier holder may be one that it only crossed on the way. If nothing holds
// most of it, the largest share decides, and the earliest wins a tie.
fn choose_absorber(timeline: Timeline, sightings: Sightings, trail: [Link], mass: Int) -> Link? {
  holders = trail.filter(link => is_most(link.shared, mass))
  last = holders.last() else return trail.max_by(link => (link.shared, -i128(link.to.step)))
  holders.first_where(link => sightings.is_same_galaxy(timeline, link.to, last.to))
}

fn find_hosts(timeline: Timeline, at: Int, descendant: Place, own: [u64]) -> List<Place> {
  trail = follow(timeline, at, timeline.position(descendant), own)
  trail.filter(link => is_most(link.shared, own.size)).map(link => link.to)
}

// Chooses the descendants of one snapshot's clumps.

part infall, reprieves, scraps, terms/descent

import ./counting { is_a_quarter, is_faint, is_most, without }
import ./lines { Lines }
import ./pieces { Parts }
import ./rejoins { Rejoins }
import ./row { Row }
import ./search { ever_reemerges }
import ./snapshot { Snapshot, has_no_repeats }
import ./span { Span, are_given_way }
import ./terms/particles { is_part_of, never_comes_back }
import ./terms/rows {
  could_be_taken_back, gave_way_at, goes_back, has_given_way, is_carried, is_clump, is_debris,
  is_guest, is_seen, is_seen_as, is_sound_reprieve, is_unmatched, is_visitor,
}
import ./timeline { Place, is_within_gap }

// A later clump, and how many of an earlier one's own particles it holds. A faint link can carry on
// a line, but can't make a merger.
pub data Link { to: Place, shared: Int, is_faint: Bool = false }

// What became of a clump. Its mass leaves out the particles that were only visiting. Its hosts are
// the clumps that held most of it in the snapshots that its link skips.
pub data Outcome {
  mass: Int,
  link: Link?,
  hosts: List<Place>,
  // Whether it's a scrap of either kind.
  is_scrap: Bool,
  // Whether its link is one of the `Rejoins`, which stand even if other links have moved since.
  has_rejoined_for_good: Bool,
} where mass > 0

// Remembers what many clumps ask about a span, since each answer takes a pass over a large galaxy,
// or over all of them. The last three are by a snapshot's position.
type Memo {
  survivals: Map<Place, Place>,
  // The same, from the later clump to the earlier.
  stripped: Map<Place, Place>,
  rejoins: Rejoins,
  abandoned: Map<Place, Int>,
  parts: Parts,
  absorbers: Map<Place, List<Place>> = Map(),
  next_sightings: Map<Int, List<Place?>> = Map(),
  visitors: Map<Int, Set<u64>> = Map(),
  taken_back: Map<Int, Set<Int>> = Map(),
}

fn Memo.new(span: Span) -> Memo {
  survivals = span.survivals()
  stripped = Map.of_pairs(survivals.map((from, to) => (to, from)))
  Memo {
    survivals,
    stripped,
    rejoins: Rejoins(span),
    abandoned: span.abandoned(0),
    parts: Parts(span),
  }
}

fn Memo.next_sighting(edit self, span: Span, place: Place) -> Place? {
  at = span.position(place)
  @next_sightings.get_or_insert_by(at, () => span.next_sightings(at))[place.index]
}

// Returns the clump that was matched with this one, unless that has reemerged as another since.
fn Memo.previous_sighting(self, span: Span, place: Place) -> Place? {
  if @abandoned.get(place) == place.step { return none }
  span.rows[span.position(place)].matches[place.index]?.from
}

fn Memo.is_taken_back(edit self, span: Span, place: Place) -> Bool {
  at = span.position(place)
  @taken_back.get_or_insert_by(at, () => find_taken_back(span, at)).has(place.index)
}

// Returns the clump that a piece has rejoined, unless too little of what it brought was its own.
fn Memo.rejoined_as(self, span: Span, piece: Place, own: [u64]) -> Place? {
  to = try @rejoins.by_reprieve.get(piece)
  core = span.core(piece, own)
  shared = span.count_held(to, core)
  if to.step > piece.step and shared > 0 and not is_faint(shared, core) { to } else { none }
}

// Returns a clump's particles, apart from its visitors.
fn Memo.own(edit self, span: Span, place: Place) -> List<u64> {
  claim is_part_of(result, span.members(place))

  at = span.position(place)
  without(span.members(place), @visitors.get_or_insert_by(at, () => span.visitors(at, place.step)))
}

// Returns an outcome for each clump of the span's first snapshot.
pub fn choose_descendants(span: Span) -> List<Outcome> {
  claim are_allowed(span, result)

  spec is_whole = has_all_rows(span)
  visitors = span.visitors(0, span.snapshots[0].step)
  (taken_back, debris) = (find_taken_back(span, 0), span.debris())
  var memo = Memo(span), outcomes = List<Outcome>()
  for index, sighting in span.next_sightings(0) {
    invariant outcomes.size == index and are_given_way(span, memo.rejoins.by_giving_way)
    invariant if is_whole {
      every done, outcome in outcomes {
        is_allowed(span.snapshots, span.rows, 0, done, span.rows.size, outcome.link)
      }
    }

    invariant if is_whole {
      every done, outcome in outcomes { is_weighed(span, done, outcome.link) }
    }

    place = Place { step: span.snapshots[0].step, index }
    members = span.snapshots[0].members[index]
    own = without(members, visitors)
    scrap = scrap_kind(place, taken_back, debris)
    link = choose_link(span, index, own, sighting, scrap, edit memo)

    prove if is_whole and scrap is not none { could_be_scrap(span, index) }

    mass = mass_of(members, own)
    hosts = link.map(chosen => find_hosts(span, own, chosen.to)) else []
    has_rejoined_for_good = link is some(chosen) and memo.rejoins.has_link(place, chosen.to)
    outcomes.push(Outcome { mass, link, hosts, is_scrap: scrap is not none, has_rejoined_for_good })
  }

  outcomes
}

// Chooses the link of a clump in the span's first snapshot. The first rule that applies wins.
fn choose_link(
  span: Span,
  index: Int,
  own: [u64],
  sighting: Place?,
  scrap: Scrap?,
  edit memo: Memo,
) -> Link? {
  proved require is_known(span, index, own, sighting)
  proved require are_given_way(span, memo.rejoins.by_giving_way)
  claim if has_all_rows(span) { is_weighed(span, index, result) }
  claim if has_all_rows(span) and (scrap is none or could_be_scrap(span, index)) {
    is_allowed(span.snapshots, span.rows, 0, index, span.rows.size, result)
  }

  place = Place { step: span.snapshots[0].step, index }

  // A clump goes where it's seen again, unless it's a galaxy that was on its way into another.
  if sighting is some(seen) {
    if scrap is none
        and is_infaller(span, place, edit memo)
        and link_by_core(span, 0, index, own, edit memo) is some(link) {
      return link
    }

    return link_to(span, seen, own)
  }

  // A piece that gave way to its parent's line goes where that did.
  if memo.rejoins.by_giving_way.get(place) is some(joined) { return link_to(span, joined, own) }

  // A scrap goes nowhere, unless it's debris that has rejoined.
  if scrap is some(:taken_back) { return none }
  if scrap is some(:debris) and memo.rejoined_as(span, place, own) is none { return none }

  // Any other clump follows its core.
  link_by_core(span, 0, index, own, edit memo)
}

fn link_to(span: Span, to: Place, own: [u64]) -> Link {
  Link { to, shared: span.count_held(to, own) }
}

// A clump with nothing but visitors is a loose piece of a missing galaxy, and not a host.
fn mass_of(members: [u64], own: [u64]) -> Int {
  if own.is_empty() { members.size } else { own.size }
}

// Returns just the masses that `choose_descendants` would give.
pub fn find_masses(span: Span) -> List<Int> {
  visitors = span.visitors(0, span.snapshots[0].step)
  span.snapshots[0].members.map(members => mass_of(members, without(members, visitors)))
}

// Returns the clump that holds the most of the particles, in each of the snapshots.
fn follow(particles: [u64], snapshots: [Snapshot]) -> List<Link> {
  claim every link in result { is_share(snapshots, link, particles) }
  claim every snapshot in snapshots {
    every clump in snapshot.members {
      shared = particles.count(particle => clump.has(particle))
      shared == 0 or any link in result { shared <= link.shared }
    }
  }

  claim if result.size == 0 { are_lost(snapshots, particles) }

  var trail = List<Link>()
  for at, snapshot in snapshots {
    invariant if trail.size == 0 { are_lost(snapshots[..at], particles) }
    invariant every done in 0..at {
      every clump in snapshots[done].members {
        shared = particles.count(particle => clump.has(particle))
        shared == 0 or any link in trail { shared <= link.shared }
      }
    }

    top = snapshot.top_holder(particles) else continue
    trail.push(Link { to: Place { step: snapshot.step, index: top.index }, shared: top.shared })
  }

  trail
}

// Links a clump by where its core goes, whatever it was matched with. That's to what it has
// rejoined or survives as, or else to where it ends up. The first two are checked again, so that
// the claims needn't trust the rows.
fn link_by_core(span: Span, at: Int, index: Int, own: [u64], edit memo: Memo) -> Link? {
  claim if result is some(link) {
    any later in at + 1..span.snapshots.size {
      span.snapshots[later].step == link.to.step
        and span.snapshots[later].shares(link.to.index, own)
    }
  } else {
    every particle in own {
      is_guest(span.rows[at].matches[index], particle)
        or every later in at + 1..span.snapshots.size {
          span.snapshots[later].holder(particle) is none
        }
    }
  }

  claim if result is some(link) and has_no_repeats(own) {
    any core: List<u64> {
      is_part_of(core, own)
        and has_no_repeats(core)
        and is_judged_by(span.snapshots[at + 1..], link, core)
        and every particle in own {
          core.has(particle) or is_guest(span.rows[at].matches[index], particle)
        }
    }
  }

  place = Place { step: span.snapshots[at].step, index }
  core = span.core(place, own)
  if memo.rejoined_as(span, place, own) is some(to) { return link_to(span, to, own) }

  if memo.survivals.get(place) is some(to)
      and to.step > place.step
      and is_left_of(core, span.count_held(to, core), span.members(to)) {
    return link_to(span, to, own)
  }

  absorber = try choose_absorber(span, at, core, edit memo)
  Link {
    to: absorber.to,
    shared: span.count_held(absorber.to, own),
    is_faint: is_faint(absorber.shared, core),
  }
}

// A clump that isn't seen again ends up in the last clump to hold most of it. It joined the
// earliest holder that leads there, and only crossed the others. If nothing holds most of it, the
// largest share decides, and the earliest wins a tie.
fn choose_absorber(span: Span, at: Int, core: [u64], edit memo: Memo) -> Link? {
  claim if result is some(link) { is_share(span.snapshots[at + 1..], link, core) }
  claim if result is none { are_lost(span.snapshots[at + 1..], core) }
  claim if result is some(link) and 2 * link.shared <= core.size {
    every snapshot in span.snapshots[at + 1..] {
      every clump in snapshot.members { core.count(particle => clump.has(particle)) <= link.shared }
    }
  }

  trail = follow(core, span.snapshots[at + 1..])

  var holders = trail.filter(link => is_most(link.shared, core.size))
  var chosen = holders.pop() else return trail.max_by(link => (link.shared, -i128(link.to.step)))
  for holder in reverse holders {
    if leads_to(span, holder.to, chosen.to, edit memo) { chosen = holder }
  }

  chosen
}

fn leads_to(span: Span, earlier: Place, later: Place, edit memo: Memo) -> Bool {
  if is_same_galaxy(span, earlier, later, edit memo) { return true }
  if not memo.absorbers.has(earlier) {
    found = absorbers(span, earlier, edit memo)
    memo.absorbers[earlier] = found
  }

  memo.absorbers[earlier].has(later)
}

// To a galaxy that's inside a host, a piece of that host is the same galaxy.
fn is_same_galaxy(span: Span, earlier: Place, later: Place, edit memo: Memo) -> Bool {
  var place = later
  while place.step > earlier.step {
    previous = memo.stripped.get(place) else memo.previous_sighting(span, place)
    place = previous else memo.parts.host_of(place) else return false
  }

  place == earlier
}

// Returns the later clumps that have most of this one's core, unless it's seen again.
fn absorbers(span: Span, place: Place, edit memo: Memo) -> List<Place> {
  if memo.next_sighting(span, place) is not none and not is_infaller(span, place, edit memo) {
    return []
  }

  if memo.survivals.has(place) or memo.is_taken_back(span, place) { return [] }
  if memo.rejoins.by_reprieve.get(place) is some(joined) { return [joined] }

  core = span.core(place, memo.own(span, place))
  holders_of_most(core, span.snapshots[span.position(place) + 1..])
}

// A clump that has nothing else isn't a host.
fn find_hosts(span: Span, own: [u64], descendant: Place) -> List<Place> {
  holders_of_most(own, span.snapshots[1..span.position(descendant)])
    .filter(host => span.count_held(host, own) < span.members(host).size)
}

fn holders_of_most(particles: [u64], snapshots: [Snapshot]) -> List<Place> {
  trail = follow(particles, snapshots)
  trail.filter(link => is_most(link.shared, particles.size)).map(link => link.to)
}

// Decides which earlier clump, if any, each clump of one snapshot is a new sighting of.

part lemmas/majorities, rejoining

import ./counting { is_faint, is_most, is_most_of_both, without }
import ./lines { Lines }
import ./pieces { Parts }
import ./row { Guest, Match, Matches, core_of, rank }
import ./snapshot { Holding, Snapshot, has_no_repeats }
import ./terms/particles {
  are_alike, are_apart, are_same, comes_back, fills, has_no_lookalike, is_part_of, leaves_behind,
  never_comes_back,
}
import ./timeline { Place, is_within_gap }

// An earlier clump that's being looked for.
pub type Seeker {
  pub readonly place: Place,
  pub readonly members: [u64],
  // Its members, apart from those that are known to have been visiting.
  pub readonly particles: List<u64>,
  pub readonly guests: List<Guest>,
  pub readonly first_seen: Place?,
  // The snapshots since its own.
  pub readonly skipped: [Snapshot],
}
  claim is_part_of(@particles, @members) and has_no_repeats(@particles) and has_no_repeats(@members)

// Whether the seeker has no visitors or guests, and comes back as the clump at `index`.
pub spec fn Seeker.is_back(self, snapshot: Snapshot, index: Int) -> Bool {
  0 <= index < snapshot.members.size
    and @particles == @members
    and (every guest in @guests { are_apart(guest.core, @members) })
    and comes_back(@members, @skipped, snapshot.members[index])
}

// The same, if no seeker ahead of it has any of its particles.
pub spec fn is_first_back(seekers: [Seeker], at: Int, snapshot: Snapshot, index: Int) -> Bool {
  opaque
  0 <= at < seekers.size
    and seekers[at].is_back(snapshot, index)
    and every ahead in 0..at { are_apart(seekers[ahead].members, seekers[at].members) }
}

pub fn Seeker.new(
  snapshot: Snapshot,
  index: Int,
  visitors: Set<u64>,
  take guests: List<Guest>,
  first_seen: Place?,
  skipped: [Snapshot],
) -> Seeker {
  from snapshot, skipped

  place = Place { step: snapshot.step, index }
  members = snapshot.members[index][..]
  Seeker { place, members, particles: without(members, visitors), guests, first_seen, skipped }
}

pub spec fn has_match(row: Matches, from: Place) -> Bool {
  any entry in row { entry is some(found) and found.from == from }
}

// Whether no earlier clump is matched twice.
pub spec fn is_one_to_one(row: Matches) -> Bool {
  every later in 0..row.size {
    every earlier in 0..later {
      if row[earlier] is some(first) and row[later] is some(second) { first.from != second.from }
    }
  }
}

// Whether a match with the clump at `index` is one that the seeker could make.
pub spec fn Seeker.could_make(self, found: Match, snapshot: Snapshot, index: Int) -> Bool {
  found.from == @place
    and found.first_seen == @first_seen
    and found.abandons is none
    and found.rejoined_by is none
    and snapshot.shares(index, @members)
    and is_part_of(found.carried, @members)
}

// A seeker's attempt to be matched with the clump at `index`.
data Bid {
  index: Int,
  has_reemerged: Bool,
  is_sighting: Bool,
  // Whether the seeker has joined that clump, even if it loses.
  has_joined: Bool,
  shared: Int,
  proposal: Match,
}

// The bids for a snapshot's clumps.
pub type Auction {
  // The best bid for each clump.
  best: List<Bid?>,
  // The bids of the seekers that have joined a clump, whether or not they won it.
  joiners: List<Bid>,
  arrivals: List<Arrival>,
  // The one clump that each seeker bid for.
  targets: ProofOnly<SpecMap<Place, Int>>,
}

// Whether a match is one that a seeker proposed for the clump at `index`.
spec fn is_offer(
  targets: SpecMap<Place, Int>,
  snapshot: Snapshot,
  seekers: [Seeker],
  found: Match,
  index: Int,
) -> Bool {
  targets.get(found.from) == index
    and found.guests.size == 0
    and any seeker in seekers { seeker.could_make(found, snapshot, index) }
}

pub spec fn Auction.has_offer(
  self,
  snapshot: Snapshot,
  seekers: [Seeker],
  found: Match,
  index: Int,
) -> Bool {
  is_offer(@targets, snapshot, seekers, found, index)
}

// Whether all the bids are those of these seekers.
pub spec fn Auction.is_among(self, snapshot: Snapshot, seekers: [Seeker]) -> Bool {
  @best.size == snapshot.members.size
    and (every index, entry in @best {
      if entry is some(bid) { @has_offer(snapshot, seekers, bid.proposal, index) }
    })
    and (every bid in @joiners { @has_offer(snapshot, seekers, bid.proposal, bid.index) })
    and every arrival in @arrivals {
      @targets.get(arrival.from) == arrival.index and any seeker in seekers {
        seeker.place == arrival.from and is_part_of(arrival.core, seeker.members)
      }
    }
}

// Whether no seeker is matched with a clump that it didn't bid for, and there are no guests yet.
pub spec fn Auction.allows(self, seekers: [Seeker], row: Matches) -> Bool {
  every index, entry in row {
    if entry is some(found) {
      found.guests.size == 0 and every seeker in seekers {
        if seeker.place == found.from { @targets.get(found.from) == index }
      }
    }
  }
}

pub spec fn Auction.has_return(self, from: Place, index: Int) -> Bool {
  0 <= index < @best.size
    and @best[index] is some(bid)
    and bid.is_sighting
    and bid.proposal.back_from is not none
    and bid.proposal.from == from
}

// Each seeker bids for one clump, and each clump takes its best bid. The seekers have to be oldest
// first, so that one that reemerges has taken its particles back before its host bids.
pub fn Auction.new(
  max_gap: u64,
  snapshot: Snapshot,
  seekers: [Seeker],
  rejoined: Set<Place>,
  edit parts: Parts,
) -> Auction {
  proved require seekers.all_distinct(seeker => seeker.place)
  claim result.is_among(snapshot, seekers)
  claim every at, seeker in seekers {
    every index in 0..snapshot.members.size {
      if is_first_back(seekers, at, snapshot, index) { result.has_return(seeker.place, index) }
    }
  }

  spec var targets = SpecMap<Place, Int>()
  var best = List<Bid?>.filled(snapshot.members.size, none)
  var taken_back = Set<u64>(), arrivals = List<Arrival>(), joiners = List<Bid>()
  for done, seeker in seekers {
    invariant best.size == snapshot.members.size
    invariant every at in done..seekers.size { not targets.has(seekers[at].place) }
    invariant every index, entry in best {
      if entry is some(bid) { is_offer(targets, snapshot, seekers, bid.proposal, index) }
    }

    invariant every bid in joiners {
      is_offer(targets, snapshot, seekers, bid.proposal, bid.index)
    }

    invariant every arrival in arrivals {
      targets.get(arrival.from) == arrival.index and any at in 0..done {
        seekers[at].place == arrival.from and is_part_of(arrival.core, seekers[at].members)
      }
    }

    // A clump that's back finds its particles and its place untaken, and then keeps that place.
    invariant every particle: u64 {
      if taken_back.has(particle) {
        any at in 0..done { seekers[at].members.has(particle) }
      }
    }

    invariant every index, entry in best {
      if entry is some(bid) and bid.has_reemerged {
        any at in 0..done { fills(seekers[at].members, snapshot.members[index]) }
      }
    }

    invariant every at in 0..done {
      every index, entry in best {
        if is_first_back(seekers, at, snapshot, index) {
          entry is some(bid)
            and bid.has_reemerged
            and bid.is_sighting
            and bid.proposal.back_from is not none
            and bid.proposal.from == seekers[at].place
        }
      }
    }

    search = Search(max_gap, snapshot, seeker, taken_back)
    prove every index, entry in best {
      if is_first_back(seekers, done, snapshot, index) {
        search.is_back(index) and not (entry is some(rival) and rival.has_reemerged)
      }
    } by {
      prove every particle in seeker.members { not taken_back.has(particle) }
      prove search.own == seeker.members
      shared_both_ways(seeker.members, snapshot.members[index])
      prove every at in 0..done { not fills(seekers[at].members, snapshot.members[index]) } by {
        only_one_fills(seekers[at].members, seeker.members, snapshot.members[index])
      }
    }

    bid = search.bid() else continue
    has_to_reemerge = rejoined.has(seeker.place) or search.is_still_inside(bid.index, edit parts)
    prove not targets.has(seeker.place)
    spec targets = targets.with_entry(seeker.place, bid.index)
    if bid.has_reemerged {
      taken_back.extend(bid.proposal.carried)
    } else if search.has_core(bid.index) {
      arrivals.push(Arrival { from: seeker.place, index: bid.index, core: search.core })
    }

    if has_to_reemerge and not bid.has_reemerged { continue }
    if bid.has_joined { joiners.push(bid) }
    if best[bid.index] is some(rival) and rival.beats(bid) { continue }
    best[bid.index] = bid
  }

  Auction { best, joiners, arrivals, targets: proof_only(targets) }
}

// Returns the matches that the best bids make, without their guests.
pub fn Auction.winners(self) -> Matches {
  @best.map(entry => if entry is some(bid) and bid.is_sighting { some(bid.proposal) } else { none })
}

// Whether each guest has only the particles of a seeker that wasn't matched.
pub spec fn has_guests_among(row: Matches, seekers: [Seeker]) -> Bool {
  every entry in row {
    if entry is some(found) {
      every guest in found.guests {
        any seeker in seekers {
          is_part_of(guest.core, seeker.members) and not has_match(row, seeker.place)
        }
      }
    }
  }
}

pub spec fn has_same_matches(row: Matches, other: Matches) -> Bool {
  row.size == other.size and every index in 0..row.size {
    if row[index] is some(found) {
      other[index] is some(same)
        and same.from == found.from
        and same.carried == found.carried
        and same.first_seen == found.first_seen
        and same.abandons == found.abandons
        and same.rejoined_by == found.rejoined_by
    } else {
      other[index] is none
    }
  }
}

// A piece that has rejoined isn't a guest, so that its parent is followed as if it had never split.
pub fn Auction.add_guests(
  self,
  edit row: Matches,
  rejoined: Set<Place>,
  seekers: ProofOnly<[Seeker]>,
) {
  proved require every entry in row {
    if entry is some(found) { found.guests.size == 0 }
  }

  proved require every arrival in @arrivals {
    any seeker in seekers {
      seeker.place == arrival.from and is_part_of(arrival.core, seeker.members)
    }
  }

  proved require every arrival in @arrivals {
    every index, entry in row {
      if entry is some(found) and found.from == arrival.from { index == arrival.index }
    }
  }

  claim has_same_matches(row, old row) and has_guests_among(row, seekers)

  var carried_by_host = Map<Int, Set<u64>>()
  for arrival in @arrivals {
    if edit row[arrival.index] is some(host)
        and host.from != arrival.from
        and host.abandons is none
        and not rejoined.has(arrival.from) {
      // What the host carried over a newer seeker's snapshot was never that seeker's.
      var core = arrival.core
      if host.from.step < arrival.from.step {
        carried = carried_by_host.get_or_insert_by(arrival.index, () => Set.of(host.carried))
        core = without(core, carried)
      }

      host.guests.push(Guest { step: arrival.from.step, core })
    }
  }
}

// Most of this seeker's core is in the clump at `index`. If it isn't the host, it's a guest.
data Arrival { from: Place, index: Int, core: List<u64> }

// The first seeker to reemerge as a clump keeps it.
fn Bid.beats(self, later: Bid) -> Bool {
  if @has_reemerged or later.has_reemerged { return @has_reemerged }
  rank(@proposal.from, @shared) > rank(later.proposal.from, later.shared)
}

// One seeker, as it's looked for in a snapshot.
type Search {
  max_gap: u64,
  snapshot: read Snapshot,
  seeker: read Seeker,
  taken_back: read Set<u64>,
  own: List<u64>,
  core: List<u64>,
  // The clump that holds the most of the core.
  top: Holding?,
}
  claim is_part_of(@own, @seeker.members) and is_part_of(@core, @own) and has_no_repeats(@own)
  claim if @top is some(top) { @snapshot.shares(top.index, @core) }

spec fn Search.is_back(self, index: Int) -> Bool {
  opaque
  @own == @seeker.members and @seeker.is_back(@snapshot, index)
}

fn Search.new(max_gap: u64, snapshot: Snapshot, seeker: Seeker, taken_back: Set<u64>) -> Search {
  own = without(seeker.particles, taken_back)
  core = core_of(own, seeker.guests)
  Search { max_gap, snapshot, seeker, taken_back, top: snapshot.top_holder(core), own, core }
}

fn Search.has_core(self, index: Int) -> Bool {
  @top is some(top) and top.index == index and is_most(top.shared, @core.size)
}

fn Search.bid(self) -> Bid? {
  claim if result is some(bid) {
    @seeker.could_make(bid.proposal, @snapshot, bid.index) and bid.proposal.guests.size == 0
  }

  claim if result is some(bid) and bid.has_reemerged {
    bid.is_sighting
      and bid.proposal.back_from is not none
      and fills(@seeker.members, @snapshot.members[bid.index])
  }

  claim every index: Int {
    if @is_back(index) {
      result is some(bid) and bid.index == index and bid.has_reemerged
    }
  }

  if @reemergence() is some(index) {
    proposal = @seeker.return_as(@snapshot, index, @own)
    shared = proposal.carried.size
    return Bid { index, has_reemerged: true, is_sighting: true, has_joined: true, shared, proposal }
  }

  top = try @top
  clump = @snapshot.members[top.index]
  has_core = @has_core(top.index)
  brought = if @core.size == @own.size { top.shared } else { @snapshot.count_held(top.index, @own) }

  // A few stray particles aren't a sighting, even if no other clump sent more. If they were, they'd
  // end the search for a clump that's about to come back whole.
  is_sighting = has_core or is_most(brought, min(@own.size, clump.size))

  // Guests only add to the bid of a host that came with them.
  shared = if has_core { brought } else { top.shared }
  proposal = Match {
    from: @seeker.place,
    carried: if @seeker.skipped.is_empty() { [] } else { @snapshot.held(top.index, @own) },
    guests: [],
    first_seen: @seeker.first_seen,
    is_alike: is_most_of_both(top.shared, @core, clump) or is_most_of_both(brought, @own, clump),
    back_from: none,
  }

  has_joined = has_core or @is_largest_share(top.shared)
  Bid { index: top.index, has_reemerged: false, is_sighting, has_joined, shared, proposal }
}

// Whether the seeker has fallen into a galaxy, and the clump at `index` is a part of one, and isn't
// mostly the seeker. Then it's no sighting of the seeker, even if no other galaxy goes there.
fn Search.is_still_inside(self, index: Int, edit parts: Parts) -> Bool {
  @seeker.skipped.any(between => is_most(between.top_holder(@core)?.shared else 0, @core.size))
    and not is_most(@snapshot.count_held(index, @own), @snapshot.members[index].size)
    and parts.host_of(Place { step: @snapshot.step, index }) is not none
}

// Whether this much of the core is enough to merge by, and more than any clump has had since.
fn Search.is_largest_share(self, shared: Int) -> Bool {
  not is_faint(shared, @core)
    and @seeker.skipped.all(between => (between.top_holder(@core)?.shared else 0) < shared)
}

pub fn Seeker.return_as(self, snapshot: Snapshot, index: Int, own: [u64]) -> Match {
  Match {
    from: @place,
    carried: snapshot.held(index, own),
    guests: [],
    first_seen: @first_seen,
    is_alike: true,
    back_from: @place.step,
  }
}

// For a clump that already has a match. Returns the index that its core reemerges at, and the match
// for that, unless something like it has been seen in between.
pub fn Seeker.comeback(self, snapshot: Snapshot) -> (Int, Match)? {
  claim if result is some((index, found)) {
    @could_make(found, snapshot, index)
      and found.guests.size == 0
      and has_no_lookalike(@members, @skipped)
  }

  core = core_of(@particles, @guests)
  index = try lookalike(core, snapshot)
  if @skipped.any(between => lookalike(core, between) is not none) { return none }
  if @skipped.any(between => lookalike(@members, between) is not none) { return none }
  if not is_reemergence(core, @skipped, snapshot, index) { return none }
  (index, @return_as(snapshot, index, @particles))
}

// Returns the clump that has most of the particles, and is mostly made of them.
fn lookalike(particles: [u64], snapshot: Snapshot) -> Int? {
  claim every index, clump in snapshot.members { are_alike(particles, clump) == (result == index) }

  prove every index, clump in snapshot.members {
    if are_alike(particles, clump) and snapshot.top_holder(particles) returns most {
      most?.index == index
    }
  } by {
    majority_is_top(snapshot, particles, index)
  }

  top = try snapshot.top_holder(particles)
  if is_most_of_both(top.shared, particles, snapshot.members[top.index]) { top.index } else { none }
}

// Returns the index of the clump that the seeker has reemerged as.
fn Search.reemergence(self) -> Int? {
  claim if result is some(index) { @snapshot.shares(index, @seeker.members) }
  claim if result is some(index) { fills(@seeker.members, @snapshot.members[index]) }
  claim every index: Int {
    if @is_back(index) { result == index }
  }

  (snapshot, skipped) = (@snapshot, @seeker.skipped)
  if skipped.is_empty() { return none }

  // A guest that has run out of time is part of its host. The others can come out by themselves.
  waiting = @seeker.guests.filter(guest => is_within_gap(@max_gap, guest.step, snapshot.step))
  body = core_of(@own, waiting)
  most = snapshot.top_holder(body)
  prove every index: Int {
    if @is_back(index) { body == @seeker.members and most?.index == index }
  } by {
    // No other clump can hold more than the one that holds most of it.
    majority_is_top(snapshot, body, index)
  }

  if most is some(found) and is_reemergence(body, skipped, snapshot, found.index) {
    return found.index
  }

  // With its core, it can also come back with those guests.
  if @top is some(top)
      and @has_core(top.index)
      and is_reemergence(@own, skipped, snapshot, top.index) {
    return top.index
  }

  // What looked like visitors may belong to the seeker after all, even if that's all of it, so it
  // can also come back whole.
  whole = without(@seeker.members, @taken_back)
  index = try snapshot.top_holder(whole)?.index
  is_whole = (@own.is_empty() or @has_core(index))
    and is_reemergence(whole, skipped, snapshot, index)
    and not skipped.any(between => dominates_a_clump(whole, between))
  if not is_whole or @belongs_to_another(index) { return none }
  proof whole_fills(whole, @seeker.members, snapshot.members[index])
  index
}

// Whether most of the seeker has gone back to other galaxies, and the clump at `index` is like one
// that has been seen since. Then it's that galaxy, even if little is left of it but the seeker.
fn Search.belongs_to_another(self, index: Int) -> Bool {
  is_most(@seeker.members.size - @own.size, @seeker.members.size)
    and @seeker.skipped.any(between => lookalike(@snapshot.members[index], between) is not none)
}

// A missing clump has reemerged as another if most of it makes up most of that one, which has come
// apart from every host that it was in. Without the last test, the remnant of a merger of equals
// would pass for either of them as soon as it shed a particle of the other.
fn is_reemergence(before: [u64], skipped: [Snapshot], snapshot: Snapshot, index: Int) -> Bool {
  claim if result and has_no_repeats(before) { fills(before, snapshot.members[index]) }
  claim if comes_back(before, skipped, snapshot.members[index]) { result }

  after = snapshot.members[index]
  prove if has_no_repeats(before) {
    snapshot.count_held(index, before) <= after.count(particle => before.has(particle))
  } by {
    shared_both_ways(before, after)
  }

  is_most_of_both(snapshot.count_held(index, before), before, after)
    and not skipped.any(between => brings_host_along(before, between, after))
}

// Whether the particles reemerge in any of the snapshots that follow theirs.
pub fn ever_reemerges(before: [u64], later: [Snapshot]) -> Bool {
  claim result or never_comes_back(before, later)

  for at, snapshot in later {
    if lookalike(before, snapshot) is some(index)
        and is_reemergence(before, later[..at], snapshot, index) {
      return true
    }
  }

  false
}

// Whether `after` has most of the other particles of the clump that `before` was in.
fn brings_host_along(before: [u64], between: Snapshot, after: [u64]) -> Bool {
  claim if result {
    any host in between.members {
      not are_apart(host, before) and not leaves_behind(before, host, after)
    }
  }

  host = between.top_holder(before) else return false
  brought = between.count_held(host.index, without(after, Set.of(before)))
  prove brought == after.count(
    particle => between.members[host.index].has(particle) and not before.has(particle)
  )
  prove host.shared == before.count(particle => between.members[host.index].has(particle))
  prove not are_apart(between.members[host.index], before)
  is_most(brought, between.members[host.index].size - host.shared)
}

// Whether the particles make up most of any clump. A blend that has come apart like that isn't
// coming back whole when its galaxies meet again, or when the largest of them is next seen.
fn dominates_a_clump(particles: [u64], snapshot: Snapshot) -> Bool {
  snapshot.count_by_holder(particles)
    .any((index, shared) => is_most(shared, snapshot.members[index].size))
}

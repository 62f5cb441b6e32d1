// Looks for one earlier clump in a snapshot, and works out the one clump that it bids for.

part reemergence, terms/search

import ./counting { is_faint, is_most, is_most_of_both, without }
import ./lemmas/majorities { majority_is_top, shared_both_ways, whole_fills }
import ./pieces { Parts }
import ./row { Guest, Match, core_of, rank }
import ./snapshot { Holding, Snapshot, has_no_repeats }
import ./terms/particles {
  are_alike, are_apart, comes_back, fills, has_no_lookalike, is_part_of, leaves_behind,
  never_comes_back,
}
import ./timeline { Place, is_within_gap }

// An earlier clump that's being looked for.
pub type Seeker {
  pub readonly place: Place,
  pub readonly members: [u64],
  // Its members, apart from those that are known to have been visiting.
  pub readonly particles: List<u64>,
  pub readonly guests: List<Guest>,
  pub readonly first_seen: Place?,
  // The snapshots since its own.
  pub readonly skipped: [Snapshot],
}
  claim is_part_of(@particles, @members) and has_no_repeats(@particles) and has_no_repeats(@members)

pub fn Seeker.new(
  snapshot: Snapshot,
  index: Int,
  visitors: Set<u64>,
  take guests: List<Guest>,
  first_seen: Place?,
  skipped: [Snapshot],
) -> Seeker {
  from snapshot, skipped

  place = Place { step: snapshot.step, index }
  members = snapshot.members[index][..]
  Seeker { place, members, particles: without(members, visitors), guests, first_seen, skipped }
}

pub fn Seeker.reemerge_as(self, snapshot: Snapshot, index: Int, own: [u64]) -> Match {
  Match {
    from: @place,
    carried: snapshot.held(index, own),
    guests: [],
    first_seen: @first_seen,
    is_alike: true,
    reemerged_from: @place.step,
  }
}

// A seeker's attempt to be matched with the clump at `index`.
pub data Bid {
  index: Int,
  has_reemerged: Bool,
  is_sighting: Bool,
  // Whether the seeker has joined that clump, even if it loses.
  has_joined: Bool,
  shared: Int,
  proposal: Match,
}

// The first seeker to reemerge as a clump keeps it.
pub fn Bid.beats(self, later: Bid) -> Bool {
  if @has_reemerged or later.has_reemerged { return @has_reemerged }
  rank(@proposal.from, @shared) > rank(later.proposal.from, later.shared)
}

// One seeker, as it's looked for in a snapshot.
pub type Search {
  max_gap: u64,
  snapshot: read Snapshot,
  seeker: read Seeker,
  taken_back: read Set<u64>,
  pub readonly own: List<u64>,
  pub readonly core: List<u64>,
  // The clump that holds the most of the core.
  top: Holding?,
}
  claim is_part_of(@own, @seeker.members) and is_part_of(@core, @own) and has_no_repeats(@own)
  claim if @top is some(top) { @snapshot.shares(top.index, @core) }

pub fn Search.new(
  max_gap: u64,
  snapshot: Snapshot,
  seeker: Seeker,
  taken_back: Set<u64>,
) -> Search {
  own = without(seeker.particles, taken_back)
  core = core_of(own, seeker.guests)
  Search { max_gap, snapshot, seeker, taken_back, top: snapshot.top_holder(core), own, core }
}

pub fn Search.has_core(self, index: Int) -> Bool {
  @top is some(top) and top.index == index and is_most(top.shared, @core.size)
}

pub fn Search.bid(self) -> Bid? {
  claim if result is some(bid) {
    @seeker.could_make(bid.proposal, @snapshot, bid.index) and bid.proposal.guests.size == 0
  }

  claim if result is some(bid) and bid.has_reemerged {
    bid.is_sighting
      and bid.proposal.reemerged_from is not none
      and fills(@seeker.members, @snapshot.members[bid.index])
  }

  claim every index: Int {
    if @is_back(index) {
      result is some(bid) and bid.index == index and bid.has_reemerged
    }
  }

  if @reemergence() is some(index) {
    proposal = @seeker.reemerge_as(@snapshot, index, @own)
    shared = proposal.carried.size
    return Bid { index, has_reemerged: true, is_sighting: true, has_joined: true, shared, proposal }
  }

  top = try @top
  clump = @snapshot.members[top.index]
  has_core = @has_core(top.index)
  brought = if @core.size == @own.size { top.shared } else { @snapshot.count_held(top.index, @own) }

  // A few stray particles aren't a sighting, even if no other clump sent more. If they were, they'd
  // end the search for a clump that's about to come back whole.
  is_sighting = has_core or is_most(brought, min(@own.size, clump.size))

  // Guests only add to the bid of a host that came with them.
  shared = if has_core { brought } else { top.shared }
  proposal = Match {
    from: @seeker.place,
    carried: if @seeker.skipped.is_empty() { [] } else { @snapshot.held(top.index, @own) },
    guests: [],
    first_seen: @seeker.first_seen,
    is_alike: is_most_of_both(top.shared, @core, clump) or is_most_of_both(brought, @own, clump),
    reemerged_from: none,
  }

  has_joined = has_core or @is_largest_share(top.shared)
  Bid { index: top.index, has_reemerged: false, is_sighting, has_joined, shared, proposal }
}

// Whether the seeker has fallen into a galaxy, and the clump at `index` is a part of one, and isn't
// mostly the seeker. Then it's no sighting of the seeker, even if no other galaxy goes there.
pub fn Search.is_still_inside(self, index: Int, edit parts: Parts) -> Bool {
  @seeker.skipped.any(between => is_most(between.top_holder(@core)?.shared else 0, @core.size))
    and not is_most(@snapshot.count_held(index, @own), @snapshot.members[index].size)
    and parts.host_of(Place { step: @snapshot.step, index }) is not none
}

// Whether this much of the core is enough to merge by, and more than any clump has had since.
fn Search.is_largest_share(self, shared: Int) -> Bool {
  not is_faint(shared, @core)
    and @seeker.skipped.all(between => (between.top_holder(@core)?.shared else 0) < shared)
}

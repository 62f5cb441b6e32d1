// Gives each clump of a snapshot to the best of the seekers that bid for it.

part giving_way, terms/auction

import ./counting { without }
import ./lemmas/majorities { only_one_fills, shared_both_ways }
import ./lines { Lines }
import ./pieces { Parts }
import ./row { Guest, Match, Matches, rank }
import ./search { Bid, Search, Seeker, is_first_back }
import ./snapshot { Snapshot }
import ./terms/particles { fills, is_part_of }
import ./terms/rows { has_match, has_same_matches }
import ./timeline { Place }

// The bids for a snapshot's clumps.
pub type Auction {
  // The best bid for each clump.
  best: List<Bid?>,
  // The bids of the seekers that have joined a clump, whether or not they won it.
  joiners: List<Bid>,
  arrivals: List<Arrival>,
  // The one clump that each seeker bid for.
  targets: ProofOnly<SpecMap<Place, Int>>,
}

// Most of this seeker's core is in the clump at `index`. If it isn't the host, it's a guest.
data Arrival { from: Place, index: Int, core: List<u64> }

// Each seeker bids for one clump, and each clump takes its best bid. The seekers have to be oldest
// first, so that one that reemerges has taken its particles back before its host bids.
pub fn Auction.new(
  max_gap: u64,
  snapshot: Snapshot,
  seekers: [Seeker],
  rejoined: Set<Place>,
  edit parts: Parts,
) -> Auction {
  proved require seekers.all_distinct(seeker => seeker.place)
  claim result.is_among(snapshot, seekers)
  claim every at, seeker in seekers {
    every index in 0..snapshot.members.size {
      if is_first_back(seekers, at, snapshot, index) {
        result.is_won_by_reemerging(seeker.place, index)
      }
    }
  }

  spec var targets = SpecMap<Place, Int>()
  var best = List<Bid?>.filled(snapshot.members.size, none)
  var taken_back = Set<u64>(), arrivals = List<Arrival>(), joiners = List<Bid>()
  for done, seeker in seekers {
    invariant best.size == snapshot.members.size
    invariant every at in done..seekers.size { not targets.has(seekers[at].place) }
    invariant every index, entry in best {
      if entry is some(bid) { is_offer(targets, snapshot, seekers, bid.proposal, index) }
    }

    invariant every bid in joiners {
      is_offer(targets, snapshot, seekers, bid.proposal, bid.index)
    }

    invariant every arrival in arrivals {
      targets.get(arrival.from) == arrival.index and any at in 0..done {
        seekers[at].place == arrival.from and is_part_of(arrival.core, seekers[at].members)
      }
    }

    // A clump that's back finds its particles and its place untaken, and then keeps that place.
    invariant every particle: u64 {
      if taken_back.has(particle) {
        any at in 0..done { seekers[at].members.has(particle) }
      }
    }

    invariant every index, entry in best {
      if entry is some(bid) and bid.has_reemerged {
        any at in 0..done { fills(seekers[at].members, snapshot.members[index]) }
      }
    }

    invariant every at in 0..done {
      every index, entry in best {
        if is_first_back(seekers, at, snapshot, index) {
          entry is some(bid)
            and bid.has_reemerged
            and bid.is_sighting
            and bid.proposal.reemerged_from is not none
            and bid.proposal.from == seekers[at].place
        }
      }
    }

    search = Search(max_gap, snapshot, seeker, taken_back)
    prove every index, entry in best {
      if is_first_back(seekers, done, snapshot, index) {
        search.is_back(index) and not (entry is some(rival) and rival.has_reemerged)
      }
    } by {
      prove every particle in seeker.members { not taken_back.has(particle) }
      prove search.own == seeker.members
      shared_both_ways(seeker.members, snapshot.members[index])
      prove every at in 0..done { not fills(seekers[at].members, snapshot.members[index]) } by {
        only_one_fills(seekers[at].members, seeker.members, snapshot.members[index])
      }
    }

    bid = search.bid() else continue
    has_to_reemerge = rejoined.has(seeker.place) or search.is_still_inside(bid.index, edit parts)
    prove not targets.has(seeker.place)
    spec targets = targets.with_entry(seeker.place, bid.index)
    if bid.has_reemerged {
      taken_back.extend(bid.proposal.carried)
    } else if search.has_core(bid.index) {
      arrivals.push(Arrival { from: seeker.place, index: bid.index, core: search.core })
    }

    if has_to_reemerge and not bid.has_reemerged { continue }
    if bid.has_joined { joiners.push(bid) }
    if best[bid.index] is some(rival) and rival.beats(bid) { continue }
    best[bid.index] = bid
  }

  Auction { best, joiners, arrivals, targets: proof_only(targets) }
}

// Returns the matches that the best bids make, without their guests.
pub fn Auction.winners(self) -> Matches {
  @best.map(entry => if entry is some(bid) and bid.is_sighting { some(bid.proposal) } else { none })
}

// A piece that has rejoined isn't a guest, so that its parent is followed as if it had never split.
pub fn Auction.add_guests(
  self,
  edit row: Matches,
  rejoined: Set<Place>,
  seekers: ProofOnly<[Seeker]>,
) {
  proved require every entry in row {
    if entry is some(found) { found.guests.size == 0 }
  }

  proved require every arrival in @arrivals {
    any seeker in seekers {
      seeker.place == arrival.from and is_part_of(arrival.core, seeker.members)
    }
  }

  proved require every arrival in @arrivals {
    every index, entry in row {
      if entry is some(found) and found.from == arrival.from { index == arrival.index }
    }
  }

  claim has_same_matches(row, old row) and has_guests_among(row, seekers)

  var carried_by_host = Map<Int, Set<u64>>()
  for arrival in @arrivals {
    if edit row[arrival.index] is some(host)
        and host.from != arrival.from
        and host.abandons is none
        and not rejoined.has(arrival.from) {
      // What the host carried over a newer seeker's snapshot was never that seeker's.
      var core = arrival.core
      if host.from.step < arrival.from.step {
        carried = carried_by_host.get_or_insert_by(arrival.index, () => Set.of(host.carried))
        core = without(core, carried)
      }

      host.guests.push(Guest { step: arrival.from.step, core })
    }
  }
}

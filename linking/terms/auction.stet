// The terms in which claims describe an auction.

part of auction

// Whether a match is one that a seeker proposed for the clump at `index`.
spec fn is_offer(
  targets: SpecMap<Place, Int>,
  snapshot: Snapshot,
  seekers: [Seeker],
  found: Match,
  index: Int,
) -> Bool {
  targets.get(found.from) == index
    and found.guests.size == 0
    and any seeker in seekers { seeker.could_make(found, snapshot, index) }
}

pub spec fn Auction.has_offer(
  self,
  snapshot: Snapshot,
  seekers: [Seeker],
  found: Match,
  index: Int,
) -> Bool {
  is_offer(@targets, snapshot, seekers, found, index)
}

// Whether all the bids are those of these seekers.
pub spec fn Auction.is_among(self, snapshot: Snapshot, seekers: [Seeker]) -> Bool {
  @best.size == snapshot.members.size
    and (every index, entry in @best {
      if entry is some(bid) { @has_offer(snapshot, seekers, bid.proposal, index) }
    })
    and (every bid in @joiners { @has_offer(snapshot, seekers, bid.proposal, bid.index) })
    and every arrival in @arrivals {
      @targets.get(arrival.from) == arrival.index and any seeker in seekers {
        seeker.place == arrival.from and is_part_of(arrival.core, seeker.members)
      }
    }
}

// Whether no seeker is matched with a clump that it didn't bid for, and there are no guests yet.
pub spec fn Auction.allows(self, seekers: [Seeker], row: Matches) -> Bool {
  every index, entry in row {
    if entry is some(found) {
      found.guests.size == 0 and every seeker in seekers {
        if seeker.place == found.from { @targets.get(found.from) == index }
      }
    }
  }
}

// Whether the best bid for the clump at `index` is that of `from`, which reemerges there.
pub spec fn Auction.is_won_by_reemerging(self, from: Place, index: Int) -> Bool {
  0 <= index < @best.size
    and @best[index] is some(bid)
    and bid.is_sighting
    and bid.proposal.reemerged_from is not none
    and bid.proposal.from == from
}

// Whether each guest has only the particles of a seeker that wasn't matched.
pub spec fn has_guests_among(row: Matches, seekers: [Seeker]) -> Bool {
  every entry in row {
    if entry is some(found) {
      every guest in found.guests {
        any seeker in seekers {
          is_part_of(guest.core, seeker.members) and not has_match(row, seeker.place)
        }
      }
    }
  }
}

// Whether a joiner has taken the place of a match, and names it if it had reemerged.
pub spec fn Auction.is_heir(self, entry: Match?, before: Match?, index: Int) -> Bool {
  entry is some(heir)
    and heir.gave_way == (if before?.reemerged_from is none { none } else { before?.from })
    and any bid in @joiners {
      bid.index == index and identical(heir, Match { ..bid.proposal, gave_way: heir.gave_way })
    }
}

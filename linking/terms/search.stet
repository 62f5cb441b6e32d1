// The terms in which claims describe a seeker.

part of search

// Whether the seeker has no visitors or guests, and comes back as the clump at `index`.
pub spec fn Seeker.is_back(self, snapshot: Snapshot, index: Int) -> Bool {
  0 <= index < snapshot.members.size
    and @particles == @members
    and (every guest in @guests { are_apart(guest.core, @members) })
    and comes_back(@members, @skipped, snapshot.members[index])
}

pub spec fn Search.is_back(self, index: Int) -> Bool {
  opaque
  @own == @seeker.members and @seeker.is_back(@snapshot, index)
}

// The same, if no seeker ahead of it has any of its particles.
pub spec fn is_first_back(seekers: [Seeker], at: Int, snapshot: Snapshot, index: Int) -> Bool {
  opaque
  0 <= at < seekers.size
    and seekers[at].is_back(snapshot, index)
    and every ahead in 0..at { are_apart(seekers[ahead].members, seekers[at].members) }
}

// Whether a match with the clump at `index` is one that the seeker could make.
pub spec fn Seeker.could_make(self, found: Match, snapshot: Snapshot, index: Int) -> Bool {
  found.from == @place
    and found.first_seen == @first_seen
    and found.abandons is none
    and found.gave_way is none
    and snapshot.shares(index, @members)
    and is_part_of(found.carried, @members)
}

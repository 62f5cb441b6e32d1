// The terms in which claims describe the passes that match a span's last snapshot.

part of span

// Whether each clump that comes back is matched, or has given way to its parent's line, or to an
// older clump that's back exactly.
pub spec fn Span.keeps_reemerging_clumps(self, row: Matches) -> Bool {
  every at, snapshot in @snapshots {
    every index in 0..snapshot.members.size {
      every to, entry in row {
        if @reemerges_as(at, index, to) {
          is_matched_or_gave_way(entry, snapshot, index)
            or (entry?.from is some(from) and from.step < snapshot.step and @is_restored(from, to))
        }
      }
    }
  }
}

// Whether no match makes a galaxy younger, and each branch begins with a sighting of the clump that
// left it.
pub spec fn Span.keeps_ages(self, row: Matches) -> Bool {
  every entry in row {
    if entry is some(found) {
      keeps_age(@snapshots, @rows, found.from, found.first_seen?.step)
        and if found.abandons is some(branch) {
          any at, earlier in @rows {
            @snapshots[at].step == branch.first_seen and has_match(earlier.matches, found.from)
          }
        }
    }
  }
}

// Whether a missing clump comes back as the last snapshot's clump at `to`. It has no visitors or
// guests, and no older clump that's missing has any of its particles.
pub spec fn Span.reemerges_as(self, at: Int, index: Int, to: Int) -> Bool {
  last = @rows.size
  if not (0 <= at < last < @snapshots.size and 0 <= to < @snapshots[last].members.size) {
    return false
  }

  if not (0 <= index < min(@snapshots[at].members.size, @rows[at].matches.size)) { return false }
  members = @snapshots[at].members[index]
  not is_seen(@snapshots, @rows, at, index, last)
    and comes_back(members, @snapshots[at + 1..last], @snapshots[last].members[to])
    and (every particle in members {
      not is_visitor(@snapshots, @rows, at, last, particle)
        and not is_guest(@rows[at].matches[index], particle)
    })
    and every earlier in 0..at {
      every other, clump in @snapshots[earlier].members {
        is_seen(@snapshots, @rows, earlier, other, last) or are_apart(clump, members)
      }
    }
}

// Whether a seeker stands for this clump, which is missing.
spec fn Span.is_seeker(self, seeker: Seeker, at: Int, index: Int) -> Bool {
  0 <= at < @rows.size
    and is_clump(seeker.place, @snapshots[at], index)
    and seeker.members == @snapshots[at].members[index]
    and not is_seen(@snapshots, @rows, at, index, @rows.size)
    and keeps_age(@snapshots, @rows, seeker.place, seeker.first_seen?.step)
    and identical(seeker.skipped, @snapshots[at + 1..@rows.size])
    and (seeker.particles == seeker.members
      or any particle in seeker.members { is_visitor(@snapshots, @rows, at, @rows.size, particle) })
    and every guest in seeker.guests {
      every particle in guest.core {
        index < @rows[at].matches.size and is_guest(@rows[at].matches[index], particle)
      }
    }
}

spec fn Span.is_listed(self, seekers: [Seeker], at: Int, index: Int) -> Bool {
  is_seen(@snapshots, @rows, at, index, @rows.size)
    or any seeker in seekers { @is_seeker(seeker, at, index) }
}

spec fn is_before(first: Place, step: Int, index: Int) -> Bool {
  first.step < step or (first.step == step and first.index < index)
}

spec fn are_oldest_first(seekers: [Seeker]) -> Bool {
  every later in 0..seekers.size {
    every earlier in 0..later {
      is_before(seekers[earlier].place, seekers[later].place.step, seekers[later].place.index)
    }
  }
}

// Whether each clump that had reemerged still has its match.
spec fn keeps_reemerged(before: Matches, after: Matches) -> Bool {
  before.size == after.size and every index, entry in before {
    if entry is some(found) and found.reemerged_from is not none {
      after[index] is some(kept) and kept.from == found.from and kept.reemerged_from is not none
    }
  }
}

// Whether each new match is of a clump that was already seen again, and has no guests.
spec fn Span.adds_only_rematches(self, before: Matches, after: Matches) -> Bool {
  before.size == after.size and every index, entry in after {
    if entry is some(found) {
      (before[index] is some(kept)
          and kept.from == found.from
          and kept.guests.size == found.guests.size)
        or (found.guests.size == 0 and any at in 0..@rows.size {
          found.from.step == @snapshots[at].step
            and is_seen(@snapshots, @rows, at, found.from.index, @rows.size)
        })
    }
  }
}

// Whether the row has no second match for this clump, or for any after it.
spec fn Span.reclaims_only_before(self, row: Matches, at: Int, index: Int) -> Bool {
  every entry in row {
    every earlier in at..@rows.size {
      if entry is some(found)
          and found.from.step == @snapshots[earlier].step
          and is_seen(@snapshots, @rows, earlier, found.from.index, @rows.size) {
        earlier == at and found.from.index < index
      }
    }
  }
}

// Whether each clump that had reemerged keeps its match, unless an older one has it back.
spec fn Span.keeps_older_reemerged(self, before: Matches, after: Matches) -> Bool {
  before.size == after.size and every index, entry in before {
    if entry is some(found) {
      after[index] is some(kept)
        and ((kept.from == found.from
            and kept.gave_way == found.gave_way
            and (found.reemerged_from is none or kept.reemerged_from is not none))
          or (@is_restored(kept.from, index)
            and (found.reemerged_from is none or kept.from.step < found.from.step)
            and if found.gave_way is some(piece) { kept.from.step < piece.step }
            and kept.reemerged_from is not none))
    }
  }
}

// Whether a clump was already seen again, and has exactly the particles of the last one at `to`.
pub spec fn Span.is_restored(self, from: Place, to: Int) -> Bool {
  last = @snapshots.get(@rows.size) else return false
  0 <= to < last.members.size and any at in 0..@rows.size {
    is_clump(from, @snapshots[at], from.index)
      and are_same(@snapshots[at].members[from.index], last.members[to])
  }
}

// Whether these are all the pieces that gave way in the span, each with a clump at which it did.
pub spec fn are_given_way(span: Span, pieces: Map<Place, Place>) -> Bool {
  every piece: Place {
    if pieces.get(piece) is some(to) {
      gave_way_at(span.snapshots, span.rows, 0, span.rows.size, piece, to)
    } else {
      every later in 1..span.rows.size {
        every entry in span.rows[later].matches { entry?.gave_way != piece }
      }
    }
  }
}

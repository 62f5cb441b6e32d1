// Decides which earlier clump, if any, each clump of a span's last snapshot is a new sighting of.
//
// The auction gives each clump to the best of the clumps that haven't been seen again. Four passes
// then amend that row, and their order matters:
//
// 1. `reclaim_lines` adds the clumps that were seen again as something unlike them, and now
//    reemerge. It follows the auction, so that a seeker that has reemerged keeps its clump.
// 2. `give_way_to_parents` passes a piece's clump to its parent's line. A galaxy that has just
//    reemerged takes its past along, so only now is it known which galaxies are pieces.
// 3. `restore_lines` adds the clumps that are back exactly. That's the strongest evidence, so it
//    has the last word on who is matched.
// 4. `add_guests` notes the galaxies that are inside each clump. They're the ones that went there
//    and didn't get it, so the matches have to be final.

part of span

fn Span.match_last(self, exact_returns: [ExactReturn]) -> Matches {
  proved require every back in exact_returns { back.is_in(self) }
  claim is_sound(@snapshots, @rows, 0, @rows.size, result)
  claim @keeps_ages(result)
  claim @keeps_reemerging_clumps(result)

  seekers = @seekers(Set.of(exact_returns.map(back => back.from)))
  var parts = Parts(self)
  var rejoined = Rejoins(self).pieces()
  auction = Auction(@max_gap, @snapshots[@rows.size], seekers, rejoined, edit parts)
  var row = auction.winners()
  proof winners_are_sound(self, seekers, auction, row)
  prove every turn, seeker in seekers {
    every at in 0..@rows.size {
      every to in 0..row.size {
        if @is_seeker(seeker, at, seeker.place.index)
            and @reemerges_as(at, seeker.place.index, to) {
          is_first_back(seekers, turn, @snapshots[@rows.size], to)
        }
      }
    }
  } by {
    reemerging_is_first(self, seekers, turn, at, to)
  }

  spec won = row
  @reclaim_lines(edit row)
  proof reclaimed_are_allowed(self, seekers, auction, won, row)

  var lines = Lines(self)
  lines.see_again(row)
  var matches = auction.give_way_to_parents(row, lines)
  proof heirs_are_sound(self, seekers, auction, row, matches)

  @restore_lines(edit matches, exact_returns)

  spec without_guests = matches
  rejoined.extend(auction.arriving_pieces(matches, lines))
  auction.add_guests(edit matches, rejoined, proof_only(seekers))
  proof guests_are_sound(self, seekers, without_guests, matches)
  matches
}

// A clump that's back exactly is looked for whole.
fn Span.seekers(self, exactly_back: Set<Place>) -> List<Seeker> {
  claim are_oldest_first(result)
  claim every at in 0..@rows.size {
    every index in 0..@snapshots[at].members.size { @is_listed(result, at, index) }
  }

  claim every seeker in result {
    any at in 0..@rows.size { @is_seeker(seeker, at, seeker.place.index) }
  }

  var seekers = List<Seeker>()
  for at in 0..@rows.size {
    snapshot = @snapshots[at]
    visitors = @visitors(at, snapshot.step)
    for index, next in @next_sightings(at) {
      invariant every done in 0..at {
        every other in 0..@snapshots[done].members.size { @is_listed(seekers, done, other) }
      }

      invariant every seeker in seekers {
        any done in 0..at + 1 { @is_seeker(seeker, done, seeker.place.index) }
      }

      invariant every seeker in seekers { is_before(seeker.place, snapshot.step, index) }

      if next is not none { continue }
      is_back = exactly_back.has(Place { step: snapshot.step, index })
      missing = if is_back { @seeker(at, index, Set()) } else { @seeker(at, index, visitors) }
      prove @is_seeker(missing, at, index)
      seekers.push(missing)
    }
  }

  seekers
}

fn Span.seeker(self, at: Int, index: Int, visitors: Set<u64>) -> Seeker {
  from self

  var first_seen = @first_seen(at, index)
  if first_seen is some(first) and first.step <= @snapshots[0].step { first_seen = none }
  skipped = @snapshots[at + 1..@rows.size]
  Seeker(@snapshots[at], index, visitors, @guests(at, index), first_seen, skipped)
}

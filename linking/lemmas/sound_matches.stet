// Lemmas that each step of matching a snapshot leaves its matches sound.

part of span

spec fn Span.are_seekers(self, seekers: [Seeker]) -> Bool {
  @rows.size < @snapshots.size and every seeker in seekers {
    any at in 0..@rows.size { @is_seeker(seeker, at, seeker.place.index) }
  }
}

spec fn Span.accepts(self, row: Matches) -> Bool {
  is_sound(@snapshots, @rows, 0, @rows.size, row) and @keeps_ages(row)
}

proof fn winners_are_sound(span: Span, seekers: [Seeker], auction: Auction, row: Matches) {
  require span.are_seekers(seekers), row.size == span.snapshots[span.rows.size].members.size
  require every index, entry in row {
    if entry is some(found) {
      auction.has_offer(span.snapshots[span.rows.size], seekers, found, index)
    }
  }

  claim span.accepts(row) and auction.allows(seekers, row) and span.reclaims_only_before(row, 0, 0)
}

proof fn reemerging_is_first(span: Span, seekers: [Seeker], turn: Int, at: Int, to: Int) {
  require are_oldest_first(seekers), 0 <= turn < seekers.size
  require every seeker in seekers {
    any earlier in 0..span.rows.size { span.is_seeker(seeker, earlier, seeker.place.index) }
  }

  require span.is_seeker(seekers[turn], at, seekers[turn].place.index),
    span.reemerges_as(at, seekers[turn].place.index, to)
  claim is_first_back(seekers, turn, span.snapshots[span.rows.size], to)
}

proof fn reclaimed_are_allowed(
  span: Span,
  seekers: [Seeker],
  auction: Auction,
  before: Matches,
  after: Matches,
) {
  require span.are_seekers(seekers),
    auction.allows(seekers, before),
    span.adds_only_rematches(before, after)
  claim auction.allows(seekers, after)
}

proof fn heirs_are_sound(
  span: Span,
  seekers: [Seeker],
  auction: Auction,
  before: Matches,
  after: Matches,
) {
  require span.are_seekers(seekers), auction.is_among(span.snapshots[span.rows.size], seekers)
  require span.accepts(before), auction.allows(seekers, before), after.size == before.size
  require every index, entry in after {
    identical(entry, before[index]) or auction.is_heir(entry, before[index], index)
  }

  claim auction.allows(seekers, after)
  claim span.accepts(after)
}

proof fn guests_are_sound(span: Span, seekers: [Seeker], before: Matches, after: Matches) {
  require span.are_seekers(seekers), span.accepts(before)
  require has_same_matches(after, before), has_guests_among(after, seekers)
  claim span.accepts(after)

  prove every seeker in seekers {
    every at in 0..span.rows.size {
      if span.is_seeker(seeker, at, seeker.place.index) {
        has_match(after, seeker.place)
          == is_sighting_in(after, span.snapshots[at], seeker.place.index)
      }
    }
  }
}

proof fn confirmed_is_sound(span: Span, before: Matches, after: Matches) {
  require span.accepts(before), has_same_matches(after, before)
  require every index, entry in after { identical(entry?.guests, before[index]?.guests) }
  claim span.accepts(after)
}

proof fn restored_is_sound(span: Span, before: Matches, after: Matches, at: Int, to: Int) {
  require span.accepts(before),
    after.size == before.size,
    0 <= to < after.size,
    0 <= at < span.rows.size
  require every index, entry in after { index == to or identical(entry, before[index]) }
  require after[to] is some(found)
    and is_clump(found.from, span.snapshots[at], found.from.index)
    and is_seen(span.snapshots, span.rows, at, found.from.index, span.rows.size)
    and are_same(
      span.snapshots[at].members[found.from.index],
      span.snapshots[span.rows.size].members[to],
    )
    and is_part_of(found.carried, span.snapshots[at].members[found.from.index])
    and found.guests.size == 0
    and found.gave_way is none
  claim is_sound(span.snapshots, span.rows, 0, span.rows.size, after)

  restored = after[to] else return
  members = span.snapshots[at].members[restored.from.index]

  // No other clump has any of its particles, so none can be matched with it.
  prove every index: Int {
    span.snapshots[span.rows.size].shares(index, members) == (index == to)
  }

  prove is_one_to_one(after)
  prove every earlier in 0..span.rows.size {
    every index: Int {
      if is_sighting_in(after, span.snapshots[earlier], index) {
        is_sighting_in(before, span.snapshots[earlier], index)
          or is_seen(span.snapshots, span.rows, earlier, index, span.rows.size)
      }
    }
  }
}

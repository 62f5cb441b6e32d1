// Gives a galaxy its line back, if it was matched with something else and then comes out. Two
// passes find such galaxies, and each decides which rivals they beat.

part of span

// Finds the clumps that were matched with something unlike them, and whose cores now reemerge. That
// was a part of the galaxy, or a clump that it was hiding in. Any rival that has reemerged wins.
fn Span.reclaim_lines(self, edit row: Matches) {
  proved require is_sound(@snapshots, @rows, 0, @rows.size, row), @reclaims_only_before(row, 0, 0)
  claim is_sound(@snapshots, @rows, 0, @rows.size, row) and keeps_reemerged(old row, row)
  claim @adds_only_rematches(old row, row)
  claim if @keeps_ages(old row) { @keeps_ages(row) }

  last = @rows.size
  next = List.filled_by(last, at => @next_sightings(at))
  visitors = List.filled_by(last, at => @visitors(at, @snapshots[at].step))
  var confirmed = Set<Place>()
  for at in 0..last - 1 {
    invariant is_sound(@snapshots, @rows, 0, last, row) and keeps_reemerged(old row, row)
    invariant @reclaims_only_before(row, at, 0)
    invariant @adds_only_rematches(old row, row)

    for index, seen in next[at] {
      invariant is_sound(@snapshots, @rows, 0, last, row) and keeps_reemerged(old row, row)
      invariant @reclaims_only_before(row, at, index)
      invariant @adds_only_rematches(old row, row)

      sighting = seen else continue
      if @match_at(sighting).is_alike { continue }
      sightings = @unconfirmed_line(next, sighting)
      end = sightings.last() else continue
      if confirmed.has(end) { continue }
      seeker = @seeker(at, index, visitors[at])
      (to, reemerged) = seeker.find_reemergence(@snapshots[last]) else continue

      has_arrived = row[to]?.from == end
      if not has_arrived and row[to]?.reemerged_from is not none { continue }
      if has_arrived { confirmed.add(end) }
      give_line_back(edit row[to], seeker.place, sightings, has_arrived, () => reemerged)
    }
  }
}

// Takes the clumps that are back exactly, whatever they were matched with. Only a rival that has
// reemerged and is no newer wins, so the returns have to be oldest first.
fn Span.restore_lines(self, edit row: Matches, exact_returns: [ExactReturn]) {
  proved require @accepts(row), every back in exact_returns { back.is_in(self) }
  claim @accepts(row) and @adds_only_rematches(old row, row)
  claim @keeps_older_reemerged(old row, row)

  if exact_returns.is_empty() { return }

  next = List.filled_by(@rows.size, at => @next_sightings(at))
  var index_by_past = Map<Place, Int>()
  for index, entry in row {
    if entry is some(found) { index_by_past[found.from] = index }
  }

  for back in exact_returns {
    invariant @accepts(row)
    invariant @keeps_older_reemerged(old row, row)

    spec before = row
    (from, to) = (back.from, back.to.index)
    sighting = next[@position(from)][from.index] else continue
    sightings = @unconfirmed_line(next, sighting)
    if sightings.is_empty() or has_older_reemerged(row[to], from.step) { continue }

    reached = arrival(sightings, row, index_by_past)
    if reached is some(index) and row[index]?.reemerged_from is some(step) and step < from.step {
      continue
    }

    give_line_back(edit row[to], from, sightings, has_arrived: reached == to, () => {
      seeker = @seeker(@position(from), from.index, visitors: Set())
      seeker.reemerge_as(@snapshots[@rows.size], to, seeker.members)
    })

    prove is_sound(@snapshots, @rows, 0, @rows.size, row) by {
      if reached == to {
        confirmed_is_sound(self, before, row)
      } else {
        restored_is_sound(self, before, row, @position(from), to)
      }
    }
  }
}

// Gives a clump to the galaxy that has reemerged as it, and had been matched with `sightings` in
// the meantime. The new match is only worked out if it's needed, since that takes a pass over it.
fn give_line_back(
  edit entry: Match?,
  from: Place,
  take sightings: List<Place>,
  has_arrived: Bool,
  new_match: fn() -> Match,
) {
  if has_arrived and edit entry is some(found) {
    // Its line got here anyway, so the sightings in between stand.
    found.reemerged_from = from.step
  } else {
    entry = Match { ..new_match(), abandons: Branch { first_seen: sightings[0].step, sightings } }
  }
}

// Returns a sighting and those that follow it, unless an older clump of the line has come back
// since. Otherwise a part of that one could later leave with the galaxy's past.
fn Span.unconfirmed_line(self, next: [List<Place?>], sighting: Place) -> List<Place> {
  claim result.is_empty() or result[0] == sighting

  doubted = @match_at(sighting)
  var line = List<Place>(), end = sighting
  loop {
    if @match_at(end).reemerged_from is some(step) and step < doubted.from.step { return [] }
    line.push(end)
    end = next[@position(end)][end.index] else return line
  }
}

// Whether a clump that's no later than `step` has reemerged here.
fn has_older_reemerged(entry: Match?, step: Int) -> Bool {
  found = entry else return false
  (found.reemerged_from is not none and found.from.step <= step)
    or (found.gave_way is some(piece) and piece.step <= step)
}

// Returns the index at which a line of sightings reaches the row, if it still does.
fn arrival(sightings: [Place], row: Matches, index_by_past: Map<Place, Int>) -> Int? {
  for place in sightings {
    if index_by_past.get(place) is some(index) and row[index]?.from == place { return index }
  }

  none
}

// Gives a galaxy its line back if it comes out exactly as it was, whatever it was matched with.

part of span

// Has the last word on the last snapshot's row. The returns have to be oldest first.
fn Span.restore_lines(self, edit row: Matches, exact_returns: [ExactReturn]) {
  proved require @accepts(row), every back in exact_returns { back.is_in(self) }
  claim @accepts(row) and @adds_only_rematches(old row, row)
  claim @keeps_older_reemerged(old row, row)

  if exact_returns.is_empty() { return }

  next = List.filled_by(@rows.size, at => @next_sightings(at))
  var index_by_past = Map<Place, Int>()
  for index, entry in row {
    if entry is some(found) { index_by_past[found.from] = index }
  }

  for back in exact_returns {
    invariant @accepts(row)
    invariant @adds_only_rematches(old row, row)
    invariant @keeps_older_reemerged(old row, row)

    spec before = row
    (from, to) = (back.from, back.to.index)
    sighting = next[@position(from)][from.index] else continue
    sightings = @unconfirmed_line(next, sighting)
    if sightings.is_empty() or has_older_reemerged(row[to], from.step) { continue }

    if arrival(sightings, row, index_by_past) is some(index) and edit row[index] is some(found) {
      if found.reemerged_from is some(step) and step < from.step { continue }
      if index == to {
        // Its line got here anyway, so the sightings in between stand.
        found.reemerged_from = from.step
        proof confirmed_is_sound(self, before, row)
        continue
      }
    }

    seeker = @seeker(@position(from), from.index, visitors: Set())
    reemerged = seeker.reemerge_as(@snapshots[@rows.size], to, seeker.members)
    row[to] = Match { ..reemerged, abandons: Branch { first_seen: sighting.step, sightings } }
    proof restored_is_sound(self, before, row, @position(from), to)
  }
}

// Whether a clump that's no later than `step` has reemerged here.
fn has_older_reemerged(entry: Match?, step: Int) -> Bool {
  found = entry else return false
  (found.reemerged_from is not none and found.from.step <= step)
    or (found.gave_way is some(piece) and piece.step <= step)
}

// Returns the index at which a line of sightings reaches the row, if it still does.
fn arrival(sightings: [Place], row: Matches, index_by_past: Map<Place, Int>) -> Int? {
  for place in sightings {
    if index_by_past.get(place) is some(index) and row[index]?.from == place { return index }
  }

  none
}

// Gives a galaxy its line back, if it was matched with something unlike it and then reemerges. That
// was a part of it, or a clump that it was hiding in.

part of span

// A clump's new match replaces its earlier one.
fn Span.reclaim_lines(self, edit row: Matches) {
  proved require is_sound(@snapshots, @rows, 0, @rows.size, row), @reclaims_only_before(row, 0, 0)
  claim is_sound(@snapshots, @rows, 0, @rows.size, row) and keeps_reemerged(old row, row)
  claim @adds_only_rematches(old row, row)
  claim if @keeps_ages(old row) { @keeps_ages(row) }

  last = @rows.size
  next = List.filled_by(last, at => @next_sightings(at))
  visitors = List.filled_by(last, at => @visitors(at, @snapshots[at].step))
  var confirmed = Set<Place>()
  for at in 0..last - 1 {
    invariant is_sound(@snapshots, @rows, 0, last, row) and keeps_reemerged(old row, row)
    invariant @reclaims_only_before(row, at, 0)
    invariant @adds_only_rematches(old row, row)

    for index, seen in next[at] {
      invariant is_sound(@snapshots, @rows, 0, last, row) and keeps_reemerged(old row, row)
      invariant @reclaims_only_before(row, at, index)
      invariant @adds_only_rematches(old row, row)

      sighting = seen else continue
      if @match_at(sighting).is_alike { continue }
      sightings = @unconfirmed_line(next, sighting)
      end = sightings.last() else continue
      if confirmed.has(end) { continue }
      seeker = @seeker(at, index, visitors[at])
      (to, reemerged) = seeker.find_reemergence(@snapshots[last]) else continue

      if edit row[to] is some(found) and found.from == end {
        // Its line got here anyway, so the sightings in between stand.
        found.reemerged_from = seeker.place.step
        confirmed.add(end)
      } else if row[to]?.reemerged_from is none {
        row[to] = Match { ..reemerged, abandons: Branch { first_seen: sighting.step, sightings } }
      }
    }
  }
}

// Returns a sighting and those that follow it, unless an older clump of the line has come back
// since. Otherwise a part of that one could later leave with the galaxy's past.
fn Span.unconfirmed_line(self, next: [List<Place?>], sighting: Place) -> List<Place> {
  doubted = @match_at(sighting)
  var line = List<Place>(), end = sighting
  loop {
    if @match_at(end).reemerged_from is some(step) and step < doubted.from.step { return [] }
    line.push(end)
    end = next[@position(end)][end.index] else return line
  }
}

pub fn Span.match_at(self, sighting: Place) -> read Match {
  @rows[@position(sighting)].matches[sighting.index] else panic("a sighting has a match")
}

// The galaxies' main lines as things stand, while the last snapshot of a span is being linked.

import ./counting { is_most }
import ./descent { Link }
import ./pieces { parent_in }
import ./row { Match, Matches, rank }
import ./span { Span }
import ./timeline { Place, is_within_gap }

pub type Lines {
  span: read Span,
  // The step of a clump's latest match, where that may have replaced another link.
  rematched_at: Map<Place, Int>,
  // The highest in rank of the clumps that are linked to each one by their cores.
  best_linked: Map<Place, Progenitor>,
  // The clumps whose matches don't count, since those were only small parts of them.
  pub readonly infallers: Set<Place>,
}

pub data Progenitor { from: Place, shared: Int }

pub fn Lines.new(span: Span, infallers: [Place] = []) -> Lines {
  var rematched_at = Map<Place, Int>()
  for at, row in span.rows {
    for entry in row.matches {
      if entry is some(found) and found.abandons is not none {
        rematched_at[found.from] = span.snapshots[at].step
      }
    }
  }

  var lines = Lines { span, rematched_at, best_linked: Map(), infallers: Set.of(infallers) }
  for reprieve in span.reprieves() { lines.add_link(reprieve.from, reprieve.link) }
  lines
}

pub fn Lines.add_link(edit self, from: Place, link: Link) {
  if @best_linked.get(link.to) is some(rival)
      and rank(rival.from, rival.shared) > rank(from, link.shared) {
    return
  }

  @best_linked[link.to] = Progenitor { from, shared: link.shared }
}

fn Lines.now(self) -> Int { @span.snapshots[@span.snapshots.size - 1].step }

// Takes the matches of the last snapshot. A clump that's seen again there is no other clump's past.
pub fn Lines.see_again(edit self, row: Matches) {
  for entry in row {
    if entry is some(found) { @rematched_at[found.from] = @now() }
  }
}

pub fn Lines.main_progenitor(self, place: Place) -> Place? {
  var matched = @span.rows[@span.position(place)].matches[place.index]?.from
  if matched is some(from) and @infallers.has(from) { matched = none }
  @unless_moved(matched, place) else @unless_moved(@best_linked.get(place)?.from, place)
}

fn Lines.unless_moved(self, from: Place?, to: Place) -> Place? {
  if @rematched_at.get(try from) is some(step) and step > to.step { none } else { from }
}

fn Lines.recent_line(self, place: Place) -> List<Place> {
  walk_back(place, @span.max_gap, @now(), clump => @main_progenitor(clump))
}

// Returns a clump and then its main progenitors, as far as one that's more than the gap before
// `step`. `Lines` gives those as they stand so far, and `Tree` gives the final ones.
pub fn walk_back(
  place: Place,
  max_gap: u64,
  step: Int,
  main_progenitor: fn(Place) -> Place?,
) -> List<Place> {
  var line: List<Place> = [place]
  while is_within_gap(max_gap, line[line.size - 1].step, step)
      and main_progenitor(line[line.size - 1]) is some(previous) {
    line.push(previous)
  }

  line
}

// Whether a clump's line begins after the span does.
pub fn Lines.is_new(self, place: Place) -> Bool {
  @recent_line(place).all(ancestor => ancestor.step > @span.snapshots[0].step)
}

// Returns the particles of the clumps at which those lines begin.
pub fn Lines.particles_with_no_past(self) -> Set<u64> {
  var particles = Set<u64>()
  for snapshot in @span.snapshots[1..] {
    for index, members in snapshot.members {
      if @main_progenitor(Place { step: snapshot.step, index }) is none {
        particles.extend(members)
      }
    }
  }

  particles
}

// Returns the parent of a clump's galaxy, if that's a piece which still has time to rejoin.
pub fn Lines.parent(self, place: Place) -> Place? {
  line = @recent_line(place)
  @parent_of(line[line.size - 1])
}

fn Lines.parent_of(self, first: Place) -> Place? {
  if first.step <= @span.snapshots[0].step { return none }
  parent_in(@span.snapshots[@span.position(first) - 1], @span.members(first), @span.max_gap, @now())
}

// Returns the parent that a match's galaxy would have, but for an unlike galaxy that fell into it
// as it split off. That one may be a visitor, and take its past away again.
pub fn Lines.possible_parent(self, latest: Match) -> Place? {
  if latest.reemerged_from is not none { return none }
  line = @recent_line(latest.from)
  for place in line[..line.size - 1] {
    found = try @span.rows[@span.position(place)].matches[place.index]
    if found.reemerged_from is not none { return none }
    if not is_within_gap(@span.max_gap, found.from.step, @now()) { return none }

    members = @span.members(place)
    if not found.is_alike
        and found.guests.is_empty()
        and not is_most(@span.count_held(found.from, members), members.size)
        and @parent_of(place) is some(parent) {
      return parent
    }
  }

  none
}

pub fn Lines.descends_from(self, place: Place, parent: Place) -> Bool {
  @recent_line(place).has(parent)
}

// Whether a piece's match has to give way to a rival, because that's on its parent's line, and the
// two are only now joining. A piece that reemerges from the rival is leaving it.
pub fn Lines.gives_way(self, piece: Match, parent: Place, rival: Place) -> Bool {
  @descends_from(rival, parent)
    and not @went_into(rival, piece.from)
    and not (piece.reemerged_from is not none and @went_into(piece.from, rival))
}

fn Lines.went_into(self, place: Place, host: Place) -> Bool {
  members = @span.members(place)
  place.step < host.step and is_most(@span.count_held(host, members), members.size)
}

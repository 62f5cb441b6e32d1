// Works out a clump's fate from the links, each time that it's asked for.

part of tree

// What became of a clump.
pub type Fate =
  // It's its descendant's main progenitor, so the two are the same galaxy.
  | continued
  // It fell into another galaxy, and didn't come out within the gap, or before the run ended.
  | merged
  // It's in another galaxy, but so recently that it may yet come out, or be the main progenitor.
  | merging
  // No clump within the gap has any of its particles, apart from those of galaxies inside it. Or it
  // was a scrap of a galaxy that has since come back or merged. Or it's a stray, which sent less
  // than a tenth of its core to another galaxy.
  | dissolved
  // It has no descendant so far, but may yet get one. That includes all of the last snapshot.
  | undecided
  // It was a piece that had split off from a galaxy, and it joined that again within the gap. Or
  // it's that galaxy, in the rare case that the piece has the main line.
  | rejoined

pub fn Tree.fate(self, place: Place) -> Fate {
  claim every to: Place {
    if @is_seen_next_as(place, to) { result == :continued }
  }

  claim if @link(place) is some(link) {
    @main_progenitor(link.to) is some(main)
      and @leads_to(main, link.to)
      and result
        == if main == place {
          :continued
        } else if not link.is_faint and @is_rejoin(place, link.to) {
          :rejoined
        } else if @has_ended or (@has_run_out(place.step) and @is_settled(main, link.to)) {
          if link.is_faint { :dissolved } else { :merged }
        } else {
          if link.is_faint { :undecided } else { :merging }
        }
  } else {
    result
      == if @has_run_out(place.step) or @has_ended_after(place.step) {
        :dissolved
      } else {
        :undecided
      }
  }

  link = @link(place) else return if @is_awaited(place) { :undecided } else { :dissolved }
  main = @main_progenitor(link.to) else panic("a clump that's linked to has a progenitor")
  if main == place { return :continued }

  is_pending = not @has_ended and (@is_gap_open(place) or @can_change(main, link.to))
  if link.is_faint {
    return if is_pending { :undecided } else { :dissolved }
  }

  if @is_rejoin(place, link.to) { return :rejoined }
  if is_pending { :merging } else { :merged }
}

// Whether a clump's link to `joined` reunites a piece with its parent's line, in any of the ways
// that rejoins.stet lists. The clump is usually the piece. It's the parent if the piece has the
// main line, because that reemerged or seemed to have a past.
fn Tree.is_rejoin(self, place: Place, joined: Place) -> Bool {
  claim if @gave_way(place, joined) { result }

  if @sightings.gave_way(@timeline, joined) == place { return true }
  if @outcome(place).has_rejoined_for_good { return true }

  (side, main) = (@recent_line(place, joined.step), @recent_line(joined, joined.step))
  @split_from(side, main, joined.step) or @split_from(main, side, joined.step)
}

// Whether one recent line began as a piece of another, and still has time to rejoin it at `step`.
fn Tree.split_from(self, piece: [Place], line: [Place], step: Int) -> Bool {
  claim result == any parent in line {
    step - parent.step <= @timeline.max_gap and @is_parent(parent, piece[piece.size - 1])
  }

  first = piece[piece.size - 1]
  line.any(place => @is_large_enough(place, first))
    and @parent_of(first, step) is some(parent)
    and line.has(parent)
}

// Whether a clump is old and large enough to be the parent of `first`. Asking that first saves a
// pass over a large galaxy for each small one that joins it.
fn Tree.is_large_enough(self, parent: Place, first: Place) -> Bool {
  claim if @is_parent(parent, first) { result }

  if parent.step >= first.step { return false }
  members = @timeline.members(first)
  proof shared_both_ways(members, @timeline.members(parent))
  is_most(@timeline.members(parent).size, members.size)
}

fn Tree.parent_of(self, first: Place, step: Int) -> Place? {
  claim every parent: Place {
    (result == parent) == (step - parent.step <= @timeline.max_gap and @is_parent(parent, first))
  }

  before = try @timeline.snapshots.get(@timeline.position(first) - 1)
  parent_in(before, @timeline.members(first), @timeline.max_gap, step)
}

fn Tree.recent_line(self, place: Place, step: Int) -> List<Place> {
  claim @is_recent_line(result, step) and result[0] == place

  walk_back(place, @timeline.max_gap, step, clump => @main_progenitor(clump))
}

// Until its gap has run out, a main progenitor's mass and descendant can change. If it wasn't
// matched with the remnant, any clump that's still being looked for could also take its place.
fn Tree.can_change(self, main: Place, remnant: Place) -> Bool {
  claim result == not @is_settled(main, remnant)

  if @previous_sighting(remnant) == main { return @is_gap_open(main) }
  @timeline.is_gap_open(@timeline.position(remnant) - 1)
}

// Whether a clump with no link is still undecided, as a run's final galaxies always are.
fn Tree.is_awaited(self, place: Place) -> Bool {
  claim result == not (@has_run_out(place.step) or @has_ended_after(place.step))

  if @has_ended { not @timeline.goes_beyond(place.step) } else { @is_gap_open(place) }
}

fn Tree.is_gap_open(self, place: Place) -> Bool {
  claim result == not @has_run_out(place.step)

  @timeline.is_gap_open(@timeline.position(place))
}

// The family tree, which is kept up to date as snapshots are inserted.

part lemmas/appending
part lemmas/ending
part lemmas/links
part lemmas/reemerging
part lemmas/rejoining
part lemmas/relinking
part lemmas/strays
part terms/tree

import ./counting { is_most }
import ./descent {
  Link, Outcome, are_allowed, choose_descendants, find_masses, is_allowed, is_judged_by, is_weighed,
}
import ./lemmas/majorities { part_is_smaller, shared_both_ways }
import ./lines { Progenitor, walk_back }
import ./pieces { parent_in }
import ./row { Row, rank }
import ./sightings { Sightings, are_current, is_current, rows_are_determined, rows_are_kept }
import ./snapshot { BadSnapshot, Snapshot, has_no_repeats }
import ./span { Span, span_after, span_before }
import ./terms/particles {
  are_alike, are_apart, are_same, comes_back, is_part_of, never_comes_back,
}
import ./terms/rows {
  could_be_taken_back, gave_way_at, has_given_way, is_carried, is_clump, is_debris, is_guest,
  is_second_hand, is_seen, is_seen_as, is_sighting_in, is_sound, is_sound_reprieve, is_visitor,
  was_held,
}
import ./timeline { Place, Timeline, are_in_order, reach_is_kept }

// What became of a clump.
pub type Fate =
  // It's its descendant's main progenitor, so the two are the same galaxy.
  | continued
  // It fell into another galaxy, and didn't come out within the gap, or before the run ended.
  | merged
  // It's in another galaxy, but so recently that it may yet come out, or be the main progenitor.
  | merging
  // No clump within the gap has any of its particles, apart from those of galaxies inside it. Or it
  // was a scrap of a galaxy that has since come back or merged. Or it's a stray, which sent less
  // than a tenth of its core to another galaxy.
  | dissolved
  // It has no descendant so far, but may yet get one. That includes all of the last snapshot.
  | undecided
  // It was a piece that had split off from a galaxy, and it joined that again within the gap. Or
  // it's that galaxy, in the rare case that the piece has the main line.
  | rejoined

// Why a run can't be ended.
pub type BadEnd = | no_snapshots

// Has a generation for each snapshot of the timeline.
pub type Tree {
  pub readonly timeline: Timeline,
  sightings: Sightings,
  generations: List<Generation>,
  // The linking never sees this. It only stops fates and rows from waiting for the gap.
  pub readonly has_ended: Bool = false,
}
  claim are_current(@timeline, @sightings.rows)
  claim @generations.size == @timeline.snapshots.size
  claim every at, generation in @generations {
    is_chosen(generation, @timeline, @sightings.rows, at)
  }

type Generation {
  outcomes: List<Outcome> = [],
  by_descendant: Map<Place, List<Place>> = Map(),
  // The highest in rank of each of those lists, which a query may need for every clump in it.
  best_by_descendant: Map<Place, Progenitor> = Map(),
  by_host: Map<Place, List<Place>> = Map(),
}

// To a proof, this is none if the choosing panics.
fn generation_for(span: Span) -> Generation? { Generation(span) }

// Chooses the descendants of the span's first snapshot.
fn Generation.new(span: Span) -> Generation {
  claim result.is_indexed(span.snapshots[0].step)
  claim result.lists_all()
  claim are_allowed(span, result.outcomes)

  (step, outcomes) = (span.snapshots[0].step, choose_descendants(span))
  var by_descendant = Map<Place, List<Place>>(), by_host = Map<Place, List<Place>>()
  var best_by_descendant = Map<Place, Progenitor>()
  for index, outcome in outcomes {
    invariant every to: Place {
      if by_descendant.get(to) is some(listed) {
        are_in_order(listed) and every from in listed { from.step == step and from.index < index }
      }
    }

    invariant every done in 0..index {
      if outcomes[done].link is some(chosen) {
        by_descendant.get(chosen.to) is some(listed) and any from in listed { from.index == done }
      }
    }

    place = Place { step, index }
    for host in outcome.hosts { by_host.get_or_insert(host, []).push(place) }

    link = outcome.link else continue
    by_descendant.get_or_insert(link.to, []).push(place)
    if best_by_descendant.get(link.to) is some(rival)
        and rank(rival.from, rival.shared) > rank(place, link.shared) {
      continue
    }

    best_by_descendant[link.to] = Progenitor { from: place, shared: link.shared }
  }

  Generation { outcomes, by_descendant, best_by_descendant, by_host }
}

pub fn Tree.new(max_gap: u64) -> Tree {
  Tree { timeline: Timeline(max_gap), sightings: Sightings(), generations: [] }
}

pub fn Tree.insert(edit self, take snapshot: Snapshot) fails BadSnapshot {
  claim fails == (old @timeline).snapshots.any(other => other.step == (old snapshot).step)
  claim if fails { identical(self, old self) }
  claim @has_ended == old @has_ended
  claim if succeeds {
    any at in 0..@timeline.snapshots.size {
      @timeline.has_gained(old @timeline, at) and identical(@timeline.snapshots[at], old snapshot)
    }
  }

  spec before = @timeline
  spec old_rows = @sightings.rows
  at = @timeline.insert(snapshot)
  last_changed = @sightings.insert(@timeline, at, proof_only(before))

  // Descendants are chosen again in each snapshot that reaches one whose matches have changed.
  @generations.insert(at, Generation {})
  first = @timeline.reach_start(at)
  prove every kept in 0..first {
    is_chosen(@generations[kept], @timeline, @sightings.rows, kept)
  } by {
    // The new snapshot, and every row that changed, is beyond these generations' spans.
    prove not @timeline.is_in_reach(kept, at)
    reach_is_kept(before, @timeline, at, kept)
    same_span(@generations[kept], before, old_rows, kept, @timeline, @sightings.rows, kept)
  }

  prove every kept in last_changed + 1..@generations.size {
    is_chosen(@generations[kept], @timeline, @sightings.rows, kept)
  } by {
    reach_is_kept(before, @timeline, at, kept)
  }

  for affected in first..last_changed + 1 {
    invariant @generations.size == @timeline.snapshots.size
    invariant every done, generation in @generations {
      affected <= done <= last_changed or is_chosen(generation, @timeline, @sightings.rows, done)
    }

    @generations[affected] = Generation(span_after(@timeline, @sightings.rows, affected))
    prove identical(
      generation_for(span_after(@timeline, @sightings.rows, affected)),
      some(@generations[affected]),
    )
  }
}

// Takes out the snapshot that was just appended. Keeping a copy to go back to would double the
// memory.
pub fn Tree.undo_append(edit self, before: ProofOnly<Tree>) {
  proved require @has_appended(before)
  claim identical(self, before)

  last = @timeline.snapshots.size - 1
  first = @timeline.reach_start(last)
  proof rows_are_kept(before.timeline, before.sightings.rows, @timeline, @sightings.rows, last)
  prove every kept in 0..first { identical(@generations[kept], before.generations[kept]) } by {
    generation_is_final(before, self, kept)
  }

  @timeline.truncate(last)
  @sightings.truncate(last)
  @generations.truncate(last)
  prove identical(@timeline, before.timeline) and identical(@sightings, before.sightings)
  for affected in first..last {
    invariant every done in 0..affected { identical(@generations[done], before.generations[done]) }

    @generations[affected] = Generation(span_after(@timeline, @sightings.rows, affected))
  }
}

pub fn Tree.end_run(edit self) fails BadEnd {
  if @timeline.snapshots.is_empty() { fail :no_snapshots }
  @has_ended = true
}

// Whether the run has ended, and its last snapshot is before this step.
pub fn Tree.is_past_end(self, step: Int) -> Bool {
  claim if result {
    @has_ended and every snapshot in @timeline.snapshots { snapshot.step < step }
  }

  @has_ended and @timeline.snapshots.last() is some(last) and last.step < step
}

pub fn Tree.outcome(self, place: Place) -> read Outcome {
  @generations[@timeline.position(place)].outcomes[place.index]
}

// Returns the masses that the clumps of the snapshot at `at` had when the one at `last` was the
// last.
pub fn Tree.masses_as_of(self, at: Int, last: Int) -> List<Int> {
  find_masses(span_after(@timeline, @sightings.rows, at).cut_to(last + 1 - at))
}

fn Tree.link(self, place: Place) -> Link? {
  claim every to: Place { (result?.to == to) == @links_to(place, to) }
  claim if result is some(link) {
    @can_link(place, link.to)
      and link.is_faint == @has_faint_link(place)
      and if link.is_faint {
        @is_scattered(place)
      } else {
        @has_a_tenth(place, link.to)
          or @is_seen_next_as(place, link.to)
          or @gave_way(place, link.to)
      }
  } else {
    @has_vanished(place) or @could_be_taken_back(place) or @could_be_debris(place)
  }

  at = @timeline.position(place)
  link = @generations[at].outcomes[place.index].link
  proof link_is_right(self, at, place)
  proof faintness_is_right(self, at, place)
  link
}

pub fn Tree.descendant(self, place: Place) -> Place? {
  claim every to: Place { (result == to) == @leads_to(place, to) }
  claim if result is some(to) {
    @can_link(place, to)
  } else {
    @has_vanished(place)
      or @could_be_taken_back(place)
      or @could_be_debris(place)
      or @is_stray(place)
  }

  link = try @link(place)
  if link.is_faint and @main_progenitor(link.to) != place { none } else { link.to }
}

// Returns the clumps that are linked to this one, oldest first. All but strays are its progenitors.
pub fn Tree.linked_to(self, place: Place) -> List<Place> {
  claim every from in result { @links_to(from, place) }
  claim every from: Place {
    if @links_to(from, place) { result.has(from) }
  } by {
    progenitor_is_listed(self, @timeline.position(from), from, place)
  }

  claim are_in_order(result)

  prove every at, generation in @generations {
    if generation.by_descendant.get(place) is some(listed) {
      are_in_order(listed) and every from in listed {
        @links_to(from, place) and from.step == @timeline.snapshots[at].step
      }
    }
  }

  end = @timeline.position(place)
  start = @timeline.reach_start(end)
  var linked = List<Place>()
  for at in start..end {
    invariant every from in linked {
      @links_to(from, place) and from.step < @timeline.snapshots[at].step
    }

    invariant every done in start..at {
      if @generations[done].by_descendant.get(place) is some(listed) {
        every from in listed { linked.has(from) }
      }
    }

    if @generations[at].by_descendant.get(place) is some(listed) { linked.extend(listed) }
  }

  linked
}

// Returns the last sightings of the galaxies that are inside this clump and come out again.
pub fn Tree.passing_through(self, place: Place) -> List<Place> {
  guests =
    @generations_reaching(place).flat_map(generation => generation.by_host.get(place) else [])
  guests.filter(guest => @fate(guest) is :continued)
}

fn Tree.generations_reaching(self, place: Place) -> [Generation] {
  at = @timeline.position(place)
  @generations[@timeline.reach_start(at)..at]
}

// Returns the clump that was matched with this one, unless it has reemerged as another since.
pub fn Tree.previous_sighting(self, place: Place) -> Place? {
  claim every from: Place { (result == from) == @is_seen_next_as(from, place) }

  previous = try @sightings.previous(@timeline, place)
  if @link(previous)?.to == place { previous } else { none }
}

// If no progenitor shares enough to be matched, the best of them still carries on the line, since
// there was no other galaxy for it to merge with.
pub fn Tree.main_progenitor(self, place: Place) -> Place? {
  claim if result is some(main) { @links_to(main, place) }
  claim if result is none {
    every from: Place { not @links_to(from, place) }
  }

  claim every from: Place {
    if @is_seen_next_as(from, place) { result == from }
  }

  if @previous_sighting(place) is some(previous) { return previous }

  prove every at, generation in @generations {
    if generation.best_by_descendant.get(place)?.from is some(from) { @links_to(from, place) }
  } by {
    listed_progenitors_lead_there(self, at, place)
  }

  prove every from: Place {
    if @links_to(from, place) {
      @generations_reaching(place).any(generation => generation.best_by_descendant.has(place))
    }
  } by {
    progenitor_is_listed(self, @timeline.position(from), from, place)
  }

  best_progenitor(@generations_reaching(place), place)
}

fn best_progenitor(generations: [Generation], place: Place) -> Place? {
  generations
    .filter_map(generation => generation.best_by_descendant.get(place))
    .max_by(best => rank(best.from, best.shared))?.from
}

// Returns a clump's main progenitors, oldest first, and then the clump.
pub fn Tree.main_line(self, place: Place) -> List<Place> {
  claim result.last() == place and @main_progenitor(result[0]) is none
  claim every at in 1..result.size { @leads_to(result[at - 1], result[at]) }
  claim every at in 1..result.size {
    if @fate(result[at - 1]) returns fate { fate == :continued }
  }

  var line: List<Place> = [place]
  while @main_progenitor(line[line.size - 1]) is some(previous) { line.push(previous) }

  line.reverse()
  line
}

// Returns the last clump of a main line that's no later than `step`.
pub fn Tree.ancestor_by(self, place: Place, step: Int) -> Place? {
  var ancestor = place
  while ancestor.step > step { ancestor = try @main_progenitor(ancestor) }
  ancestor
}

pub fn Tree.fate(self, place: Place) -> Fate {
  claim every to: Place {
    if @is_seen_next_as(place, to) { result == :continued }
  }

  claim if @link(place) is some(link) {
    @main_progenitor(link.to) is some(main)
      and @leads_to(main, link.to)
      and result
        == if main == place {
          :continued
        } else if not link.is_faint and @is_rejoin(place, link.to) {
          :rejoined
        } else if @has_ended or (@has_run_out(place.step) and @is_settled(main, link.to)) {
          if link.is_faint { :dissolved } else { :merged }
        } else {
          if link.is_faint { :undecided } else { :merging }
        }
  } else {
    result
      == if @has_run_out(place.step) or @has_ended_after(place.step) {
        :dissolved
      } else {
        :undecided
      }
  }

  link = @link(place) else return if @is_awaited(place) { :undecided } else { :dissolved }
  main = @main_progenitor(link.to) else panic("a clump that's linked to has a progenitor")
  if main == place { return :continued }

  is_pending = not @has_ended and (@is_gap_open(place) or @can_change(main, link.to))
  if link.is_faint {
    return if is_pending { :undecided } else { :dissolved }
  }

  if @is_rejoin(place, link.to) { return :rejoined }
  if is_pending { :merging } else { :merged }
}

// Whether a clump's link to `joined` reunites a piece with its parent's line, in any of the ways
// that rejoins.stet lists. The clump is usually the piece. It's the parent if the piece has the
// main line, because that reemerged or seemed to have a past.
fn Tree.is_rejoin(self, place: Place, joined: Place) -> Bool {
  claim if @gave_way(place, joined) { result }

  if @sightings.gave_way(@timeline, joined) == place { return true }
  if @outcome(place).has_rejoined_for_good { return true }

  (side, main) = (@recent_line(place, joined.step), @recent_line(joined, joined.step))
  @split_from(side, main, joined.step) or @split_from(main, side, joined.step)
}

// Whether one recent line began as a piece of another, and still has time to rejoin it at `step`.
fn Tree.split_from(self, piece: [Place], line: [Place], step: Int) -> Bool {
  claim result == any parent in line {
    step - parent.step <= @timeline.max_gap and @is_parent(parent, piece[piece.size - 1])
  }

  first = piece[piece.size - 1]
  line.any(place => @is_large_enough(place, first))
    and @parent_of(first, step) is some(parent)
    and line.has(parent)
}

// Whether a clump is old and large enough to be the parent of `first`. Asking that first saves a
// pass over a large galaxy for each small one that joins it.
fn Tree.is_large_enough(self, parent: Place, first: Place) -> Bool {
  claim if @is_parent(parent, first) { result }

  if parent.step >= first.step { return false }
  members = @timeline.members(first)
  proof shared_both_ways(members, @timeline.members(parent))
  is_most(@timeline.members(parent).size, members.size)
}

fn Tree.parent_of(self, first: Place, step: Int) -> Place? {
  claim every parent: Place {
    (result == parent) == (step - parent.step <= @timeline.max_gap and @is_parent(parent, first))
  }

  before = try @timeline.snapshots.get(@timeline.position(first) - 1)
  parent_in(before, @timeline.members(first), @timeline.max_gap, step)
}

fn Tree.recent_line(self, place: Place, step: Int) -> List<Place> {
  claim @is_recent_line(result, step) and result[0] == place

  walk_back(place, @timeline.max_gap, step, clump => @main_progenitor(clump))
}

// Until its gap has run out, a main progenitor's mass and descendant can change. If it wasn't
// matched with the remnant, any clump that's still being looked for could also take its place.
fn Tree.can_change(self, main: Place, remnant: Place) -> Bool {
  claim result == not @is_settled(main, remnant)

  if @previous_sighting(remnant) == main { return @is_gap_open(main) }
  @timeline.is_gap_open(@timeline.position(remnant) - 1)
}

// Whether a clump with no link is still undecided, as a run's final galaxies always are.
fn Tree.is_awaited(self, place: Place) -> Bool {
  claim result == not (@has_run_out(place.step) or @has_ended_after(place.step))

  if @has_ended { not @timeline.goes_beyond(place.step) } else { @is_gap_open(place) }
}

fn Tree.is_gap_open(self, place: Place) -> Bool {
  claim result == not @has_run_out(place.step)

  @timeline.is_gap_open(@timeline.position(place))
}

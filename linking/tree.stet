// The family tree, which is kept up to date as snapshots are inserted.

part fates
part generation
part lemmas/appending
part lemmas/ending
part lemmas/links
part lemmas/reemerging
part lemmas/rejoining
part lemmas/relinking
part lemmas/strays
part terms/tree

import ./counting { is_most }
import ./descent {
  Link, Outcome, are_allowed, choose_descendants, find_masses, is_allowed, is_judged_by, is_weighed,
}
import ./lemmas/majorities { part_is_smaller, shared_both_ways }
import ./lines { Progenitor, walk_back }
import ./pieces { parent_in }
import ./row { Row, rank }
import ./sightings { Sightings, are_current, is_current, rows_are_determined, rows_are_kept }
import ./snapshot { BadSnapshot, Snapshot, has_no_repeats }
import ./span { Span, span_after, span_before }
import ./terms/particles {
  are_alike, are_apart, are_same, comes_back, is_part_of, never_comes_back,
}
import ./terms/rows {
  could_be_taken_back, gave_way_at, has_given_way, is_carried, is_clump, is_debris, is_guest,
  is_second_hand, is_seen, is_seen_as, is_sighting_in, is_sound, is_sound_reprieve, is_visitor,
  was_held,
}
import ./timeline { Place, Timeline, are_in_order, reach_is_kept }

// Why a run can't be ended.
pub type BadEnd = | no_snapshots

// Has a generation for each snapshot of the timeline.
pub type Tree {
  pub readonly timeline: Timeline,
  sightings: Sightings,
  generations: List<Generation>,
  // The linking never sees this. It only stops fates and rows from waiting for the gap.
  pub readonly has_ended: Bool = false,
}
  claim are_current(@timeline, @sightings.rows)
  claim @generations.size == @timeline.snapshots.size
  claim every at, generation in @generations {
    is_chosen(generation, @timeline, @sightings.rows, at)
  }

pub fn Tree.new(max_gap: u64) -> Tree {
  Tree { timeline: Timeline(max_gap), sightings: Sightings(), generations: [] }
}

pub fn Tree.insert(edit self, take snapshot: Snapshot) fails BadSnapshot {
  claim fails == (old @timeline).snapshots.any(other => other.step == (old snapshot).step)
  claim if fails { identical(self, old self) }
  claim @has_ended == old @has_ended
  claim if succeeds {
    any at in 0..@timeline.snapshots.size {
      @timeline.has_gained(old @timeline, at) and identical(@timeline.snapshots[at], old snapshot)
    }
  }

  spec before = @timeline
  spec old_rows = @sightings.rows
  at = @timeline.insert(snapshot)
  last_changed = @sightings.insert(@timeline, at, proof_only(before))

  // Descendants are chosen again in each snapshot that reaches one whose matches have changed.
  @generations.insert(at, Generation {})
  first = @timeline.reach_start(at)
  prove every kept in 0..first {
    is_chosen(@generations[kept], @timeline, @sightings.rows, kept)
  } by {
    // The new snapshot, and every row that changed, is beyond these generations' spans.
    prove not @timeline.is_in_reach(kept, at)
    reach_is_kept(before, @timeline, at, kept)
    same_span(@generations[kept], before, old_rows, kept, @timeline, @sightings.rows, kept)
  }

  prove every kept in last_changed + 1..@generations.size {
    is_chosen(@generations[kept], @timeline, @sightings.rows, kept)
  } by {
    reach_is_kept(before, @timeline, at, kept)
  }

  for affected in first..last_changed + 1 {
    invariant @generations.size == @timeline.snapshots.size
    invariant every done, generation in @generations {
      affected <= done <= last_changed or is_chosen(generation, @timeline, @sightings.rows, done)
    }

    @generations[affected] = Generation(span_after(@timeline, @sightings.rows, affected))
    prove identical(
      generation_for(span_after(@timeline, @sightings.rows, affected)),
      some(@generations[affected]),
    )
  }
}

// Takes out the snapshot that was just appended. Keeping a copy to go back to would double the
// memory.
pub fn Tree.undo_append(edit self, before: ProofOnly<Tree>) {
  proved require @has_appended(before)
  claim identical(self, before)

  last = @timeline.snapshots.size - 1
  first = @timeline.reach_start(last)
  proof rows_are_kept(before.timeline, before.sightings.rows, @timeline, @sightings.rows, last)
  prove every kept in 0..first { identical(@generations[kept], before.generations[kept]) } by {
    generation_is_final(before, self, kept)
  }

  @timeline.truncate(last)
  @sightings.truncate(last)
  @generations.truncate(last)
  prove identical(@timeline, before.timeline) and identical(@sightings, before.sightings)
  for affected in first..last {
    invariant every done in 0..affected { identical(@generations[done], before.generations[done]) }

    @generations[affected] = Generation(span_after(@timeline, @sightings.rows, affected))
  }
}

pub fn Tree.end_run(edit self) fails BadEnd {
  if @timeline.snapshots.is_empty() { fail :no_snapshots }
  @has_ended = true
}

// Whether the run has ended, and its last snapshot is before this step.
pub fn Tree.is_past_end(self, step: Int) -> Bool {
  claim if result {
    @has_ended and every snapshot in @timeline.snapshots { snapshot.step < step }
  }

  @has_ended and @timeline.snapshots.last() is some(last) and last.step < step
}

pub fn Tree.outcome(self, place: Place) -> read Outcome {
  @generations[@timeline.position(place)].outcomes[place.index]
}

// Returns the masses that the clumps of the snapshot at `at` had when the one at `last` was the
// last.
pub fn Tree.masses_as_of(self, at: Int, last: Int) -> List<Int> {
  find_masses(span_after(@timeline, @sightings.rows, at).cut_to(last + 1 - at))
}

fn Tree.link(self, place: Place) -> Link? {
  claim every to: Place { (result?.to == to) == @links_to(place, to) }
  claim if result is some(link) {
    @can_link(place, link.to)
      and link.is_faint == @has_faint_link(place)
      and if link.is_faint {
        @is_scattered(place)
      } else {
        @has_a_tenth(place, link.to)
          or @is_seen_next_as(place, link.to)
          or @gave_way(place, link.to)
      }
  } else {
    @has_vanished(place) or @could_be_taken_back(place) or @could_be_debris(place)
  }

  at = @timeline.position(place)
  link = @generations[at].outcomes[place.index].link
  proof link_is_right(self, at, place)
  proof faintness_is_right(self, at, place)
  link
}

pub fn Tree.descendant(self, place: Place) -> Place? {
  claim every to: Place { (result == to) == @leads_to(place, to) }
  claim if result is some(to) {
    @can_link(place, to)
  } else {
    @has_vanished(place)
      or @could_be_taken_back(place)
      or @could_be_debris(place)
      or @is_stray(place)
  }

  link = try @link(place)
  if link.is_faint and @main_progenitor(link.to) != place { none } else { link.to }
}

// Returns the clumps that are linked to this one, oldest first. All but strays are its progenitors.
pub fn Tree.linked_to(self, place: Place) -> List<Place> {
  claim every from in result { @links_to(from, place) }
  claim every from: Place {
    if @links_to(from, place) { result.has(from) }
  } by {
    progenitor_is_listed(self, @timeline.position(from), from, place)
  }

  claim are_in_order(result)

  prove every at, generation in @generations {
    if generation.by_descendant.get(place) is some(listed) {
      are_in_order(listed) and every from in listed {
        @links_to(from, place) and from.step == @timeline.snapshots[at].step
      }
    }
  }

  end = @timeline.position(place)
  start = @timeline.reach_start(end)
  var linked = List<Place>()
  for at in start..end {
    invariant every from in linked {
      @links_to(from, place) and from.step < @timeline.snapshots[at].step
    }

    invariant every done in start..at {
      if @generations[done].by_descendant.get(place) is some(listed) {
        every from in listed { linked.has(from) }
      }
    }

    if @generations[at].by_descendant.get(place) is some(listed) { linked.extend(listed) }
  }

  linked
}

// Returns the last sightings of the galaxies that are inside this clump and come out again.
pub fn Tree.passing_through(self, place: Place) -> List<Place> {
  guests =
    @generations_reaching(place).flat_map(generation => generation.by_host.get(place) else [])
  guests.filter(guest => @fate(guest) is :continued)
}

fn Tree.generations_reaching(self, place: Place) -> [Generation] {
  at = @timeline.position(place)
  @generations[@timeline.reach_start(at)..at]
}

// Returns the clump that was matched with this one, unless it has reemerged as another since.
pub fn Tree.previous_sighting(self, place: Place) -> Place? {
  claim every from: Place { (result == from) == @is_seen_next_as(from, place) }

  previous = try @sightings.previous(@timeline, place)
  if @link(previous)?.to == place { previous } else { none }
}

// If no progenitor shares enough to be matched, the best of them still carries on the line, since
// there was no other galaxy for it to merge with.
pub fn Tree.main_progenitor(self, place: Place) -> Place? {
  claim if result is some(main) { @links_to(main, place) }
  claim if result is none {
    every from: Place { not @links_to(from, place) }
  }

  claim every from: Place {
    if @is_seen_next_as(from, place) { result == from }
  }

  if @previous_sighting(place) is some(previous) { return previous }

  prove every at, generation in @generations {
    if generation.best_by_descendant.get(place)?.from is some(from) { @links_to(from, place) }
  } by {
    listed_progenitors_lead_there(self, at, place)
  }

  prove every from: Place {
    if @links_to(from, place) {
      @generations_reaching(place).any(generation => generation.best_by_descendant.has(place))
    }
  } by {
    progenitor_is_listed(self, @timeline.position(from), from, place)
  }

  best_progenitor(@generations_reaching(place), place)
}

fn best_progenitor(generations: [Generation], place: Place) -> Place? {
  generations
    .filter_map(generation => generation.best_by_descendant.get(place))
    .max_by(best => rank(best.from, best.shared))?.from
}

// Returns a clump's main progenitors, oldest first, and then the clump.
pub fn Tree.main_line(self, place: Place) -> List<Place> {
  claim result.last() == place and @main_progenitor(result[0]) is none
  claim every at in 1..result.size { @leads_to(result[at - 1], result[at]) }
  claim every at in 1..result.size {
    if @fate(result[at - 1]) returns fate { fate == :continued }
  }

  var line: List<Place> = [place]
  while @main_progenitor(line[line.size - 1]) is some(previous) { line.push(previous) }

  line.reverse()
  line
}

// Returns the last clump of a main line that's no later than `step`.
pub fn Tree.ancestor_by(self, place: Place, step: Int) -> Place? {
  var ancestor = place
  while ancestor.step > step { ancestor = try @main_progenitor(ancestor) }
  ancestor
}

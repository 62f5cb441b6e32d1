// The family tree, which is kept up to date as snapshots are inserted.

part lemmas/relinking

import ./descent { Outcome, all_lead_past, choose_descendants }
import ./matching { Row, rank }
import ./sightings { Sightings, are_current, rows_are_determined, span_after }
import ./snapshot { BadSnapshot, Snapshot }
import ./span { Span }
import ./timeline { Place, Timeline, reach_is_kept }

// What became of a clump.
pub type Fate =
  // It's its descendant's main progenitor, so the two are the same galaxy.
  | continued
  // It fell into another galaxy, and didn't come out within the gap.
  | merged
  // It's in another galaxy, but the gap hasn't run out, so it may yet come out.
  | merging
  // No clump within the gap has any of its particles, apart from those of galaxies inside it.
  | dissolved
  // No later clump has any of its particles so far. That includes all of the last snapshot.
  | undecided

// Has a generation for each snapshot of the timeline.
pub type Tree {
  pub readonly timeline: Timeline,
  sightings: Sightings,
  generations: List<Generation>,
}
  claim are_current(@timeline, @sightings.rows)
  claim @generations.size == @timeline.snapshots.size
  claim every at, generation in @generations {
    is_chosen(generation, @timeline, @sightings.rows, at)
  }
  claim every at, generation in @generations {
    all_lead_past(generation.outcomes, @timeline.snapshots[at].step)
  }

type Generation {
  outcomes: List<Outcome>,
  by_descendant: Map<Place, List<Place>>,
  by_host: Map<Place, List<Place>>,
}

// Whether a generation is what choosing its descendants would give now.
spec fn is_chosen(generation: Generation, timeline: Timeline, rows: List<Row>, at: Int) -> Bool {
  opaque
  0 <= at < rows.size == timeline.snapshots.size
    and identical(generation_for(span_after(timeline, rows, at)), some(generation))
}

// To a proof, this is none if the choosing panics.
fn generation_for(span: Span) -> Generation? { Generation(span) }

// Chooses the descendants of the span's first snapshot.
fn Generation.new(span: Span) -> Generation {
  (step, outcomes) = (span.snapshots[0].step, choose_descendants(span))
  var by_descendant = Map<Place, List<Place>>(), by_host = Map<Place, List<Place>>()
  for index, outcome in outcomes {
    place = Place { step, index }
    if outcome.link is some(link) { by_descendant.get_or_insert(link.to, []).push(place) }
    for host in outcome.hosts { by_host.get_or_insert(host, []).push(place) }
  }

  Generation { outcomes, by_descendant, by_host }
}

pub fn Tree.new(max_gap: u64) -> Tree {
  Tree { timeline: Timeline(max_gap), sightings: Sightings(), generations: [] }
}

pub fn Tree.insert(edit self, take snapshot: Snapshot) fails BadSnapshot {
  claim fails == (old @timeline).snapshots.any(other => other.step == (old snapshot).step)
  claim if fails { identical(self, old self) }
  claim if succeeds {
    any at in 0..@timeline.snapshots.size {
      @timeline.has_gained(old @timeline, at) and identical(@timeline.snapshots[at], old snapshot)
    }
  }

  spec before = @timeline
  spec old_rows = @sightings.rows
  at = @timeline.insert(snapshot)
  last_changed = @sightings.insert(@timeline, at, proof_only(before))

  // Descendants are chosen again in each snapshot that reaches one whose matches have changed.
  @generations.insert(at, Generation { outcomes: [], by_descendant: Map(), by_host: Map() })
  first = @timeline.reach_start(at)
  prove every kept in 0..first {
    is_chosen(@generations[kept], @timeline, @sightings.rows, kept)
  } by {
    prove not @timeline.is_in_reach(kept, at)
    reach_is_kept(before, @timeline, at, kept)
    same_span(@generations[kept], before, old_rows, kept, @timeline, @sightings.rows, kept)
  }

  prove every kept in last_changed + 1..@generations.size {
    is_chosen(@generations[kept], @timeline, @sightings.rows, kept)
  } by {
    reach_is_kept(before, @timeline, at, kept)
    same_span(@generations[kept], before, old_rows, kept - 1, @timeline, @sightings.rows, kept)
  }

  for affected in first..last_changed + 1 {
    invariant @generations.size == @timeline.snapshots.size
    invariant every done, generation in @generations {
      affected <= done <= last_changed or is_chosen(generation, @timeline, @sightings.rows, done)
    }

    invariant every done, generation in @generations {
      all_lead_past(generation.outcomes, @timeline.snapshots[done].step)
    }

    @generations[affected] = Generation(span_after(@timeline, @sightings.rows, affected))
    prove identical(
      generation_for(span_after(@timeline, @sightings.rows, affected)),
      some(@generations[affected]),
    )
  }
}

pub fn Tree.outcome(self, place: Place) -> read Outcome {
  @generations[@timeline.position(place)].outcomes[place.index]
}

pub fn Tree.descendant(self, place: Place) -> Place? { @outcome(place).link?.to }

// Returns the clumps that have this one as their descendant, oldest first.
pub fn Tree.progenitors(self, place: Place) -> List<Place> {
  @generations_reaching(place).flat_map(generation => generation.by_descendant.get(place) else [])
}

// Returns the last sightings of the galaxies that are inside this clump and come out again.
pub fn Tree.passing_through(self, place: Place) -> List<Place> {
  guests =
    @generations_reaching(place).flat_map(generation => generation.by_host.get(place) else [])
  guests.filter(guest => @fate(guest) is :continued)
}

fn Tree.generations_reaching(self, place: Place) -> [Generation] {
  at = @timeline.position(place)
  @generations[@timeline.reach_start(at)..at]
}

// If no progenitor shares enough to be matched, the best of them still carries on the line, since
// there was no other galaxy for it to merge with.
pub fn Tree.main_progenitor(self, place: Place) -> Place? {
  if @sightings.previous(@timeline, place) is some(previous) { return previous }
  @progenitors(place).max_by(from => {
    link = @outcome(from).link else panic("a progenitor has a descendant")
    rank(from, link.shared)
  })
}

// Returns a clump's main progenitors, oldest first, and then the clump.
pub fn Tree.main_line(self, place: Place) -> List<Place> {
  var line: List<Place> = [place]
  while @main_progenitor(line[line.size - 1]) is some(previous) { line.push(previous) }
  line.reverse()
  line
}

pub fn Tree.fate(self, place: Place) -> Fate {
  descendant = @descendant(place) else {
    return if @is_gap_open(place) { :undecided } else { :dissolved }
  }

  main = @main_progenitor(descendant) else panic("a descendant has a progenitor")
  if main == place { return :continued }

  // Until the other galaxy's gap has run out too, its mass and its descendant can still change.
  if @is_gap_open(place) or @is_gap_open(main) { :merging } else { :merged }
}

fn Tree.is_gap_open(self, place: Place) -> Bool { @timeline.is_gap_open(@timeline.position(place)) }

// The family tree, which is kept up to date as snapshots are inserted.

import ./descent { Outcome, all_lead_past, choose_descendants }
import ./matching { rank }
import ./sightings { Sightings, span_after }
import ./snapshot { BadSnapshot, Snapshot }
import ./timeline { Place, Timeline }

// What became of a clump.
pub type Fate =
  // It's its descendant's main progenitor, so the two are the same galaxy.
  | continued
  // It fell into another galaxy, and didn't come out within the gap.
  | merged
  // It's in another galaxy, but the gap hasn't run out, so it may yet come out.
  | merging
  // No clump within the gap has any of its particles, apart from those of galaxies inside it.
  | dissolved
  // No later clump has any of its particles so far. That includes all of the last snapshot.
  | undecided

// Has a generation for each snapshot of the timeline.
pub type Tree {
  pub readonly timeline: Timeline,
  sightings: Sightings,
  generations: List<Generation>,
}
  claim @generations.size == @timeline.snapshots.size
  claim every at, generation in @generations {
    all_lead_past(generation.outcomes, @timeline.snapshots[at].step)
  }

type Generation {
  outcomes: List<Outcome>,
  by_descendant: Map<Place, List<Place>>,
  by_host: Map<Place, List<Place>>,
}

fn Generation.new(step: Int, take outcomes: List<Outcome>) -> Generation {
  var by_descendant = Map<Place, List<Place>>(), by_host = Map<Place, List<Place>>()
  for index, outcome in outcomes {
    place = Place { step, index }
    if outcome.link is some(link) { by_descendant.get_or_insert(link.to, []).push(place) }
    for host in outcome.hosts { by_host.get_or_insert(host, []).push(place) }
  }

  Generation { outcomes, by_descendant, by_host }
}

pub fn Tree.new(max_gap: u64) -> Tree {
  Tree { timeline: Timeline(max_gap), sightings: Sightings(), generations: [] }
}

pub fn Tree.insert(edit self, take snapshot: Snapshot) fails BadSnapshot {
  claim fails == (old @timeline).snapshots.any(other => other.step == (old snapshot).step)
  claim if fails { identical(self, old self) }
  claim if succeeds {
    any at in 0..@timeline.snapshots.size {
      @timeline.is_after_inserting(old @timeline, old snapshot, at)
    }
  }

  at = @timeline.insert(snapshot)
  last_changed = @sightings.insert(@timeline, at)

  // Descendants are chosen again in each snapshot that reaches one whose matches have changed.
  @generations.insert(at, Generation(@timeline.snapshots[at].step, []))
  for affected in @timeline.reach_start(at)..last_changed + 1 {
    outcomes = choose_descendants(span_after(@timeline, @sightings.rows, affected))
    @generations[affected] = Generation(@timeline.snapshots[affected].step, outcomes)
  }
}

pub fn Tree.outcome(self, place: Place) -> read Outcome {
  @generations[@timeline.position(place)].outcomes[place.index]
}

pub fn Tree.descendant(self, place: Place) -> Place? { @outcome(place).link?.to }

// Returns the clumps that have this one as their descendant, oldest first.
pub fn Tree.progenitors(self, place: Place) -> List<Place> {
  @generations_reaching(place).flat_map(generation => generation.by_descendant.get(place) else [])
}

// Returns the last sightings of the galaxies that are inside this clump and come out again.
pub fn Tree.passing_through(self, place: Place) -> List<Place> {
  guests =
    @generations_reaching(place).flat_map(generation => generation.by_host.get(place) else [])
  guests.filter(guest => @fate(guest) is :continued)
}

fn Tree.generations_reaching(self, place: Place) -> [Generation] {
  at = @timeline.position(place)
  @generations[@timeline.reach_start(at)..at]
}

// If no progenitor shares enough to be matched, the best of them still carries on the line, since
// there was no other galaxy for it to merge with.
pub fn Tree.main_progenitor(self, place: Place) -> Place? {
  if @sightings.previous(@timeline, place) is some(previous) { return previous }
  @progenitors(place).max_by(from => {
    link = @outcome(from).link else panic("a progenitor has a descendant")
    rank(from, link.shared)
  })
}

// Returns a clump's main progenitors, oldest first, and then the clump.
pub fn Tree.main_line(self, place: Place) -> List<Place> {
  var line: List<Place> = [place]
  while @main_progenitor(line[line.size - 1]) is some(previous) { line.push(previous) }
  line.reverse()
  line
}

pub fn Tree.fate(self, place: Place) -> Fate {
  descendant = @descendant(place) else {
    return if @is_gap_open(place) { :undecided } else { :dissolved }
  }

  main = @main_progenitor(descendant) else panic("a descendant has a progenitor")
  if main == place { return :continued }

  // Until the other galaxy's gap has run out too, its mass and its descendant can still change.
  if @is_gap_open(place) or @is_gap_open(main) { :merging } else { :merged }
}

fn Tree.is_gap_open(self, place: Place) -> Bool { @timeline.is_gap_open(@timeline.position(place)) }

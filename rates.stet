// The mergers of a whole history, and what's needed to turn them into rates.

import ./labels { Labels }
import ./linking/snapshot { Snapshot }
import ./linking/terms/rows { is_clump }
import ./linking/timeline { Place, Timeline }
import ./linking/tree { Fate, Tree }
import ./peaks { Peaks }
import ./reports { Merger, are_ordered, are_complete, is_merger, mergers_into }
import ./selection { Selection }
import ./splits { is_counted_elsewhere }

pub fn catalog(tree: Tree, labels: Labels, selection: Selection) -> List<Merger> {
  claim every listed in result {
    selection.has_step(listed.remnant.step)
      and listed.peak_ratio >= selection.min_ratio
      and is_merger(tree, labels, listed, :merged)
  }

  claim are_ordered(labels, result)
  claim if selection.has_no_minimum() {
    every snapshot in tree.timeline.snapshots {
      every remnant: Place {
        if selection.has_step(remnant.step) and is_clump(remnant, snapshot, remnant.index) {
          are_complete(tree, labels, result, remnant, :merged)
        }
      }
    }
  }

  (start, end) = selection.range(tree.timeline)
  var found = List<Merger>(), peaks = Peaks(tree)
  for at in start..end {
    invariant are_ordered(labels, found)
    invariant every listed in found {
      any done in start..at { listed.remnant.step == tree.timeline.snapshots[done].step }
    }

    invariant if selection.has_no_minimum() {
      every done in start..at {
        every remnant: Place {
          if is_clump(remnant, tree.timeline.snapshots[done], remnant.index) {
            are_complete(tree, labels, found, remnant, :merged)
          }
        }
      }
    }

    snapshot = tree.timeline.snapshots[at]
    found.append(selected_mergers(tree, labels, selection, snapshot, :merged, edit peaks))
  }

  found
}

// What a merger rate needs from one snapshot.
pub data RateRow {
  step: Int,
  // The selected mergers whose remnant is in this snapshot.
  mergers: Int,
  pending_mergers: Int,
  // The galaxies that have at least the least mass, including those that are hidden or missing.
  galaxies: Int,
  // Whether the run has ended, or there's a snapshot at least twice the gap later. Then appending
  // can't change this row.
  is_final: Bool,
}

pub fn rows(tree: Tree, labels: Labels, selection: Selection) -> List<RateRow> {
  (start, end) = selection.range(tree.timeline)
  var found = List<RateRow>(), peaks = Peaks(tree)
  for at in start..end {
    invariant found.size == at - start
    invariant every done, row in found { row.step == tree.timeline.snapshots[start + done].step }

    snapshot = tree.timeline.snapshots[at]
    merged = selected_mergers(tree, labels, selection, snapshot, :merged, edit peaks)
    pending = selected_mergers(tree, labels, selection, snapshot, :merging, edit peaks)
    found.push(RateRow {
      step: snapshot.step,
      mergers: merged.size,
      pending_mergers: pending.size,
      galaxies: galaxy_masses(tree, at, selection.min_mass).size,
      is_final: tree.has_ended or is_final_by_gap(tree.timeline, snapshot.step),
    })
  }

  found
}

// All that any selection can show of one snapshot, in its row and in the catalog.
pub data Census {
  // In increasing order, since a row doesn't say which galaxy is which.
  galaxy_masses: List<Int>,
  // Each with the greatest least mass that selects it.
  mergers: List<(Merger, Int)>,
}

// Returns one for each snapshot in `start..end`.
pub fn censuses(tree: Tree, labels: Labels, start: Int, end: Int) -> List<Census> {
  var found = List<Census>(), peaks = Peaks(tree)
  for at in start..end {
    snapshot = tree.timeline.snapshots[at]
    var mergers = List<(Merger, Int)>(), past_masses = Map<Int, List<Int>>()
    for index in 0..snapshot.members.size {
      remnant = Place { step: snapshot.step, index }
      for merger in mergers_into(tree, labels, remnant, :merged, edit peaks) {
        mergers.push((merger, greatest_mass(tree, merger, remnant, edit past_masses)))
      }
    }

    found.push(Census { galaxy_masses: galaxy_masses(tree, at, min_mass: 0).sorted(), mergers })
  }

  found
}

// Returns the mergers whose remnant is in one snapshot, and whose secondary has the given fate.
fn selected_mergers(
  tree: Tree,
  labels: Labels,
  selection: Selection,
  snapshot: Snapshot,
  fate: Fate,
  edit peaks: Peaks,
) -> List<Merger> {
  claim every listed in result {
    listed.remnant.step == snapshot.step
      and listed.peak_ratio >= selection.min_ratio
      and if fate == :merged { is_merger(tree, labels, listed, fate) }
  }

  claim are_ordered(labels, result)
  claim if selection.has_no_minimum() {
    every remnant: Place {
      if is_clump(remnant, snapshot, remnant.index) {
        are_complete(tree, labels, result, remnant, fate)
      }
    }
  }

  var found = List<Merger>(), past_masses = Map<Int, List<Int>>()
  for index in 0..snapshot.members.size {
    invariant every listed in found {
      listed.remnant.step == snapshot.step and labels.place_of(listed.remnant).index < index
    }

    invariant if selection.has_no_minimum() {
      every done: Place {
        if done.step == snapshot.step and 0 <= done.index < index {
          are_complete(tree, labels, found, done, fate)
        }
      }
    }

    remnant = Place { step: snapshot.step, index }
    mergers = mergers_into(tree, labels, remnant, fate, edit peaks)
    found.append(select(tree, proof_only(labels), selection, remnant, mergers, edit past_masses))
  }

  found
}

// Returns those of one remnant's mergers that have the least mass and ratio.
fn select(
  tree: Tree,
  labels: ProofOnly<Labels>,
  selection: Selection,
  remnant: Place,
  mergers: [Merger],
  edit past_masses: Map<Int, List<Int>>,
) -> List<Merger> {
  proved require are_ordered(labels, mergers), every merger in mergers { merger.peak_ratio >= 0.0 }
  claim are_ordered(labels, result)
  claim every listed in result {
    listed.peak_ratio >= selection.min_ratio and any merger in mergers { identical(listed, merger) }
  }

  claim if selection.has_no_minimum() { identical(result[..], mergers) }

  var found = List<Merger>()
  for at, merger in mergers {
    invariant every listed in found {
      listed.peak_ratio >= selection.min_ratio
        and any done in 0..at { identical(listed, mergers[done]) }
    }

    is_heavy_enough = tree.outcome(remnant).mass >= selection.min_mass
      or greatest_mass(tree, merger, remnant, edit past_masses) >= selection.min_mass
    if is_heavy_enough and merger.peak_ratio >= selection.min_ratio { found.push(merger) }
  }

  found
}

// Returns the greatest mass that a remnant has had since the gap settled its merger. If both
// galaxies were missing just before it, a visitor can still come out then, which mustn't remove an
// entry. `past_masses` remembers its snapshot's masses, by the position of the last snapshot.
fn greatest_mass(
  tree: Tree,
  merger: Merger,
  remnant: Place,
  edit past_masses: Map<Int, List<Int>>,
) -> Int {
  var greatest = tree.outcome(remnant).mass

  // An unmatched remnant's mergers are pending until its mass is final.
  if tree.previous_sighting(remnant) is none { return greatest }

  timeline = tree.timeline
  last_seen = max(merger.primary.step, merger.secondary.step)
  at = timeline.position(remnant)

  // Only a snapshot that's in reach of the one before the remnant can have changed its mass.
  for last in at..timeline.reach_end(at - 1) - 1 {
    if i128(timeline.snapshots[last].step) - i128(last_seen) < i128(timeline.max_gap) { continue }
    masses = past_masses.get_or_insert_by(last, () => tree.masses_as_of(at, last))
    greatest = max(greatest, masses[remnant.index])
  }

  greatest
}

// Covers those in the snapshot at `at`, and the earlier ones whose links skip it.
fn galaxy_masses(tree: Tree, at: Int, min_mass: Int) -> List<Int> {
  step = tree.timeline.snapshots[at].step
  var masses = List<Int>()
  for snapshot in tree.timeline.snapshots[tree.timeline.reach_start(at)..at + 1] {
    for index in 0..snapshot.members.size {
      place = Place { step: snapshot.step, index }
      mass = tree.outcome(place).mass
      if mass >= min_mass and is_galaxy(tree, place, step) { masses.push(mass) }
    }
  }

  masses
}

// Whether a clump stands for a galaxy at a step, which is its own or a later one.
fn is_galaxy(tree: Tree, place: Place, step: Int) -> Bool {
  (place.step == step or (tree.descendant(place) is some(later) and later.step > step))
    and not tree.outcome(place).is_scrap
    and not is_counted_elsewhere(tree, place, step)
}

// A piece has a gap in which to rejoin, and then another in which to reemerge.
pub fn is_final_by_gap(timeline: Timeline, step: Int) -> Bool {
  timeline.snapshots.last() is some(last)
    and i128(last.step) - i128(step) >= 2 * i128(timeline.max_gap)
}

// The mergers of a whole history, and what's needed to turn them into rates.

import ./labels { Labels }
import ./linking/snapshot { Snapshot }
import ./linking/timeline { Place }
import ./linking/tree { Fate, Tree }
import ./peaks { Peaks }
import ./reports { Merger, mergers_into }
import ./selection { Selection }

pub fn catalog(tree: Tree, labels: Labels, selection: Selection) -> List<Merger> {
  (start, end) = selection.range(tree.timeline)
  var found = List<Merger>(), peaks = Peaks(tree)
  for snapshot in tree.timeline.snapshots[start..end] {
    found.append(selected_mergers(tree, labels, selection, snapshot, :merged, edit peaks))
  }

  found
}

// Returns those whose remnant is in one snapshot, and whose secondary has the given fate.
fn selected_mergers(
  tree: Tree,
  labels: Labels,
  selection: Selection,
  snapshot: Snapshot,
  fate: Fate,
  edit peaks: Peaks,
) -> List<Merger> {
  var found = List<Merger>()
  for index in 0..snapshot.members.size {
    remnant = Place { step: snapshot.step, index }
    if tree.outcome(remnant).mass < selection.min_mass { continue }
    mergers = mergers_into(tree, labels, remnant, fate, edit peaks)
    found.append(mergers.filter(merger => merger.peak_ratio >= selection.min_ratio))
  }

  found
}

// Keeps a snapshot that's appended to an ended run from taking back what the end settled.

import ./labels { Labels }
import ./linking/snapshot { BadSnapshot, Snapshot }
import ./linking/timeline { Place }
import ./linking/tree { Fate, Tree }
import ./rates { censuses, is_final_by_gap }

// Only linking the snapshot can show what it changes, so it's taken out again if it's refused.
pub fn append(edit tree: Tree, labels: Labels, take snapshot: Snapshot) fails BadSnapshot {
  spec before = tree

  // The snapshots before `start` were final without the end, so no appending can change them.
  start = tree.timeline.snapshots.partition_point(it => is_final_by_gap(tree.timeline, it.step))
  (end, step) = (tree.timeline.snapshots.size, snapshot.step)
  settled = verdicts_from(tree, start)
  counted = censuses(tree, labels, start, end)

  tree.insert(snapshot)
  if settled.any(was => verdict(tree, was.place) != was)
      or censuses(tree, labels, start, end) != counted {
    tree.undo_append(proof_only(before))
    fail :changes_ended_run(step)
  }
}

data Verdict { place: Place, fate: Fate, descendant: Place?, mass: Int }

fn verdict(tree: Tree, place: Place) -> Verdict {
  Verdict {
    place,
    fate: tree.fate(place),
    descendant: tree.descendant(place),
    mass: tree.outcome(place).mass,
  }
}

// Returns those of the clumps that have merged or dissolved, from the snapshot at `start` on.
fn verdicts_from(tree: Tree, start: Int) -> List<Verdict> {
  var found = List<Verdict>()
  for snapshot in tree.timeline.snapshots[start..] {
    for index in 0..snapshot.members.size {
      given = verdict(tree, Place { step: snapshot.step, index })
      if given.fate is :merged | :dissolved { found.push(given) }
    }
  }

  found
}

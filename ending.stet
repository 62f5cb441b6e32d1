// Keeps a snapshot that's appended to an ended run from taking back what the end settled.

import ./labels { Labels }
import ./linking/snapshot { BadSnapshot, Snapshot }
import ./linking/terms/rows { is_clump }
import ./linking/timeline { Place }
import ./linking/tree { Fate, Tree, appending_takes_nothing_back }
import ./rates { censuses, is_final_by_gap }

// Only linking the snapshot can show what it changes, so it's taken out again if it's refused.
pub fn append(edit tree: Tree, labels: Labels, take snapshot: Snapshot) fails BadSnapshot {
  proved require tree.is_past_end(snapshot.step)
  claim if fails { identical(tree, old tree) }
  claim if succeeds {
    tree.has_appended(old tree)
      and identical(tree.timeline.snapshots[(old tree).timeline.snapshots.size], old snapshot)
  }

  claim if succeeds {
    every place: Place { tree.upholds(old tree, place) }
  }

  spec before = tree

  // The snapshots before `start` were final without the end, so no appending can change them.
  start = tree.timeline.snapshots.partition_point(it => is_final_by_gap(tree.timeline, it.step))
  (end, step) = (tree.timeline.snapshots.size, snapshot.step)
  settled = verdicts_from(tree, start)
  counted = censuses(tree, labels, start, end)

  tree.insert(snapshot)
  if settled.any(was => verdict(tree, was.place) != was)
      or censuses(tree, labels, start, end) != counted {
    tree.undo_append(proof_only(before))
    fail :changes_ended_run(step)
  }

  prove every place: Place {
    if before.is_long_past(place.step) { tree.upholds(before, place) }
  } by {
    appending_takes_nothing_back(before, tree, place)
  }

  // Any more recent clump that had merged or dissolved is among the verdicts that were compared.
  prove every place: Place {
    if not before.is_long_past(place.step)
        and before.fate(place) returns was
        and was is :merged | :dissolved {
      is_listed(before, place, settled)
    }
  }
}

data Verdict { place: Place, fate: Fate, descendant: Place?, mass: Int }

fn verdict(tree: Tree, place: Place) -> Verdict {
  Verdict {
    place,
    fate: tree.fate(place),
    descendant: tree.descendant(place),
    mass: tree.outcome(place).mass,
  }
}

// Whether a clump's verdict is among these, if it has merged or dissolved.
spec fn is_listed(tree: Tree, place: Place, verdicts: [Verdict]) -> Bool {
  verdict(tree, place) returns _
    and if verdict(tree, place).fate is :merged | :dissolved { verdicts.has(verdict(tree, place)) }
}

// Returns those of the clumps that have merged or dissolved, from the snapshot at `start` on.
fn verdicts_from(tree: Tree, start: Size) -> List<Verdict> {
  claim every at in start..tree.timeline.snapshots.size {
    every place: Place {
      if is_clump(place, tree.timeline.snapshots[at], place.index) {
        is_listed(tree, place, result)
      }
    }
  }

  var found = List<Verdict>()
  for at in start..tree.timeline.snapshots.size {
    snapshot = tree.timeline.snapshots[at]
    for index in 0..snapshot.members.size {
      invariant every done in start..at {
        every place: Place {
          if is_clump(place, tree.timeline.snapshots[done], place.index) {
            is_listed(tree, place, found)
          }
        }
      }

      invariant every place: Place {
        if place.step == snapshot.step and 0 <= place.index < index {
          is_listed(tree, place, found)
        }
      }

      given = verdict(tree, Place { step: snapshot.step, index })
      if given.fate is :merged | :dissolved { found.push(given) }
    }
  }

  found
}

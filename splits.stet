// Keeps a piece that rejoins from being reported as a galaxy of its own. The table and the flybys
// each follow a clump's line forward to see if it rejoins, and they differ on purpose:
//
// - The table goes by the fate, so that it agrees with `fate` and the catalog. The flybys only go
//   by `has_rejoined_for_good`, since a fate would take a pass over a large piece for each of its
//   visitors. So a piece that rejoins in any other way can still be a flyby's host.
// - The table needs the joined clump to be within the gap after the row, or else it would change
//   rows that are final. No flyby is ever final, so there the gap only ends the search.
// - Only the table has to allow for a parent that rejoins its piece, since only a fate shows that.

import ./linking/timeline { Place, is_within_gap }
import ./linking/tree { Tree }

// Whether the row at a step leaves a clump out, because its line rejoins one that the row counts.
// A piece's line is only longer than the gap if it gained a past after it gave way to its parent's.
pub fn is_counted_elsewhere(tree: Tree, place: Place, step: Int) -> Bool {
  var last = place
  while tree.descendant(last) is some(next)
      and is_within_gap(tree.timeline.max_gap, step, next.step) {
    fate = tree.fate(last)
    if fate != :continued {
      // A parent that rejoins its own piece is still the galaxy until that piece's line begins.
      return fate == :rejoined and tree.ancestor_by(next, step) is not none
    }

    last = next
  }

  false
}

// Whether a clump that held a visitor is just a piece of the real host.
pub fn is_piece_of_host(tree: Tree, place: Place) -> Bool {
  var last = place
  while not tree.outcome(last).has_rejoined_for_good {
    next = tree.descendant(last) else return false
    if tree.main_progenitor(next) != last { return false }
    if not is_within_gap(tree.timeline.max_gap, place.step, next.step) { return false }
    last = next
  }

  true
}

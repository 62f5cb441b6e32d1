// Once a piece has rejoined, whatever becomes of its particles happens to its galaxy.

import random
import ./scenes { catalog, everything, fate, galaxies, play }
import ./staging { Galaxy, blend, observe_all }
import /labels { ClumpId }

const split = "A:0-99 Z:200-699 | A:0-59 B:60-99 Z:200-699"

test "a piece stays rejoined when its galaxy is stripped of those particles" {
  scene = """
    {split} |
    A:0-99 Z:200-699 |
    A:0-59 Z:60-99,200-699 |
    Z:0-99,200-699
    """

  history = play(40, scene, :settled)
  expect fate(history, "B10") == "rejoined A20" and catalog(history) == "A30 into Z40 at 540:60"
  expect history.merger_catalog(everything)[0].peak_ratio == 0.2
  expect galaxies(history).starts_with([2, 2, 2, 2, 1])
}

test "a piece that goes straight to another galaxy merges" {
  expect catalog(play(40, "{split} | A:0-59 Z:60-99,200-699", :settled)) == "B10 into Z20 at 500:40"
}

// README.md gives this limit.
test "a piece has only rejoined for good if a quarter of it did" {
  (last, expected) = each((69, "rejoined A20"), (68, "merged Z30"))
  history = play(40, "{split} | A:0-{last} Z:200-699 | A:0-59 Z:60-99,200-699", :settled)
  expect fate(history, "B10") == expected
}

// Afterward the galaxy is cut up at random, and a neighbor gets one of the parts each time.
test "unless the piece reemerges, all is as if there had been no split" (seed: u64) {
  var rng = random.new(seed)
  (whole, neighbor) = (Galaxy.of(0, 0, 100), Galaxy.of(1, 200, rng.between(250, 700)))
  (cut, lasts) = (rng.between(51, 95), rng.between(1, 2))
  max_gap = rng.between(lasts + 1, 6)

  var snapshots = List<List<Galaxy>>.filled(lasts + rng.between(2, 3), [whole, neighbor])
  for _ in 0..rng.between(1, 3) {
    var parts = whole.divide_wrongly(edit rng)
    rng.shuffle(edit parts)
    stripped = parts.split_off(max(0, parts.size - 1))
    snapshots.push(parts + [blend([neighbor] + stripped)])
  }

  unsplit = observe_all(max_gap, snapshots, edit rng).ended_history()
  for at in 1..=lasts {
    snapshots[at] = [Galaxy.of(0, 0, cut), Galaxy.of(2, cut, 100), neighbor]
  }

  universe = observe_all(max_gap, snapshots, edit rng)
  (history, piece) = (universe.ended_history(), universe.group(ClumpId { step: lasts, label: 2 }))

  next = universe.group(history.descendant(piece.id) else panic("the piece has dissolved"))
  if 2 * next.shared(piece) > max(next.particles.size, piece.particles.size) {
    expect history.fate(piece.id) != :merged
  } else {
    expect history.fate(piece.id) == :rejoined and next.id.step == lasts + 1
    expect history.merger_catalog(everything) == unsplit.merger_catalog(everything)
    expect history.rate_table(everything) == unsplit.rate_table(everything)
  }
}

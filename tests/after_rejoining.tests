// Once a piece has rejoined, whatever becomes of its particles happens to its galaxy.

import ./scenes { catalog, everything, fate, finished, galaxies }

const split = "A:0-99 Z:200-699 | A:0-59 B:60-99 Z:200-699"

test "a piece stays rejoined when its galaxy is stripped of those particles" {
  history = finished(40, "{split} | A:0-99 Z:200-699 | A:0-59 Z:60-99,200-699 | Z:0-99,200-699")
  expect fate(history, "B10") == "rejoined A20" and catalog(history) == "A30 into Z40 at 540:60"
  expect history.merger_catalog(everything)[0].peak_ratio == 0.2
  expect galaxies(history).starts_with([2, 2, 2, 2, 1])
}

test "a piece that goes straight to another galaxy merges" {
  expect catalog(finished(40, "{split} | A:0-59 Z:60-99,200-699")) == "B10 into Z20 at 500:40"
}

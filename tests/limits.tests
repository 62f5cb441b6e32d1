// What a poor snapshot can still cause. README.md gives each of these limits, and the tests of a
// rule's own limits are beside that rule's.

import ./scenes { catalog, everything, fate, flybys, galaxies, id, line, masses, mergers, play }
import /mergertree { History }

fn peak_ratios(history: History) -> List<F64> {
  history.merger_catalog(everything).map(merger => merger.peak_ratio)
}

test "a split that flickers outlasts the gap" {
  history = play(20, "A:0-99 | A:0-59 B:60-99 | A:0-99 | A:0-59 B:60-99 | A:0-99", :settled)
  expect line(history, "B30") == "B10 B30"
  expect catalog(history) == "B30 into A40 at 60:40" and peak_ratios(history) == [0.4]
  expect galaxies(history).starts_with([1, 2, 2, 2, 1])
}

test "a part that's missed, and then found apart, is no piece" {
  history = play(30, "A:0-99 | A:0-59 | A:0-59 B:60-99 | A:0-99", :settled)
  expect fate(history, "B20") == "merged A30" and catalog(history) == "B20 into A30 at 60:40"
  expect galaxies(history).starts_with([1, 1, 2, 1])
}

test "a satellite that splits just before it merges counts twice" {
  history = play(30, "A:0-99 B:100-179 | A:0-99 B:100-139 C:140-179 | A:0-179", :settled)
  expect catalog(history) == "B10 into A20 at 100:40, C10 into A20 at 100:40"
  expect peak_ratios(history) == [0.8, 0.4]
}

test "a galaxy that crosses one host, and merges with another, adds to the first one's mass" {
  scene = """
    A:0-99 B:100-149 C:200-599 D:700-724 |
    A:0-149 C:200-599 D:700-724 |
    A:0-99,700-724 C:100-149,200-599
    """

  history = play(30, scene, :settled)
  expect catalog(history) == "D10 into A20 at 150:25, B0 into C20 at 400:50"
  expect masses(history, "A20") == [100, 150, 125] and flybys(history, "A20") == ""
}

test "a remnant that's partly missed can pass for the smaller galaxy reemerging" {
  (first, ancestors, entry) = each(
    (50, "B0 X20 X30", "X10 into X30 at 130:100"),
    (49, "A0 X10 X20 X30", "B0 into X10 at 100:80"),
  )

  history = play(30, "A:0-99 B:100-179 | X:0-179 | X:{first}-179 | X:0-179", :settled)
  expect line(history, "X30") == ancestors and catalog(history) == entry
}

test "a merger into a piece is measured against the piece, and isn't in the host's own list" {
  scene = """
    H:0-99 S:200-219 |
    H:0-59 P:60-99 S:200-219 |
    H:0-59 P:60-99,200-219 |
    H:0-99,200-219
    """

  history = play(30, scene, :settled)
  expect catalog(history) == "S10 into P20 at 40:20" and peak_ratios(history) == [0.5]
  expect fate(history, "P20") == "rejoined H30" and mergers(history, "H30") == ""
}

test "a galaxy that was partly seen has reemerged, if it outweighs the one that it turns up in" {
  history = play(30, "A:0-99 H:200-249 | S:0-19 H:200-249 | S:0-19 H:20-99,200-249", :settled)
  expect line(history, "H20") == "A0 H20" and line(history, "S20") == "S10 S20"
  expect catalog(history) == "H10 into H20 at 100:50"
  expect galaxies(history).starts_with([2, 3, 2])
}

test "an unchanged clump has dissolved, if an older one reemerges as it" {
  history = play(20, "A:0-99 | A:0-49 B:50-99 | A:20-99 S:0-19 | A:20-99 S:0-19", :settled)
  expect fate(history, "S20") == "dissolved"
  expect line(history, "S30") == "A10 S30" and line(history, "A30") == "A0 A20 A30"
  expect catalog(history) == "" and flybys(history, "S30") == ""
}

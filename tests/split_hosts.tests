// A galaxy may briefly split while a dwarf or a visitor is inside it.

import ./scenes { catalog, fate, finished, flybys, galaxies, line }

test "a dwarf in a piece has merged where it fell in, and the piece rejoins" {
  (first, expected, count) = each(
    ("H:0-189 S:190-199", "S0 into H10 at 190:10", 2),
    ("H:0-179 S:180-189 T:190-199", "S0 into H10 at 180:10, T0 into H10 at 180:10", 3),
  )

  history = finished(30, "{first} | H:0-199 | H:0-119 P:120-199 | H:0-199")
  expect catalog(history) == expected and fate(history, "P20") == "rejoined H30"
  expect flybys(history, "H30") == "" and galaxies(history).starts_with([count, 1, 1, 1])
}

test "a host doesn't lose its past to a dwarf in its piece" {
  history = finished(30, "H:0-189 S:190-199 | H:0-199 | H:0-104 P:105-199 | H:20-199")
  expect line(history, "H30") == "H0 H10 H20 H30" and catalog(history) == "S0 into H10 at 190:10"
}

test "a dwarf that's most of the piece has reemerged" {
  history = finished(30, "H:0-189 S:190-199 | H:0-199 | H:0-184 S:185-199")
  expect line(history, "S20") == "S0 S20" and catalog(history) == ""
}

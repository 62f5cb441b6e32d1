// The list of a whole history's mergers.

import ./scenes { add, catalog, everything, id, masses, play }
import /mergertree { History }
import /selection { Selection }

fn stripped_satellite() -> History {
  scene = """
    A:0-999 B:1000-1499 |
    A:0-1199 B:1200-1499 |
    A:0-1339 B:1340-1499 |
    A:0-1499
    """

  play(20, scene, :repeated(3))
}

test "a merger is selected right up to each limit, and not past it" {
  history = stripped_satellite()
  expect catalog(history) == "B20 into A30 at 1340:160"

  exact = Selection { first_step: 30, last_step: 30, min_mass: 1500, min_ratio: 0.5 }
  for selection in [everything, exact, Selection { ..exact, first_step: 21, last_step: 39 }] {
    expect history.merger_catalog(selection) == history.mergers(id("A30"))
  }

  expect catalog(history, Selection { ..exact, min_mass: 1501 }) == ""
  expect catalog(history, Selection { ..exact, min_ratio: 0.51 }) == ""
  for (first_step, last_step) in [(0, 29), (31, 60), (1, 9)] {
    expect catalog(history, Selection { ..everything, first_step, last_step }) == ""
  }
}

test "a piece or a visitor makes no entry" {
  split = play(20, "A:0-99 S:100-119 | A:0-59 B:60-99 S:100-119 | A:0-119", :repeated(3))
  expect catalog(split) == "S10 into A20 at 60:20"

  scene = """
    A:0-399 B:400-499 V:500-549 |
    A:0-399 B:400-549 |
    A:0-399 B:400-479 V:500-549 |
    A:0-479 V:500-549
    """

  visited = play(20, scene, :repeated(3))
  expect catalog(visited) == "B20 into A30 at 400:80"
}

test "the catalog has the mergers of side branches, and of galaxies that dissolved" {
  scene = """
    Z:0-99 Y:100-149 B:200-239 C:240-249 |
    Z:0-149 B:200-249 |
    Z:0-149,200-249 |
    """

  history = play(20, scene, :repeated(3))
  expect catalog(history) == "Y0 into Z10 at 100:50, C0 into B10 at 40:10, B10 into Z20 at 150:50"
  expect history.merger_catalog(everything).map(it => it.peak_ratio) == [0.5, 0.25, 1.0 / 3.0]
  expect catalog(history, Selection { ..everything, min_ratio: 1.0 / 3.0 })
    == "Y0 into Z10 at 100:50, B10 into Z20 at 150:50"
}

test "it has a merger into a piece, or into a newer galaxy" {
  scene = """
    A:0-99 S:100-109 |
    A:0-59 B:60-99 S:100-109 |
    A:0-59 B:60-109 |
    A:0-109
    """

  piece = play(30, scene, :repeated(3))
  expect catalog(piece) == "S10 into B20 at 40:10"

  newer = play(20, "B:0-99 | B:0-59 A:200-279 | A:0-59,200-279", :repeated(3))
  expect catalog(newer) == "B10 into A20 at 80:60"
}

test "a remnant's secondaries are in order of step, and then of lowest particle" {
  scene = """
    A:0-99 B:130-134 C:110-129 D:100-109 |
    A:0-99 C:110-129 D:100-109 |
    A:0-134
    """

  history = play(20, scene, :repeated(3))
  expect catalog(history) == "B0 into A20 at 100:5, D10 into A20 at 100:10, C10 into A20 at 100:20"
}

test "a pending merger isn't in the catalog" {
  var history = play(20, "A:0-99 B:100-149 | A:0-149")
  expect catalog(history) == ""

  add(edit history, 20, "A:0-149")
  expect catalog(history) == "B0 into A10 at 100:50"
}

// Random universes found this. V was seen after A and B, so its gap runs out after theirs.
test "an entry stays selected when a visitor comes out of its remnant" {
  (first, blend, parted) = ("A:0-99 B:100-149 V:200-229", "A:0-149,200-229", "A:0-149 V:200-229")
  heavy = Selection { ..everything, min_mass: 180 }
  var history = play(30, "{first} | V:200-229 | {blend} | {blend}")
  expect catalog(history, heavy) == "B0 into A20 at 100:50"

  add(edit history, 40, parted)
  expect masses(history, "A20") == [100, 150]
  expect catalog(history, heavy) == "B0 into A20 at 100:50"
  expect history.rate_table(heavy)[2].mergers == 1
  expect catalog(history, Selection { ..everything, min_mass: 181 }) == ""

  // If it's out by the time the merger is settled, it never counts.
  sooner = play(30, "{first} | V:200-229 | {blend} | {parted}", :repeated(3))
  expect catalog(sooner, Selection { ..everything, min_mass: 151 }) == ""
}

test "the catalog refuses a bad selection, for the first reason that applies" {
  history = if each(false, true) { stripped_satellite() } else { History(0) }
  var selection = Selection { ..everything, min_ratio: each(-0.1, 1.5, 0.0 / 0.0, F64.infinity()) }
  expect history.merger_catalog(selection) fails :ratio_out_of_range

  selection = Selection { ..each(selection, everything), min_mass: -1 }
  expect history.merger_catalog(selection) fails :negative_mass

  selection = Selection { ..each(selection, everything), first_step: 10, last_step: 9 }
  expect history.merger_catalog(selection) fails :reversed_steps

  for min_ratio in [-0.0, 0.0, 1.0] {
    expect history.merger_catalog(Selection { ..everything, min_ratio }) succeeds
  }
}

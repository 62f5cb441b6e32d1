// The counts of mergers and galaxies in each snapshot.

import ./scenes { add, catalog, everything, fate, galaxies, line, play }
import /mergertree { History }
import /rates { RateRow }
import /selection { Selection }

fn mergers(history: History, selection: Selection = everything) -> List<Int> {
  history.rate_table(selection).map(row => row.mergers)
}

fn final_steps(history: History) -> List<Int> {
  history.rate_table(everything).filter(row => row.is_final).map(row => row.step)
}

test "a piece that rejoins isn't a galaxy" {
  history = play(20, "A:0-99 S:100-119 | A:0-59 B:60-99 S:100-119 | A:0-119", :repeated(3))
  expect galaxies(history) == [2, 2, 1, 1, 1, 1] and mergers(history) == [0, 0, 1, 0, 0, 0]
}

test "nor is any clump of its line, even while it's missing, unless it comes back too late" {
  split = "A:0-59 B:60-99"
  (second, third) = (each(split, "A:0-59"), each(split, "A:0-59"))
  scene = "A:0-99 | {split} | {second} | {third} | A:0-99"
  expect galaxies(play(40, scene)) == [1, 1, 1, 1, 1]
  expect galaxies(play(39, scene)) == [1, 2, 2, 2, 1]
}

// Random universes found this. When V comes back, B has no past and gives way, and then it gets
// Q's.
test "a piece that gains a past as it rejoins doesn't change the rows that were final" {
  before = "A:0-99 V:200-202 Q:300-399 | ".repeat(8)
  var history = play(30, before + "A:0-54 B:55-99,200-202,300 | A:0-54")
  final = history.rate_table(everything).filter(row => row.is_final)

  add(edit history, 100, "A:15-99 V:200-202")
  expect fate(history, "B80") == "rejoined A100" and line(history, "B80").starts_with("Q0 Q10")
  expect history.rate_table(everything)[..4] == final
  expect galaxies(history) == [3, 3, 3, 3, 3, 3, 3, 2, 2, 2, 2]
}

test "a hidden galaxy counts at the mass that it had, and its host counts without it" {
  scene = """
    A:0-399 B:400-499 V:500-549 |
    A:0-399 B:400-549 |
    A:0-399 B:400-479 V:500-549 |
    A:0-479 V:500-549
    """

  history = play(20, scene, :repeated(3))
  early = Selection { ..everything, first_step: 0, last_step: 30 }
  expect galaxies(history, early) == [3, 3, 3, 2]
  expect galaxies(history, Selection { ..early, min_mass: 100 }) == [2, 2, 1, 1]
  expect galaxies(history, Selection { ..early, min_mass: 101 }) == [1, 1, 1, 1]
  expect galaxies(history, Selection { ..early, first_step: 10, min_mass: 50 }) == [3, 3, 2]
}

test "a missing galaxy counts if it goes on to merge, but not if it's a stray" {
  scene = "A:0-99 B:100-149 | A:0-99"
  expect galaxies(play(20, "{scene} | A:0-104")) == [2, 2, 1]
  expect galaxies(play(20, "{scene} | A:0-103")) == [2, 1, 1]
}

test "an empty snapshot has a row, and a least ratio leaves out no galaxy" {
  scene = """
    Z:0-99 Y:100-149 B:200-239 C:240-249 |
    Z:0-149 B:200-249 |
    Z:0-149,200-249 |
    """

  history = play(20, scene, :repeated(3))
  major = Selection { ..everything, min_ratio: 0.3 }
  expect galaxies(history, each(everything, major)) == [4, 2, 1, 0, 0, 0, 0]
  expect mergers(history) == [0, 2, 1, 0, 0, 0, 0]
  expect mergers(history, major) == [0, 1, 1, 0, 0, 0, 0]
}

test "a row's merger is pending at first, and the row is final after twice the gap" {
  var history = play(20, "A:0-99 B:100-149 | A:0-149")
  pending = RateRow { step: 10, mergers: 0, pending_mergers: 1, galaxies: 1, is_final: false }
  expect history.rate_table(everything)[1] == pending

  var parted = copy history
  add(edit parted, 20, "A:0-99 B:100-149")
  expect parted.rate_table(everything)[1] == RateRow { ..pending, pending_mergers: 0, galaxies: 2 }

  for step in [20, 30, 40, 50] {
    add(edit history, step, "A:0-149")
    expect history.rate_table(everything)[1]
      == RateRow { ..pending, mergers: 1, pending_mergers: 0, is_final: step == 50 }
  }
}

test "a scrap isn't a galaxy" {
  scene = """
    A:0-999 B:1000-1099 |
    A:0-1099 |
    A:0-1059 F:1060-1099 |
    A:0-999 B:1000-1099
    """

  history = play(30, scene, :repeated(3))
  expect catalog(history) == "" and galaxies(history) == [2; 7]
}

test "nor is a scrap that's seen again, even while it's missing" {
  (apart, hidden, scrap) = ("A:0-999 B:1000-1099", "A:0-1099", "A:0-1059 F:1060-1099")
  between = each(scrap, hidden)
  history = play(50, "{apart} | {hidden} | {scrap} | {between} | {scrap} | {apart}")
  expect galaxies(history) == [2; 6]
}

test "nor is any of the scraps that a galaxy's link has moved away from" {
  (whole, scrap) = ("A:0-99 S:200-209", "F:95-99 S:200-209")
  between = each(scrap, "S:200-209")
  history = play(40, "{whole} | {scrap} | {between} | {scrap} | A:0-99,200-209", :repeated(3))
  expect line(history, "A40") == "A0 A40" and fate(history, "F30") == "dissolved"
  expect galaxies(history) == [2, 2, 2, 2, 1, 1, 1, 1]
}

test "a dwarf that a galaxy's link has moved away from is still a galaxy" {
  blend = "X:0-9,20-39"
  history = play(30, "A:0-9 | {blend} | {blend} | A:0-9 X:20-39")
  expect line(history, "A30") == "A0 A30" and galaxies(history) == [1, 2, 2, 2]
}

test "the table has a row for each snapshot in the range, with any gap" {
  scene = "A:0-999 B:1000-1499 | A:0-1199 B:1200-1499 | A:0-1339 B:1340-1499 | A:0-1499"
  history = play(20, scene, :repeated(3))
  expect history.rate_table(Selection { ..everything, first_step: 1, last_step: 9 }).is_empty()
  expect History(20).rate_table(everything).is_empty()

  steps: List<Int> = [0, 10, 20, 30, 40, 50, 60]
  expect history.rate_table(everything).map(row => row.step) == steps
  expect final_steps(history) == [0, 10, 20]
  expect final_steps(play(0, scene, :repeated(3))) == steps
  expect final_steps(play(u64.max_value(), scene, :repeated(3))).is_empty()
}

test "steps and gaps can be extreme" {
  (first, last) = (Int.min_value(), Int.max_value())
  half = u64.max_value() / 2
  (max_gap, final_count) = each((u64(0), 3), (1, 2), (half, 1), (half + 1, 0), (2 * half + 1, 0))
  var history = History(max_gap)
  add(edit history, first, "A:0-99 B:100-149")
  add(edit history, 0, "A:0-149")
  add(edit history, last, "A:0-149")
  expect galaxies(history) == [2, 1, 1] and mergers(history) == [0, 1, 0]
  expect final_steps(history) == [first, 0, last][..final_count]
  expect history.merger_catalog(everything).size == 1
  expect galaxies(history, Selection { ..everything, last_step: first }) == [2]
  expect galaxies(history, Selection { ..everything, first_step: last }) == [1]
}

test "the table refuses a bad selection" {
  history = if each(false, true) { play(20, "A:0-99") } else { History(0) }
  expect history.rate_table(Selection {
    ..everything,
    first_step: 10,
    last_step: 9,
  }) fails :reversed_steps

  expect history.rate_table(Selection { ..everything, min_mass: -1 }) fails :negative_mass
  for min_ratio in [-0.1, 1.5, 0.0 / 0.0] {
    expect history.rate_table(Selection { ..everything, min_ratio }) fails :ratio_out_of_range
  }
}

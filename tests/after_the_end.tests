// A snapshot can be appended to an ended run, unless it would change what's final.

import random
import ./rules { expect_same }
import ./scenes { add, catalog, everything, fate, id, play }
import ./universes { Frame, Group, Universe }
import /labels { ClumpId }
import /mergertree { History }
import /selection { Selection }

test "a snapshot that takes nothing back is appended, and the run stays ended" {
  var history = play(30, "A:0-99 B:100-149 C:200-219 | A:0-149 C:200-219 D:300-309", :ended)
  add(edit history, 20, "A:0-149,200-219")
  expect catalog(history) == "B0 into A10 at 100:50, C10 into A20 at 150:20"
  expect fate(history, "A10") == "continued A20" and fate(history, "D10") == "dissolved"
  expect fate(history, "A20") == "undecided"
  expect history.rate_table(everything).map(row => row.is_final) == [true; 3]
}

test "one in which a merged or dissolved galaxy comes back is refused, and changes nothing" {
  (last, expected) = each(("A:0-149", "merged A10"), ("A:0-99", "dissolved"))
  apart = "A:0-99 B:100-149"
  var history = play(20, "{apart} | {last}", :ended)
  (entries, rows) = (catalog(history), history.rate_table(everything))

  expect add(edit history, 20, apart) fails :changes_ended_run(20)
  expect fate(history, "B0") == expected and fate(history, "A10") == "undecided"
  expect catalog(history) == entries and history.rate_table(everything) == rows
  expect history.fate(id("A20")) fails :step

  // Beyond the gap, it's a new galaxy.
  add(edit history, 21, apart)
  expect fate(history, "B0") == expected
}

test "so is one in which a piece rejoins that a row has counted as a galaxy" {
  var history = play(20, "A:0-99 | A:0-59 B:60-99", :ended)
  expect add(edit history, 20, "A:0-99") fails :changes_ended_run(20)
  expect history.rate_table(everything).map(row => row.galaxies) == [1, 2]
}

test "a dissolution isn't taken back, even if a piece of the same mass would keep its row the same" {
  var history = play(20, "A:0-99 C:200-239 | A:0-59 B:60-99", :ended)
  expect add(edit history, 20, "A:0-99 C:200-239") fails :changes_ended_run(20)
}

// A comes out of X as Q rejoins P, so there would still be three galaxies, but lighter ones.
test "a row can't change for any least mass" {
  var history = play(20, "A:0-9 P:100-199 | X:0-9,20-39 P:100-159 Q:160-199", :ended)
  expect add(edit history, 20, "A:0-9 X:20-39 P:100-199") fails :changes_ended_run(20)
}

// Random universes found this, and the next.
test "an entry can't change, even if its secondary and the rows wouldn't" {
  scene = """
    A:9,11,13,16,24 B:0-2,4-6,12,14,15,18,21,22 C:3,7,8,10,17,19,20,23,25,26 |
    A:7,9,11,13,16,24 B:1,2,4,12,14,22 C:0,5,6,8,10,15,18,20,21,23,25,26 D:3,17,19 |
    A:3,7,9,11,13,16,17,19,24 B:4,12,14,22 C:0,5,6,8,10,15,18,20,21,23,25,26 E:1,2
    """

  var history = play(60, scene, :ended)
  next = "A:0-2,5-9,11,13,15,16,18,20,21,23-26 B:4,10,12,14,22"
  expect add(edit history, 40, next) fails :changes_ended_run(40)
}

test "other galaxies may stand in a row, if they have the same masses" {
  var history = play(50, "A:0 B:1,4 | A:0 C:2,3 B:1 D:4")
  add(edit history, 30, "A:0 B:1,3 C:2 D:4")
  history.end_run()
  expect add(edit history, 50, "A:0 C:2,3 B:1") succeeds
}

test "a dissolved galaxy may turn out to be a stray, since that changes no answer" {
  var history = play(20, "A:0-99 B:100-149 | A:0-99", :ended)
  add(edit history, 20, "A:0-103")
  expect fate(history, "B0") == "dissolved"
}

test "a snapshot that's badly formed is refused for that first" {
  var history = play(20, "A:0-99 B:100-149 | A:0-149", :ended)
  expect add(edit history, 20, "A:0-99 B:99-149") fails :repeated_particle(99)
}

// Whether the rules about appending hold between two histories, for every least mass.
fn takes_nothing_back(before: History, after: History, groups: [Group]) -> Bool {
  gone = groups.map(group => group.id).filter(clump => before.fate(clump) is :merged | :dissolved)
  for clump in gone {
    if after.fate(clump) != before.fate(clump)
        or after.descendant(clump) != before.descendant(clump)
        or after.growth(clump).last()?.mass != before.growth(clump).last()?.mass {
      return false
    }
  }

  for min_mass in 0..=(groups.map(group => group.particles.size).max() else 0) {
    selection = Selection { ..everything, min_mass }
    if not after.merger_catalog(selection).starts_with(before.merger_catalog(selection))
        or not after.rate_table(selection).starts_with(before.rate_table(selection)) {
      return false
    }
  }

  true
}

test "just the snapshots that would take something back are refused" (seed: u64) {
  var rng = random.new(seed)
  var universe = Universe.random(edit rng)
  later = universe.frames.split_off(rng.between(1, universe.frames.size - 1))
  var history = universe.ended_history()
  for frame in later {
    longer = Universe { ..universe, frames: universe.frames + [frame] }
    if takes_nothing_back(history, longer.ended_history(), universe.groups()) {
      frame.add_to(edit history)
      universe = longer
    } else {
      expect frame.add_to(edit history) fails :changes_ended_run(_)
    }

    // Either way, it's as if the run had been ended after the snapshots that were accepted.
    expected = universe.ended_history()
    expect history.rate_table(everything) == expected.rate_table(everything)
    for group in universe.groups() { expect_same(expected, history, group.id, clump => clump) }
  }
}

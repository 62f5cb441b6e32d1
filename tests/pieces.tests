// A clump finder may briefly cut a galaxy in two.

import random
import ./scenes { fate, history_of, line, masses, mergers, settled_history_of }
import ./universes { Universe }

test "a brief split is no merger, not even a pending one, but growth shows the dip" {
  scene = ["A:0-99", "A:0-59 B:60-99", "A:0-99"]
  history = if each(false, true) { settled_history_of(20, scene) } else { history_of(20, scene) }
  expect mergers(history, "A20") == "" and fate(history, "B10") == "rejoined A20"
  expect line(history, "A20") == "A0 A10 A20" and masses(history, "A20") == [100, 60, 100]
}

test "a piece merges if it comes back more than the gap after its parent" {
  late = settled_history_of(19, ["A:0-99", "A:0-59 B:60-99", "A:0-99"])
  expect mergers(late, "A20") == "B10 into A20 at 60:40" and fate(late, "B10") == "merged A20"

  longer = ["A:0-99", "A:0-59 B:60-99", each("A:0-59 B:60-99", "B:60-99"), "A:0-99"]
  expect fate(settled_history_of(29, longer), "B20") == "merged A30"
  expect fate(settled_history_of(30, longer), "B20") == "rejoined A30"
}

test "a piece that joins another galaxy merges, even if its parent's line does too" {
  last = each("A:0-59 H:60-399", "H:0-399")
  history = settled_history_of(20, ["A:0-99 H:100-399", "A:0-59 B:60-99 H:100-399", last])
  expect fate(history, "B10") == "merged H20"
}

test "a galaxy is no piece if only half of it was in one clump, or if it has a past" {
  history = settled_history_of(20, [
    "A:0-99 Q:300-399",
    each("A:0-59 B:60-139", "A:0-59 B:60-99,300"),
    "A:0-99",
  ])

  expect fate(history, "B10") == "merged A20"
}

test "a piece that has rejoined can reemerge" {
  history = settled_history_of(20, ["A:0-99", "A:0-59 B:60-99", "A:0-99", "A:0-59 B:60-99"])
  expect line(history, "B30") == "B10 B30" and line(history, "A30") == "A0 A10 A20 A30"
}

test "a piece of which less than a tenth comes back is a stray" {
  history = settled_history_of(20, ["A:0-99", "A:0-59 B:60-99", "A:0-62"])
  expect fate(history, "B10") == "dissolved"
}

test "no list of mergers has a piece that joined its parent's line in time" (seed: u64) {
  var rng = random.new(seed)
  universe = Universe.random(edit rng)
  history = universe.history()
  for group in universe.groups() {
    for merger in history.mergers(group.id) + history.pending_mergers(group.id) {
      first = universe.group(history.main_line(merger.secondary)[0])
      parent = universe.parent(first, merger.remnant.step) else continue
      expect not history.main_line(merger.primary).has(parent.id)
    }
  }
}

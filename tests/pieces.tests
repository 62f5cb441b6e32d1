// A clump finder may briefly cut a galaxy in two.

import random
import ./scenes { Finish, catalog, fate, galaxies, line, masses, mergers, play }
import ./universes { Universe }

test "a brief split is no merger, not even a pending one, but growth shows the dip" {
  history = play(20, "A:0-99 | A:0-59 B:60-99 | A:0-99", each(Finish.running, :repeated(3)))
  expect mergers(history, "A20") == "" and fate(history, "B10") == "rejoined A20"
  expect line(history, "A20") == "A0 A10 A20" and masses(history, "A20") == [100, 60, 100]
}

test "a piece merges if it comes back more than the gap after its parent" {
  late = play(19, "A:0-99 | A:0-59 B:60-99 | A:0-99", :repeated(3))
  expect mergers(late, "A20") == "B10 into A20 at 60:40" and fate(late, "B10") == "merged A20"

  between = each("A:0-59 B:60-99", "B:60-99")
  longer = "A:0-99 | A:0-59 B:60-99 | {between} | A:0-99"
  expect fate(play(29, longer, :repeated(3)), "B20") == "merged A30"
  expect fate(play(30, longer, :repeated(3)), "B20") == "rejoined A30"
}

test "a piece that joins another galaxy merges, even if its parent's line does too" {
  last = each("A:0-59 H:60-399", "H:0-399")
  history = play(20, "A:0-99 H:100-399 | A:0-59 B:60-99 H:100-399 | {last}", :repeated(3))
  expect fate(history, "B10") == "merged H20"
}

test "a galaxy is no piece if only half of it was in one clump, or if it has a past" {
  between = each("A:0-59 B:60-139", "A:0-59 B:60-99,300")
  history = play(20, "A:0-99 Q:300-399 | {between} | A:0-99", :repeated(3))

  expect fate(history, "B10") == "merged A20"
}

test "a piece that has rejoined can reemerge" {
  history = play(20, "A:0-99 | A:0-59 B:60-99 | A:0-99 | A:0-59 B:60-99", :repeated(3))
  expect line(history, "B30") == "B10 B30" and line(history, "A30") == "A0 A10 A20 A30"
}

test "the parent's line carries on, whichever brings more" {
  last = each("A:15-99", "A:49-99", "A:45-74,200-299")
  history = play(20, "A:0-99 | A:0-54 B:55-99 | {last}", :repeated(3))

  expect line(history, "A20") == "A0 A10 A20" and mergers(history, "A50") == ""
  expect fate(history, "B10") == "rejoined A20"
}

test "a piece that brought more can reemerge too" {
  history = play(20, "A:0-99 | A:0-54 B:55-99 | A:15-99 | A:15-54 B:55-99", :repeated(3))
  expect line(history, "B30") == "B10 B30" and line(history, "A30") == "A0 A10 A20 A30"
}

test "a piece that reemerges from its parent's line keeps its clump, even with some of that line" {
  history = play(30, "A:0-99 | A:0-59 B:60-99 | A:0-99 | B:50-99", :repeated(3))
  expect line(history, "B30") == "B10 B30" and fate(history, "A20") == "rejoined B30"
}

test "a piece doesn't take over its parent's line by having been hidden" {
  (between, last_seen) = each(("A:0-54", "B10"), ("A:0-54 B:90-99", "B20"))
  history = play(30, "A:0-99 | A:0-54 B:55-99 | {between} | A:15-99", :repeated(3))
  expect line(history, "A30") == "A0 A10 A20 A30" and mergers(history, "A60") == ""
  expect fate(history, last_seen) == "rejoined A30"
}

test "strays of its parent's line don't end a piece" {
  history = play(20, "A:0-99 | A:0-54 B:55-99 | B:50-99", :repeated(3))
  expect line(history, "B20") == "B10 B20" and fate(history, "A10") == "dissolved"
}

test "a parent that has merged doesn't carry on in its debris" {
  history = play(20, "A:0-99 H:100-999 | F:0-19 H:20-999 | F:0-19 H:100-999", :repeated(3))
  expect line(history, "F20") == "F10 F20" and fate(history, "A0") == "merged H10"
}

test "a galaxy with only a weak link to its past is no piece, so it carries on if it brings more" {
  history = play(20, "A:0-99 Q:300-399 | A:0-54 B:55-99,300 | A:15-99", :repeated(3))
  expect line(history, "A20") == "Q0 B10 A20" and fate(history, "A10") == "merged A20"
}

test "a parent's line carries on, even if it has a weak link" {
  history = play(20, "A:0-99 | A:0-39,200-249 B:65-99 | A:65-99,220-249", :repeated(3))
  expect line(history, "A20") == "A0 A10 A20" and fate(history, "B10") == "rejoined A20"
}

// Random universes found these. B only turns out to be a piece when Q comes back.
test "a piece gives way in the very snapshot in which it loses its past" {
  history = play(20, "A:0-99 Q:200-202 | A:0-54 B:55-99,200-202 | A:15-99 Q:200-202")
  expect line(history, "A20") == "A0 A10 A20" and fate(history, "B10") == "rejoined A20"
}

test "a parent's line that's already inside a piece doesn't take it over later" {
  history = play(40, """
    A:0-99 Q:200-202 |
    A:0-54 B:55-99,200-202 |
    A:15-99,200-202 |
    A:15-99 Q:200-202
    """)

  expect fate(history, "A20") == "continued A30"
}

test "a parent has rejoined its piece, if that carried on by a past that it has lost since" {
  scene = """
    A:0-99 Q:300-399 |
    A:0-54 B:55-99,300 |
    A:15-99 |
    A:15-99 Q:301-399
    """

  history = play(30, scene, :settled)
  expect catalog(history) == "" and fate(history, "A10") == "rejoined A20"
  expect line(history, "A30") == "B10 A20 A30" and galaxies(history).all(count => count == 2)
}

test "a piece of a piece merges if both join the first galaxy at once" {
  last = each("A:0-99", "A:40-54,65-99")
  history = play(30, "A:0-99 | A:0-54 B:55-99 | A:0-54 B:55-79 C:80-99 | {last}", :repeated(3))
  expect line(history, "A30") == "A0 A10 A20 A30"
  expect fate(history, "B20") == "rejoined A30" and fate(history, "C20") == "merged A30"
}

test "a piece of which less than a tenth comes back is a stray" {
  history = play(20, "A:0-99 | A:0-59 B:60-99 | A:0-62", :repeated(3))
  expect fate(history, "B10") == "dissolved"
}

test "no list of mergers has a piece and its parent's line, if they joined in time" (seed: u64) {
  var rng = random.new(seed)
  universe = Universe.random(edit rng)
  history = universe.history()
  for group in universe.groups() {
    for merger in history.mergers(group.id) + history.pending_mergers(group.id) {
      for (piece, other) in [
        (merger.secondary, merger.primary),
        (merger.primary, merger.secondary),
      ] {
        first = universe.group(history.main_line(piece)[0])
        parent = universe.parent(first, merger.remnant.step) else continue
        expect not history.main_line(other).has(parent.id)
      }
    }
  }
}

// A galaxy may lose most of its particles to another, and still be in sight.

import random
import ./scenes { catalog, fate, id, line, masses, mergers, play }
import ./universes { Universe }
import /reports { Flyby }

const apart = "A:0-999 B:1000-1099"

test "a galaxy of which a quarter comes out of another has only passed through" {
  history = play(20, "{apart} | A:0-1099 | A:0-1074 B:1075-1099", :repeated(3))
  expect line(history, "B20") == "B0 B20" and mergers(history, "A20") == ""
  expect masses(history, "A20") == [1000, 1075, 1075]
  expect history.flybys(id(each("A20", "B20")))
    == [Flyby { host: id("A10"), visitor: id("B0"), reemerged: id("B20") }]
}

test "it has merged if less comes out, or that's only half of a clump, or it's too late" {
  (max_gap, last) =
    each((20, "A:0-1075 B:1076-1099"), (20, "A:0-1074 B:1075-1124"), (19, "A:0-1074 B:1075-1099"))

  history = play(u64(max_gap), "{apart} | A:0-1099 | {last}", :repeated(3))
  expect mergers(history, "A50") == "B0 into A10 at 1000:100" and line(history, "B20") == "B20"
}

test "a galaxy that's stripped and then swallowed merges once" {
  history = play(each(10, 20, 30), "{apart} | A:0-1059 B:1060-1099 | A:0-1099", :repeated(3))
  expect mergers(history, "A20") == "B10 into A20 at 1060:40" and line(history, "B10") == "B0 B10"
  expect fate(history, "B10") == "merged A20" and history.flybys(id("A20")).is_empty()
}

test "what's left has to be within the gap, even in the next snapshot" {
  history = play(each(0, 9), "{apart} | A:0-1059 B:1060-1099", :repeated(3))
  expect fate(history, "B0") == "merged A10"
}

test "reemerging comes before surviving" {
  history = play(30, "{apart} | A:0-1099 | A:0-1059 F:1060-1099 | {apart}", :repeated(3))
  expect line(history, "B30") == "B0 B30" and fate(history, "F20") == "dissolved"
  expect mergers(history, each("A60", "B60")) == ""
}

test "what seemed to be a survivor for a while is a scrap once its galaxy reemerges" {
  stripped = "A:10-1059 F:0-9,1060-1099"
  history = play(30, "{apart} | {stripped} | {stripped} | {apart}", :repeated(3))
  expect line(history, "B30") == "B0 B30" and fate(history, "F20") == "dissolved"
}

test "a galaxy takes the clump with the most of it, then the earliest, then the lowest" {
  (first, second, expected) = each(
    ("A:0-1069 C:1070-1099", "A:0-1038 D:1039-1069 C:1070-1099", "continued D20"),
    ("A:0-1069 C:1070-1099", "A:0-1039 D:1040-1069 C:1070-1099", "continued C10"),
    ("A:0-1099", "A:0-1039 C:1070-1099 D:1040-1069", "continued D20"),
  )

  expect fate(play(20, "{apart} | {first} | {second}", :repeated(3)), "B0") == expected
}

test "a clump that a galaxy passes over is a piece after all, and brought no visitors" {
  scene = """
    {apart} |
    A:0-1099 |
    A:0-1069 C:1070-1099 |
    A:0-1099 |
    A:0-999,1040-1099 D:1000-1039
    """

  history = play(40, scene, :repeated(3))
  expect fate(history, "B0") == "continued D40" and fate(history, "C20") == "rejoined A30"
  expect masses(history, "A10") == [1000, 1060]
}

test "a survivor is no piece of the galaxy that it came out of, even if it outweighs that" {
  (last, expected) =
    each(("A:0-1099", "B20 into A30 at 1075:25"), ("A:0-9,1075-1099", "A20 into A30 at 25:30"))
  before = if last == "A:0-1099" { "A:0-1074 B:1075-1099" } else { "A:0-29 B:1075-1099" }
  history = play(20, "{apart} | A:0-1099 | {before} | {last}", :repeated(3))
  expect mergers(history, "A30") == expected
}

test "a piece of a stripped galaxy rejoins what's left of it, whichever brings more" {
  last = each("A:0-1049 B:1050-1099", "A:0-1049 B:1065-1099")
  history = play(20, "{apart} | A:0-1049 B:1050-1079 C:1080-1099 | {last}", :repeated(3))
  expect fate(history, "B0").starts_with("continued") and mergers(history, each("A50", "B50")) == ""
}

test "a galaxy that wouldn't merge stays as it is" {
  weak = play(20, "B:0-99 | X:0-39,200-299 C:70-99", :repeated(3))
  expect fate(weak, "B0") == "continued X10"

  piece = play(each(20, 30), "A:0-99 | A:0-59 B:60-99 | A:0-99 | A:0-84 C:85-99", :repeated(3))
  expect fate(piece, "B10") == "rejoined A20" and line(piece, "C30") == "C30"
}

test "a clump that a weak link gives a past is only taken if that link moves in time" {
  stripped = "A:0-1059 B:1060-1099,2000"
  (last, expected) = each(("", "Q0 B10"), ("Q:2001-2099", "B0 B10"))
  history = play(20, "{apart} Q:2000-2099 | {stripped} | {stripped} {last}", :repeated(3))
  expect line(history, "B10") == expected
}

test "of two galaxies that could survive as one clump, the older does" {
  scene = """
    {apart} H:2000-2019 |
    A:0-1059 H:1060-1099,2000-2059 |
    A:0-1099,2000-2059 |
    A:0-1069,2000-2059 C:1070-1099
    """

  history = play(30, scene, :repeated(3))
  expect line(history, "C30") == "B0 C30"
}

test "a survivor isn't a scrap of a host that's hidden while it's out" {
  scene = """
    {apart} H:2000-4999 |
    A:0-1099 H:2000-4999 |
    B:1060-1099 H:0-1059,2000-4999 |
    A:0-1099 H:2000-4999
    """

  history = play(20, scene, :repeated(3))
  expect mergers(history, "A60") == "B20 into A30 at 1060:40"
}

test "a survivor isn't a scrap of a galaxy that was hidden after it was stripped" {
  scene = """
    {apart} V:2000-2199 |
    A:0-1099 V:2000-2199 |
    A:0-1099 V:2000-2199 |
    A:0-1069,2000-2199 B:1070-1099 |
    A:0-1069,2040-2199 B:1070-1099,2000-2039 |
    A:0-1099 V:2000-2199
    """

  history = play(30, scene, :repeated(3))
  expect mergers(history, "A80") == "B40 into A50 at 1070:30"
}

test "a satellite that's stripped from a survivor at once has only crossed it" {
  scene = """
    {apart} S:2000-2009 |
    A:0-999 B:1000-1099,2000-2009 |
    A:0-1059,2000-2009 B:1060-1099
    """

  history = play(20, scene, :repeated(3))
  expect fate(history, "B10") == "continued B20" and fate(history, "S0") == "merged A20"
}

test "a satellite that ends up in a survivor merged when it first fell in" {
  scene = """
    {apart} S:2000-2009 |
    A:0-999 B:1000-1099,2000-2009 |
    A:0-1059 B:1060-1099 |
    A:0-1059 B:1060-1099,2000-2009
    """

  history = play(30, scene, :repeated(3))
  expect fate(history, "S0") == "merged B10"
}

// This leaves out hosts, whose cores can't be told from the answers.
//
// It fails on about 1 seed in 40,000, such as 183209, mostly for a fault in the library. When the
// stripped galaxy's gap runs out, it seems to be the past of the clump that it fell into, so what's
// left of it isn't looked for. The answers then give that clump to another galaxy, often one that's
// older than the gap. The next test has a small example. More rarely, what's left only seemed to
// have a past (310172), or the galaxy is a host that this test doesn't recognize (227329).
test "when its gap runs out, no merged galaxy is in sight as a clump with no past" (seed: u64) {
  var rng = random.new(seed)
  whole = Universe.random(edit rng)
  for frame in whole.frames {
    universe = whole.until(frame.step + whole.max_gap)
    (history, groups) = (universe.history(), universe.groups())
    for group in frame.groups.filter(it => history.fate(it.id) is :merged | :merging) {
      line = history.main_line(group.id)
      is_host = groups.any(older => {
        0 < frame.step - older.id.step <= whole.max_gap
          and older.shared(group) > 0
          and not line.has(older.id)
      })

      if is_host { continue }
      for later in groups.filter(it => it.id.step > frame.step) {
        shared = later.shared(group)
        is_in_sight = 4 * shared >= group.particles.size and 2 * shared > later.particles.size
        expect not is_in_sight or history.main_line(later.id).size > 1
      }
    }
  }
}

// README.md gives this limit. When A comes out, C seems to carry on as X20, but that's B's line.
test "a stripped galaxy can merge after all, if the clump that it fell into loses its past" {
  before = "A:0-19 B:20-39 C:40-59 | A:0-19 C:40-59 | X:0-49 R:50-59"
  expect line(play(20, "{before} | X:0-49 R:50-59", :settled), "R30") == "C0 C10 R20 R30"

  history = play(20, "{before} | A:0-19 B:20-49 R:50-59", :settled)
  expect catalog(history) == "C10 into X20 at 20:20" and line(history, "R30") == "R20 R30"
}

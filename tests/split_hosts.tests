// A galaxy may briefly split while a dwarf or a visitor is inside it.

import random
import ./scenes { catalog, everything, fate, flybys, galaxies, id, line, play }
import /mergertree { History }

test "a dwarf in a piece has merged where it fell in, and the piece rejoins" {
  (first, expected, count) = each(
    ("H:0-189 S:190-199", "S0 into H10 at 190:10", 2),
    ("H:0-179 S:180-189 T:190-199", "S0 into H10 at 180:10, T0 into H10 at 180:10", 3),
  )

  history = play(30, "{first} | H:0-199 | H:0-119 P:120-199 | H:0-199", :settled)
  expect catalog(history) == expected and fate(history, "P20") == "rejoined H30"
  expect flybys(history, "H30") == "" and galaxies(history).starts_with([count, 1, 1, 1])
}

test "a host doesn't lose its past to a dwarf in its piece" {
  history = play(30, "H:0-189 S:190-199 | H:0-199 | H:0-104 P:105-199 | H:20-199", :settled)
  expect line(history, "H30") == "H0 H10 H20 H30" and catalog(history) == "S0 into H10 at 190:10"
}

test "nor does a dwarf take a piece if it was missed or in another piece just before" {
  before = each("H:0-189", "H:0-119 P:120-199")
  scene = "H:0-189 S:190-199 | H:0-199 | {before} | Q:0-49,190-199 H:50-189 | H:0-199"
  history = play(each(30, 40), scene, :settled)
  expect catalog(history) == "S0 into H10 at 190:10" and fate(history, "Q30") == "rejoined H40"
}

test "a dwarf that's most of the piece has reemerged" {
  history = play(30, "H:0-189 S:190-199 | H:0-199 | H:0-184 S:185-199", :settled)
  expect line(history, "S20") == "S0 S20" and catalog(history) == ""
}

// README.md gives these two limits.
test "a dwarf has merged where it fell in, even if the piece never rejoins" {
  history = play(30, "H:0-189 S:190-199 | H:0-199 | H:0-179 P:180-199", :settled)
  expect catalog(history) == "S0 into H10 at 190:10" and line(history, "P20") == "P20"
}

test "dwarfs have left together if less than a quarter of their clump is the host's core" {
  (cut, expected) =
    each((174, "T0 into P20 at 10:10"), (173, "S0 into H10 at 180:10, T0 into H10 at 180:10"))
  history = play(30, "H:0-179 S:180-189 T:190-199 | H:0-199 | H:0-{cut - 1} P:{cut}-199", :settled)
  expect catalog(history) == expected
}

// A host of particles 0 to 299 has others inside it, up to `last`. It's whole for `waits`
// snapshots, and in two for `lasts`. Then it's one again, though it may have lost so much that P
// brings more.
data Split { waits: Int, lasts: Int, lost: Int, scene: Text }

fn Split.random(last: Int, waits: Int, edit rng: random.Rng) -> Split {
  (cut, end, lasts) = (rng.between(200, 259), rng.between(300, last), rng.between(1, 2))
  parts = if end == last or rng.chance(0.5) {
    "H:0-{cut - 1} P:{cut}-{last} | "
  } else {
    "H:0-{cut - 1},{end + 1}-{last} P:{cut}-{end} | "
  }

  lost = rng.below(2) * rng.below(140)
  Split {
    waits,
    lasts,
    lost,
    scene: "H:0-{last} | ".repeat(waits) + parts.repeat(lasts) + "H:{lost}-{last}",
  }
}

fn Split.joined_step(self) -> Int { 10 * (1 + @waits + @lasts) }

fn Split.expect_to_rejoin(self, history: History) {
  step = @joined_step()
  expect fate(history, "P{step - 10}") == "rejoined H{step}"
  expect line(history, "H{step}") == List.filled_by(step / 10 + 1, at => "H{10 * at}").join(" ")
}

test "wherever its dwarfs are, a host's brief split changes none of its mergers" (seed: u64) {
  var rng = random.new(seed)
  var first = "H:0-299", last = 299
  dwarfs = ["S", "T", "U"][..rng.between(1, 3)].list()
  for dwarf in dwarfs {
    size = rng.between(1, 30)
    first.add(" {dwarf}:{last + 1}-{last + size}")
    last += size
  }

  split = Split.random(last, rng.between(1, 3), edit rng)
  history = play(u64(10 * rng.between(split.lasts + 1, 6)), "{first} | {split.scene}", :settled)
  split.expect_to_rejoin(history)
  expect history.merger_catalog(everything).map(it => (it.secondary, it.remnant))
    == dwarfs.map(dwarf => (id("{dwarf}0"), id("H10")))
  expect flybys(history, "H{split.joined_step()}") == ""
  expect galaxies(history)[1..].all(count => count == 1)
}

test "a piece with a visitor in it rejoins, and its parent's line carries on" {
  (apart, blend) = ("H:0-99 V:200-229", "H:0-99,200-229")
  history = play(40, "{apart} | {blend} | H:0-59 P:60-99,200-229 | {blend} | {apart}", :settled)
  expect catalog(history) == "" and fate(history, "P20") == "rejoined H30"
  expect line(history, "H40") == "H0 H10 H20 H30 H40" and line(history, "V40") == "V0 V40"
  expect flybys(history, each("H40", "V40")) == "V0 through H10"
  expect galaxies(history).all(count => count == 2)
}

test "the parent's line also carries on if what fell in as it split turns out to stay" {
  history = play(30, "H:0-199 S:200-219 | H:0-104 P:105-219 | H:0-219", :settled)
  expect line(history, "H20") == "H0 H10 H20" and catalog(history) == "P10 into H20 at 105:115"
}

// The visitor may arrive just as the host splits. Each leaves a particle behind.
test "wherever its visitor is, a host's brief split is no merger" (seed: u64) {
  var rng = random.new(seed)
  last = rng.between(303, 339)
  split = Split.random(last, rng.below(3), edit rng)
  back = split.joined_step() + 10
  scene = "H:0-299 V:300-{last} | {split.scene} | H:{split.lost + 1}-299 V:301-{last}"
  history = play(u64(back + 10 * rng.below(3)), scene, :settled)

  split.expect_to_rejoin(history)
  expect catalog(history) == "" and galaxies(history).all(count => count == 2)
  expect line(history, "H{back}").starts_with("H0 ") and line(history, "V{back}") == "V0 V{back}"
  expect history.flybys(id("V{back}")).size == 1
  expect flybys(history, "V{back}") == flybys(history, "H{back}")
}

test "a flyby is listed once, even if the visitor's particles are missed on the way" {
  (apart, blend) = ("H:0-99 V:200-229", "H:0-99,200-229")
  history = play(40, "{apart} | {blend} | H:0-99 | {blend} | {apart}", :settled)
  expect flybys(history, each("H40", "V40")) == "V0 through H10"
}

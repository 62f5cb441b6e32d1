// Galaxies that come out exactly as they went in, however they were divided in between.

import random
import ./scenes { catalog, flybys, galaxies, line, play }
import ./staging { Galaxy, blend, observe_all }
import ./universes { Universe }
import /labels { ClumpId }

test "a flyby is no merger if the boundary between the two was drawn wrongly" {
  scene = each(
    "A:0-19 B:20-99 | A:0-54 B:55-99 | X:0-99 | A:0-19 B:20-99",
    "A:0-39 B:40-99 | A:0-68 B:69-99 | A:0-32 B:33-99 | A:0-39 B:40-99",
  )

  history = play(30, scene, :settled)
  expect catalog(history) == "" and galaxies(history).all(count => count == 2)
  expect line(history, "A30").starts_with("A0 ") and line(history, "B30").starts_with("B0 ")
}

test "a galaxy that's partly seen on its way through a smaller one keeps its own past" {
  apart = "A:0-99 B:200-249"
  scene = """
    {apart} |
    A:0-39 B:200-249 |
    X:0-39,200-249 |
    X:0-99,200-249 |
    {apart}
    """

  history = play(40, scene, :settled)
  expect catalog(history) == "" and galaxies(history).all(count => count == 2)
  expect line(history, "A40").starts_with("A0 ") and line(history, "B40").starts_with("B0 ")
  expect flybys(history, each("A40", "B40")) != ""
}

test "a third galaxy with a past of its own still merges, though it was mostly their particles" {
  scene = """
    A:0-99 B:100-199 S:200-229 H:300-999 |
    A:0-79 S:80-119,200-229 B:120-199 H:300-999 |
    A:0-99 B:100-199 H:200-229,300-999
    """

  history = play(30, scene, :settled)
  expect catalog(history) == "S10 into H20 at 700:70"
}

// The staged flybys found this. B is out at step 20, and then meets A again.
test "a wrong division that turns up again doesn't spoil a second flyby" {
  (apart, wrong) = ("A:0-2 B:3-10", "K:0-6 L:7-10")
  scene = """
    {apart} |
    M:0-5 N:6-10 |
    K:0-1 M:2 B:3-10 |
    {wrong} |
    {apart} |
    {wrong} |
    L:0 K:1-10 |
    {apart}
    """

  history = play(50, scene, :settled)
  expect catalog(history) == "" and galaxies(history).all(count => count == 2)
  expect line(history, "A70").starts_with("A0 ") and line(history, "B70").starts_with("B0 ")
}

// README.md gives this limit.
test "a blend that has come apart isn't back exactly when its galaxies merge" {
  history = play(30, "A:0-49 B:50-89 | X:0-89 | A:0-39 B:45-89 | X:0-89", :settled)
  expect catalog(history) == "A20 into X30 at 45:40"
}

// Two galaxies meet once or twice. Each time they're divided at random for a few snapshots.
fn stage(seed: u64) -> Universe {
  var rng = random.new(seed)
  size = rng.between(4, 100)
  (boundary, max_gap) = (rng.between(1, size - 1), rng.between(2, 6))
  pair: List<Galaxy> = [Galaxy.of(0, 0, boundary), Galaxy.of(1, boundary, size)]

  var snapshots = List.filled(rng.between(1, 2), pair), meetings = rng.between(1, 2)
  while meetings > 0 {
    during = List.filled_by(rng.between(1, max_gap - 1), _ => blend(pair).divide_wrongly(edit rng))
    if not during.any(seen => seen.any(clump => has_some_of_each(clump, pair))) { continue }

    // A galaxy that's whole has come out already, so what's before or after that may be no flyby.
    if during.any(seen => seen.any(clump => is_one_of(clump, pair))) { continue }
    snapshots += during + List.filled(rng.between(1, 3), pair)
    meetings -= 1
  }

  observe_all(max_gap, snapshots, edit rng)
}

fn is_one_of(clump: Galaxy, pair: [Galaxy]) -> Bool {
  pair.any(galaxy => galaxy.particles == clump.particles.sorted())
}

fn has_some_of_each(clump: Galaxy, pair: [Galaxy]) -> Bool {
  pair.all(galaxy => galaxy.particles.any(particle => clump.particles.has(particle)))
}

test "however they're divided in between, both keep their own lines" (seed: u64) {
  universe = stage(seed)
  history = universe.history()
  for label in 0..2 {
    sightings = universe.groups().map(group => group.id).filter(id => id.label == label)
    ancestors = history.main_line(ClumpId { step: universe.frames.size - 1, label })
    expect sightings.all(id => ancestors.has(id))
  }
}

test "however they're divided in between, there are two galaxies and no merger" (seed: u64) {
  history = stage(seed).ended_history()
  expect catalog(history) == "" and galaxies(history).all(count => count == 2)
}

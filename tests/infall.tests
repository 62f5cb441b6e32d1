// A clump finder may see just a scrap of a satellite on its way into another galaxy.

import random
import ./scenes { catalog, everything, fate, galaxies, id, line, play }

test "a galaxy merges where most of it turns up, and not where its scrap goes" {
  (third, afterward) = each(("", ""), ("G:500-699", "G:0-19,500-699"))
  scene = """
    A:0-99 H:200-399 {third} |
    S:0-19 H:200-399 {third} |
    H:20-99,200-399 {afterward}
    """

  history = play(30, scene, :settled)
  expect catalog(history) == "A0 into H20 at 200:100" and fate(history, "S10") == "dissolved"
  expect history.merger_catalog(everything)[0].peak_ratio == 0.5
  expect galaxies(history).starts_with(if third == "" { [2, 2, 1] } else { [3, 3, 2] })
}

test "it merges once if the scrap turns up there too" {
  history = play(30, "A:0-99 H:200-399 | S:0-19 H:200-399 | H:0-99,200-399", :settled)
  expect history.merger_catalog(everything).map(it => (it.remnant, it.peak_ratio))
    == [(id("H20"), 0.5)]
}

test "it hasn't merged if it comes out again, or a quarter of it does" {
  hidden = "A:0-99 H:200-399 | S:0-19 H:200-399 | H:20-99,200-399"
  expect catalog(play(30, "{hidden} | A:75-99 H:20-74,200-399", :settled)) == ""

  history = play(30, "{hidden} | A:20-99 H:200-399", :settled)
  expect catalog(history) == "" and line(history, "A30") == "A0 A30"
}

test "a dwarf that it had just swallowed merged with it, and not with its host" {
  scene = """
    A:0-89 D:90-99 H:200-399 |
    A:0-99 H:200-399 |
    S:0-19 H:200-399 |
    H:20-99,200-399
    """

  history = play(30, scene, :settled)
  expect catalog(history) == "D0 into A10 at 90:10, A10 into H30 at 200:100"
}

// README.md gives these two limits.
test "a galaxy carries on as a quarter of itself, wherever the rest turns up" {
  (last, expected) = each((23, "merged H20"), (24, "continued S10"))
  history = play(30, "A:0-99 H:200-399 | S:0-{last} H:200-399 | H:25-99,200-399", :settled)
  expect fate(history, "A0") == expected
}

test "a scrap that outlasts the gap is a new galaxy" {
  lingering = "S:0-19 H:20-99,200-399"
  scene = "A:0-99 H:200-399 | S:0-19 H:200-399 | {lingering} | {lingering} | H:0-99,200-399"
  expect catalog(play(30, scene, :settled)) == "A0 into H20 at 200:100"
  expect catalog(play(29, scene, :settled)) == "A0 into H20 at 200:100, S30 into H40 at 280:20"
}

// What's seen may be in two clumps, and may linger. Then it vanishes, or joins either galaxy.
test "whatever is seen of less than a quarter of a satellite, it merges once" (seed: u64) {
  var rng = random.new(seed)
  (last, unseen, lingers) = (rng.between(1, 23), rng.between(1, 3), rng.below(3))
  var scene = "A:0-99 H:200-399 G:500-699 | "
  for at in 0..unseen {
    cut = rng.between(1, last)
    if at == 0 or rng.chance(0.7) { scene.add("S:{cut}-{last} ") }
    if rng.chance(0.3) { scene.add("T:0-{cut - 1} ") }
    scene.add("H:200-399 G:500-699 | ")
  }

  host = "H:{rng.between(last + 1, 49)}-99,200-399"
  scene.add("{host} G:500-699 S:0-{last} | ".repeat(lingers))
  scene.add(match rng.below(3) {
    0 => "{host} G:500-699"
    1 => "{host},0-{last} G:500-699"
    else => "{host} G:500-699,0-{last}"
  })

  history = play(u64(10 * (unseen + max(1, lingers) + rng.below(3))), scene, :settled)
  expect catalog(history) == "A0 into H{10 * unseen + 10} at 200:100"
  for at, count in galaxies(history) {
    expect count == if at <= unseen { 3 } else { 2 }
  }
}

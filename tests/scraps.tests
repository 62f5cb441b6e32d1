// A clump finder may see just a scrap of a galaxy that's hidden.

import random
import ./scenes { add, fate, id, line, mergers, play }
import ./staging { Finder, Galaxy, blend, make_galaxy }
import ./universes { Frame, Universe }
import /labels { ClumpId }
import /mergertree { History }

// A traveler is inside a giant for a few snapshots, each of which may show a scrap of it. A
// satellite may join it on the way, and that's the only merger. Later it may be stripped.
test "a scrap of a hidden galaxy changes neither its line nor its mergers" (seed: u64) {
  var rng = random.new(seed)
  traveler = make_galaxy(0, 200)
  giant = make_galaxy(1, 600)
  satellite = make_galaxy(2, rng.between(25, 30))
  max_gap = rng.between(2, 5)
  (back, joins) = (rng.between(2, max_gap), rng.between(1, 2 * max_gap))
  does_merge = joins <= back
  kept = rng.between(125, 200)
  finder = if rng.chance(0.5) { Finder.noisy } else { :exact }

  var frames = List<Frame>()
  for step in 0..=back + max_gap {
    var seen: List<Galaxy> = [traveler, giant]
    if 0 < step < back {
      shown = if rng.chance(0.7) { rng.between(70, 85) } else { 0 }
      seen = [blend([giant, Galaxy { label: 0, particles: traveler.particles[shown..] }])]
      if shown > 0 {
        seen.insert(0, Galaxy { label: 3, particles: traveler.particles[..shown] })
      }
    } else if step > back {
      seen[0].particles.truncate(kept)
    }

    if does_merge and step >= joins {
      seen[0] = blend([seen[0], satellite])
    } else {
      seen.push(satellite)
    }

    finder.observe(edit frames, seen, edit rng)
  }

  universe = Universe { max_gap, frames }
  (history, last) = (universe.history(), ClumpId { step: back + max_gap, label: 0 })
  ids = universe.groups().map(group => group.id)
  expect history.main_line(last) == ids.filter(it => it.label == 0)
  merged = ids.filter(it => history.fate(it) == :merged)
  expect merged.size == Int(does_merge)
  expect history.mergers(last).map(merger => merger.secondary) == merged
}

// A dwarf appears, maybe around a smaller galaxy that hides in it, and later merges with a giant.
// While a traveler is hidden, the dwarf's clump has a scrap of it that outweighs both.
test "a clump is a scrap exactly if the galaxy in it was hidden before it was first seen" {
  (appears, hides, back) = (each(1..4), each(1..4), 4)
  small = each("A:0-9", "")
  var history = History(40)
  for at in 0..=2 * back {
    var seen = if at < hides { "B:100-199 H:300-999" } else { "H:140-199,300-999" }
    if at >= back {
      seen = "{small} B:100-199 H:20-39,300-999"
    } else if at < appears {
      seen.add(" {small}")
    } else {
      seen.add(if at < hides { " X:0-9,20-39" } else { " X:0-9,20-39,100-139" })
    }

    add(edit history, 10 * at, seen)
  }

  expect fate(history, "X30") == if hides <= appears { "dissolved" } else { "merged H40" }
}

test "a galaxy whose center is seen as it passes through another hasn't merged" {
  between = each("B:0-99 H:200-999", "B:0-99,200 H:201-999")
  history = play(20, "B:0-99 H:200-999 | F:0-29,200 H:30-99,201-999 | {between} | B:0-99 H:200-999")

  expect line(history, "B30") == "B0 B20 B30" and fate(history, "F10") == "dissolved"
  expect history.mergers(id("B30")).is_empty() and history.mergers(id("H30")).is_empty()
}

test "a galaxy with a past of its own can merge, though most of its clump was a scrap" {
  last = "B:0-99 H:100-119,200-999"
  history = play(20, """
    B:0-99 S:100-119 H:200-999 |
    S:0-29,100-119 H:30-99,200-999 |
    {last} |
    {last}
    """)

  expect fate(history, "S10") == "merged H20"
}

test "a galaxy isn't a scrap of one that was only hidden after it was first seen" {
  scene = """
    B:0-99 H:200-999 |
    B:0-99 S:100-119 H:200-999 |
    S:0-29,100-119 H:30-99,200-999 |
    B:0-99 H:100-119,200-999
    """

  history = play(30, scene, :repeated(3))
  expect fate(history, "S20") == "merged H30"
    and mergers(history, "H60") == "S20 into H30 at 800:20"
}

test "nor is it a scrap of that one because a third galaxy has left its line" {
  scene = """
    A:0-9 B:100-199 H:300-999 |
    X:0-9,20-39 B:100-199 H:300-999 |
    X:0-9,20-39,100-139 H:140-199,300-999 |
    A:0-9 B:100-199 H:20-39,300-999
    """

  history = play(30, scene, :repeated(3))
  expect mergers(history, "H60") == "X20 into H30 at 700:20"
}

test "a galaxy that comes back doesn't merge along with its scrap" {
  last = "A:0-97 H:98-99,200-499"
  history = play(20, "A:0-99 H:200-499 | F:98-99 H:200-499 | {last} | {last}")
  expect line(history, "A30") == "A0 A20 A30" and line(history, "F10") == "F10"
}

test "a galaxy that comes back hasn't merged into a satellite that outweighed its scrap" {
  last = "A:0-99,200-209"
  history = play(20, "A:0-99 S:200-209 | F:95-99 S:200-209 | {last} | {last}")
  expect line(history, "A30") == "A0 A20 A30" and fate(history, "F10") == "dissolved"
  expect history.mergers(id("A30")).map(merger => merger.mass_ratio) == [0.1]
}

test "a dwarf that picks up a scrap of a missing giant doesn't become that giant" {
  history = play(20, "A:0-999 S:2000-2019 | S:970-999,2000-2019 | A:0-969 S:970-999,2000-2019")
  expect line(history, "A20") == "A0 A20" and line(history, "S20") == "S0 S10 S20"
}

test "a scrap stays on the line if the galaxy comes back around it, or never does" {
  last = each("A:0-99", "A:0-44")
  history = play(30, "A:0-99 | F:0-39 | {last}")
  expect line(history, "A20") == "A0 F10 A20"
}

test "a scrap that leaves again doesn't take the galaxy's past with it" {
  history = play(each(20, 30), "A:0-99 | F:0-9 | A:0-99 | A:10-99 F:0-9")
  expect line(history, "A30") == "A0 F10 A20 A30"
}

test "a scrap that its galaxy has left doesn't merge by a stray particle" {
  last = "A:0-99,200-209 H:300-999"
  history = play(20, """
    A:0-99 S:200-209 H:300-999 |
    F:95-99,300 S:200-209 H:301-999 |
    {last} |
    {last}
    """)

  expect fate(history, "F10") == "dissolved"
}

test "a galaxy that's stripped doesn't merge into a scrap that it had taken back" {
  between = each("A:0-59 H:60-99,200-999", "H:0-99,200-999")
  history = play(30, """
    A:0-99 H:200-999 |
    F:0-39 H:40-99,200-999 |
    A:0-99 H:200-999 |
    {between} |
    A:0-59 H:60-99,200-999
    """)

  expect line(history, "A40").starts_with("A0 A20") and fate(history, "F10") == "dissolved"
}

test "a scrap can't take the galaxy's past in the very snapshot in which that comes back" {
  history = play(30, "A:0-99 | F:0-9 | X:0-39 | A:10-99 F:0-9")
  expect line(history, "A30") == "A0 F10 X20 A30"
}

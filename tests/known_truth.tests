// Stages encounters whose outcomes are known, observes them with noise, and expects the library to
// recover what really happened.

import random
import ./universes { Frame, Group, Universe }
import /reports { ClumpId }

data Galaxy { label: Int, particles: List<u64> }

// The galaxies are apart at `start`, and then look like one clump until `end`.
data Encounter { start: Int, end: Int, labels: List<Int>, does_merge: Bool }

// Many are of nearly equal mass, which is where lines are most easily swapped.
fn make_galaxies(edit rng: random.Rng) -> List<Galaxy> {
  List.filled_by(8, label => {
    mass = if rng.chance(0.6) { rng.between(99, 101) } else { rng.between(40, 300) }
    Galaxy { label, particles: List.filled_by(mass, at => u64(8 * at + label)) }
  })
}

fn blend(galaxies: [Galaxy]) -> Galaxy {
  Galaxy { label: galaxies[0].label, particles: galaxies.flat_map(galaxy => galaxy.particles) }
}

// The clump finder loses about 5% of the particles, and puts up to two of each clump's in another.
fn observe(edit frames: List<Frame>, galaxies: [Galaxy], edit rng: random.Rng) {
  step = frames.size
  var groups = galaxies.map(galaxy => Group {
    id: ClumpId { step, label: galaxy.label },
    particles: galaxy.particles.filter(_ => rng.chance(0.95)),
  })

  for from in 0..groups.size {
    for _ in 0..rng.below(3) {
      stray = groups[from].particles.swap_remove(rng.below(groups[from].particles.size))
      groups[rng.below(groups.size)].particles.push(stray)
    }
  }

  frames.push(Frame { step, groups })
}

// Sorts the galaxies into encounters of up to three, and observes those. One that's alone may be
// missed.
fn stage_round(
  edit galaxies: List<Galaxy>,
  edit frames: List<Frame>,
  edit rng: random.Rng,
) -> List<Encounter> {
  start = frames.size - 1
  end = start + rng.between(2, 4)
  rng.shuffle(edit galaxies)
  var encounters = List<Encounter>(), during = List<Galaxy>(), after = List<Galaxy>()
  while not galaxies.is_empty() {
    party = galaxies.split_off(max(0, galaxies.size - rng.between(1, 3)))
    does_merge = party.size > 1 and rng.chance(0.4)
    encounters.push(Encounter { start, end, labels: party.map(galaxy => galaxy.label), does_merge })
    if party.size > 1 or rng.chance(0.5) { during.push(blend(party)) }
    if does_merge { after.push(blend(party)) } else { after.extend(party) }
  }

  for _ in start + 1..end { observe(edit frames, during, edit rng) }
  observe(edit frames, after, edit rng)
  galaxies = after
  encounters
}

test "every merger is found when it happened, and every other galaxy keeps its line" (seed: u64) {
  var rng = random.new(seed)
  var galaxies = make_galaxies(edit rng), frames = List<Frame>(), encounters = List<Encounter>()
  max_gap = rng.between(4, 8)
  observe(edit frames, galaxies, edit rng)
  for _ in 0..4 {
    encounters.append(stage_round(edit galaxies, edit frames, edit rng))
  }

  for _ in 0..max_gap { observe(edit frames, galaxies, edit rng) }

  universe = Universe { max_gap, frames }
  history = universe.history()
  var merger_count = 0
  for encounter in encounters {
    remnant = ClumpId { step: encounter.start + 1, label: encounter.labels[0] }
    if encounter.does_merge { merger_count += encounter.labels.size - 1 }
    for label in encounter.labels {
      before = ClumpId { step: encounter.start, label }
      if encounter.does_merge {
        expect history.descendant(before) == remnant
      } else {
        expect history.main_line(ClumpId { step: encounter.end, label }).has(before)
      }
    }
  }

  expect universe.groups().count(group => history.fate(group.id) is :merged) == merger_count
}

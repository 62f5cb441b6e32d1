// Stages encounters whose outcomes are known, observes them with noise, and expects the library to
// recover what really happened.

import random
import ./staging { Galaxy, blend, make_galaxies, observe }
import ./universes { Frame, Universe }
import /reports { ClumpId }

// The galaxies are apart at `start`, and then look like one clump until `end`.
data Encounter { start: Int, end: Int, labels: List<Int>, does_merge: Bool }

// Sorts the galaxies into encounters of up to three, and observes those. One that's alone may be
// missed.
fn stage_round(
  edit galaxies: List<Galaxy>,
  edit frames: List<Frame>,
  edit rng: random.Rng,
) -> List<Encounter> {
  start = frames.size - 1
  end = start + rng.between(2, 4)
  rng.shuffle(edit galaxies)
  var encounters = List<Encounter>(), during = List<Galaxy>(), after = List<Galaxy>()
  while not galaxies.is_empty() {
    party = galaxies.split_off(max(0, galaxies.size - rng.between(1, 3)))
    does_merge = party.size > 1 and rng.chance(0.4)
    encounters.push(Encounter { start, end, labels: party.map(galaxy => galaxy.label), does_merge })
    if party.size > 1 or rng.chance(0.5) { during.push(blend(party)) }
    if does_merge { after.push(blend(party)) } else { after.extend(party) }
  }

  for _ in start + 1..end { observe(edit frames, during, edit rng) }
  observe(edit frames, after, edit rng)
  galaxies = after
  encounters
}

test "every merger is found when it happened, and every other galaxy keeps its line" (seed: u64) {
  var rng = random.new(seed)
  var galaxies = make_galaxies(edit rng), frames = List<Frame>(), encounters = List<Encounter>()
  max_gap = rng.between(4, 8)
  observe(edit frames, galaxies, edit rng)
  for _ in 0..4 {
    encounters.append(stage_round(edit galaxies, edit frames, edit rng))
  }

  for _ in 0..max_gap { observe(edit frames, galaxies, edit rng) }

  universe = Universe { max_gap, frames }
  history = universe.history()
  var merger_count = 0
  for encounter in encounters {
    remnant = ClumpId { step: encounter.start + 1, label: encounter.labels[0] }
    if encounter.does_merge { merger_count += encounter.labels.size - 1 }
    for label in encounter.labels {
      before = ClumpId { step: encounter.start, label }
      if encounter.does_merge {
        expect history.descendant(before) == remnant
      } else {
        expect history.main_line(ClumpId { step: encounter.end, label }).has(before)
      }
    }
  }

  expect universe.groups().count(group => history.fate(group.id) is :merged) == merger_count
}

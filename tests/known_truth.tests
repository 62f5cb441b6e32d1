// Stages encounters whose outcomes are known, observes them with noise, and expects the library to
// recover what really happened.

import random
import ./scenes { everything }
import ./staging { Finder, Galaxy, blend, make_galaxies }
import ./universes { Frame, Universe }
import /labels { ClumpId }

// The galaxies are apart at `start`, and then look like one clump until `end`.
data Encounter { start: Int, end: Int, party: List<Galaxy>, does_merge: Bool }

// Sorts the galaxies into encounters of up to three, and observes those. One that's alone may be
// missed.
fn stage_round(
  finder: Finder,
  edit galaxies: List<Galaxy>,
  edit frames: List<Frame>,
  edit rng: random.Rng,
) -> List<Encounter> {
  start = frames.size - 1
  end = start + rng.between(2, 4)
  rng.shuffle(edit galaxies)
  var encounters = List<Encounter>(), during = List<Galaxy>(), after = List<Galaxy>()
  while not galaxies.is_empty() {
    party = galaxies.split_off(max(0, galaxies.size - rng.between(1, 3)))
    does_merge = party.size > 1 and rng.chance(0.4)
    encounters.push(Encounter { start, end, party, does_merge })
    if party.size > 1 or rng.chance(0.5) { during.push(blend(party)) }
    if does_merge { after.push(blend(party)) } else { after.extend(party) }
  }

  for _ in start + 1..end { finder.observe(edit frames, during, edit rng) }
  finder.observe(edit frames, after, edit rng)
  galaxies = after
  encounters
}

fn stage(finder: Finder, seed: u64) -> (Universe, List<Encounter>) {
  var rng = random.new(seed)
  var galaxies = make_galaxies(edit rng), frames = List<Frame>(), encounters = List<Encounter>()
  max_gap = rng.between(4, 8)
  finder.observe(edit frames, galaxies, edit rng)
  for _ in 0..4 {
    encounters.append(stage_round(finder, edit galaxies, edit frames, edit rng))
  }

  for _ in 0..max_gap { finder.observe(edit frames, galaxies, edit rng) }
  (Universe { max_gap, frames }, encounters)
}

test "every merger is found when it happened, and every other galaxy keeps its line" (seed: u64) {
  (universe, encounters) = stage(:noisy, seed)
  history = universe.history()
  var merger_count = 0
  for encounter in encounters {
    remnant = ClumpId { step: encounter.start + 1, label: encounter.party[0].label }
    if encounter.does_merge { merger_count += encounter.party.size - 1 }
    for label in encounter.party.map(galaxy => galaxy.label) {
      before = ClumpId { step: encounter.start, label }
      if encounter.does_merge {
        expect history.descendant(before) == remnant
      } else {
        expect history.main_line(ClumpId { step: encounter.end, label }).has(before)
      }
    }
  }

  expect universe.groups().count(group => history.fate(group.id) is :merged) == merger_count
}

test "without noise, a merger has the true masses, and a flyby changes no mass" (seed: u64) {
  (universe, encounters) = stage(:exact, seed)
  history = universe.history()
  for encounter in encounters {
    if encounter.does_merge {
      remnant = ClumpId { step: encounter.start + 1, label: encounter.party[0].label }
      found = history.mergers(remnant).filter(merger => merger.remnant == remnant)
      var masses = encounter.party.map(galaxy => galaxy.particles.size).sorted()
      expect history.growth(remnant).last()?.mass == masses.sum()
      heaviest = masses.pop() else panic("a party isn't empty")
      expect found.map(merger => merger.secondary_mass).sorted() == masses
      for merger in found {
        expect merger.primary_mass == heaviest
        expect merger.mass_ratio == F64(merger.secondary_mass) / F64(heaviest)
      }
    } else {
      for galaxy in encounter.party {
        growth = history.growth(ClumpId { step: encounter.end, label: galaxy.label })
        during = growth.filter(entry => entry.clump.step >= encounter.start)
        expect during.size >= 2 and during.all(entry => entry.mass == galaxy.particles.size)
      }
    }
  }
}

test "the table has the true numbers of galaxies and mergers, whatever was hidden" (seed: u64) {
  (universe, encounters) = stage(:noisy, seed)
  rows = universe.history().rate_table(everything)
  var galaxies = universe.frames[0].groups.size
  for step in 0..universe.frames.size {
    mergers =
      encounters.filter(it => it.does_merge and it.start + 1 == step).sum(it => it.party.size - 1)
    galaxies -= mergers
    expect (rows[step].galaxies, rows[step].mergers) == (galaxies, mergers)
  }
}

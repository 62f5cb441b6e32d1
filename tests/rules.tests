// The rules that must always hold, tried on random universes without regard to how links are
// chosen.

import random
import ./scenes { everything }
import ./universes { Universe }
import /labels { ClumpId }
import /mergertree { History }
import /reports { Flyby, Growth, Merger }

// Expects every answer about a clump, or about the whole, to be the same in both histories, apart
// from the names.
pub fn expect_same(first: History, second: History, id: ClumpId, rename: fn(ClumpId) -> ClumpId) {
  other = rename(id)
  expect second.fate(other) == first.fate(id)
  expect second.descendant(other) == first.descendant(id).map(rename)
  expect second.main_line(other) == first.main_line(id).map(rename)
  expect second.growth(other)
    == first.growth(id).map(entry => Growth { ..entry, clump: rename(entry.clump) })
  expect second.mergers(other) == renamed_mergers(first.mergers(id), rename)
  expect second.pending_mergers(other) == renamed_mergers(first.pending_mergers(id), rename)
  expect second.flybys(other) == first.flybys(id).map(flyby => Flyby {
    host: rename(flyby.host),
    visitor: rename(flyby.visitor),
    reemerged: rename(flyby.reemerged),
  })

  expect second.merger_catalog(everything)
    == renamed_mergers(first.merger_catalog(everything), rename)
  expect second.rate_table(everything) == first.rate_table(everything)
}

fn renamed_mergers(mergers: [Merger], rename: fn(ClumpId) -> ClumpId) -> List<Merger> {
  mergers.map(merger => Merger {
    ..merger,
    remnant: rename(merger.remnant),
    primary: rename(merger.primary),
    secondary: rename(merger.secondary),
    primary_peak: rename(merger.primary_peak),
    secondary_peak: rename(merger.secondary_peak),
  })
}

test "renumbering and reordering the clumps changes no answer" (seed: u64) {
  var rng = random.new(seed)
  universe = Universe.random(edit rng)
  var renumbered = copy universe, new_ids = Map<ClumpId, ClumpId>()
  for edit frame in renumbered.frames {
    rng.shuffle(edit frame.groups)
    for at, edit group in frame.groups {
      new_ids[group.id] = ClumpId { step: frame.step, label: at - 2 }
      group.id.label = at - 2
      rng.shuffle(edit group.particles)
    }

    rng.shuffle(edit frame.groups)
  }

  (first, second) = (universe.history(), renumbered.history())
  for id, _ in new_ids {
    expect_same(first, second, id, old_id => new_ids.get(old_id) else panic("no such clump"))
  }
}

test "the order in which snapshots are added changes no answer" (seed: u64) {
  var rng = random.new(seed)
  universe = Universe.random(edit rng)
  var shuffled = copy universe
  rng.shuffle(edit shuffled.frames)
  (first, second) = (universe.history(), shuffled.history())
  for group in universe.groups() { expect_same(first, second, group.id, id => id) }
}

test "a clump is in the past of its descendant alone, which is later and shares a particle" (
  seed: u64,
) {
  var rng = random.new(seed)
  universe = Universe.random(edit rng)
  (history, groups) = (universe.history(), universe.groups())
  for later in groups {
    line = history.main_line(later.id)
    mergers = history.mergers(later.id) + history.pending_mergers(later.id)
    expect mergers.all(merger => 0.0 < merger.mass_ratio <= 1.0)

    for earlier in groups {
      mentions = Int(line.ends_with([earlier.id, later.id]))
        + mergers.count(merger => merger.secondary == earlier.id and merger.remnant == later.id)
        + Int(history.fate(earlier.id) == :rejoined and history.descendant(earlier.id) == later.id)
      expect mentions == Int(history.descendant(earlier.id) == later.id)
      if mentions > 0 {
        expect earlier.id.step < later.id.step
        expect earlier.particles.any(particle => later.particles.has(particle))
      }
    }
  }
}

test "appending a snapshot never takes back a merger or a dissolution" (seed: u64) {
  var rng = random.new(seed)
  universe = Universe.random(edit rng)
  complete = universe.history()
  var history = History(u64(universe.max_gap)), ids = List<ClumpId>()
  for frame in universe.frames {
    frame.add_to(edit history)
    ids.extend(frame.groups.map(group => group.id))
    for id in ids.filter(seen => history.fate(seen) is :merged | :dissolved) {
      expect history.fate(id) == complete.fate(id)
      expect history.descendant(id) == complete.descendant(id)
    }
  }
}

test "ending a run settles all but its final galaxies, and changes nothing else" (seed: u64) {
  var rng = random.new(seed)
  universe = Universe.random(edit rng)
  (running, ended) = (universe.history(), universe.ended_history())
  for id in universe.groups().map(group => group.id) {
    (was, now) = (running.fate(id), ended.fate(id))
    expect now != :merging and ended.pending_mergers(id).is_empty()
    expect (now == :undecided) == (universe.frames.last()?.step == id.step)
    expect now == was or (was, now) is (:merging, :merged) | (:undecided, :dissolved)

    expect ended.descendant(id) == running.descendant(id)
    expect ended.main_line(id) == running.main_line(id)
    expect ended.growth(id) == running.growth(id)
    expect ended.flybys(id) == running.flybys(id)

    (before, after) = (running.mergers(id) + running.pending_mergers(id), ended.mergers(id))
    expect after.size == before.size and before.all(merger => after.has(merger))
  }
}

// The rules that must always hold of the catalog and the table, tried on random universes.

import random
import ./scenes { everything }
import ./universes { Universe, random_selection }
import /mergertree { History }
import /rates { RateRow }
import /selection { Selection }

test "the catalog has each merged clump once as a secondary, and no other" (seed: u64) {
  var rng = random.new(seed)
  universe = Universe.random(edit rng)
  history = if each(false, true) { universe.ended_history() } else { universe.history() }
  catalog = history.merger_catalog(everything)
  for group in universe.groups() {
    expect catalog.count(it => it.secondary == group.id) == Int(history.fate(group.id) == :merged)
  }
}

test "the catalog, the table and each galaxy's own mergers agree" (seed: u64) {
  var rng = random.new(seed)
  universe = Universe.random(edit rng)
  history = if each(false, true) { universe.ended_history() } else { universe.history() }
  catalog = history.merger_catalog(everything)
  for group in universe.groups() {
    line = history.main_line(group.id)
    expect history.mergers(group.id) == catalog.filter(merger => line.has(merger.remnant))
  }

  pending = universe.frames.map(frame => {
    frame.groups.sum(group => history.pending_mergers(group.id).count(it => it.remnant == group.id))
  })

  expect history.rate_table(everything).map(row => row.pending_mergers) == pending

  for selection in [everything, random_selection(edit rng)] {
    steps = history.rate_table(selection).flat_map(row => List.filled(row.mergers, row.step))
    expect history.merger_catalog(selection).map(merger => merger.remnant.step) == steps
  }
}

test "ending a run adds each row's pending mergers to its mergers, and makes it final" (seed: u64) {
  var rng = random.new(seed)
  (universe, selection) = (Universe.random(edit rng), random_selection(edit rng))
  expected = universe.history().rate_table(selection).map(row => {
    RateRow {
      ..row,
      mergers: row.mergers + row.pending_mergers,
      pending_mergers: 0,
      is_final: true,
    }
  })

  expect universe.ended_history().rate_table(selection) == expected
}

test "appending a snapshot never changes or removes a catalog entry or a final row" (seed: u64) {
  var rng = random.new(seed)
  universe = Universe.random(edit rng)
  selections = [everything, random_selection(edit rng)]
  var history = History(u64(universe.max_gap))
  for frame in universe.frames {
    before = copy history
    frame.add_to(edit history)
    for selection in selections {
      catalog = history.merger_catalog(selection)
      expect before.merger_catalog(selection).all(merger => catalog.has(merger))

      final = before.rate_table(selection).filter(row => row.is_final)
      expect history.rate_table(selection).starts_with(final)
    }
  }
}

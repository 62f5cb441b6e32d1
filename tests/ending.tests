// Once a run has ended, nothing waits for the gap.

import ./scenes { add, catalog, everything, fate, id, play }
import /mergertree { History }
import /rates { RateRow }
import /selection { Selection }

fn final_row(step: Int, galaxies: Int, mergers: Int = 0) -> RateRow {
  RateRow { step, mergers, pending_mergers: 0, galaxies, is_final: true }
}

test "a clump that's merging at the end has merged, however large the gap" {
  var history = play(each(20, u64.max_value()), "A:0-99 B:100-149 | A:0-149")
  expect fate(history, "B0") == "merging A10"
  pending = history.pending_mergers(id("A10"))

  // Ending again changes nothing.
  for _ in 0..2 {
    history.end_run()
    expect fate(history, "B0") == "merged A10" and fate(history, "A10") == "undecided"
    expect history.pending_mergers(id("A10")).is_empty()
    expect history.mergers(id("A10")) == pending and history.merger_catalog(everything) == pending
    expect catalog(history) == "B0 into A10 at 100:50" and pending[0].peak_ratio == 0.5
    expect history.rate_table(everything)
      == [final_row(0, galaxies: 2), final_row(10, galaxies: 1, mergers: 1)]
    expect catalog(history, Selection { ..everything, min_mass: 150 }) == catalog(history)
    expect catalog(history, Selection { ..everything, min_mass: 151 }) == ""
  }
}

test "a missing galaxy or a stray has dissolved at the end, but a final galaxy stays undecided" {
  last = each("A:0-99", "A:0-103")
  var history = play(each(20, u64.max_value()), "A:0-99 B:100-149 | {last}")
  expect fate(history, "B0") == "undecided"

  history.end_run()
  expect fate(history, "B0") == "dissolved" and catalog(history) == ""
  expect fate(history, "A0") == "continued A10" and fate(history, "A10") == "undecided"
}

test "the end makes no merger of a piece or a visitor" {
  scene = "A:0-99 V:200-229 | A:0-59,200-229 B:60-99 | A:0-99 V:200-229"
  ended = play(20, scene, :ended)
  for history in [play(20, scene), ended] {
    expect fate(history, "B10") == "rejoined A20" and fate(history, "V0") == "continued V20"
    expect catalog(history) == ""
  }

  expect ended.rate_table(everything) == [0, 10, 20].map(step => final_row(step, galaxies: 2))
}

test "a merger that the end settles is listed, selected and counted like any other" {
  between = "A:0-249 C:250-269"
  var history = play(30, "A:0-199 B:200-249 C:250-269 | {between} | {between} | A:0-269")
  expect catalog(history) == "B0 into A10 at 200:50"

  history.end_run()
  expect catalog(history) == "B0 into A10 at 200:50, C20 into A30 at 250:20"
  expect history.mergers(id("A30")) == history.merger_catalog(everything)

  rows = history.rate_table(everything)
  expect rows.map(row => row.galaxies) == [3, 2, 2, 1]
  expect rows.map(row => row.mergers) == [0, 1, 0, 1]

  major = history.rate_table(Selection { ..everything, min_ratio: 0.25 })
  expect major.map(row => row.mergers) == [0, 1, 0, 0]
}

test "a snapshot that's inserted after the end is linked as usual, and the run stays ended" {
  var history = play(30, "A:0-99 B:100-149")
  add(edit history, 20, "A:0-149")
  history.end_run()
  expect catalog(history) == "B0 into A20 at 100:50"

  add(edit history, 10, "A:0-119 B:120-149")
  expect fate(history, "B0") == "continued B10" and catalog(history) == "B10 into A20 at 120:30"
  expect history.merger_catalog(everything)[0].peak_ratio == 0.5
  expect history.rate_table(everything).map(row => row.is_final) == [true; 3]
  expect add(edit history, 10, "A:0-149") fails :repeated_step(10)
  expect add(edit history, 20, "A:0-149") fails :repeated_step(20)
}

test "a history with no snapshots refuses to end, and goes on as before" {
  var history = History(20)
  expect history.end_run() fails :no_snapshots

  add(edit history, 0, "A:0-99 B:100-149")
  add(edit history, 10, "A:0-149")
  expect fate(history, "B0") == "merging A10"
  expect history.rate_table(everything).map(row => row.is_final) == [false, false]
}

test "a history whose only snapshot has no clumps can be ended" {
  expect play(20, "", :ended).rate_table(everything) == [final_row(0, galaxies: 0)]
}

test "if the last snapshot has no clumps, no galaxy is final" {
  expect fate(play(20, "A:0-99 |", :ended), "A0") == "dissolved"
}

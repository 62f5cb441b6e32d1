import ./reports { Merger }
import ./tests/scenes { id, mergers, name, play }

fn describe(found: [Merger]) -> List<Text> {
  found.map(merger => {
    primary = "{name(merger.primary_peak)} ({merger.primary_peak_mass})"
    secondary = "{name(merger.secondary_peak)} ({merger.secondary_peak_mass})"
    "{primary}, {secondary}, {merger.peak_ratio}"
  })
}

test "a stripped satellite is compared as it was before, even while its merger is pending" {
  scene = "A:0-999 B:1000-1499 | A:0-1199 B:1200-1499 | A:0-1339 B:1340-1499 | A:0-1499"
  history = play(20, scene, :repeated(3))
  expect mergers(history, "A30") == "B20 into A30 at 1340:160"
  expect describe(history.mergers(id("A30"))) == ["A0 (1000), B0 (500), 0.5"]
  expect play(20, scene).pending_mergers(id("A30")) == history.mergers(id("A30"))
}

test "the secondary's latest peak wins a tie, and a brief split doesn't lower the primary's" {
  history = play(20, "A:0-99 S:100-119 | A:0-59 B:60-99 S:100-119 | A:0-119", :repeated(3))
  expect mergers(history, "A20") == "S10 into A20 at 60:20"
  expect describe(history.mergers(id("A20"))) == ["A0 (100), S10 (20), 0.2"]
}

test "a primary that begins after the secondary's peak is taken at its first clump" {
  history = play(20, "B:0-99 | B:0-59 A:200-279 | A:0-59,200-279", :repeated(3))
  expect mergers(history, "A20") == "B10 into A20 at 80:60"
  expect describe(history.mergers(id("A20"))) == ["A10 (80), B0 (100), 0.8"]

  grown = play(0, "B:0-99 | B:0-59 A:200-279 | B:0-59 A:200-299 | A:0-59,200-299")
  expect describe(grown.mergers(id("A30"))) == ["A10 (80), B0 (100), 0.8"]
}

test "a visitor doesn't raise a peak" {
  scene = """
    A:0-399 B:400-499 V:500-549 |
    A:0-399 B:400-549 |
    A:0-399 B:400-479 V:500-549 |
    A:0-479 V:500-549
    """

  history = play(20, scene, :repeated(3))
  expect mergers(history, "A30") == "B20 into A30 at 400:80"
  expect describe(history.mergers(id("A30"))) == ["A10 (400), B10 (100), 0.25"]
}

test "each merger of a line has the primary's peak of its own time" {
  history = play(0, """
    A:0-99 B:100-149 C:200-219 D:300-339 |
    A:0-149 C:200-214 D:300-339 |
    A:0-149,200-209 D:300-339 |
    A:0-149,200-209,300-339
    """)

  expect describe(history.mergers(id("A30")))
    == ["A0 (100), B0 (50), 0.5", "A0 (100), C0 (20), 0.2", "A20 (160), D20 (40), 0.25"]
}

// README.md gives this and the next as limits.
test "one wrongly large clump raises a peak" {
  apart = "A:0-99 B:100-109"
  history = play(20, "{apart} | A:0-99 B:100-118 | {apart} | A:0-109", :repeated(3))
  expect describe(history.mergers(id("A30"))) == ["A10 (100), B10 (19), 0.19"]
}

test "a split just after a galaxy was hidden or missing still counts as a merger" {
  whole = "A:0-99 H:200-999"

  // If both came out of a flyby exactly, there would be no merger.
  (unseen, host) = each(("H:0-99,200-999", "H:201-999"), ("H:200-999", "H:200-999"))
  history = play(30, "{whole} | {unseen} | A:0-59 B:60-99 {host} | A:0-99 {host}", :repeated(3))
  expect describe(history.mergers(id("A30"))) == ["A0 (100), B20 (40), 0.4"]
}

import ./tests/scenes { add, id, name, play }

fn describe(found: [Merger]) -> List<Text> {
  found.map(event => {
    clumps = "{name(event.primary)} + {name(event.secondary)} = {name(event.remnant)}"
    "{clumps}, {event.primary_mass}:{event.secondary_mass}, {event.mass_ratio}"
  })
}

test "growth has gains and losses, and a visitor isn't either" {
  history = play(20, "A:0-99 B:200-229 | X:0-109,200-229 | A:0-104 B:200-229")
  expect history.growth(id("A20")) == [
    Growth { clump: id("A0"), mass: 100, visiting: 0, change: 0 },
    Growth { clump: id("X10"), mass: 110, visiting: 30, change: 10 },
    Growth { clump: id("A20"), mass: 105, visiting: 0, change: -5 },
  ]
}

test "each galaxy that joins the main line is one merger, and a side branch keeps its own" {
  history = play(0, """
    A:0-99 B:100-129 C:130-149 D:150-174 |
    A:0-99 B:100-149 D:150-174 |
    A:0-174 E:200-374 |
    A:0-374
    """)

  expect describe(history.mergers(id("A30"))) == [
    "A10 + B10 = A20, 100:50, 0.5",
    "A10 + D10 = A20, 100:25, 0.25",
    "A20 + E20 = A30, 175:175, 1",
  ]

  expect history.mergers(id("A10")).is_empty() and history.mergers(id("B10")).size == 1
}

test "a ratio is at most 1, even if the heavier galaxy gave less to the remnant" {
  history = play(0, "A:0-9 B:10-49 | X:0-14")
  expect describe(history.mergers(id("X10"))) == ["A0 + B0 = X10, 10:40, 0.25"]
}

test "a visitor doesn't count toward a mass ratio" {
  history = play(20, """
    A:0-99 B:100-179 C:200-249 |
    X:0-179 C:200-249 |
    A:0-99,200-249 B:100-179 |
    A:0-99,200-249 B:100-179
    """)

  expect describe(history.mergers(id("A30"))) == ["X10 + C10 = A20, 100:50, 0.5"]
}

// Random universes found this. F is a piece of A, which takes all of it back.
test "a loose piece of a missing galaxy still has a mass" {
  history = play(30, """
    A:0-99 S:200-201 H:300-999 |
    F:90-99 S:200-201 H:0-89,300-999 |
    F:90-99,200-201 H:0-89,300-999 |
    A:0-99 H:300-999
    """)

  expect describe(history.pending_mergers(id("F20"))) == ["F10 + S10 = F20, 10:2, 0.2"]
}

test "a merger is pending until the gap has run out" {
  var history = play(20, "A:0-99 B:100-124 | X:0-124")
  pending = history.pending_mergers(id("X10"))
  expect describe(pending) == ["A0 + B0 = X10, 100:25, 0.25"]
  expect history.mergers(id("X10")).is_empty()

  add(edit history, 20, "X:0-124")
  expect history.mergers(id("X20")) == pending and history.pending_mergers(id("X20")).is_empty()
}

test "a passage is one flyby, in the past of both galaxies" {
  history = play(30, "A:0-99 B:100-129 | X:0-129 | X:0-129 | A:0-99 B:100-129")
  passage = Flyby { host: id("X10"), visitor: id("B0"), reemerged: id("B30") }
  expect history.flybys(id(each("A30", "B30", "X10"))) == [passage]
  expect history.flybys(id(each("A0", "B0"))).is_empty()
  expect history.mergers(id("A30")).is_empty() and history.pending_mergers(id("A30")).is_empty()
}

test "a galaxy can cross two others before it's seen again" {
  history = play(30, """
    A:0-99 B:100-129 C:130-199 |
    A:0-129 C:130-199 |
    A:0-99 C:100-199 |
    A:0-99 B:100-129 C:130-199
    """)

  expect history.flybys(id("B30")).map(passage => name(passage.host)) == ["A10", "C20"]
}

test "a disappearance isn't a flyby, and nor is a satellite that never comes out by itself" {
  missed = play(20, "A:0-99 B:100-129 | A:0-102 | A:0-99 B:100-129")
  expect missed.flybys(id(each("A20", "B20"))).is_empty()

  crossed = play(20, "A:0-99 B:100-129 S:130-134 | X:0-134 | A:0-99 B:100-134")
  expect crossed.flybys(id("A20")).map(passage => name(passage.visitor)) == ["B0"]
}

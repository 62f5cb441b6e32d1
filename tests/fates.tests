import ./scenes { add, fate, play }

test "a clump isn't called merged until the gap has run out" {
  var history = play(30, "A:0-99 B:100-129 | X:0-129 | X:0-129")
  expect fate(history, "A0") == "continued X10" and fate(history, "B0") == "merging X10"

  does_return = each(false, true)
  add(edit history, 30, if does_return { "A:0-99 B:100-129" } else { "X:0-129" })
  expect fate(history, "B0") == if does_return { "continued B30" } else { "merged X10" }
}

test "a clump that comes back too late, or as a scrap, has merged" {
  late = play(19, "A:0-99 B:100-129 | X:0-129 | A:0-99 B:100-129")
  scrap = play(20, "A:0-99 B:100-129 | X:0-129 | A:0-122 B:123-129")
  expect fate(late, "B0") == "merged X10" and fate(scrap, "B0") == "merged X10"
}

test "a clump whose particles scatter has dissolved, once the gap has run out" {
  expect fate(play(0, "A:0-9"), "A0") == "undecided"
  expect fate(play(20, "A:0-9 |"), "A0") == "undecided"
  expect fate(play(20, "A:0-9 | | B:10-19"), "A0") == "dissolved"
}

test "a weak link is a continuation if there's no other galaxy to merge with" {
  history = play(0, "A:0-9 B:10-19 | X:9-11,50-59")
  expect fate(history, "B0") == "continued X10" and fate(history, "A0") == "merged X10"
}

// The plain model found this.
test "a weak link beats a whole satellite that brings fewer particles" {
  history = play(0, "A:0-99 S:100-104 | X:80-104,200-219")
  expect fate(history, "A0") == "continued X10" and fate(history, "S0") == "merged X10"
}

test "a missing clump merges where most of it turns up, and not where a stray did" {
  var history = play(20, """
    A:0-99 B:100-129 C:200-299 |
    A:0-99 C:129,200-299 |
    A:0-128 C:129,200-299
    """)

  // The gap after B0 has run out, but not yet the one after A10.
  expect fate(history, "B0") == "merging A20"
  add(edit history, 30, "A:0-128 C:129,200-299")
  expect fate(history, "B0") == "merged A20"
}

test "a satellite merges with the galaxy that keeps it, and not one that they both crossed" {
  history = play(20, "A:0-99 B:100-129 S:130-134 | X:0-134 | A:0-99 B:100-134")
  expect fate(history, "S0") == "merged B20"
}

test "a merger stands if its remnant soon falls into a third galaxy, or passes through it" {
  last = each("C:0-999", "X:0-129 C:130-999")
  history = play(each(20, 30), "A:0-99 B:100-129 C:130-999 | X:0-129 C:130-999 | C:0-999 | {last}")
  expect fate(history, "B0") == "merged X10"
}

test "a host doesn't merge with the galaxy that passed through it" {
  history = play(20, "A:0-99 B:100-129 | X:0-129 | B:100-129 | B:100-129")
  expect fate(history, "B0") == "continued B20" and fate(history, "X10") == "dissolved"
}

test "an inserted snapshot can show that a merger was a flyby, and a later merger" {
  var history = play(20, "A:0-99 B:100-129 | X:0-129 | X:0-129 | X:0-129 | X:0-129")
  expect fate(history, "B0") == "merged X10"
  add(edit history, 15, "A:0-99 B:100-129")
  expect fate(history, "B0") == "continued B15" and fate(history, "B15") == "merged X20"
}

test "more snapshots of a flyby don't make it a merger" {
  var history = play(20, "A:0-99 B:100-129 | X:0-129 | A:0-99 B:100-129")
  for step in 1..10 { add(edit history, step, "X:0-129") }
  expect fate(history, "B0") == "continued B20"
}

test "a visitor's particles don't help its host to carry on a line by a weak link" {
  history = play(30, """
    A:0-19 V:20-29 B:40-49 |
    A:0-29 B:40-49 |
    X:0-1,20-22,40-42,100-199 |
    V:20-29 X:0-1,40-42,100-199
    """)

  expect fate(history, "B10") == "continued X20" and fate(history, "A10") == "merging X20"
}

// When V comes back, what's left of R goes to X, and brings it more than P does.
test "a merger is pending while another clump could still turn out to be the main progenitor" {
  var history = play(30, """
    P:0-9 Q:10-19 |
    V:20-39 |
    R:20-24,100-119 |
    X:0-2,10-11,100-103 Y:20-24,200-219
    """)

  expect fate(history, "P0") == "continued X30" and fate(history, "Q0") == "merging X30"
  add(edit history, 40, "V:20-39")
  expect fate(history, "R20") == "continued X30" and fate(history, "Q0") == "merging X30"
  add(edit history, 50, "V:20-39")
  expect fate(history, "Q0") == "merged X30"
}

// Staged scraps found this.
test "two clumps with only a weak link are two galaxies, if both turn up in a third" {
  last = "H:0-14,100-199"
  history = play(20, "S:0-9 H:100-199 | T:5-14 H:100-199 | {last} | {last}")
  expect fate(history, "S0") == "merged H20" and fate(history, "T10") == "merged H20"
}

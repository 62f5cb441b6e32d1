import ./scenes { fate, line, play }

test "a galaxy that passes through another keeps its own line" {
  history = play(30, "A:0-99 B:100-129 | X:0-129 | X:0-129 | A:0-101 B:102-129")
  expect line(history, "A30") == "A0 X10 X20 A30" and line(history, "B30") == "B0 B30"
}

test "galaxies don't swap lines when the smaller comes out as the larger" {
  history = play(20, "A:0-99 B:100-189 | X:0-189 | A:0-79 B:98-189")
  expect line(history, "A20") == "A0 X10 A20" and line(history, "B20") == "B0 B20"
}

test "a galaxy reemerges even if its host is missing just then" {
  history = play(20, "A:0-99 B:100-129 | X:0-129 | B:99-129 | A:0-98 B:99-129")
  expect line(history, "A30") == "A0 X10 A30" and line(history, "B30") == "B0 B20 B30"
}

test "the remnant of a merger of equals isn't either of them reemerging" {
  history = play(30, "A:0-99 B:100-199 | X:0-199 | X:9-199 | X:20-199")
  expect line(history, "X30") == "A0 X10 X20 X30"
}

test "a remnant stays whole as it passes through a third galaxy" {
  history = play(30, "A:0-99 B:100-199 C:200-999 | X:0-199 C:200-999 | C:0-999 | X:9-199 C:200-999")

  expect line(history, "X30") == "A0 X10 X30"
}

test "a host that leaves a pile-up first keeps its line, though the rest outweigh it" {
  history = play(30, """
    A:0-99 B:100-189 C:200-279 |
    X:0-189,200-279 |
    A:0-99 Y:100-189,200-279 |
    A:0-99 B:100-189 C:200-279
    """)

  expect line(history, "A30") == "A0 X10 A20 A30"
  expect line(history, "B30") == "B0 Y20 B30"
  expect line(history, "C30") == "C0 C30"
}

test "satellites that a galaxy has just swallowed count toward its reemergence" {
  history = play(30, "A:0-99 B:100-129 S:130-149 T:150-169 | A:0-99 B:100-169 | X:0-169 | B:99-139")

  expect line(history, "B30") == "B0 B10 B30"
}

// Random universes found this. Particle 17 seems to be visiting B, since A has it before and after.
test "a clump that comes back whole has reemerged, even if part of it seemed to be visiting" {
  history = play(20, "A:0-7,17 | B:8,17 | A:0-8,17 | B:8,17")
  expect line(history, "B30") == "B10 B30"
}

test "a galaxy reemerges from a host that it had come to outweigh" {
  last = each("A:5-98 B:99-199", "B:99-199")
  history = play(30, "A:0-99 B:100-199 | X:0-199 | X:5-199 | {last}")
  expect line(history, "B30") == "B0 B30"
}

// Random universes found this. A takes back all of F, which is then seen again as it was.
test "a clump that comes back whole has reemerged, even if all of it seemed to be visiting" {
  history = play(30, "A:0-99 H:200-499 | F:90-99 H:0-89,200-499 | A:0-99 H:200-499 | F:90-99")
  expect line(history, "F30") == "F10 F30"
}

// Random universes found this. A is found again in Y, and that takes back all of F.
test "a loose piece of a galaxy isn't its guest" {
  history = play(30, """
    A:0-99 H:200-499 |
    F:0-39 H:40-99,200-499 |
    Y:0-44,600-609 H:90-99,200-499 |
    A:0-39 H:40-44,200-499,600-609
    """)

  expect line(history, "A30") == "A0 Y20 A30"
}

test "of two clumps that could have reemerged as the same one, the older has" {
  history = play(30, "A:0-9 H:100-199 | B:0-3 H:4-9,100-199 | | A:0-5 H:100-199")
  expect fate(history, "A0") == "continued A30" and fate(history, "B10") == "undecided"
}

test "a galaxy that grows on particles that no other had, and then sheds them, keeps its line" {
  history = play(20, "A:0-9 | X:0-9,20-39 | A:0-9 B:20-39")
  expect line(history, "A20") == "A0 A20" and line(history, "B20") == "X10 B20"
}

test "a galaxy that comes out of a clump with no other past doesn't merge along with that" {
  last = "A:0-9 H:20-39,100-199"
  history = play(20, "A:0-9 H:100-199 | X:0-9,20-39 H:100-199 | {last} | {last}")
  expect line(history, "A30") == "A0 A20 A30" and line(history, "X10") == "X10"
}

test "a galaxy that leaves a pile-up in time keeps its line, though the others ran out of time" {
  history = play(20, """
    A:0-99 B:100-189 C:200-289 H:300-999 |
    A:0-99 H:300-999 |
    X:0-189,200-289 H:300-999 |
    A:0-99 H:100-189,200-289,300-999
    """)

  expect line(history, "A30") == "A0 A10 A30" and line(history, "X20") == "B0 X20"
}

test "a remnant that has been seen whole again doesn't reemerge once more as its core" {
  history = play(50, "A:0-9 B:10-19 | R:0-19 | X:0-49 | R:0-19 | A:0-9")
  expect line(history, "R30") == "A0 R10 X20 R30"
}

// F only takes back the particles that aren't A's, so A20 can still reemerge as C.
test "the older of two clumps that reemerge as one keeps it, even if it takes nothing from the other" {
  history = play(30, "A:0-3,20-23 H:100-199 | F:0-9 H:20-23,100-199 | A:0-3,20-23 | | C:0-7,20-21")

  expect line(history, "C40") == "F10 C40"
}

// README.md gives this exception.
test "a recent remnant that comes out without its core is taken for its other galaxy" {
  history = play(30, """
    A:0-99 B:100-189 H:300-999 |
    R:0-189 H:300-999 |
    H:0-189,300-999 |
    R:55-159 H:0-54,160-189,300-999
    """)

  expect line(history, "R30") == "B0 R30" and fate(history, "R10") == "merging H20"
}

import ./scenes { add, id, line, play }

test "a galaxy is followed by its particles, whatever it's called" {
  history = play(0, "A:0-9 B:10-19 | A:11-20 B:1-9 | C:0-8 B:12-25")
  expect line(history, "C20") == "A0 B10 C20"
  expect line(history, "B20") == "B0 A10 B20"
}

test "a galaxy that splits carries on in the part with more of its particles" {
  history = play(0, "A:0-9 | B:0-3,20-99 C:4-9")
  expect line(history, "C10") == "A0 C10" and line(history, "B10") == "B10"
}

test "ties go to the clump with the lowest particle" {
  expect line(play(0, "A:0-9 | A:5-9 B:0-4"), "B10") == "A0 B10"
  expect line(play(0, "A:5-9 B:0-4 | A:0-9"), "A10") == "B0 A10"
}

test "a disappearance is bridged up to the gap, and no further" {
  expect line(play(30, "A:0-9 | | | A:0-9"), "A30") == "A0 A30"
  expect line(play(29, "A:0-9 | | | A:0-9"), "A30") == "A30"
}

test "a stray particle doesn't end the search for a missing galaxy" {
  history = play(20, "A:0-9 | X:9,20-29 | A:0-8 X:9,20-29")
  expect line(history, "A20") == "A0 A20" and line(history, "X20") == "X10 X20"
}

test "an inserted snapshot becomes part of the line, and can join two lines" {
  var history = play(0, "A:0-9 | A:10-19")
  expect line(history, "A10") == "A10"
  add(edit history, 5, "B:0-19")
  add(edit history, -5, "C:0-7")
  expect line(history, "A10") == "C-5 A0 B5 A10"
}

test "an id has to name a clump" {
  history = play(0, "A:0-9")
  expect history.main_line(id("A1")) fails :step
  expect history.main_line(id("B0")) fails :label
}

// A galaxy only merges if the remnant has a tenth of the particles by which it's followed.

import ./scenes { add, fate, line, mergers, play }

test "a galaxy that sends less than a tenth of itself to another has dissolved" {
  last = each("A:0-100", "A:0-108")
  var history = play(20, "A:0-99 B:100-199 | {last}")
  expect fate(history, "B0") == "undecided" and mergers(history, "A10") == ""
  for step in [20, 30, 40] {
    add(edit history, step, last)
    expect fate(history, "B0") == "dissolved" and mergers(history, "A{step}") == ""
  }
}

test "a tenth is enough to merge, with or without a gap" {
  max_gap = u64(each(0, 20))
  enough = play(max_gap, "A:0-99 B:100-199 | A:0-109", :repeated(3))
  expect mergers(enough, "A40") == "B0 into A10 at 100:100" and fate(enough, "B0") == "merged A10"

  too_few = play(max_gap, "A:0-99 B:100-200 | A:0-109", :repeated(3))
  expect mergers(too_few, "A40") == "" and fate(too_few, "B0") == "dissolved"
}

test "one particle still carries on a line that no other galaxy does" {
  history = play(each(0, 20), "B:100-199 | X:0-100", :repeated(3))
  expect line(history, "X10") == "B0 X10" and fate(history, "B0") == "continued X10"
}

test "a stray is undecided for as long as its merger would have been pending" {
  var history = play(20, "A:0-99 B:100-199 | A:0-99 | A:0-100")
  expect fate(history, "B0") == "undecided"
  add(edit history, 30, "A:0-100")
  expect fate(history, "B0") == "dissolved"
}

test "a host's tenth is of its core, and its guest's particles count neither way" {
  (last, expected) = each(("H:90-99,300-999", "merged H20"), ("H:91-189,300-999", "dissolved"))
  history = play(20, "A:0-99 B:100-189 H:300-999 | X:0-189 H:300-999 | {last}", :repeated(3))
  expect fate(history, "X10") == expected
}

// A clump finder may see just a scrap of a galaxy that's hidden.

import ./scenes { fate, history_of, id, line }

test "a galaxy whose center is seen as it passes through another hasn't merged" {
  history = history_of(20, [
    "B:0-99 H:200-999",
    "F:0-29,200 H:30-99,201-999",
    each("B:0-99 H:200-999", "B:0-99,200 H:201-999"),
    "B:0-99 H:200-999",
  ])

  expect line(history, "B30") == "B0 B20 B30" and fate(history, "F10") == "dissolved"
  expect history.mergers(id("B30")).is_empty() and history.mergers(id("H30")).is_empty()
}

// Galaxies that come out exactly as they went in, however they were divided in between.

import ./scenes { catalog, finished, flybys, galaxies, line }

test "a flyby is no merger if the boundary between the two was drawn wrongly" {
  history = finished(
    30,
    each(
      "A:0-19 B:20-99 | A:0-54 B:55-99 | X:0-99 | A:0-19 B:20-99",
      "A:0-39 B:40-99 | A:0-68 B:69-99 | A:0-32 B:33-99 | A:0-39 B:40-99",
    ),
  )

  expect catalog(history) == "" and galaxies(history).all(count => count == 2)
  expect line(history, "A30").starts_with("A0 ") and line(history, "B30").starts_with("B0 ")
}

test "a galaxy that's partly seen on its way through a smaller one keeps its own past" {
  apart = "A:0-99 B:200-249"
  history = finished(40, "{apart} | A:0-39 B:200-249 | X:0-39,200-249 | X:0-99,200-249 | {apart}")
  expect catalog(history) == "" and galaxies(history).all(count => count == 2)
  expect line(history, "A40").starts_with("A0 ") and line(history, "B40").starts_with("B0 ")
  expect flybys(history, each("A40", "B40")) != ""
}

import ./tests/scenes { fate, flybys, galaxies, play }

// README.md gives this limit.
test "a piece of which under a quarter rejoins is a flyby's host, though no row counts it" {
  (last, expected) = each((139, "V0 through H30"), (138, "V0 through P20, V0 through H30"))
  scene = """
    H:0-199 V:200-209 |
    H:0-199 |
    H:0-119 P:120-209 |
    H:0-{last},200-209 |
    H:0-{last} V:200-209
    """

  history = play(50, scene, :settled)
  expect fate(history, "P20") == "rejoined H30" and galaxies(history).all(count => count == 2)
  expect flybys(history, "V40") == expected
}

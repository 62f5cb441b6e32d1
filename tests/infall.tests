// A clump finder may see just a scrap of a satellite on its way into another galaxy.

import ./scenes { catalog, everything, fate, finished, galaxies, id }

test "a galaxy merges where most of it turns up, and not where its scrap goes" {
  (third, afterward) = each(("", ""), ("G:500-699", "G:0-19,500-699"))
  history = finished(
    30,
    "A:0-99 H:200-399 {third} | S:0-19 H:200-399 {third} | H:20-99,200-399 {afterward}",
  )
  expect catalog(history) == "A0 into H20 at 200:100" and fate(history, "S10") == "dissolved"
  expect history.merger_catalog(everything)[0].peak_ratio == 0.5
  expect galaxies(history).starts_with(if third == "" { [2, 2, 1] } else { [3, 3, 2] })
}

test "it merges once if the scrap turns up there too" {
  history = finished(30, "A:0-99 H:200-399 | S:0-19 H:200-399 | H:0-99,200-399")
  expect history.merger_catalog(everything).map(it => (it.remnant, it.peak_ratio))
    == [(id("H20"), 0.5)]
}

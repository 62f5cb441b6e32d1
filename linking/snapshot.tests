fn two_clumps(first: [u64], second: [u64]) -> Snapshot {
  Snapshot(0, [Clump { label: 7, particles: first }, Clump { label: -3, particles: second }])
}

test "clumps are indexed by their lowest particle, and not by label or position" {
  snapshot = two_clumps([5, 6], [u64.max_value(), 2])
  expect snapshot.labels == [-3, 7]
  expect snapshot.find_label(7) == 1 and snapshot.find_label(0) is none
  expect snapshot.holder(u64.max_value()) == 0 and snapshot.holder(3) is none
}

test "clumps that can't be told apart are refused" {
  expect two_clumps([1], []) fails :empty_clump(-3)
  expect two_clumps([1, 2], [3, 2]) fails :repeated_particle(2)
  expect two_clumps([1, 1], [3]) fails :repeated_particle(1)
  expect Snapshot(0, [
    Clump { label: 4, particles: [1] },
    Clump { label: 4, particles: [2] },
  ]) fails :repeated_label(4)
}

test "the top holder has the most particles, and a tie goes to the lowest particle's clump" {
  snapshot = two_clumps([4, 5, 6], [1, 8, 9])
  expect snapshot.top_holder([9, 4, 5, 77]) == Holding { index: 1, shared: 2 }
  expect snapshot.top_holder([4, 5, 8, 9]) == Holding { index: 0, shared: 2 }
  expect snapshot.top_holder([9, 8, 5, 4]) == Holding { index: 0, shared: 2 }
  expect snapshot.top_holder([77]) is none and snapshot.top_holder([]) is none
}

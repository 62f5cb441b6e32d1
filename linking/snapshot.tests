test "clumps are indexed by their lowest particle, and not by position" {
  snapshot = Snapshot(0, [[5, 6], [u64.max_value(), 2]])
  expect snapshot.members == [[u64.max_value(), 2], [5, 6]]
  expect snapshot.holder(u64.max_value()) == 0 and snapshot.holder(3) is none
}

test "the top holder has the most particles, and a tie goes to the lowest particle's clump" {
  snapshot = Snapshot(0, [[4, 5, 6], [1, 8, 9]])
  expect snapshot.top_holder([9, 4, 5, 77]) == Holding { index: 1, shared: 2 }
  expect snapshot.top_holder([4, 5, 8, 9]) == Holding { index: 0, shared: 2 }
  expect snapshot.top_holder([9, 8, 5, 4]) == Holding { index: 0, shared: 2 }
  expect snapshot.top_holder([77]) is none and snapshot.top_holder([]) is none
}

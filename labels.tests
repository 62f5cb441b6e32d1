fn two_clumps(first: [u64], second: [u64]) -> Snapshot {
  unlabeled(0, [Clump { label: 7, particles: first }, Clump { label: -3, particles: second }])
}

test "a label names its clump, wherever the snapshot puts that" {
  clumps = [Clump { label: 7, particles: [5, 6] }, Clump { label: -3, particles: [9, 2] }]
  var labels = Labels()
  labels.add(4, SnapshotLabels(unlabeled(4, clumps), clumps))
  expect [0, 1].map(index => labels.id_of(Place { step: 4, index }).label) == [-3, 7]
  expect labels.locate(ClumpId { step: 4, label: 7 }) == Place { step: 4, index: 1 }
  expect labels.locate(ClumpId { step: 4, label: 0 }) fails :label
  expect labels.locate(ClumpId { step: 0, label: 7 }) fails :step
}

test "clumps that can't be told apart are refused" {
  expect two_clumps([1], []) fails :empty_clump(-3)
  expect two_clumps([1, 2], [3, 2]) fails :repeated_particle(2)
  expect two_clumps([1, 1], [3]) fails :repeated_particle(1)
  expect unlabeled(0, [
    Clump { label: 4, particles: [1] },
    Clump { label: 4, particles: [2] },
  ]) fails :repeated_label(4)
}

fn timeline_of(max_gap: u64, steps: [Int]) -> Timeline {
  var timeline = Timeline(max_gap)
  for step in steps { _ = timeline.insert(Snapshot(step, [])) }
  timeline
}

test "snapshots are kept in time order, one for each step" {
  var timeline = timeline_of(0, [30, -10])
  expect timeline.insert(Snapshot(20, [])) == 1
  expect timeline.insert(Snapshot(30, [])) fails :repeated_step(30)
  expect timeline.find(30) == 2 and timeline.find(25) is none and timeline.find(31) is none
}

test "a snapshot reaches the next one, and any others that are within the gap" {
  timeline = timeline_of(20, [0, 10, 20, 21, 100, 119])
  expect [0, 1, 2, 3, 4, 5].map(at => timeline.reach_end(at)) == [3, 4, 4, 5, 6, 6]
  expect [0, 1, 2, 3, 4, 5].map(at => timeline.reach_start(at)) == [0, 0, 0, 1, 3, 4]
}

test "a gap is open until its last step has been seen" {
  expect timeline_of(20, [0, 19]).is_gap_open(0)
  expect not timeline_of(20, [0, 20]).is_gap_open(0)
  expect timeline_of(0, [0]).is_gap_open(0)
}

test "the most distant steps can be compared" {
  steps = [Int.min_value(), 0, Int.max_value()]
  expect timeline_of(u64.max_value(), steps).reach_end(0) == 3
  expect timeline_of(u64.max_value() - 1, steps).reach_end(0) == 2
}

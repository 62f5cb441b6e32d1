// Which of a whole history's mergers and galaxies a caller wants.

import ./linking/timeline { Timeline }

pub data Selection {
  // Both ends count, and they needn't be steps of snapshots.
  first_step: Int,
  last_step: Int,
  // The least mass of a merger's remnant, or of a galaxy.
  min_mass: Int,
  // The least peak ratio of a merger.
  min_ratio: F64,
}

// Why a selection was refused. If several apply, it's the first of these.
pub type BadSelection =
  // The first step is after the last.
  | reversed_steps
  | negative_mass
  // The least ratio isn't a number from 0 to 1.
  | ratio_out_of_range

pub spec fn Selection.is_valid(self) -> Bool {
  @first_step <= @last_step and @min_mass >= 0 and 0.0 <= @min_ratio <= 1.0
}

pub spec fn Selection.has_step(self, step: Int) -> Bool { @first_step <= step <= @last_step }

pub spec fn Selection.has_no_minimum(self) -> Bool { @min_mass == 0 and @min_ratio == 0.0 }

pub fn Selection.check(self) fails BadSelection {
  if @first_step > @last_step { fail :reversed_steps }
  if @min_mass < 0 { fail :negative_mass }
  if not (0.0 <= @min_ratio <= 1.0) { fail :ratio_out_of_range }
}

// Returns the positions at which the snapshots in its range start and end.
pub fn Selection.range(self, timeline: Timeline) -> (Int, Int) {
  claim every at, snapshot in timeline.snapshots {
    @has_step(snapshot.step) == (result.0 <= at < result.1)
  }

  start = timeline.snapshots.partition_point(snapshot => snapshot.step < @first_step)
  end = timeline.snapshots.partition_point(snapshot => snapshot.step <= @last_step)
  (start, end)
}

// Proves that what has been called merged or dissolved stays so as the simulation goes on.

part of tree

pub spec fn Tree.has_appended(self, before: Tree) -> Bool {
  @timeline.has_gained(before.timeline, before.timeline.snapshots.size)
    and @has_ended == before.has_ended
}

// Whether there's a snapshot at least twice the gap after this step.
pub spec fn Tree.is_long_past(self, step: Int) -> Bool {
  any snapshot in @timeline.snapshots { snapshot.step - step >= 2 * @timeline.max_gap }
}

// The clump keeps its fate, its descendant and its mass. An ended run's recent clumps are left to
// `ending.append`.
pub proof fn appending_takes_nothing_back(before: Tree, after: Tree, place: Place) {
  require after.has_appended(before), not before.has_ended or before.is_long_past(place.step)
  claim if before.fate(place) returns was and was is :merged | :dissolved {
    (if after.fate(place) returns now { now == was })
      and if before.outcome(place) returns first and after.outcome(place) returns second {
        first == second
      }
  }

  if not before.has_run_out(place.step) { return }
  if before.timeline.position(place) returns at { generation_is_final(before, after, at) }

  prove if before.link(place) returns first and after.link(place) returns second { first == second }
  if before.link(place) returns found
      and found is some(link)
      and before.main_progenitor(link.to) returns best
      and best is some(main)
      and before.is_settled(main, link.to) {
    main_is_final(before, after, link.to)
    prove after.has_run_out(place.step) and after.is_settled(main, link.to)
    rejoin_is_final(before, after, place, link.to)
  }
}

// Whether a clump that had merged or dissolved has the same fate, descendant and mass here.
pub spec fn Tree.upholds(self, before: Tree, place: Place) -> Bool {
  if before.fate(place) returns was and was is :merged | :dissolved and @fate(place) returns now {
    now == was
      and (if before.descendant(place) returns first and @descendant(place) returns second {
        first == second
      })
      and if before.outcome(place) returns first and @outcome(place) returns second {
        first.mass == second.mass
      }
  }
}

// Whether nothing that's appended can change a clump's main progenitor.
spec fn Tree.has_final_past(self, place: Place) -> Bool {
  (any main: Place { @is_seen_next_as(main, place) and @has_run_out(main.step) })
    or every snapshot in @timeline.snapshots {
      snapshot.step >= place.step or @has_run_out(snapshot.step)
    }
}

proof fn main_is_final(before: Tree, after: Tree, place: Place) {
  require after.has_appended(before), before.has_final_past(place)
  claim if before.main_progenitor(place) returns first
      and after.main_progenitor(place) returns second {
    first == second
  }

  claim if before.main_progenitor(place) returns first and first is some(main) {
    before.has_final_past(main) and after.is_settled(main, place)
  }

  prove every at, snapshot in before.timeline.snapshots {
    if before.has_run_out(snapshot.step) {
      identical(after.generations[at], before.generations[at])
    }
  } by {
    generation_is_final(before, after, at)
  }

  rows_are_kept(
    before.timeline, before.sightings.rows, after.timeline, after.sightings.rows,
    before.sightings.rows.size,
  )

  if before.main_progenitor(place) returns best and best is some(main) {
    link_goes_forward(before, main, place)
  }

  if before.timeline.position(place) returns at {
    start = before.timeline.reach_start(at)
    reach_is_kept(before.timeline, after.timeline, before.timeline.snapshots.size, at)
    prove if every i in start..at { before.has_run_out(before.timeline.snapshots[i].step) } {
      identical(after.generations[start..at], before.generations[start..at])
    }
  }
}

proof fn rejoin_is_final(before: Tree, after: Tree, place: Place, joined: Place) {
  require after.has_appended(before), before.has_final_past(place), before.has_final_past(joined)
  require before.has_run_out(place.step)
  claim if before.is_rejoin(place, joined) returns first
      and after.is_rejoin(place, joined) returns second {
    first == second
  }

  rows_are_kept(
    before.timeline, before.sightings.rows, after.timeline, after.sightings.rows,
    before.sightings.rows.size,
  )

  if before.timeline.position(place) returns at { generation_is_final(before, after, at) }

  // Otherwise the answer depends on just these two lines, and on snapshots that are kept.
  prove every parent: Place {
    every first: Place {
      if before.timeline.find(first.step) is not none {
        before.is_parent(parent, first) == after.is_parent(parent, first)
      }
    }
  }

  line_is_final(before, after, place, joined.step)
  line_is_final(before, after, joined, joined.step)
}

proof fn line_is_final(before: Tree, after: Tree, place: Place, step: Int) {
  require after.has_appended(before), before.has_final_past(place)
  claim if before.recent_line(place, step) returns first
      and after.recent_line(place, step) returns second {
    first == second
  }

  if before.recent_line(place, step) returns first
      and after.recent_line(place, step) returns second {
    last = min(first.size, second.size) - 1
    lines_agree(before, after, first, second, step, last)
    main_is_final(before, after, first[last])
  }
}

proof fn lines_agree(
  before: Tree,
  after: Tree,
  first: [Place],
  second: [Place],
  step: Int,
  last: Int,
) {
  require after.has_appended(before), 0 <= last < min(first.size, second.size)
  require before.is_recent_line(first, step), after.is_recent_line(second, step)
  require first[0] == second[0], before.has_final_past(first[0])
  claim before.has_final_past(first[last]) and every at in 0..last + 1 { first[at] == second[at] }

  if last > 0 {
    lines_agree(before, after, first, second, step, last - 1)
    main_is_final(before, after, first[last - 1])
  }
}

proof fn generation_is_final(before: Tree, after: Tree, at: Int) {
  require after.has_appended(before), 0 <= at < before.timeline.snapshots.size
  require not after.timeline.is_in_reach(at, before.timeline.snapshots.size)
  claim identical(after.generations[at], before.generations[at])

  (old_rows, rows) = (before.sightings.rows, after.sightings.rows)
  rows_are_kept(before.timeline, old_rows, after.timeline, rows, old_rows.size)
  reach_is_kept(before.timeline, after.timeline, old_rows.size, at)
}

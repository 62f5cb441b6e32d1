// The terms in which claims describe the whole tree.

part of tree

// Whether `to` is the descendant of `from`.
pub spec fn Tree.leads_to(self, from: Place, to: Place) -> Bool {
  @links_to(from, to) and (not @has_faint_link(from) or @main_progenitor(to) == from)
}

spec fn Tree.has_faint_link(self, place: Place) -> Bool {
  any at, snapshot in @timeline.snapshots {
    snapshot.step == place.step
      and @generations[at].outcomes.get(place.index)?.link?.is_faint == true
  }
}

// The same as `leads_to`, but for a stray it's the clump that it would have merged into.
pub spec fn Tree.links_to(self, from: Place, to: Place) -> Bool {
  any at, snapshot in @timeline.snapshots {
    snapshot.step == from.step and @generations[at].links_to(from.index, to)
  }
}

// Whether `to` is in reach of `from`, and has some of its particles.
pub spec fn Tree.can_link(self, from: Place, to: Place) -> Bool {
  any earlier, first in @timeline.snapshots {
    any later, second in @timeline.snapshots {
      @timeline.is_in_reach(earlier, later)
        and is_clump(from, first, from.index)
        and second.step == to.step
        and second.shares(to.index, first.members[from.index])
    }
  }
}

// Whether a particle is that of an older clump in reach, which is missing from the snapshot at
// `at`.
pub spec fn Tree.is_lent(self, at: Int, particle: u64) -> Bool {
  any earlier, snapshot in @timeline.snapshots {
    @timeline.is_in_reach(earlier, at) and any index, clump in snapshot.members {
      clump.has(particle) and @is_missing(earlier, index, at)
    }
  }
}

// Whether an earlier clump has no match by the snapshot at `at`, or only one that's replaced later.
spec fn Tree.is_missing(self, earlier: Int, index: Int, at: Int) -> Bool {
  (snapshots, rows) = (@timeline.snapshots, @sightings.rows)
  not is_seen(snapshots, rows, earlier, index, at + 1) or any later in at + 1..rows.size {
    0 <= earlier <= at and is_sighting_in(rows[later].matches, snapshots[earlier], index)
  }
}

// Whether no clump in reach has any of this one's particles, apart from those that were lent to it.
pub spec fn Tree.has_vanished(self, place: Place) -> Bool {
  any at, snapshot in @timeline.snapshots {
    is_clump(place, snapshot, place.index) and every particle in snapshot.members[place.index] {
      @is_lent(at, particle) or every later, other in @timeline.snapshots {
        not @timeline.is_in_reach(at, later) or other.members.all(clump => not clump.has(particle))
      }
    }
  }
}

// Whether most of a clump goes back to galaxies that were hidden before it was first seen.
pub spec fn Tree.could_be_taken_back(self, place: Place) -> Bool {
  any at, snapshot in @timeline.snapshots {
    snapshot.step == place.step
      and could_be_taken_back(
        @timeline.snapshots,
        @sightings.rows,
        at,
        place.index,
        @timeline.reach_end(at),
      )
  }
}

// Whether the linking took a clump for debris, and more than half of it was in older clumps.
pub spec fn Tree.could_be_debris(self, place: Place) -> Bool {
  is_second_hand(@timeline.snapshots, place)
    and any row in @sightings.rows { is_debris(row, place.step, place.index) }
}

// Whether another clump carries on the line that this one would have joined, and no clump in reach
// has a tenth of it, leaving out the particles that were lent to it.
pub spec fn Tree.is_stray(self, place: Place) -> Bool {
  @is_scattered(place) and any to: Place {
    any main: Place {
      main != place and @links_to(place, to) and @leads_to(main, to)
    }
  }
}

spec fn Tree.is_scattered(self, place: Place) -> Bool {
  opaque
  any at, snapshot in @timeline.snapshots {
    is_clump(place, snapshot, place.index) and every later, other in @timeline.snapshots {
      members = snapshot.members[place.index]
      not @timeline.is_in_reach(at, later) or every clump in other.members {
        10 * @unlent(at, members).count(particle => clump.has(particle)) < members.size
      }
    }
  }
}

spec fn Tree.unlent(self, at: Int, members: [u64]) -> [u64] {
  members.filter(particle => not @is_lent(at, particle))
}

// Whether a piece would have reemerged as `to`, but for its parent's line.
pub spec fn Tree.gave_way(self, piece: Place, to: Place) -> Bool {
  gave_way_at(@timeline.snapshots, @sightings.rows, 0, @sightings.rows.size, piece, to)
}

// Whether `to` has at least a tenth as many of the particles of `from` as weren't lent to it.
pub spec fn Tree.has_a_tenth(self, from: Place, to: Place) -> Bool {
  opaque
  any at, first in @timeline.snapshots {
    any second in @timeline.snapshots {
      is_clump(from, first, from.index)
        and is_clump(to, second, to.index)
        and 10 * first.members[from.index].count(particle => second.members[to.index].has(particle))
          >= @unlent(at, first.members[from.index]).size
    }
  }
}

// Whether `from` comes back as `to` within the gap, and none of its particles were lent to it.
pub spec fn Tree.reemerges(self, from: Place, to: Place) -> Bool {
  any at in 0..@timeline.snapshots.size {
    any later in 0..@timeline.snapshots.size { @reemerges_between(at, later, from, to) }
  }
}

spec fn Tree.reemerges_between(self, at: Int, later: Int, from: Place, to: Place) -> Bool {
  snapshots = @timeline.snapshots
  @timeline.is_in_reach(at, later)
    and is_clump(from, snapshots[at], from.index)
    and is_clump(to, snapshots[later], to.index)
    and comes_back(
      snapshots[at].members[from.index],
      snapshots[at + 1..later],
      snapshots[later].members[to.index],
    )
    and every particle in snapshots[at].members[from.index] { not @is_lent(at, particle) }
}

// Whether `to` is a new sighting of `from`, by a match that hasn't been replaced.
pub spec fn Tree.is_seen_next_as(self, from: Place, to: Place) -> Bool {
  @links_to(from, to) and any at, row in @sightings.rows {
    @timeline.snapshots[at].step == to.step
      and 0 <= to.index < row.matches.size
      and row.matches[to.index]?.from == from
  }
}

// Whether there's a snapshot at least the whole gap after this step.
pub spec fn Tree.has_run_out(self, step: Int) -> Bool {
  any snapshot in @timeline.snapshots { snapshot.step - step >= max(1, @timeline.max_gap) }
}

// Whether the run has ended, and its last snapshot is after this step.
pub spec fn Tree.has_ended_after(self, step: Int) -> Bool {
  @has_ended and any snapshot in @timeline.snapshots { snapshot.step > step }
}

// Whether the gap has run out for a remnant's main progenitor, and for any that could replace it.
pub spec fn Tree.is_settled(self, main: Place, remnant: Place) -> Bool {
  if @is_seen_next_as(main, remnant) { return @has_run_out(main.step) }
  every snapshot in @timeline.snapshots {
    snapshot.step >= remnant.step or @has_run_out(snapshot.step)
  }
}

spec fn Generation.links_to(self, index: Int, to: Place) -> Bool {
  0 <= index < @outcomes.size and @outcomes[index].link is some(link) and link.to == to
}

spec fn Generation.is_indexed(self, step: Int) -> Bool {
  every to: Place {
    (if @best_by_descendant.get(to)?.from is some(from) {
      from.step == step and @links_to(from.index, to)
    } else {
      every index in 0..@outcomes.size { not @links_to(index, to) }
    })
      and if @by_descendant.get(to) is some(listed) {
        every from in listed { from.step == step and @links_to(from.index, to) }
      }
  }
}

// Whether each clump that has a link is listed under it, in order.
spec fn Generation.lists_all(self) -> Bool {
  opaque
  (every to: Place {
    if @by_descendant.get(to) is some(listed) { are_in_order(listed) }
  })
    and every index, outcome in @outcomes {
      if outcome.link is some(link) {
        @by_descendant.get(link.to) is some(listed) and any from in listed { from.index == index }
      }
    }
}

// Whether a generation is what choosing its descendants would give now.
spec fn is_chosen(generation: Generation, timeline: Timeline, rows: List<Row>, at: Int) -> Bool {
  opaque
  0 <= at < rows.size == timeline.snapshots.size
    and identical(generation_for(span_after(timeline, rows, at)), some(generation))
}

spec fn Tree.is_recent_line(self, line: [Place], step: Int) -> Bool {
  last = line.last() else return false
  (every at in 1..line.size {
    step - line[at - 1].step <= @timeline.max_gap and @has_past(line[at - 1], line[at])
  }) and (step - last.step > @timeline.max_gap or @has_past(last, none))
}

spec fn Tree.has_past(self, place: Place, past: Place?) -> Bool {
  @main_progenitor(place) returns _ and @main_progenitor(place) == past
}

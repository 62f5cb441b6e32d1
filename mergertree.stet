// A family tree of the particle clumps in a simulation's snapshots.

part rules

import ./ending
import ./labels {
  Clump, ClumpId, Labels, SnapshotLabels, Unknown, are_well_formed, particles_of, unlabeled,
}
import ./linking/snapshot { BadSnapshot, order_is_ignored }
import ./linking/timeline { Place }
import ./linking/tree { BadEnd, Fate, Tree, reemerging_keeps_line }
import ./rates { RateRow }
import ./reports { Flyby, Growth, Merger, are_ordered, are_complete }
import ./selection { BadSelection, Selection }

// The snapshots that have been added, and the links between their clumps.
pub type History { tree: Tree, labels: Labels }
  // Every clump has a label, and there are no others.
  claim every snapshot in @tree.timeline.snapshots {
    @labels.count_at(snapshot.step) == snapshot.members.size
  }

  claim every step: Int { (@labels.count_at(step) is not none) == @has_step(step) }

pub spec fn History.has_step(self, step: Int) -> Bool {
  @tree.timeline.snapshots.any(snapshot => snapshot.step == step)
}

pub spec fn History.has(self, id: ClumpId) -> Bool { @labels.index_of(id) is not none }

// Where the tree has the clump that an id names.
pub spec fn History.place_of(self, id: ClumpId) -> Place { @labels.place_of(id) }

// Whether `later` is the descendant of `earlier`.
pub spec fn History.leads_to(self, earlier: ClumpId, later: ClumpId) -> Bool {
  @tree.leads_to(@place_of(earlier), @place_of(later))
}

// Whether the id names a clump with just these particles.
pub spec fn History.names(self, id: ClumpId, particles: [u64]) -> Bool {
  @labels.index_of(id) is some(index) and any snapshot in @tree.timeline.snapshots {
    snapshot.step == id.step
      and 0 <= index < snapshot.members.size
      and snapshot.members[index] == particles
  }
}

// Starts an empty history. A clump may be missing from some snapshots, as long as it's seen again
// at most `max_gap` time steps after it was last seen.
export fn History.new(max_gap: u64) -> History {
  claim result.tree.timeline.max_gap == max_gap and result.tree.timeline.snapshots.is_empty()
  claim not result.tree.has_ended

  History { tree: Tree(max_gap), labels: Labels() }
}

// Adds the clumps that were found at a time step, which may be before, between or after the others.
// They're copied, so the caller can reuse its buffers. If the run has ended, it stays so, and a
// snapshot after its last is refused if it would change a merger, a dissolution or a row.
export fn History.add_snapshot(edit self, step: Int, clumps: [Clump]) fails BadSnapshot {
  spec is_valid = are_well_formed(clumps) and not (old self).has_step(step)

  claim if succeeds { is_valid }
  claim if fails and is_valid { (old self).tree.is_past_end(step) }
  claim if fails { identical(self, old self) }
  claim @tree.has_ended == (old self).tree.has_ended

  // The history gains just these clumps, each under its own label, and keeps those that it had.
  claim if succeeds {
    every other: Int {
      @has_step(other) == (other == step or (old self).has_step(other))
    }
  }

  claim if succeeds {
    every label: Int {
      @has(ClumpId { step, label }) == clumps.any(clump => clump.label == label)
    }
  }

  claim if succeeds {
    every clump in clumps {
      @names(ClumpId { step, label: clump.label }, clump.particles)
    }
  }

  claim every id: ClumpId {
    every particles: List<u64> {
      id.step == step or @names(id, particles) == (old self).names(id, particles)
    }
  }

  // Appending to an ended run takes back no merger or dissolution.
  claim if succeeds and (old self).tree.is_past_end(step) {
    every place: Place { @tree.upholds((old self).tree, place) }
  }

  snapshot = unlabeled(step, clumps)
  new_labels = SnapshotLabels(snapshot, clumps)
  if @tree.is_past_end(step) {
    ending.append(edit @tree, @labels, snapshot)
  } else {
    @tree.insert(snapshot)
  }

  @labels.add(step, new_labels)
}

// Says that the simulation has stopped, so that nothing waits for the gap any more. What's merging
// has merged, what's undecided has dissolved unless it's in the last snapshot, and every row is
// final.
export fn History.end_run(edit self) fails BadEnd {
  claim fails == (old self).tree.timeline.snapshots.is_empty()
  claim if succeeds {
    @tree.is_end_of((old self).tree) and identical(@labels, (old self).labels)
  }

  claim if fails or (old self).tree.has_ended { identical(self, old self) }

  @tree.end_run()
}

// Returns what became of a clump, as far as the snapshots so far can tell.
export fn History.fate(self, id: ClumpId) -> Fate fails Unknown {
  claim succeeds == @has(id)

  // Nothing is given up as merged or dissolved while there's still time for it to come back.
  claim if succeeds and result is :merged | :dissolved {
    @tree.has_ended_after(id.step) or any snapshot in @tree.timeline.snapshots {
      snapshot.step - id.step >= max(1, @tree.timeline.max_gap)
    }
  }

  // Nor is anything left undecided after that, but a stray whose merger would have been pending.
  claim if succeeds and result is :undecided and @tree.has_run_out(id.step) {
    @tree.is_stray(@place_of(id)) and any to: Place {
      any main: Place {
        @tree.links_to(@place_of(id), to)
          and @tree.leads_to(main, to)
          and not @tree.is_settled(main, to)
      }
    }
  }

  // Once the run has ended, nothing is merging, and just the last snapshot's clumps are undecided.
  claim if succeeds and @tree.has_ended {
    result != :merging
      and (result == :undecided)
        == @tree.timeline.snapshots.all(snapshot => snapshot.step <= id.step)
  }

  // A clump has only gone if it has no descendant, and only merges if another has the same one,
  // and a tenth of it got there.
  claim if succeeds {
    (result is :dissolved | :undecided) == every to: Place { not @tree.leads_to(@place_of(id), to) }
  }

  claim if succeeds and result is :merged | :merging {
    any to: Place {
      any other: Place {
        other != @place_of(id)
          and @tree.leads_to(@place_of(id), to)
          and @tree.has_a_tenth(@place_of(id), to)
          and @tree.leads_to(other, to)
          and (result is :merged)
            == (@tree.has_ended or (@tree.has_run_out(id.step) and @tree.is_settled(other, to)))
      }
    }
  }

  @tree.fate(@labels.locate(id))
}

// Returns the later clump that this one continued as, or fell into.
export fn History.descendant(self, id: ClumpId) -> ClumpId? fails Unknown {
  claim succeeds == @has(id)
  claim if succeeds and result is some(later) { later.step > id.step }
  claim if succeeds and result is some(later) {
    @has(later) and @leads_to(id, later) and @tree.can_link(@place_of(id), @place_of(later))
  }

  claim if succeeds and result is none {
    @tree.has_vanished(@place_of(id))
      or @tree.could_be_taken_back(@place_of(id))
      or @tree.could_be_debris(@place_of(id))
      or @tree.is_stray(@place_of(id))
  }

  @tree.descendant(@labels.locate(id)).map(place => @labels.id_of(place))
}

// Returns a galaxy's main line of ancestors, oldest first, ending with the clump itself.
export fn History.main_line(self, id: ClumpId) -> List<ClumpId> fails Unknown {
  claim succeeds == @has(id)
  claim if succeeds { result.last() == id }
  claim if succeeds {
    every at in 1..result.size { @leads_to(result[at - 1], result[at]) }
  }

  // It doesn't take a side branch, or stop short.
  claim if succeeds {
    every at in 1..result.size {
      if @fate(result[at - 1]) returns fate { fate == :continued }
    }
  }

  claim if succeeds {
    every earlier: ClumpId { not @leads_to(earlier, result[0]) }
  }

  @tree.main_line(@labels.locate(id)).map(place => @labels.id_of(place))
}

// Returns the galaxy's mass at each clump of its main line, oldest first.
export fn History.growth(self, id: ClumpId) -> List<Growth> fails Unknown {
  claim succeeds == @has(id)

  reports.growth(@tree, @labels, @labels.locate(id))
}

// Returns the galaxies that have merged into the main line, in order of their remnants' steps.
export fn History.mergers(self, id: ClumpId) -> List<Merger> fails Unknown {
  claim succeeds == @has(id)

  // So what's proved of the clumps that are never merged holds of this list too.
  claim if succeeds {
    every merger in result {
      @leads_to(merger.secondary, merger.remnant)
        and @leads_to(merger.primary, merger.remnant)
        and if @fate(merger.secondary) returns fate { fate == :merged }
    }
  }

  reports.mergers(@tree, @labels, @labels.locate(id), :merged)
}

// Returns the galaxies that fell into the main line too recently to be counted as merged.
export fn History.pending_mergers(self, id: ClumpId) -> List<Merger> fails Unknown {
  claim succeeds == @has(id)
  claim if succeeds and @tree.has_ended { result.is_empty() }

  reports.mergers(@tree, @labels, @labels.locate(id), :merging)
}

// Returns each time that the main line passed through another galaxy, or another passed through it,
// in order of their hosts' steps.
export fn History.flybys(self, id: ClumpId) -> List<Flyby> fails Unknown {
  claim succeeds == @has(id)

  reports.flybys(@tree, @labels, @labels.locate(id))
}

// Returns the selected mergers of the whole history, but no pending ones. They're in order of the
// remnant's step and lowest particle, and then of the secondary's.
export fn History.merger_catalog(self, selection: Selection) -> List<Merger> fails BadSelection {
  claim succeeds == selection.is_valid()
  claim if succeeds { are_ordered(@labels, result) }
  claim if succeeds {
    every merger in result {
      selection.has_step(merger.remnant.step)
        and merger.peak_ratio >= selection.min_ratio
        and @leads_to(merger.secondary, merger.remnant)
        and @leads_to(merger.primary, merger.remnant)
        and if @fate(merger.secondary) returns fate { fate == :merged }
    }
  }

  // No merger is counted twice, and none is lost.
  claim if succeeds { result.all_distinct(merger => merger.secondary) }
  claim if succeeds and selection.has_no_minimum() {
    every id: ClumpId {
      every remnant: Place {
        if @tree.leads_to(@place_of(id), remnant)
            and selection.has_step(remnant.step)
            and @fate(id) returns :merged {
          any merger in result { merger.secondary == id }
        }
      }
    }
  }

  selection.check()
  rates.catalog(@tree, @labels, selection)
}

// Counts the selected mergers and galaxies of each snapshot in the selection's range, oldest first.
export fn History.rate_table(self, selection: Selection) -> List<RateRow> fails BadSelection {
  claim succeeds == selection.is_valid()
  claim if succeeds {
    every step: Int {
      result.any(row => row.step == step) == (@has_step(step) and selection.has_step(step))
    }
  }

  claim if succeeds {
    every at in 1..result.size { result[at - 1].step < result[at].step }
  }

  claim if succeeds {
    every row in result {
      row.is_final
        == (@tree.has_ended or any snapshot in @tree.timeline.snapshots {
          snapshot.step - row.step >= 2 * @tree.timeline.max_gap
        })
    }
  }

  selection.check()
  rates.rows(@tree, @labels, selection)
}

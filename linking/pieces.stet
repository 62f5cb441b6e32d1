// Tells which galaxy a new one has split off from.

import ./counting { is_a_quarter, is_most }
import ./row { core_of }
import ./snapshot { Snapshot }
import ./span { Span }
import ./timeline { Place, is_within_gap }

// Takes a galaxy's first clump. Returns the clump of the snapshot just before that had most of it,
// if a piece of that one could still rejoin it at `step`.
pub fn parent_of(snapshots: [Snapshot], max_gap: u64, first: Place, step: Int) -> Place? {
  at = snapshots.partition_point(snapshot => snapshot.step < first.step)
  before = try snapshots.get(at - 1)
  if not is_within_gap(max_gap, before.step, step) { return none }

  members = snapshots[at].members[first.index]
  top = try before.top_holder(members)
  if is_most(top.shared, members.size) {
    Place { step: before.step, index: top.index }
  } else {
    none
  }
}

// Remembers which clumps are parts of others, since many dwarfs may ask about one large clump.
pub type Parts {
  span: read Span,
  hosts: Map<Place, Place?> = Map(),
  cores: Map<Place, Set<u64>> = Map(),
}

pub fn Parts.new(span: Span) -> Parts { Parts { span } }

// Returns the clump that had most of this one just before, if at least a quarter of this one is
// its core. With less than that, it's only guests that have left together, since a core also has
// any of their particles that were missed when they were last seen.
pub fn Parts.host_of(edit self, part: Place) -> Place? {
  if not @hosts.has(part) {
    host = @find_host(part)
    @hosts[part] = host
  }

  @hosts[part]
}

fn Parts.find_host(edit self, part: Place) -> Place? {
  (span, at) = (@span, @span.position(part) - 1)
  members = span.members(part)
  top = try span.snapshots[at].top_holder(members)
  if not is_most(top.shared, members.size) { return none }

  host = Place { step: span.snapshots[at].step, index: top.index }
  core = @cores.get_or_insert_by(
    host,
    () => Set.of(core_of(span.members(host), span.guests(at, host.index))),
  )
  if is_a_quarter(members.count(particle => core.has(particle)), members) { host } else { none }
}

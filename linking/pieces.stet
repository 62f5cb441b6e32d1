// Tells which galaxy a new one has split off from.

import ./counting { is_a_quarter, is_most }
import ./lemmas/majorities { majority_is_top }
import ./snapshot { Snapshot }
import ./span { Span }
import ./terms/rows { is_clump }
import ./timeline { Place, is_within_gap }

// Takes a galaxy's first clump, and the snapshot just before it. Returns the clump's source, if a
// piece of that could still rejoin it at `step`.
pub fn parent_in(before: Snapshot, first: [u64], max_gap: u64, step: Int) -> Place? {
  if is_within_gap(max_gap, before.step, step) { source_in(before, first) } else { none }
}

// A clump's source is the one that had most of it in the snapshot just before.
fn source_in(before: Snapshot, clump: [u64]) -> Place? {
  claim if result is some(source) { is_clump(source, before, source.index) }
  claim every index, other in before.members {
    (result?.index == index) == (2 * clump.count(particle => other.has(particle)) > clump.size)
  }

  prove every index, other in before.members {
    if 2 * clump.count(particle => other.has(particle)) > clump.size
        and before.top_holder(clump) returns most {
      most?.index == index
    }
  } by {
    majority_is_top(before, clump, index)
  }

  top = try before.top_holder(clump)
  if is_most(top.shared, clump.size) { Place { step: before.step, index: top.index } } else { none }
}

// Remembers which clumps are parts of others, since many dwarfs may ask about one large clump.
pub type Parts {
  span: read Span,
  hosts: Map<Place, Place?> = Map(),
  cores: Map<Place, Set<u64>> = Map(),
}

pub fn Parts.new(span: Span) -> Parts { Parts { span } }

// Returns a clump's source, if at least a quarter of the clump is that one's core. With less than
// that, it's only guests that have left together, since a core also has any of their particles that
// were missed when they were last seen.
pub fn Parts.host_of(edit self, part: Place) -> Place? {
  if not @hosts.has(part) {
    host = @find_host(part)
    @hosts[part] = host
  }

  @hosts[part]
}

fn Parts.find_host(edit self, part: Place) -> Place? {
  span = @span
  members = span.members(part)
  host = try source_in(span.snapshots[span.position(part) - 1], members)
  core = @cores.get_or_insert_by(host, () => Set.of(span.core(host, span.members(host))))
  if is_a_quarter(members.count(particle => core.has(particle)), members) { host } else { none }
}

// Finds the galaxies that come back with exactly the particles that they had.

import ./lemmas/majorities { part_is_all }
import ./snapshot { has_no_repeats }
import ./span { Span }
import ./terms/particles { are_same }
import ./terms/rows { is_clump }
import ./timeline { Place }

// Two clumps with the same particles. No snapshot in between has such a clump, and there's at
// least one of those snapshots.
pub data ExactReturn { from: Place, to: Place }

pub fn ExactReturn.skips(self, step: Int) -> Bool { @from.step < step < @to.step }

// Whether a return is between two such clumps, and ends in the span's last snapshot.
pub spec fn ExactReturn.is_in(self, span: Span) -> Bool {
  last = span.snapshots.get(span.rows.size) else return false
  is_clump(@to, last, @to.index) and any at in 0..span.rows.size {
    is_clump(@from, span.snapshots[at], @from.index)
      and are_same(span.snapshots[at].members[@from.index], last.members[@to.index])
  }
}

// Returns those that end in the span's last snapshot. It leaves out a clump if an older galaxy has
// taken some of it back, since that was a blend or a wrong division, which has only been repeated.
pub fn find_exact_returns(span: Span) -> List<ExactReturn> {
  claim every back in result { back.is_in(span) }

  last = span.snapshots[span.rows.size]
  left_at = Map.of(span.exact_returns(), back => (back.to, back.from.step))
  var found = List<ExactReturn>(), borrowed_by_steps = Map<(Int, Int), Set<u64>>()
  for index, members in last.members {
    from = latest_copy(span, members) else continue
    if span.position(from) == span.rows.size - 1 { continue }

    // If it had come back exactly itself, the clumps in between were no galaxies.
    hidden_by = left_at.get(from).map(step => step + 1) else from.step
    borrowed = borrowed_by_steps.get_or_insert_by(
      (from.step, hidden_by),
      () => borrowed_at(span, from, hidden_by),
    )
    if not members.any(particle => borrowed.has(particle)) {
      found.push(ExactReturn { from, to: Place { step: last.step, index } })
    }
  }

  found.sorted_by(back => back.from.step)
}

fn latest_copy(span: Span, members: [u64]) -> Place? {
  proved require has_no_repeats(members)
  claim if result is some(from) {
    any at in 0..span.rows.size {
      is_clump(from, span.snapshots[at], from.index)
        and are_same(span.snapshots[at].members[from.index], members)
    }
  }

  for snapshot in reverse span.snapshots[..span.rows.size] {
    index = snapshot.find(members) else continue
    proof part_is_all(members, snapshot.members[index])
    return Place { step: snapshot.step, index }
  }

  none
}

// Returns the particles of a clump's snapshot that older galaxies have taken back.
fn borrowed_at(span: Span, place: Place, hidden_by: Int) -> Set<u64> {
  var borrowed = span.visitors(span.position(place), hidden_by, apart_from: span.debris())
  for back in span.exact_returns() {
    if back.skips(place.step) { borrowed.extend(span.members(back.to)) }
  }

  borrowed
}

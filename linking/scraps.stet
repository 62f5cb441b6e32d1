// A scrap is a clump that was never a galaxy of its own, since it's mostly other galaxies'
// particles. It doesn't merge, wherever the rest of its particles go, and the table leaves it out.

part of descent

// The two kinds. A row works out its debris last, from its infallers and its reprieves, so those
// can only ask whether a clump is taken back. A clump that's both counts as taken back.
type Scrap =
  // Most of it goes back to galaxies that were hidden before it was first seen.
  | taken_back
  // debris.stet finds these.
  | debris

fn scrap_kind(place: Place, taken_back: Set<Int>, debris: Set<Place>) -> Scrap? {
  if taken_back.has(place.index) { return :taken_back }
  if debris.has(place) { :debris } else { none }
}

// Returns the indexes of the scraps of the first kind, in the snapshot at `at`.
fn find_taken_back(span: Span, at: Int) -> Set<Int> {
  claim every index: Int {
    if result.has(index) {
      could_be_taken_back(span.snapshots, span.rows, at, index, span.rows.size)
    }
  }

  abandoned = span.abandoned(at)
  survivors = Set.of(span.survivals().values())
  var found = Set<Int>(), visitors_by_step = Map<Int, Set<u64>>()
  for index, members in span.snapshots[at].members {
    invariant every done: Int {
      if found.has(done) {
        could_be_taken_back(span.snapshots, span.rows, at, done, span.rows.size)
      }
    }

    invariant every step: Int {
      every particle: u64 {
        if visitors_by_step.get(step) is some(known) and known.has(particle) {
          goes_back(span.snapshots, span.rows, at, span.rows.size, step, particle)
        }
      }
    }

    // A galaxy that has left a clump's line has taken its past along, and a survivor has brought
    // one.
    place = Place { step: span.snapshots[at].step, index }
    var first_seen = span.first_seen(at, index)
    if first_seen is some(first) and survivors.has(first) { first_seen = none }
    step = abandoned.get(place) else first_seen?.step else continue
    visitors = visitors_by_step.get_or_insert_by(step, () => span.visitors(at, step))
    if is_most(members.count(particle => visitors.has(particle)), members.size) {
      prove members.size
        < 2 * members.count(
          particle => goes_back(span.snapshots, span.rows, at, span.rows.size, step, particle)
        )
      prove could_be_taken_back(span.snapshots, span.rows, at, index, span.rows.size)
      found.add(index)
    }
  }

  found
}

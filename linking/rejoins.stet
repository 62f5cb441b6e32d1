// The pieces that have rejoined their parents' lines. A piece can rejoin in four ways, each of
// which is found at a different time:
//
// 1. It would have reemerged as a clump, but gave way to its parent's line there. The matching
//    finds that, and records it in `Match.gave_way`.
// 2. It's linked by its core, and at least a quarter of that goes to its parent's line. It then
//    gets a reprieve, for the reason `rejoined_for_good`.
// 3. The same, with less than a quarter. The reason is then `rejoined_for_now`, which only keeps it
//    from surviving as another clump. Its link can still move.
// 4. The rows show none of that, but the final lines do. Either links have moved since, or the
//    piece has the main line, and it's the parent that joins it.
//
// The first two are for good, unless the piece reemerges. `Rejoins` has just those, for the linking
// to build on, and `Outcome.has_rejoined_for_good` keeps its answer for the queries. The fate
// `rejoined` covers all four, so `Tree.is_rejoin` also looks at the final lines.

import ./span { Span, are_given_way }
import ./terms/rows { gave_way_at }
import ./timeline { Place }

// Each map is from a piece's last clump to the clump that it joined.
pub type Rejoins {
  pub readonly by_giving_way: Map<Place, Place>,
  pub readonly by_reprieve: Map<Place, Place>,
}

pub fn Rejoins.new(span: Span) -> Rejoins {
  claim are_given_way(span, result.by_giving_way)

  reprieves = span.reprieves().filter(it => it.reason is :rejoined_for_good)
  Rejoins {
    by_giving_way: find_given_way(span),
    by_reprieve: Map.of(reprieves, it => (it.from, it.link.to)),
  }
}

pub fn Rejoins.pieces(self) -> Set<Place> { Set.of(@by_reprieve.keys() + @by_giving_way.keys()) }

pub fn Rejoins.has(self, piece: Place) -> Bool {
  @by_giving_way.has(piece) or @by_reprieve.has(piece)
}

pub fn Rejoins.has_link(self, piece: Place, to: Place) -> Bool {
  @by_giving_way.get(piece) == to or @by_reprieve.get(piece) == to
}

// Returns each piece that gave way, with the first clump at which it did.
fn find_given_way(span: Span) -> Map<Place, Place> {
  claim are_given_way(span, result)

  var pieces = Map<Place, Place>()
  for at in 1..span.rows.size {
    for index, entry in span.rows[at].matches {
      invariant every known: Place {
        if pieces.get(known) is some(to) {
          gave_way_at(span.snapshots, span.rows, 0, span.rows.size, known, to)
        } else {
          (every later in 1..at {
            every done in span.rows[later].matches { done?.gave_way != known }
          }) and every done in 0..index { span.rows[at].matches[done]?.gave_way != known }
        }
      }

      piece = entry?.gave_way else continue
      if not pieces.has(piece) {
        pieces[piece] = Place { step: span.snapshots[at].step, index }
      }
    }
  }

  pieces
}

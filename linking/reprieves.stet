// Decides which unmatched clumps don't merge after all. Each row decides that afresh for the clumps
// in its reach, so that later matching can build on it.

part of descent

// A link that's no merger. It's final once the gap has run out for the step `since`.
pub data Reprieve { from: Place, link: Link, since: Int }

// An unmatched clump, and the link by which it would merge.
data Faller { place: Place, link: Link }

// Returns the reprieves that aren't final yet. The span's last row has to have just those that are.
pub fn grant_reprieves(span: Span) -> List<Reprieve> {
  fallers = find_fallers(span)
  var lines = Lines(span)
  for faller in fallers { lines.add_link(faller.place, faller.link) }

  var granted = List<Reprieve>()
  for faller in fallers {
    (from, link) = (faller.place, faller.link)
    if lines.main_progenitor(link.to) == from {
      granted.push(Reprieve { from, link, since: from.step })
    }
  }

  granted
}

// Returns them oldest first.
fn find_fallers(span: Span) -> List<Faller> {
  returned_pieces = span.returned_pieces()
  var memo = Memo {}, fallers = List<Faller>()
  for at in 0..span.snapshots.size - 1 {
    for index in 0..span.snapshots[at].members.size {
      place = Place { step: span.snapshots[at].step, index }
      if not memo.can_merge(span, place) or returned_pieces.has(place) { continue }
      own = memo.own(span, place)
      link = link_to_absorber(span, at, index, own, edit memo) else continue
      fallers.push(Faller { place, link })
    }
  }

  fallers
}

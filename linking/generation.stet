// The outcomes of one snapshot's clumps, indexed for the queries.

part of tree

type Generation {
  outcomes: List<Outcome> = [],
  by_descendant: Map<Place, List<Place>> = Map(),
  // The highest in rank of each of those lists, which a query may need for every clump in it.
  best_by_descendant: Map<Place, Progenitor> = Map(),
  by_host: Map<Place, List<Place>> = Map(),
}

// To a proof, this is none if the choosing panics.
fn generation_for(span: Span) -> Generation? { Generation(span) }

// Chooses the descendants of the span's first snapshot.
fn Generation.new(span: Span) -> Generation {
  claim result.is_indexed(span.snapshots[0].step)
  claim result.lists_all()
  claim are_allowed(span, result.outcomes)

  (step, outcomes) = (span.snapshots[0].step, choose_descendants(span))
  var by_descendant = Map<Place, List<Place>>(), by_host = Map<Place, List<Place>>()
  var best_by_descendant = Map<Place, Progenitor>()
  for index, outcome in outcomes {
    invariant every to: Place {
      if by_descendant.get(to) is some(listed) {
        are_in_order(listed) and every from in listed { from.step == step and from.index < index }
      }
    }

    invariant every done in 0..index {
      if outcomes[done].link is some(chosen) {
        by_descendant.get(chosen.to) is some(listed) and any from in listed { from.index == done }
      }
    }

    place = Place { step, index }
    for host in outcome.hosts { by_host.get_or_insert(host, []).push(place) }

    link = outcome.link else continue
    by_descendant.get_or_insert(link.to, []).push(place)
    if best_by_descendant.get(link.to) is some(rival)
        and rank(rival.from, rival.shared) > rank(place, link.shared) {
      continue
    }

    best_by_descendant[link.to] = Progenitor { from: place, shared: link.shared }
  }

  Generation { outcomes, by_descendant, best_by_descendant, by_host }
}

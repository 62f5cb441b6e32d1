// Decides which of the clumps that are linked by their cores don't merge after all. Those are the
// clumps with no match, and the infallers, whose matches don't count. Each row decides afresh for
// the clumps in its reach, so that later matching can build on it.

part of descent

// A link by a core that's no merger. It's final once the gap has run out for the step `since`.
pub data Reprieve { from: Place, link: Link, since: Int, reason: Reason }

pub type Reason =
  // It carries on a line that no match does.
  | weak_link
  // It's a piece, and the link is to its parent's line.
  | rejoined_for_now
  // The same, with at least a quarter of its core. That's final at once, since whatever becomes of
  // those particles afterward happens to the parent.
  | rejoined_for_good
  // It carries on as what's left of it, which has these particles. They were only visiting
  // whichever clumps held them in between.
  | survival(List<u64>)

// A clump that may get a reprieve, and the link by which it would merge without one.
data Candidate { place: Place, own: List<u64>, link: Link }

// Returns the reprieves that aren't final yet. The span's last row has to have just those that are.
// The lines gain the candidates' links.
pub fn grant_reprieves(span: Span, edit lines: Lines) -> List<Reprieve> {
  claim every reprieve in result { is_sound_reprieve(span.snapshots, span.rows, reprieve) }

  candidates = find_candidates(span, lines)
  for candidate in candidates { lines.add_link(candidate.place, candidate.link) }

  // These pieces' parents are no longer in the span.
  rejoined_for_now = Set.of(
    span.reprieves().filter(it => it.reason is :rejoined_for_now).map(it => (it.from, it.link.to))
  )

  var granted = List<Reprieve>(), visitors_by_step = Map<Int, Set<u64>>()
  for candidate in candidates {
    (from, link) = (candidate.place, candidate.link)
    if lines.main_progenitor(link.to) == from {
      granted.push(Reprieve { from, link, since: from.step, reason: :weak_link })
    } else if lines.parent(from) is some(parent) and lines.descends_from(link.to, parent) {
      core = span.core(from, candidate.own)
      is_final = is_a_quarter(span.count_held(link.to, core), core)
      reason = if is_final { Reason.rejoined_for_good } else { :rejoined_for_now }
      granted.push(Reprieve { from, link, since: parent.step, reason })
    } else if not rejoined_for_now.has((from, link.to)) and not lines.infallers.has(from) {
      visitors = visitors_by_step.get_or_insert_by(
        from.step,
        () => Set.of(surviving_visitors(granted, from.step, from.step)),
      )
      survival = survive(span, lines, from, without(candidate.own, visitors)) else continue
      lines.add_link(from, survival.link)
      granted.push(survival)
    }
  }

  granted
}

// Looks within the gap for a clump with no past that's what is left of a galaxy. It prefers the one
// with the most of its core, then the earliest, and then the one with the lowest particle.
fn survive(span: Span, lines: Lines, from: Place, own: [u64]) -> Reprieve? {
  proved require is_unmatched(span.snapshots, span.rows, from, own)
  claim if result is some(reprieve) { is_sound_reprieve(span.snapshots, span.rows, reprieve) }

  core = span.core(from, own)
  remains = remains_of(span, from, core).filter(link => lines.main_progenitor(link.to) is none)
  to = try remains.max_by(link => (link.shared, -i128(link.to.step), -link.to.index))?.to
  carried = span.snapshots[span.position(to)].held(to.index, own)
  Reprieve {
    from,
    link: Link { to, shared: carried.size },
    since: from.step,
    reason: :survival(carried),
  }
}

// Returns the clumps within the gap that could be what's left of a galaxy.
fn remains_of(span: Span, from: Place, core: [u64]) -> List<Link> {
  var remains = List<Link>()
  for snapshot in span.snapshots[span.position(from) + 1..] {
    if not is_within_gap(span.max_gap, from.step, snapshot.step) { break }
    for index, shared in snapshot.count_by_holder(core) {
      if is_left_of(core, shared, snapshot.members[index]) {
        remains.push(Link { to: Place { step: snapshot.step, index }, shared })
      }
    }
  }

  remains
}

// Whether at least a quarter of a core makes up most of a clump.
fn is_left_of(core: [u64], shared: Int, clump: [u64]) -> Bool {
  is_a_quarter(shared, core) and is_most(shared, clump.size)
}

// Returns the particles that survivors carry from before the step `hidden_by` to after `step`.
pub fn surviving_visitors(
  reprieves: [Reprieve],
  hidden_by: Int,
  step: Int,
  apart_from: Set<Place> = Set(),
) -> List<u64> {
  claim every particle in result { is_carried(reprieves, hidden_by, step, particle) }

  var visitors = List<u64>()
  for reprieve in reprieves {
    if reprieve.reason is :survival(carried)
        and reprieve.from.step < hidden_by
        and step < reprieve.link.to.step
        and not apart_from.has(reprieve.from) {
      visitors.extend(carried)
    }
  }

  visitors
}

// Returns them oldest first. Following one is slow, so this leaves out those that can't be
// reprieved, since they aren't new, and share no particle with a clump that has no past.
fn find_candidates(span: Span, lines: Lines) -> List<Candidate> {
  claim every candidate in result {
    lines.infallers.has(candidate.place)
      or is_unmatched(span.snapshots, span.rows, candidate.place, candidate.own)
  }

  unclaimed = lines.particles_with_no_past()
  var memo = Memo(span), candidates = List<Candidate>()
  for at in 0..span.snapshots.size - 1 {
    for index, next in span.next_sightings(at) {
      place = Place { step: span.snapshots[at].step, index }
      if next is not none and not lines.infallers.has(place) { continue }
      if memo.rejoins.has(place) { continue }
      if not (span.members(place).any(particle => unclaimed.has(particle)) or lines.is_new(place)) {
        continue
      }

      if memo.is_taken_back(span, place) { continue }

      own = memo.own(span, place)
      prove next is not none or is_unmatched(span.snapshots, span.rows, place, own)
      link = link_by_core(span, at, index, own, edit memo) else continue
      candidates.push(Candidate { place, own, link })
    }
  }

  candidates
}

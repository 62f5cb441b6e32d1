// Finds the infallers, which are galaxies that were matched with just a small part of themselves on
// their way into another. They're linked as if that hadn't been seen, and it becomes debris.

part of descent

// Returns them oldest first.
pub fn find_infallers(span: Span) -> List<Place> {
  var memo = Memo(span), found = List<Place>()
  for snapshot in span.snapshots {
    for index in 0..snapshot.members.size {
      place = Place { step: snapshot.step, index }
      if is_infaller(span, place, edit memo) { found.push(place) }
    }
  }

  found
}

// Whether a clump is matched, though no quarter of its core is ever seen again as itself, and most
// of that turns up in another clump.
fn is_infaller(span: Span, place: Place, edit memo: Memo) -> Bool {
  claim if result {
    never_comes_back(span.members(place), span.snapshots[span.position(place) + 1..])
  }

  sighting = memo.next_sighting(span, place) else return false
  if span.match_at(sighting).is_alike or memo.is_taken_back(span, place) { return false }

  at = span.position(place)
  core = span.core(place, memo.own(span, place))
  later = span.snapshots[at + 1..]
  leads_only_to_small_parts(span, place, core, edit memo)
    and not holders_of_most(core, later).is_empty()
    and remains_of(span, place, core).all(link => memo.previous_sighting(span, link.to) is not none)
    and not ever_reemerges(span.snapshots[at].members[place.index], later)
}

// Whether each later sighting has less than a quarter of the core, and no older galaxy has
// reemerged as it.
fn leads_only_to_small_parts(span: Span, place: Place, core: [u64], edit memo: Memo) -> Bool {
  var last = place
  while memo.next_sighting(span, last) is some(next) {
    if is_a_quarter(span.count_held(next, core), core) { return false }
    if span.match_at(next).reemerged_from is some(step) and step < place.step { return false }
    last = next
  }

  true
}

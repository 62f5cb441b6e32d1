// Proves that ending a run only settles the fates that were waiting for the gap.

part of tree

pub spec fn Tree.is_end_of(self, running: Tree) -> Bool {
  @has_ended
    and identical(@timeline, running.timeline)
    and identical(@sightings, running.sightings)
    and identical(@generations, running.generations)
}

// A clump keeps its mass, its hosts, its main progenitor and its descendant.
pub proof fn ending_changes_no_link(running: Tree, ended: Tree, place: Place) {
  require ended.is_end_of(running)
  claim ended.outcome(place) == running.outcome(place)
  claim ended.main_progenitor(place) == running.main_progenitor(place)
  claim ended.descendant(place) == running.descendant(place)
}

pub proof fn ending_settles_fates(running: Tree, ended: Tree, place: Place) {
  require ended.is_end_of(running)
  claim if running.fate(place) returns was and ended.fate(place) returns now {
    now == match was {
      :merging => :merged
      :undecided if ended.has_ended_after(place.step) => :dissolved
      else => was
    }
  }

  if running.link(place) returns found and found is some(link) {
    rejoin_is_kept(running, ended, place, link.to)
  }
}

proof fn rejoin_is_kept(running: Tree, ended: Tree, place: Place, joined: Place) {
  require ended.is_end_of(running)
  claim if running.is_rejoin(place, joined) returns first
      and ended.is_rejoin(place, joined) returns second {
    first == second
  }
}

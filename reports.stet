// What happened along a galaxy's main line, in terms of the simulation's own labels.

import ./labels { ClumpId, Labels }
import ./linking/timeline { Place }
import ./linking/tree { Fate, Tree }
import ./peaks { Peaks }
import ./splits { is_piece_of_host }

// A galaxy's size in one snapshot, in particles.
pub data Growth {
  clump: ClumpId,
  // The clump's particles, apart from those that are visiting.
  mass: Int,
  // The particles of other galaxies that are known to have been passing through.
  visiting: Int,
  // The mass gained since the previous entry, which is negative for a loss, and 0 in the first.
  change: Int,
}

pub fn growth(tree: Tree, labels: Labels, galaxy: Place) -> List<Growth> {
  var entries = List<Growth>()
  for place in tree.main_line(galaxy) {
    mass = tree.outcome(place).mass
    visiting = tree.timeline.members(place).size - mass
    change = if entries.last() is some(previous) { mass - previous.mass } else { 0 }
    entries.push(Growth { clump: labels.id_of(place), mass, visiting, change })
  }

  entries
}

// One galaxy that fell into another.
pub data Merger {
  // The clump that the two became.
  remnant: ClumpId,
  // The remnant's main progenitor.
  primary: ClumpId,
  // The galaxy that fell in, when it was last seen.
  secondary: ClumpId,
  primary_mass: Int,
  secondary_mass: Int,
  // The smaller mass divided by the larger, so 1 is a merger of equals.
  mass_ratio: F64,
  // The heaviest clump of the primary's main line that's no later than the secondary's peak, or if
  // there's none, its first.
  primary_peak: ClumpId,
  // The heaviest clump of the secondary's main line. For both peaks, the latest wins a tie.
  secondary_peak: ClumpId,
  primary_peak_mass: Int,
  secondary_peak_mass: Int,
  // The smaller of those two masses divided by the larger.
  peak_ratio: F64,
}

// Whether both galaxies have the remnant as their descendant, and the secondary has this fate.
pub spec fn is_merger(tree: Tree, labels: Labels, event: Merger, fate: Fate) -> Bool {
  (secondary, remnant) = (labels.place_of(event.secondary), labels.place_of(event.remnant))
  tree.leads_to(secondary, remnant)
    and tree.leads_to(labels.place_of(event.primary), remnant)
    and if tree.fate(secondary) returns found { found == fate }
}

// Whether they're in order of their remnants, and then of their secondaries, with no repeats.
pub spec fn are_ordered(labels: Labels, events: [Merger]) -> Bool {
  every later in 0..events.size {
    every earlier in 0..later { precedes(labels, events[earlier], events[later]) }
  }
}

spec fn precedes(labels: Labels, first: Merger, second: Merger) -> Bool {
  (remnant, next) = (labels.place_of(first.remnant), labels.place_of(second.remnant))
  remnant.precedes(next)
    or (remnant == next
      and labels.place_of(first.secondary).precedes(labels.place_of(second.secondary)))
}

// Whether each clump that fell into a remnant, and has this fate, is the secondary of one of them.
pub spec fn are_complete(
  tree: Tree,
  labels: Labels,
  events: [Merger],
  remnant: Place,
  fate: Fate,
) -> Bool {
  every from: Place {
    if tree.links_to(from, remnant) and tree.fate(from) returns found and found == fate {
      any event in events { labels.place_of(event.secondary) == from }
    }
  }
}

// Returns the mergers whose secondary has the given fate.
pub fn mergers(tree: Tree, labels: Labels, galaxy: Place, fate: Fate) -> List<Merger> {
  claim if fate is :merged | :merging {
    every listed in result { is_merger(tree, labels, listed, fate) }
  }

  claim if tree.has_ended and fate == :merging { result.is_empty() }
  claim if tree.main_line(galaxy) returns ancestors {
    every remnant in ancestors { are_complete(tree, labels, result, remnant, fate) }
  }

  var found = List<Merger>(), peaks = Peaks(tree)
  for remnant in tree.main_line(galaxy) {
    found.append(mergers_into(tree, labels, remnant, fate, edit peaks))
  }

  found
}

// The same for one remnant, in order of the secondary's step, and then of its lowest particle.
pub fn mergers_into(
  tree: Tree,
  labels: Labels,
  remnant: Place,
  fate: Fate,
  edit peaks: Peaks,
) -> List<Merger> {
  claim if fate is :merged | :merging {
    every listed in result { is_merger(tree, labels, listed, fate) }
  }

  claim every listed in result {
    labels.place_of(listed.remnant) == remnant and listed.peak_ratio >= 0.0
  }

  claim are_complete(tree, labels, result, remnant, fate)
  claim are_ordered(labels, result)
  claim if tree.has_ended and fate == :merging { result.is_empty() }

  linked = tree.linked_to(remnant)
  var found = List<Merger>()
  for at, secondary in linked {
    invariant every listed in found {
      labels.place_of(listed.remnant) == remnant
        and listed.peak_ratio >= 0.0
        and any done in 0..at { labels.place_of(listed.secondary) == linked[done] }
    }

    invariant every done in 0..at {
      if tree.fate(linked[done]) returns was and was == fate {
        any listed in found { labels.place_of(listed.secondary) == linked[done] }
      }
    }

    if tree.fate(secondary) == fate {
      primary = tree.main_progenitor(remnant) else panic("a remnant has a main progenitor")
      event = merger(tree, labels, remnant, primary, secondary, edit peaks)
      prove if fate is :merged | :merging { tree.leads_to(secondary, remnant) }
      prove if fate is :merged | :merging { is_merger(tree, labels, event, fate) }
      found.push(event)
    }
  }

  found
}

fn merger(
  tree: Tree,
  labels: Labels,
  remnant: Place,
  primary: Place,
  secondary: Place,
  edit peaks: Peaks,
) -> Merger {
  primary_mass = tree.outcome(primary).mass
  secondary_mass = tree.outcome(secondary).mass
  secondary_peak = peaks.of(secondary)
  primary_peak = peaks.until(primary, secondary_peak.step)
  primary_peak_mass = tree.outcome(primary_peak).mass
  secondary_peak_mass = tree.outcome(secondary_peak).mass
  Merger {
    remnant: labels.id_of(remnant),
    primary: labels.id_of(primary),
    secondary: labels.id_of(secondary),
    primary_mass,
    secondary_mass,
    mass_ratio: ratio(primary_mass, secondary_mass),
    primary_peak: labels.id_of(primary_peak),
    secondary_peak: labels.id_of(secondary_peak),
    primary_peak_mass,
    secondary_peak_mass,
    peak_ratio: ratio(primary_peak_mass, secondary_peak_mass),
  }
}

fn ratio(first: Int, second: Int) -> F64 {
  claim if first > 0 and second > 0 { result > 0.0 }

  F64(min(first, second)) / F64(max(first, second))
}

// One galaxy that passed through another.
pub data Flyby {
  // The other galaxy's first clump to have the visitor inside it.
  host: ClumpId,
  // The visitor, when it was last seen before.
  visitor: ClumpId,
  // The visitor, when it was first seen afterward.
  reemerged: ClumpId,
}

pub fn flybys(tree: Tree, labels: Labels, galaxy: Place) -> List<Flyby> {
  var found = List<Flyby>()
  for place in tree.main_line(galaxy) {
    found.append(
      tree.passing_through(place).filter_map(visitor => flyby(tree, labels, place, visitor))
    )

    // What the last clump goes on to pass through isn't part of its past.
    if place != galaxy {
      found.append(tree.outcome(place).hosts.filter_map(host => flyby(tree, labels, host, place)))
    }
  }

  found
}

// Returns none if the visitor was already inside that galaxy, so a long passage is counted once.
fn flyby(tree: Tree, labels: Labels, host: Place, visitor: Place) -> Flyby? {
  hosts = real_hosts(tree, visitor)
  at = try hosts.find(host)
  if tree.main_progenitor(host) is some(previous) and hosts.has(previous) { return none }
  if at > 0 and tree.ancestor_by(host, hosts[at - 1].step) == hosts[at - 1] { return none }

  reemerged = tree.descendant(visitor) else panic("a clump with a host has a descendant")
  Flyby {
    host: labels.id_of(host),
    visitor: labels.id_of(visitor),
    reemerged: labels.id_of(reemerged),
  }
}

// Leaves out scraps, and pieces that rejoin. If there's nothing else, the first stands for them
// all.
fn real_hosts(tree: Tree, visitor: Place) -> List<Place> {
  hosts = tree.outcome(visitor).hosts
  galaxies =
    hosts.filter(host => not tree.outcome(host).is_scrap and not is_piece_of_host(tree, host))
  if galaxies.is_empty() { hosts.first_items(1).list() } else { galaxies }
}

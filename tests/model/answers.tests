// This folder is a plain model of the rules in README.md and NOTES.md, for any gap. It shares no
// code with the library, has no index, and takes all the snapshots at once. It has four parts:
// sightings.tests, links.tests, debris.tests, and this one, which works out every answer from the
// links. The tests at its end compare the library's answers with those.

import random
import ./debris { unless_debris }
import ./links { Clump, follow }
import ./sightings { Galaxies, held, is_most, lowest }
import /labels { ClumpId }
import /linking/tree { Fate }
import /mergertree { History }
import /rates { RateRow }
import /reports { Flyby, Growth, Merger }
import /selection { Selection }
import /tests/universes { Group, Universe, random_selection }

// Its clumps are in order of step, and then of lowest particle, as the library's lists are.
type Model { universe: Universe, clumps: List<Clump>, has_ended: Bool = false }

fn Model.new(universe: Universe) -> Model {
  galaxies = Galaxies(universe)
  groups = universe.groups().sorted_by(group => (group.id.step, lowest(group)))
  clumps = groups.map(group => follow(galaxies, group, Int.max_value()))
  Model { universe, clumps: clumps.map(clump => unless_debris(galaxies, clump)) }
}

fn Model.main_progenitor(self, group: Group) -> Clump? {
  @clumps.filter(clump => clump.descendant == group).max_by(clump => {
    (clump.is_sighting, held(group, clump.own), clump.group.id.step, -lowest(clump.group))
  })
}

fn Model.line(self, clump: Clump) -> List<Clump> {
  var line = List.filled(1, clump)
  while @main_progenitor(line[0].group) is some(main) { line.insert(0, main) }
  line
}

fn Model.is_open(self, step: Int) -> Bool {
  @universe.frames.all(frame => frame.step - step < max(1, @universe.max_gap))
}

fn Model.fate(self, clump: Clump) -> Fate {
  is_last = @universe.frames.last()?.step == clump.group.id.step
  match @fate_while_running(clump) {
    :merging if @has_ended => :merged
    :undecided if @has_ended and not is_last => :dissolved
    other => other
  }
}

fn Model.fate_while_running(self, clump: Clump) -> Fate {
  descendant = clump.descendant else {
    return if @is_open(clump.group.id.step) { :undecided } else { :dissolved }
  }

  main = @main_progenitor(descendant) else panic("the clump itself is a progenitor")
  if main == clump { return :continued }
  if clump.has_rejoined_for_good { return :rejoined }
  may_be_replaced = not main.is_sighting
    and @universe.frames.any(frame => frame.step < descendant.id.step and @is_open(frame.step))
  is_pending = @is_open(clump.group.id.step) or @is_open(main.group.id.step) or may_be_replaced
  if clump.is_faint {
    return if is_pending { :undecided } else { :dissolved }
  }

  step = descendant.id.step
  if @is_piece_of(clump, main, step) or @is_piece_of(main, clump, step) { return :rejoined }
  if is_pending { :merging } else { :merged }
}

fn Model.is_piece_of(self, piece: Clump, other: Clump, step: Int) -> Bool {
  @universe.parent(@line(piece)[0].group, step) is some(parent)
    and @line(other).any(ancestor => ancestor.group == parent)
}

fn growth(line: [Clump]) -> List<Growth> {
  List.filled_by(line.size, at => Growth {
    clump: line[at].group.id,
    mass: line[at].mass(),
    visiting: line[at].group.particles.size - line[at].mass(),
    change: line[at].mass() - line[max(0, at - 1)].mass(),
  })
}

fn heaviest(clumps: [Clump]) -> Clump? {
  clumps.sorted_by(clump => (clump.mass(), clump.group.id.step)).last()
}

fn Model.mergers(self, line: [Clump], fate: Fate) -> List<Merger> {
  var found = List<Merger>()
  for at in 1..line.size {
    for other in @clumps {
      if other.descendant != line[at].group or @fate(other) != fate { continue }
      masses = [line[at - 1].mass(), other.mass()]
      secondary_peak = heaviest(@line(other)) else panic("a line has its own clump")
      until_then = line[..at].filter(it => it.group.id.step <= secondary_peak.group.id.step)
      primary_peak = heaviest(until_then) else line[0]
      peak_masses = [primary_peak.mass(), secondary_peak.mass()]
      found.push(Merger {
        remnant: line[at].group.id,
        primary: line[at - 1].group.id,
        secondary: other.group.id,
        primary_mass: masses[0],
        secondary_mass: masses[1],
        mass_ratio: F64(masses.sorted()[0]) / F64(masses.sorted()[1]),
        primary_peak: primary_peak.group.id,
        secondary_peak: secondary_peak.group.id,
        primary_peak_mass: peak_masses[0],
        secondary_peak_mass: peak_masses[1],
        peak_ratio: F64(peak_masses.sorted()[0]) / F64(peak_masses.sorted()[1]),
      })
    }
  }

  found
}

fn Model.catalog(self, selection: Selection, fate: Fate) -> List<Merger> {
  @clumps.flat_map(remnant => {
    @mergers(@line(remnant), fate).filter(merger => {
      merger.remnant == remnant.group.id
        and selection.first_step <= merger.remnant.step <= selection.last_step
        and (remnant.mass() >= selection.min_mass
          or (fate == :merged and @was_listed(merger, selection)))
        and merger.peak_ratio >= selection.min_ratio
    })
  })
}

// An entry stays selected, even if a later snapshot lowers its remnant's mass.
fn Model.was_listed(self, merger: Merger, selection: Selection) -> Bool {
  if @universe.group(merger.remnant).particles.size < selection.min_mass { return false }
  before = Model(@universe.until(@universe.frames[@universe.frames.size - 1].step - 1))
  remnant = before.clumps.first_where(clump => clump.group.id == merger.remnant) else return false
  before.mergers(before.line(remnant), :merged).has(merger)
    and (remnant.mass() >= selection.min_mass or before.was_listed(merger, selection))
}

fn Model.galaxies(self, step: Int) -> List<Clump> {
  pieces = @clumps.filter(clump => {
    @fate(clump) == :rejoined
      and clump.descendant is some(joined)
      and joined.id.step - step <= @universe.max_gap
      and @main_progenitor(joined) is some(main)
      and @line(main)[0].group.id.step <= step
  })

  on_their_lines = pieces.flat_map(piece => @line(piece))
  seen = @clumps.filter(clump => clump.group.id.step == step)
  unseen = @clumps.filter(clump => {
    clump.descendant is some(later)
      and clump.group.id.step < step < later.id.step
      and @fate(clump) is not :dissolved | :undecided
  })

  (seen + unseen).filter(clump => not clump.is_scrap and not on_their_lines.has(clump))
}

fn Model.rows(self, selection: Selection) -> List<RateRow> {
  steps = @universe.frames.map(frame => frame.step)
  (merged, pending) = (@catalog(selection, :merged), @catalog(selection, :merging))
  steps.filter(step => selection.first_step <= step <= selection.last_step).map(step => RateRow {
    step,
    mergers: merged.count(merger => merger.remnant.step == step),
    pending_mergers: pending.count(merger => merger.remnant.step == step),
    galaxies: @galaxies(step).count(galaxy => galaxy.mass() >= selection.min_mass),
    is_final: @has_ended or steps.any(later => later >= step + 2 * @universe.max_gap),
  })
}

fn Model.will_rejoin(self, clump: Clump) -> Bool {
  @clumps.any(last => {
    last.has_rejoined_for_good
      and last.group.id.step - clump.group.id.step <= @universe.max_gap
      and @line(last).has(clump)
  })
}

// Every passage in the universe, at the first of the host's clumps to have the visitor inside.
fn Model.flybys(self) -> List<Flyby> {
  var found = List<Flyby>()
  for visitor in @clumps {
    back = visitor.descendant else continue
    if @fate(visitor) != :continued { continue }
    holders = @clumps.filter(host => {
      visitor.group.id.step < host.group.id.step < back.id.step
        and is_most(held(host.group, visitor.own), visitor.own.size)
        and not visitor.own.has_all(host.group.set())
    })

    var hosts = holders.filter(host => not host.is_scrap and not @will_rejoin(host))
    if hosts.is_empty() { hosts.extend(holders.first_items(1)) }
    for at, host in hosts {
      if @main_progenitor(host.group) is some(before) and hosts.has(before) { continue }
      if at > 0 and @line(host).has(hosts[at - 1]) { continue }
      found.push(Flyby { host: host.group.id, visitor: visitor.group.id, reemerged: back.id })
    }
  }

  found
}

fn expect_flybys(listed: [Flyby], all: [Flyby], line: [ClumpId]) {
  expected = all.filter(flyby => line.has(flyby.host) or line.has(flyby.reemerged))
  expect listed.size == expected.size and expected.all(flyby => listed.has(flyby))
  expect listed.map(flyby => flyby.host.step).is_sorted()
}

fn expect_answers(history: History, model: Model, selection: Selection) {
  flybys = model.flybys()
  for clump in model.clumps {
    (id, line) = (clump.group.id, model.line(clump))
    fate = model.fate(clump)
    expect history.fate(id) == fate
    expect history.descendant(id)
      == if fate is :dissolved | :undecided { none } else { clump.descendant?.id }
    expect history.main_line(id) == line.map(ancestor => ancestor.group.id)
    expect history.growth(id) == growth(line)
    expect history.mergers(id) == model.mergers(line, :merged)
    expect history.pending_mergers(id) == model.mergers(line, :merging)
    expect_flybys(history.flybys(id), flybys, line.map(ancestor => ancestor.group.id))
  }

  expect history.merger_catalog(selection) == model.catalog(selection, :merged)
  expect history.rate_table(selection) == model.rows(selection)
}

test "with any gap, every answer is that of the plain rules" (seed: u64) {
  var rng = random.new(seed)
  var universe = Universe.random(edit rng)
  model = Model(universe)

  rng.shuffle(edit universe.frames)
  expect_answers(universe.history(), model, random_selection(edit rng))
}

test "so is every answer of an ended run, whichever snapshots are inserted afterward" (seed: u64) {
  var rng = random.new(seed)
  var universe = Universe.random(edit rng)
  model = Model { ..Model(universe), has_ended: true }

  last = universe.frames.remove(universe.frames.size - 1)
  rng.shuffle(edit universe.frames)
  skipped = universe.frames.split_off(rng.between(0, universe.frames.size))
  var history = universe.history()
  last.add_to(edit history)
  history.end_run()
  for frame in skipped { frame.add_to(edit history) }

  expect_answers(history, model, random_selection(edit rng))
}

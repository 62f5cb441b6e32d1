// The first part of the plain model: which clumps are one galaxy.

import ./debris { Debris, find_debris }
import ./links { Reprieve, add_open_reprieves, is_infaller }
import /labels { ClumpId }
import /tests/universes { Frame, Group, Universe }

pub type Particles = Set<u64>
pub type Pasts = Map<ClumpId, Group>

pub fn held(group: Group, particles: Particles) -> Int { group.set().intersection(particles).size }
pub fn is_most(part: Int, whole: Int) -> Bool { 2 * part > whole }
pub fn lowest(group: Group) -> Int { Int(group.particles.sorted()[0]) }

// The clump that holds the most of the particles, or of those that tie, has the lowest particle.
pub fn closest(particles: Particles, frame: Frame) -> Group? {
  sharing = frame.groups.filter(group => held(group, particles) > 0)
  sharing.sorted_by(group => (-held(group, particles), lowest(group))).first()
}

pub data Sighting {
  from: Group,
  to: Group,
  carried: Particles,
  guests: List<Guest> = [],
  is_alike: Bool = true,
  abandons: List<Group> = [],
  // The clumps that have reemerged as `to`.
  returners: List<Group>,
  gave_way: Group? = none,
}

pub data Guest { from: Group, core: Particles }

data Offer {
  from: Group,
  to: Group,
  own: Particles,
  core: Particles,
  has_reemerged: Bool,
  can_win: Bool,
}

pub data Galaxies {
  universe: Universe,
  sightings: List<Sighting>,
  reprieves_by_step: List<(Int, List<Reprieve>)> = [],
  // The clumps that came back exactly, each with what it came back as.
  exact_returns: List<(Group, Group)> = [],
  debris_by_step: List<(Int, List<Debris>)> = [],
}

pub fn Galaxies.new(universe: Universe) -> Galaxies {
  var galaxies = Galaxies { universe, sightings: [] }
  for frame in universe.frames {
    exact_returns = frame.groups.filter_map(to => galaxies.original(to).map(from => (from, to)))
    galaxies.exact_returns.extend(exact_returns)
    offers = galaxies.offers(frame)
    rivals = offers.filter(offer => offer.can_win)
    winners = frame.groups.filter_map(group => best_of(rivals.filter(offer => offer.to == group)))
    for winner in winners {
      if winner.is_sighting() { galaxies.sightings.push(accept(winner, offers)) }
    }

    for group in universe.groups().sorted_by(it => (it.id.step, lowest(it))) {
      if galaxies.reaches(group.id.step, frame.step) { galaxies.reclaim(group, frame) }
    }

    pasts = galaxies.pasts(galaxies.reprieves(frame.step))
    for winner in winners {
      piece =
        galaxies.sightings.first_where(seen => seen.to == winner.to) else accept(winner, offers)
      parent = galaxies.parent(piece, pasts) else galaxies.possible_parent(piece, pasts)
      var heir = galaxies.heir(piece, parent, offers, pasts)
      if heir == piece { continue }
      if not piece.returners.is_empty() { heir.gave_way = piece.from }
      galaxies.sightings.retain(seen => seen.to != heir.to)
      galaxies.sightings.push(heir)
    }

    for (from, to) in exact_returns.sorted_by(it => (it.0.id.step, lowest(it.0))) {
      galaxies.restore(from, to)
    }

    galaxies.absorb_pieces(frame.step, pasts)
    final = galaxies.reprieves(frame.step).filter(it => match it.reason {
      :rejoined_for_good => galaxies.next(it.from, frame.step) is none
      else => not galaxies.reaches(it.since, frame.step)
    })

    galaxies.reprieves_by_step.push((frame.step, final))
    infallers = universe.groups().filter(group => {
      galaxies.reaches(group.id.step, frame.step) and is_infaller(galaxies, group, frame.step)
    })

    links = add_open_reprieves(edit galaxies, infallers, frame.step)
    linked = galaxies.pasts(galaxies.reprieves(frame.step) + links, infallers)
    debris = find_debris(galaxies, linked, infallers, frame.step)
    galaxies.debris_by_step.push((frame.step, debris))
  }

  galaxies
}

pub fn Galaxies.between(self, from: Int, to: Int) -> List<Frame> {
  @universe.frames.filter(frame => from < frame.step < to)
}

pub fn Galaxies.reaches(self, from: Int, to: Int) -> Bool {
  from < to and (to - from <= @universe.max_gap or @between(from, to).is_empty())
}

// Where the clump is seen again, up to the step `until`.
pub fn Galaxies.next(self, group: Group, until: Int) -> Group? {
  @sightings.last_where(seen => seen.from == group and seen.to.id.step <= until)?.to
}

pub fn Galaxies.previous(self, group: Group, until: Int) -> Group? {
  @sightings.first_where(seen => seen.to == group and @next(seen.from, until) == group)?.from
}

// Its particles, without those of the galaxies that are known to have come out by `until`.
pub fn Galaxies.own(self, group: Group, until: Int, apart_from: [Group] = []) -> Particles {
  var own = group.set()
  for seen in @sightings {
    if apart_from.has(seen.from) { continue }
    if seen.from.id.step < group.id.step < seen.to.id.step <= until {
      own = own.difference(seen.carried)
    }
  }

  for it in @reprieves(until) {
    if apart_from.has(it.from) { continue }
    if it.from.id.step < group.id.step < it.to.id.step { own = own.difference(it.carried) }
  }

  own
}

// Whether most of the clump is known by `until` to belong to galaxies that are older than its own.
pub fn Galaxies.is_scrap(self, group: Group, until: Int) -> Bool {
  var first = copy group, lent = Particles()
  leavers = @sightings.filter(seen => seen.abandons.has(group) and seen.to.id.step <= until)
  while @sightings.first_where(seen => seen.to == first) is some(before) {
    if leavers.any(leaver => leaver.from == before.from) { break }
    first = before.from
  }

  for seen in @sightings {
    if seen.from.id.step < first.id.step and group.id.step < seen.to.id.step <= until {
      lent = lent.union(seen.carried)
    }
  }

  for it in @reprieves(until).filter(it => it.reason == :survival) {
    if it.to == first and leavers.is_empty() { return false }
    if it.from.id.step < first.id.step and group.id.step < it.to.id.step {
      lent = lent.union(it.carried)
    }
  }

  is_most(held(group, lent), group.particles.size)
}

// The guests that could still come out at a step.
fn Galaxies.guests(self, group: Group, step: Int) -> List<Guest> {
  all = @sightings.filter(seen => seen.to == group).flat_map(seen => seen.guests)
  all.filter(guest => step - guest.from.id.step <= @universe.max_gap)
}

fn Galaxies.without_guests(self, group: Group, own: Particles, step: Int) -> Particles {
  var rest = copy own
  for guest in @guests(group, step) { rest = rest.difference(guest.core) }
  if rest.is_empty() { own } else { rest }
}

pub fn Galaxies.core(self, group: Group, own: Particles) -> Particles {
  next = @universe.frames.first_where(frame => frame.step > group.id.step) else return own
  @without_guests(group, own, next.step)
}

// The host that had most of a clump just before, if a quarter of the clump is that host's core.
pub fn Galaxies.host_of_part(self, part: Group) -> Group? {
  before = try @universe.frames.last_where(frame => frame.step < part.id.step)
  before.groups.first_where(host => {
    is_most(host.shared(part), part.particles.size)
      and 4 * held(part, @core(host, host.set())) >= part.particles.size
  })
}

pub fn Galaxies.reprieves(self, until: Int) -> List<Reprieve> {
  @reprieves_by_step.last_where(entry => entry.0 <= until)?.1 else []
}

pub fn Galaxies.debris(self, until: Int) -> List<Debris> {
  @debris_by_step.last_where(entry => entry.0 <= until)?.1 else []
}

// The clump that a piece has brought a quarter of its core back to.
pub fn Galaxies.rejoined(self, piece: Group, until: Int) -> Group? {
  @reprieves(until).first_where(it => it.from == piece and it.reason == :rejoined_for_good)?.to
}

// Each clump's main progenitor so far, given the links of the unmatched ones and the infallers.
pub fn Galaxies.pasts(self, links: [Reprieve], infallers: [Group] = []) -> Pasts {
  var pasts = Pasts()
  for link in links.sorted_by(it => (it.shared, it.from.id.step, -lowest(it.from))) {
    if @next(link.from, Int.max_value()) == link.scrap { pasts[link.to.id] = link.from }
  }

  for seen in @sightings {
    if infallers.has(seen.from) { continue }
    if @next(seen.from, Int.max_value()) == seen.to { pasts[seen.to.id] = seen.from }
  }

  pasts
}

pub fn line_of(group: Group, pasts: Pasts) -> List<Group> {
  var line = List.filled(1, group)
  while pasts.get(line[0].id) is some(before) { line.insert(0, before) }
  line
}

fn Galaxies.parent(self, seen: Sighting, pasts: Pasts) -> Group? {
  @universe.parent(line_of(seen.from, pasts)[0], seen.to.id.step)
}

// The parent that a galaxy would have, but for a lone galaxy that fell into it as it split off.
fn Galaxies.possible_parent(self, latest: Sighting, pasts: Pasts) -> Group? {
  if not latest.returners.is_empty() { return none }
  line = line_of(latest.from, pasts)
  for group in reverse line[1..] {
    seen = try @sightings.first_where(it => it.to == group and it.returners.is_empty())
    if latest.to.id.step - seen.from.id.step > @universe.max_gap { return none }
    if seen.is_alike or not seen.guests.is_empty() { continue }
    if is_most(group.shared(seen.from), group.particles.size) { continue }
    if @universe.parent(group, latest.to.id.step) is some(parent) { return parent }
  }

  none
}

fn was_inside(group: Group, host: Group) -> Bool {
  group.id.step < host.id.step and is_most(host.shared(group), group.particles.size)
}

// A piece gives way to its parent's line, if that would otherwise merge with it.
fn Galaxies.heir(
  self,
  winner: Sighting,
  parent: Group?,
  offers: [Offer],
  pasts: Pasts,
) -> Sighting {
  step = winner.to.id.step
  parents = offers.filter(offer => {
    share = held(offer.to, offer.core)
    before = @between(offer.from.id.step, step).flat_map(frame => frame.groups)
    is_largest = 10 * share >= offer.core.size and before.all(it => held(it, offer.core) < share)
    offer.to == winner.to
      and offer.can_win
      and (offer.has_reemerged or offer.has_core() or is_largest)
      and line_of(offer.from, pasts).any(it => it == parent)
      and not was_inside(offer.from, winner.from)
      and (winner.returners.is_empty() or not was_inside(winner.from, offer.from))
  })

  best = ranked(parents).first() else return winner
  heir = accept(best, offers)
  @heir(heir, @parent(heir, pasts), offers, pasts)
}

fn Galaxies.had_rejoined(self, piece: Group, step: Int) -> Bool {
  @rejoined(piece, step - 1) is not none
    or @sightings.any(seen => seen.gave_way == piece and seen.to.id.step < step)
}

// A piece that has rejoined, or is doing so at this step, isn't a guest.
fn Galaxies.absorb_pieces(edit self, step: Int, pasts: Pasts) {
  for at in 0..@sightings.size {
    seen = @sightings[at]
    if seen.to.id.step != step { continue }
    @sightings[at].guests = seen.guests.filter(guest => {
      parent = @universe.parent(line_of(guest.from, pasts)[0], step)
      not @had_rejoined(guest.from, step) and line_of(seen.from, pasts).all(it => it != parent)
    })
  }
}

fn Galaxies.offers(self, frame: Frame) -> List<Offer> {
  missing = @universe.groups().filter(group => {
    @reaches(group.id.step, frame.step) and @next(group, frame.step) is none
  })

  var offers = List<Offer>(), taken = Particles()
  for from in missing.sorted_by(group => (group.id.step, lowest(group))) {
    is_back = @exact_returns.any(it => it.0 == from and it.1.id.step == frame.step)
    own = (if is_back { from.set() } else { @own(from, frame.step) }).difference(taken)
    core = @core(from, own)
    back = @reemerged_as(from, own, from.set().difference(taken), frame)
    to = back else closest(core, frame) else continue
    if back is not none { taken = taken.union(own.intersection(to.set())) }
    since = @between(from.id.step, frame.step).flat_map(between => between.groups)
    is_inside = @host_of_part(to) is not none
      and since.any(host => is_most(held(host, core), core.size))
      and not is_most(held(to, own), to.particles.size)
    can_win = back is not none or not (is_inside or @had_rejoined(from, frame.step))
    offers.push(Offer { from, to, own, core, has_reemerged: back is not none, can_win })
  }

  offers
}

fn Galaxies.reemerged_as(
  self,
  from: Group,
  own: Particles,
  whole: Particles,
  frame: Frame,
) -> Group? {
  skipped = @between(from.id.step, frame.step)
  if skipped.is_empty() { return none }

  body = @without_guests(from, own, frame.step)
  if frame.groups.first_where(to => comes_out(body, skipped, to)) is some(to) { return to }

  core = @core(from, own)
  was_seen = skipped
    .flat_map(between => between.groups)
    .any(group => is_most(held(group, whole), group.particles.size))

  was_lent = is_most(from.particles.size - own.size, from.particles.size)
  frame.groups.first_where(to => {
    is_taken = was_lent and skipped.any(between => between.groups.any(it => is_like(to.set(), it)))
    (own.is_empty() or is_most(held(to, core), core.size))
      and (comes_out(own, skipped, to)
        or (not was_seen and not is_taken and comes_out(whole, skipped, to)))
  })
}

// The sightings that follow a clump, before a step.
pub fn Galaxies.onward(self, from: Group, step: Int) -> List<Sighting> {
  so_far = @sightings.filter(seen => seen.to.id.step < step)
  var line = List<Sighting>(), end = copy from
  while so_far.last_where(seen => seen.from == end) is some(next) {
    line.push(next)
    end = next.to
  }

  line
}

// A clump that was matched with something unlike it can still reemerge, by its core.
fn Galaxies.reclaim(edit self, from: Group, frame: Frame) {
  line = @onward(from, frame.step)
  end = line.last()?.to else return
  if line[0].is_alike { return }
  if line.flat_map(seen => seen.returners).any(older => older.id.step < from.id.step) { return }
  if @sightings.any(
    seen => seen.from == end and seen.returners.any(it => it.id.step < from.id.step)
  ) {
    return
  }

  own = @own(from, frame.step - 1)
  (core, skipped) = (@core(from, own), @between(from.id.step, frame.step))
  in_between = skipped.flat_map(between => between.groups)
  if in_between.any(group => is_like(core, group) or is_like(from.set(), group)) { return }
  to = frame.groups.first_where(group => comes_out(core, skipped, group)) else return

  if edit @sightings.first_where(seen => seen.to == to) is some(rival) {
    if rival.from == end { rival.returners.push(from) }
    if not rival.returners.is_empty() { return }
  }

  @sightings.retain(seen => seen.to != to)
  @sightings.push(Sighting {
    from,
    to,
    carried: own.intersection(to.set()),
    returners: [from],
    abandons: line.map(seen => seen.to),
  })
}

// The clump that has come back exactly as this one, unless an older galaxy took some of it back.
fn Galaxies.original(self, to: Group) -> Group? {
  earlier = @universe.groups().filter(group => @reaches(group.id.step, to.id.step))
  from = try earlier.last_where(group => group.set() == to.set())
  step = from.id.step
  left_at = @exact_returns.first_where(it => it.1 == from).map(it => it.0.id.step) else step
  on_its_way = @universe.groups().filter(group => left_at < group.id.step < step)
  was_taken = @own(from, to.id.step, on_its_way + @debris(to.id.step).map(it => it.group))
      != from.set()
    or @exact_returns.any(it => it.0.id.step < step < it.1.id.step and it.0.shared(from) > 0)
  if was_taken or @between(step, to.id.step).is_empty() { none } else { from }
}

// A clump that comes back exactly gets its line, unless an older one of that line has come back.
fn Galaxies.restore(edit self, from: Group, to: Group) {
  (before, now) = (@onward(from, to.id.step), @onward(from, to.id.step + 1))
  returners = (before + now).flat_map(seen => seen.returners)
  if before.is_empty() or returners.any(older => older.id.step < from.id.step) { return }

  if edit @sightings.first_where(seen => seen.to == to) is some(rival) {
    if not rival.returners.is_empty() and rival.from.id.step <= from.id.step { return }
    if rival.gave_way is some(piece) and piece.id.step <= from.id.step { return }
    if now.any(seen => seen.to == to) {
      rival.returners.push(from)
      return
    }
  }

  @sightings.retain(seen => seen.to != to)
  abandons = before.map(seen => seen.to)
  @sightings.push(Sighting { from, to, carried: to.set(), returners: [from], abandons })
}

fn is_like(particles: Particles, group: Group) -> Bool {
  is_most(held(group, particles), max(particles.size, group.particles.size))
}

pub fn comes_out(particles: Particles, skipped: [Frame], to: Group) -> Bool {
  rests = skipped.filter_map(frame => closest(particles, frame)?.set().difference(particles))
  is_like(particles, to) and rests.all(rest => not is_most(held(to, rest), rest.size))
}

fn Offer.has_core(self) -> Bool { is_most(held(@to, @core), @core.size) }

fn Offer.is_sighting(self) -> Bool {
  @has_reemerged or @has_core() or is_most(held(@to, @own), min(@own.size, @to.particles.size))
}

fn ranked(offers: [Offer]) -> List<Offer> {
  offers.sorted_by(offer => {
    brought = held(offer.to, if offer.has_core() { offer.own } else { offer.core })
    (-brought, -offer.from.id.step, lowest(offer.from))
  })
}

// Chooses among the offers for one clump, which are oldest first.
fn best_of(offers: [Offer]) -> Offer? {
  offers.first_where(offer => offer.has_reemerged) else ranked(offers).first()
}

fn accept(best: Offer, offers: [Offer]) -> Sighting {
  carried = best.own.intersection(best.to.set())
  var guests = List<Guest>()
  for other in offers.filter(offer => offer.to == best.to) {
    if other.from == best.from or other.has_reemerged or not other.has_core() { continue }
    step = other.from.id.step
    core = if step > best.from.id.step { other.core.difference(carried) } else { other.core }
    guests.push(Guest { from: other.from, core })
  }

  Sighting {
    from: best.from,
    to: best.to,
    carried,
    guests,
    is_alike: best.has_reemerged or is_like(best.own, best.to) or is_like(best.core, best.to),
    returners: if best.has_reemerged { [best.from] } else { [] },
  }
}

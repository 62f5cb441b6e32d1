// Small, unruly simulations. With so few particles, ties and near misses are common.

import random
import /labels { Clump, ClumpId }
import /mergertree { History }
import /selection { Selection }

pub data Group { id: ClumpId, particles: List<u64> }
pub data Frame { step: Int, groups: List<Group> }
pub data Universe { max_gap: Int, frames: List<Frame> }

const home_count = 5

// Each particle lives in one of a few homes, and each home that's noticed is a clump.
pub fn Universe.random(edit rng: random.Rng) -> Universe {
  var homes = List.filled_by(rng.between(4, 40), _ => rng.below(home_count))
  var frames = List<Frame>(), step = -5
  for _ in 0..rng.between(2, 12) {
    stir(edit homes, edit rng)
    step += rng.between(1, 2)
    frames.push(observe(step, homes, edit rng))
  }

  Universe { max_gap: rng.below(8), frames }
}

// Moves none, half or all of one home to another, and a few particles anywhere.
fn stir(edit homes: [Int], edit rng: random.Rng) {
  (from, to) = (rng.below(home_count), rng.below(home_count))
  share = F64(rng.below(3)) / 2.0
  for edit home in homes {
    if home == from and rng.chance(share) { home = to }
    if rng.chance(0.05) { home = rng.below(home_count) }
  }
}

// A poor clump finder, which blends some homes together and misses others.
fn observe(step: Int, homes: [Int], edit rng: random.Rng) -> Frame {
  seen_as = List.filled_by(home_count, home => if rng.chance(0.3) { rng.below(2) } else { home })
  everything = List.filled_by(homes.size, particle => u64(particle))
  var groups = List<Group>()
  for label in 0..home_count {
    particles = everything.filter(particle => seen_as[homes[Int(particle)]] == label)
    if particles.is_empty() or rng.chance(0.15) { continue }
    groups.push(Group { id: ClumpId { step, label }, particles })
  }

  Frame { step, groups }
}

// Its limits are often met exactly in a random universe, and each of them is often no limit at all.
pub fn random_selection(edit rng: random.Rng) -> Selection {
  first_step = rng.between(-12, 6)
  Selection {
    first_step,
    last_step: first_step + rng.below(40),
    min_mass: rng.below(2) * rng.below(16),
    min_ratio: F64(rng.below(2) * rng.below(13)) / 12.0,
  }
}

pub fn Group.set(self) -> Set<u64> { Set.of(@particles) }

pub fn Group.shared(self, other: Group) -> Int {
  @particles.count(particle => other.particles.has(particle))
}

pub fn Universe.groups(self) -> List<Group> { @frames.flat_map(frame => frame.groups) }

pub fn Universe.group(self, id: ClumpId) -> Group {
  @groups().first_where(group => group.id == id) else panic("no such clump")
}

// The clump of the snapshot before that had most of this one, if it's within the gap before `step`.
pub fn Universe.parent(self, first: Group, step: Int) -> Group? {
  before = try @frames.last_where(frame => frame.step < first.id.step)
  if step - before.step > @max_gap { return none }
  before.groups.first_where(group => 2 * group.shared(first) > first.particles.size)
}

pub fn Universe.until(self, step: Int) -> Universe {
  Universe { max_gap: @max_gap, frames: @frames.filter(frame => frame.step <= step) }
}

pub fn Universe.history(self) -> History {
  var history = History(u64(@max_gap))
  for frame in @frames { frame.add_to(edit history) }
  history
}

pub fn Universe.ended_history(self) -> History {
  var history = @history()
  history.end_run()
  history
}

pub fn Frame.add_to(self, edit history: History) {
  clumps = @groups.map(group => Clump { label: group.id.label, particles: group.particles })
  history.add_snapshot(@step, clumps)
}

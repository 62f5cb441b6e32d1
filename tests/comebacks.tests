// Finds the clumps that come back in random universes, by their particles alone, and expects each
// to keep its line.

import random
import ./universes { Frame, Group, Universe }
import /mergertree { History }

// Any clump that's mostly made of its particles counts. So a blend that comes apart, and then
// merges for real, doesn't pass for one that was hidden.
fn next_seen(group: Group, universe: Universe) -> Group? {
  universe.groups().first_where(later => {
    0 < later.id.step - group.id.step <= universe.max_gap
      and 2 * later.shared(group) > later.particles.size
  })
}

// Whether `after` has most of the rest of any clump that held some of `before`.
fn brings_a_host(before: Group, between: Frame, after: Group) -> Bool {
  between.groups.any(host => {
    rest = host.particles.filter(particle => not before.particles.has(particle))
    host.shared(before) > 0 and 2 * rest.count(it => after.particles.has(it)) > rest.size
  })
}

// Whether some of the clump's particles are those of an older galaxy, which was missing from its
// snapshot, and either came back or still had time to at `step`. Then it's a blend.
fn is_blend(group: Group, step: Int, universe: Universe, history: History) -> Bool {
  universe.groups().any(older => {
    if older.id.step >= group.id.step or older.shared(group) == 0 { return false }
    if history.fate(older.id) == :continued and history.descendant(older.id) is some(next) {
      if next.step > group.id.step { return true }

      // One that lost most of itself to this clump is still looked for, though it has survived.
      if 2 * older.shared(group) <= older.particles.size { return false }
    }

    step - older.id.step <= universe.max_gap
  })
}

// Whether it's a piece, and `after` was found to be on its parent's line in time.
fn rejoins(group: Group, after: Group, universe: Universe) -> Bool {
  history = universe.until(after.id.step).history()
  first = universe.group(history.main_line(group.id)[0])
  universe.parent(first, after.id.step) is some(parent)
    and history.main_line(after.id).has(parent.id)
}

// It goes straight to `after`, unless it was never hidden, being a larger clump's main progenitor.
fn expect_to_keep_its_line(group: Group, after: Group, history: History) {
  expect history.fate(group.id) == :continued
  next = history.descendant(group.id) else panic("a clump that continued has a descendant")
  expect next == after.id or next.step < after.id.step
  expect history.main_line(next).ends_with([group.id, next])
}

test "a clump that's next seen unchanged, within the gap, hasn't merged" (seed: u64) {
  var rng = random.new(seed)
  universe = Universe.random(edit rng)
  history = universe.history()
  for group in universe.groups() {
    after = next_seen(group, universe) else continue
    if after.particles != group.particles { continue }
    expect history.fate(group.id) is not :merged | :merging

    // A line has only one clump before `after`, and an older galaxy has the first claim to be it.
    line = history.main_line(after.id)
    if line.size > 1 and line[line.size - 2].step < group.id.step { continue }
    expect_to_keep_its_line(group, after, history)
  }
}

test "a clump that mostly comes back, without its hosts, keeps its line" (seed: u64) {
  var rng = random.new(seed)
  universe = Universe.random(edit rng)
  history = universe.history()
  for group in universe.groups() {
    after = next_seen(group, universe) else continue
    skipped = universe.frames.filter(frame => group.id.step < frame.step < after.id.step)
    if skipped.is_empty() or 2 * after.shared(group) <= group.particles.size { continue }
    if skipped.any(between => brings_a_host(group, between, after)) { continue }
    if is_blend(group, after.id.step, universe, history) { continue }
    if rejoins(group, after, universe) and history.fate(group.id) is :rejoined | :continued {
      continue
    }

    expect_to_keep_its_line(group, after, history)
  }
}

fn are_alike(first: Group, second: Group) -> Bool {
  2 * first.shared(second) > max(first.particles.size, second.particles.size)
}

// Lines can't fork or join, so two comebacks can't both be kept if they end in the same clump, or
// if one starts from a clump that the other's line goes through.
fn has_rival(group: Group, after: Group, groups: [Group], history: History) -> Bool {
  line = history.main_line(after.id)
  ends_there = groups.any(other => {
    line.has(other.id)
      and 2 * after.shared(other) > after.particles.size
      and other.id.step < after.id.step - 1
  })

  ends_there or groups.any(later => {
    past = history.main_line(later.id)
    group.id.step < later.id.step <= after.id.step and past.has(group.id) and groups.any(older => {
      older.id.step < group.id.step
        and past.has(older.id)
        and not are_alike(older, group)
        and 2 * later.shared(older) > later.particles.size
    })
  })
}

// Unlike the tests above, this isn't content with a link to some clump in between.
test "a galaxy that comes back has its own past, whatever was seen of it in between" (seed: u64) {
  var rng = random.new(seed)
  universe = Universe.random(edit rng)
  (history, groups) = (universe.history(), universe.groups())
  for group in groups {
    after = groups.first_where(later => {
      0 < later.id.step - group.id.step <= universe.max_gap and are_alike(group, later)
    }) else continue

    skipped = universe.frames.filter(frame => group.id.step < frame.step < after.id.step)
    if skipped.is_empty() or skipped.any(between => brings_a_host(group, between, after)) {
      continue
    }

    if is_blend(group, skipped[0].step, universe, history) { continue }

    expect history.main_line(after.id).has(group.id)
      or has_rival(group, after, groups, history)
      or rejoins(group, after, universe)
  }
}

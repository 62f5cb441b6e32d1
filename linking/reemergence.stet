// Tells whether a galaxy that was missing or hidden has come out again as some clump.

part of search

// Returns the index of the clump that the seeker has reemerged as.
fn Search.reemergence(self) -> Int? {
  claim if result is some(index) { @snapshot.shares(index, @seeker.members) }
  claim if result is some(index) { fills(@seeker.members, @snapshot.members[index]) }
  claim every index: Int {
    if @is_back(index) { result == index }
  }

  (snapshot, skipped) = (@snapshot, @seeker.skipped)
  if skipped.is_empty() { return none }

  // A guest that has run out of time is part of its host. The others can come out by themselves.
  waiting = @seeker.guests.filter(guest => is_within_gap(@max_gap, guest.step, snapshot.step))
  body = core_of(@own, waiting)
  most = snapshot.top_holder(body)
  prove every index: Int {
    if @is_back(index) { body == @seeker.members and most?.index == index }
  } by {
    // No other clump can hold more than the one that holds most of it.
    majority_is_top(snapshot, body, index)
  }

  if most is some(found) and is_reemergence(body, skipped, snapshot, found.index) {
    return found.index
  }

  // With its core, it can also come back with those guests.
  if @top is some(top)
      and @has_core(top.index)
      and is_reemergence(@own, skipped, snapshot, top.index) {
    return top.index
  }

  // What looked like visitors may belong to the seeker after all, even if that's all of it, so it
  // can also come back whole.
  whole = without(@seeker.members, @taken_back)
  index = try snapshot.top_holder(whole)?.index
  is_whole = (@own.is_empty() or @has_core(index))
    and is_reemergence(whole, skipped, snapshot, index)
    and not skipped.any(between => dominates_a_clump(whole, between))
  if not is_whole or @belongs_to_another(index) { return none }
  proof whole_fills(whole, @seeker.members, snapshot.members[index])
  index
}

// Whether most of the seeker has gone back to other galaxies, and the clump at `index` is like one
// that has been seen since. Then it's that galaxy, even if little is left of it but the seeker.
fn Search.belongs_to_another(self, index: Int) -> Bool {
  is_most(@seeker.members.size - @own.size, @seeker.members.size)
    and @seeker.skipped.any(between => lookalike(@snapshot.members[index], between) is not none)
}

// For a clump that already has a match. Returns the index that its core reemerges at, and the match
// for that, unless something like it has been seen in between.
pub fn Seeker.find_reemergence(self, snapshot: Snapshot) -> (Int, Match)? {
  claim if result is some((index, found)) {
    @could_make(found, snapshot, index)
      and found.guests.size == 0
      and has_no_lookalike(@members, @skipped)
  }

  core = core_of(@particles, @guests)
  index = try lookalike(core, snapshot)
  if @skipped.any(between => lookalike(core, between) is not none) { return none }
  if @skipped.any(between => lookalike(@members, between) is not none) { return none }
  if not is_reemergence(core, @skipped, snapshot, index) { return none }
  (index, @reemerge_as(snapshot, index, @particles))
}

// Whether the particles reemerge in any of the snapshots that follow theirs.
pub fn ever_reemerges(before: [u64], later: [Snapshot]) -> Bool {
  claim result or never_comes_back(before, later)

  for at, snapshot in later {
    if lookalike(before, snapshot) is some(index)
        and is_reemergence(before, later[..at], snapshot, index) {
      return true
    }
  }

  false
}

// A missing clump has reemerged as another if most of it makes up most of that one, which has come
// apart from every host that it was in. Without the last test, the remnant of a merger of equals
// would pass for either of them as soon as it shed a particle of the other.
fn is_reemergence(before: [u64], skipped: [Snapshot], snapshot: Snapshot, index: Int) -> Bool {
  claim if result and has_no_repeats(before) { fills(before, snapshot.members[index]) }
  claim if comes_back(before, skipped, snapshot.members[index]) { result }

  after = snapshot.members[index]
  prove if has_no_repeats(before) {
    snapshot.count_held(index, before) <= after.count(particle => before.has(particle))
  } by {
    shared_both_ways(before, after)
  }

  is_most_of_both(snapshot.count_held(index, before), before, after)
    and not skipped.any(between => brings_host_along(before, between, after))
}

// Whether `after` has most of the other particles of the clump that `before` was in.
fn brings_host_along(before: [u64], between: Snapshot, after: [u64]) -> Bool {
  claim if result {
    any host in between.members {
      not are_apart(host, before) and not leaves_behind(before, host, after)
    }
  }

  host = between.top_holder(before) else return false
  brought = between.count_held(host.index, without(after, Set.of(before)))
  prove brought == after.count(
    particle => between.members[host.index].has(particle) and not before.has(particle)
  )
  prove host.shared == before.count(particle => between.members[host.index].has(particle))
  prove not are_apart(between.members[host.index], before)
  is_most(brought, between.members[host.index].size - host.shared)
}

// Whether the particles make up most of any clump. A blend that has come apart like that isn't
// coming back whole when its galaxies meet again, or when the largest of them is next seen.
fn dominates_a_clump(particles: [u64], snapshot: Snapshot) -> Bool {
  snapshot.count_by_holder(particles)
    .any((index, shared) => is_most(shared, snapshot.members[index].size))
}

// Returns the clump that has most of the particles, and is mostly made of them.
fn lookalike(particles: [u64], snapshot: Snapshot) -> Int? {
  claim every index, clump in snapshot.members { are_alike(particles, clump) == (result == index) }

  prove every index, clump in snapshot.members {
    if are_alike(particles, clump) and snapshot.top_holder(particles) returns most {
      most?.index == index
    }
  } by {
    majority_is_top(snapshot, particles, index)
  }

  top = try snapshot.top_holder(particles)
  if is_most_of_both(top.shared, particles, snapshot.members[top.index]) { top.index } else { none }
}

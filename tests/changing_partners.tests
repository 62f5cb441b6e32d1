// A crowded cluster, in which galaxies go from one blend straight into another. The only limit is
// that each is seen by itself at least once in every gap.

import random
import ./scenes { catalog, fate, line, play }
import ./staging { Finder, Galaxy, blend, make_galaxies }
import ./universes { Frame, Universe }
import /labels { ClumpId }

// A galaxy has to be seen by itself by `deadline`. A remnant hasn't been yet.
data Member { galaxy: Galaxy, deadline: Int, last_alone: ClumpId? }

type Cluster {
  max_gap: Int,
  members: List<Member>,
  frames: List<Frame> = [],
  // Each pair is two clumps in which one galaxy was seen by itself, with no merger in between.
  returns: List<(ClumpId, ClumpId)> = [],
  merger_count: Int = 0,
}

// Adds a snapshot, in which the galaxies that have time are in new parties of up to `largest`.
fn Cluster.advance(edit self, largest: Int, edit rng: random.Rng) {
  step = @frames.size
  rng.shuffle(edit @members)
  var free = @members.filter(member => member.deadline > step)
  var parties = @members.filter(member => member.deadline <= step).map(due => List.filled(1, due))
  while not free.is_empty() {
    parties.push(free.split_off(max(0, free.size - rng.between(1, largest))))
  }

  @members.clear()
  var seen = List<Galaxy>()
  for party in parties {
    galaxy = blend(party.map(member => member.galaxy))
    deadline = party.map(member => member.deadline).min() else panic("a party isn't empty")
    if party.size == 1 and deadline > step and rng.chance(0.3) {
      @members.extend(party)  // The clump finder misses it.
      continue
    }

    seen.push(galaxy)
    if party.size == 1 {
      id = ClumpId { step, label: galaxy.label }
      if party[0].last_alone is some(before) { @returns.push((before, id)) }
      @members.push(Member { galaxy, deadline: step + @max_gap, last_alone: id })
    } else if rng.chance(0.1) {
      @merger_count += party.size - 1
      @members.push(Member { galaxy, deadline, last_alone: none })
    } else {
      @members.extend(party)
    }
  }

  Finder.noisy.observe(edit @frames, seen, edit rng)
}

// This fails on about 1 seed in 700, such as 1722 and 2821, for a fault in the library. In those
// histories, galaxies go from blend to blend several times, and the finder misses a few of their
// particles. A blend of galaxies that all come out again is then called merged, and once in a while
// one of them also loses its line. With no particle missed, the count is right. The next test has a
// small example.
test "galaxies that change partners keep their lines, and only real mergers count" (seed: u64) {
  var rng = random.new(seed)
  max_gap = rng.between(3, 6)
  members = make_galaxies(edit rng).map(galaxy => Member { galaxy, deadline: 0, last_alone: none })
  var cluster = Cluster { max_gap, members }
  for _ in 0..9 { cluster.advance(3, edit rng) }

  // They stay apart for long enough that every merger is settled.
  for _ in 0..max_gap + 1 {
    for edit member in cluster.members { member.deadline = 0 }
    cluster.advance(1, edit rng)
  }

  universe = Universe { max_gap, frames: cluster.frames }
  history = universe.history()
  for (before, after) in cluster.returns {
    expect history.fate(before) == :continued and history.main_line(after).has(before)
  }

  fates = universe.groups().map(group => history.fate(group.id))
  expect fates.count(it => it == :merged) == cluster.merger_count and not fates.has(:merging)
}

// README.md gives this limit. All three come out, and X30 merges by the three particles of its own
// that are left, which the finder had missed before.
test "a blend can merge by a few missed particles, if its galaxies keep changing partners" {
  scene = """
    A:0-97 B:100-197 C:200-298 |
    X:1-98,100-198 C:201-298 |
    A:0-98 Y:100-197,200-298 |
    X:0-98,100-198 C:200-298 |
    Z:0-98,200-298 B:101-198 |
    A:0-98 B:100-198 C:200-298
    """

  expect catalog(play(50, scene, :settled)) == "X30 into B50 at 98:3"
}

// These are the cases that the staged cluster found, and others like them.
test "a blend that came apart doesn't take its galaxies back when they meet again" {
  history = play(40, """
    A:0-98 C:100-198 D:200-399 |
    X:0-98,100-198 D:200-399 |
    C:100-198 D:0-98,200-399 |
    X:0-98,100-198 D:200-399 |
    A:0-98 C:100-198 D:200-399
    """)

  expect line(history, "A40") == "A0 X10 A40" and line(history, "C40") == "C0 C20 X30 C40"
}

test "a host doesn't follow its guests when it leaves them for another galaxy" {
  history = play(30, """
    A:0-99 B:100-189 C:200-289 D:300-599 |
    X:0-189,200-289 D:300-599 |
    Y:100-189,200-289 D:0-99,300-599 |
    A:0-99 B:100-189 C:200-289 D:300-599
    """)

  expect line(history, "A30") == "A0 X10 A30" and line(history, "B30") == "B0 Y20 B30"
}

test "a host doesn't follow its guests when it goes missing" {
  between = each("Y:100-189,200-289", "Y:99-189,200-289")
  history = play(30, """
    A:0-99 B:100-189 C:200-289 |
    X:0-189,200-289 |
    {between} |
    A:0-99 B:100-189 C:200-289
    """)

  expect line(history, "A30") == "A0 X10 A30" and line(history, "B30") == "B0 Y20 B30"
}

test "two galaxies that blend after leaving others don't make a merger" {
  history = play(30, """
    A:0-299 B:300-399 C:400-498 D:500-598 |
    A:0-299 B:300-498,900-901 D:500-598 |
    A:0-299,400-498 B:300-399,500-598,902 |
    A:0-299 B:300-399,902 C:400-498 D:500-598
    """)

  expect line(history, "B30") == "B0 B10 B20 B30" and line(history, "D30") == "D0 D10 D30"
}

test "a galaxy that comes out hasn't merged, though its guest left to merge with another" {
  history = play(30, """
    C:0-99 E:100-198 A:200-599 D:600-899 |
    C:0-99 A:100-198,200-599 D:600-899 |
    C:0-198 A:200-599 D:600-899 |
    A:100-198,200-599 D:0-99,600-899 |
    C:0-89 A:100-198,200-599 D:90-99,600-899
    """)

  expect line(history, "C40") == "C0 C10 C20 C40"
}

test "a host and its guest can part, and merge with different galaxies" {
  last = "C:100-198,200-499 D:0-97,500-699"
  history = play(30, """
    A:0-99 B:100-198 C:200-499 D:500-699 |
    X:0-198 C:200-499 D:500-699 |
    {last} |
    {last} |
    {last}
    """)

  expect fate(history, "X10") == "merged D20" and fate(history, "B0") == "merged C20"
}

test "a remnant can reemerge without the galaxy that it began as, once the others have merged" {
  history = play(20, """
    A:0-99 B:100-189 C:200-279 H:300-999 |
    X:0-189,200-279 H:300-999 |
    H:0-189,200-279,300-999 |
    Y:100-189,200-279 H:0-99,300-999
    """)

  expect fate(history, "X10") == "continued Y30"
}

test "a host doesn't reemerge as a clump that has its guest and only a few of its own particles" {
  history = play(40, """
    C:0-99 A:100-198 D:200-298 |
    X:0-198 D:200-298 |
    D:200-298 |
    Y:97-298 |
    C:0-99 A:100-198 D:200-298
    """)

  expect line(history, "C40") == "C0 X10 C40"
}

test "two guests that leave together aren't a piece because some of their particles were missed" {
  history = play(30, "A:0-99 B:100-189 C:200-289 | X:0-299 | A:0-99 Y:100-299 | A:0-99 Y:100-299")

  expect line(history, "Y30") == "B0 Y20 Y30" and fate(history, "C0") == "merged Y20"
}

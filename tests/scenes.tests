// A short way to write histories. A scene has snapshots at steps 0, 10, 20 and so on, with "|"
// between them. The snapshot "A:0-9,20 B:10-19" has two clumps, which are labeled by letters, and
// "B30" is the clump B at step 30.

import /labels { Clump, ClumpId }
import /mergertree { History }
import /reports { Merger }
import /selection { Selection }

pub const everything = Selection {
  first_step: Int.min_value(),
  last_step: Int.max_value(),
  min_mass: 0,
  min_ratio: 0.0,
}

// What happens after a scene's last snapshot.
pub type Finish =
  | running
  | ended
  // The run goes on, with that snapshot this many more times.
  | repeated(Size)
  // Nothing is left to wait for. The test is run for each way to get there, which are to end the
  // run, and to repeat that snapshot ten more times.
  | settled

// Returns the history of a scene.
pub fn play(max_gap: u64, scene: Str, finish: Finish = :running) -> History {
  var history = History(max_gap)
  snapshots = scene.split('|').list()
  for at, snapshot in snapshots { add(edit history, 10 * at, snapshot) }

  way = if finish == :settled { each(Finish.ended, Finish.repeated(10)) } else { finish }
  if way == :ended { history.end_run() }
  if way is :repeated(times) {
    last = snapshots.size - 1
    for at in last + 1..=last + times { add(edit history, 10 * at, snapshots[last]) }
  }

  history
}

pub fn add(edit history: History, step: Int, snapshot: Str) {
  clumps = snapshot.words().map(word => (Int(word[0]), parse_particles(word[2..])))
  history.add_snapshot(step, clumps.map(clump => Clump { label: clump.0, particles: clump.1 }))
}

fn parse_particles(ranges: Str) -> List<u64> {
  var particles = List<u64>()
  for range in ranges.split(',') {
    (first, last) = range.cut('-')
    end = number(last else first)

    // Thorough testing damages scenes, and a huge range would just use up time and memory.
    if end > 10_000 { panic("a scene has too many particles") }
    for particle in number(first)..=end { particles.push(u64(particle)) }
  }

  particles
}

fn number(text: Str) -> Int { text.to_int() else panic("a scene has a bad number") }

pub fn id(text: Str) -> ClumpId { ClumpId { step: number(text[1..]), label: Int(text[0]) } }

pub fn name(clump: ClumpId) -> Text { "{Char(u8(clump.label))}{clump.step}" }

pub fn line(history: History, clump: Str) -> Text {
  history.main_line(id(clump)).map(name).join(" ")
}

// Describes a clump's fate and descendant, as in "merged A10".
pub fn fate(history: History, clump: Str) -> Text {
  word = history.fate(id(clump)).name
  if history.descendant(id(clump)) is some(descendant) { "{word} {name(descendant)}" } else { word }
}

// Describes a galaxy's mergers, and then its pending ones, as in "B0 into A10 at 100:30".
pub fn mergers(history: History, clump: Str) -> Text {
  describe(history.mergers(id(clump)) + history.pending_mergers(id(clump)))
}

pub fn catalog(history: History, selection: Selection = everything) -> Text {
  describe(history.merger_catalog(selection))
}

fn describe(all: [Merger]) -> Text {
  described = all.map(merger => {
    masses = "{merger.primary_mass}:{merger.secondary_mass}"
    "{name(merger.secondary)} into {name(merger.remnant)} at {masses}"
  })

  described.join(", ")
}

pub fn masses(history: History, clump: Str) -> List<Int> {
  history.growth(id(clump)).map(entry => entry.mass)
}

// Describes a galaxy's flybys, as in "B0 through A10".
pub fn flybys(history: History, clump: Str) -> Text {
  history.flybys(id(clump)).map(it => "{name(it.visitor)} through {name(it.host)}").join(", ")
}

pub fn galaxies(history: History, selection: Selection = everything) -> List<Int> {
  history.rate_table(selection).map(row => row.galaxies)
}

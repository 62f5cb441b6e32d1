# mergertree

A library for C that builds the family tree of a simulation's galaxies. You give it the particle
identifiers of each snapshot's clumps, numbered any way you like. It works out which galaxies
continued, which merged and which only passed through each other. It uses no files.

## Build it, and run the demo

    stet release mergertree.stet --lib c -o dist/c
    cc -O2 -iquote dist/c hosts/c/demo.c dist/c/mergertree_rt.c dist/c/libmergertree.a \
      -pthread -lm -o dist/demo
    dist/demo

[The demo](hosts/c/demo.c) is a toy simulation with a merger and a flyby, and
[this is what it prints](hosts/c/demo.expected). Build your own program the same way:

```c
#include "mergertree.h"
#include <stdio.h>

int main(void) {
  uint64_t ids[] = {1, 2, 3, 4, 5, 6};
  mergertree_Clump apart[] = {{.label = 0, .particles = {ids, 4}},
                              {.label = 1, .particles = {ids + 4, 2}}};
  mergertree_Clump together[] = {{.label = 7, .particles = {ids, 6}}};
  mergertree_ClumpSlice snapshots[] = {{apart, 2}, {together, 1}, {together, 1}};

  mergertree_History history;
  mergertree_History_new(20, &history);  // Two sightings of a clump may be 20 steps apart.
  for (int i = 0; i < 3; i++) {
    mergertree_NothingOrBadSnapshot added =
        mergertree_History_add_snapshot(&history, 10 * i, snapshots[i]);
    if (added.kind != mergertree_NothingOrBadSnapshot_ok) return 1;
  }

  mergertree_ClumpId galaxy = {.step = 20, .label = 7};
  mergertree_MergerListOrUnknown mergers = mergertree_History_mergers(&history, &galaxy);
  if (mergers.kind != mergertree_MergerListOrUnknown_ok) return 1;
  for (size_t i = 0; i < mergers.ok.size; i++) {
    printf("mass ratio %g\n", mergers.ok.data[i].mass_ratio);  // mass ratio 0.5
  }

  mergertree_drop_MergerList(&mergers.ok);
  mergertree_drop_History(&history);
}
```

## Calls

Each begins with `mergertree_History_`, and dist/c/mergertree.h has the details. A clump is named by
its snapshot's time step and your label for it.

| Call | What it does |
|-|-|
| `new` | Starts a history, with the allowed gap in time steps |
| `add_snapshot` | Adds a snapshot at any step, and relinks around it. It refuses an empty clump, and a repeated step, label or particle. See also [Ending a run](#ending-a-run) |
| `end_run` | Says that the simulation has stopped, so that nothing waits for the gap |
| `fate` | Says whether a clump `continued`, `merged`, `rejoined` or `dissolved`, or is still `merging` or `undecided` |
| `descendant` | Returns the later clump that it became, if there is one |
| `main_line` | Lists its main ancestors, oldest first, and then the clump itself |
| `growth` | Lists its mass along that line |
| `mergers` | Lists the galaxies that joined that line, with their mass ratios and peak ratios |
| `pending_mergers` | Lists those that fell in so recently that they may yet come out |
| `flybys` | Lists the times that it passed through a galaxy, or one passed through it |
| `merger_catalog` | Lists the selected mergers of the whole history, on any line, but no pending ones |
| `rate_table` | Counts the selected mergers, pending mergers and galaxies of each snapshot |

Free each list, and the history, with its `mergertree_drop_` function. Several threads may query a
history, but not while one adds to it or ends it. Running out of memory aborts the process.

## Ending a run

Call `end_run` when your simulation stops. From then on nothing waits for the gap, however large:

- A clump that was `merging` has `merged`. Its merger leaves the pending list, and is listed, selected
  and counted like any other.
- A clump that was `undecided` has `dissolved`, unless it's in the last snapshot. Those are the run's
  final galaxies, and stay undecided.
- Every row of the table is final.

No descendant, main line, mass or flyby changes, and ending again does nothing. A history with no
snapshots refuses, with `no_snapshots`, and goes on as before.

*The limit:* a galaxy that's only passing through another at the end counts as merged.

You can still add snapshots. The history relinks as usual, and the run stays ended. But appending
never takes anything back, so a snapshot that's *later than the last* is refused, with
`changes_ended_run`, if it would change a merged or dissolved clump's fate, descendant or mass, or an
entry or a row under any selection. One galaxy that comes out again is enough, so in a busy run that's
nearly always. If you may carry the simulation on, don't end the run yet. A snapshot before the last
is never refused for that.

## Merger rates

A satellite is stripped before it merges, so each merger also has a *peak ratio*. The secondary's
peak is the heaviest clump of its main line. The primary's is the heaviest of its own line up to that
step, or its first clump if it begins later. The latest wins a tie, visitors don't count, and the
ratio is the smaller mass divided by the larger.

A *selection* picks the mergers whose remnant is in a range of steps, ends included, and has a least
mass, and whose peak ratio is at least a least ratio. This prints the major mergers per galaxy:

```c
mergertree_Selection major = {
    .first_step = INT64_MIN, .last_step = INT64_MAX, .min_mass = 100, .min_ratio = 0.25};
mergertree_RateRowListOrBadSelection table = mergertree_History_rate_table(&history, &major);
if (table.kind != mergertree_RateRowListOrBadSelection_ok) return 1;
for (size_t i = 0; i < table.ok.size; i++) {
  mergertree_RateRow row = table.ok.data[i];
  if (!row.is_final || row.galaxies == 0) continue;
  printf("step %lld: %g\n", (long long)row.step, (double)row.mergers / row.galaxies);
}

mergertree_drop_RateRowList(&table.ok);
```

For a rate, divide that by the time since the snapshot before.

- The table has a row for each snapshot in the range, oldest first. A row is *final* once there's a
  snapshot at least twice the gap after it, or the run has ended. Then appending doesn't change it.
- A row's galaxies are those with the least mass, among its clumps and the earlier ones whose
  descendant comes after it, which count at the mass that they had. It leaves out scraps, and the main
  line of a piece that has rejoined, as far back as the gap.
- The catalog is in order of the remnant's step and lowest particle, and then of the secondary's.
  Appending never changes or removes an entry. So in the rare case that a visitor comes out of a
  remnant after its merger is listed, the merger stays selected at the remnant's earlier mass.
- A selection is refused for `reversed_steps`, or else a `negative_mass`, or else a
  `ratio_out_of_range`, which is anything but a number from 0 to 1.

*The limits:* one wrongly large clump raises a peak. And a split just after a galaxy was hidden or
missing still counts as a merger, since a piece's parent has to be in the snapshot before.

## How clumps are linked

- A clump goes to the later clump that shares the most of its particles. Of several that go to the
  same one, the one that brings the most carries on the main line, unless it's a piece (see below).
  A tie between clumps of a snapshot goes to the one with the lowest particle identifier, and never
  by label.
- A clump that has vanished, or fallen into another, is looked for until the gap runs out. It has
  *reemerged* if more than half of it makes up more than half of a clump, and that clump has left
  behind at least half of the rest of each clump that hid it. It then gets that clump ahead of any
  rival, but for a parent's line that it's rejoining. Its particles don't count toward the mass of
  the galaxy that it passed through.
- A clump is also looked for if it went to one that's *unlike* it, which means that what they share
  is at most half of one of them. If its core reemerges off that line, the link moves there.
- A clump that comes back within the gap with *exactly* its particles gets its line back, whatever
  it went to in between.
- A clump is a *scrap* if more than half of it goes back to galaxies that were hidden before it was
  first seen, or whose link has moved away from it. It never merges, and is called dissolved unless
  it's seen again.
- While other galaxies are inside a clump and could still come out, it's followed by its *core*,
  which is the rest of its particles.
- That makes one exception to reemerging, since identifiers can't tell a recent remnant from a
  blend. If most of such a remnant comes out of a third galaxy, but most of its core stays behind,
  it counts as merged, and another of its galaxies carries on.

## What isn't a merger

Identifiers can't always settle these cases, so each has one simple rule, and a limit.

- **A brief split.** A galaxy with no past is a *piece* if more than half of its first clump was in
  one clump of the snapshot before, its *parent*. If it joins the parent's line no later than the gap
  after the parent, it has `rejoined`, and that line carries on, whichever brings more. Growth shows
  the dip, and the piece may still reemerge. Unless it does, it stays rejoined, and the galaxy is
  followed as if it had never split.

  *The limit:* a split that outlasts the gap is a merger, even if the piece keeps rejoining and
  reemerging. So are two pieces that join each other, and a piece of a piece that joins the first
  galaxy. If less than a quarter of a piece has rejoined, it can still merge elsewhere. If a piece
  has the main line, because it reemerged or seemed to have a past, it's the parent that has rejoined.
- **A dwarf or a visitor in a piece.** A galaxy that has fallen into another doesn't give a piece a
  past, unless it makes up more than half of it. So the piece rejoins, and the galaxy merges where it
  fell in, or comes out later.

  *The limit:* that holds even if the piece never rejoins. But if less than a quarter of the piece is
  the parent's core, it's taken for galaxies that have left together, and those can merge.
- **A flyby that's divided wrongly.** If two galaxies share a clump, and both come out exactly as they
  went in, they keep their lines. Any other clump in between that's mostly their particles, and has
  no past but such clumps, is *debris*. That's a scrap, though it may be called rejoined.

  *The limit:* one particle more or less, and only the other rules apply. They also apply to a clump
  that an older galaxy has taken particles back from, or whose line an older one has come back on,
  since that's taken for a blend or a wrong division that was repeated.
- **A stripped galaxy.** A galaxy that would otherwise merge *survives* as a clump within the gap
  that would otherwise have no past, if at least a quarter of its core makes up more than half of
  that clump. Of several, it takes the one with the most of its core, then the earliest, then the
  one with the lowest particle. That clump is no piece, and flybys and visitors are as for
  reemerging, which comes first.

  *The limit:* a remainder of less than a quarter is a new galaxy, and debris of a quarter or more
  hides a real merger. Even the next snapshot has to be within the gap, so a gap of 0 turns this
  rule off, as it does the first.
- **A stray.** A galaxy only merges if the remnant has at least a tenth of its core. Otherwise it has
  no descendant. It's `undecided` for as long as the merger would have been pending, and then
  `dissolved`. This holds with any gap.

  *The limit:* a real merger is missed if the clump finder loses over nine tenths of the galaxy. One
  particle still makes a merger for a galaxy of ten, and still carries on a line that no other does.
- **A scrap on the way in.** If less than a quarter of a galaxy's core is seen, and more than half
  then turns up in another galaxy within the gap, it merges there. What's seen of it until its gap
  runs out is debris, which makes no second merger, and isn't counted in the table.

  *The limit:* a galaxy of which a quarter is seen carries on as that, wherever the rest goes. A scrap
  that outlasts the gap is a new galaxy, and can merge again.

Who has a past is judged from the snapshots up to the end of a stripped galaxy's gap, and which line
carries on from those up to the joined clump. A link that moves later doesn't reopen either choice.

## Other limits

A poor snapshot can still cause these, with no warning:
- **A galaxy merges with itself** if a part is missed and then found apart, or if it splits and then
  passes through another galaxy, unless both come out exactly within the gap.
- **One merger counts twice** if the satellite splits or changes half of its particles just before,
  or if under a quarter of it is first seen apart once the rest is in the host.
- **A ratio is off** if a satellite falls into a piece, or into its host just as that splits, which
  can make a minor merger major. A merger into a piece is in the catalog, but not in the host's own
  list. A galaxy that crosses one host, and merges with another, adds to the first one's mass.
- **A remnant that's partly missed** can pass for the smaller galaxy reemerging. That one then gets
  the main line, and the merger is late.
- **A stripped galaxy merges** if what's left of it has a past by a weak link.
- **A few particles can decide** a line or a merger.
- **A clump can be called dissolved** though it's unchanged in the next snapshot, if an older clump
  reemerges as that one.

The gap is in time steps. If you give it in snapshots by mistake, flybys become mergers.

## Time and memory

A million particles in 10,000 galaxies, over 100 snapshots with a gap of 4 snapshots, take 30 to 100
seconds, depending on the machine, and about 4.3 GB, or 43 bytes for each particle of each snapshot.
The catalog of that history takes about half a second, and the table a second or two.
Time grows in proportion to the galaxies, but much faster with the gap, so keep that short. With no
limit on it, 400 galaxies that merge one by one over 400 snapshots take over a minute.

## What's proved, and what's tested

The proofs are about calls that return. That no call panics is only tested, and the indexes and
arithmetic that aren't proved safe are checked at run time.

**It isn't proved that a flyby or a brief split never makes a merger.** The rules below for
reemerging and for pieces each cover one clump's fate, and another clump of the same galaxy can still
be called merged. The limits above say when that happens.

The rules use three terms:
- A snapshot is *in reach* of an earlier one if it's the next, or is within the gap.
- Two clumps are *matched* if the linking takes them for the same galaxy, and doesn't later find
  the first one reemerging elsewhere. The proofs mostly take its word for which clumps those are.
- A clump's particle is *borrowed* if an older clump in reach had it, and that one isn't matched by
  then. So a blend or a recent remnant has borrowed particles.

Proved:
- **Input.** A snapshot is accepted exactly when it has a new step, no empty clump, and no repeated
  label or particle, except that one after the last of an ended run may still be refused. Which of
  those are refused is only tested. Each label of an accepted snapshot names just the particles that
  you gave it, and the other snapshots keep theirs. A refused snapshot changes nothing. A query fails
  exactly when its id names no clump.
- **Descendants.** A clump has at most one descendant, which is in a later snapshot in reach, and
  shares a particle with it. If it has none, then one of these holds:
  - No later clump in reach has any of its particles, apart from borrowed ones.
  - It's a stray: another clump carries on where it would have gone, and no later clump in reach has
    a tenth of it, apart from borrowed particles.
  - The linking took it for a scrap, and more than half of it was in older clumps. That those
    particles really go back to hidden galaxies, or that it's really debris, is only tested.
- **Counts.** The search for the clump that holds the most of some particles counts exactly, and a
  tie goes to the clump with the lowest particle. That descendants and main progenitors are then
  chosen by those counts is only tested.
- **Fates.** A clump is `dissolved` or `undecided` exactly when it has no descendant. Of the clumps
  with the same descendant, only one has `continued`, and a clump only merges if another has that
  descendant too.
- **Waiting.** Until the run has ended, nothing is called merged or dissolved before its gap has run
  out, which takes a snapshot at least the whole gap after it. Nothing stays undecided after that,
  but a stray whose merger would be pending. A merger is pending exactly until the gap has run out
  for both galaxies, or for the snapshot before the remnant if the remnant wasn't matched.
- **Ending.** It's refused exactly when there are no snapshots. A refusal or a second ending changes
  nothing, and adding a snapshot neither ends a run nor reopens it. In an ended run, no clump is
  merging, `pending_mergers` is empty, and exactly the last snapshot's clumps are undecided. Ending
  changes fates exactly as described above, and changes no clump's descendant, main progenitor or
  mass. That the lists of ancestors, growth and flybys then stay the same, and each merger keeps its
  fields, is only tested.
- **Pieces.** A piece whose descendant is on its parent's line, within the gap after the parent, is
  neither merged nor merging. Nor is a clump of the parent's line whose descendant is on the piece's
  line by then. It's only tested that the parent's line carries on when the two join, that the piece
  keeps that descendant, and that nothing else is called `rejoined`.
- **Strays.** A clump that's merged or merging has at least a tenth of its particles in the remnant.
  That's a tenth of those that it hasn't borrowed, so the exact limit for a host is only tested.
- **Appending.** Once a clump is merged or dissolved, appending a snapshot doesn't change its fate,
  its descendant or its mass. For the last two gaps of an ended run, that's because it's checked on
  every call, and the snapshot is refused if it would.
- **Reemerging.** A clump with no borrowed particle has `continued` if it reemerges within the gap,
  as [described above](#how-clumps-are-linked), with at least one snapshot in between. Its descendant
  is the clump that it came back as, an earlier one, or one with exactly its particles. If it's an
  earlier one, nothing is proved of where the line goes next. A piece that comes back as its parent's
  line joins it is only proved to have `rejoined` or `continued`.
- **Main lines.** A main line ends with its clump, and each entry is the descendant of the one
  before, which has `continued`. No clump has the first entry as its descendant.
- **Mergers.** In each one that `mergers` or the catalog lists, the secondary has `merged`, and it
  and the primary have the remnant as their descendant. That the primary is the one that continued is
  only tested. `mergers` lists every clump that has merged into the main line. That it lists no
  others, and none twice, is only tested.
- **The catalog.** Each entry's step and peak ratio meet the selection. The entries are in order, and
  no clump is the secondary of two. With a least mass and ratio of 0, every clump that has merged in
  the range is the secondary of one. Which entries a greater least mass or ratio leaves out is only
  tested.
- **The table.** It has one row for each snapshot in the range, oldest first, which is called final
  exactly when the run has ended, or there's a snapshot at least twice the gap after it. Its counts
  are only tested.
- **Selections.** Both calls refuse exactly the selections that are described above.
- **Renumbering.** Relabeling or reordering a snapshot's clumps gives the same links and masses.
- **Inserting.** The links and masses depend only on the gap and on which snapshots there are, and
  not on the order in which they were added.

The last two are proved of the tree that the queries read, which holds no labels. That the queries'
lists then agree is only tested, on random histories, as is shuffling the particles within a clump.

Only tested:
- That blends and recent remnants keep their lines too, if their cores come out (NOTES.md has the
  exception), and that real mergers are found. The tests stage encounters with known outcomes, and
  observe them with noise. Where galaxies change partners they check the lines and the number of
  mergers, and elsewhere also the time of each merger.
- Which clumps are matched and which is the descendant, beyond what's proved above, and the masses,
  peaks, ratios, growth and flybys. Every answer is compared with a plain model on random histories,
  ended or not, with gaps of up to 7 steps. The masses and the table's counts are also compared with
  the true ones in staged encounters.
- That appending never changes a catalog entry or a final row, and that the catalog, the table and
  each galaxy's own mergers agree in every field.
- That a galaxy keeps its line and its mergers when only scraps of it are seen for a while, as it
  passes through a larger one.
- That two galaxies that come out exactly keep their lines and don't merge, however they were divided.
- That a brief split adds no merger, whether a dwarf or a visitor is inside, or the galaxy is
  stripped afterward.
- That a satellite merges once, with the right galaxy, when only scraps of it are seen on its way in.
- That a galaxy that survives stripping isn't merged, or later taken for a scrap.
- That time grows in proportion to the galaxies, on random histories at two sizes. slow/crowds.sh
  tries more of them than `stet test --scripts` does.
- The reason that's given for a refusal or a failed query, and the calls from C, including those
  from several threads.

# mergertree

This is a library for C that builds the family tree of the galaxies in a simulation. Your program
finds the clumps of particles in each snapshot, numbers them any way that it likes, and hands over
their particle identifiers. The library works out which galaxies continued, which merged and which
only passed through each other. It uses no files.

If you're new to it, read the next three sections. The rest is fine print, on
[the calls](#calls), [the rules](#how-clumps-are-linked), [the limits](#limits) and
[the proofs](#proofs-and-tests-in-detail).

## List a run's mergers and their rates

The main job has three steps: add the snapshots, end the run, and ask for the mergers and their
rates. Save this as example.c, in the project's top folder.

```c
#include "mergertree.h"
#include <inttypes.h>
#include <stdio.h>

int main(void) {
  uint64_t ids[110];
  for (int i = 0; i < 110; i++) ids[i] = i;

  // Each clump has a label and some particles. A dwarf passes through a giant at step 10, and a
  // satellite falls into the giant at step 30.
  mergertree_Clump apart[] = {{0, {ids, 20}}, {1, {ids + 20, 60}}, {2, {ids + 80, 30}}};
  mergertree_Clump passing[] = {{0, {ids, 80}}, {1, {ids + 80, 30}}};
  mergertree_Clump fallen_in[] = {{0, {ids + 20, 90}}, {1, {ids, 20}}};
  mergertree_ClumpSlice snapshots[] = {{apart, 3}, {passing, 2}, {apart, 3}, {fallen_in, 2}};

  mergertree_History history;
  mergertree_History_new(20, &history);  // The gap is 20 time steps.
  for (int i = 0; i < 4; i++) {
    mergertree_NothingOrBadSnapshot added =
        mergertree_History_add_snapshot(&history, 10 * i, snapshots[i]);
    if (added.kind != mergertree_NothingOrBadSnapshot_ok) return 1;
  }

  if (mergertree_History_end_run(&history).kind != mergertree_NothingOrBadEnd_ok) return 1;

  mergertree_Selection major = {
      .first_step = INT64_MIN, .last_step = INT64_MAX, .min_mass = 0, .min_ratio = 0.25};
  mergertree_MergerListOrBadSelection catalog = mergertree_History_merger_catalog(&history, &major);
  if (catalog.kind != mergertree_MergerListOrBadSelection_ok) return 1;
  for (size_t i = 0; i < catalog.ok.size; i++) {
    mergertree_Merger merger = catalog.ok.data[i];
    printf("merger at step %" PRId64 ": masses %" PRId64 " and %" PRId64 ", peak ratio %g\n",
           merger.remnant.step, merger.primary_mass, merger.secondary_mass, merger.peak_ratio);
  }

  mergertree_RateRowListOrBadSelection table = mergertree_History_rate_table(&history, &major);
  if (table.kind != mergertree_RateRowListOrBadSelection_ok) return 1;
  for (size_t i = 1; i < table.ok.size; i++) {
    mergertree_RateRow row = table.ok.data[i];
    if (row.galaxies == 0) continue;
    double rate = (double)row.mergers / row.galaxies / (row.step - table.ok.data[i - 1].step);
    printf("step %" PRId64 ": %" PRId64 " galaxies, %g mergers per galaxy per step\n", row.step,
           row.galaxies, rate);
  }

  mergertree_drop_MergerList(&catalog.ok);
  mergertree_drop_RateRowList(&table.ok);
  mergertree_drop_History(&history);
}
```

Then build the library and the example, and run it.

```sh
stet release mergertree.stet --lib c -o dist/c
cc -O2 -iquote dist/c example.c dist/c/mergertree_rt.c dist/c/libmergertree.a \
  -pthread -lm -o dist/example
dist/example
```

It prints one merger. The dwarf came out again, so it made none, and it still counts at step 10.

```text
merger at step 30: masses 60 and 30, peak ratio 0.5
step 10: 3 galaxies, 0 mergers per galaxy per step
step 20: 3 galaxies, 0 mergers per galaxy per step
step 30: 2 galaxies, 0.05 mergers per galaxy per step
```

The *gap* is the one number that you have to choose. It's the most time steps that may pass between
two sightings of a galaxy, so make it longer than a flyby, but keep it short, since a long one is
slow. A merger is *pending* until its gap has run out, and ending the run stops that wait. The *peak
ratio* compares the two galaxies as they were before the smaller one was stripped.

[The demo](hosts/c/demo.c) is a larger example, with a toy simulation and a clump finder. It builds
in the same way, and [this is what it prints](hosts/c/demo.expected).

## What you can rely on

These things are proved:
- A clump has at most one descendant, which is in a later snapshot and shares a particle with it.
- The links and masses don't depend on how you number the clumps, or on the order in which you add
  the snapshots.
- A clump that mostly comes out again by itself within the gap isn't called merged, unless it had
  particles of an older galaxy that was hidden or missing.
- Once a clump has merged or dissolved, appending a snapshot doesn't change that. For the last
  snapshots of an ended run, this is checked on every call.
- The catalog lists no clump as merging twice. With everything selected, it leaves none out.
- A snapshot that's refused changes nothing.

Most of the rest is only tested, against a plain model and on staged encounters whose truth is
known. That includes which clump becomes the descendant, that real mergers are found, the masses and
ratios, the table's counts, and that no call panics. [The details](#proofs-and-tests-in-detail) are
at the end.

**It isn't proved that a flyby or a brief split never makes a merger.** If your clump finder divides
the particles badly, either can make one, with no warning. Read [the limits](#limits) before you
trust a rate.

## Words

- A *clump* is a set of particles in one snapshot, and a *galaxy* is a line of clumps through time.
  *Most of* something means more than half of it.
- A clump's *descendant* is the later clump that it became. Of the clumps with the same descendant,
  one carries on the galaxy's *main line*, and the others usually merge with it.
- In a merger, the *primary* is the clump that carries on, the *secondary* is the one that fell in,
  and the *remnant* is the clump that they became.
- A *visitor* is a galaxy that passes through another, its *host*. While it does, their clump is a
  *blend*. A clump's *mass* is its number of particles, without those of its visitors.
- A clump's *core* is what's left of it without the galaxies that are inside it and could still come
  out. For a clump with none, that's all of it.
- A clump has a *past* if an earlier clump has it as its descendant. Otherwise it's a new galaxy.
- A *weak link* joins two clumps that share at most half of each. It's only kept if nothing better
  turns up within the gap, but it does give the later clump a past.
- A *scrap* is a clump that the library takes for loose particles of other galaxies, and not for a
  galaxy of its own. It never merges, and isn't counted. It's called dissolved, unless it's seen
  again or rejoins the galaxy that it split from.

## Calls

Each name begins with `mergertree_History_`, and dist/c/mergertree.h has the details. You name a
clump by its snapshot's time step and your label for it.

| Call | What it does |
|-|-|
| `new` | It starts a history, with the gap in time steps. |
| `add_snapshot` | It adds a snapshot at any step, and relinks around it. It refuses an empty clump, and a repeated step, label or particle. |
| `end_run` | It says that the simulation has stopped, so that nothing waits for the gap. |
| `fate` | It says whether a clump `continued`, `merged`, `rejoined` or `dissolved`, or is still `merging` or `undecided`. |
| `descendant` | It returns the later clump that a clump became, if there is one. |
| `main_line` | It lists a clump's main ancestors, oldest first, and then the clump itself. |
| `growth` | It lists the mass along that line. |
| `mergers` | It lists the galaxies that joined that line, with their mass ratios and peak ratios. |
| `pending_mergers` | It lists those that fell in so recently that they may yet come out. |
| `flybys` | It lists the times that the galaxy passed through another, or one passed through it. |
| `merger_catalog` | It lists the selected mergers of the whole history, on any line, but no pending ones. |
| `rate_table` | It counts the selected mergers, pending mergers and galaxies of each snapshot. |

Free each list, and the history, with its `mergertree_drop_` function. Several threads may query a
history, but not while one adds to it or ends it.

### Ending a run

Call `end_run` when your simulation stops. From then on nothing waits for the gap, however large:

- A clump that was `merging` has `merged`. Its merger leaves the pending list, and is listed,
  selected and counted like any other.
- A clump that was `undecided` has `dissolved`, unless it's in the last snapshot. Those are the
  run's final galaxies, and stay undecided.
- Every row of the table is final.

No descendant, main line, mass or flyby changes, and ending again does nothing. A history with no
snapshots refuses, with `no_snapshots`, and goes on as before.

You can still add snapshots. The history relinks as usual, and the run stays ended. But appending
never takes anything back, so a snapshot that's later than the last is refused, with
`changes_ended_run`, if it would change a merged or dissolved clump's fate, descendant or mass, or
an entry or a row under any selection. A snapshot before the last is never refused for that, so
inserting one can take back a merger, as it can in any run.

### The catalog and the table

For the peak ratio, the secondary's peak is the heaviest clump of its main line. The primary's is
the heaviest of its own line up to that step, or its first clump if it begins later. The latest wins
a tie, and the ratio is the smaller mass divided by the larger.

A *selection* picks the mergers whose remnant is in a range of steps, ends included, and has a least
mass, and whose peak ratio is at least a least ratio. It's refused for `reversed_steps`, or else a
`negative_mass`, or else a `ratio_out_of_range`, which is anything but a number from 0 to 1.

- The table has a row for each snapshot in the range, oldest first. A row is *final* once there's a
  snapshot at least twice the gap after it, or the run has ended. Then appending doesn't change it.
- A row's galaxies are those with the least mass, among its clumps and the earlier ones whose
  descendant comes after it, which count at the mass that they had. It leaves out scraps, and the
  main line of a clump that split off and has rejoined, as far back as the gap.
- The catalog is in order of the remnant's step and lowest particle, and then of the secondary's.
  Appending never changes or removes an entry.

## How clumps are linked

- A clump goes to the later clump that has the largest share of its core. That can be in the next
  snapshot, however late it is, or in any other within the gap. Of several that go to the same one,
  the one that brings the most carries on the main line, unless it's a piece (see below). A tie
  between clumps of a snapshot goes to the one with the lowest particle identifier, and never by
  label.
- A clump that has vanished, or fallen into another, is looked for until the gap runs out. It has
  *reemerged* if most of it makes up most of a clump, and that clump has left behind at least half
  of the rest of each clump that hid it. It then gets that clump ahead of any rival, but for a
  parent's line that it's rejoining. If it passed through another galaxy, it was a visitor there.
- A clump is also looked for if it went to one that's *unlike* it, which means that what they share
  is at most half of one of them. If its core reemerges off that line, the link moves there.
- A clump that comes back within the gap with exactly its particles gets its line back, whatever it
  went to in between.
- A clump is a scrap if most of it goes back to galaxies that were hidden before it was first seen,
  or whose link has moved away from it. Two of the rules below also make scraps.

Identifiers can't always settle what's a merger, so each of these cases has one simple rule.

- **A brief split is no merger.** A galaxy with no past is a *piece* if most of its first clump was
  in one clump of the snapshot before, its *parent*. If it joins the parent's line no later than the
  gap after the parent, it has `rejoined`, and that line carries on, whichever brings more. Growth
  shows the dip, and the piece may still reemerge. Unless it does, it stays rejoined, and the galaxy
  is followed as if it had never split. If the piece has the main line, because it reemerged or
  seemed to have a past, it's the parent that has rejoined.
- **A dwarf or a visitor doesn't take over a piece.** A galaxy that has fallen into another doesn't
  give a piece a past, unless it makes up most of it. So the piece rejoins, and the galaxy merges
  where it fell in, or comes out later.
- **A flyby that's divided wrongly is no merger.** If two galaxies share a clump, and both come out
  exactly as they went in, they keep their lines. Any other clump in between that's mostly their
  particles, and has no past but such clumps, is a scrap.
- **A stripped galaxy survives.** A galaxy that would otherwise merge *survives* as a clump within
  the gap that would otherwise have no past, if at least a quarter of its core makes up most of that
  clump. Of several, it takes the one with the largest share, then the earliest, then the one with
  the lowest particle. That clump is no piece, and flybys and visitors are as for reemerging, which
  comes first.
- **A few particles are no merger.** A galaxy only merges if the remnant has at least a tenth of its
  core, with any gap. Otherwise it's a *stray*, and has no descendant. It's `undecided` for as long
  as the merger would have been pending, and then `dissolved`.
- **A satellite that's partly seen on its way in merges once.** If less than a quarter of a galaxy's
  core is seen, and most of it then turns up in another galaxy within the gap, it merges there.
  What's seen of it until its gap runs out is a scrap.

Who has a past is judged from the snapshots up to the end of a stripped galaxy's gap, and which line
carries on from those up to the joined clump. A link that moves later doesn't reopen either choice.
[NOTES.md](NOTES.md) has the finer rules, such as those for ties.

## Limits

The library gives no warning when a history meets one of these.

### What you give it

- The gap is in time steps. If you give it in snapshots by mistake, flybys become mergers.
- A piece or a survivor has to be within the gap even if it's in the next snapshot, so a gap of 0
  turns those two rules off, and a stripped galaxy then merges twice.
- A mass is a count of particles, so ratios are off if the particles differ in mass.
- Clumps can't be nested, since a particle is in at most one clump of a snapshot.
- A galaxy that's only passing through another when the run ends counts as merged.
- Appending to an ended run is refused if even one galaxy comes out again, which in a busy run is
  nearly always. If you may carry the simulation on, don't end the run yet.

### Mergers that didn't happen

- A split that outlasts the gap is a merger, even if the piece keeps rejoining and reemerging. So
  are two pieces that join each other, and a piece of a piece that joins the first galaxy.
- A split just after a galaxy was missing is a merger, since a piece's parent has to be in the
  snapshot before. So is one just after it was hidden in another galaxy, unless both come out
  exactly within the gap.
- A galaxy merges with itself if a part is missed and then found apart. It also does if it splits
  and then passes through another galaxy, unless both come out exactly within the gap.
- If less than a quarter of a piece has rejoined, it can still merge elsewhere.
- If less than a quarter of a piece is the parent's core, it's taken for galaxies that have left
  together, and those can merge with each other.
- The rule for a flyby that's divided wrongly needs exactly the same particles. With one more or
  less, only the other rules apply. It also leaves out a clump that an older galaxy has taken
  particles back from, or whose line an older one has come back on, since that's taken for a blend
  or a wrong division that was repeated.
- Identifiers can't tell a recent remnant from a blend. So if most of such a remnant comes out of a
  third galaxy, but most of its core stays behind, it counts as merged, and another of its galaxies
  carries on.
- If galaxies go from blend to blend several times, and a few of their particles are missed, a blend
  can merge though all of its galaxies come out. One of them can also lose its line.
- A stripped galaxy merges if less than a quarter of it is left, and what's left is a new galaxy. It
  also merges if what's left has a past by a weak link. And it can merge if the clump that it fell
  into has lost its own past, and a third galaxy then carries on as that.
- A dwarf that's in a piece has merged where it fell in, even if the piece never rejoins.
- One merger counts twice if the satellite splits just before, or if its last two sightings share at
  most half of each. It also does if under a quarter of the satellite is first seen apart once the
  rest is in the host, or if what's seen of it on its way in outlasts the gap, and so is a new
  galaxy.

### Mergers that are missed

- A real merger is missed if the clump finder loses over nine tenths of the galaxy.
- A galaxy of which a quarter is still seen carries on as that, wherever the rest goes. So loose
  particles that come to a quarter of it hide a real merger.
- A merger into a piece is in the catalog, but not in the host's own list.

### Ratios, lines and fates that are off

- One wrongly large clump raises a peak.
- A ratio is off if a satellite falls into a piece, or into its host just as that splits, which can
  make a minor merger major.
- A galaxy that crosses one host, and merges with another, makes no flyby, so it adds to the first
  one's mass and skews its ratios.
- In rare cases a visitor comes out of a remnant after its merger is listed, which needs both
  galaxies to have been missing just before. The merger then stays selected at the remnant's earlier
  mass.
- A remnant that's partly missed can pass for the smaller galaxy reemerging. That one then gets the
  main line, and the merger is late.
- If a small part of a galaxy is seen, and the rest then outweighs the galaxy that it turns up in,
  it has reemerged there. The other galaxy has merged, and the small part is a galaxy of its own.
- A few particles can decide a line or a merger. One particle makes a merger for a galaxy of ten,
  and carries on a line that no other does. A galaxy that vanishes, all but a tenth that joins a
  smaller clump, can merge into that clump.
- A clump can be called dissolved though it's unchanged in the next snapshot, if an older clump
  reemerges as that one.
- A piece of which less than a quarter rejoins can be a flyby's host, and the flyby can then be
  listed twice.

### Time and memory

A million particles in 10,000 galaxies, over 100 snapshots with a gap of 4 snapshots, take 30 to 100
seconds, depending on the machine, and about 4.3 GB, or 43 bytes for each particle of each snapshot.
The catalog of that history takes about half a second, and the table a second or two. Running out of
memory aborts the process.

Time grows in proportion to the galaxies, but much faster with the gap. With no limit on the gap,
400 galaxies that merge one by one over 400 snapshots take over a minute.

## Proofs and tests in detail

The proofs are about calls that return. That no call panics is only tested, and the indexes and
arithmetic that aren't proved safe are checked at run time.

The proofs for reemerging and for pieces each cover one clump's fate, and another clump of the same
galaxy can still be called merged. [The limits](#limits) say when that happens.

The proofs use three more words:
- A snapshot is *in reach* of an earlier one if it's the next, or is within the gap.
- Two clumps are *matched* if the linking takes them for the same galaxy, and doesn't later find
  the first one reemerging elsewhere. The proofs mostly take its word for which clumps those are.
- A clump's particle is *borrowed* if an older clump in reach had it, and that one isn't matched by
  then. So a blend or a recent remnant has borrowed particles.

### What's proved

- **Input.** A snapshot is accepted exactly when it has a new step, no empty clump, and no repeated
  label or particle, except that one after the last of an ended run may still be refused. Which of
  those are refused is only tested. Each label of an accepted snapshot names just the particles that
  you gave it, and the other snapshots keep theirs. A refused snapshot changes nothing. A query
  fails exactly when its id names no clump.
- **Descendants.** A clump has at most one descendant, which is in a later snapshot in reach, and
  shares a particle with it. If it has none, then one of these holds:
  - No later clump in reach has any of its particles, apart from borrowed ones.
  - It's a stray: another clump carries on where it would have gone, and no later clump in reach has
    a tenth of it, apart from borrowed particles.
  - It could be a scrap, since most of it was in older clumps. That it really meets one of the rules
    for scraps is only tested.
- **Counts.** The search for the clump that holds the most of some particles counts exactly, and a
  tie goes to the clump with the lowest particle. That descendants and main progenitors are then
  chosen by those counts is only tested.
- **Fates.** A clump is `dissolved` or `undecided` exactly when it has no descendant. Of the clumps
  with the same descendant, only one has `continued`, and a clump only merges if another has that
  descendant too.
- **Waiting.** Until the run has ended, nothing is called merged or dissolved before its gap has run
  out, which takes a snapshot at least the whole gap after it. Nothing stays undecided after that,
  but a stray whose merger would be pending. A merger is pending exactly until the gap has run out
  for both galaxies, or for the snapshot before the remnant if the remnant wasn't matched.
- **Ending.** It's refused exactly when there are no snapshots. A refusal or a second ending changes
  nothing, and adding a snapshot neither ends a run nor reopens it. In an ended run, no clump is
  merging, `pending_mergers` is empty, and exactly the last snapshot's clumps are undecided. Ending
  changes fates exactly as described above, and changes no clump's descendant, main progenitor or
  mass. That the lists of ancestors, growth and flybys then stay the same, and each merger keeps its
  fields, is only tested.
- **Pieces.** A piece whose descendant is on its parent's line, within the gap after the parent, is
  neither merged nor merging. Nor is a clump of the parent's line whose descendant is on the piece's
  line by then. It's only tested that the parent's line carries on when the two join, that the piece
  keeps that descendant, and that nothing else is called `rejoined`.
- **Strays.** A clump that's merged or merging has at least a tenth of its particles in the remnant.
  That's a tenth of those that it hasn't borrowed, so the exact limit for a host is only tested.
- **Appending.** Once a clump is merged or dissolved, appending a snapshot doesn't change its fate,
  its descendant or its mass. For the last two gaps of an ended run, that's because it's checked on
  every call, and the snapshot is refused if it would.
- **Reemerging.** A clump with no borrowed particle has `continued` if it reemerges within the gap,
  as [described above](#how-clumps-are-linked), with at least one snapshot in between. Its
  descendant is the clump that it came back as, an earlier one, or one with exactly its particles.
  If it's an earlier one, nothing is proved of where the line goes next. A piece that comes back as
  its parent's line joins it is only proved to have `rejoined` or `continued`.
- **Main lines.** A main line ends with its clump, and each entry is the descendant of the one
  before, which has `continued`. No clump has the first entry as its descendant.
- **Mergers.** In each one that `mergers` or the catalog lists, the secondary has `merged`, and it
  and the primary have the remnant as their descendant. That the primary is the one that continued
  is only tested. `mergers` lists every clump that has merged into the main line. That it lists no
  others, and none twice, is only tested.
- **The catalog.** Each entry's step and peak ratio meet the selection. The entries are in order,
  and no clump is the secondary of two. With a least mass and ratio of 0, every clump that has
  merged in the range is the secondary of one. Which entries a greater least mass or ratio leaves
  out is only tested.
- **The table.** It has one row for each snapshot in the range, oldest first, which is called final
  exactly when the run has ended, or there's a snapshot at least twice the gap after it. Its counts
  are only tested.
- **Selections.** Both calls refuse exactly the selections that are described above.
- **Renumbering.** Relabeling or reordering a snapshot's clumps gives the same links and masses.
- **Inserting.** The links and masses depend only on the gap and on which snapshots there are, and
  not on the order in which they were added.

The last two are proved of the tree that the queries read, which holds no labels. That the queries'
lists then agree is only tested, on random histories, as is shuffling the particles within a clump.

### What's only tested

- Blends and recent remnants keep their lines too, if their cores come out, and real mergers are
  found. The tests stage encounters with known outcomes, and observe them with noise. Where galaxies
  change partners they check the lines and the number of mergers, and elsewhere also the time of
  each merger.
- The matches, descendants, masses, peaks, ratios, growth and flybys follow the rules, beyond what's
  proved above. Every answer is compared with a plain model on random histories, ended or not, with
  gaps of up to 7 steps. The masses and the table's counts are also compared with the true ones in
  staged encounters.
- Appending never changes a catalog entry or a final row. The catalog, the table and each galaxy's
  own mergers agree in every field.
- A galaxy keeps its line and its mergers when only small parts of it are seen for a while, as it
  passes through a larger one.
- Two galaxies that come out exactly keep their lines and don't merge, however they were divided.
- A brief split adds no merger, whether a dwarf or a visitor is inside, or the galaxy is stripped
  afterward.
- A satellite merges once, with the right galaxy, when only small parts of it are seen on its way
  in.
- A galaxy that survives stripping isn't merged, or later taken for a scrap.
- Time grows in proportion to the galaxies, on random histories at two sizes. slow/crowds.sh tries
  more of them than `stet test --scripts` does.
- A refusal or a failed query gives the right reason, and the calls work from C, also from several
  threads. The example at the top prints what's shown.

Two of the random tests fail on rare seeds, when they draw one of the limits above. They're the test
of changing partners, about once in 700 seeds, and that of stripped galaxies, about once in 40,000.
A comment beside each says what defeats it.

To change the library, start with [AGENTS.md](AGENTS.md).

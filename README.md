# mergertree

A library for C that builds the family tree of a simulation's galaxies. You give it the particle
identifiers of each snapshot's clumps, numbered any way you like. It works out which galaxies
continued, which merged and which only passed through each other. It uses no files.

## Build it, and run the demo

    stet release mergertree.stet --lib c -o dist/c
    cc -O2 -iquote dist/c hosts/c/demo.c dist/c/mergertree_rt.c dist/c/libmergertree.a \
      -pthread -lm -o dist/demo
    dist/demo

[The demo](hosts/c/demo.c) is a toy simulation with a merger and a flyby, and
[this is what it prints](hosts/c/demo.expected). Build your own program the same way:

```c
#include "mergertree.h"
#include <stdio.h>

int main(void) {
  uint64_t ids[] = {1, 2, 3, 4, 5, 6};
  mergertree_Clump apart[] = {{.label = 0, .particles = {ids, 4}},
                              {.label = 1, .particles = {ids + 4, 2}}};
  mergertree_Clump together[] = {{.label = 7, .particles = {ids, 6}}};
  mergertree_ClumpSlice snapshots[] = {{apart, 2}, {together, 1}, {together, 1}};

  mergertree_History history;
  mergertree_History_new(20, &history);  // Two sightings of a clump may be 20 steps apart.
  for (int i = 0; i < 3; i++) {
    mergertree_NothingOrBadSnapshot added =
        mergertree_History_add_snapshot(&history, 10 * i, snapshots[i]);
    if (added.kind != mergertree_NothingOrBadSnapshot_ok) return 1;
  }

  mergertree_ClumpId galaxy = {.step = 20, .label = 7};
  mergertree_MergerListOrUnknown mergers = mergertree_History_mergers(&history, &galaxy);
  if (mergers.kind != mergertree_MergerListOrUnknown_ok) return 1;
  for (size_t i = 0; i < mergers.ok.size; i++) {
    printf("mass ratio %g\n", mergers.ok.data[i].mass_ratio);  // mass ratio 0.5
  }

  mergertree_drop_MergerList(&mergers.ok);
  mergertree_drop_History(&history);
}
```

## Calls

Each begins with `mergertree_History_`, and dist/c/mergertree.h has the details. A clump is named by
its snapshot's time step and your label for it.

| Call | What it does |
|-|-|
| `new` | Starts a history, with the allowed gap in time steps |
| `add_snapshot` | Adds a snapshot at any step, and relinks around it. It refuses an empty clump, and a repeated step, label or particle |
| `fate` | Says whether a clump `continued`, `merged` or `dissolved`, or is still `merging` or `undecided` |
| `descendant` | Returns the later clump that it became, if there is one |
| `main_line` | Lists its main ancestors, oldest first, and then the clump itself |
| `growth` | Lists its mass along that line |
| `mergers` | Lists the galaxies that joined that line, with their mass ratios |
| `pending_mergers` | Lists those that fell in so recently that they may yet come out |
| `flybys` | Lists the times that it passed through a galaxy, or one passed through it |

Free each list, and the history, with its `mergertree_drop_` function. Several threads may query a
history, but not while one adds to it. Running out of memory aborts the process.

## How clumps are linked

- A clump goes to the later clump that shares the most of its particles. Of several that go to the
  same one, the one that brings the most carries on the main line. A tie between clumps of a
  snapshot goes to the one with the lowest particle identifier, and never by label.
- A clump that has vanished, or fallen into another, is looked for until the gap runs out. It has
  *reemerged* if more than half of it makes up more than half of a clump, and that clump has left
  behind at least half of the rest of each clump that hid it. It then gets that clump ahead of any
  rival, and its particles don't count toward the mass of the galaxy that it passed through.

A million particles in 10,000 galaxies, over 100 snapshots with a gap of 4 snapshots, take about 30
seconds and 4.2 GB, or 42 bytes for each particle of each snapshot. A longer gap is slower.

## What's proved, and what's tested

Proved, for every call that returns:
- A clump's descendant, if it has one, is in a later snapshot. (The types allow it only one.)
- No clump is called merged or dissolved until there's a snapshot at least the whole gap after it.
- The search for the clump that holds the most of some particles counts exactly, by the snapshot's
  index of particles, and gives a tie to the first clump in that index. Building the index, and
  choosing links from the counts, are only tested.
- Snapshots stay in time order, and one that's refused changes nothing.

Only tested:
- That a clump that reemerges isn't counted as merged, and that real mergers are found at the right
  time. The tests stage encounters with known outcomes, and observe them with noise.
- That renumbering the clumps, or adding the snapshots in another order, changes no answer. Both are
  tried on random histories.
- Which clump is the descendant, and the mass ratios. With no gap, they're compared with a plain
  model, and across a gap with examples.
- Growth, flybys, which snapshots are refused, and the calls from C.

Indexes and arithmetic that aren't proved safe are checked at run time.

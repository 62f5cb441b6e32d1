// A toy simulation of three galaxies. A dwarf falls into a giant and stays, and later a fast one
// goes straight through. Clumps are found by friends of friends, and numbered differently each time.
#include "mergertree.h"
#include <inttypes.h>
#include <math.h>
#include <stdio.h>
#include <stdlib.h>

enum { GIANT = 200, DWARF = 50, FAST = 80, PARTICLES = GIANT + DWARF + FAST };
enum { LAST_STEP = 100, MAX_GAP = 30 };
static const double LINKING_LENGTH = 2.5;

typedef struct { double x, y; } Point;

// Each galaxy is a disc of particles that moves along a fixed track.
static Point position(int particle, int step) {
  int rank = particle;
  Point center = {0, 0};
  if (particle >= GIANT + DWARF) {
    rank -= GIANT + DWARF;
    center.y = 4.0 * (step - 70);
  } else if (particle >= GIANT) {
    rank -= GIANT;
    center.x = fmax(0, 70 - 1.5 * step);
  }

  return (Point){center.x + sqrt(rank) * cos(2.4 * rank), center.y + sqrt(rank) * sin(2.4 * rank)};
}

static void die(const char *why) {
  fprintf(stderr, "%s\n", why);
  exit(1);
}

// Finds the clumps at a step, adds them to the history with labels from 0, and returns their count.
static size_t take_snapshot(mergertree_History *history, int step) {
  uint64_t ids[PARTICLES];
  mergertree_Clump clumps[PARTICLES];
  bool is_taken[PARTICLES] = {false};
  size_t used = 0, count = 0;

  for (int i = 0; i < PARTICLES; i++) {
    int seed = (i + 13 * step) % PARTICLES;
    if (is_taken[seed]) continue;

    size_t first = used;
    ids[used++] = seed;
    is_taken[seed] = true;
    for (size_t next = first; next < used; next++) {
      Point here = position(ids[next], step);
      for (int other = 0; other < PARTICLES; other++) {
        Point there = position(other, step);
        if (is_taken[other] || hypot(here.x - there.x, here.y - there.y) > LINKING_LENGTH) continue;
        ids[used++] = other;
        is_taken[other] = true;
      }
    }

    clumps[count] = (mergertree_Clump){.label = count, .particles = {ids + first, used - first}};
    count++;
  }

  mergertree_NothingOrBadSnapshot added =
      mergertree_History_add_snapshot(history, step, (mergertree_ClumpSlice){clumps, count});
  if (added.kind != mergertree_NothingOrBadSnapshot_ok) die("a snapshot was refused");
  return count;
}

static void print_growth(const mergertree_History *history, const mergertree_ClumpId *galaxy) {
  mergertree_GrowthListOrUnknown growth = mergertree_History_growth(history, galaxy);
  if (growth.kind != mergertree_GrowthListOrUnknown_ok) die("no such clump");

  for (size_t i = 0; i < growth.ok.size; i++) {
    mergertree_Growth entry = growth.ok.data[i];
    printf("  step %3" PRId64 ": clump %" PRId64 ", mass %" PRId64, entry.clump.step,
           entry.clump.label, entry.mass);
    if (entry.change != 0) printf(" (%+" PRId64 ")", entry.change);
    if (entry.visiting != 0) printf(", and %" PRId64 " visiting", entry.visiting);
    putchar('\n');
  }

  mergertree_drop_GrowthList(&growth.ok);
}

static void print_mergers(const mergertree_History *history, const mergertree_ClumpId *galaxy) {
  mergertree_MergerListOrUnknown mergers = mergertree_History_mergers(history, galaxy);
  if (mergers.kind != mergertree_MergerListOrUnknown_ok) die("no such clump");

  for (size_t i = 0; i < mergers.ok.size; i++) {
    mergertree_Merger merger = mergers.ok.data[i];
    printf("  merger at step %" PRId64 ", mass ratio %.2f\n", merger.remnant.step, merger.mass_ratio);
  }

  mergertree_drop_MergerList(&mergers.ok);
}

static void print_flybys(const mergertree_History *history, const mergertree_ClumpId *galaxy) {
  mergertree_FlybyListOrUnknown flybys = mergertree_History_flybys(history, galaxy);
  if (flybys.kind != mergertree_FlybyListOrUnknown_ok) die("no such clump");

  for (size_t i = 0; i < flybys.ok.size; i++) {
    mergertree_Flyby flyby = flybys.ok.data[i];
    printf("  flyby at step %" PRId64 ", apart again by step %" PRId64 "\n", flyby.host.step,
           flyby.reemerged.step);
  }

  mergertree_drop_FlybyList(&flybys.ok);
}

static void print_catalog(const mergertree_History *history, const mergertree_Selection *wanted) {
  mergertree_MergerListOrBadSelection catalog = mergertree_History_merger_catalog(history, wanted);
  if (catalog.kind != mergertree_MergerListOrBadSelection_ok) die("a selection was refused");

  for (size_t i = 0; i < catalog.ok.size; i++) {
    mergertree_Merger merger = catalog.ok.data[i];
    printf("  into clump %" PRId64 " at step %" PRId64, merger.remnant.label, merger.remnant.step);
    printf(", peak masses %" PRId64 " and %" PRId64 ", peak ratio %.2f\n", merger.primary_peak_mass,
           merger.secondary_peak_mass, merger.peak_ratio);
  }

  mergertree_drop_MergerList(&catalog.ok);
}

static void print_rates(const mergertree_History *history, const mergertree_Selection *wanted) {
  mergertree_RateRowListOrBadSelection table = mergertree_History_rate_table(history, wanted);
  if (table.kind != mergertree_RateRowListOrBadSelection_ok) die("a selection was refused");

  for (size_t i = 0; i < table.ok.size; i++) {
    mergertree_RateRow row = table.ok.data[i];
    printf("  step %3" PRId64 ": %" PRId64 " / %" PRId64, row.step, row.mergers, row.galaxies);
    if (row.galaxies > 0) printf(" = %.2f", (double)row.mergers / row.galaxies);
    if (row.is_final) printf(", final");
    putchar('\n');
  }

  mergertree_drop_RateRowList(&table.ok);
}

int main(void) {
  mergertree_History history;
  mergertree_History_new(MAX_GAP, &history);

  size_t survivors = 0;
  for (int step = 0; step <= LAST_STEP; step += 20) survivors = take_snapshot(&history, step);

  mergertree_NothingOrBadEnd ended = mergertree_History_end_run(&history);
  if (ended.kind != mergertree_NothingOrBadEnd_ok) die("the run has no snapshots");

  // The flyby fell between two snapshots, so go back for a closer look.
  take_snapshot(&history, 70);

  for (size_t label = 0; label < survivors; label++) {
    mergertree_ClumpId galaxy = {.step = LAST_STEP, .label = label};
    printf("Clump %zu at step %d\n", label, LAST_STEP);
    print_growth(&history, &galaxy);
    print_mergers(&history, &galaxy);
    print_flybys(&history, &galaxy);
  }

  mergertree_Selection major = {.first_step = 0, .last_step = LAST_STEP, .min_ratio = 0.25};
  puts("Major mergers");
  print_catalog(&history, &major);
  puts("Major mergers per galaxy");
  print_rates(&history, &major);

  mergertree_drop_History(&history);
}

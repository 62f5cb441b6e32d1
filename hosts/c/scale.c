// Builds a large history, and checks its answers. Usage: scale GALAXIES SNAPSHOTS GAP
//
// Galaxies come in pairs. In every other pair the two merge, and in the rest they pass through each
// other. The odd snapshots are all inserted afterward. Then the run is ended, and more are appended.
#include "mergertree.h"
#include <stdio.h>
#include <stdlib.h>
#include <time.h>

enum { PRIMARY = 150, SECONDARY = 50, PAIR = PRIMARY + SECONDARY };

static void die(const char *why) {
  fprintf(stderr, "%s\n", why);
  exit(1);
}

static bool try_add(mergertree_History *history, const uint64_t *ids, int pairs, int step,
                    int spread) {
  mergertree_Clump *clumps = malloc(2 * pairs * sizeof *clumps);
  if (!clumps) die("out of memory");

  size_t count = 0;
  for (int pair = 0; pair < pairs; pair++) {
    int meeting = 1 + pair % spread;
    bool is_blended = pair % 2 == 0 ? step >= meeting : step == meeting;
    mergertree_U64Slice primary = {ids + (size_t)pair * PAIR, is_blended ? PAIR : PRIMARY};
    mergertree_U64Slice secondary = {primary.data + PRIMARY, SECONDARY};
    clumps[count++] = (mergertree_Clump){.label = pair, .particles = primary};
    if (!is_blended) clumps[count++] = (mergertree_Clump){.label = ~pair, .particles = secondary};
  }

  mergertree_NothingOrBadSnapshot added =
      mergertree_History_add_snapshot(history, step, (mergertree_ClumpSlice){clumps, count});
  free(clumps);
  return added.kind == mergertree_NothingOrBadSnapshot_ok;
}

static void add(mergertree_History *history, const uint64_t *ids, int pairs, int step, int spread) {
  if (!try_add(history, ids, pairs, step, spread)) die("a snapshot was refused");
}

static void check(const mergertree_History *history, int pair, int step) {
  mergertree_ClumpId id = {.step = step, .label = pair};
  mergertree_MergerListOrUnknown mergers = mergertree_History_mergers(history, &id);
  mergertree_FlybyListOrUnknown flybys = mergertree_History_flybys(history, &id);
  if (mergers.kind != mergertree_MergerListOrUnknown_ok) die("no such clump");
  if (flybys.kind != mergertree_FlybyListOrUnknown_ok) die("no such clump");
  if (mergers.ok.size != (pair % 2 == 0) || flybys.ok.size != (pair % 2 == 1)) die("wrong history");

  mergertree_drop_MergerList(&mergers.ok);
  mergertree_drop_FlybyList(&flybys.ok);
}

static const mergertree_Selection EVERYTHING = {.first_step = INT64_MIN, .last_step = INT64_MAX};

static void check_catalog(const mergertree_History *history, int pairs) {
  mergertree_MergerListOrBadSelection all = mergertree_History_merger_catalog(history, &EVERYTHING);
  if (all.kind != mergertree_MergerListOrBadSelection_ok) die("a selection was refused");
  if (all.ok.size != (size_t)(pairs + 1) / 2) die("wrong catalog");

  mergertree_drop_MergerList(&all.ok);
}

static void check_table(const mergertree_History *history, int pairs, int snapshots) {
  mergertree_RateRowListOrBadSelection table = mergertree_History_rate_table(history, &EVERYTHING);
  if (table.kind != mergertree_RateRowListOrBadSelection_ok) die("a selection was refused");

  int64_t mergers = 0;
  for (size_t i = 0; i < table.ok.size; i++) {
    mergers += table.ok.data[i].mergers;
    if (table.ok.data[i].galaxies != 2 * pairs - mergers) die("wrong number of galaxies");
  }

  if (table.ok.size != (size_t)snapshots || mergers != (pairs + 1) / 2) die("wrong table");
  mergertree_drop_RateRowList(&table.ok);
}

static void report(const char *done) {
  printf("%s after %.1f s\n", done, (double)clock() / CLOCKS_PER_SEC);
}

int main(int argc, char **argv) {
  if (argc != 4) die("usage: scale GALAXIES SNAPSHOTS GAP");
  int pairs = atoi(argv[1]) / 2, snapshots = atoi(argv[2]), gap = atoi(argv[3]);
  if (pairs < 2 || gap < 2 || snapshots <= gap) die("needs GALAXIES >= 4 and SNAPSHOTS > GAP >= 2");

  // Multiplying by an odd number scatters the identifiers without repeating any.
  uint64_t *ids = malloc((size_t)pairs * PAIR * sizeof *ids);
  if (!ids) die("out of memory");
  for (size_t i = 0; i < (size_t)pairs * PAIR; i++) ids[i] = i * 0x9E3779B97F4A7C15u;

  mergertree_History history;
  mergertree_History_new(gap, &history);
  for (int step = 0; step < snapshots; step += 2) add(&history, ids, pairs, step, snapshots - gap);
  report("appended");
  for (int step = 1; step < snapshots; step += 2) add(&history, ids, pairs, step, snapshots - gap);
  report("inserted");
  for (int pair = 0; pair < pairs; pair++) check(&history, pair, snapshots - 1);
  report("queried");
  check_catalog(&history, pairs);
  report("listed the catalog");
  check_table(&history, pairs, snapshots);
  report("made the table");

  if (mergertree_History_end_run(&history).kind != mergertree_NothingOrBadEnd_ok) die("can't end");
  check_catalog(&history, pairs);
  check_table(&history, pairs, snapshots);
  report("ended, and made both again");

  // The last pair goes missing, so it has dissolved, and mustn't come back.
  add(&history, ids, pairs - 1, snapshots, snapshots - gap);
  report("appended one more");
  if (try_add(&history, ids, pairs, snapshots + 1, snapshots - gap)) die("a pair came back");
  report("refused another");

  mergertree_drop_History(&history);
  free(ids);
}

// Tests that time grows in proportion to the number of galaxies, by timing a few copies of a small
// history, and then a great many. Usage: crowds RANDOM_SCENES
//
// A scene has a string for each snapshot, with a character for each particle. A small letter is one
// of that copy's clumps, a capital is a clump that all the copies share, and a dot is no clump.
#include "mergertree.h"
#include <ctype.h>
#include <stdio.h>
#include <stdlib.h>
#include <time.h>

enum { SNAPSHOTS = 5, PARTICLES = 8, MAX_GAP = 3, FEW = 500, MANY = 32000 };

// A large history misses the cache more, which costs up to 3 times as much for each copy. Work that
// grows with the square of the copies costs up to MANY / FEW times as much.
static const double MAX_SLOWDOWN = 8;

static const char NAMES[] = "ABabcd";

typedef struct { char snapshots[SNAPSHOTS][PARTICLES + 1]; } Scene;

static void die(const char *why) {
  fprintf(stderr, "%s\n", why);
  exit(1);
}

// Labels the clumps from 0, and returns their count.
static size_t add(mergertree_History *history, int step, const char *homes, int copies) {
  static uint64_t ids[MANY * PARTICLES];
  static mergertree_Clump clumps[MANY * PARTICLES];
  size_t first = 0, used = 0, count = 0;

  for (const char *name = NAMES; *name; name++) {
    for (int copy = 0; copy < copies; copy++) {
      for (int i = 0; i < PARTICLES; i++) {
        if (homes[i] == *name) ids[used++] = copy * PARTICLES + i;
      }

      if (used == first || (isupper(*name) && copy < copies - 1)) continue;
      clumps[count] = (mergertree_Clump){.label = count, .particles = {ids + first, used - first}};
      count++;
      first = used;
    }
  }

  mergertree_NothingOrBadSnapshot added =
      mergertree_History_add_snapshot(history, step, (mergertree_ClumpSlice){clumps, count});
  if (added.kind != mergertree_NothingOrBadSnapshot_ok) die("a snapshot was refused");
  return count;
}

static void query(const mergertree_History *history, mergertree_ClumpId id) {
  mergertree_MergerListOrUnknown mergers = mergertree_History_mergers(history, &id);
  mergertree_FlybyListOrUnknown flybys = mergertree_History_flybys(history, &id);
  if (mergers.kind != mergertree_MergerListOrUnknown_ok) die("no such clump");
  if (flybys.kind != mergertree_FlybyListOrUnknown_ok) die("no such clump");

  mergertree_drop_MergerList(&mergers.ok);
  mergertree_drop_FlybyList(&flybys.ok);
}

static void query_rates(const mergertree_History *history, int min_mass) {
  mergertree_Selection wanted = {.last_step = SNAPSHOTS, .min_mass = min_mass};
  mergertree_MergerListOrBadSelection catalog = mergertree_History_merger_catalog(history, &wanted);
  mergertree_RateRowListOrBadSelection table = mergertree_History_rate_table(history, &wanted);
  if (catalog.kind != mergertree_MergerListOrBadSelection_ok) die("a selection was refused");
  if (table.kind != mergertree_RateRowListOrBadSelection_ok) die("a selection was refused");

  mergertree_drop_MergerList(&catalog.ok);
  mergertree_drop_RateRowList(&table.ok);
}

static double seconds_per_copy(const Scene *scene, int copies) {
  clock_t start = clock();
  mergertree_History history;
  mergertree_History_new(MAX_GAP, &history);
  int counts[SNAPSHOTS];
  for (int step = 0; step < SNAPSHOTS; step++) {
    counts[step] = add(&history, step, scene->snapshots[step], copies);
  }

  for (int label = 0; label < counts[SNAPSHOTS - 1]; label++) {
    query(&history, (mergertree_ClumpId){.step = SNAPSHOTS - 1, .label = label});
  }

  query_rates(&history, 0);
  query_rates(&history, PARTICLES + 1);
  mergertree_drop_History(&history);
  return (double)(clock() - start) / CLOCKS_PER_SEC / copies;
}

// A busy machine can spoil one timing, so a scene only fails if it's too slow three times.
static void expect_linear(Scene scene) {
  for (int attempt = 0; attempt < 3; attempt++) {
    double few = seconds_per_copy(&scene, FEW);
    double slowdown = seconds_per_copy(&scene, MANY) / few;
    for (int step = 0; step < SNAPSHOTS; step++) printf("%s ", scene.snapshots[step]);
    printf("takes %.1f times as long for each copy\n", slowdown);
    if (slowdown <= MAX_SLOWDOWN) return;
  }

  die("time grows faster than the number of galaxies");
}

static int random_below(int limit) {
  static uint64_t state = 1;
  state = state * 6364136223846793005u + 1442695040888963407u;
  return (state >> 33) % limit;
}

// In each snapshot, one clump joins another or is missed, and some particles go back to their first.
static Scene random_scene(void) {
  Scene scene = {{"aaabbbcd"}};
  for (int step = 1; step < SNAPSHOTS; step++) {
    const char *before = scene.snapshots[step - 1];
    char from = before[random_below(PARTICLES)], to = ".ABaabbcd"[random_below(9)];
    for (int i = 0; i < PARTICLES; i++) {
      char home = before[i] == from ? to : before[i];
      scene.snapshots[step][i] = random_below(6) == 0 ? scene.snapshots[0][i] : home;
    }
  }

  return scene;
}

// Every particle moves in every snapshot, so links are weak, and clusters have many progenitors.
static Scene chaotic_scene(void) {
  Scene scene = {0};
  for (int step = 0; step < SNAPSHOTS; step++) {
    for (int i = 0; i < PARTICLES; i++) scene.snapshots[step][i] = ".AAABabc"[random_below(8)];
  }

  return scene;
}

int main(int argc, char **argv) {
  if (argc != 2) die("usage: crowds RANDOM_SCENES");
  int of_each_kind = atoi(argv[1]) / 2;
  for (int i = 0; i < of_each_kind; i++) expect_linear(random_scene());
  for (int i = 0; i < of_each_kind; i++) expect_linear(chaotic_scene());

  // A remnant soon falls into a third galaxy.
  expect_linear((Scene){{"aaaaabbc", "aaaaabbb", "aaaaaaaa", "aaaaaaaa", "aaaaaaaa"}});

  // A cluster's main progenitor has only a weak link to it.
  expect_linear((Scene){{"AAAAAbbc", "...AAAAA", "...AAAAA", "...AAAAA", "...AAAAA"}});

  // A cluster sheds many pieces, which rejoin it.
  expect_linear((Scene){{"AAAAAAAA", "AAAAAbbc", "AAAAAAAA", "AAAAAAAA", "AAAAAAAA"}});

  // One large piece brings more than its parent, as many satellites fall in.
  expect_linear((Scene){{"AAAAAAAc", "AAAABBBc", "..AAAAAA", "..AAAAAA", "..AAAAAA"}});

  // Many galaxies survive being stripped by one cluster.
  expect_linear((Scene){{"AAAAbbbb", "AAAAAAAA", "AAAAAAAb", "AAAAAAAb", "AAAAAAAA"}});

  // Many visitors come out of remnants whose mergers are already settled.
  expect_linear((Scene){{"aaaabbcc", "......cc", "aaaaaaaa", "aaaaaaaa", "aaaaaacc"}});

  // A cluster splits, with many dwarfs and visitors in its piece.
  expect_linear((Scene){{"AAAAAAbc", "AAAAAAAA", "AAAABBBB", "AAAAAAAc", "AAAAAAAc"}});

  // Many satellites join a cluster that's new, and so could be a piece of any of them.
  expect_linear((Scene){{"......bb", "AAAAAAbb", "AAAAAAAA", "AAAAAAAA", "AAAAAAAA"}});

  // Many galaxies pass through a cluster, are divided wrongly, and come out exactly.
  expect_linear((Scene){{"AAAAAbbb", "AAbbbbbc", "AAAAddAb", "AAAAAbbb", "AAAAAbbb"}});

  // Many satellites are seen as scraps on their way into a cluster.
  expect_linear((Scene){{"AAAbbbbb", "AAAb....", "AAAbAAAA", "AAAAAAAA", "AAAAAAAA"}});
}

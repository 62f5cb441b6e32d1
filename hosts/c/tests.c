// Tests what crosses between C and the library.
#include "mergertree.h"
#include <math.h>
#include <pthread.h>
#include <stdio.h>
#include <stdlib.h>

#define CHECK(condition)                                                      \
  do {                                                                        \
    if (!(condition)) {                                                       \
      fprintf(stderr, "%s:%d: failed: %s\n", __FILE__, __LINE__, #condition); \
      exit(1);                                                                \
    }                                                                         \
  } while (0)

#define SLICE(type, ...) {(type[]){__VA_ARGS__}, sizeof((type[]){__VA_ARGS__}) / sizeof(type)}
#define CLUMP(name, ...) {.label = name, .particles = SLICE(uint64_t, __VA_ARGS__)}
#define TRY_ADD(history, step, ...)              \
  mergertree_History_add_snapshot(history, step, \
                                  (mergertree_ClumpSlice)SLICE(mergertree_Clump, __VA_ARGS__))
#define ADD(...) CHECK(TRY_ADD(__VA_ARGS__).kind == mergertree_NothingOrBadSnapshot_ok)

static mergertree_BadSnapshot refusal(mergertree_NothingOrBadSnapshot result) {
  CHECK(result.kind == mergertree_NothingOrBadSnapshot_failed);
  return result.failed;
}

static void test_a_refusal_says_what_is_wrong(void) {
  mergertree_History history;
  mergertree_History_new(0, &history);

  mergertree_BadSnapshot bad =
      refusal(TRY_ADD(&history, 5, CLUMP(1, UINT64_MAX), CLUMP(2, 7, UINT64_MAX)));
  CHECK(bad.kind == mergertree_BadSnapshot_repeated_particle);
  CHECK(bad.repeated_particle == UINT64_MAX);

  bad = refusal(TRY_ADD(&history, 5, CLUMP(-4, 1), CLUMP(-4, 2)));
  CHECK(bad.kind == mergertree_BadSnapshot_repeated_label && bad.repeated_label == -4);

  bad = refusal(TRY_ADD(&history, 5, {.label = 9, .particles = {NULL, 0}}));
  CHECK(bad.kind == mergertree_BadSnapshot_empty_clump && bad.empty_clump == 9);

  ADD(&history, 5, CLUMP(1, 1));
  bad = refusal(TRY_ADD(&history, 5, CLUMP(1, 1)));
  CHECK(bad.kind == mergertree_BadSnapshot_repeated_step && bad.repeated_step == 5);

  mergertree_drop_History(&history);
}

static mergertree_Fate fate(const mergertree_History *history, int64_t step, int64_t label) {
  mergertree_ClumpId id = {.step = step, .label = label};
  mergertree_FateOrUnknown result = mergertree_History_fate(history, &id);
  CHECK(result.kind == mergertree_FateOrUnknown_ok);
  return result.ok;
}

static void test_an_unknown_clump_is_a_failure(void) {
  mergertree_History history;
  mergertree_History_new(0, &history);
  mergertree_ClumpId id = {.step = 3, .label = 1};

  mergertree_FateOrUnknown result = mergertree_History_fate(&history, &id);
  CHECK(result.kind == mergertree_FateOrUnknown_failed && result.failed == mergertree_Unknown_step);

  CHECK(mergertree_History_add_snapshot(&history, 3, (mergertree_ClumpSlice){NULL, 0}).kind ==
        mergertree_NothingOrBadSnapshot_ok);
  result = mergertree_History_fate(&history, &id);
  CHECK(result.kind == mergertree_FateOrUnknown_failed && result.failed == mergertree_Unknown_label);

  mergertree_drop_History(&history);
}

static void test_the_caller_can_reuse_its_buffer(void) {
  mergertree_History history;
  mergertree_History_new(0, &history);

  uint64_t buffer[] = {1};
  ADD(&history, 0, {.label = 0, .particles = {buffer, 1}});
  buffer[0] = 2;
  ADD(&history, 1, {.label = 0, .particles = {buffer, 1}});
  CHECK(fate(&history, 0, 0) == mergertree_Fate_dissolved);

  mergertree_drop_History(&history);
}

static void test_an_insertion_turns_a_merger_into_a_flyby(void) {
  mergertree_History history;
  mergertree_History_new(20, &history);

  ADD(&history, 0, CLUMP(1, 1, 2, 3, 4), CLUMP(2, 5, 6));
  ADD(&history, 10, CLUMP(7, 1, 2, 3, 4, 5, 6));
  CHECK(fate(&history, 0, 2) == mergertree_Fate_merging);

  mergertree_MergerListOrUnknown pending =
      mergertree_History_pending_mergers(&history, &(mergertree_ClumpId){.step = 10, .label = 7});
  CHECK(pending.kind == mergertree_MergerListOrUnknown_ok && pending.ok.size == 1);
  CHECK(pending.ok.data[0].secondary.label == 2 && pending.ok.data[0].mass_ratio == 0.5);
  mergertree_drop_MergerList(&pending.ok);

  ADD(&history, 30, CLUMP(1, 6, 5), CLUMP(2, 4, 3, 2, 1));
  CHECK(fate(&history, 0, 2) == mergertree_Fate_merged);

  ADD(&history, 20, CLUMP(8, 1, 2, 3, 4), CLUMP(9, 5, 6));
  CHECK(fate(&history, 0, 2) == mergertree_Fate_continued);

  mergertree_ClumpIdOrNoneOrUnknown next =
      mergertree_History_descendant(&history, &(mergertree_ClumpId){.step = 0, .label = 2});
  CHECK(next.kind == mergertree_ClumpIdOrNoneOrUnknown_ok && next.ok.is_some);
  CHECK(next.ok.value.step == 20 && next.ok.value.label == 9);

  mergertree_ClumpIdListOrUnknown line =
      mergertree_History_main_line(&history, &(mergertree_ClumpId){.step = 30, .label = 1});
  CHECK(line.kind == mergertree_ClumpIdListOrUnknown_ok && line.ok.size == 3);
  CHECK(line.ok.data[0].label == 2 && line.ok.data[1].label == 9 && line.ok.data[2].label == 1);
  mergertree_drop_ClumpIdList(&line.ok);

  mergertree_drop_History(&history);
}

static void test_rejoined_is_numbered_after_the_other_fates(void) {
  CHECK(mergertree_Fate_continued == 0 && mergertree_Fate_merged == 1);
  CHECK(mergertree_Fate_merging == 2 && mergertree_Fate_dissolved == 3);
  CHECK(mergertree_Fate_undecided == 4 && mergertree_Fate_rejoined == 5);

  mergertree_History history;
  mergertree_History_new(20, &history);
  ADD(&history, 0, CLUMP(1, 1, 2, 3, 4, 5));
  ADD(&history, 10, CLUMP(1, 1, 2, 3), CLUMP(2, 4, 5));
  ADD(&history, 20, CLUMP(1, 1, 2, 3, 4, 5));
  CHECK(fate(&history, 10, 2) == mergertree_Fate_rejoined);

  mergertree_drop_History(&history);
}

static const mergertree_Selection EVERYTHING = {.first_step = INT64_MIN, .last_step = INT64_MAX};

static void expect_refusal(mergertree_Selection bad, mergertree_BadSelection why) {
  mergertree_History history;
  mergertree_History_new(0, &history);

  mergertree_MergerListOrBadSelection catalog = mergertree_History_merger_catalog(&history, &bad);
  CHECK(catalog.kind == mergertree_MergerListOrBadSelection_failed && catalog.failed == why);
  mergertree_RateRowListOrBadSelection table = mergertree_History_rate_table(&history, &bad);
  CHECK(table.kind == mergertree_RateRowListOrBadSelection_failed && table.failed == why);

  mergertree_drop_History(&history);
}

static void test_a_bad_selection_is_refused(void) {
  expect_refusal((mergertree_Selection){.first_step = 10, .last_step = 9},
                 mergertree_BadSelection_reversed_steps);
  expect_refusal((mergertree_Selection){.min_mass = -1}, mergertree_BadSelection_negative_mass);

  double ratios[] = {-0.1, 1.5, NAN};
  for (int i = 0; i < 3; i++) {
    expect_refusal((mergertree_Selection){.min_ratio = ratios[i]},
                   mergertree_BadSelection_ratio_out_of_range);
  }
}

static void test_a_run_can_be_ended(void) {
  mergertree_History history;
  mergertree_History_new(UINT64_MAX, &history);

  mergertree_NothingOrBadEnd ended = mergertree_History_end_run(&history);
  CHECK(ended.kind == mergertree_NothingOrBadEnd_failed);
  CHECK(ended.failed == mergertree_BadEnd_no_snapshots);

  ADD(&history, 0, CLUMP(1, 1, 2, 3, 4), CLUMP(2, 5, 6));
  ADD(&history, 20, CLUMP(7, 1, 2, 3, 4, 5, 6));
  CHECK(fate(&history, 0, 2) == mergertree_Fate_merging);
  CHECK(mergertree_History_end_run(&history).kind == mergertree_NothingOrBadEnd_ok);
  CHECK(fate(&history, 0, 2) == mergertree_Fate_merged);

  mergertree_BadSnapshot bad = refusal(TRY_ADD(&history, 30, CLUMP(1, 1, 2, 3, 4), CLUMP(2, 5, 6)));
  CHECK(bad.kind == mergertree_BadSnapshot_changes_ended_run && bad.changes_ended_run == 30);

  ADD(&history, 10, CLUMP(1, 1, 2, 3, 4), CLUMP(2, 5, 6));
  CHECK(fate(&history, 0, 2) == mergertree_Fate_continued);
  CHECK(fate(&history, 10, 2) == mergertree_Fate_merged);

  mergertree_drop_History(&history);
}

static void *query_many_times(void *history) {
  for (int round = 0; round < 20000; round++) {
    CHECK(fate(history, 0, 2) == mergertree_Fate_continued);
    mergertree_FlybyListOrUnknown flybys =
        mergertree_History_flybys(history, &(mergertree_ClumpId){.step = 20, .label = 8});
    CHECK(flybys.kind == mergertree_FlybyListOrUnknown_ok && flybys.ok.size == 1);
    CHECK(flybys.ok.data[0].visitor.label == 2 && flybys.ok.data[0].reemerged.label == 9);
    mergertree_drop_FlybyList(&flybys.ok);

    mergertree_MergerListOrBadSelection all =
        mergertree_History_merger_catalog(history, &EVERYTHING);
    CHECK(all.kind == mergertree_MergerListOrBadSelection_ok && all.ok.size == 1);
    CHECK(all.ok.data[0].secondary_peak.label == 9 && all.ok.data[0].peak_ratio == 0.5);
    mergertree_drop_MergerList(&all.ok);

    mergertree_RateRowListOrBadSelection rows = mergertree_History_rate_table(history, &EVERYTHING);
    CHECK(rows.kind == mergertree_RateRowListOrBadSelection_ok && rows.ok.size == 4);
    CHECK(rows.ok.data[1].galaxies == 2 && rows.ok.data[1].is_final);
    CHECK(rows.ok.data[3].mergers == 1 && !rows.ok.data[3].is_final);
    mergertree_drop_RateRowList(&rows.ok);
  }

  return NULL;
}

static void test_threads_can_query_at_the_same_time(void) {
  mergertree_History history;
  mergertree_History_new(20, &history);
  ADD(&history, 0, CLUMP(1, 1, 2, 3, 4), CLUMP(2, 5, 6));
  ADD(&history, 10, CLUMP(7, 1, 2, 3, 4, 5, 6));
  ADD(&history, 20, CLUMP(8, 1, 2, 3, 4), CLUMP(9, 5, 6));
  ADD(&history, 50, CLUMP(1, 1, 2, 3, 4, 5, 6));

  enum { THREADS = 4 };
  pthread_t threads[THREADS];
  for (int i = 0; i < THREADS; i++) {
    CHECK(pthread_create(&threads[i], NULL, query_many_times, &history) == 0);
  }

  for (int i = 0; i < THREADS; i++) CHECK(pthread_join(threads[i], NULL) == 0);
  mergertree_drop_History(&history);
}

int main(void) {
  test_a_refusal_says_what_is_wrong();
  test_an_unknown_clump_is_a_failure();
  test_the_caller_can_reuse_its_buffer();
  test_an_insertion_turns_a_merger_into_a_flyby();
  test_rejoined_is_numbered_after_the_other_fates();
  test_a_bad_selection_is_refused();
  test_a_run_can_be_ended();
  test_threads_can_query_at_the_same_time();
}

// Tests what crosses between C and the library.
#include "mergertree.h"
#include <stdio.h>
#include <stdlib.h>

#define CHECK(condition)                                                      \
  do {                                                                        \
    if (!(condition)) {                                                       \
      fprintf(stderr, "%s:%d: failed: %s\n", __FILE__, __LINE__, #condition); \
      exit(1);                                                                \
    }                                                                         \
  } while (0)

#define SLICE(type, ...) {(type[]){__VA_ARGS__}, sizeof((type[]){__VA_ARGS__}) / sizeof(type)}
#define CLUMP(name, ...) {.label = name, .particles = SLICE(uint64_t, __VA_ARGS__)}
#define TRY_ADD(history, step, ...)              \
  mergertree_History_add_snapshot(history, step, \
                                  (mergertree_ClumpSlice)SLICE(mergertree_Clump, __VA_ARGS__))
#define ADD(...) CHECK(TRY_ADD(__VA_ARGS__).kind == mergertree_NothingOrBadSnapshot_ok)

static mergertree_BadSnapshot refusal(mergertree_NothingOrBadSnapshot result) {
  CHECK(result.kind == mergertree_NothingOrBadSnapshot_failed);
  return result.failed;
}

static void test_a_refusal_says_what_is_wrong(void) {
  mergertree_History history;
  mergertree_History_new(0, &history);

  mergertree_BadSnapshot bad =
      refusal(TRY_ADD(&history, 5, CLUMP(1, UINT64_MAX), CLUMP(2, 7, UINT64_MAX)));
  CHECK(bad.kind == mergertree_BadSnapshot_repeated_particle);
  CHECK(bad.repeated_particle == UINT64_MAX);

  bad = refusal(TRY_ADD(&history, 5, CLUMP(-4, 1), CLUMP(-4, 2)));
  CHECK(bad.kind == mergertree_BadSnapshot_repeated_label && bad.repeated_label == -4);

  bad = refusal(TRY_ADD(&history, 5, {.label = 9, .particles = {NULL, 0}}));
  CHECK(bad.kind == mergertree_BadSnapshot_empty_clump && bad.empty_clump == 9);

  ADD(&history, 5, CLUMP(1, 1));
  bad = refusal(TRY_ADD(&history, 5, CLUMP(1, 1)));
  CHECK(bad.kind == mergertree_BadSnapshot_repeated_step && bad.repeated_step == 5);

  mergertree_drop_History(&history);
}

int main(void) {
  test_a_refusal_says_what_is_wrong();
}

// Tests what only a C caller can do, such as passing values that Stet's types rule out.
#include <stdio.h>
#include <stdlib.h>

#include "sawyer.h"

#define EXPECT(condition) \
  do { if (!(condition)) { printf("tests.c:%d: failed: %s\n", __LINE__, #condition); exit(1); } } while (0)

static const sawyer_Saw saw = {.blade_width = 4, .distance = 3000, .longest_slice = 10};
static const sawyer_Part rail = {.length = 2400, .width = 140, .grade = sawyer_Grade_clear, .value = 100, .quantity = 1};

static bool is_rejected(sawyer_Saw with_saw, sawyer_Part part) {
  sawyer_Heap heap = {0};
  sawyer_ChooserOrPartTooLong made;
  sawyer_TryStatus status = sawyer_try_Chooser_new(&heap, &with_saw, (sawyer_PartSlice){&part, 1}, sawyer_default_search_limit, &made);
  sawyer_free_heap(&heap);
  return status != sawyer_RETURNED;
}

static void values_out_of_range_are_rejected(void) {
  EXPECT(!is_rejected(saw, rail));
  EXPECT(is_rejected((sawyer_Saw){.blade_width = 0, .distance = 3000, .longest_slice = 10}, rail));
  EXPECT(is_rejected((sawyer_Saw){.blade_width = 4, .distance = INT64_MAX, .longest_slice = 10}, rail));

  sawyer_Part bad[] = {rail, rail, rail, rail, rail, rail, rail, rail};
  bad[0].length = 0;
  bad[1].grade = sawyer_Grade_reject;
  bad[2].grade = 200;
  bad[3].value = 0;
  bad[4].quantity = -1;
  bad[5].value = 1000000001;
  bad[6].width = 0;
  bad[7].width = 1000000001;
  for (size_t i = 0; i < sizeof bad / sizeof *bad; i++) EXPECT(is_rejected(saw, bad[i]));
}

static void settings_run_from_0_to_the_longest_length(void) {
  const int64_t values[] = {INT64_MIN, -1, 0, 1, 1000000000, 1000000001, INT64_MAX};
  for (size_t i = 0; i < sizeof values / sizeof *values; i++) {
    bool is_bad = values[i] < 0 || values[i] > 1000000000;

    sawyer_Saw trimming = saw;
    trimming.end_trim = values[i];
    EXPECT(is_rejected(trimming, rail) == is_bad);

    sawyer_Saw chopping = saw;
    chopping.longest_waste = values[i];
    EXPECT(is_rejected(chopping, rail) == is_bad);

    sawyer_Part spaced = rail;
    spaced.margin = values[i];
    EXPECT(is_rejected(saw, spaced) == is_bad);
  }
}

static void a_part_that_is_too_long_is_named(void) {
  sawyer_Part order[] = {rail, rail};
  order[1].length = sawyer_Saw_longest_part(&saw) + 1;
  sawyer_ChooserOrPartTooLong made = sawyer_Chooser_new(&saw, (sawyer_PartSlice){order, 2}, sawyer_default_search_limit);
  EXPECT(made.kind == sawyer_ChooserOrPartTooLong_failed);
  EXPECT(made.failed.index == 1 && made.failed.longest == 2982);
}

static void a_chooser_outlives_its_order_and_a_bad_slice(void) {
  sawyer_Part part = rail;
  sawyer_ChooserOrPartTooLong made = sawyer_Chooser_new(&saw, (sawyer_PartSlice){&part, 1}, sawyer_default_search_limit);
  EXPECT(made.kind == sawyer_ChooserOrPartTooLong_ok);
  part.length = 1;

  for (int i = 0; i < 240; i++) {
    sawyer_PieceListOrBadSlice pushed = sawyer_Chooser_push(&made.ok, &(sawyer_Slice){.length = INT64_MAX});
    EXPECT(pushed.kind == sawyer_PieceListOrBadSlice_failed && pushed.failed == sawyer_BadSlice_too_long);

    pushed = sawyer_Chooser_push(&made.ok, &(sawyer_Slice){.length = 10, .width = 140});
    EXPECT(pushed.kind == sawyer_PieceListOrBadSlice_ok && pushed.ok.size == 0);
    sawyer_drop_PieceList(&pushed.ok);
  }

  sawyer_PieceList pieces = sawyer_Chooser_finish(&made.ok);
  EXPECT(pieces.size == 1 && pieces.data[0].kind.kind == sawyer_Kind_part);
  EXPECT(pieces.data[0].length == 2400 && !pieces.data[0].cut.is_some);
  EXPECT(sawyer_Chooser_is_filled(&made.ok) && !sawyer_Chooser_remaining(&made.ok, -1).is_some);
  sawyer_drop_PieceList(&pieces);
  sawyer_drop_Chooser(&made.ok);
}

static void a_rejected_order_leaves_a_running_chooser_alone(void) {
  sawyer_ChooserOrPartTooLong running, next;
  EXPECT(sawyer_try_Chooser_new(NULL, &saw, (sawyer_PartSlice){&rail, 1}, 0, &running) == sawyer_RETURNED);

  for (int i = 0; i < 240; i++) {
    EXPECT(sawyer_try_Chooser_new(NULL, &saw, (sawyer_PartSlice){&(sawyer_Part){0}, 1}, 0, &next) != sawyer_RETURNED);

    sawyer_PieceListOrBadSlice pushed = sawyer_Chooser_push(&running.ok, &(sawyer_Slice){.length = 10, .width = 140});
    EXPECT(pushed.kind == sawyer_PieceListOrBadSlice_ok);
    sawyer_drop_PieceList(&pushed.ok);
  }

  sawyer_PieceList pieces;
  EXPECT(sawyer_try_Chooser_finish(NULL, &running.ok, &pieces) == sawyer_RETURNED);
  EXPECT(pieces.size == 1 && sawyer_Chooser_is_filled(&running.ok));
  sawyer_drop_PieceList(&pieces);
  sawyer_drop_Chooser(&running.ok);
}

static bool is_refused(sawyer_Chooser *chooser, int64_t index, sawyer_BadPutBack why) {
  sawyer_NothingOrBadPutBack answer = sawyer_Chooser_put_back(chooser, index);
  return answer.kind == sawyer_NothingOrBadPutBack_failed && answer.failed == why;
}

// These are the plain calls, which would abort if an index were out of its type's range.
static void a_refused_put_back_never_stops_the_process(void) {
  sawyer_Part part = rail;
  part.quantity = INT64_MAX;
  sawyer_ChooserOrPartTooLong made = sawyer_Chooser_new(&saw, (sawyer_PartSlice){&part, 1}, 0);
  EXPECT(made.kind == sawyer_ChooserOrPartTooLong_ok);

  const int64_t missing[] = {INT64_MIN, -1, 1, INT64_C(1) << 32, INT64_MAX};
  for (size_t i = 0; i < sizeof missing / sizeof *missing; i++) {
    EXPECT(is_refused(&made.ok, missing[i], sawyer_BadPutBack_no_such_line));
  }
  EXPECT(is_refused(&made.ok, 0, sawyer_BadPutBack_nothing_to_put_back));
  EXPECT(sawyer_Chooser_remaining(&made.ok, 0).value == INT64_MAX);
  sawyer_drop_Chooser(&made.ok);
}

int main(void) {
  values_out_of_range_are_rejected();
  settings_run_from_0_to_the_longest_length();
  a_part_that_is_too_long_is_named();
  a_chooser_outlives_its_order_and_a_bad_slice();
  a_rejected_order_leaves_a_running_chooser_alone();
  a_refused_put_back_never_stops_the_process();
}

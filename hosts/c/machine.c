// A pew maker's crosscut line. It has made-up boards in place of the scanner, and prints what it
// would tell the saw. Lengths are in millimeters.
#include <inttypes.h>
#include <stdio.h>
#include <stdlib.h>

#include "sawyer.h"

#define COUNT(array) (sizeof(array) / sizeof *(array))

// The end trim, the longest waste and a part's margin are each off if they're 0 or left out.
static const sawyer_Saw saw = {.blade_width = 4, .distance = 3000, .longest_slice = 10, .end_trim = 25, .longest_waste = 300};

static const char *const names[] = {"seat rail", "back slat", "support"};
static const sawyer_Part order[] = {
  {.length = 2400, .width = 140, .grade = sawyer_Grade_clear, .value = 100, .quantity = 2, .margin = 30},
  {.length = 900, .width = 90, .grade = sawyer_Grade_clear, .value = 25, .quantity = 2, .margin = 30},
  {.length = 400, .width = 90, .grade = sawyer_Grade_sound, .value = 8, .quantity = 4, .margin = 10},
};

typedef struct {
  int64_t start, end;
  sawyer_Defects defects;
} Flaw;

typedef struct {
  int64_t length, width;
  Flaw flaws[3];
  // The operator puts a part back on `line` once the scan reaches `at`. With 0, none is spoiled.
  struct { int64_t at, line; } spoiled;
} Board;

static const Board boards[] = {
  {4800, 150, {{0, 60, {.split = true}}, {300, 320, {.small_knot = true}}, {3900, 3960, {.large_knot = true}}}, {4000, 2}},
  {5000, 145, {{1150, 1170, {.small_knot = true}}, {1400, 2100, {.rot = true}}}, {0}},
};

static sawyer_Slice scan(const Board *board, int64_t at) {
  int64_t left = board->length - at;
  sawyer_Slice slice = {.length = left < saw.longest_slice ? left : saw.longest_slice, .width = board->width};
  for (size_t i = 0; i < COUNT(board->flaws); i++) {
    const Flaw *flaw = &board->flaws[i];
    if (flaw->start < at + slice.length && at < flaw->end) slice.defects = flaw->defects;
  }
  return slice;
}

static _Noreturn void stop_feed(const char *why) {
  fprintf(stderr, "Feed stopped: %s\n", why);
  exit(1);
}

// The sawyer_try_ functions report a bad argument or a lack of memory, where the plain ones would
// abort with the board still moving. Their heap is NULL, so that the two forms can be mixed.
static void check(sawyer_TryStatus status) {
  if (status != sawyer_RETURNED) stop_feed(sawyer_stopped());
}

static void send_to_saw(sawyer_PieceList *pieces, int64_t scanned) {
  for (size_t i = 0; i < pieces->size; i++) {
    const sawyer_Piece *piece = &pieces->data[i];
    const char *name = piece->kind.kind == sawyer_Kind_part ? names[piece->kind.part] : "waste";
    printf("  scanned %4" PRId64 ": %4" PRId64 " of %s", scanned, piece->length, name);
    if (piece->cut.is_some) printf(", cut at %" PRId64, piece->cut.value.at);
    printf("\n");
  }
  sawyer_drop_PieceList(pieces);
}

// A wrong press of the button changes nothing, so the feed needn't stop for it.
static void put_back(sawyer_Chooser *chooser, int64_t line, int64_t scanned) {
  sawyer_NothingOrBadPutBack answer = sawyer_Chooser_put_back(chooser, line);
  printf("  scanned %4" PRId64 ": ", scanned);
  if (answer.kind == sawyer_NothingOrBadPutBack_ok) printf("one %s put back\n", names[line]);
  else if (answer.failed == sawyer_BadPutBack_no_such_line) printf("the order has no such line\n");
  else printf("no %s to put back\n", names[line]);
}

static void run_board(sawyer_Chooser *chooser, const Board *board) {
  for (int64_t scanned = 0; scanned < board->length;) {
    sawyer_Slice slice = scan(board, scanned);
    sawyer_PieceListOrBadSlice pushed;
    check(sawyer_try_Chooser_push(NULL, chooser, &slice, &pushed));
    if (pushed.kind == sawyer_PieceListOrBadSlice_failed) stop_feed("the scanner gave a bad slice");
    scanned += slice.length;
    send_to_saw(&pushed.ok, scanned);
    if (scanned == board->spoiled.at) put_back(chooser, board->spoiled.line, scanned);
  }

  sawyer_PieceList rest;
  check(sawyer_try_Chooser_finish(NULL, chooser, &rest));
  send_to_saw(&rest, board->length);
}

int main(void) {
  sawyer_ChooserOrPartTooLong made;
  check(sawyer_try_Chooser_new(NULL, &saw, (sawyer_PartSlice){order, COUNT(order)}, sawyer_default_search_limit, &made));
  if (made.kind == sawyer_ChooserOrPartTooLong_failed) stop_feed("a part is too long for this saw");

  for (size_t i = 0; i < COUNT(boards) && !sawyer_Chooser_is_filled(&made.ok); i++) {
    printf("Board %zu\n", i + 1);
    run_board(&made.ok, &boards[i]);
  }

  for (size_t i = 0; i < COUNT(order); i++) {
    printf("%s: %" PRId64 " still to cut\n", names[i], sawyer_Chooser_remaining(&made.ok, (int64_t)i).value);
  }
  sawyer_drop_Chooser(&made.ok);
}

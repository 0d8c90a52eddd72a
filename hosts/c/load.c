// Runs thousands of random boards through the built library, checks the rules on every piece, and
// prints how long the calls took.
#include <stdio.h>
#include <stdlib.h>
#include <time.h>

#include "sawyer.h"

#define EXPECT(condition) \
  do { if (!(condition)) { printf("load.c:%d: failed: %s\n", __LINE__, #condition); exit(1); } } while (0)

enum { MAX_LINES = 1000, MAX_SLICES = 6000, BOARDS = 1000 };

// Processor time. It's about twenty times what the slowest call takes, to allow for a slow machine.
enum { MAX_CALL_MS = 1000 };

// All that's needed to set up a job, apart from its orders and its boards. The end trim and the
// longest waste are off if they're left out.
typedef struct {
  int lines;
  int units_per_mm;
  int blade_mm, distance_mm, slice_mm;
  int end_trim_mm, longest_waste_mm;
  int64_t search_limit;
  int slices_between_put_backs;  // With 0, no part is put back.
} Setup;

// A job whose orders and boards are random.
typedef struct {
  const char *name;
  Setup setup;
  int most_of_each;
  int widest_margin_mm;
  bool is_priced_by_length;  // Many plans are then nearly equal, which makes the search hard.
  int slices_between_defects;
  int hurried_plans;  // This doesn't depend on the machine. README.md's table has it too.
} Load;

#define USUAL .blade_mm = 4, .slice_mm = 1, .search_limit = sawyer_default_search_limit

static const Load loads[] = {
  {.name = "6 lines",
   .setup = {USUAL, .lines = 6, .units_per_mm = 1, .distance_mm = 3500},
   .most_of_each = 200, .slices_between_defects = 700},
  {.name = "30 lines",
   .setup = {USUAL, .lines = 30, .units_per_mm = 1, .distance_mm = 3500},
   .most_of_each = 40, .slices_between_defects = 700},
  {.name = "30 lines, whole boards",
   .setup = {USUAL, .lines = 30, .units_per_mm = 1, .distance_mm = 7000},
   .most_of_each = 40, .slices_between_defects = 700},
  {.name = "30 lines, 1 to 3 of each",
   .setup = {USUAL, .lines = 30, .units_per_mm = 10, .distance_mm = 7000},
   .most_of_each = 3, .slices_between_defects = 700, .hurried_plans = 1},
  {.name = "the same, flawless",
   .setup = {USUAL, .lines = 30, .units_per_mm = 10, .distance_mm = 7000},
   .most_of_each = 3, .slices_between_defects = 1000000},
  {.name = "100 lines, 1 to 3 of each",
   .setup = {USUAL, .lines = 100, .units_per_mm = 10, .distance_mm = 7000},
   .most_of_each = 3, .slices_between_defects = 700, .hurried_plans = 7},
  {.name = "the same, by length, in um",
   .setup = {USUAL, .lines = 100, .units_per_mm = 1000, .distance_mm = 7000},
   .most_of_each = 3, .is_priced_by_length = true, .slices_between_defects = 3000, .hurried_plans = 67},
  {.name = "30 lines, with settings",
   .setup = {USUAL, .lines = 30, .units_per_mm = 1, .distance_mm = 3500, .end_trim_mm = 25, .longest_waste_mm = 300},
   .most_of_each = 40, .widest_margin_mm = 30, .slices_between_defects = 700},
  {.name = "the same, chopped to 10 mm",
   .setup = {USUAL, .lines = 30, .units_per_mm = 1, .distance_mm = 3500, .end_trim_mm = 25, .longest_waste_mm = 10},
   .most_of_each = 40, .widest_margin_mm = 30, .slices_between_defects = 700},
  {.name = "6 lines, parts put back",
   .setup = {USUAL, .lines = 6, .units_per_mm = 1, .distance_mm = 3500, .end_trim_mm = 25, .longest_waste_mm = 300,
             .slices_between_put_backs = 2000},
   .most_of_each = 8, .widest_margin_mm = 30, .slices_between_defects = 3000},
};

typedef struct {
  Setup setup;
  sawyer_Saw saw;
  sawyer_Part order[MAX_LINES];
  sawyer_Chooser chooser;
  int64_t left[MAX_LINES];
  sawyer_Slice slices[MAX_SLICES];  // Each is as long as the saw's longest slice.
  int64_t length, scanned, front;
  bool is_for_rack;  // A part was put back during this board, while the order was filled.
  double total_ms, slowest_ms;
  long long hurried_plans;
} Job;

static int64_t below(int64_t limit) {
  static uint64_t state = 1;
  state = state * 6364136223846793005u + 1442695040888963407u;
  return (int64_t)(state >> 33) % limit;
}

static double now_ms(void) {
  struct timespec time;
  clock_gettime(CLOCK_THREAD_CPUTIME_ID, &time);
  return (double)time.tv_sec * 1e3 + (double)time.tv_nsec / 1e6;
}

// Returns the one job, emptied and set up afresh. Fill in its order and call `begin_order`. Then, for
// each board, fill in its slices and call `run_board`. Last, call `end_order`.
static Job *begin_job(Setup setup) {
  static Job job;
  int64_t mm = setup.units_per_mm;
  sawyer_Saw saw = {
    .blade_width = setup.blade_mm * mm,
    .distance = setup.distance_mm * mm,
    .longest_slice = setup.slice_mm * mm,
    .end_trim = setup.end_trim_mm * mm,
    .longest_waste = setup.longest_waste_mm * mm,
  };
  job = (Job){.setup = setup, .saw = saw};
  return &job;
}

static void begin_order(Job *job) {
  for (int i = 0; i < job->setup.lines; i++) job->left[i] = job->order[i].quantity;
  sawyer_PartSlice order = {job->order, (size_t)job->setup.lines};
  sawyer_ChooserOrPartTooLong made = sawyer_Chooser_new(&job->saw, order, job->setup.search_limit);
  EXPECT(made.kind == sawyer_ChooserOrPartTooLong_ok);
  job->chooser = made.ok;
}

static void end_order(Job *job) {
  for (int i = 0; i < job->setup.lines; i++) EXPECT(sawyer_Chooser_remaining(&job->chooser, i).value == job->left[i]);
  job->hurried_plans += sawyer_Chooser_hurried_plans(&job->chooser);
  sawyer_drop_Chooser(&job->chooser);
}

static bool is_filled(const Job *job) {
  for (int i = 0; i < job->setup.lines; i++) {
    if (job->left[i] > 0) return false;
  }
  return true;
}

static void check_part(Job *job, const sawyer_Piece *piece) {
  const sawyer_Part *part = &job->order[piece->kind.part];
  EXPECT(piece->length == part->length && --job->left[piece->kind.part] >= 0);

  int64_t slice = job->saw.longest_slice, end = piece->start + piece->length;
  EXPECT(piece->start >= job->saw.end_trim && end <= job->length - job->saw.end_trim);
  for (int64_t i = piece->start / slice; i * slice < end; i++) EXPECT(job->slices[i].width >= part->width);

  int64_t margin_start = piece->start > part->margin ? piece->start - part->margin : 0;
  for (int64_t i = margin_start / slice; i * slice < end + part->margin && i * slice < job->length; i++) {
    sawyer_Defects found = job->slices[i].defects;
    EXPECT(!found.split && !found.rot);
    EXPECT(!found.large_knot || part->grade == sawyer_Grade_rustic);
    EXPECT(!(found.small_knot || found.stain) || part->grade != sawyer_Grade_clear);
  }
}

static void check_waste(const Job *job, const sawyer_Piece *piece) {
  if (job->saw.longest_waste == 0 || piece->length <= job->saw.longest_waste) return;
  EXPECT(job->is_for_rack || is_filled(job));
}

static void check_pieces(Job *job, sawyer_PieceList *pieces) {
  for (size_t i = 0; i < pieces->size; i++) {
    const sawyer_Piece *piece = &pieces->data[i];
    EXPECT(piece->start == job->front);
    EXPECT(!job->is_for_rack || (piece->kind.kind == sawyer_Kind_waste && !piece->cut.is_some));
    job->front += piece->length + (piece->cut.is_some ? piece->cut.value.kerf : 0);
    EXPECT(job->front <= job->scanned);
    EXPECT(!piece->cut.is_some || piece->cut.value.at >= job->scanned - job->saw.distance);
    if (piece->kind.kind == sawyer_Kind_part) check_part(job, piece);
    else check_waste(job, piece);
  }
  sawyer_drop_PieceList(pieces);
}

static void put_back(Job *job, int64_t line) {
  bool is_accepted = sawyer_Chooser_put_back(&job->chooser, line).kind == sawyer_NothingOrBadPutBack_ok;
  EXPECT(is_accepted == (job->left[line] < job->order[line].quantity));
  if (!is_accepted) return;
  if (job->scanned > 0 && is_filled(job)) job->is_for_rack = true;
  job->left[line]++;
}

// Adds the time since `start`. Reading the clock costs more than most pushes do, so it's only read
// around a run of calls that ends with the one that plans.
static void add_time(Job *job, double start) {
  double taken = now_ms() - start;
  EXPECT(taken < MAX_CALL_MS);
  job->total_ms += taken;
  if (taken > job->slowest_ms) job->slowest_ms = taken;
}

static void run_board(Job *job, int count) {
  job->length = count * job->saw.longest_slice;
  job->scanned = job->front = 0;
  job->is_for_rack = false;
  int rarity = job->setup.slices_between_put_backs;
  double start = now_ms();
  for (int i = 0; i < count; i++) {
    if (rarity > 0 && below(rarity) == 0) put_back(job, below(job->setup.lines));
    sawyer_PieceListOrBadSlice pushed = sawyer_Chooser_push(&job->chooser, &job->slices[i]);
    EXPECT(pushed.kind == sawyer_PieceListOrBadSlice_ok);
    job->scanned += job->slices[i].length;
    if (pushed.ok.size == 0) {
      sawyer_drop_PieceList(&pushed.ok);
      continue;
    }
    add_time(job, start);
    check_pieces(job, &pushed.ok);
    start = now_ms();
  }

  sawyer_PieceList rest = sawyer_Chooser_finish(&job->chooser);
  add_time(job, start);
  check_pieces(job, &rest);
  EXPECT(job->front == job->scanned);
}

static void make_order(Job *job, const Load *load) {
  int64_t mm = job->setup.units_per_mm;
  for (int i = 0; i < job->setup.lines; i++) {
    sawyer_Part *part = &job->order[i];
    part->length = 250 * mm + below((below(3) ? 700 : 2700) * mm);
    part->width = (80 + 30 * below(3)) * mm;
    part->grade = (sawyer_Grade)below(3);
    part->value = load->is_priced_by_length ? part->length : part->length / mm * (8 - 2 * part->grade + below(4));
    part->quantity = 1 + below(load->most_of_each);
    part->margin = load->widest_margin_mm * mm * (i % 3) / 2;
  }
}

// Returns the number of slices.
static int make_board(Job *job, const Load *load) {
  int64_t mm = job->setup.units_per_mm, width = 120 + below(50);
  int count = 3000 + (int)below(MAX_SLICES - 3000 + 1), defect_end = 0;
  sawyer_Defects defects = {0};
  for (int i = 0; i < count; i++) {
    if (i >= defect_end) defects = (sawyer_Defects){0};
    if (below(load->slices_between_defects) == 0) {
      int64_t kind = below(10);
      defects = (sawyer_Defects){
        .small_knot = kind < 5, .large_knot = kind == 5 || kind == 6, .stain = kind == 7, .split = kind == 8, .rot = kind == 9,
      };
      defect_end = i + 5 + (int)below(60);
    }
    job->slices[i] = (sawyer_Slice){.length = job->saw.longest_slice, .width = width * mm + below(3 * mm), .defects = defects};
  }
  return count;
}

// Each order gets boards until it's filled, or until it's had its share of them.
static void run_load(const Load *load) {
  Job *job = begin_job(load->setup);
  int share = load->setup.lines * load->most_of_each / 8;
  for (int boards = 0; boards < BOARDS;) {
    make_order(job, load);
    begin_order(job);
    for (int i = 0; i < share && boards < BOARDS && !sawyer_Chooser_is_filled(&job->chooser); i++, boards++) {
      run_board(job, make_board(job, load));
    }
    end_order(job);
  }

  printf("%-28s %6.2f ms a board, slowest call %6.2f ms, %lld plans hurried\n", load->name,
         job->total_ms / BOARDS, job->slowest_ms, job->hurried_plans);
  EXPECT(job->hurried_plans == load->hurried_plans);
}

// Rails of many lengths compete for one clear stretch, and cheap supports can fill the knotty wood
// after it in thousands of ways. The search limit is 0, to time the work that the limit doesn't cover.
static void time_rival_rails(void) {
  Job *job = begin_job((Setup){
    .lines = MAX_LINES, .units_per_mm = 1000, .blade_mm = 1, .distance_mm = 7000, .slice_mm = 1, .search_limit = 0,
  });
  int64_t mm = job->setup.units_per_mm;
  for (int i = 0; i < job->setup.lines; i++) {
    int64_t length = 100 * mm + below(300 * mm);
    sawyer_Part support = {.length = length, .width = mm, .grade = sawyer_Grade_sound, .value = length / 100, .quantity = 50};
    sawyer_Part rail = {.length = (1400 + i) * mm, .width = mm, .grade = sawyer_Grade_clear, .value = 100000 * i, .quantity = 1};
    job->order[i] = i < 10 ? support : rail;
  }
  begin_order(job);

  for (int i = 0; i < MAX_SLICES; i++) {
    job->slices[i] = (sawyer_Slice){.length = job->saw.longest_slice, .width = mm, .defects = {.small_knot = i >= 2400}};
  }
  run_board(job, MAX_SLICES);
  end_order(job);
  printf("%-28s slowest call %6.2f ms\n", "1,000 lines, rival rails", job->slowest_ms);
}

// Cuts 2.5 m of rot and 3.5 m of flawless wood, for an order that's hard to search, and returns the
// time that it took.
static double time_rotten_board(int longest_waste_mm) {
  Job *job = begin_job((Setup){
    .lines = 100, .units_per_mm = 1000, .blade_mm = 4, .distance_mm = 3500, .slice_mm = 10,
    .longest_waste_mm = longest_waste_mm, .search_limit = sawyer_default_search_limit,
  });
  int64_t mm = job->setup.units_per_mm;
  for (int i = 0; i < job->setup.lines; i++) {
    int64_t length = 200 * mm + (4 * mm + 1) * i;
    job->order[i] = (sawyer_Part){.length = length, .width = 90 * mm, .grade = sawyer_Grade_sound, .value = length, .quantity = 3};
  }
  begin_order(job);

  int count = 6000 / job->setup.slice_mm, rotten = 2500 / job->setup.slice_mm;
  for (int i = 0; i < count; i++) {
    job->slices[i] = (sawyer_Slice){.length = job->saw.longest_slice, .width = 150 * mm, .defects = {.rot = i < rotten}};
  }
  run_board(job, count);
  end_order(job);
  EXPECT(job->hurried_plans == 0);
  return job->total_ms;
}

// A search for each chop would take about a second. The 50 ms allows for a coarse clock.
static void compare_chopping(void) {
  double whole_ms = time_rotten_board(0), chopped_ms = time_rotten_board(10);
  printf("%-28s %6.2f ms, and %.2f ms with no chops\n", "2.5 m of rot, in 178 chops", chopped_ms, whole_ms);
  EXPECT(chopped_ms < 2 * whole_ms + 50);
}

int main(void) {
  for (size_t i = 0; i < sizeof loads / sizeof *loads; i++) run_load(&loads[i]);
  time_rival_rails();
  compare_chopping();
}

// Runs thousands of random boards through the built library, checks the rules on every piece, and
// prints how long the calls took.
#include <stdio.h>
#include <stdlib.h>
#include <time.h>

#include "sawyer.h"

#define EXPECT(condition) \
  do { if (!(condition)) { printf("load.c:%d: failed: %s\n", __LINE__, #condition); exit(1); } } while (0)

enum { MAX_LINES = 1000, MAX_BOARD_MM = 6000, BOARDS = 1000 };

// Processor time. It's about twenty times what the slowest call takes, to allow for a slow machine.
enum { MAX_CALL_MS = 1000 };

typedef struct {
  const char *name;
  int lines, most_of_each;
  int units_per_mm;
  int distance_mm;
  int mm_between_defects;
  bool is_priced_by_length;  // Many plans are then nearly equal, which makes the search hard.
  int hurried_plans;  // This doesn't depend on the machine. README.md's table has it too.
  struct { int end_trim, margin, longest_waste; } settings_mm;
  int mm_between_put_backs;  // With 0, no part is put back.
} Load;

static const Load loads[] = {
  {"6 lines", 6, 200, 1, 3500, 700, false, 0, {0}, 0},
  {"30 lines", 30, 40, 1, 3500, 700, false, 0, {0}, 0},
  {"30 lines, whole boards", 30, 40, 1, 7000, 700, false, 0, {0}, 0},
  {"30 lines, 1 to 3 of each", 30, 3, 10, 7000, 700, false, 1, {0}, 0},
  {"the same, flawless", 30, 3, 10, 7000, 1000000, false, 0, {0}, 0},
  {"100 lines, 1 to 3 of each", 100, 3, 10, 7000, 700, false, 7, {0}, 0},
  {"the same, by length, in um", 100, 3, 1000, 7000, 3000, true, 67, {0}, 0},
  {"30 lines, with settings", 30, 40, 1, 3500, 700, false, 0, {25, 30, 300}, 0},
  {"the same, chopped to 10 mm", 30, 40, 1, 3500, 700, false, 0, {25, 30, 10}, 0},
  {"6 lines, parts put back", 6, 8, 1, 3500, 3000, false, 0, {25, 30, 300}, 2000},
};

typedef struct {
  const Load *load;
  sawyer_Saw saw;
  sawyer_Part order[MAX_LINES];
  int64_t left[MAX_LINES];
  sawyer_Slice slices[MAX_BOARD_MM];  // Each is a millimeter long.
  int64_t length, scanned, front;
  bool is_for_rack;  // A part was put back during this board, while the order was filled.
  double total_ms, slowest_ms;
} Job;

static int64_t below(int64_t limit) {
  static uint64_t state = 1;
  state = state * 6364136223846793005u + 1442695040888963407u;
  return (int64_t)(state >> 33) % limit;
}

static double now_ms(void) {
  struct timespec time;
  clock_gettime(CLOCK_THREAD_CPUTIME_ID, &time);
  return (double)time.tv_sec * 1e3 + (double)time.tv_nsec / 1e6;
}

static void make_order(Job *job) {
  int64_t mm = job->load->units_per_mm;
  for (int i = 0; i < job->load->lines; i++) {
    sawyer_Part *part = &job->order[i];
    part->length = 250 * mm + below((below(3) ? 700 : 2700) * mm);
    part->width = (80 + 30 * below(3)) * mm;
    part->grade = (sawyer_Grade)below(3);
    part->value = job->load->is_priced_by_length ? part->length : part->length / mm * (8 - 2 * part->grade + below(4));
    part->quantity = job->left[i] = 1 + below(job->load->most_of_each);
    part->margin = job->load->settings_mm.margin * mm * (i % 3) / 2;
  }
}

// Returns the number of slices.
static int make_board(Job *job) {
  int64_t mm = job->load->units_per_mm, width = 120 + below(50);
  int count = 3000 + (int)below(MAX_BOARD_MM - 3000 + 1), defect_end = 0;
  sawyer_Defects defects = {0};
  for (int i = 0; i < count; i++) {
    if (i >= defect_end) defects = (sawyer_Defects){0};
    if (below(job->load->mm_between_defects) == 0) {
      int64_t kind = below(10);
      defects = (sawyer_Defects){
        .small_knot = kind < 5, .large_knot = kind == 5 || kind == 6, .stain = kind == 7, .split = kind == 8, .rot = kind == 9,
      };
      defect_end = i + 5 + (int)below(60);
    }
    job->slices[i] = (sawyer_Slice){.length = mm, .width = width * mm + below(3 * mm), .defects = defects};
  }
  return count;
}

static bool is_filled(const Job *job) {
  for (int i = 0; i < job->load->lines; i++) {
    if (job->left[i] > 0) return false;
  }
  return true;
}

static void check_part(Job *job, const sawyer_Piece *piece) {
  const sawyer_Part *part = &job->order[piece->kind.part];
  EXPECT(piece->length == part->length && --job->left[piece->kind.part] >= 0);

  int64_t mm = job->load->units_per_mm, end = piece->start + piece->length;
  EXPECT(piece->start >= job->saw.end_trim && end <= job->length - job->saw.end_trim);
  for (int64_t i = piece->start / mm; i * mm < end; i++) EXPECT(job->slices[i].width >= part->width);

  int64_t margin_start = piece->start > part->margin ? piece->start - part->margin : 0;
  for (int64_t i = margin_start / mm; i * mm < end + part->margin && i * mm < job->length; i++) {
    sawyer_Defects found = job->slices[i].defects;
    EXPECT(!found.split && !found.rot);
    EXPECT(!found.large_knot || part->grade == sawyer_Grade_rustic);
    EXPECT(!(found.small_knot || found.stain) || part->grade != sawyer_Grade_clear);
  }
}

static void check_waste(const Job *job, const sawyer_Piece *piece) {
  if (job->saw.longest_waste == 0 || piece->length <= job->saw.longest_waste) return;
  EXPECT(job->is_for_rack || is_filled(job));
}

static void check_pieces(Job *job, sawyer_PieceList *pieces) {
  for (size_t i = 0; i < pieces->size; i++) {
    const sawyer_Piece *piece = &pieces->data[i];
    EXPECT(piece->start == job->front);
    EXPECT(!job->is_for_rack || (piece->kind.kind == sawyer_Kind_waste && !piece->cut.is_some));
    job->front += piece->length + (piece->cut.is_some ? piece->cut.value.kerf : 0);
    EXPECT(job->front <= job->scanned);
    EXPECT(!piece->cut.is_some || piece->cut.value.at >= job->scanned - job->saw.distance);
    if (piece->kind.kind == sawyer_Kind_part) check_part(job, piece);
    else check_waste(job, piece);
  }
  sawyer_drop_PieceList(pieces);
}

static void put_back(Job *job, sawyer_Chooser *chooser, int64_t line) {
  bool is_accepted = sawyer_Chooser_put_back(chooser, line).kind == sawyer_NothingOrBadPutBack_ok;
  EXPECT(is_accepted == (job->left[line] < job->order[line].quantity));
  if (!is_accepted) return;
  if (job->scanned > 0 && is_filled(job)) job->is_for_rack = true;
  job->left[line]++;
}

// Adds the time since `start`. Reading the clock costs more than most pushes do, so it's only read
// around a run of calls that ends with the one that plans.
static void add_time(Job *job, double start) {
  double taken = now_ms() - start;
  EXPECT(taken < MAX_CALL_MS);
  job->total_ms += taken;
  if (taken > job->slowest_ms) job->slowest_ms = taken;
}

static void run_board(Job *job, sawyer_Chooser *chooser, int count) {
  job->length = (int64_t)count * job->load->units_per_mm;
  job->scanned = job->front = 0;
  job->is_for_rack = false;
  int rarity = job->load->mm_between_put_backs;
  double start = now_ms();
  for (int i = 0; i < count; i++) {
    if (rarity > 0 && below(rarity) == 0) put_back(job, chooser, below(job->load->lines));
    sawyer_PieceListOrBadSlice pushed = sawyer_Chooser_push(chooser, &job->slices[i]);
    EXPECT(pushed.kind == sawyer_PieceListOrBadSlice_ok);
    job->scanned += job->slices[i].length;
    if (pushed.ok.size == 0) {
      sawyer_drop_PieceList(&pushed.ok);
      continue;
    }
    add_time(job, start);
    check_pieces(job, &pushed.ok);
    start = now_ms();
  }

  sawyer_PieceList rest = sawyer_Chooser_finish(chooser);
  add_time(job, start);
  check_pieces(job, &rest);
  EXPECT(job->front == job->scanned);
}

// Each order gets boards until it's filled, or until it's had its share of them.
static void run_load(const Load *load) {
  static Job job;
  int64_t mm = load->units_per_mm;
  job = (Job){.load = load, .saw = {.blade_width = 4 * mm, .distance = load->distance_mm * mm, .longest_slice = mm}};
  job.saw.end_trim = load->settings_mm.end_trim * mm;
  job.saw.longest_waste = load->settings_mm.longest_waste * mm;

  long long hurried = 0;
  for (int boards = 0; boards < BOARDS;) {
    make_order(&job);
    sawyer_PartSlice order = {job.order, (size_t)load->lines};
    sawyer_ChooserOrPartTooLong made = sawyer_Chooser_new(&job.saw, order, sawyer_default_search_limit);
    EXPECT(made.kind == sawyer_ChooserOrPartTooLong_ok);

    int share = load->lines * load->most_of_each / 8;
    for (int i = 0; i < share && boards < BOARDS && !sawyer_Chooser_is_filled(&made.ok); i++, boards++) {
      run_board(&job, &made.ok, make_board(&job));
    }

    for (int i = 0; i < load->lines; i++) EXPECT(sawyer_Chooser_remaining(&made.ok, i).value == job.left[i]);
    hurried += sawyer_Chooser_hurried_plans(&made.ok);
    sawyer_drop_Chooser(&made.ok);
  }

  printf("%-28s %6.2f ms a board, slowest call %6.2f ms, %lld plans hurried\n", load->name,
         job.total_ms / BOARDS, job.slowest_ms, hurried);
  EXPECT(hurried == load->hurried_plans);
}

// Rails of many lengths compete for one clear stretch, and cheap supports can fill the knotty wood
// after it in thousands of ways.
static void make_rival_rails(Job *job) {
  int64_t mm = job->load->units_per_mm;
  for (int i = 0; i < job->load->lines; i++) {
    int64_t length = 100 * mm + below(300 * mm);
    sawyer_Part support = {.length = length, .width = mm, .grade = sawyer_Grade_sound, .value = length / 100, .quantity = 50};
    sawyer_Part rail = {.length = (1400 + i) * mm, .width = mm, .grade = sawyer_Grade_clear, .value = 100000 * i, .quantity = 1};
    job->order[i] = i < 10 ? support : rail;
  }
  for (int i = 0; i < MAX_BOARD_MM; i++) {
    job->slices[i] = (sawyer_Slice){.length = mm, .width = mm, .defects = {.small_knot = i >= 2400}};
  }
}

// Cuts one board with a search limit of 0, to time the work that the limit doesn't cover.
static void run_awkward_board(const char *name, void make(Job *)) {
  static const Load load = {.lines = MAX_LINES, .units_per_mm = 1000};
  static Job job;
  job = (Job){.load = &load, .saw = {.blade_width = 1000, .distance = 7000000, .longest_slice = 1000}};
  make(&job);
  for (int i = 0; i < MAX_LINES; i++) job.left[i] = job.order[i].quantity;

  sawyer_ChooserOrPartTooLong made = sawyer_Chooser_new(&job.saw, (sawyer_PartSlice){job.order, MAX_LINES}, 0);
  EXPECT(made.kind == sawyer_ChooserOrPartTooLong_ok);
  run_board(&job, &made.ok, MAX_BOARD_MM);
  sawyer_drop_Chooser(&made.ok);
  printf("%-28s slowest call %6.2f ms\n", name, job.slowest_ms);
}

// Cuts 2.5 m of rot and 3.5 m of flawless wood, for an order that's hard to search, and returns the
// time that it took.
static double time_rotten_board(int64_t longest_waste) {
  static const Load load = {.lines = 100, .units_per_mm = 10000};  // Its slices are 10 mm long.
  static Job job;
  job = (Job){.load = &load, .saw = {.blade_width = 4000, .distance = 3500000, .longest_slice = 10000}};
  job.saw.longest_waste = longest_waste;
  for (int i = 0; i < load.lines; i++) {
    int64_t length = 200000 + 4001 * i;
    job.order[i] = (sawyer_Part){.length = length, .width = 90000, .grade = sawyer_Grade_sound, .value = length, .quantity = 3};
    job.left[i] = 3;
  }
  for (int i = 0; i < 600; i++) job.slices[i] = (sawyer_Slice){.length = 10000, .width = 150000, .defects = {.rot = i < 250}};

  sawyer_PartSlice order = {job.order, (size_t)load.lines};
  sawyer_ChooserOrPartTooLong made = sawyer_Chooser_new(&job.saw, order, sawyer_default_search_limit);
  EXPECT(made.kind == sawyer_ChooserOrPartTooLong_ok);
  run_board(&job, &made.ok, 600);
  EXPECT(sawyer_Chooser_hurried_plans(&made.ok) == 0);
  sawyer_drop_Chooser(&made.ok);
  return job.total_ms;
}

// A search for each chop would take about a second. The 50 ms allows for a coarse clock.
static void compare_chopping(void) {
  double whole_ms = time_rotten_board(0), chopped_ms = time_rotten_board(10000);
  printf("%-28s %6.2f ms, and %.2f ms with no chops\n", "2.5 m of rot, in 178 chops", chopped_ms, whole_ms);
  EXPECT(chopped_ms < 2 * whole_ms + 50);
}

int main(void) {
  for (size_t i = 0; i < sizeof loads / sizeof *loads; i++) run_load(&loads[i]);
  run_awkward_board("1,000 lines, rival rails", make_rival_rails);
  compare_chopping();
}

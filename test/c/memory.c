// Tests how much memory a plan takes when its requests share a condition that crosses zero often.
#include <math.h>
#include <stddef.h>
#include <stdio.h>
#include <stdlib.h>
#include <string.h>

#include "expect.h"
#include "orbit.h"
#include "passes.h"
#include "rules.h"

enum { MEGABYTE = 1000 * 1000, MAX_REQUESTS = 4000 };

// The bytes that the library holds, and the most that it has held. Each block begins with its size.
static size_t held, peak;

typedef union {
  size_t size;
  max_align_t alignment;
} Header;

static void *resize(void *block, size_t size) {
  Header *header = block ? (Header *)block - 1 : NULL;
  held += size - (header ? header->size : 0);
  if (held > peak) peak = held;
  EXPECT(peak < 400 * MEGABYTE);  // This leaves the process room to stay under 500 MB.

  header = realloc(header, sizeof *header + size);
  EXPECT(header);
  header->size = size;
  return header + 1;
}

static void *allocate(size_t size) { return resize(NULL, size); }
static void *allocate_zeros(size_t size) { return memset(allocate(size), 0, size); }

static void release(void *block) {
  if (!block) return;
  Header *header = (Header *)block - 1;
  held -= header->size;
  free(header);
}

static double measure_year(void *context, int64_t condition, int64_t time) {
  (void)context;
  if (condition == 0) return measure_power(time);
  return 100 - fabs((double)time / SECOND - 7884 * ((double)condition - 0.5));
}

static void a_year_of_four_thousand_targets_fits(int64_t power_cost) {
  static passes_Condition all_conditions[1 + MAX_REQUESTS];
  static passes_Rule parts[MAX_REQUESTS][2];
  static passes_Request requests[MAX_REQUESTS];
  all_conditions[0] = power;
  all_conditions[0].cost = power_cost;
  for (int i = 0; i < MAX_REQUESTS; i++) {
    all_conditions[1 + i] = (passes_Condition){.max_rate = 1, .cost = 5};
    parts[i][0] = CONDITION(0);
    parts[i][1] = CONDITION(1 + i);
    requests[i] = (passes_Request){.rule = all_of(parts[i], 2)};
  }

  passes_Search search = {.conditions = {all_conditions, 1 + MAX_REQUESTS},
                          .end = 365 * DAY,
                          .resolution = MILLISECOND,
                          .max_samples = 1000000};
  peak = 0;
  passes_Plan plan = plan_of(search, requests, MAX_REQUESTS, measure_year, NULL);
  EXPECT(plan.is_guaranteed);

  size_t window_count = 0;
  for (int i = 0; i < MAX_REQUESTS; i++) window_count += plan.schedules.data[i].windows.size;
  EXPECT(window_count == 2570);

  printf("With the power's cost at %d, a year took %zu samples and %zu MB.\n", (int)power_cost,
         plan.samples.size, peak / MEGABYTE);
  passes_drop_Plan(&plan);
}

// Drawn plans. Every target has the same shape of rule, which names each kind of condition. The
// first kinds are shared by all the targets, and cross zero at least once a day.
enum { POWER, COOL, CONTACT, SHARED_COUNT, PASS = SHARED_COUNT, SEASON, KIND_COUNT };
enum { OWN_COUNT = KIND_COUNT - SHARED_COUNT, DRAWN_REQUESTS = 240, DRAWN_DAYS = 100 };

static uint64_t scrambled(uint64_t bits) {
  bits = (bits ^ bits >> 30) * UINT64_C(0xbf58476d1ce4e5b9);
  bits = (bits ^ bits >> 27) * UINT64_C(0x94d049bb133111eb);
  return bits ^ bits >> 31;
}

static int below(int limit) {
  static uint64_t draws;
  return (int)(scrambled(++draws) % (uint64_t)limit);
}

typedef struct {
  int target_count;
  double season_noise;
} Drawn;

static double measure_drawn(void *context, int64_t condition, int64_t time) {
  const Drawn *drawn = context;
  double t = (double)time / SECOND, length = DRAWN_DAYS * 86400;
  if (condition == POWER) return 1800 - fabs(remainder(t, 5792));
  if (condition == COOL) return 3000 - fabs(remainder(t, 7001));
  if (condition == CONTACT) return 6000 - fabs(remainder(t, 43000));

  int64_t own = condition - SHARED_COUNT;
  double from_crest = fabs(t - length * ((double)(own / OWN_COUNT) + 0.5) / drawn->target_count);
  if (SHARED_COUNT + own % OWN_COUNT == PASS) return 100 - from_crest;

  double jitter = (double)(scrambled((uint64_t)time) % 100) / 100;
  return (length / 3 - from_crest) / 4 + drawn->season_noise * jitter;
}

static size_t index_of(int kind, int target) {
  return (size_t)(kind < SHARED_COUNT ? kind : kind + target * OWN_COUNT);
}

// Returns the share of its allowance that the plan took.
static double plan_drawn(void) {
  static passes_Condition all_conditions[SHARED_COUNT + OWN_COUNT * DRAWN_REQUESTS];
  static passes_Rule parts[DRAWN_REQUESTS][KIND_COUNT + 1];
  static passes_Request requests[DRAWN_REQUESTS];

  // A target may have several requests, which are far apart in the list.
  Drawn drawn = {.target_count = DRAWN_REQUESTS / (1 + below(3))};
  drawn.season_noise = below(2) * 500000;
  for (int kind = 0; kind < KIND_COUNT; kind++) {
    passes_Condition condition = {.max_rate = 1, .cost = below(4) + (kind == PASS)};
    if (kind == SEASON) condition.noise = drawn.season_noise;
    for (int i = 0; i < drawn.target_count; i++) all_conditions[index_of(kind, i)] = condition;
  }

  // The rule is ALL of the pass, some of the other kinds, and a group of the rest.
  int kinds[] = {POWER, COOL, CONTACT, SEASON}, first = below(4), grouped = 1 + below(3);
  bool is_any = below(2), has_periods = below(2), has_durations = below(2), is_mixed = below(2);
  for (int i = 0; i < DRAWN_REQUESTS; i++) {
    int target = i % drawn.target_count;
    for (int j = 0; j < KIND_COUNT - 1; j++) {
      parts[i][j < grouped ? j : j + 1] = CONDITION(index_of(kinds[(first + j) % 4], target));
    }

    passes_Rule group = all_of(parts[i], (size_t)grouped);
    if (is_any) group.test = (passes_Test){.kind = passes_Test_any, .any = group.test.all};
    parts[i][grouped] = lasting(has_durations * i * SECOND, group);
    parts[i][KIND_COUNT] = CONDITION(index_of(PASS, target));

    passes_Rule rule = all_of(&parts[i][grouped], (size_t)(KIND_COUNT + 1 - grouped));
    requests[i] = (passes_Request){.rule = lasting(has_durations * 30 * SECOND, rule)};
    if (has_periods) requests[i].period = between(i * DAY / 6, i * DAY / 6 + 60 * DAY);
    if (is_mixed) requests[i].resolution = to_within(SECOND >> below(12));
  }

  passes_Search search = {.conditions = {all_conditions, index_of(PASS, drawn.target_count)},
                          .end = DRAWN_DAYS * DAY,
                          .resolution = MILLISECOND,
                          .max_samples = 10000000};
  peak = 0;
  passes_Plan plan = plan_of(search, requests, DRAWN_REQUESTS, measure_drawn, &drawn);
  EXPECT(plan.is_guaranteed);

  size_t allowed = 150 * plan.samples.size + 8000 * KIND_COUNT * DRAWN_REQUESTS;
  for (int i = 0; i < DRAWN_REQUESTS; i++) {
    allowed += 200 * (plan.schedules.data[i].windows.size + plan.schedules.data[i].uncertain.size);
  }

  passes_drop_Plan(&plan);
  return (double)peak / (double)allowed;
}

static void memory_goes_by_the_samples_the_rules_and_the_schedules(void) {
  double most = 0;
  for (int i = 0; i < 40; i++) {
    most = fmax(most, plan_drawn());
    if (most > 1) break;
  }

  printf("The drawn plans took up to %.2f of their allowance.\n", most);
  EXPECT(most <= 1);
}

int main(void) {
  static const passes_Allocator counting = {allocate, allocate_zeros, resize, release};
  passes_use_allocator(&counting);

  memory_goes_by_the_samples_the_rules_and_the_schedules();
  a_year_of_four_thousand_targets_fits(0);
  a_year_of_four_thousand_targets_fits(5);
  a_year_of_four_thousand_targets_fits(9);
  puts("The tests of memory passed.");
}

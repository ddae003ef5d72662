// Tests how much memory a plan takes when its requests share a condition that crosses zero often.
#include <math.h>
#include <stddef.h>
#include <stdio.h>
#include <stdlib.h>
#include <string.h>

#include "expect.h"
#include "orbit.h"
#include "passes.h"
#include "rules.h"

enum { MEGABYTE = 1000 * 1000, MAX_REQUESTS = 4000 };

// The bytes that the library holds, and the most that it has held. Each block begins with its size.
static size_t held, peak;

typedef union {
  size_t size;
  max_align_t alignment;
} Header;

static void *resize(void *block, size_t size) {
  Header *header = block ? (Header *)block - 1 : NULL;
  held += size - (header ? header->size : 0);
  if (held > peak) peak = held;
  EXPECT(peak < 400 * MEGABYTE);  // This leaves the process room to stay under 500 MB.

  header = realloc(header, sizeof *header + size);
  EXPECT(header);
  header->size = size;
  return header + 1;
}

static void *allocate(size_t size) { return resize(NULL, size); }
static void *allocate_zeros(size_t size) { return memset(allocate(size), 0, size); }

static void release(void *block) {
  if (!block) return;
  Header *header = (Header *)block - 1;
  held -= header->size;
  free(header);
}

static passes_Plan plan_of(passes_Search search, const passes_Request *requests, size_t count,
                           passes_plan_measure model, void *context) {
  peak = 0;
  passes_PlanOrFailure result =
      passes_plan(&search, (passes_RequestSlice){requests, count}, model, context);
  EXPECT(result.kind == passes_PlanOrFailure_ok && result.ok.is_guaranteed);
  return result.ok;
}

static double measure_year(void *context, int64_t condition, int64_t time) {
  (void)context;
  if (condition == 0) return measure_power(time);
  return 100 - fabs((double)time / SECOND - 7884 * ((double)condition - 0.5));
}

static void a_year_of_four_thousand_targets_fits(int64_t power_cost) {
  static passes_Condition all_conditions[1 + MAX_REQUESTS];
  static passes_Rule parts[MAX_REQUESTS][2];
  static passes_Request requests[MAX_REQUESTS];
  all_conditions[0] = power;
  all_conditions[0].cost = power_cost;
  for (int i = 0; i < MAX_REQUESTS; i++) {
    all_conditions[1 + i] = (passes_Condition){.max_rate = 1, .cost = 5};
    parts[i][0] = CONDITION(0);
    parts[i][1] = CONDITION(1 + i);
    requests[i] = (passes_Request){.rule = all_of(parts[i], 2)};
  }

  passes_Search search = {.conditions = {all_conditions, 1 + MAX_REQUESTS},
                          .end = 365 * DAY,
                          .resolution = MILLISECOND,
                          .max_samples = 1000000};
  passes_Plan plan = plan_of(search, requests, MAX_REQUESTS, measure_year, NULL);
  size_t window_count = 0;
  for (int i = 0; i < MAX_REQUESTS; i++) window_count += plan.schedules.data[i].windows.size;
  EXPECT(window_count == 2570);

  printf("With the power's cost at %d, a year took %zu samples and %zu MB.\n", (int)power_cost,
         plan.samples.size, peak / MEGABYTE);
  passes_drop_Plan(&plan);
}

int main(void) {
  static const passes_Allocator counting = {allocate, allocate_zeros, resize, release};
  passes_use_allocator(&counting);

  a_year_of_four_thousand_targets_fits(0);
  a_year_of_four_thousand_targets_fits(5);
  a_year_of_four_thousand_targets_fits(9);
  puts("The tests of memory passed.");
}

// Tests how the library's own work grows with the width of a rule. Each operation on spans builds a
// new list, so the bytes that are allocated measure that work, and don't depend on the machine.
#include <math.h>
#include <stdio.h>
#include <stdlib.h>

#include "expect.h"
#include "passes.h"
#include "rules.h"

static size_t allocated;

static void *allocate(size_t size) { return allocated += size, malloc(size); }
static void *allocate_zeros(size_t size) { return allocated += size, calloc(1, size); }
static void *resize(void *block, size_t size) { return allocated += size, realloc(block, size); }

enum { MAX_TARGETS = 400, DAYS = 3 };

typedef struct {
  int target_count;
  bool do_costs_differ;
} Survey;

// Each target has two conditions. A cheap one holds for ten seconds a day, and a costly one always.
static double measure(void *context, int64_t condition, int64_t time) {
  const Survey *survey = context;
  if (condition % 2 == 1) return 1e9;

  double offset = (double)(condition / 2) * 86400 / survey->target_count + 20;
  return 5 - fabs(fmod((double)time / SECOND + offset, 86400) - 43200);
}

// Searches for the times when any target can be photographed.
static size_t work_for(Survey survey) {
  static passes_Condition conditions[2 * MAX_TARGETS];
  static passes_Rule leaves[2 * MAX_TARGETS], targets[MAX_TARGETS];
  size_t count = (size_t)survey.target_count;
  for (size_t i = 0; i < 2 * count; i++) {
    int64_t cost = i % 2 == 0 ? 0 : survey.do_costs_differ ? (int64_t)i : 1;
    conditions[i] = (passes_Condition){.max_rate = 1, .cost = cost};
    leaves[i] = CONDITION((int64_t)i);
  }

  for (size_t i = 0; i < count; i++) {
    targets[i].test = (passes_Test){.kind = passes_Test_all, .all = {&leaves[2 * i], 2, 0}};
  }

  passes_Rule rule = {.test = {.kind = passes_Test_any, .any = {targets, count, 0}}};
  passes_Search search = {.conditions = {conditions, 2 * count},
                          .end = DAYS * DAY,
                          .resolution = MILLISECOND,
                          .max_samples = 10000000};

  allocated = 0;
  passes_ReportOrProblem result = passes_find(&search, &rule, measure, &survey);
  EXPECT(result.kind == passes_ReportOrProblem_ok && result.ok.is_guaranteed);
  EXPECT(result.ok.windows.size == DAYS * count);
  passes_drop_Report(&result.ok);
  return allocated;
}

static void a_cost_for_each_target_adds_little(void) {
  size_t alike = work_for((Survey){.target_count = 200, .do_costs_differ = false});
  size_t different = work_for((Survey){.target_count = 200, .do_costs_differ = true});
  printf("With a cost for each target, it's %.1f times the work.\n", (double)different / alike);
  EXPECT(different < 5 * alike);
}

int main(void) {
  static const passes_Allocator counting = {allocate, allocate_zeros, resize, free};
  passes_use_allocator(&counting);

  a_cost_for_each_target_adds_little();
  puts("The tests of growth passed.");
}

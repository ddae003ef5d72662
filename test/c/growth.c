// Tests how the library's own work grows with the width of a rule. Each operation on spans builds a
// new list, so the bytes that are allocated measure that work, and don't depend on the machine.
#include <math.h>
#include <stdio.h>
#include <stdlib.h>

#include "expect.h"
#include "passes.h"
#include "rules.h"

static size_t allocated;

static void *allocate(size_t size) { return allocated += size, malloc(size); }
static void *allocate_zeros(size_t size) { return allocated += size, calloc(1, size); }
static void *resize(void *block, size_t size) { return allocated += size, realloc(block, size); }

enum { MAX_TARGETS = 200, DAYS = 3 };

typedef enum { ALIKE, COSTLY_DIFFER, ALL_DIFFER, FALLING, TEN_KINDS, PRICING_COUNT } Pricing;

typedef struct {
  int target_count;
  Pricing pricing;
  bool is_inverted;  // Look for the times when no target can be photographed.
  int64_t min_duration;
} Survey;

// Each target has two conditions. A cheap one holds for ten seconds a day, and a costly one always.
static double measure(void *context, int64_t condition, int64_t time) {
  const Survey *survey = context;
  double offset = (double)(condition / 2) * 86400 / survey->target_count + 20;
  double margin = 5 - fabs(fmod((double)time / SECOND + offset, 86400) - 43200);
  if (condition % 2 == 1) margin = 1e9;
  return survey->is_inverted ? -margin : margin;
}

static int64_t cost_of(Pricing pricing, int64_t condition) {
  bool is_costly = condition % 2 == 1;
  switch (pricing) {
    case COSTLY_DIFFER: return is_costly ? condition : 0;
    case ALL_DIFFER: return condition;
    case FALLING: return is_costly ? -condition : -condition - 2 * MAX_TARGETS;
    case TEN_KINDS: return condition % 10;
    default: return is_costly;
  }
}

static passes_Rule group_of(bool is_all, passes_Rule *parts, size_t count) {
  passes_RuleList list = {parts, count, 0};
  if (is_all) return (passes_Rule){.test = {.kind = passes_Test_all, .all = list}};
  return (passes_Rule){.test = {.kind = passes_Test_any, .any = list}};
}

// Searches for the times when any target can be photographed.
static size_t work_for(Survey survey) {
  static passes_Condition conditions[2 * MAX_TARGETS];
  static passes_Rule leaves[2 * MAX_TARGETS], targets[MAX_TARGETS];
  size_t count = (size_t)survey.target_count;
  for (int i = 0; i < 2 * survey.target_count; i++) {
    conditions[i] = (passes_Condition){.max_rate = 1, .cost = cost_of(survey.pricing, i)};
    leaves[i] = CONDITION(i);
  }

  for (size_t i = 0; i < count; i++) targets[i] = group_of(!survey.is_inverted, &leaves[2 * i], 2);

  passes_Rule rule = lasting(survey.min_duration, group_of(survey.is_inverted, targets, count));
  passes_Search search = {.conditions = {conditions, 2 * count},
                          .end = DAYS * DAY,
                          .resolution = MILLISECOND,
                          .max_samples = 10000000};

  allocated = 0;
  passes_ReportOrProblem result = passes_find(&search, &rule, measure, &survey);
  EXPECT(result.kind == passes_ReportOrProblem_ok && result.ok.is_guaranteed);
  EXPECT(result.ok.windows.size == DAYS * count + survey.is_inverted);
  passes_drop_Report(&result.ok);
  return allocated;
}

static void a_cost_for_each_target_adds_little(void) {
  size_t alike = work_for((Survey){.target_count = 200, .pricing = ALIKE});
  size_t different = work_for((Survey){.target_count = 200, .pricing = COSTLY_DIFFER});
  printf("With a cost for each target, it's %.1f times the work.\n", (double)different / alike);
  EXPECT(different < 5 * alike);
}

// Four times the targets make four times the spans, and each part may go through all of those. So
// sixteen times the work is to be expected, or a little more, where a cube would make it 64.
static void work_grows_with_the_parts_times_the_spans(void) {
  for (int shape = 0; shape < 4 * PRICING_COUNT; shape++) {
    Survey narrow = {.target_count = MAX_TARGETS / 4,
                     .pricing = shape / 4,
                     .is_inverted = shape % 2,
                     .min_duration = shape / 2 % 2 * SECOND};
    Survey wide = narrow;
    wide.target_count = MAX_TARGETS;

    double growth = (double)work_for(wide) / (double)work_for(narrow);
    printf("Shape %d grows %.1f times.\n", shape, growth);
    EXPECT(growth < 25);
  }
}

int main(void) {
  static const passes_Allocator counting = {allocate, allocate_zeros, resize, free};
  passes_use_allocator(&counting);

  work_grows_with_the_parts_times_the_spans();
  a_cost_for_each_target_adds_little();
  puts("The tests of growth passed.");
}

// Tests that the caller's rounding and traps don't reach its models, and are back afterward.
#define _GNU_SOURCE
#include <fenv.h>
#include <math.h>
#include <stdio.h>

#include "expect.h"
#include "passes.h"
#include "rules.h"

static const passes_Condition steady = {.max_rate = 1};
static const passes_Search search = {.conditions = {&steady, 1},
                                     .end = 2500 * SECOND,
                                     .resolution = MILLISECOND,
                                     .max_samples = 1000000};

static void expect_edges(passes_SpanList spans, const int64_t edges[][2], size_t count) {
  EXPECT(spans.size == count);
  for (size_t i = 0; i < count; i++) {
    EXPECT(spans.data[i].start == edges[i][0] && spans.data[i].end == edges[i][1]);
  }
}

// For one rule, and for a plan of that one request.
static void expect_windows(passes_find_measure model, const int64_t edges[][2], size_t count) {
  passes_Request request = {.rule = CONDITION(0)};
  passes_ReportOrProblem found = passes_find(&search, &request.rule, model, NULL);
  EXPECT(found.kind == passes_ReportOrProblem_ok && found.ok.is_guaranteed);
  expect_edges(found.ok.windows, edges, count);
  passes_drop_Report(&found.ok);

  passes_PlanOrFailure plan = passes_plan(&search, (passes_RequestSlice){&request, 1}, model, NULL);
  EXPECT(plan.kind == passes_PlanOrFailure_ok && plan.ok.schedules.data[0].is_guaranteed);
  expect_edges(plan.ok.schedules.data[0].windows, edges, count);
  passes_drop_Plan(&plan.ok);
}

static double divides_by_zero(void *context, int64_t condition, int64_t time) {
  (void)context, (void)condition;
  long double t = time / 1e6L;
  return (double)(atanl(100 / t) - 1);
}

static void a_trap_does_not_reach_the_model(void) {
  feenableexcept(FE_DIVBYZERO);
  int traps = fegetexcept();  // Some processors have none.
  expect_windows(divides_by_zero, (const int64_t[][2]){{0, 64138702}}, 1);

  volatile long double one = 1;
  EXPECT(one + one == 2 && fegetexcept() == traps);
  fedisableexcept(FE_DIVBYZERO);
}

static double rounds(void *context, int64_t condition, int64_t time) {
  (void)context, (void)condition;
  EXPECT(fegetround() == FE_TONEAREST);
  long double t = time / 1e6L;
  return (double)(50 - fabsl(t - 1000 * rintl(t / 1000)));
}

static void rounding_does_not_reach_the_model(void) {
  const int64_t edges[][2] = {{0, 49999999}, {950000501, 1049999999}, {1950000501, 2049999999}};
  fesetround(FE_UPWARD);
  expect_windows(rounds, edges, 3);
  EXPECT(fegetround() == FE_UPWARD);
  fesetround(FE_TONEAREST);
}

int main(void) {
  a_trap_does_not_reach_the_model();
  rounding_does_not_reach_the_model();
  puts("The tests of the floating-point mode passed.");
}

// Tests that the caller's rounding and traps don't reach its models, and are back afterward.
#define _GNU_SOURCE
#include <fenv.h>
#include <math.h>
#include <pthread.h>
#include <stdio.h>
#include <string.h>

#include "expect.h"
#include "passes.h"
#include "rules.h"

static const passes_Condition steady = {.max_rate = 1};
static const passes_Search search = {.conditions = {&steady, 1},
                                     .end = 2500 * SECOND,
                                     .resolution = MILLISECOND,
                                     .max_samples = 1000000};

static void expect_edges(passes_SpanList spans, const int64_t edges[][2], size_t count) {
  EXPECT(spans.size == count);
  for (size_t i = 0; i < count; i++) {
    EXPECT(spans.data[i].start == edges[i][0] && spans.data[i].end == edges[i][1]);
  }
}

// For one rule, and for a plan of that one request.
static void expect_windows(passes_find_measure model, const int64_t edges[][2], size_t count) {
  passes_Request request = {.rule = CONDITION(0)};
  passes_ReportOrProblem found = passes_find(&search, &request.rule, model, NULL);
  EXPECT(found.kind == passes_ReportOrProblem_ok && found.ok.is_guaranteed);
  expect_edges(found.ok.windows, edges, count);
  passes_drop_Report(&found.ok);

  passes_PlanOrFailure plan = passes_plan(&search, (passes_RequestSlice){&request, 1}, model, NULL);
  EXPECT(plan.kind == passes_PlanOrFailure_ok && plan.ok.schedules.data[0].is_guaranteed);
  expect_edges(plan.ok.schedules.data[0].windows, edges, count);
  passes_drop_Plan(&plan.ok);
}

static double divides_by_zero(void *context, int64_t condition, int64_t time) {
  (void)context, (void)condition;
  long double t = time / 1e6L;
  return (double)(atanl(100 / t) - 1);
}

static void a_trap_does_not_reach_the_model(void) {
  feenableexcept(FE_DIVBYZERO);
  int traps = fegetexcept();  // Some processors have none.
  expect_windows(divides_by_zero, (const int64_t[][2]){{0, 64138702}}, 1);

  volatile long double one = 1;
  EXPECT(one + one == 2 && fegetexcept() == traps);
  fedisableexcept(FE_DIVBYZERO);
}

static double rounds(void *context, int64_t condition, int64_t time) {
  (void)context, (void)condition;
  EXPECT(fegetround() == FE_TONEAREST);
  long double t = time / 1e6L;
  return (double)(50 - fabsl(t - 1000 * rintl(t / 1000)));
}

static void rounding_does_not_reach_the_model(void) {
  const int64_t edges[][2] = {{0, 49999999}, {950000501, 1049999999}, {1950000501, 2049999999}};
  fesetround(FE_UPWARD);
  expect_windows(rounds, edges, 3);
  EXPECT(fegetround() == FE_UPWARD);
  fesetround(FE_TONEAREST);
}

// Raises every exception in both precisions, and gives a margin that shows how each of them rounds.
// If there's a context, it stops the search halfway.
static double touchy(void *context, int64_t condition, int64_t time) {
  (void)condition;
  EXPECT(fegetround() == FE_TONEAREST && fegetexcept() == 0);
  volatile double zero = 0, big = 1e5;
  EXPECT(isnan(zero / zero) && isinf(1 / zero) && isinf(exp(big)) && exp(-big) == 0);
  EXPECT(isnan(0.0L / zero) && isinf(1.0L / zero) && isinf(expl(big)) && expl(-big) == 0);
  if (context && time > search.end / 2) return NAN;

  long double t = time / 1e6L;
  return strtod("50.3", NULL) - (double)fabsl(t - 1000 * rintl(t / 1000)) / 3;
}

static passes_SampleList samples_of(bool is_plan) {
  passes_Request request = {.rule = CONDITION(0)};
  passes_SampleList samples;
  if (is_plan) {
    passes_PlanOrFailure plan = passes_plan(&search, (passes_RequestSlice){&request, 1}, touchy, NULL);
    EXPECT(plan.kind == passes_PlanOrFailure_ok);
    samples = plan.ok.samples, plan.ok.samples = (passes_SampleList){0};
    passes_drop_Plan(&plan.ok);
  } else {
    passes_ReportOrProblem found = passes_find(&search, &request.rule, touchy, NULL);
    EXPECT(found.kind == passes_ReportOrProblem_ok);
    samples = found.ok.samples, found.ok.samples = (passes_SampleList){0};
    passes_drop_Report(&found.ok);
  }

  return samples;
}

// The caller's own sums follow its mode, and no exception of the model's is waiting to trap them.
static void expect_mode(int rounding, int traps) {
  volatile long double wide = 1.5;
  volatile double narrow = 1.5;
  EXPECT(wide + wide == 3 && fegetround() == rounding && fegetexcept() == traps);

  int rounded = rounding == FE_TONEAREST || rounding == FE_UPWARD ? 2 : 1;
  EXPECT(nearbyint(narrow) == rounded);
}

static void expect_no_effect(int rounding, int wanted_traps, passes_SampleList expected) {
  feclearexcept(FE_ALL_EXCEPT);
  fesetround(rounding);
  feenableexcept(wanted_traps);
  int traps = fegetexcept();

  for (int is_plan = 0; is_plan < 2; is_plan++) {
    passes_SampleList samples = samples_of(is_plan);
    EXPECT(samples.size == expected.size);
    EXPECT(memcmp(samples.data, expected.data, samples.size * sizeof *samples.data) == 0);
    passes_drop_SampleList(&samples);
    expect_mode(rounding, traps);
  }

  passes_Rule rule = CONDITION(0);
  EXPECT(passes_find(&search, &rule, touchy, "stop").kind == passes_ReportOrProblem_failed);
  expect_mode(rounding, traps);

  passes_Heap heap = {.limit = expected.size * sizeof *expected.data};
  EXPECT(passes_TRY(&heap, passes_find(&search, &rule, touchy, NULL)) == passes_OUT_OF_MEMORY);
  passes_free_heap(&heap);
  expect_mode(rounding, traps);
  fesetenv(FE_DFL_ENV);
}

static void *try_every_set_of_traps(void *rounding) {
  passes_SampleList expected = samples_of(false);
  for (int traps = 0; traps <= FE_ALL_EXCEPT; traps++) {
    if (traps == (traps & FE_ALL_EXCEPT)) expect_no_effect(*(int *)rounding, traps, expected);
  }

  passes_drop_SampleList(&expected);
  return NULL;
}

// Each way of rounding has a thread, and they all search at once.
static void no_mode_changes_an_answer_or_is_lost(void) {
  int roundings[] = {FE_TONEAREST, FE_UPWARD, FE_DOWNWARD, FE_TOWARDZERO};
  pthread_t threads[4];
  for (int i = 0; i < 4; i++) {
    EXPECT(!pthread_create(&threads[i], NULL, try_every_set_of_traps, &roundings[i]));
  }

  for (int i = 0; i < 4; i++) EXPECT(!pthread_join(threads[i], NULL));
}

int main(void) {
  no_mode_changes_an_answer_or_is_lost();
  a_trap_does_not_reach_the_model();
  rounding_does_not_reach_the_model();
  puts("The tests of the floating-point mode passed.");
}

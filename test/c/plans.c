// Tests large plans from C, and how their work grows.
#include <math.h>
#include <stdio.h>
#include <stdlib.h>
#include <time.h>

#include "expect.h"
#include "orbit.h"
#include "passes.h"
#include "rules.h"

// The shared condition is the first, in every test here.
enum { SHARED };

static size_t shared_count(passes_SampleList samples) {
  size_t count = 0;
  for (size_t i = 0; i < samples.size; i++) count += samples.data[i].condition == SHARED;
  return count;
}

static void expect_near(passes_SpanList spans, passes_SpanList expected, int64_t tolerance) {
  EXPECT(spans.size == expected.size);
  for (size_t i = 0; i < spans.size; i++) {
    EXPECT(llabs(spans.data[i].start - expected.data[i].start) <= tolerance);
    EXPECT(llabs(spans.data[i].end - expected.data[i].end) <= tolerance);
  }
}

static double measure_meridian(void *context, int64_t condition, int64_t time) {
  (void)context;
  if (condition == SHARED) return measure_power(time);

  int64_t own = condition - 1;
  Target target = {.latitude = (double)(own / CONDITION_COUNT - 25), .longitude = 36.82};
  return measure(&target, own % CONDITION_COUNT, time);
}

enum { TARGETS = 50 };

// Fills in a request for each target, and returns the search for them.
static passes_Search along_meridian(passes_Request requests[TARGETS]) {
  enum { PART_COUNT = 1 + CONDITION_COUNT };
  static passes_Condition all_conditions[1 + TARGETS * CONDITION_COUNT];
  static passes_Rule parts[TARGETS][PART_COUNT];
  all_conditions[SHARED] = power;
  for (int i = 0; i < TARGETS; i++) {
    for (int j = 0; j < CONDITION_COUNT; j++) {
      all_conditions[1 + i * CONDITION_COUNT + j] = conditions[j];
      parts[i][j] = CONDITION(1 + i * CONDITION_COUNT + j);
    }

    parts[i][CONDITION_COUNT] = CONDITION(SHARED);
    requests[i] = (passes_Request){.rule = lasting(30 * SECOND, all_of(parts[i], PART_COUNT))};
  }

  return (passes_Search){.conditions = {all_conditions, 1 + TARGETS * CONDITION_COUNT},
                         .end = 14 * DAY,
                         .resolution = MILLISECOND,
                         .max_samples = 10000000};
}

static void fifty_targets_measure_the_power_once(void) {
  passes_Request requests[TARGETS];
  passes_Search search = along_meridian(requests);
  passes_Plan plan = plan_of(search, requests, TARGETS, measure_meridian, NULL);
  EXPECT(plan.is_guaranteed && shared_count(plan.samples) <= 8157);

  size_t window_count = 0, served_count = 0;
  for (int i = 0; i < TARGETS; i++) {
    passes_Schedule schedule = plan.schedules.data[i];
    passes_ReportOrProblem alone = passes_find(&search, &requests[i].rule, measure_meridian, NULL);
    EXPECT(alone.kind == passes_ReportOrProblem_ok && schedule.is_guaranteed);
    expect_near(schedule.windows, alone.ok.windows, 10 * MILLISECOND);
    window_count += schedule.windows.size;
    served_count += schedule.windows.size > 0;
    passes_drop_Report(&alone.ok);
  }

  EXPECT(window_count == 93 && served_count == 43);
  passes_drop_Plan(&plan);
}

typedef struct {
  size_t windows, served, samples, camera_samples;
} Counts;

static Counts count_meridian(passes_IntOrNone resolution) {
  passes_Request requests[TARGETS];
  passes_Search search = along_meridian(requests);
  for (int i = 0; i < TARGETS; i++) requests[i].resolution = resolution;

  passes_Plan plan = plan_of(search, requests, TARGETS, measure_meridian, NULL);
  EXPECT(plan.is_guaranteed);
  Counts counts = {.samples = plan.samples.size};
  for (int i = 0; i < TARGETS; i++) {
    counts.windows += plan.schedules.data[i].windows.size;
    counts.served += plan.schedules.data[i].windows.size > 0;
  }

  for (size_t i = 0; i < plan.samples.size; i++) {
    int64_t condition = plan.samples.data[i].condition;
    if (condition == SHARED) continue;
    counts.camera_samples += (condition - 1) % CONDITION_COUNT == CAMERA_ANGLE;
  }

  passes_drop_Plan(&plan);
  return counts;
}

static void a_rough_look_takes_fewer_samples(void) {
  Counts rough = count_meridian(to_within(SECOND));
  EXPECT(rough.windows == 92 && rough.served == 43);
  EXPECT(rough.samples == 39450 && rough.camera_samples == 5463);

  Counts fine[] = {count_meridian(to_within(MILLISECOND)), count_meridian((passes_IntOrNone){0})};
  for (int i = 0; i < 2; i++) {
    EXPECT(fine[i].windows == 93 && fine[i].samples == 60565 && fine[i].camera_samples == 11015);
  }
}

static void a_confirmed_target_keeps_its_edges_at_the_end_of_a_rough_list(void) {
  for (int confirmed = 0; confirmed < TARGETS; confirmed += 7) {
    passes_Request requests[TARGETS + 1];
    passes_Search search = along_meridian(requests);
    requests[TARGETS] = requests[confirmed];
    for (int i = 0; i < TARGETS; i++) requests[i].resolution = to_within(SECOND);

    passes_Plan plan = plan_of(search, requests, TARGETS + 1, measure_meridian, NULL);
    passes_ReportOrProblem alone =
        passes_find(&search, &requests[TARGETS].rule, measure_meridian, NULL);
    EXPECT(alone.kind == passes_ReportOrProblem_ok && plan.is_guaranteed);
    expect_near(plan.schedules.data[TARGETS].windows, alone.ok.windows, 0);
    expect_near(plan.schedules.data[TARGETS].uncertain, alone.ok.uncertain, 0);
    passes_drop_Report(&alone.ok);
    passes_drop_Plan(&plan);
  }
}

static void a_refusal_has_the_position_of_its_request(void) {
  passes_Search search = {.conditions = {&power, 1}, .end = DAY, .resolution = 1, .max_samples = 1};
  passes_Request requests[] = {{.rule = CONDITION(SHARED)},
                               {.rule = CONDITION(SHARED), .period = between(50, 40)}};
  passes_PlanOrFailure result =
      passes_plan(&search, (passes_RequestSlice){requests, 2}, measure_meridian, NULL);
  EXPECT(result.kind == passes_PlanOrFailure_failed);
  EXPECT(result.failed.problem.kind == passes_Problem_bad_period);
  EXPECT(result.failed.request.is_some && result.failed.request.value == 1);

  requests[1] = (passes_Request){.rule = CONDITION(SHARED), .resolution = to_within(0)};
  result = passes_plan(&search, (passes_RequestSlice){requests, 2}, measure_meridian, NULL);
  EXPECT(result.kind == passes_PlanOrFailure_failed);
  EXPECT(result.failed.problem.kind == passes_Problem_bad_resolution);
  EXPECT(result.failed.request.is_some && result.failed.request.value == 1);

  result = passes_plan(&search, (passes_RequestSlice){requests, 1}, measure_meridian, NULL);
  EXPECT(result.kind == passes_PlanOrFailure_failed && !result.failed.request.is_some);
  EXPECT(result.failed.problem.kind == passes_Problem_too_many_samples);

  passes_Plan empty = plan_of(search, NULL, 0, measure_meridian, NULL);
  EXPECT(empty.is_guaranteed && empty.samples.size == 0);
  passes_drop_Plan(&empty);
}

// Many requests, each for the shared condition and one of its own, with 30 passes.
enum { MAX_REQUESTS = 4000, PASSES = 30 };

typedef enum {
  // The shared margin is far from zero and costs least. The passes last 100 s, and overlap.
  ALIKE,
  COSTS_DIFFER,
  // The shared margin costs most, and is only known near a sample. The passes are brief and apart,
  // so what's known of it grows with each request.
  SCATTERED,
  SCATTERED_BACKWARD,
  // The same, but the second half of the requests want only the shared condition, all the time.
  THEN_WHOLE,
  // Scattered again, and each few requests are finer than those before them.
  EVER_FINER,
  SHAPE_COUNT
} Shape;

typedef struct {
  Shape shape;
  int count;
} Crowd;

static bool is_scattered(Crowd crowd) { return crowd.shape >= SCATTERED; }

static double first_crest(Crowd crowd, int64_t request) {
  int64_t place = crowd.shape == SCATTERED_BACKWARD ? crowd.count - 1 - request : request;
  return 100 + (double)place / 5;
}

static double half_pass(Crowd crowd) { return is_scattered(crowd) ? 0.02 : 50; }

static double measure_crowd(void *context, int64_t condition, int64_t time) {
  Crowd crowd = *(Crowd *)context;
  if (condition == SHARED) return is_scattered(crowd) ? 0.05 : 1000;

  double from_crest = remainder((double)time / SECOND - first_crest(crowd, condition - 1), 1000);
  return half_pass(crowd) - fabs(from_crest);
}

// Returns the processor time that the plan took, in seconds.
static double plan_crowd(Crowd crowd) {
  static passes_Condition all_conditions[1 + MAX_REQUESTS];
  static passes_Rule parts[MAX_REQUESTS][2];
  static passes_Request requests[MAX_REQUESTS];
  int own_count = crowd.shape == THEN_WHOLE ? crowd.count / 2 : crowd.count;
  all_conditions[SHARED] = (passes_Condition){.max_rate = 1, .cost = is_scattered(crowd) ? 9 : 0};
  for (int i = 0; i < crowd.count; i++) {
    int64_t cost = crowd.shape == COSTS_DIFFER ? i + 1 : 1;
    all_conditions[1 + i] = (passes_Condition){.max_rate = 1, .cost = cost};
    parts[i][0] = CONDITION(SHARED);
    parts[i][1] = CONDITION(1 + i);
    requests[i] = (passes_Request){.rule = all_of(parts[i], i < own_count ? 2 : 1)};
    if (crowd.shape == EVER_FINER) requests[i].resolution = to_within(MILLISECOND - i / 5);
  }

  passes_Search search = {.conditions = {all_conditions, 1 + (size_t)crowd.count},
                          .end = 1000 * PASSES * SECOND,
                          .resolution = MILLISECOND,
                          .max_samples = 100000000};
  clock_t start = clock();
  passes_Plan plan = plan_of(search, requests, (size_t)crowd.count, measure_crowd, &crowd);
  double seconds = (double)(clock() - start) / CLOCKS_PER_SEC;

  EXPECT(plan.is_guaranteed);
  for (int i = 0; i < crowd.count; i++) {
    passes_SpanList windows = plan.schedules.data[i].windows;
    EXPECT(windows.size == (i < own_count ? PASSES : 1));
    for (int k = 0; k < PASSES && i < own_count; k++) {
      double crest = first_crest(crowd, i) + 1000 * k, half = half_pass(crowd);
      EXPECT(fabs((double)windows.data[k].start / SECOND - (crest - half)) <= 0.002);
      EXPECT(fabs((double)windows.data[k].end / SECOND - (crest + half)) <= 0.002);
    }
  }

  passes_drop_Plan(&plan);
  return seconds;
}

static void four_thousand_requests_take_under_two_seconds(Shape shape) {
  double seconds = plan_crowd((Crowd){shape, MAX_REQUESTS});
  printf("4,000 requests of shape %d took %.2f s.\n", shape, seconds);
  EXPECT(seconds < 2);
}

// The best of three, since other work on the machine only ever slows a run.
static double best_time(Crowd crowd) {
  return fmin(plan_crowd(crowd), fmin(plan_crowd(crowd), plan_crowd(crowd)));
}

// Eight times the requests should take about eight times as long, where a square would make it 64.
static void time_grows_with_the_requests(Shape shape) {
  double growth =
      best_time((Crowd){shape, MAX_REQUESTS}) / best_time((Crowd){shape, MAX_REQUESTS / 8});
  printf("Shape %d grows %.1f times.\n", shape, growth);
  EXPECT(growth < 20);
}

int main(void) {
  fifty_targets_measure_the_power_once();
  a_rough_look_takes_fewer_samples();
  a_confirmed_target_keeps_its_edges_at_the_end_of_a_rough_list();
  a_refusal_has_the_position_of_its_request();
  four_thousand_requests_take_under_two_seconds(ALIKE);
  four_thousand_requests_take_under_two_seconds(COSTS_DIFFER);
  for (Shape shape = 0; shape < SHAPE_COUNT; shape++) time_grows_with_the_requests(shape);
  puts("The tests of plans passed.");
}

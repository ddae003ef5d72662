// Tests the built library from C.
#include <math.h>
#include <pthread.h>
#include <stdio.h>
#include <string.h>

#include "expect.h"
#include "orbit.h"
#include "passes.h"
#include "rules.h"

#define DEGREES_IN_A_RADIAN 57.29577951308232

#define PHOTO_RULE \
  lasting(30 * SECOND, ALL(CONDITION(OVER_TARGET), CONDITION(SUNLIT), CONDITION(CAMERA_ANGLE)))

static Target nairobi = {-1.29, 36.82}, accra = {5.6, -0.19}, cape_town = {-33.92, 18.42};

static passes_Search search_of(int days) {
  return (passes_Search){.conditions = {conditions, CONDITION_COUNT},
                         .end = days * DAY,
                         .resolution = MILLISECOND,
                         .max_samples = 10000000};
}

static passes_Report report_of(passes_Search search, passes_Rule rule, passes_find_measure model,
                               void *context) {
  passes_ReportOrProblem result = passes_find(&search, &rule, model, context);
  EXPECT(result.kind == passes_ReportOrProblem_ok);
  return result.ok;
}

static passes_Problem problem_of(passes_Search search, passes_Rule rule, passes_find_measure model) {
  passes_ReportOrProblem result = passes_find(&search, &rule, model, &nairobi);
  EXPECT(result.kind == passes_ReportOrProblem_failed);
  return result.failed;
}

static bool includes(passes_SpanList spans, int64_t time) {
  for (size_t i = 0; i < spans.size; i++) {
    if (spans.data[i].start <= time && time < spans.data[i].end) return true;
  }
  return false;
}

static bool can_photograph(Target *target, int64_t time) {
  for (int i = 0; i < CONDITION_COUNT; i++) {
    if (measure(target, i, time) < 0) return false;
  }
  return true;
}

static void agrees_with_a_look_at_every_second(Target *target, size_t window_count) {
  passes_Rule rule = PHOTO_RULE;
  rule.min_duration = 0;
  passes_Report report = report_of(search_of(30), rule, measure, target);
  EXPECT(report.is_guaranteed && report.windows.size == window_count);

  for (int64_t time = 0; time < 30 * DAY; time += SECOND) {
    if (includes(report.uncertain, time)) continue;
    EXPECT(includes(report.windows, time) == can_photograph(target, time));
  }

  for (size_t i = 0; i < report.uncertain.size; i++) {
    EXPECT(report.uncertain.data[i].end - report.uncertain.data[i].start < 100 * MILLISECOND);
  }

  for (size_t i = 0; i < report.windows.size; i++) {
    passes_Span window = report.windows.data[i];
    EXPECT(window.opened_by.kind == passes_Cause_condition);
    EXPECT(window.closed_by.kind == passes_Cause_condition);
    EXPECT(can_photograph(target, window.start) && can_photograph(target, window.end - 1));
    EXPECT(measure(target, window.opened_by.condition, window.start - 100 * MILLISECOND) < 0);
    EXPECT(measure(target, window.closed_by.condition, window.end + 100 * MILLISECOND) < 0);
  }

  passes_drop_Report(&report);
}

static size_t count_of(passes_SampleList samples, int condition) {
  size_t count = 0;
  for (size_t i = 0; i < samples.size; i++) count += samples.data[i].condition == condition;
  return count;
}

typedef struct {
  int64_t start, end, opened_by, closed_by;
} Expected;

static void expect_spans(passes_SpanList spans, const Expected *expected, size_t count) {
  EXPECT(spans.size == count);
  for (size_t i = 0; i < count; i++) {
    passes_Span span = spans.data[i];
    EXPECT(span.start == expected[i].start && span.end == expected[i].end);
    EXPECT(span.opened_by.kind == passes_Cause_condition);
    EXPECT(span.closed_by.kind == passes_Cause_condition);
    EXPECT(span.opened_by.condition == expected[i].opened_by);
    EXPECT(span.closed_by.condition == expected[i].closed_by);
  }
}

static void the_demo_keeps_its_schedule_to_the_microsecond(void) {
  const Expected windows[] = {
      {110066283487, 110101436076, SUNLIT, CAMERA_ANGLE},
      {196833152842, 196967600661, CAMERA_ANGLE, CAMERA_ANGLE},
      {283734946669, 283812940864, CAMERA_ANGLE, CAMERA_ANGLE},
      {1146733055011, 1146869872179, SUNLIT, CAMERA_ANGLE},
  };
  const Expected uncertain[] = {
      {110066282605, 110066283487, SUNLIT, SUNLIT},
      {110101436076, 110101437870, CAMERA_ANGLE, CAMERA_ANGLE},
      {196833151033, 196833152842, CAMERA_ANGLE, CAMERA_ANGLE},
      {196967600661, 196967602674, CAMERA_ANGLE, CAMERA_ANGLE},
      {283734943081, 283734946669, CAMERA_ANGLE, CAMERA_ANGLE},
      {283812940864, 283812944488, CAMERA_ANGLE, CAMERA_ANGLE},
      {1146733054709, 1146733055011, SUNLIT, SUNLIT},
      {1146869872179, 1146869874207, CAMERA_ANGLE, CAMERA_ANGLE},
  };

  passes_Report report = report_of(search_of(14), PHOTO_RULE, measure, &nairobi);
  EXPECT(report.is_guaranteed);
  expect_spans(report.windows, windows, 4);
  expect_spans(report.uncertain, uncertain, 8);
  EXPECT(count_of(report.samples, OVER_TARGET) <= 658 && count_of(report.samples, SUNLIT) <= 418);
  EXPECT(count_of(report.samples, CAMERA_ANGLE) <= 315);
  passes_drop_Report(&report);
}

// The edges are in seconds.
static void expect_demo_with_noise(double noise, const double edges[][2], size_t count) {
  passes_Condition noisy[CONDITION_COUNT];
  memcpy(noisy, conditions, sizeof noisy);
  noisy[SUNLIT].noise = noise;
  passes_Search search = search_of(14);
  search.conditions.data = noisy;
  search.max_samples = 10000;

  passes_Report report = report_of(search, PHOTO_RULE, measure, &nairobi);
  EXPECT(report.is_guaranteed && report.windows.size == count);
  for (size_t i = 0; i < count; i++) {
    EXPECT(fabs((double)report.windows.data[i].start / SECOND - edges[i][0]) <= 0.01);
    EXPECT(fabs((double)report.windows.data[i].end / SECOND - edges[i][1]) <= 0.01);
  }

  passes_drop_Report(&report);
}

static void the_demo_can_afford_a_little_noise(void) {
  const double with_a_tenth[][2] = {
      {196833.153, 196967.601}, {283734.947, 283812.941}, {1146757.340, 1146869.872}};
  const double with_a_hundredth[][2] = {{110068.685, 110101.436},
                                        {196833.153, 196967.601},
                                        {283734.947, 283812.941},
                                        {1146735.484, 1146869.872}};
  expect_demo_with_noise(0.1, with_a_tenth, 3);
  expect_demo_with_noise(0.01, with_a_hundredth, 4);
}

static double jittery_sun(void *context, int64_t condition, int64_t time) {
  (void)condition;
  return measure(context, SUNLIT, time) + 0.0005 * sin((double)time);
}

static void jitter_adds_slivers_that_a_duration_drops(void) {
  passes_Condition sunlit = conditions[SUNLIT];
  sunlit.noise = 0.001;
  passes_Search search = search_of(14);
  search.conditions = (passes_ConditionSlice){&sunlit, 1};

  passes_Report all = report_of(search, CONDITION(0), jittery_sun, &nairobi);
  passes_Report days = report_of(search, lasting(SECOND, CONDITION(0)), jittery_sun, &nairobi);
  EXPECT(all.is_guaranteed && all.windows.size == 16 && all.samples.size <= 1000000);
  EXPECT(days.is_guaranteed && days.windows.size == 14);
  passes_drop_Report(&all);
  passes_drop_Report(&days);
}

typedef struct {
  passes_Sample calls[10000];
  size_t count;
} Log;

static double measure_and_log(void *context, int64_t condition, int64_t time) {
  Log *log = context;
  EXPECT(log->count < sizeof log->calls / sizeof *log->calls);
  double margin = measure(&nairobi, condition, time);
  log->calls[log->count++] = (passes_Sample){.condition = condition, .time = time, .margin = margin};
  return margin;
}

// The proofs are about the report's samples, so those have to be just what the models said.
static void reports_each_call_and_makes_the_costly_ones_last(void) {
  static Log log;
  passes_Report report = report_of(search_of(14), PHOTO_RULE, measure_and_log, &log);
  EXPECT(report.samples.size == log.count && log.count < 2000);
  EXPECT(memcmp(report.samples.data, log.calls, log.count * sizeof *log.calls) == 0);
  EXPECT(log.calls[log.count - 1].condition == CAMERA_ANGLE);

  for (size_t i = 1; i < log.count; i++) {
    passes_Sample call = log.calls[i];
    EXPECT(conditions[log.calls[i - 1].condition].cost <= conditions[call.condition].cost);
    if (call.condition != CAMERA_ANGLE) continue;
    EXPECT(measure(&nairobi, SUNLIT, call.time) > -0.001);
    EXPECT(measure(&nairobi, OVER_TARGET, call.time) > -0.001);
  }

  passes_drop_Report(&report);
}

static void withdraws_the_guarantee_for_a_false_limit(int wrong, double times_too_low) {
  passes_Condition hopeful[CONDITION_COUNT];
  memcpy(hopeful, conditions, sizeof hopeful);
  hopeful[wrong].max_rate /= times_too_low;
  passes_Search search = search_of(14);
  search.conditions.data = hopeful;

  passes_Report report = report_of(search, PHOTO_RULE, measure, &nairobi);
  EXPECT(!report.is_guaranteed && report.contradictions.size > 0);
  for (size_t i = 0; i < report.contradictions.size; i++) {
    passes_Sample earlier = report.contradictions.data[i].earlier;
    passes_Sample later = report.contradictions.data[i].later;
    EXPECT(earlier.condition == wrong && later.condition == wrong);
    double rate = fabs(later.margin - earlier.margin) / (double)(later.time - earlier.time) * 1e6;
    EXPECT(rate > hopeful[wrong].max_rate);
  }

  passes_drop_Report(&report);
}

static double breaks_on_day_two(void *context, int64_t condition, int64_t time) {
  return time >= 2 * DAY ? NAN : measure(context, condition, time);
}

static double stays_at_zero(void *context, int64_t condition, int64_t time) {
  (void)context, (void)condition, (void)time;
  return 0;
}

static void says_why_it_failed(void) {
  passes_Search zeroed = {0};
  EXPECT(problem_of(zeroed, PHOTO_RULE, measure).kind == passes_Problem_bad_resolution);

  passes_Search endless = search_of(1);
  endless.end = passes_max_time + 1;
  EXPECT(problem_of(endless, PHOTO_RULE, measure).kind == passes_Problem_bad_period);

  passes_Problem problem = problem_of(search_of(1), ANY(CONDITION(0), CONDITION(7)), measure);
  EXPECT(problem.kind == passes_Problem_no_such_condition && problem.no_such_condition == 7);

  problem = problem_of(search_of(3), PHOTO_RULE, breaks_on_day_two);
  EXPECT(problem.kind == passes_Problem_not_finite && problem.not_finite.time >= 2 * DAY);

  problem = problem_of(search_of(365), PHOTO_RULE, stays_at_zero);
  EXPECT(problem.kind == passes_Problem_too_many_samples && problem.too_many_samples == SUNLIT);

  static passes_Rule chain[101];
  chain[100] = CONDITION(SUNLIT);
  for (int i = 0; i < 100; i++) {
    chain[i].test = (passes_Test){.kind = passes_Test_all, .all = {&chain[i + 1], 1, 0}};
  }
  EXPECT(problem_of(search_of(1), chain[0], measure).kind == passes_Problem_rule_too_deep);

  passes_Report deepest = report_of(search_of(1), chain[1], measure, &nairobi);
  EXPECT(deepest.windows.size == 1);
  passes_drop_Report(&deepest);
}

static void a_negative_duration_is_refused(void) {
  passes_Rule rule = lasting(-30 * SECOND, CONDITION(OVER_TARGET));
  passes_Problem problem = problem_of(search_of(1), rule, measure);
  EXPECT(problem.kind == passes_Problem_bad_duration && problem.bad_duration == -30 * SECOND);
}

static void expect_same_answer(passes_Rule first, passes_Rule second) {
  passes_Search search = search_of(14);
  passes_ReportOrProblem a = passes_find(&search, &first, measure, &nairobi);
  passes_ReportOrProblem b = passes_find(&search, &second, measure, &nairobi);
  EXPECT(a.kind == b.kind);
  if (a.kind == passes_ReportOrProblem_failed) {
    EXPECT(a.failed.kind == b.failed.kind && a.failed.bad_duration == b.failed.bad_duration);
    return;
  }

  EXPECT(a.ok.windows.size == b.ok.windows.size);
  for (size_t i = 0; i < a.ok.windows.size; i++) {
    EXPECT(a.ok.windows.data[i].start == b.ok.windows.data[i].start);
    EXPECT(a.ok.windows.data[i].end == b.ok.windows.data[i].end);
  }

  passes_drop_Report(&a.ok);
  passes_drop_Report(&b.ok);
}

// The proofs start from the rule that the library is given, so rules.h mustn't change its meaning.
static void the_shorthand_means_the_same_as_the_rule_in_full(void) {
  const int64_t durations[] = {INT64_MIN, -1, 0, 1, 200 * SECOND, 300 * SECOND, INT64_MAX};
  enum { COUNT = sizeof durations / sizeof *durations };
  for (int i = 0; i < COUNT * COUNT; i++) {
    int64_t outer = durations[i / COUNT], inner = durations[i % COUNT];
    passes_Rule parts[] = {{{.kind = passes_Test_condition, .condition = OVER_TARGET}, inner},
                           {{.kind = passes_Test_condition, .condition = SUNLIT}, 0}};
    passes_Rule alone = {{.kind = passes_Test_all, .all = {parts, 1, 0}}, outer};
    passes_Rule both = {{.kind = passes_Test_all, .all = {parts, 2, 0}}, outer};
    passes_Rule either = {{.kind = passes_Test_any, .any = {parts, 2, 0}}, outer};

    passes_Rule over = lasting(inner, CONDITION(OVER_TARGET));
    expect_same_answer(lasting(outer, over), alone);
    expect_same_answer(lasting(outer, ALL(over, CONDITION(SUNLIT))), both);
    expect_same_answer(lasting(outer, ANY(over, CONDITION(SUNLIT))), either);
  }
}

static passes_TryStatus status_of(passes_Search search, passes_Rule rule, size_t memory) {
  passes_Heap heap = {.limit = memory};
  passes_TryStatus status = passes_TRY(&heap, passes_find(&search, &rule, measure, &nairobi));
  passes_free_heap(&heap);
  return status;
}

static void survives_what_would_abort_inside_try(void) {
  enum { MEGABYTE = 1 << 20 };
  EXPECT(status_of(search_of(14), PHOTO_RULE, MEGABYTE) == passes_RETURNED);
  EXPECT(status_of(search_of(3650), PHOTO_RULE, MEGABYTE) == passes_OUT_OF_MEMORY);

  passes_Rule unknown = {.test = {.kind = 9}};
  EXPECT(status_of(search_of(1), unknown, MEGABYTE) == passes_PANICKED);

  passes_Rule cycle = {.test = {.kind = passes_Test_all, .all = {&cycle, 1, 0}}};
  EXPECT(status_of(search_of(1), cycle, MEGABYTE) == passes_OUT_OF_STACK);
}

static void *search_a_year(void *report) {
  *(passes_Report *)report = report_of(search_of(365), PHOTO_RULE, measure, &accra);
  return NULL;
}

static void threads_can_search_at_once(void) {
  passes_Report alone, reports[4];
  pthread_t threads[4];
  search_a_year(&alone);
  for (int i = 0; i < 4; i++) EXPECT(!pthread_create(&threads[i], NULL, search_a_year, &reports[i]));

  for (int i = 0; i < 4; i++) {
    EXPECT(!pthread_join(threads[i], NULL) && reports[i].windows.size == alone.windows.size);
    for (size_t j = 0; j < alone.windows.size; j++) {
      EXPECT(reports[i].windows.data[j].start == alone.windows.data[j].start);
      EXPECT(reports[i].windows.data[j].end == alone.windows.data[j].end);
    }
    passes_drop_Report(&reports[i]);
  }

  passes_drop_Report(&alone);
}

static void searches_a_century(void) {
  passes_Report report = report_of(search_of(36525), PHOTO_RULE, measure, &nairobi);
  // Stepping through the century, and measuring each pass to a millisecond, gives the same count.
  EXPECT(report.is_guaranteed && report.windows.size == 3429);
  for (size_t i = 0; i < report.windows.size; i++) {
    passes_Span window = report.windows.data[i];
    EXPECT(window.end - window.start >= 30 * SECOND);
    EXPECT(can_photograph(&nairobi, window.start) && can_photograph(&nairobi, window.end - 1));
  }

  printf("A century has %zu windows, and took %zu samples.\n", report.windows.size,
         report.samples.size);
  passes_drop_Report(&report);
}

int main(void) {
  agrees_with_a_look_at_every_second(&nairobi, 9);
  agrees_with_a_look_at_every_second(&accra, 6);
  agrees_with_a_look_at_every_second(&cape_town, 0);  // The autumn sun is too low there.
  the_demo_keeps_its_schedule_to_the_microsecond();
  the_demo_can_afford_a_little_noise();
  jitter_adds_slivers_that_a_duration_drops();
  reports_each_call_and_makes_the_costly_ones_last();
  for (int i = 0; i < CONDITION_COUNT; i++) {
    withdraws_the_guarantee_for_a_false_limit(i, 3);
    withdraws_the_guarantee_for_a_false_limit(i, DEGREES_IN_A_RADIAN);
  }

  says_why_it_failed();
  the_shorthand_means_the_same_as_the_rule_in_full();
  a_negative_duration_is_refused();
  survives_what_would_abort_inside_try();
  threads_can_search_at_once();
  searches_a_century();
  puts("The C tests passed.");
}

// Shorthand for writing rules in C99. A rule made by ALL or ANY lasts until its block ends.
//
// Including it also keeps your rounding and traps from a model that uses `long double`.
#ifndef RULES_H
#define RULES_H

#include "passes.h"

#define MILLISECOND INT64_C(1000)
#define SECOND (1000 * MILLISECOND)
#define DAY (86400 * SECOND)

#define CONDITION(index) \
  ((passes_Rule){.test = {.kind = passes_Test_condition, .condition = (index)}})
#define ALL(...) ((passes_Rule){.test = {.kind = passes_Test_all, .all = PARTS(__VA_ARGS__)}})
#define ANY(...) ((passes_Rule){.test = {.kind = passes_Test_any, .any = PARTS(__VA_ARGS__)}})

// A capacity of 0 tells the library that the array is the caller's.
#define PARTS(...) \
  {(passes_Rule[]){__VA_ARGS__}, sizeof((passes_Rule[]){__VA_ARGS__}) / sizeof(passes_Rule), 0}

// ALL of the rules in an array, which has to outlast it. Unlike ALL, it can outlast a loop's block.
static inline passes_Rule all_of(passes_Rule *parts, size_t count) {
  return (passes_Rule){.test = {.kind = passes_Test_all, .all = {parts, count, 0}}};
}

// The same rule, but only where it's met for at least this many microseconds in a row.
static inline passes_Rule lasting(int64_t duration, passes_Rule rule) {
  // The longer duration wins, except that a negative one is kept for the library to refuse.
  if (duration < 0 || (0 <= rule.min_duration && rule.min_duration < duration)) {
    rule.min_duration = duration;
  }
  return rule;
}

// A request's period, from `start` up to but not including `end`.
static inline passes_PeriodOrNone between(int64_t start, int64_t end) {
  return (passes_PeriodOrNone){.is_some = true, .value = {.start = start, .end = end}};
}

// A request's own resolution, in microseconds.
static inline passes_IntOrNone to_within(int64_t resolution) {
  return (passes_IntOrNone){.is_some = true, .value = resolution};
}

// x86-64 has a second floating-point mode, the x87's, which `long double` and <fenv.h> use. The
// library can't set that one, so from here on `passes_find` and `passes_plan` do.
#ifdef __x86_64__
#include <fenv.h>

typedef struct {
  passes_find_measure measure;
  void *context;
} passes_Models;

// The mode is changed around each call, and not the whole search, since a search that stops inside
// `passes_TRY` never returns. The flags go back too, or the model's would set off your traps.
static inline double passes_ask_in_default_mode(void *context, int64_t condition, int64_t time) {
  const passes_Models *models = (const passes_Models *)context;
  __attribute__((cleanup(fesetenv))) fenv_t saved;  // It's restored even if the model throws.
  fegetenv(&saved);
  fesetenv(FE_DFL_ENV);
  return models->measure(models->context, condition, time);
}

// Changing the mode takes longer than a simple model does, so it's only done if it has to be.
static inline passes_Models passes_in_default_mode(passes_Models *models) {
  const uint16_t default_mode = 0x37f;  // To the nearest, in full precision, with no traps.
  uint16_t mode;
  __asm__ volatile("fnstcw %0" : "=m"(mode));
  return mode == default_mode ? *models : (passes_Models){passes_ask_in_default_mode, models};
}

static inline passes_ReportOrProblem passes_find_in_default_mode(
    const passes_Search *search, const passes_Rule *rule, passes_find_measure measure,
    void *context) {
  passes_Models given = {measure, context}, models = passes_in_default_mode(&given);
  return passes_find(search, rule, models.measure, models.context);
}

static inline passes_PlanOrFailure passes_plan_in_default_mode(
    const passes_Search *search, passes_RequestSlice requests, passes_plan_measure measure,
    void *context) {
  passes_Models given = {measure, context}, models = passes_in_default_mode(&given);
  return passes_plan(search, requests, models.measure, models.context);
}

#define passes_find passes_find_in_default_mode
#define passes_plan passes_plan_in_default_mode
#endif

#endif

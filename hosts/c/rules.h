// Shorthand for writing rules in C99. A rule made by ALL or ANY lasts until its block ends.
#ifndef RULES_H
#define RULES_H

#include "passes.h"

#define MILLISECOND INT64_C(1000)
#define SECOND (1000 * MILLISECOND)
#define DAY (86400 * SECOND)

#define CONDITION(index) \
  ((passes_Rule){.test = {.kind = passes_Test_condition, .condition = (index)}})
#define ALL(...) ((passes_Rule){.test = {.kind = passes_Test_all, .all = PARTS(__VA_ARGS__)}})
#define ANY(...) ((passes_Rule){.test = {.kind = passes_Test_any, .any = PARTS(__VA_ARGS__)}})

// A capacity of 0 tells the library that the array is the caller's.
#define PARTS(...) \
  {(passes_Rule[]){__VA_ARGS__}, sizeof((passes_Rule[]){__VA_ARGS__}) / sizeof(passes_Rule), 0}

// ALL of the rules in an array, which has to outlast it. Unlike ALL, it can outlast a loop's block.
static inline passes_Rule all_of(passes_Rule *parts, size_t count) {
  return (passes_Rule){.test = {.kind = passes_Test_all, .all = {parts, count, 0}}};
}

// The same rule, but only where it's met for at least this many microseconds in a row.
static inline passes_Rule lasting(int64_t duration, passes_Rule rule) {
  // The longer duration wins, except that a negative one is kept for the library to refuse.
  if (duration < 0 || (0 <= rule.min_duration && rule.min_duration < duration)) {
    rule.min_duration = duration;
  }
  return rule;
}

// A request's period, from `start` up to but not including `end`.
static inline passes_PeriodOrNone between(int64_t start, int64_t end) {
  return (passes_PeriodOrNone){.is_some = true, .value = {.start = start, .end = end}};
}

// A request's own resolution, in microseconds.
static inline passes_IntOrNone to_within(int64_t resolution) {
  return (passes_IntOrNone){.is_some = true, .value = resolution};
}

#endif

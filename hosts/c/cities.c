// Plans two weeks of photographs of several cities, which all need the satellite to have power.
#include <stdio.h>

#include "orbit.h"
#include "passes.h"
#include "rules.h"

typedef struct {
  const char *name;
  Target target;
  int first_day, last_day;  // When it's wanted. If they're both 0, any time will do.
} City;

static City cities[] = {
    {.name = "Nairobi", .target = {-1.29, 36.82}},
    {.name = "Kampala", .target = {0.35, 32.58}, .first_day = 3, .last_day = 9},
    {.name = "Accra", .target = {5.6, -0.19}},
    {.name = "Lagos", .target = {6.52, 3.38}, .first_day = 7, .last_day = 20},
};

// Each city has its own three conditions, and the one that they share comes after them all.
enum { CITY_COUNT = sizeof cities / sizeof *cities, POWER = CITY_COUNT * CONDITION_COUNT };

static double measure_any(void *context, int64_t condition, int64_t time) {
  (void)context;
  if (condition == POWER) return measure_power(time);
  return measure(&cities[condition / CONDITION_COUNT].target, condition % CONDITION_COUNT, time);
}

static const char *name_of(passes_Cause cause) {
  if (cause.kind == passes_Cause_search_start) return "period start";
  if (cause.kind == passes_Cause_search_end) return "period end";
  return cause.condition == POWER ? "power" : condition_names[cause.condition % CONDITION_COUNT];
}

static void print_schedule(const City *city, const passes_Schedule *schedule) {
  printf("%s, with %zu uncertain stretches%s:\n", city->name, schedule->uncertain.size,
         schedule->is_guaranteed ? "" : ", NOT GUARANTEED");
  for (size_t i = 0; i < schedule->windows.size; i++) {
    passes_Span window = schedule->windows.data[i];
    int seconds = (int)(window.start % DAY / SECOND);
    printf("  day %2d %02d:%02d:%02d %6.1f s  %s -> %s\n", (int)(window.start / DAY),
           seconds / 3600, seconds / 60 % 60, seconds % 60,
           (double)(window.end - window.start) / SECOND, name_of(window.opened_by),
           name_of(window.closed_by));
  }
}

int main(void) {
  passes_Condition all_conditions[POWER + 1] = {[POWER] = power};
  passes_Rule parts[CITY_COUNT][1 + CONDITION_COUNT];
  passes_Request requests[CITY_COUNT];
  for (int i = 0; i < CITY_COUNT; i++) {
    parts[i][0] = CONDITION(POWER);
    for (int j = 0; j < CONDITION_COUNT; j++) {
      all_conditions[i * CONDITION_COUNT + j] = conditions[j];
      parts[i][1 + j] = CONDITION(i * CONDITION_COUNT + j);
    }

    passes_Rule rule = lasting(30 * SECOND, all_of(parts[i], 1 + CONDITION_COUNT));
    requests[i] = (passes_Request){.rule = rule};
    if (cities[i].last_day > 0) {
      requests[i].period = between(cities[i].first_day * DAY, (cities[i].last_day + 1) * DAY);
    }
  }

  passes_Search search = {
      .conditions = {all_conditions, POWER + 1},
      .start = 0,
      .end = 14 * DAY,
      .resolution = MILLISECOND,
      .max_samples = 1000000,
  };
  passes_PlanOrFailure result =
      passes_plan(&search, (passes_RequestSlice){requests, CITY_COUNT}, measure_any, NULL);
  if (result.kind == passes_PlanOrFailure_failed) {
    passes_Failure failure = result.failed;
    fprintf(stderr, "Couldn't plan %s. See passes_Problem %d in passes.h.\n",
            failure.request.is_some ? cities[failure.request.value].name : "the cities",
            failure.problem.kind);
    return 1;
  }

  passes_Plan *plan = &result.ok;
  for (int i = 0; i < CITY_COUNT; i++) print_schedule(&cities[i], &plan->schedules.data[i]);

  size_t power_count = 0;
  for (size_t i = 0; i < plan->samples.size; i++) {
    power_count += plan->samples.data[i].condition == POWER;
  }
  printf("%zu samples, of which %zu were of power\n", plan->samples.size, power_count);

  int status = plan->is_guaranteed ? 0 : 2;
  passes_drop_Plan(plan);
  return status;
}

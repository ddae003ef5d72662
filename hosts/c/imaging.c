// Lists the chances to photograph Nairobi in the next two weeks.
#include <inttypes.h>
#include <stdio.h>

#include "orbit.h"
#include "passes.h"
#include "rules.h"

static const char *name_of(passes_Cause cause) {
  if (cause.kind == passes_Cause_condition) return condition_names[cause.condition];
  return cause.kind == passes_Cause_search_start ? "search start" : "search end";
}

static void print_span(const passes_Span *span) {
  int milliseconds = (int)(span->start % DAY / MILLISECOND), seconds = milliseconds / 1000;
  printf("  day %2d %02d:%02d:%02d.%03d %8.3f s  %s -> %s\n", (int)(span->start / DAY),
         seconds / 3600, seconds / 60 % 60, seconds % 60, milliseconds % 1000,
         (double)(span->end - span->start) / SECOND, name_of(span->opened_by),
         name_of(span->closed_by));
}

static void print_report(const passes_Report *report) {
  puts("Windows:");
  for (size_t i = 0; i < report->windows.size; i++) print_span(&report->windows.data[i]);

  puts("Uncertain:");
  for (size_t i = 0; i < report->uncertain.size; i++) print_span(&report->uncertain.data[i]);

  puts("Samples:");
  size_t counts[CONDITION_COUNT] = {0};
  for (size_t i = 0; i < report->samples.size; i++) counts[report->samples.data[i].condition]++;
  for (int i = 0; i < CONDITION_COUNT; i++) printf("  %5zu %s\n", counts[i], condition_names[i]);

  if (report->is_guaranteed) return;

  puts("NOT GUARANTEED, since these samples contradict a rate limit:");
  for (size_t i = 0; i < report->contradictions.size; i++) {
    const passes_Contradiction *found = &report->contradictions.data[i];
    printf("  %s went from %g to %g in %" PRId64 " us\n", condition_names[found->later.condition],
           found->earlier.margin, found->later.margin, found->later.time - found->earlier.time);
  }
}

int main(void) {
  Target nairobi = {.latitude = -1.29, .longitude = 36.82};
  passes_Search search = {
      .conditions = {conditions, CONDITION_COUNT},
      .start = 0,
      .end = 14 * DAY,
      .resolution = MILLISECOND,
      .max_samples = 1000000,
  };
  passes_Rule rule =
      lasting(30 * SECOND, ALL(CONDITION(OVER_TARGET), CONDITION(SUNLIT), CONDITION(CAMERA_ANGLE)));

  passes_ReportOrProblem result = passes_find(&search, &rule, measure, &nairobi);
  if (result.kind == passes_ReportOrProblem_failed) {
    fprintf(stderr, "The search failed. See passes_Problem %d in passes.h.\n", result.failed.kind);
    return 1;
  }

  print_report(&result.ok);
  int status = result.ok.is_guaranteed ? 0 : 2;
  passes_drop_Report(&result.ok);
  return status;
}

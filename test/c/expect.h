// The checks that the C tests share.
#ifndef EXPECT_H
#define EXPECT_H

#include <stdio.h>
#include <stdlib.h>

#include "passes.h"
#include "rules.h"

#define EXPECT(fact)                                            \
  do {                                                          \
    if (!(fact)) {                                              \
      printf("%s:%d: failed: %s\n", __FILE__, __LINE__, #fact); \
      exit(1);                                                  \
    }                                                           \
  } while (0)

// A plan that has to succeed.
static inline passes_Plan plan_of(passes_Search search, const passes_Request *requests,
                                  size_t count, passes_plan_measure model, void *context) {
  passes_PlanOrFailure result =
      passes_plan(&search, (passes_RequestSlice){requests, count}, model, context);
  EXPECT(result.kind == passes_PlanOrFailure_ok && result.ok.schedules.size == count);
  return result.ok;
}

#endif

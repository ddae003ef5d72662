// A stand-in for an agency's own models: a circular, sun-synchronous orbit around a round Earth.
// Time 0 is midnight UTC at the March equinox.
#ifndef ORBIT_H
#define ORBIT_H

#include "passes.h"

typedef struct {
  double latitude, longitude;  // In degrees.
} Target;

enum { OVER_TARGET, SUNLIT, CAMERA_ANGLE, CONDITION_COUNT };

extern const char *const condition_names[CONDITION_COUNT];
extern const passes_Condition conditions[CONDITION_COUNT];

// A condition's margin in degrees, which is zero or more while it holds. `target` is a Target.
double measure(void *target, int64_t condition, int64_t time);

// The satellite has power for part of each orbit, whatever the target.
extern const passes_Condition power;
double measure_power(int64_t time);

#endif

#include "orbit.h"

#include <math.h>

#define PI 3.14159265358979323846
#define DEGREE (PI / 180)

// In kilometers, radians and seconds.
#define EARTH_RADIUS 6371.0
#define ALTITUDE 600.0
#define INCLINATION (97.8 * DEGREE)
#define AXIAL_TILT (23.44 * DEGREE)
#define FIRST_NODE (-45 * DEGREE)  // The satellite heads north over the equator at 09:00 local time.
#define ORBIT_RATE (2 * PI / 5792)
#define SPIN_RATE (2 * PI / 86164.1)
#define YEAR_RATE (2 * PI / 31556926)

// What a photograph needs, in degrees.
#define MAX_GROUND_ARC 10.0
#define MIN_SUN_ELEVATION 45.5
#define MAX_OFF_NADIR 40.0

// The fastest that the satellite turns about the Earth's center, as seen from the ground.
#define GROUND_RATE (ORBIT_RATE + SPIN_RATE + YEAR_RATE)

const char *const condition_names[CONDITION_COUNT] = {"over target", "sunlit", "camera angle"};

// An angle can't change faster than its two arms turn. The camera's angle changes with the ground
// arc, and does so fastest directly overhead, by the Earth's radius over the altitude.
const passes_Condition conditions[CONDITION_COUNT] = {
    [OVER_TARGET] = {.max_rate = GROUND_RATE / DEGREE, .cost = 2},
    [SUNLIT] = {.max_rate = (SPIN_RATE + YEAR_RATE) / DEGREE, .cost = 1},
    [CAMERA_ANGLE] = {.max_rate = GROUND_RATE / DEGREE * EARTH_RADIUS / ALTITUDE, .cost = 50},
};

typedef struct {
  double x, y, z;
} Direction;

// The point that's `along` a great circle from where that crosses the equator northward, at `node`.
static Direction on_circle(double node, double tilt, double along) {
  double x = cos(along), y = sin(along) * cos(tilt);
  return (Direction){x * cos(node) - y * sin(node), x * sin(node) + y * cos(node),
                     sin(along) * sin(tilt)};
}

static double angle_between(Direction a, Direction b) {
  double x = a.y * b.z - a.z * b.y, y = a.z * b.x - a.x * b.z, z = a.x * b.y - a.y * b.x;
  return atan2(sqrt(x * x + y * y + z * z), a.x * b.x + a.y * b.y + a.z * b.z);
}

double measure(void *context, int64_t condition, int64_t time) {
  const Target *target = context;
  double t = (double)time / 1e6;
  double meridian = PI + target->longitude * DEGREE + SPIN_RATE * t;
  Direction ground = on_circle(meridian, PI / 2, target->latitude * DEGREE);

  if (condition == SUNLIT) {
    Direction sun = on_circle(0, AXIAL_TILT, YEAR_RATE * t);
    return 90 - angle_between(ground, sun) / DEGREE - MIN_SUN_ELEVATION;
  }

  Direction satellite = on_circle(FIRST_NODE + YEAR_RATE * t, INCLINATION, ORBIT_RATE * t);
  double arc = angle_between(ground, satellite);
  if (condition == OVER_TARGET) return MAX_GROUND_ARC - arc / DEGREE;

  double off_nadir = atan2(EARTH_RADIUS * sin(arc), EARTH_RADIUS * (1 - cos(arc)) + ALTITUDE);
  return MAX_OFF_NADIR - off_nadir / DEGREE;
}

const passes_Condition power = {.max_rate = 0.1, .cost = 0};

double measure_power(int64_t time) { return 90 * sin(2 * PI * ((double)time / 1e6) / 5792) + 30; }

# passes
A library for C that finds the periods when several smooth conditions hold together, such as when a
satellite is over a target, the ground is sunlit and the camera's angle is acceptable.

Your program keeps its models. For each condition it gives a *margin*, a number that's zero or more
while the condition holds, and the fastest that this number can change. The library uses that limit
to skip time safely, closes in on each crossing, and asks costly models only about the times that
cheap ones left open. It returns windows, labeled with what opens and closes them, and the stretches
that were too close to call. `passes_find` does that for one rule, and `passes_plan` for many.

## Build it and run the demo
```sh
stet release passes.stet --lib c -o dist/c
cc -O2 -iquote dist/c hosts/c/imaging.c hosts/c/orbit.c dist/c/passes_rt.c dist/c/libpasses.a \
  -pthread -lm -o dist/imaging
dist/imaging
```
The demo plans two weeks of photographs of Nairobi, to a millisecond, from about 1,400 samples.
```text
Windows:
  day  1 06:34:26.283   35.153 s  sunlit -> camera angle
  day  2 06:40:33.152  134.448 s  camera angle -> camera angle
  ...
```
Build hosts/c/cities.c in place of imaging.c for a plan of four cities, which share the condition
that the satellite has power.

## Call it
Copy hosts/c/rules.h, which has shorthand for rules and looks after the floating-point mode, and
link as above. The generated passes.h describes every field.
```c
#include <math.h>
#include <stdio.h>
#include "passes.h"
#include "rules.h"

enum { HIGH, SUNLIT };

static double measure(void *context, int64_t condition, int64_t time) {
  (void)context;
  double seconds = (double)time / SECOND;
  return condition == HIGH ? sin(seconds / 1000) - 0.9 : 7500 - seconds;
}

int main(void) {
  passes_Condition conditions[] = {
      [HIGH] = {.max_rate = 0.001, .cost = 10},
      [SUNLIT] = {.max_rate = 1, .cost = 1},
  };
  passes_Search search = {.conditions = {conditions, 2}, .start = 0, .end = DAY,
                          .resolution = MILLISECOND, .max_samples = 1000000};
  passes_Rule rule = lasting(60 * SECOND, ALL(CONDITION(HIGH), CONDITION(SUNLIT)));

  passes_ReportOrProblem result = passes_find(&search, &rule, measure, NULL);
  if (result.kind == passes_ReportOrProblem_failed) return 1;  // result.failed says why.

  passes_Report *report = &result.ok;
  if (!report->is_guaranteed) puts("A rate limit is wrong: see report->contradictions.");
  for (size_t i = 0; i < report->windows.size; i++) {
    passes_Span window = report->windows.data[i];
    printf("%.0f to %.0f s\n", (double)window.start / SECOND, (double)window.end / SECOND);
  }
  printf("%zu uncertain stretches\n", report->uncertain.size);
  passes_drop_Report(report);
}
```
It prints `1120 to 2022 s`, `7403 to 7500 s` and `4 uncertain stretches`, one at each edge.

- **Times** are whole microseconds from any epoch. A span includes its start and not its end.
- **A rate limit is true** if any two margins in the search differ by at most
  `max_rate × (seconds apart + 0.000001) + noise`. Set `noise` if your model rounds or jitters, as
  one that keeps a Julian date in a double does. A limit that's too high only costs samples and
  widens the uncertain stretches. One that's too low can lose windows, and is only caught if two
  samples show it.
- **Each model must be finite and keep its limit through the whole search,** even where a cheaper
  condition doesn't hold. A costly model can be asked there: where the cheaper one was too close to
  call, as it is just after a pass, or where a minimum duration needs the time. So a camera model
  that returns NaN off the target fails the search, and one that jumps to −90 there loses the
  guarantee.
- **Each limit is checked,** if its condition is measured at all, so that one in the wrong units is
  likely to show. That costs up to 16 more samples for each use of the condition in the rule, or 48
  in the demo. They're eight pairs, from very close together to far apart, at uneven places in the
  time when that condition is needed. The same search always takes the same ones. They're in the
  report and count toward `max_samples`, so leave room for them, or the search fails.
- **The check can't confirm a limit,** and so neither can `is_guaranteed`. It can easily miss one
  that's only a little too low, one that's only broken briefly, or one whose margin changes by not
  much more than its `noise` while it's needed. And since some of its samples are only milliseconds
  apart or less, a model that moves in steps has to have its `noise` set.
- **Rules** nest with `ALL` and `ANY`, and any of them can have a minimum duration. For "not",
  negate the margin.
- **Conditions are measured cheapest first,** however they're nested, and each only where the
  cheaper ones left its part of the rule open. Under a minimum duration, that takes in the whole of
  each run that could still be long enough. A costly condition never spares a cheaper one, so give
  conditions that cost about the same the same `cost`.
- **A margin is too close to call** only if it's within `max_rate × (resolution + 2 µs) + 2 × noise`
  of zero. So the uncertain stretch at a crossing is about as long as `resolution` if the margin
  crosses at its greatest rate, and longer if it crosses slowly. Noise adds the time in which the
  margin is within its `noise` of zero, which is crossed in long steps, so a crossing takes about
  twice the samples. A whole pass is uncertain if it's too close to its minimum duration to call, or
  if the search cuts it shorter than that.
- **A margin that rests at exactly its `noise` from zero** takes a sample for each `resolution`, and
  `max_samples` ends such a search with a failure. With no noise that's at zero, so don't clamp a
  margin there. If your model rounds to steps, give it a `noise` of one and a half steps.
- **A sample takes about 75 bytes,** and each part of the rule also keeps the spans that it has
  found.
- **A wide rule takes time of its own,** which `max_samples` doesn't limit, since each part goes
  through the spans that the others have found. An `ANY` of 1,000 targets with 30 passes each takes
  3 to 5 s besides the models' time, and up to 20 s if every cost differs. Twice the targets take
  four times as long. A rule that's used in two places counts as two.
- **To stop a search,** return NaN from `measure`.
- **Threads** can search at once. `measure` is called on the caller's thread. Leave the call
  `passes_stet_stack` bytes of stack, and a megabyte more for a deeply nested rule.
- **If you set rounding or traps, write `#include "rules.h"`** above each call of `passes_find` or
  `passes_plan`, as the example does. `measure` is then called in the default floating-point mode,
  and your own is back afterward, unless you leave `measure` by `longjmp`. Without that line, or
  through `passes_try_find` or `passes_try_plan`, only `float` and `double` arithmetic is in the
  default mode. On x86-64 your settings then reach `long double`, `fegetround` and functions such as
  `strtod`, so a trap can kill the process.
- **Bad numbers come back as a `passes_Problem`.** A rule with an unknown `kind`, or one that
  contains itself or nests many thousands deep, aborts the process, and so does running out of
  memory. To survive those, make the call inside `passes_TRY`, which passes_rt.h describes.

The demo's search takes about a second and 270 MB for a whole century.

## Plan many targets in one search
`passes_plan` takes the same search and models, and a list of *requests*. Each has a rule, and may
have a period and a resolution. It gives a schedule for each, and measures what they share only
once.
```c
#include <math.h>
#include <stdio.h>
#include "passes.h"
#include "rules.h"

enum { POWER, OVER_ACCRA, OVER_LAGOS };

static double measure(void *context, int64_t condition, int64_t time) {
  (void)context;
  const double holds[][2] = {[POWER] = {10, 90}, [OVER_ACCRA] = {5, 40}, [OVER_LAGOS] = {30, 60}};
  double seconds = (double)time / SECOND;
  return fmin(seconds - holds[condition][0], holds[condition][1] - seconds);
}

int main(void) {
  passes_Condition conditions[] = {
      [POWER] = {.max_rate = 1, .cost = 1},
      [OVER_ACCRA] = {.max_rate = 1, .cost = 5},
      [OVER_LAGOS] = {.max_rate = 1, .cost = 5},
  };
  passes_Search search = {.conditions = {conditions, 3}, .start = 0, .end = 100 * SECOND,
                          .resolution = MILLISECOND, .max_samples = 1000000};
  passes_Request requests[] = {
      {.rule = ALL(CONDITION(POWER), CONDITION(OVER_ACCRA)), .resolution = to_within(SECOND)},
      {.rule = ALL(CONDITION(POWER), CONDITION(OVER_LAGOS)), .period = between(0, 45 * SECOND)},
  };

  passes_PlanOrFailure result =
      passes_plan(&search, (passes_RequestSlice){requests, 2}, measure, NULL);
  if (result.kind == passes_PlanOrFailure_failed) return 1;  // result.failed says why.

  for (size_t i = 0; i < result.ok.schedules.size; i++) {
    passes_Schedule *schedule = &result.ok.schedules.data[i];
    if (!schedule->is_guaranteed) printf("Request %zu names a wrong rate limit.\n", i);
    for (size_t j = 0; j < schedule->windows.size; j++) {
      passes_Span window = schedule->windows.data[j];
      printf("Request %zu: %.0f to %.0f s\n", i, (double)window.start / SECOND,
             (double)window.end / SECOND);
    }
  }
  passes_drop_Plan(&result.ok);
}
```
It prints `Request 0: 10 to 40 s` and `Request 1: 30 to 45 s`. What's said of `passes_find` above
goes for a plan too, apart from this:

- **A request's period** is the search's if you leave it unset, and is otherwise cut to the
  search's. Its edges are named as the search's start and end, and a pass that they cut too short is
  uncertain. The rate limits have to be true in the whole search.
- **A request's resolution** is the search's if you leave it unset. Set it with
  `.resolution = to_within(microseconds)`, coarser or finer than the search's, and it takes the
  place of that for this request. One below a microsecond is refused as `bad_resolution`, and the
  search's own still has to be good. At a second in place of a millisecond, 50 targets of the demo
  call the camera's model half as often. But their uncertain stretches are longer, and a pass that's
  near its minimum duration may be uncertain as a whole.
- **A rough request never blurs a fine one,** wherever it's listed. Requests take their turns at
  each cost in the order given, unless one is listed before a finer one that names the same
  condition of that cost. Then that cost's turns go finest first. So a rough request may get finer
  edges than it asked for, as the example's does where the power comes on.
- **Each schedule has its own windows, uncertain stretches and guarantee.** Requests don't compete.
  One loses its guarantee exactly when its rule names a condition that has a contradiction. The plan
  has one list of samples and one of contradictions, and its own `is_guaranteed` says that there are
  no contradictions at all.
- **A sample serves every use of its condition,** in any request, and no model is asked twice about
  the same moment. So an edge may differ from the one that `passes_find` gives at the request's
  resolution, within the time that's too close to call. For one request that uses no condition
  twice, it doesn't.
- **Cheapest first, and `max_samples`, hold across the whole list.** Each measured condition is
  checked once, in up to 16 more samples, spread over the time in which any request needed it.
- **A request that loses its guarantee alone can keep it in a larger plan,** and miss a pass. Other
  requests spread that one check over more time, so it can miss the wrong limit. A new model's limit
  is best tried alone, before it goes into a plan.
- **A `passes_Failure`** has the `problem`. If a request was refused, `request` has the position of
  the first bad one, from 0.
- **Twice the requests take about twice the time.** 4,000 with 30 passes each take about half a
  second and 150 MB.
- **Memory goes by the samples, the rules and the schedules,** and not by the requests times a shared
  condition's crossings. A year of 4,000 requests, each for the demo's power and one pass of its
  own, takes under 50 MB. It takes about 5 s, since each use still goes through those crossings,
  once for each cost in its rule. So in a wide rule, name a shared condition once if you can.
- **To build requests in a loop,** keep their parts in an array and use `all_of`, as cities.c does.
  A rule made by `ALL` or `ANY` only lasts until its block ends.

## What's proved and what's tested
The proofs, for one rule and for a plan alike, stop at these points:
- **That your rate limits are true is up to you.** `is_guaranteed` only says that no two samples
  were found to break one. A schedule can have it and still miss a pass, if a limit is too low.
- **"If the limits are true" also takes a margin to have one value at each moment.** A model that
  jitters from call to call is only tested.
- **An abort isn't ruled out.** Running out of memory, or a rule that's malformed as "Call it"
  describes, doesn't come back as a `passes_Problem`. And `max_samples` doesn't bound memory.
- **The calls of your models** are counted at `ask` in search.stet, a one-line function that passes
  them on. That nothing else calls `measure` is only tested.

### One rule
Proved, for every call of `passes_find` that returns a report:
- If the rate limits are true, every qualifying moment lies in a window or an uncertain stretch, and
  every moment of a window qualifies. This includes the rounding of the library's own arithmetic.
- If the rate limits are true, a moment is only uncertain if its answer turns on time outside the
  search, or on margins that are too close to call. Here that means that at some time within half a
  resolution, the margin's limit and noise would let it reach zero in another half, or else that the
  margin is within twice its noise of zero.
- Whatever the models return, windows are sorted, lie inside the search, and never overlap each
  other or an uncertain stretch. None is shorter than the whole rule's minimum duration.
- If two samples clearly break a limit, the later one is reported and the guarantee is withdrawn.
  "Clearly" leaves room for rounding: 0.1% of the limit, plus 10⁻¹³ of what the margin may change in
  the whole search. This is proved for up to a billion samples, and only if *every* measured
  condition has a rate limit from 10⁻¹² to 10²⁰, and margins and noise up to 10²⁰ in size.
- The guarantee is withdrawn exactly when a contradiction is reported. Each one is two of the
  samples that do break a limit, so it's never withdrawn if the limits are true.
- The report's samples are the models' answers, all of them and in order, and there are at most
  `max_samples`. No model is called before a cheaper one.

Proved, even for a search that fails:
- It ends, if each call of a model does. How long it takes isn't proved.
- No model is asked about a time outside the search.
- One check of a limit makes at most 16 calls.
- A bad search or rule is refused before any model is called. A good one only fails if the last
  margin wasn't finite, or if it has used all of `max_samples`.

Only tested, mostly against plain versions that look at every moment or every pair of samples:
- That a costly condition is only asked where the cheaper ones left the answer open, even to check
  its limit, and that conditions of equal cost spare each other.
- That each measured use of a condition is checked once, where those samples fall, and that they
  move no edge or label.
- That a limit in the wrong units is caught. It is in all but one of 2,000 drawn waves, and that one
  is nearly flat and noisy wherever it's needed.
- How few samples a search takes, with noise or without, and how its work grows. A wasteful one
  would meet every claim.
- The labels of windows and of uncertain stretches, and which condition a tie names.
- That contradictions nearer to the limit than 0.1% are found. One that's within rounding of the
  limit may be missed. That they're listed in order of time, one for each sample, is only tested
  too.
- The formula under "Call it" for a margin that's too close to call.
- Which rate limits and noises count as bad, and which `passes_Problem` a bad search or rule gets.
- The C interface, the floating-point mode, the shorthand in rules.h, and the demos.

### A plan
Proved, for every plan that's returned:
- There's one schedule for each request, in the order given.
- If the limits that a request names are true, every qualifying moment of its period lies in a
  window or an uncertain stretch, and every moment of a window qualifies. That's so whatever the
  other requests are, and even if other limits are wrong.
- If they're true, a moment is only uncertain if its answer turns on time outside the request's
  period, or on margins that are too close to call at that request's own resolution. So a rough
  request never blurs a fine one.
- Whatever the models return, a schedule's windows and uncertain stretches are sorted, lie inside
  its period, and never overlap. No window is shorter than its rule's minimum duration.
- No model was asked twice about the same moment, or before a cheaper one. The samples are the
  models' answers, all of them and in order, and there are at most `max_samples`.
- A request loses its guarantee exactly when its rule names a condition that has a reported
  contradiction, and so never if the limits that it names are true. The plan's flag is false exactly
  when any is reported.
- Each contradiction is two samples that do break a limit. If two clearly break one, the later is
  reported, within the same bounds as for one rule.

Proved, even for a plan that fails:
- It ends, if each call of a model does, and no model is asked about a time outside the search.
- A bad search is refused, or else the first bad request with its position, before any model is
  called. A good plan only fails if the last margin wasn't finite, or if it has used all of
  `max_samples`.

The labels, the order of the contradictions, which `passes_Problem` is given and the C interface are
only tested, as above. So are these:
- That a condition is only measured where some request needs it, inside that request's period.
- That what's been settled or found too close to call isn't measured again, except to check a limit.
- That each measured condition is checked once, and where those samples fall.
- That one request which uses no condition twice gets the schedule of `passes_find` at its
  resolution. A rough request that was measured finely would meet every claim.
- That requests of one cost keep the order given wherever they don't have to go finest first.
- That a plan which fails asked nothing twice either, and kept to `max_samples`.
- How few samples and how little memory a plan takes, and that its time grows in step with the
  requests.

## Where things are
| File | What it has |
|-|-|
| passes.stet | `find` and `plan`, and the claims about their answers |
| request.stet, schedule.stet | What a plan is asked for, and the answer to each request |
| rule.stet | What a rule means |
| settle.stet, progress.stet | The rounds that measure conditions cheapest first, and what they've found |
| shelf.stet | What a request keeps of that between its turns |
| sampler.stet | Measuring a condition for one use, by itself or shared |
| knowledge.stet, span_index.stet | What a plan has learned about a condition, and how that's kept |
| scan.stet | The adaptive steps for one condition |
| spot_check.stet, need.stet | The few more samples that check its rate limit, and where a plan takes them |
| condition.stet, contradictions.stet | What a rate limit allows, and the samples that break one |
| search.stet, spans.stet | The caller's search and its samples, and sets of moments |
| proofs/ | The lemmas. `stet doc FILE --code` prints any file without its proofs |
| tests/ | Drawn searches, and the plain versions that they're compared with |
| hosts/c/ | The demos and the C tests, which test/hosts.sh builds and runs |

# passes
This is a library for C. It finds the periods when several smooth conditions hold together, such as
when a satellite is over a target, the ground is sunlit and the camera's angle is acceptable.

Your program keeps its models. For each condition it gives a *margin*, a number that's zero or more
while the condition holds, and a *rate limit*, the fastest that this number can change. The library
uses the limits to skip time safely, and asks costly models only about the times that cheap ones
left open. It returns *windows*, labeled with what opens and closes them, and the *uncertain
stretches* that were too close to call. If your limits are true, no chance is missed and no window
is false.

## Build it and run the demo
```sh
stet release passes.stet --lib c -o dist/c
cc -O2 -iquote dist/c hosts/c/imaging.c hosts/c/orbit.c dist/c/passes_rt.c dist/c/libpasses.a \
  -pthread -lm -o dist/imaging
dist/imaging
```
The demo finds two weeks of chances to photograph Nairobi, from about 1,400 samples.
```text
Windows:
  day  1 06:34:26.283   35.153 s  sunlit -> camera angle
  day  2 06:40:33.152  134.448 s  camera angle -> camera angle
  ...
```
Build hosts/c/cities.c in place of imaging.c for a second demo, which plans four cities at once.

## Find the windows for one rule
Copy hosts/c/rules.h into your project, and link as above. The generated dist/c/passes.h describes
every field.
```c
#include <math.h>
#include <stdio.h>
#include "passes.h"
#include "rules.h"

enum { HIGH, SUNLIT };

static double measure(void *context, int64_t condition, int64_t time) {
  (void)context;
  double seconds = (double)time / SECOND;
  return condition == HIGH ? sin(seconds / 1000) - 0.9 : 7500 - seconds;
}

int main(void) {
  passes_Condition conditions[] = {
      [HIGH] = {.max_rate = 0.001, .cost = 10},
      [SUNLIT] = {.max_rate = 1, .cost = 1},
  };
  passes_Search search = {.conditions = {conditions, 2}, .start = 0, .end = DAY,
                          .resolution = MILLISECOND, .max_samples = 1000000};
  passes_Rule rule = lasting(60 * SECOND, ALL(CONDITION(HIGH), CONDITION(SUNLIT)));

  passes_ReportOrProblem result = passes_find(&search, &rule, measure, NULL);
  if (result.kind == passes_ReportOrProblem_failed) return 1;  // result.failed says why.

  passes_Report *report = &result.ok;
  if (!report->is_guaranteed) puts("A rate limit is wrong: see report->contradictions.");
  for (size_t i = 0; i < report->windows.size; i++) {
    passes_Span window = report->windows.data[i];
    printf("%.0f to %.0f s\n", (double)window.start / SECOND, (double)window.end / SECOND);
  }
  printf("%zu uncertain stretches\n", report->uncertain.size);
  passes_drop_Report(report);
}
```
It prints `1120 to 2022 s`, `7403 to 7500 s` and `4 uncertain stretches`, one at each edge.

Times are whole microseconds from any epoch, and a span includes its start but not its end. Rules
nest with `ALL` and `ANY`, and `lasting` gives any of them a minimum duration. For "not", negate the
margin. Conditions are measured cheapest first, however they're nested. A costly one never spares a
cheaper one, so give those that cost about the same the same `cost`.

A search fails with a `passes_Problem` if it's given a bad number, needs more than `max_samples`, or
gets a margin that isn't finite. So you can stop one by returning NaN from `measure`.

## What every caller must know
**Your rate limits have to be true.** One is true if any two margins in the search differ by at most
`max_rate × (seconds apart + 0.000001) + noise`. A limit that's too high only costs samples and
widens the uncertain stretches, but one that's too low can lose windows. If two samples contradict a
limit, they're reported and `is_guaranteed` is false, though the windows are still returned.

**The library checks each limit, but can't confirm it,** and so neither can `is_guaranteed`. The
check takes up to 16 more samples for each use of a condition that's measured, and they count toward
`max_samples`. It's likely to catch a limit in the wrong units. It can easily miss one that's a
little too low, is only broken briefly, or has a margin that changes by little more than its noise.

**Each model must be finite and keep its limit through the whole search,** even where a cheaper
condition doesn't hold, since it can be asked there, as it is just after a pass. So a camera model
that returns NaN off the target fails the search, and one that jumps to −90 loses the guarantee.

**Set `noise` if your model rounds or jitters,** as one that keeps a Julian date in a double does.
If it rounds to steps, give it a noise of one and a half steps. A margin that rests at exactly its
noise from zero takes a sample for each `resolution`, until `max_samples` runs out. With no noise
that's at zero, so don't clamp a margin there.

**Each crossing has an uncertain stretch.** A margin is only too close to call if it's within
`max_rate × (resolution + 2 µs) + 2 × noise` of zero. So the stretch is about as long as
`resolution`, or longer if the margin is slow or noisy. A whole pass is uncertain if it's too close
to its minimum duration to call, or if the search's edge cuts it shorter than that.

**If you set rounding or traps, write `#include "rules.h"`** above each call, as the example does.
`measure` then runs in the default floating-point mode, and yours is back afterward, unless you
leave `measure` by `longjmp`. Without that line, or through `passes_try_find` or `passes_try_plan`,
only `float` and `double` arithmetic is in the default mode. On x86-64 your settings then reach
`long double`, `fegetround` and functions such as `strtod`, so a trap can kill the process.

## Plan many targets in one search
`passes_plan` takes the same search and models, and a list of *requests*. It gives a schedule for
each, and measures what they share only once.
```c
#include <math.h>
#include <stdio.h>
#include "passes.h"
#include "rules.h"

enum { POWER, OVER_ACCRA, OVER_LAGOS };

static double measure(void *context, int64_t condition, int64_t time) {
  (void)context;
  const double holds[][2] = {[POWER] = {10, 90}, [OVER_ACCRA] = {5, 40}, [OVER_LAGOS] = {30, 60}};
  double seconds = (double)time / SECOND;
  return fmin(seconds - holds[condition][0], holds[condition][1] - seconds);
}

int main(void) {
  passes_Condition conditions[] = {
      [POWER] = {.max_rate = 1, .cost = 1},
      [OVER_ACCRA] = {.max_rate = 1, .cost = 5},
      [OVER_LAGOS] = {.max_rate = 1, .cost = 5},
  };
  passes_Search search = {.conditions = {conditions, 3}, .start = 0, .end = 100 * SECOND,
                          .resolution = MILLISECOND, .max_samples = 1000000};
  passes_Request requests[] = {
      {.rule = ALL(CONDITION(POWER), CONDITION(OVER_ACCRA)), .resolution = to_within(SECOND)},
      {.rule = ALL(CONDITION(POWER), CONDITION(OVER_LAGOS)), .period = between(0, 45 * SECOND)},
  };

  passes_PlanOrFailure result =
      passes_plan(&search, (passes_RequestSlice){requests, 2}, measure, NULL);
  if (result.kind == passes_PlanOrFailure_failed) return 1;  // result.failed says why.

  for (size_t i = 0; i < result.ok.schedules.size; i++) {
    passes_Schedule *schedule = &result.ok.schedules.data[i];
    if (!schedule->is_guaranteed) printf("Request %zu names a wrong rate limit.\n", i);
    for (size_t j = 0; j < schedule->windows.size; j++) {
      passes_Span window = schedule->windows.data[j];
      printf("Request %zu: %.0f to %.0f s\n", i, (double)window.start / SECOND,
             (double)window.end / SECOND);
    }
  }
  passes_drop_Plan(&result.ok);
}
```
It prints `Request 0: 10 to 40 s` and `Request 1: 30 to 45 s`. A rule made by `ALL` or `ANY` only
lasts until its block ends, so to build requests in a loop, use `all_of`, as cities.c does.

What's said above goes for a plan too, with these differences:
- **A request may have a period,** which is cut to the search's. Its edges then act as the search's
  start and end, and are labeled so.
- **A request may have a resolution,** coarser or finer than the search's. Set it with
  `.resolution = to_within(microseconds)`. Both have to be at least a microsecond. A rough request
  takes fewer samples, and has longer uncertain stretches. It never blurs a fine one, but may get
  finer edges than it asked for.
- **Each schedule has its own windows and guarantee,** and requests don't compete. One loses its
  guarantee exactly when its rule names a condition that has a contradiction.
- **A sample serves every use of its condition.** So an edge may differ from that of `passes_find`,
  within the time that's too close to call. A lone request that uses no condition twice gets just
  the same schedule.
- **A request that loses its guarantee alone can keep it in a larger plan,** and miss a pass. Each
  limit is only checked once, and other requests spread that check over more time. So a new model's
  limit is best tried alone.
- **Cheapest first and `max_samples` hold across the whole list,** and any failure is the whole
  plan's. If a request was refused, the `passes_Failure` has the position of the first bad one.

## What few callers will meet
- Jitter can add slivers of windows beside a crossing, and a minimum duration drops them.
- A handover between a margin and its negation, as in "day or night", can leave a whole pass
  uncertain under a minimum duration, since the library can't know that one of the two always holds.
- Fine requests can chop up a rough one's answer, if a margin that they share stays near zero for
  long. Twice the requests can then take four times as long.
- Threads can search at once, and `measure` is called on the caller's thread. Leave the call
  `passes_stet_stack` bytes of stack, and a megabyte more for a deeply nested rule.
- A rule with an unknown `kind`, or one that contains itself or nests many thousands deep, aborts
  the process. So does running out of memory, which `max_samples` doesn't bound. To survive those,
  make the call inside `passes_TRY`, which passes_rt.h describes.

## Time and memory
- Memory goes by the samples, at about 75 bytes each, and by the rules and the schedules. The demo's
  search takes about a second and 270 MB for a whole century.
- A wide rule takes time that `max_samples` doesn't limit. An `ANY` of 1,000 targets with 30 passes
  each takes 3 to 5 s besides the models' time, and up to 20 s if every cost differs. Twice the
  targets take four times as long, and a rule that's used in two places counts as two.
- In a plan, twice the requests take about twice the time. With 30 passes each, 4,000 take about
  half a second and 150 MB.
- A plan's memory doesn't grow as its requests times a shared condition's crossings, unless the
  schedules do. A year of 4,000 requests that share the demo's power takes under 50 MB. It takes
  about 5 s, since each use goes through those crossings once for each cost in its rule. So in a
  wide rule, name a shared condition once if you can.

## What's proved and what's only tested
The proofs cover a search and each request of a plan alike. For a request, the edges and the
resolution are its own, and only the limits that it names have to be true, whatever the other
requests are. Whether your limits are true is up to you, and the aborts above aren't ruled out.

If the limits are true, and each margin has one value at each moment, these are proved:
- Every qualifying moment lies in a window or an uncertain stretch, and every moment of a window
  qualifies, despite the rounding of the library's own arithmetic. The guarantee isn't withdrawn.
- A moment is only uncertain if its answer turns on time beyond the edges, or on margins that are
  too close to call. Here that means that at some time within half a resolution, the margin's limit
  and noise would let it reach zero in another half, or that it's within twice its noise of zero.

Whatever the models return, these are proved of every answer:
- Windows and uncertain stretches are sorted, lie within the edges and never overlap. No window is
  shorter than the whole rule's minimum duration. A plan has one schedule for each request, in
  the order given.
- The samples are the models' answers, all of them and in order, and there are at most
  `max_samples`. No model is called before a cheaper one, or in a plan twice about the same moment.
- The guarantee is withdrawn exactly when a contradiction is reported. A request loses its own
  exactly when it names a contradicted condition. Each contradiction is two samples that do break a
  limit.
- If two samples clearly break a limit, the later one is reported. "Clearly" leaves room for
  rounding: 0.1% of the limit, plus 10⁻¹³ of what the margin may change in the whole search. This is
  proved for up to a billion samples, and only if *every* measured condition has a rate limit from
  10⁻¹² to 10²⁰, and margins and noise up to 10²⁰ in size.

These are proved even of a call that fails:
- It ends, if each call of a model does, and no model is asked about a time outside the search.
- One check of a limit makes at most 16 calls.
- A bad search or rule, or else the first bad request, is refused before any model is called. A good
  call only fails if the last margin wasn't finite, or if it has used all of `max_samples`.

The rest is only tested, mostly against plain versions that look at every moment or pair of samples:
- The labels are right, and so is the formula above for a margin that's too close to call.
- A model is only asked where some request needs it, once the cheaper conditions and the earlier
  ones of its cost are known. A plan doesn't measure again what it knows, except to check a limit.
- Each limit is checked, at the same moments every time, and that moves no edge or label. A limit
  in the wrong units is caught in all but one of 2,000 drawn waves, which is nearly flat and noisy.
- Contradictions are listed in order of time, one for each sample, and are found nearer to the limit
  than 0.1%, though one that's within rounding of it may be missed.
- A model that jitters from call to call, within its noise, loses no chance and has no false window.
- A lone request that uses no condition twice gets the schedule of `passes_find` at its resolution,
  and requests of one cost keep their order unless a finer one has to go first.
- A plan that fails has asked nothing twice, and has kept to `max_samples`.
- Bad rate limits and noises are recognized, and each refusal has the right `passes_Problem`.
- Samples, time and memory are spent sparingly. A wasteful search would meet every claim.
- Only `ask` in search.stet calls your models. It's one line long, and the proofs count its calls.
- The C interface, the floating-point mode, rules.h, the demos and the examples above all work.

`stet prove --thorough` runs the proofs, and `stet test --thorough --scripts` runs the tests.

## Where things are
| File | What it has |
|-|-|
| hosts/c/rules.h | The header to copy |
| hosts/c/imaging.c, cities.c | The two demos, whose models are in orbit.c |
| NOTES.md | The rules that must always hold, and the finer points |
| passes.stet | `find` and `plan`, and the claims about their answers |
| search.stet, rule.stet, request.stet, schedule.stet | What's asked for, what it means, and the answer |
| settle.stet | The rounds, one for each cost, of `find` and of `plan` |
| advance.stet, progress.stet | The walk of a rule in one round, and what it has found |
| turns.stet, shelf.stet | The order of a plan's turns, and what a request keeps between them |
| sampler.stet, lone_sampler.stet, shared_sampler.stet | How `find` and `plan` differ in measuring a condition |
| knowledge.stet | What a plan has learned about a condition |
| scan.stet | The adaptive steps for one condition |
| spot_check.stet, need.stet | The samples that check a rate limit, and where a plan takes them |
| condition.stet, contradictions.stet | What a rate limit allows, and the samples that break one |
| spans.stet, span_index.stet, timeline.stet | Sets of moments |
| proofs/ | The lemmas, and in found/ the proofs that Stet saves |
| \*.tests, tests/ | Examples, drawn searches and the plain versions that they're compared with |
| test/c/ | The tests in C, which test/hosts.sh builds and runs |

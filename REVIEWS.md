# Reviews

## 2027-01-07, at be5f982
**No bug found.** Everything was tried from C, against the release build.

- 200,000 drawn plans of up to five requests, compared with a model that looks at every microsecond.
  They had nested rules, durations, periods, equal and opposite margins, resolutions from 1 µs to
  `INT64_MAX`, and searches at both ends of time. No window, doubt or label was wrong, no call was
  needless, and `passes_find`'s labels were right too. The 71,779 with one request and no condition
  used twice matched `passes_find`. Valgrind found nothing in the first 1,500.
- 200,000 with no request's resolution set gave the same schedules and samples as the build from
  before that ticket.
- 30,000 searches of waves, from a millisecond to 60,000 years long, half of them with a limit that's
  caught as false. One request still matched `passes_find`, and the count of contradictions matched
  a comparison of every pair. A budget of just enough passed, one less failed, and a NaN stopped the
  calls at once. A model that jitters within its `noise` lost no chance and gave no false window.
- The demo's 50 targets at nine mixes of resolutions, and with each of a target's limits too low by
  eight factors. No guaranteed schedule lost a pass.
- Up to 100,000 requests that share a condition, at random resolutions, with short periods in
  reverse order, or each with a cost of its own. The slowest took about 4 s.

### For the owner to decide
README.md or NOTES.md names each of these gaps, or its cause. They could still hurt a user.

1. **Adding a request can hide another's wrong limit.** Search 14 days at 1 ms, with a limit of 0.01
   and a margin of max(−50, 10 − |t − 261,000| / 5), with t in seconds. It holds for 100 s, and the
   limit is 20 times too low around then. A request for the hour from 259,200 s, by itself, loses
   its guarantee, as it should. Add a request for the same condition over the whole search, and the
   first is *guaranteed*, with no window and nothing uncertain. The 16 checks were spread over 14
   days. Should each request's period get a check of its own?
2. **A little noise can use up the budget.** A margin that's within its `noise` of zero takes a
   sample for each `resolution`, though README.md only warns of one that rests at zero. The demo
   takes 1,391 samples. With a noise of 0.01° on "sunlit" it takes 155,753, and with 0.1° it fails
   at a million. Should README.md say to choose a resolution that suits the noise?
3. **One request can cost the whole plan.** Over a day at 1 ms, with a budget of a million, ask for a
   margin that's always 1 and for another that's always 0. The plan fails with `too_many_samples`,
   and the first request gets no schedule. A NaN from one model does the same. Should the others
   still be answered?
4. **`max_samples` doesn't bound a plan's memory,** and running out aborts the process. Each request
   keeps its own copies of a shared condition's spans. 4,000 requests over a year, each for the
   demo's power and one pass of its own, took 381,673 samples but 6.3 GB and 13 s. README.md's
   figure for 4,000 requests is 150 MB. Is a year of thousands of targets a use that you expect?
5. **Fine requests can chop up a rough one's answer.** Take a margin that stays at 0.4, with a limit
   of 1, for 4,000 s. Ask for it 2,000 times at 1 s, and 2,000 times at 1 ms, each of those for its
   own 10 ms. Each rough request gets 2,000 windows of under a second, with doubt between them. They
   are true, but that's four million windows and 566 MB, and twice the requests take four times as
   long, where NOTES.md says twice. It needs a shared margin that's too close to call for long at
   the rough resolution, which is unlikely of an orbit.

The open question at the top of NOTES.md still needs an answer. No draw showed harm from letting the
finest go first.

## 2027-01-07, at 64b886d
**One bug, which few hosts would meet.** This review looked where the one above didn't, again from C
against the release build, on x86-64.

### Bug: the caller's traps and rounding reach a model that uses `long double`
README.md says that `measure` is called "in the default floating-point mode, whatever rounding or
traps you've set". So the right answer to each input below is the one that it gets with nothing set.
Each searches 0 to 2,500 s at 1 ms, for one condition with a limit of 1 and no noise. The model has
`long double t = time / 1e6L`.

| Before `passes_find` | Margin | Right answer | What it did |
|-|-|-|-|
| `feenableexcept(FE_DIVBYZERO)` | `atanl(100 / t) - 1` | One window, from 0 to 64,138,702 µs, guaranteed | The process died of SIGFPE. So did a plan inside `passes_TRY`. |
| `fesetround(FE_UPWARD)` | `50 - fabsl(t - 1000 * rintl(t / 1000))` | Windows at 0 to 50, 950 to 1,050 and 1,950 to 2,050 s, guaranteed | It gave only the first window, and withdrew the guarantee. |

Both are right if the model uses `double` instead. But in any model, `fegetround()` and
`fegetexcept()` give the caller's settings, and `strtod("0.3", NULL)` rounds the caller's way.

### What else was tried, with nothing wrong
- The C boundary: a search from inside `measure`, `longjmp` out of it, a coroutine, small stacks, a
  report freed on another thread, rules in read-only memory, null empty lists, and rules 100, 101 and
  1,002 levels deep. The cities demo printed the same with seven sets of compiler flags, including
  `-Ofast`, `-static` and the sanitizers.
- A NaN at each of the first 1,400 calls of a search and of a plan leaked nothing, by Valgrind. At
  4,124 limits on the heap, a plan inside `passes_TRY` either returned or ran out of memory cleanly.
- 20,000 drawn plans of 20 to 99 requests, with deep and wide rules, and many equal margins, costs
  and resolutions. No edge, label or count of samples changed when the conditions were renumbered,
  the epoch moved, the margins scaled by up to 2^±600, and the costs spread over all of `int64_t`.
  Each of 6.5 million labels named the period's edge, or a condition that was too close to call there.
- The demo's 50 targets at each power of ten from 1 µs to 10¹² µs, and limits as tiny as 5 × 10⁻³²⁴.
- README.md's warning about wide rules. An `ANY` or `ALL` of 8,000 small targets across Africa, for
  30 days of the demo's orbit, took under 8 s even if every cost differed.

### For the owner to decide
These are besides the five above. Each follows from what README.md says, but could surprise a user.

6. **A costly model is asked just after a cheap condition has stopped holding.** Take the demo, with
   a camera model that returns NaN whenever the satellite isn't over the target. The first 1,390
   calls are fine. The last one checks the camera's limit 725 µs after a pass has ended, where "over
   target" was too close to call, and the whole search fails. So did a search for each of the 50
   targets. With −90 in place of NaN, all 50 lost their guarantee. Should README.md say that a model
   has to be smooth even where a cheaper condition doesn't hold?
7. **Jitter adds slivers of windows.** Search the demo's "sunlit" alone, with 0.0005 × sin(time in
   µs) added and a noise of 0.001. The 14 days give 35 windows, of which 21 are under 45 ms. They're
   true, but a caller that counts windows as chances would be misled. A minimum duration of 1 s
   leaves the 14. Should README.md advise one with `noise`?
8. **A handover can leave a long pass with no window.** Search 0 to 100 s, with limits of 1. P holds
   from 10 to 90 s, and day's margin is 50 − t. Night's is t − 50, as README.md advises for "not".
   "P and (day or night), lasting 60 s" is met for 80 s, but all of it is uncertain, even at 1 µs.
   The library can't know that one of the two always holds. Do you need a real "not"?

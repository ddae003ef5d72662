# Reviews

## 2027-01-07, at be5f982
**No bug found.** Everything was tried from C, against the release build.

- 200,000 drawn plans of up to five requests, compared with a model that looks at every microsecond.
  They had nested rules, durations, periods, equal and opposite margins, resolutions from 1 µs to
  `INT64_MAX`, and searches at both ends of time. No window, doubt or label was wrong, no call was
  needless, and `passes_find`'s labels were right too. The 71,779 with one request and no condition
  used twice matched `passes_find`. Valgrind found nothing in the first 1,500.
- 200,000 with no request's resolution set gave the same schedules and samples as the build from
  before that ticket.
- 30,000 searches of waves, from a millisecond to 60,000 years long, half of them with a limit that's
  caught as false. One request still matched `passes_find`, and the count of contradictions matched
  a comparison of every pair. A budget of just enough passed, one less failed, and a NaN stopped the
  calls at once. A model that jitters within its `noise` lost no chance and gave no false window.
- The demo's 50 targets at nine mixes of resolutions, and with each of a target's limits too low by
  eight factors. No guaranteed schedule lost a pass.
- Up to 100,000 requests that share a condition, at random resolutions, with short periods in
  reverse order, or each with a cost of its own. The slowest took about 4 s.

### For the owner to decide
README.md or NOTES.md names each of these gaps, or its cause. They could still hurt a user.

1. **Adding a request can hide another's wrong limit.** Search 14 days at 1 ms, with a limit of 0.01
   and a margin of max(−50, 10 − |t − 261,000| / 5), with t in seconds. It holds for 100 s, and the
   limit is 20 times too low around then. A request for the hour from 259,200 s, by itself, loses
   its guarantee, as it should. Add a request for the same condition over the whole search, and the
   first is *guaranteed*, with no window and nothing uncertain. The 16 checks were spread over 14
   days. Should each request's period get a check of its own?
2. **A little noise can use up the budget.** A margin that's within its `noise` of zero takes a
   sample for each `resolution`, though README.md only warns of one that rests at zero. The demo
   takes 1,391 samples. With a noise of 0.01° on "sunlit" it takes 155,753, and with 0.1° it fails
   at a million. Should README.md say to choose a resolution that suits the noise?
3. **One request can cost the whole plan.** Over a day at 1 ms, with a budget of a million, ask for a
   margin that's always 1 and for another that's always 0. The plan fails with `too_many_samples`,
   and the first request gets no schedule. A NaN from one model does the same. Should the others
   still be answered?
4. **`max_samples` doesn't bound a plan's memory,** and running out aborts the process. Each request
   keeps its own copies of a shared condition's spans. 4,000 requests over a year, each for the
   demo's power and one pass of its own, took 381,673 samples but 6.3 GB and 13 s. README.md's
   figure for 4,000 requests is 150 MB. Is a year of thousands of targets a use that you expect?
5. **Fine requests can chop up a rough one's answer.** Take a margin that stays at 0.4, with a limit
   of 1, for 4,000 s. Ask for it 2,000 times at 1 s, and 2,000 times at 1 ms, each of those for its
   own 10 ms. Each rough request gets 2,000 windows of under a second, with doubt between them. They
   are true, but that's four million windows and 566 MB, and twice the requests take four times as
   long, where NOTES.md says twice. It needs a shared margin that's too close to call for long at
   the rough resolution, which is unlikely of an orbit.

The open question at the top of NOTES.md still needs an answer. No draw showed harm from letting the
finest go first.

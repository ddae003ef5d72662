# Notes

## Open question
May a margin that rests at exactly its noise from zero still take a sample for each resolution? A
model does that if it rounds to steps of 0.1 and declares a noise of 0.1. A resolution away from such
a sample, the margin could be below zero, or beyond README.md's formula for too close to call. So a
longer step would break rule 2 or rule 5, and both are kept. README.md advises a noise of one and a
half steps. Widening the formula would do away with that advice.

## Rules that must always hold
They hold for `find`, and for each request of a `plan`, which is a search for many at once. For a
request, the search's edges are those of its period, and the resolution is its own. Its rate limits
are those of the conditions that it names, over the whole search, and other limits may be wrong. But
whether a wrong limit is caught does depend on what else I ask for.

1. **No chance is missed.** If my rate limits are true, every qualifying moment lies in a window or
   in a stretch that's marked uncertain.
2. **No window is false.** If my rate limits are true, every moment of a window qualifies.
3. **The schedule is in order.** Windows are sorted and never overlap each other or an uncertain
   stretch, whatever my models return.
4. **I'm told when samples contradict a rate limit.** They're reported, and the guarantee is
   withdrawn. It's withdrawn for no other reason. Each condition that's measured at all is also
   checked, in at most 16 more samples: for each use in `find`, and once in a plan. That can miss a
   wrong limit, so a request that loses its guarantee alone can keep it in a larger plan.
5. **Uncertain means too close to call.** A stretch is only uncertain because a condition could
   change within my resolution, for all that its rate limit and noise can tell, or is within twice
   its noise of zero, or because the search's edge hides how long a pass lasts.
6. **My models aren't called needlessly.** They're never asked about a time outside the search, and
   a costly one is only asked where the cheaper ones left the answer open, even to check its limit.
   That can be where a cheaper one doesn't hold, so each has to work through the whole search.
7. **A window names what opens and closes it.**
8. **Checking a true limit changes nothing.** It never withdraws the guarantee, and never moves or
   relabels a window or an uncertain stretch.
9. **In one plan, no model is asked twice about the same moment.**

## Other rules
- A moment is a whole microsecond, counted from any epoch that I like.
- Time outside the search counts toward a minimum duration, so a pass that the search's edge cuts
  too short is uncertain, and not dropped.
- `find` withdraws the guarantee for the whole search, and the windows are still returned.
- A rate limit of zero is refused. For a margin that never changes, a tiny limit does the same job.
- A window of exactly the minimum duration is long enough.
- Conditions that cost the same are measured in the order given, and spare each other. So a later
  part of an `ALL` isn't asked in a run that an earlier part has shown to be too short for that
  `ALL`, unless the later part's own minimum duration needs that time. A duration on a group further
  out only spares a part that costs more.
- Of two conditions that cross within my resolution of each other, the one that sets the returned
  edge is named. So two equal margins can each be named at one end of a window.
- Where two conditions put the edge of a window or an uncertain stretch at the same microsecond, the
  one measured first is named.
- An uncertain stretch names a condition that's too close to call just inside each of its edges.
- `lasting` on a rule that has a duration already keeps the longer one. A negative one is refused.
- A minimum duration keeps or drops a window whole, so it's never named as opening or closing one.
- `ALL` of no rules is always met, and `ANY` of none never is.
- `find` measures a condition that's used twice in a rule for each use, and all its samples are
  compared.
- In `find`, the check of a limit comes straight after each use's own samples, and takes in the last
  moment at which that use is needed. It leaves out a moment that the same use has already sampled.
- A search fails if `max_samples` runs out during a check, which is never cut short to fit.
- A failed search returns nothing of what it had found.

## Other rules of a plan
- A request's period is cut to the search's. Its edges are named as the search's start and end, and
  a pass that they cut too short is uncertain, whatever was learned for other requests.
- A request's resolution takes the place of the search's, whether it's coarser or finer. If it's
  unset, it's the search's. One below a microsecond is refused, even in a request that needs no
  calls, and the search's own has to be good even if no request uses it.
- Requests don't compete. Two that are met at once both get their whole windows.
- A request loses its guarantee exactly when its rule names a condition that has a contradiction, at
  any time in the search. That's so even if it never needed that condition, or has no period left.
- One request that uses no condition twice gets the schedule that `find` gives for its period and
  resolution, to the microsecond.
- A condition is only measured where some request still needs it. What a sample settles, or finds
  too close to call, serves every use as far as the sample reaches, even beyond the period of the
  request that it was taken for. The first verdict on a moment stands.
- So the other requests, and their order, can move an edge within the time that's too close to call.
  A request that shares with a finer one may get finer edges than it asked for, but never coarser.
- Cheapest first holds across the whole list. At each cost, requests take their turns in the order
  given, unless a request is listed before a finer one and both name the same condition of that
  cost. Then all the turns at that cost go finest first, and in the order given where that's a tie.
- Parts of equal cost keep their order within a request, so an earlier part isn't spared by what
  another request has found about a later one.
- The limits of each cost are checked after all the requests' turns, in the order of the conditions.
  A check is spread over the time in which any request needed that condition. A use that needed
  it in more than 64 separate spans gets its own share, even where other uses needed the same time.
- The search is looked over before the requests. In a request it's the period, then the resolution,
  then the rule. Only the refusal of a request has a position.
- Twice the requests take about twice the time.
- Memory doesn't grow as the requests times a shared condition's crossings, unless the schedules do.

# Notes

## Rules that must always hold
They hold for `find`, and for each request of a `plan`. For a request, the search's edges are those
of its period, and the resolution is its own. Its rate limits are those of the conditions that it
names, over the whole search, and other limits may be wrong.

1. **No chance is missed.** If my rate limits are true, every qualifying moment lies in a window or
   in a stretch that's marked uncertain.
2. **No window is false.** If my rate limits are true, every moment of a window qualifies.
3. **The schedule is in order.** Windows are sorted and never overlap each other or an uncertain
   stretch, whatever my models return.
4. **I'm told when samples contradict a rate limit.** They're reported, and the guarantee is
   withdrawn. It's withdrawn for no other reason. Each condition that's measured at all is also
   checked, in at most 16 more samples: for each use in `find`, and once in a plan. That can miss a
   wrong limit, so a request that loses its guarantee alone can keep it in a larger plan.
5. **Uncertain means too close to call.** A stretch is only uncertain because a condition could
   change within my resolution, for all that its rate limit and noise can tell, or is within twice
   its noise of zero, or because the search's edge hides how long a pass lasts.
6. **My models aren't called needlessly.** They're never asked about a time outside the search, and
   a costly one is only asked where the cheaper ones left the answer open, even to check its limit.
   That can be where a cheaper one doesn't hold, so each has to work through the whole search.
7. **A window names what opens and closes it.**
8. **Checking a true limit changes nothing.** It never withdraws the guarantee, and never moves or
   relabels a window or an uncertain stretch.
9. **In one plan, no model is asked twice about the same moment.**

## Other rules
- `ALL` of no rules is always met, and `ANY` of none never is.
- A minimum duration keeps or drops a window whole, so it's never named as opening or closing one.
  A window of exactly that duration is long enough.
- `lasting` on a rule that has a duration already keeps the longer one. A negative one is refused.
- Of two conditions that cross within my resolution of each other, the one that sets the returned
  edge is named, so two equal margins can each be named at one end of a window. Where both set it at
  the same microsecond, the one measured first is named.
- An uncertain stretch names a condition that's too close to call just inside each of its edges.
- Parts of a rule that cost the same are measured in the order given, and only the earlier spare the
  later, whatever another request has found. So a later part of an `ALL` isn't asked in a run that
  an earlier part has shown to be too short for that `ALL`, unless its own minimum duration needs
  that time. A duration on a group further out only spares a part that costs more.
- `find` measures a condition afresh for each use in the rule, and compares all its samples. Each
  use's check comes straight after its own samples, takes in the last moment at which that use is
  needed, and leaves out any that it has already sampled.
- A rate limit of zero is refused. For a margin that never changes, a tiny limit does the same job.
- Bad input is refused even if it would need no calls, like a condition that no rule names. The
  search is looked over first, and then each request's period, resolution and rule, in that order.
- A failed search or plan returns nothing of what it had found. A check is never cut short to fit
  `max_samples`.

## Other rules of a plan
- A pass that a request's period cuts too short is uncertain, whatever was learned for the others.
- A request that names a contradicted condition loses its guarantee even if it never needed that
  condition, or has no period left.
- What a sample settles, or finds too close to call, serves every use as far as the sample reaches,
  even beyond the period of the request that it was taken for. The first word on a moment stands, so
  the order of the requests can move an edge within the time that's too close to call.
- At each cost, requests take their turns in the order given, unless one is listed before a finer
  one and both name the same condition of that cost. Then all the turns at that cost go finest
  first, and in the order given where that's a tie.
- The limits of each cost are checked after all the requests' turns, in the order of the conditions.
  A check is spread over the time in which any request needed that condition. A use that needed
  it in more than 64 separate spans gets its own share, even where other uses needed the same time.

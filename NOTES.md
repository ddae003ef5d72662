# Notes

## Open questions about the spec
- **What is a moment?** Here it's a whole microsecond, counted from any epoch that the caller likes.
- **Does time outside the search count toward a minimum duration?** Here it does, but the models are
  never asked about it. So a pass that the search cuts too short is marked uncertain, and not
  dropped.
- **What's left when the guarantee is withdrawn?** Here the windows are still returned, as a best
  effort, and the guarantee is withdrawn for the whole search.
- **Which condition is named when two cross within my resolution of each other?** Here it's the one
  that sets the window's edge as it's returned, so two equal margins can each be named at one end.
  Always naming the first would blame a steep margin at an edge where it still clearly holds, and
  where only a slower one is in doubt.
- **Should samples be spent on checking a rate limit?** Here there's at most one such sample, at the
  far end of the time that matters. It misses a margin that repeats: with the sun's limit 57 times
  too low, the demo compares two midnights, misses every window, and keeps its guarantee. A few more
  samples at uneven times would probably catch that, but they'd cost calls, and can't catch all.
- **May a rate limit be zero,** as for a margin that never changes? Here it's refused, since it's
  also what a field that's left out in C gives. A tiny limit does the same job.

## Rules that must always hold
1. **No chance is missed.** If my rate limits are true, every qualifying moment lies in a window or
   in a stretch that's marked uncertain.
2. **No window is false.** If my rate limits are true, every moment of a window qualifies.
3. **The schedule is in order.** Windows are sorted and never overlap each other or an uncertain
   stretch, whatever my models return.
4. **I'm told when a rate limit is wrong.** Samples that contradict one are reported, and the
   guarantee is withdrawn. It's withdrawn for no other reason.
5. **Uncertain means too close to call.** A stretch is only uncertain because a condition could
   change within my resolution, for all that its rate limit and noise can tell, or because the
   search's edge hides how long a pass lasts.
6. **My models aren't called needlessly.** They're never asked about a time outside the search, and
   a costly one is only asked where the cheaper ones left the answer open.
7. **A window names what opens and closes it.**

## Other rules
- A window of exactly the minimum duration is long enough.
- Conditions that cost the same are measured in the order given.
- Where two conditions put the edge of a window or an uncertain stretch at the same microsecond, the
  one measured first is named.
- An uncertain stretch names a condition that's too close to call just inside each of its edges.
- `lasting` on a rule that has a duration already keeps the longer one. A negative one is refused.
- A minimum duration keeps or drops a window whole, so it's never named as opening or closing one.
- `ALL` of no rules is always met, and `ANY` of none never is.
- A condition that's used twice in a rule is measured for each use, and all its samples are
  compared.
- A condition that one sample settles is sampled once more, as far away as it matters, so that a
  limit in the wrong units can show.
- A failed search returns nothing of what it had found.

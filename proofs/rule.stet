// Why a minimum duration can be applied to findings.

part of rule

// A long span has room for a run around each of its moments.
proof fn long_run_is_met(rule: Rule, found: Findings, world: World, time: Int) {
  require is_true_of(found, world, rule.test)
  require any span in found.met.list {
    span.start <= time < span.end and span.end - span.start >= rule.min_duration
  }

  claim rule.is_met(world, time)

  length = max(rule.min_duration, 1)
  if found.met.list.first_where(
    span => span.start <= time < span.end and span.end - span.start >= length
  ) is some(span) {
    start = min(time, span.end - length)
    prove every moment in start..start + length { rule.test.passes(world, moment) } by {
      prove found.met.has(moment)
      prove found.agrees(moment, rule.test.passes(world, moment))
    }
  }
}

// Any run around a moment in a short gap includes a failing moment at one of the gap's ends.
proof fn short_run_is_unmet(rule: Rule, found: Findings, world: World, time: Int) {
  require is_true_of(found, world, rule.test)
  require found.unmet.has(time) or found.unmet.has_short_gap_at(time, rule.min_duration)
  claim not rule.is_met(world, time)

  spans = found.unmet.list
  prove every span in spans {
    not rule.test.passes(world, span.start) and not rule.test.passes(world, span.end - 1)
  } by {
    prove found.unmet.has(span.start) and found.unmet.has(span.end - 1)
  }

  prove if found.unmet.has(time) { not rule.test.passes(world, time) }
}

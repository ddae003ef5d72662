// Why a minimum duration can be applied to findings.

part of progress

// Any run around a moment in a short gap includes a failing moment at one of the gap's ends.
proof fn short_run_is_unmet(rule: Rule, found: Findings, world: World, time: Int) {
  require is_true_of_test(found, rule.test, world)
  require found.unmet.has(time) or found.unmet.has_short_gap_at(time, rule.min_duration)
  claim not rule.is_met(world, time)

  spans = found.unmet.list
  prove every span in spans {
    not rule.test.passes(world, span.start) and not rule.test.passes(world, span.end - 1)
  }
}

pub proof fn extends_itself(progress: Progress) {
  about progress.extends(progress)
  claim progress.extends(progress)

  prove every part in progress.parts { part.extends(part) } by { extends_itself(part) }
}

// What has been found about a rule so far, and how that follows from its parts.

must only panic explicitly

import ./rule { Rule }
import ./scan { Findings }
import ./search { Search, World }
import ./spans { Spans }

pub data Progress {
  // Where the rule's test is known to pass or fail, for however short a time.
  of_test: Findings,
  // The same, once its minimum duration has been applied.
  of_rule: Findings,
  // One for each of the rule's parts.
  parts: List<Progress>,
}

// What's known before anything is measured, which is only what empty groups decide.
pub fn Progress.new(rule: Rule, search: Search) -> Progress {
  proved require search.is_valid()

  parts = rule.parts().map(part => Progress(part, search))
  of_test = match rule.test {
    :condition(_) => Findings { met: Spans(), unmet: Spans() }
    :all(_) => combine_all(parts, search)
    :any(_) => combine_any(parts, search)
  }

  Progress { of_rule: apply_duration(of_test, rule.min_duration), of_test, parts }
}

// A run is only ruled out if the test is known to fail on both sides of it, so one that the search
// cuts short is left open.
pub fn apply_duration(found: Findings, min_duration: Int) -> Findings {
  Findings { met: found.met.lasting(min_duration), unmet: found.unmet.bridged(min_duration) }
}

// A tie names the cheaper condition, or else the earlier part, since that was measured first.
pub fn combine_all(parts: [Progress], search: Search) -> Findings {
  proved require search.is_valid()

  var met = Spans.of(search.period()), unmet = Spans()
  for part in parts {
    met = met.intersection(part.of_rule.met, search.conditions)
    unmet = unmet.union(part.of_rule.unmet, search.conditions)
  }

  Findings { met, unmet }
}

pub fn combine_any(parts: [Progress], search: Search) -> Findings {
  proved require search.is_valid()

  var met = Spans(), unmet = Spans.of(search.period())
  for part in parts {
    met = met.union(part.of_rule.met, search.conditions)
    unmet = unmet.intersection(part.of_rule.unmet, search.conditions)
  }

  Findings { met, unmet }
}

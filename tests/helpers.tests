// Shorthand for writing rules and reading spans, which all the tests share.

import ../condition { Condition }
import ../rule { Rule }
import ../spans { Cause, Span, Spans, Time }

pub const second = 1_000_000
pub const hour = 3600 * second
pub const day = 24 * hour

pub const steady = Condition { max_rate: 1.0, noise: 0.0, cost: 0 }

pub fn only(index: Int) -> Rule { Rule { test: :condition(index) } }

pub fn all_of(parts: [Rule]) -> Rule { Rule { test: :all(parts) } }

pub fn any_of(parts: [Rule]) -> Rule { Rule { test: :any(parts) } }

pub fn lasting(seconds: Int, rule: Rule) -> Rule { Rule { ..rule, min_duration: seconds * second } }

// Makes the spans from (start, end) pairs, and blames all their edges on one condition.
pub fn spans_of(pairs: [(Time, Time)], condition: Size = 0) -> Spans {
  cause = Cause.condition(condition)
  var spans = Spans()
  for (start, end) in pairs.sorted() {
    spans.add(Span { start, end, opened_by: cause, closed_by: cause })
  }

  spans
}

pub fn edges(spans: [Span]) -> List<(Int, Int)> { spans.map(span => (span.start, span.end)) }

pub fn nearest_second(time: Int) -> Int { (time + second / 2) / second }

// Writes each span in whole seconds, with its causes, as in "#0 10..20 #1". Conditions are numbered
// unless they have `names`. Each edge has to be within 2 ms of its second.
pub fn described(spans: [Span], names: [Text] = []) -> List<Text> {
  spans.map(span => {
    (start, end) = (nearest_second(span.start), nearest_second(span.end))
    expect (span.start - start * second).abs() <= 2000 and (span.end - end * second).abs() <= 2000
    "{name_of(span.opened_by, names)} {start}..{end} {name_of(span.closed_by, names)}"
  })
}

fn name_of(cause: Cause, names: [Text]) -> Text {
  match cause {
    :search_start => "start"
    :search_end => "end"
    :condition(index) => if names.is_empty() { "#{index}" } else { names[index] }
  }
}

// Draws short searches, for the tests that compare `find` with plain models.

import random
import ../condition { Condition }
import ../passes { Report, find }
import ../rule { Rule }
import ../search { Search }

pub const length = 240
const condition_count = 3

// A search whose margins are listed for each condition and microsecond.
pub data Case { conditions: List<Condition>, margins: List<List<F64>>, rule: Rule, resolution: Int }

pub fn random_case(seed: u64, has_noise: Bool = true) -> Case {
  var rng = random.new(seed)
  var conditions = List<Condition>(), margins = List<List<F64>>()
  for _ in 0..condition_count {
    (max_step, noise) = (1 + rng.below(3), if rng.below(4) == 0 and has_noise { 2 } else { 0 })
    conditions.push(Condition {
      max_rate: F64(max_step) * 1e6,
      noise: F64(noise),
      cost: rng.below(3),
    })

    margins.push(random_margins(edit rng, max_step, noise))
  }

  Case { conditions, margins, rule: random_rule(edit rng, 3), resolution: 1 + rng.below(6) }
}

// Whole numbers that wander around zero, often at the greatest rate and sometimes not at all.
fn random_margins(edit rng: random.Rng, max_step: Int, noise: Int) -> List<F64> {
  var margins = List<F64>(), level = rng.below(61) - 30, step = 0
  for _ in 0..length {
    if rng.below(15) == 0 { step = rng.below(2 * max_step + 1) - max_step }
    if (level + step).abs() > 15 * max_step and level * step > 0 { step = -step }
    level += step
    margins.push(F64(level + rng.below(noise + 1)))
  }

  margins
}

fn random_rule(edit rng: random.Rng, depth: Int) -> Rule {
  min_duration = if rng.below(3) == 0 { rng.below(50) } else { 0 }
  if depth == 0 or rng.below(4) == 0 {
    return Rule { test: :condition(rng.below(condition_count)), min_duration }
  }

  // Some groups are empty, and some are wide enough to be halved more than once.
  part_count = if rng.below(6) == 0 { rng.below(8) } else { 1 + rng.below(3) }
  var parts = List<Rule>()
  for _ in 0..part_count { parts.push(random_rule(edit rng, depth - 1)) }
  Rule { test: if rng.below(2) == 0 { :all(parts) } else { :any(parts) }, min_duration }
}

pub fn Case.search(self) -> Search {
  Search {
    conditions: @conditions,
    start: 0,
    end: length,
    resolution: @resolution,
    max_samples: 100_000,
  }
}

pub fn Case.report(self) -> Report {
  var calls = List<(Int, Int, F64)>()
  report = find(@search(), @rule, (condition, time) => {
    calls.push((condition, time, @margins[condition][time]))
    @margins[condition][time]
  })

  expect report.samples.map(each => (Int(each.condition), Int(each.time), each.margin)) == calls
  report
}

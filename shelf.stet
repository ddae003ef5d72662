// Keeps a request's progress between its turns.
//
// Every request waits for all the others at each cost. If each kept its own copy of a shared
// condition's spans meanwhile, a plan's memory would be its requests times that condition's
// crossings. So long lists of spans are dropped, and recalled from the sampler when they're needed.

part proofs/shelf

must only panic explicitly

import ./progress {
  Progress, apply_duration, can_resume, combine_all, combine_any, follows, follows_from_parts,
  is_known,
}
import ./request { Request }
import ./rule { Rule, names_only_real_conditions }
import ./search { Scope }
import ./shared_sampler { SharedSampler }
import ./spans { Spans }

// `progress` is what was put on the shelf. Only the proofs have it.
pub type Shelved { pub readonly progress: ProofOnly<Progress>, kept: Kept }

type Kept =
  | whole(Progress)
  // Of one condition, only the time that its findings lie in.
  | extent(Spans)
  // Of a group, only its parts.
  | parts(List<Kept>)

pub fn Shelved.whole(take progress: Progress) -> Shelved {
  claim identical(result.progress, progress) and every rule: Rule { result.is_intact(rule) }

  Shelved { progress: proof_only(progress), kept: :whole(progress) }
}

// Drops the findings of each use of a condition that has more spans than this, and those of the
// groups that it's in.
pub fn Shelved.trimmed(take progress: Progress, rule: Rule, max_spans: Int) -> Shelved {
  proved require progress.fits(rule)
  claim identical(result.progress, progress) and result.is_intact(rule)

  Shelved { progress: proof_only(progress), kept: trim(progress, rule, max_spans) }
}

// Gives all that was shelved, and perhaps more that has been learned for other uses.
pub fn Shelved.take_out(edit self, rule: Rule, scope: Scope, sampler: SharedSampler) -> Progress {
  proved require @is_intact(rule) and can_resume(@progress, rule, scope, sampler)
  claim follows(result, old @progress, rule, scope, sampler.samples)
  claim is_known(result, rule, scope, sampler)

  restore(replace(edit @kept, :parts([])), @progress, rule, scope, sampler)
}

fn trim(take progress: Progress, rule: Rule, max_spans: Int) -> Kept {
  proved require progress.fits(rule)
  claim result.stands_for(old progress, rule)

  if is_small(progress, max_spans) { return :whole(progress) }
  if rule.test is :condition(_) {
    return :extent(progress.of_test.met.extent().union(progress.of_test.unmet.extent()))
  }

  var parts = List<Kept>()
  for at, part in take progress.parts { parts.push(trim(part, rule.parts()[at], max_spans)) }
  :parts(parts)
}

fn is_small(progress: Progress, max_spans: Int) -> Bool {
  if progress.parts.is_empty() {
    progress.of_test.met.list.size + progress.of_test.unmet.list.size <= max_spans
  } else {
    progress.parts.all(part => is_small(part, max_spans))
  }
}

fn restore(
  take kept: Kept,
  earlier: ProofOnly<Progress>,
  rule: Rule,
  scope: Scope,
  sampler: SharedSampler,
) -> Progress {
  proved require kept.stands_for(earlier, rule) and can_resume(earlier, rule, scope, sampler)
  claim follows(result, earlier, rule, scope, sampler.samples)
  claim is_known(result, rule, scope, sampler)

  var parts = List<Progress>(), extent = Spans()
  match take kept {
    :whole(progress) => return progress
    :extent(spans) => extent = spans
    :parts(kept_parts) => for at, part in take kept_parts {
      invariant parts.size == at and every done in 0..at {
        follows(parts[done], earlier.parts[done], rule.parts()[done], scope, sampler.samples)
          and is_known(parts[done], rule.parts()[done], scope, sampler)
      }

      parts.push(restore(part, proof_only(earlier.parts[at]), rule.parts()[at], scope, sampler))
    }
  }

  of_test = match rule.test {
    :condition(index) => sampler.recall(scope, index, extent)
    :all(_) => combine_all(parts, scope)
    :any(_) => combine_any(parts, scope)
  }

  restored = Progress { of_rule: apply_duration(rule, of_test), of_test, parts }
  proof follows_from_parts(restored, earlier, rule, scope, sampler.samples)
  restored
}

// How many times the requests use each condition.
pub fn count_uses(requests: [Request]) -> Map<Int, Int> {
  var counts = Map<Int, Int>()
  for request in requests {
    for index in request.rule.conditions() { counts.increment(index) }
  }

  counts
}

// How many samples each use in this rule has on average, if a condition's are shared out among all
// its uses. If no use keeps more spans than that, a plan keeps no more spans than it has samples.
pub fn fair_share(rule: Rule, use_counts: Map<Int, Int>, sampler: SharedSampler) -> Size {
  proved require rule.is_valid(sampler.known.size)

  proof names_only_real_conditions(rule, sampler.known.size)
  uses = rule.conditions()
  var total: i128 = 0
  for index in uses {
    use_count = use_counts.get(index) else 0
    if use_count < 1 { panic("every use was counted") }
    total += sampler.known[index].sample_count() / use_count
  }

  Size(total / max(uses.size, 1))
}

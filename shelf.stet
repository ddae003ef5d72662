// Keeps each request's progress between its turns, and decides how much of it to keep.
//
// Every request waits for all the others at each cost. If each kept its own copy of a shared
// condition's spans meanwhile, a plan's memory would be its requests times that condition's
// crossings. So long lists of spans are dropped, and recalled from the sampler when they're needed.

part proofs/shelf

must only panic explicitly

import ./progress { Progress, can_resume, follows, follows_from_parts, is_blank, is_known }
import ./request { Request }
import ./rule { Rule, names_only_real_conditions }
import ./search { Scope, Search, World }
import ./shared_sampler { SharedSampler }
import ./spans { Spans }

// A use of a condition keeps this many spans more than its fair share, since a few cost less to
// keep than to recall.
pub const default_spare_spans = 64

pub type Shelf {
  // One for each request.
  pub readonly slots: List<Slot>,
  use_counts: Map<Int, Int>,
  spare_spans: Size,
}

pub type Slot {
  // What was last put here. Only the proofs have it.
  pub readonly progress: ProofOnly<Progress>,
  // It's none while the progress is taken out.
  kept: Kept?,
}

type Kept =
  | whole(Progress)
  // Of the condition with this index, only the time that its findings lie in.
  | extent(Int, Spans)
  // Of a group, only its parts.
  | parts(List<Kept>)

// A request starts with what's known before anything is measured.
fn Slot.new(rule: Rule, scope: Scope) -> Slot {
  proved require scope.is_valid()
  claim result.is_new(rule, scope)

  progress = Progress(rule, scope)
  Slot { progress: proof_only(progress), kept: :whole(progress) }
}

pub fn Shelf.new(requests: [Request], search: Search, spare_spans: Size) -> Shelf {
  proved require every request in requests { request.scope(search).is_valid() }
  claim result.slots.size == requests.size and every at, request in requests {
    result.slots[at].is_new(request.rule, request.scope(search))
  }

  slots = requests.map(request => Slot(request.rule, request.scope(search)))
  Shelf { slots, use_counts: count_uses(requests), spare_spans }
}

// Gives all that was put there, and perhaps more that has been learned since.
pub fn Shelf.take_out(
  edit self,
  at: Size,
  rule: Rule,
  scope: Scope,
  sampler: SharedSampler,
) -> Progress {
  proved require at < @slots.size and @slots[at].is_intact(rule)
  proved require can_resume(@slots[at].progress, rule, scope, sampler)
  claim follows(result, (old @slots)[at].progress, rule, scope, sampler.samples)
  claim is_known(result, rule, scope, sampler)
  claim @only_differs_at(at, old self)

  edit slot = @slots[at]
  kept = slot.kept.take() else panic("it was put back after its last turn")
  restore(kept, slot.progress, rule, scope, sampler)
}

pub fn Shelf.put_back(
  edit self,
  at: Size,
  take progress: Progress,
  rule: Rule,
  sampler: SharedSampler,
) {
  proved require at < @slots.size and progress.fits(rule) and rule.is_valid(sampler.known.size)
  claim @only_differs_at(at, old self)
  claim at < @slots.size and identical(@slots[at].progress, progress) and @slots[at].is_intact(rule)

  is_alone = @slots.size == 1
  edit slot = @slots[at]
  slot.progress = proof_only(progress)

  // A lone request waits for no other, so no copies pile up. And it has to get just the schedule
  // that `find` gives, which never has the extra spans that a recall can bring back.
  slot.kept = if is_alone {
    :whole(progress)
  } else {
    trim(progress, rule, max_spans: fair_share(rule, @use_counts, sampler) + @spare_spans)
  }
}

// How many times the requests use each condition.
fn count_uses(requests: [Request]) -> Map<Int, Int> {
  var counts = Map<Int, Int>()
  for request in requests {
    for index in request.rule.conditions() { counts.increment(index) }
  }

  counts
}

// How many samples each use in this rule has on average, if a condition's are shared out among all
// its uses. If no use keeps more spans than that, a plan keeps no more spans than it has samples.
fn fair_share(rule: Rule, use_counts: Map<Int, Int>, sampler: SharedSampler) -> Size {
  proved require rule.is_valid(sampler.known.size)

  proof names_only_real_conditions(rule, sampler.known.size)
  uses = rule.conditions()
  var total: i128 = 0
  for index in uses {
    use_count = use_counts.get(index) else 0
    if use_count < 1 { panic("every use was counted") }
    total += sampler.known[index].sample_count() / use_count
  }

  Size(total / max(uses.size, 1))
}

// Drops the findings of each use of a condition that has more spans than this, and those of the
// groups that it's in.
fn trim(take progress: Progress, rule: Rule, max_spans: Int) -> Kept {
  proved require progress.fits(rule)
  claim result.stands_for(old progress, rule)

  if is_small(progress, max_spans) { return :whole(progress) }
  if rule.test is :condition(index) {
    return :extent(index, progress.of_test.met.extent().union(progress.of_test.unmet.extent()))
  }

  var parts = List<Kept>()
  for at, part in take progress.parts { parts.push(trim(part, rule.parts()[at], max_spans)) }
  :parts(parts)
}

fn is_small(progress: Progress, max_spans: Int) -> Bool {
  if progress.parts.is_empty() {
    progress.of_test.met.list.size + progress.of_test.unmet.list.size <= max_spans
  } else {
    progress.parts.all(part => is_small(part, max_spans))
  }
}

fn restore(
  take kept: Kept,
  earlier: ProofOnly<Progress>,
  rule: Rule,
  scope: Scope,
  sampler: SharedSampler,
) -> Progress {
  proved require kept.stands_for(earlier, rule) and can_resume(earlier, rule, scope, sampler)
  claim follows(result, earlier, rule, scope, sampler.samples)
  claim is_known(result, rule, scope, sampler)

  match take kept {
    :whole(progress) => progress
    :extent(condition, extent) => {
      restored = Progress.of_condition(rule, sampler.recall(scope, condition, extent))
      proof follows_from_parts(restored, earlier, rule, scope, sampler.samples)
      restored
    }
    :parts(kept_parts) => {
      var parts = List<Progress>()
      for at, part in take kept_parts {
        invariant parts.size == at and every done in 0..at {
          follows(parts[done], earlier.parts[done], rule.parts()[done], scope, sampler.samples)
            and is_known(parts[done], rule.parts()[done], scope, sampler)
        }

        parts.push(restore(part, proof_only(earlier.parts[at]), rule.parts()[at], scope, sampler))
      }

      Progress.of_group(rule, parts, scope)
    }
  }
}

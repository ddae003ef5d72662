// Why nothing is lost on the shelf: all that's dropped was found by the sampler, which never
// forgets.

part of shelf

// What's kept stands for its progress, as it does until that's taken out.
pub spec fn Shelved.is_intact(self, rule: Rule) -> Bool { @kept.stands_for(@progress, rule) }

spec fn Kept.stands_for(self, progress: Progress, rule: Rule) -> Bool {
  match self {
    :whole(kept) => identical(kept, progress)
    :extent(extent) => rule.test is :condition(_) and every time: Int {
      if progress.of_test.settle(time) { extent.has(time) }
    }
    :parts(parts) => rule.test is not :condition(_)
      and parts.size == progress.parts.size == rule.parts().size
      and every at in 0..parts.size { parts[at].stands_for(progress.parts[at], rule.parts()[at]) }
  }
}

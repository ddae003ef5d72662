// Why nothing is lost on the shelf: all that's dropped was found by the sampler, which never
// forgets.

part of shelf

// What's kept stands for its progress, as it does until that's taken out.
pub spec fn Slot.is_intact(self, rule: Rule) -> Bool {
  @kept is some(kept) and kept.stands_for(@progress, rule)
}

pub spec fn Slot.is_new(self, rule: Rule, scope: Scope) -> Bool {
  @is_intact(rule)
    and is_blank(@progress, rule)
    and @progress.adds_up(rule, scope)
    and every world: World { @progress.is_true(rule, world) }
}

pub spec fn Shelf.only_differs_at(self, at: Int, earlier: Shelf) -> Bool {
  @slots.size == earlier.slots.size and every other in 0..@slots.size {
    other == at or identical(@slots[other], earlier.slots[other])
  }
}

spec fn Kept.stands_for(self, progress: Progress, rule: Rule) -> Bool {
  match self {
    :whole(kept) => identical(kept, progress)
    :extent(condition, extent) => rule.test is :condition(index)
      and index == condition
      and every time: Int {
        if progress.of_test.settle(time) { extent.has(time) }
      }
    :parts(parts) => rule.test is not :condition(_)
      and parts.size == progress.parts.size == rule.parts().size
      and every at in 0..parts.size { parts[at].stands_for(progress.parts[at], rule.parts()[at]) }
  }
}

// What one change may do to the links, and why they stay whole through any number of changes.
part of lineage

// This is what the rules on ancestry in `State.rules` add up to.
pub spec fn only_grows(before: Questions, after: Questions) -> Bool {
  every id: Text {
    match (before.row(id), after.row(id)) {
      (some(was), some(now)) => now.sources == was.sources
        and (now.fate == was.fate or (was.fate is :waiting and gives_way(before, after, id, now)))
      (none, some(now)) => now.fate is :waiting and every source in now.sources {
        is_linked(after, source, id, :to_successors) and before.row(source)?.fate is some(:waiting)
      }
      (was, none) => was is none
    }
  }
}

spec fn gives_way(before: Questions, after: Questions, id: Str, question: Question) -> Bool {
  :became(successors) = question.fate else return true
  successors.size > 0 and every next in successors {
    before.row(next) is none and is_linked(after, next, id, :to_sources)
  }
}

pub proof fn growth_keeps_links(before: Questions, after: Questions) {
  require only_grows(before, after), links_go_both_ways(before)
  claim links_go_both_ways(after)
}

// A question's ancestry is all stored, and never changes.
pub proof fn growth_keeps_ancestry(before: Questions, after: Questions, id: Str, origin: Str) {
  require only_grows(before, after), links_go_both_ways(before), before.row(id) is not none
  claim leads_to(after, id, origin, :to_sources) == leads_to(before, id, origin, :to_sources)
  claim if leads_to(after, id, origin, :to_sources) { before.row(origin) is not none }

  if leads_to(before, id, origin, :to_sources) {
    path_is_kept(before, after, id, origin, :to_sources)
  }

  prove every steps: Steps {
    if leads_within(after, id, origin, :to_sources, steps.count) {
      leads_to(before, id, origin, :to_sources) and before.row(origin) is not none
    }
  } by {
    was_within(before, after, id, origin, steps.count)
  }
}

proof fn was_within(before: Questions, after: Questions, id: Str, origin: Str, steps: Int) {
  require only_grows(before, after), links_go_both_ways(before), before.row(id) is not none
  require leads_within(after, id, origin, :to_sources, steps)
  decreases max(steps, 0)
  claim leads_to(before, id, origin, :to_sources) and before.row(origin) is not none

  if id != origin {
    prove every next: Text {
      if is_linked(after, id, next, :to_sources)
          and leads_within(after, next, origin, :to_sources, steps - 1) {
        leads_to(before, id, origin, :to_sources) and before.row(origin) is not none
      }
    } by {
      was_within(before, after, next, origin, steps - 1)
      add_first_link(before, id, next, origin, :to_sources)
    }
  }
}

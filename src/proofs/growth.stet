// What one change may do to the links, and why they stay whole through any number of changes.
part of lineage

// This is what the rules on ancestry in `State.rules` add up to.
pub spec fn only_grows(before: Questions, after: Questions) -> Bool {
  every id: Text {
    match (before.row(id), after.row(id)) {
      (some(was), some(now)) => now.sources == was.sources
        and (now.fate == was.fate or (was.fate is :waiting and gives_way(before, after, id, now)))
      (none, some(now)) => now.fate is :waiting and every source in now.sources {
        is_linked(after, source, id, :to_successors) and before.row(source)?.fate is some(:waiting)
      }
      (was, none) => was is none
    }
  }
}

spec fn gives_way(before: Questions, after: Questions, id: Str, question: Question) -> Bool {
  :became(successors) = question.fate else return true
  successors.size > 0 and every next in successors {
    before.row(next) is none and is_linked(after, next, id, :to_sources)
  }
}

pub proof fn growth_keeps_links(before: Questions, after: Questions) {
  require only_grows(before, after), links_go_both_ways(before)
  claim links_go_both_ways(after)
}

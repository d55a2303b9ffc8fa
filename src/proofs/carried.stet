// Lemmas about what carries what. Each whose name ends in `_within` is an induction on a path's
// length.
part of carrying

proof fn has_path(questions: Questions, shares: Shares, later: Str, earlier: Str, steps: Steps) {
  require carries_within(questions, shares, later, earlier, steps.count)
  claim carries(questions, shares, later, earlier)
}

// A question carries itself, and whatever it admits of what its sources carry.
pub proof fn split_carrying(questions: Questions, shares: Shares, later: Str, earlier: Str) {
  claim carries(questions, shares, later, earlier)
    == (later == earlier
      or (admits(shares, later, earlier) and any source: Text {
        is_linked(questions, later, source, :to_sources)
          and carries(questions, shares, source, earlier)
      }))

  prove every source: Text {
    every steps: Steps {
      if admits(shares, later, earlier)
          and is_linked(questions, later, source, :to_sources)
          and carries_within(questions, shares, source, earlier, steps.count) {
        carries(questions, shares, later, earlier)
      }
    }
  } by {
    has_path(questions, shares, later, earlier, Steps { count: max(steps.count, 0) + 1 })
  }
}

// What one change may do to the shares. Only a new question gets one, out of what its sources
// carry.
pub spec fn shares_only_grow(
  before: Questions,
  had: Shares,
  after: Questions,
  has: Shares,
) -> Bool {
  every id: Text {
    if had.row(id) is none and has.row(id) is some(share) {
      before.row(id) is none and after.row(id) is some(new) and every earlier: Text {
        if share.carried.has(earlier) {
          any source in new.sources { carries(before, had, source, earlier) }
        }
      }
    } else {
      identical(has.row(id), had.row(id))
    }
  }
}

// When a question gives way to others, one of them goes on with each question that it carried.
pub spec fn leaves_nobody_out(
  before: Questions,
  had: Shares,
  after: Questions,
  has: Shares,
) -> Bool {
  every id: Text {
    if before.row(id)?.fate is some(:waiting) and after.row(id)?.fate is some(:became(successors)) {
      every earlier: Text {
        if carries(before, had, id, earlier) {
          any next in successors { admits(has, next, earlier) }
        }
      }
    }
  }
}

pub spec fn grows_soundly(before: Questions, had: Shares, after: Questions, has: Shares) -> Bool {
  is_sound(before, had) and only_grows(before, after) and shares_only_grow(before, had, after, has)
}

// What a stored question carries is all stored, and never changes.
pub proof fn growth_keeps_carried(
  before: Questions,
  had: Shares,
  after: Questions,
  has: Shares,
  id: Str,
  earlier: Str,
) {
  require grows_soundly(before, had, after, has), before.row(id) is not none
  claim carries(after, has, id, earlier) == carries(before, had, id, earlier)
  claim if carries(before, had, id, earlier) { before.row(earlier) is not none }

  prove every steps: Steps {
    carries_within(after, has, id, earlier, steps.count)
        == carries_within(before, had, id, earlier, steps.count)
      and (not carries_within(before, had, id, earlier, steps.count)
        or before.row(earlier) is not none)
  } by {
    kept_within(before, had, after, has, id, earlier, steps.count)
  }
}

proof fn kept_within(
  before: Questions,
  had: Shares,
  after: Questions,
  has: Shares,
  id: Str,
  earlier: Str,
  steps: Int,
) {
  require grows_soundly(before, had, after, has), before.row(id) is not none
  decreases max(steps, 0)
  claim carries_within(after, has, id, earlier, steps)
    == carries_within(before, had, id, earlier, steps)
  claim if carries_within(before, had, id, earlier, steps) { before.row(earlier) is not none }

  if steps > 0 {
    prove every source: Text {
      if is_linked(before, id, source, :to_sources) {
        carries_within(after, has, source, earlier, steps - 1)
            == carries_within(before, had, source, earlier, steps - 1)
          and (not carries_within(before, had, source, earlier, steps - 1)
            or before.row(earlier) is not none)
      }
    } by {
      kept_within(before, had, after, has, source, earlier, steps - 1)
    }
  }
}

pub proof fn growth_keeps_ends(before: Questions, had: Shares, after: Questions, has: Shares) {
  require grows_soundly(before, had, after, has), leaves_nobody_out(before, had, after, has)
  require lines_all_end(before, had)
  claim lines_all_end(after, has)

  prove every id: Text {
    every end: Text {
      if carries(before, had, end, id) and is_end(before, end) {
        any part: Text { carries(after, has, part, id) and is_end(after, part) }
      }
    }
  } by {
    growth_keeps_carried(before, had, after, has, end, id)
    if after.row(end)?.fate is some(:became(successors)) {
      prove every next in successors {
        if admits(has, next, id) { carries(after, has, next, id) and is_end(after, next) }
      } by {
        split_carrying(after, has, next, id)
      }
    }
  }
}

pub proof fn growth_keeps_shares(before: Questions, had: Shares, after: Questions, has: Shares) {
  require grows_soundly(before, had, after, has)
  claim shares_are_carried(after, has)

  prove every id: Text {
    every earlier: Text {
      if has.row(id) is some(share) and share.carried.has(earlier) {
        carries(after, has, id, earlier)
      }
    }
  } by {
    if before.row(id) is not none {
      growth_keeps_carried(before, had, after, has, id, earlier)
    } else if after.row(id) is some(new) {
      prove every source in new.sources {
        carries(after, has, source, earlier) == carries(before, had, source, earlier)
      } by {
        growth_keeps_carried(before, had, after, has, source, earlier)
      }

      split_carrying(after, has, id, earlier)
    }
  }
}

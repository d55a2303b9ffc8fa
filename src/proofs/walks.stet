// Why `carriers_of` and `carried_by` miss nothing, and add nothing.
part of carrying

spec fn admits_any(shares: Shares, id: Str, starts: [QuestionId]) -> Bool {
  any start in starts { admits(shares, id, start) }
}

spec fn are_carriers(
  questions: Questions,
  shares: Shares,
  starts: [QuestionId],
  found: Set<QuestionId>,
) -> Bool {
  every id: Text {
    if is_sound(questions, shares) and found.has(id) {
      any start in starts { carries(questions, shares, id, start) }
    }
  }
}

// `found` has each next step that admits a start, except from the questions that are `pending`.
spec fn has_next_carriers(
  questions: Questions,
  shares: Shares,
  starts: [QuestionId],
  found: Set<QuestionId>,
  pending: [QuestionId],
) -> Bool {
  every id: Text {
    every next: Text {
      if found.has(id)
          and is_linked(questions, id, next, :to_successors)
          and admits_any(shares, next, starts) {
        found.has(next) or pending.has(id)
      }
    }
  }
}

proof fn next_is_a_carrier(
  questions: Questions,
  shares: Shares,
  starts: [QuestionId],
  found: Set<QuestionId>,
  id: Str,
  next: Str,
) {
  require are_carriers(questions, shares, starts, found), found.has(id)
  require is_linked(questions, id, next, :to_successors)
  require shares.row(next) is none or admits_any(shares, next, starts)
  claim if is_sound(questions, shares) {
    any start in starts { carries(questions, shares, next, start) }
  }

  prove every start in starts {
    if is_sound(questions, shares)
        and shares.row(next) is none
        and carries(questions, shares, id, start) {
      carries(questions, shares, next, start)
    }
  } by {
    split_carrying(questions, shares, next, start)
  }
}

proof fn carrier_is_found(
  questions: Questions,
  shares: Shares,
  starts: [QuestionId],
  found: Set<QuestionId>,
  id: Str,
  start: Str,
) {
  require links_go_both_ways(questions), has_next_carriers(questions, shares, starts, found, [])
  require starts.has(start), found.has(start), carries(questions, shares, id, start)
  claim found.has(id)

  prove every steps: Steps {
    if carries_within(questions, shares, id, start, steps.count) { found.has(id) }
  } by {
    carrier_within(questions, shares, starts, found, id, start, steps.count)
  }
}

proof fn carrier_within(
  questions: Questions,
  shares: Shares,
  starts: [QuestionId],
  found: Set<QuestionId>,
  id: Str,
  start: Str,
  steps: Int,
) {
  require links_go_both_ways(questions), has_next_carriers(questions, shares, starts, found, [])
  require starts.has(start), found.has(start), carries_within(questions, shares, id, start, steps)
  decreases max(steps, 0)
  claim found.has(id)

  if id != start {
    prove every source: Text {
      if is_linked(questions, id, source, :to_sources)
          and carries_within(questions, shares, source, start, steps - 1) {
        found.has(id)
      }
    } by {
      carrier_within(questions, shares, starts, found, source, start, steps - 1)
    }
  }
}

spec fn are_carried(
  questions: Questions,
  shares: Shares,
  ids: [QuestionId],
  found: Set<QuestionId>,
) -> Bool {
  every earlier: Text {
    if is_sound(questions, shares) and found.has(earlier) {
      any id in ids { carries(questions, shares, id, earlier) }
    }
  }
}

// Whatever one of `walked` carries, so does one of `ids`.
spec fn are_carried_whole(
  questions: Questions,
  shares: Shares,
  ids: [QuestionId],
  walked: Set<QuestionId>,
) -> Bool {
  every key: Text {
    every earlier: Text {
      if walked.has(key) and carries(questions, shares, key, earlier) {
        any id in ids { carries(questions, shares, id, earlier) }
      }
    }
  }
}

// Each of `walked` has had its share or its sources added, unless it's `pending`.
spec fn has_next_carried(
  questions: Questions,
  shares: Shares,
  walked: Set<QuestionId>,
  in_shares: Set<QuestionId>,
  pending: [QuestionId],
) -> Bool {
  every id: Text {
    every earlier: Text {
      if walked.has(id) and not pending.has(id) {
        if shares.row(id) is some(share) {
          not share.carried.has(earlier) or in_shares.has(earlier)
        } else {
          not is_linked(questions, id, earlier, :to_sources) or walked.has(earlier)
        }
      }
    }
  }
}

proof fn source_is_carried_whole(questions: Questions, shares: Shares, id: Str, source: Str) {
  require shares.row(id) is none, is_linked(questions, id, source, :to_sources)
  claim every earlier: Text {
    if carries(questions, shares, source, earlier) { carries(questions, shares, id, earlier) }
  } by {
    split_carrying(questions, shares, id, earlier)
  }
}

proof fn carried_is_found(
  questions: Questions,
  shares: Shares,
  walked: Set<QuestionId>,
  in_shares: Set<QuestionId>,
  id: Str,
  earlier: Str,
) {
  require has_next_carried(questions, shares, walked, in_shares, [])
  require walked.has(id), carries(questions, shares, id, earlier)
  claim walked.has(earlier) or in_shares.has(earlier)

  prove every steps: Steps {
    if carries_within(questions, shares, id, earlier, steps.count) {
      walked.has(earlier) or in_shares.has(earlier)
    }
  } by {
    carried_within(questions, shares, walked, in_shares, id, earlier, steps.count)
  }
}

proof fn carried_within(
  questions: Questions,
  shares: Shares,
  walked: Set<QuestionId>,
  in_shares: Set<QuestionId>,
  id: Str,
  earlier: Str,
  steps: Int,
) {
  require has_next_carried(questions, shares, walked, in_shares, [])
  require walked.has(id), carries_within(questions, shares, id, earlier, steps)
  decreases max(steps, 0)
  claim walked.has(earlier) or in_shares.has(earlier)

  if id != earlier and shares.row(id) is none {
    prove every source: Text {
      if is_linked(questions, id, source, :to_sources)
          and carries_within(questions, shares, source, earlier, steps - 1) {
        walked.has(earlier) or in_shares.has(earlier)
      }
    } by {
      carried_within(questions, shares, walked, in_shares, source, earlier, steps - 1)
    }
  }
}

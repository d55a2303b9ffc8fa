// Which questions carry an earlier one, and so get its support and answer to it. A question carries
// itself and all that its sources do, except that a part with a `for` may have only a share.
// Carrying doesn't chain: if B carries A and C carries B, C may still be only for others.
part proofs/carried, proofs/walks

import server/store
import ./lineage { is_end, is_linked, links, links_go_both_ways, only_grows }
import ./question { QuestionId, Questions, time_asked }

// The earlier questions that a part carries. It's settled when the part is made.
pub data Share { carried: Set<QuestionId> }

// A part that carries all that its source does has no row. These are apart from the questions,
// which each second rewrites, because one may have thousands of ids.
pub type Shares = store.Table<QuestionId, Frozen<Share>>

// If a source of this question carries `earlier`, then so does the question.
pub spec fn admits(shares: Shares, id: Str, earlier: Str) -> Bool {
  share = shares.row(id) else return true
  share.carried.has(earlier)
}

spec data Steps { count: Int }

pub spec fn carries(questions: Questions, shares: Shares, later: Str, earlier: Str) -> Bool {
  opaque
  any steps: Steps {
    carries_within(questions, shares, later, earlier, steps.count)
  }
}

spec fn carries_within(
  questions: Questions,
  shares: Shares,
  later: Str,
  earlier: Str,
  steps: Int,
) -> Bool {
  decreases max(steps, 0)

  later == earlier
    or (steps > 0 and admits(shares, later, earlier) and any source: Text {
      is_linked(questions, later, source, :to_sources)
        and carries_within(questions, shares, source, earlier, steps - 1)
    })
}

pub spec fn is_for(questions: Questions, shares: Shares, id: Str, original: Str) -> Bool {
  questions.row(original)?.step is some(:asked) and carries(questions, shares, id, original)
}

// Each share is a stored question's, and steps lead to that from everything in the share.
pub spec fn shares_are_carried(questions: Questions, shares: Shares) -> Bool {
  every id: Text {
    if shares.row(id) is some(share) {
      questions.row(id) is not none and every earlier: Text {
        if share.carried.has(earlier) { carries(questions, shares, id, earlier) }
      }
    }
  }
}

// What the walks below rely on.
pub spec fn is_sound(questions: Questions, shares: Shares) -> Bool {
  links_go_both_ways(questions) and shares_are_carried(questions, shares)
}

// Every question has a part: one that carries it, and is waiting or answered.
pub spec fn lines_all_end(questions: Questions, shares: Shares) -> Bool {
  every id: Text {
    if questions.row(id) is not none {
      any end: Text {
        carries(questions, shares, end, id) and is_end(questions, end)
      }
    }
  }
}

// Every question that carries any of `starts`. Each is visited once.
pub fn carriers_of(questions: Questions, shares: Shares, starts: [QuestionId]) -> Set<QuestionId> {
  claim if is_sound(questions, shares) {
    every id: Text {
      result.has(id) == any start in starts { carries(questions, shares, id, start) }
    }
  }

  wanted = Set.of(starts)
  var found = copy wanted, pending = copy starts
  while pending.pop() is some(id) {
    invariant starts.all(key => found.has(key)) and pending.all(key => found.has(key))

    // Nothing is found that shouldn't be, and only what's pending can lead to more.
    invariant are_carriers(questions, shares, starts, found)
    invariant has_next_carriers(questions, shares, starts, found, pending)

    successors = links(questions, id, :to_successors)
    for at, next in successors {
      invariant found.has(id)
        and starts.all(key => found.has(key))
        and pending.all(key => found.has(key))
      invariant are_carriers(questions, shares, starts, found)
      invariant has_next_carriers(questions, shares, starts, found, pending + [id])
      invariant every key in successors[..at] {
        if admits_any(shares, key, starts) { found.has(key) }
      }

      if shares.get(next) is some(share) and not share.carried.has_any(wanted) { continue }
      proof next_is_a_carrier(questions, shares, starts, found, id, next)
      if found.add(next) { pending.push(next) }
    }
  }

  prove every start in starts {
    every id: Text {
      if is_sound(questions, shares) and carries(questions, shares, id, start) { found.has(id) }
    }
  } by {
    carrier_is_found(questions, shares, starts, found, id, start)
  }

  found
}

// Every question that any of `ids` carries. The walk stops at a share, which has the rest.
pub fn carried_by(questions: Questions, shares: Shares, ids: [QuestionId]) -> Set<QuestionId> {
  claim if is_sound(questions, shares) {
    every earlier: Text {
      result.has(earlier) == any id in ids { carries(questions, shares, id, earlier) }
    }
  }

  var walked = Set.of(ids), in_shares = Set<QuestionId>(), pending = copy ids
  while pending.pop() is some(id) {
    invariant ids.all(key => walked.has(key)) and pending.all(key => walked.has(key))
    invariant are_carried_whole(questions, shares, ids, walked)
    invariant are_carried(questions, shares, ids, in_shares)
    invariant has_next_carried(questions, shares, walked, in_shares, pending)

    if shares.get(id) is some(share) {
      in_shares.add_all(share.carried)
      continue
    }

    sources = links(questions, id, :to_sources)
    for at, source in sources {
      invariant walked.has(id) and sources[..at].all(key => walked.has(key))
      invariant are_carried_whole(questions, shares, ids, walked)
      invariant has_next_carried(questions, shares, walked, in_shares, pending + [id])

      proof source_is_carried_whole(questions, shares, id, source)
      if walked.add(source) { pending.push(source) }
    }
  }

  prove every id in ids {
    every earlier: Text {
      if carries(questions, shares, id, earlier) { walked.has(earlier) or in_shares.has(earlier) }
    }
  } by {
    carried_is_found(questions, shares, walked, in_shares, id, earlier)
  }

  walked.union(in_shares)
}

// The questions that members asked, which this one is for. Those are the ones that it carries.
pub fn originals_of(questions: Questions, shares: Shares, id: Str) -> Set<QuestionId> {
  claim if is_sound(questions, shares) {
    every key: Text { result.has(key) == is_for(questions, shares, id, key) }
  }

  carried_by(questions, shares, [id]).filter(earlier => time_asked(questions, earlier) is not none)
}

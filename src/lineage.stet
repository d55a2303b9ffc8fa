// Follows the links between questions, which branch where one is divided and meet where several are
// combined.
part proofs/growth, proofs/paths

import ./question { Question, QuestionId, Questions, stored }

pub type Direction = to_sources | to_successors

pub spec fn is_linked(questions: Questions, id: Str, next: Str, direction: Direction) -> Bool {
  question = questions.row(id) else return false
  match direction {
    :to_sources => question.sources.has(next)
    :to_successors => question.fate is :became(successors) and successors.has(next)
  }
}

pub spec fn links_go_both_ways(questions: Questions) -> Bool {
  every id: Text {
    every next: Text {
      is_linked(questions, id, next, :to_successors) == is_linked(questions, next, id, :to_sources)
    }
  }
}

pub spec fn is_end(questions: Questions, id: Str) -> Bool {
  questions.row(id)?.fate is some(:waiting | :answered(_))
}

pub spec data Steps { count: Int }

// A path of links, which may be empty, leads from one question to the other.
pub spec fn leads_to(questions: Questions, start: Str, end: Str, direction: Direction) -> Bool {
  opaque
  any steps: Steps { leads_within(questions, start, end, direction, steps.count) }
}

spec fn leads_within(
  questions: Questions,
  start: Str,
  end: Str,
  direction: Direction,
  steps: Int,
) -> Bool {
  decreases max(steps, 0)

  start == end
    or (steps > 0 and any next: Text {
      is_linked(questions, start, next, direction)
        and leads_within(questions, next, end, direction, steps - 1)
    })
}

// No link leads out of `ids`, except from those that are `pending`.
spec fn is_closed(
  questions: Questions,
  ids: Set<QuestionId>,
  pending: [QuestionId],
  direction: Direction,
) -> Bool {
  every id: Text {
    every next: Text {
      if ids.has(id) and is_linked(questions, id, next, direction) {
        ids.has(next) or pending.has(id)
      }
    }
  }
}

// Any closed set that has `starts` has these too, so a path leads to each of them.
spec fn are_reachable(
  questions: Questions,
  ids: Set<QuestionId>,
  starts: [QuestionId],
  direction: Direction,
) -> Bool {
  every other: Set<QuestionId> {
    if is_closed(questions, other, [], direction) and starts.all(id => other.has(id)) {
      every id: Text {
        if ids.has(id) { other.has(id) }
      }
    }
  }
}

pub fn links(questions: Questions, id: Str, direction: Direction) -> List<QuestionId> {
  claim every next: Text {
    result.has(next) == is_linked(questions, id, next, direction)
  }

  question = stored(questions, id)
  match direction {
    :to_sources => question.sources
    :to_successors => question.successors()
  }
}

// Returns `starts` and every question that can be reached from them. Each is visited once, however
// many paths lead to it.
pub fn reach(questions: Questions, starts: [QuestionId], direction: Direction) -> Set<QuestionId> {
  claim starts.all(id => result.has(id))
  claim is_closed(questions, result, [], direction)
  claim are_reachable(questions, result, starts, direction)
  claim every id: Text {
    result.has(id) == any start in starts { leads_to(questions, start, id, direction) }
  }

  var found = Set.of(starts), pending = copy starts
  while pending.pop() is some(id) {
    invariant every key: Text {
      if found.has(key) {
        any start in starts { leads_to(questions, start, key, direction) }
      }
    }

    invariant starts.all(key => found.has(key)) and pending.all(key => found.has(key))
    invariant is_closed(questions, found, pending, direction)

    linked = links(questions, id, direction)
    for at, next in linked {
      invariant found.has(id) and linked[..at].all(key => found.has(key))
      invariant is_closed(questions, found, pending + [id], direction)

      prove every start in starts {
        if leads_to(questions, start, id, direction) { leads_to(questions, start, next, direction) }
      } by {
        add_last_link(questions, start, id, next, direction)
      }

      if found.add(next) { pending.push(next) }
    }
  }

  prove every start in starts {
    every id: Text {
      if leads_to(questions, start, id, direction) { found.has(id) }
    }
  } by {
    path_stays_inside(questions, found, start, id, direction)
  }

  found
}

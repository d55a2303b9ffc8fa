// Follows the links between questions, which branch where one is divided and meet where several are
// combined.
import ./question { QuestionId, Questions, stored }

pub type Direction = to_sources | to_successors

spec fn is_linked(questions: Questions, id: Str, next: Str, direction: Direction) -> Bool {
  question = questions.row(id) else return false
  match direction {
    :to_sources => question.sources.has(next)
    :to_successors => question.fate is :became(successors) and successors.has(next)
  }
}

// No link leads out of `ids`, except from those that are `pending`.
spec fn is_closed(
  questions: Questions,
  ids: Set<QuestionId>,
  pending: [QuestionId],
  direction: Direction,
) -> Bool {
  every id: Text {
    every next: Text {
      if ids.has(id) and is_linked(questions, id, next, direction) {
        ids.has(next) or pending.has(id)
      }
    }
  }
}

// Any closed set that has `starts` has these too, so a path leads to each of them.
spec fn are_reachable(
  questions: Questions,
  ids: Set<QuestionId>,
  starts: [QuestionId],
  direction: Direction,
) -> Bool {
  every other: Set<QuestionId> {
    if is_closed(questions, other, [], direction) and starts.all(id => other.has(id)) {
      every id: Text {
        if ids.has(id) { other.has(id) }
      }
    }
  }
}

fn links(questions: Questions, id: Str, direction: Direction) -> List<QuestionId> {
  claim every next: Text {
    result.has(next) == is_linked(questions, id, next, direction)
  }

  question = stored(questions, id)
  match direction {
    :to_sources => question.sources
    :to_successors => question.successors()
  }
}

// Returns `starts` and every question that can be reached from them. Each is visited once, however
// many paths lead to it.
pub fn reach(questions: Questions, starts: [QuestionId], direction: Direction) -> Set<QuestionId> {
  claim starts.all(id => result.has(id))
  claim is_closed(questions, result, [], direction)
  claim are_reachable(questions, result, starts, direction)

  var found = Set.of(starts), pending = copy starts
  while pending.pop() is some(id) {
    invariant starts.all(key => found.has(key)) and pending.all(key => found.has(key))
    invariant is_closed(questions, found, pending, direction)

    linked = links(questions, id, direction)
    for at, next in linked {
      invariant found.has(id) and linked[..at].all(key => found.has(key))
      invariant is_closed(questions, found, pending + [id], direction)
      invariant are_reachable(questions, found, starts, direction)

      if found.add(next) { pending.push(next) }
    }
  }

  found
}

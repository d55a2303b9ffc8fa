// Follows the links between questions, which branch where one is divided and meet where several are
// combined.
part proofs/growth

import ./question { Question, QuestionId, Questions, stored }

pub type Direction = to_sources | to_successors

pub spec fn is_linked(questions: Questions, id: Str, next: Str, direction: Direction) -> Bool {
  question = questions.row(id) else return false
  match direction {
    :to_sources => question.sources.has(next)
    :to_successors => question.fate is :became(successors) and successors.has(next)
  }
}

pub spec fn links_go_both_ways(questions: Questions) -> Bool {
  every id: Text {
    every next: Text {
      is_linked(questions, id, next, :to_successors) == is_linked(questions, next, id, :to_sources)
    }
  }
}

pub spec fn is_end(questions: Questions, id: Str) -> Bool {
  questions.row(id)?.fate is some(:waiting | :answered(_))
}

pub fn links(questions: Questions, id: Str, direction: Direction) -> List<QuestionId> {
  claim every next: Text {
    result.has(next) == is_linked(questions, id, next, direction)
  }

  question = stored(questions, id)
  match direction {
    :to_sources => question.sources
    :to_successors => question.successors()
  }
}

// Returns `starts` and all of their ancestors. Each is visited once, however many paths lead to it.
pub fn reach_back(questions: Questions, starts: [QuestionId]) -> Set<QuestionId> {
  // It's the smallest set that has `starts`, and the sources of everything in it.
  claim starts.all(id => result.has(id)) and has_own_sources(questions, result, [])
  claim every other: Set<QuestionId> {
    if starts.all(id => other.has(id)) and has_own_sources(questions, other, []) {
      every id: Text {
        if result.has(id) { other.has(id) }
      }
    }
  }

  var found = Set.of(starts), pending = copy starts
  while pending.pop() is some(id) {
    invariant starts.all(key => found.has(key)) and pending.all(key => found.has(key))

    // Only what's pending can lead to more, so the walk is complete once nothing is.
    invariant has_own_sources(questions, found, pending)

    sources = links(questions, id, :to_sources)
    for at, source in sources {
      invariant found.has(id) and sources[..at].all(key => found.has(key))
      invariant has_own_sources(questions, found, pending + [id])

      if found.add(source) { pending.push(source) }
    }
  }

  found
}

// The sources of each of `ids` are among them too, except for those of the ones that are `pending`.
spec fn has_own_sources(questions: Questions, ids: Set<QuestionId>, pending: [QuestionId]) -> Bool {
  every id: Text {
    every source: Text {
      if ids.has(id) and is_linked(questions, id, source, :to_sources) {
        ids.has(source) or pending.has(id)
      }
    }
  }
}

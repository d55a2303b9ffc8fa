// Follows the links between questions, which branch where one is divided and meet where several are
// combined.
import ./question { QuestionId, Questions, stored }

pub type Direction = to_sources | to_successors

pub fn links(questions: Questions, id: Str, direction: Direction) -> List<QuestionId> {
  question = stored(questions, id)
  match direction {
    :to_sources => question.sources
    :to_successors => question.successors()
  }
}

// Returns `starts` and every question that can be reached from them. Each is visited once, however
// many paths lead to it.
pub fn reach(questions: Questions, starts: [QuestionId], direction: Direction) -> Set<QuestionId> {
  var found = Set.of(starts), pending = copy starts
  while pending.pop() is some(id) {
    for next in links(questions, id, direction) {
      if found.has(next) { continue }
      found.add(next)
      pending.push(next)
    }
  }

  found
}

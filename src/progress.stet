// How far a question is from being answered. This is worked out from its parts each time and never
// stored, so it can't fall out of step with them.
import ./lineage { reach }
import ./question { QuestionId, Questions, stored }

pub type Status = unanswered | partly_answered | answered

// A question's parts are the ends of its line: itself, until a delegate makes others out of it.
pub data Parts { answered: List<QuestionId> = [], waiting: List<QuestionId> = [] }

pub fn parts_of(questions: Questions, id: Str) -> Parts {
  var parts = Parts {}
  for descendant in reach(questions, [id], :to_successors) {
    match stored(questions, descendant).fate {
      :waiting => parts.waiting.push(descendant)
      :answered(_) => parts.answered.push(descendant)
      :became(_) => {}
    }
  }

  parts
}

pub fn Parts.status(self) -> Status {
  if @answered.is_empty() {
    :unanswered
  } else if @waiting.is_empty() {
    :answered
  } else {
    :partly_answered
  }
}

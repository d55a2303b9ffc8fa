// How far a question is from being answered. This is worked out from its parts each time and never
// stored, so it can't fall out of step with them.
import ./carrying { Shares, carriers_of, carries, is_sound, lines_all_end }
import ./lineage { is_end }
import ./question { QuestionId, Questions, stored }

pub type Status = unanswered | partly_answered | answered

// A question's parts are the ends of its line, which is all that carry it. So it's its own part,
// until a delegate makes others out of it.
pub data Parts { answered: List<QuestionId> = [], waiting: List<QuestionId> = [] }

spec fn is_waiting(questions: Questions, id: Str) -> Bool {
  questions.row(id)?.fate is some(:waiting)
}

spec fn has_answer(questions: Questions, id: Str) -> Bool {
  questions.row(id)?.fate is some(:answered(_))
}

pub spec fn is_fully_answered(questions: Questions, shares: Shares, id: Str) -> Bool {
  every part: Text {
    if carries(questions, shares, part, id) and is_end(questions, part) {
      has_answer(questions, part)
    }
  }
}

pub fn parts_of(questions: Questions, shares: Shares, id: Str) -> Parts {
  spec line = carriers_of(questions, shares, [id])
  claim every part: Text {
    result.waiting.has(part) == (line.has(part) and is_waiting(questions, part))
  }

  claim every part: Text {
    result.answered.has(part) == (line.has(part) and has_answer(questions, part))
  }

  // It's marked answered just when something in its line has an answer, and nothing still waits.
  claim (result.status() is :answered)
    == ((any part in line { has_answer(questions, part) })
      and not any part in line { is_waiting(questions, part) })

  claim if is_sound(questions, shares) {
    result.waiting.is_empty() == is_fully_answered(questions, shares, id)
  }

  // No question is left with nothing to show for it.
  claim if is_sound(questions, shares)
      and lines_all_end(questions, shares)
      and questions.row(id) is not none {
    result.answered.size + result.waiting.size > 0
  }

  var parts = Parts {}
  for descendant in carriers_of(questions, shares, [id]) {
    match stored(questions, descendant).fate {
      :waiting => parts.waiting.push(descendant)
      :answered(_) => parts.answered.push(descendant)
      :became(_) => {}
    }
  }

  prove if is_sound(questions, shares) and parts.waiting.first() is some(part) {
    carries(questions, shares, part, id) and is_waiting(questions, part)
  }

  parts
}

pub fn Parts.status(self) -> Status {
  if @answered.is_empty() {
    :unanswered
  } else if @waiting.is_empty() {
    :answered
  } else {
    :partly_answered
  }
}

// The rules on the links between a question and those that replace it.
part of state

fn keep_ancestry_rules(before: State, after: State, edit tx: Tx) {
  carried_on = after.questions.all_changes(before.questions, (id, was, now) => {
    question = now else return true
    was?.fate == question.fate or is_carried_on(before, after, id, question)
  })

  kept_carried_on = tx.keeps_rule("a question gives way only to others that wait", carried_on)
  proved require kept_carried_on

  descended = after.all_new_questions(before, (id, new) => is_descended(before, after, id, new))
  kept_descended = tx.keeps_rule("a question's sources all gave way to it", descended)
  proved require kept_descended
}

// If the question has become others, they're new, they're waiting, and they point back to it.
fn is_carried_on(before: State, after: State, id: Str, question: Question) -> Bool {
  :became(successors) = question.fate else return true
  not successors.is_empty() and successors.all(key => {
    successor = after.questions.get(key) else return false
    not before.questions.has(key)
      and successor.fate is :waiting
      and successor.sources.has(id)
      and successor.signature.board == question.board
  })
}

// A new question has the sources that its step needs. Each was waiting, and now points on to it.
fn is_descended(before: State, after: State, id: Str, question: Question) -> Bool {
  takes_sources(question.step, question.sources.size) and question.sources.all(key => {
    source = after.questions.get(key) else return false
    before.questions.get(key)?.fate is some(:waiting) and source.successors().has(id)
  })
}

fn takes_sources(step: Step, count: Int) -> Bool {
  match step {
    :asked => count == 0
    :reworded | :divided | :sent => count == 1
    :combined => count >= 2
  }
}

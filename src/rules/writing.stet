// The rules on writing: who may act on a question, how they sign, and that their words last.
part of state

fn keep_writing_rules(before: State, after: State, edit tx: Tx) {
  State { boards, questions, .. } = after

  questions_signed = questions.all_new_values(
    before.questions,
    question => question.signature,
    signature => is_callers(before, tx, signature),
  )
  kept_questions_signed =
    tx.keeps_rule("a question is signed by the member who wrote it", questions_signed)
  proved require kept_questions_signed

  on_record = questions.all_changes(before.questions, (_, was, now) => is_on_record(was, now))
  kept_on_record = tx.keeps_rule("no question or answer is rewritten or removed", on_record)
  proved require kept_on_record

  delegates_only = questions.all_changes(before.questions, (_, was, now) => {
    question = was else return now?.fate is some(:waiting)
    now?.fate == question.fate or before.seats.get((question.board, tx.user_id))?.role == :delegate
  })

  kept_delegates_only =
    tx.keeps_rule("only its board's delegates act on a question", delegates_only)
  proved require kept_delegates_only

  answers_signed = questions.all_changes(before.questions, (_, was, now) => {
    question = now else return true
    :answered(answer) = question.fate else return true
    was?.fate == question.fate
      or (is_callers(before, tx, answer.signature) and answer.signature.board == question.board)
  })

  kept_answers_signed =
    tx.keeps_rule("an answer is signed by the delegate who gave it", answers_signed)
  proved require kept_answers_signed

  // A question that's sent keeps its words, even if they're older than this rule.
  nothing_blank = after.all_new_questions(
    before,
    (_, new) => new.step is :sent or not is_blank(new.text),
  )
    and questions.all_changes(before.questions, (_, was, now) => {
      question = now else return true
      :answered(answer) = question.fate else return true
      was?.fate == question.fate or not is_blank(answer.text)
    })
    and boards.all_new_values(before.boards, board => board.name, name => not is_blank(name))
  kept_nothing_blank = tx.keeps_rule("nothing blank is written", nothing_blank)
  proved require kept_nothing_blank
}

// The signature has the caller's own id and name, a board that they sit on, and the present time.
fn is_callers(state: State, tx: Tx, signature: Signature) -> Bool {
  seat = state.seats.get((signature.board, tx.user_id)) else return false
  signature.member == tx.user_id and signature.name == seat.name and signature.at == tx.now
}

// All that changes in a stored question is its count of supporters and, once, its fate.
fn is_on_record(was: Question?, now: Question?) -> Bool {
  earlier = was else return true
  later = now else return false
  later == Question { ..earlier, supporters: later.supporters, fate: later.fate }
    and (earlier.fate is :waiting or later.fate == earlier.fate)
}

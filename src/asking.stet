// What a grower does.
import error
import server/saved_state { Tx }
import ./access
import ./progress { parts_of }
import ./question { Question, QuestionId, NewQuestionText }
import ./state { State }
import ./support
import ./week { week_of }

// This only keeps one account from filling the store.
const max_asked_in_week = 100

pub fn ask(edit state: State, edit tx: Tx, board: Str, text: NewQuestionText) -> QuestionId {
  signature = access.sign_as_grower(state, tx, board)
  asked = state.questions.count_by(it => it.asked_in_week, (tx.user_id, week_of(tx.now)))
  if asked >= max_asked_in_week {
    fail error.conflict("you have asked too many questions this week", code: "over_quota")
  }

  id = tx.new_id()
  state.questions.insert(id, Question {
    text,
    board,
    step: :asked,
    signature,
    first_asked: tx.now,
    supporters: 1,
  })

  state.supports.insert((id, tx.user_id), :asked)
  id
}

// Seconding a question again changes nothing.
pub fn second(edit state: State, tx: Tx, id: Str) {
  _ = access.sign_as_grower(state, tx, error.found(state.questions.get(id)).board)
  if has_seconded(state, tx.user_id, id) { return }
  if parts_of(state.questions, state.shares, id).status() is :answered {
    fail error.conflict("that question has been answered", code: "already_answered")
  }

  support.add_second(edit state.questions, state.shares, edit state.supports, id, tx.user_id)
}

// Withdrawing a second that wasn't given changes nothing.
pub fn withdraw_second(edit state: State, tx: Tx, id: Str) {
  // Whoever gave a second can always take it back.
  claim if (old state).questions.row(id) is not none
      and (old state).supports.row((id, tx.user_id)) is some(:seconded) {
    succeeds and state.supports.row((id, tx.user_id)) is none
  }

  access.permit_withdrawing(state, tx, id)
  if not has_seconded(state, tx.user_id, id) { return }
  support.remove_second(edit state.questions, state.shares, edit state.supports, id, tx.user_id)
}

// Fails for the question's asker, whose support is neither added to nor withdrawn.
fn has_seconded(state: State, grower: Str, id: Str) -> Bool {
  match state.supports.get((id, grower)) {
    none => false
    some(:seconded) => true
    some(:asked) => fail error.conflict("you asked this question", code: "own_question")
  }
}

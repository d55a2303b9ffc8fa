// What a grower does.
import error
import server/saved_state { Tx }
import ./access
import ./question { Question, QuestionId, QuestionText }
import ./state { State }
import ./week { week_of }

// This only keeps one account from filling the store.
const max_asked_in_week = 100

pub fn ask(edit state: State, edit tx: Tx, board: Str, text: QuestionText) -> QuestionId {
  signature = access.sign_as_grower(state, tx, board)
  asked = state.questions.count_by(it => it.asked_in_week, (tx.user_id, week_of(tx.now)))
  if asked >= max_asked_in_week {
    fail error.conflict("you have asked too many questions this week", code: "over_quota")
  }

  id = tx.new_id()
  state.questions.insert(id, Question { text, board, step: :asked, signature })
  id
}

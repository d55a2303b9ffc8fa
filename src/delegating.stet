// What a delegate does. No question is edited: each step takes questions out of an inbox, and puts
// new ones in their place, linked both ways.
import error
import server/saved_state { Tx }
import ./access
import ./question { Question, QuestionId, QuestionText, Signature, Step, stored }
import ./state { State }
import ./support { supporters_of }
import ./week { week_of }

// This only keeps one account from filling the store.
const max_derived_in_week = 5_000

pub fn reword(edit state: State, edit tx: Tx, id: Str, text: QuestionText) -> QuestionId {
  signature = sign_for(state, tx, id)
  successor = add(edit state, edit tx, derive(state, [id], :reworded, signature, text))
  retire(edit state, id, [successor])
  successor
}

// Fails unless the question is waiting in an inbox that the caller is a delegate for.
fn sign_for(state: State, tx: Tx, id: Str) -> Signature {
  question = error.found(state.questions.get(id))
  signature = access.sign_as_delegate(state, tx, question.board)
  if question.fate is not :waiting {
    fail error.conflict("that question has already left the inbox", code: "not_waiting")
  }

  signature
}

// Makes a question that inherits its sources' supporters, and the longest of their waits.
fn derive(
  state: State,
  sources: [QuestionId],
  step: Step,
  signature: Signature,
  text: QuestionText,
) -> Question {
  waits = sources.map(id => stored(state.questions, id).first_asked)
  Question {
    text,
    board: signature.board,
    step,
    sources,
    signature,
    first_asked: waits.min() else panic("every step has a source"),
    supporters: supporters_of(state.questions, state.supports, sources).size,
  }
}

fn add(edit state: State, edit tx: Tx, take question: Question) -> QuestionId {
  derived = state.questions.count_by(it => it.derived_in_week, (tx.user_id, week_of(tx.now)))
  if derived >= max_derived_in_week {
    fail error.conflict("you have written too many questions this week", code: "over_quota")
  }

  id = tx.new_id()
  state.questions.insert(id, question)
  id
}

fn retire(edit state: State, id: Str, successors: [QuestionId]) {
  _ = state.questions.update(id, question => { question.fate = :became(successors) })
}

// What a delegate does. No question is edited: each step takes questions out of an inbox, and puts
// new ones in their place, linked both ways. An answer ends the line. dividing.stet has the step
// that divides a question.
import error
import server/saved_state { Tx }
import ./access { is_delegate }
import ./board { no_board_above }
import ./carrying { carries, is_sound }
import ./progress { parts_of }
import ./question {
  Answer, NewAnswerText, NewQuestionText, Question, QuestionId, QuestionText, Questions, Signature,
  Step, sent_in_week, stored,
}
import ./state { State }
import ./support { backers, count_supporters }
import ./week { week_of }

// This only keeps one account from filling the store.
const max_derived_in_week = 5_000

pub type ToCombine = List<QuestionId> where 2 <= it.size <= 200

pub fn reword(edit state: State, edit tx: Tx, id: Str, text: NewQuestionText) -> QuestionId {
  signature = sign_for(state, tx, id)
  successor = add(edit state, edit tx, derive(state, [id], :reworded, signature, text))
  retire(edit state.questions, id, [successor])
  successor
}

pub fn combine(
  edit state: State,
  edit tx: Tx,
  ids: ToCombine,
  text: NewQuestionText,
) -> QuestionId {
  error.check(Set.of(ids).size == ids.size, "a question is listed twice")
  signature = sign_for(state, tx, ids[0])
  for at, id in ids {
    invariant every key in ids[..at] {
      state.questions.row(key) is some(source)
        and source.board == signature.board
        and source.fate is :waiting
    }

    if sign_for(state, tx, id).board != signature.board {
      fail error.conflict("those questions are in different inboxes", code: "different_boards")
    }
  }

  successor = add(edit state, edit tx, derive(state, ids, :combined, signature, text))
  retire_all(edit state.questions, ids, [successor])
  successor
}

pub fn send_up(edit state: State, edit tx: Tx, id: Str) -> QuestionId {
  signature = sign_for(state, tx, id)
  uplink = state.board(signature.board).uplink else fail no_board_above()
  if sent_in_week(state.questions, signature.board, tx.now) >= uplink.weekly_limit {
    fail error.conflict("the board has sent all that it may this week", code: "limit_reached")
  }

  question = derive(state, [id], :sent, signature, stored(state.questions, id).text)
  successor = add(edit state, edit tx, Question { ..question, board: uplink.parent })
  retire(edit state.questions, id, [successor])
  successor
}

pub fn answer(edit state: State, tx: Tx, id: Str, text: NewAnswerText) {
  given = Answer { text, signature: sign_for(state, tx, id) }
  _ = state.questions.update(id, question => { question.fate = :answered(given) })
}

// Answers each of a question's waiting parts, except those that were sent up to a board where the
// caller isn't a delegate.
pub fn answer_all(edit state: State, tx: Tx, id: Str, text: NewAnswerText) {
  // Only a delegate of the question's own board may do this.
  claim if succeeds {
    (old state).questions.row(id) is some(question) and is_delegate(old state, tx, question.board)
  }

  // Every part that waits in one of the caller's inboxes gets these words.
  claim if succeeds and is_sound((old state).questions, (old state).shares) {
    every part: Text {
      if carries((old state).questions, (old state).shares, part, id)
          and (old state).questions.row(part) is some(was)
          and was.fate is :waiting
          and is_delegate(old state, tx, was.board) {
        state.questions.row(part)?.fate is some(:answered(given)) and given.text == text
      }
    }
  }

  // What's only for others is left alone.
  claim if is_sound((old state).questions, (old state).shares) {
    every other: Text {
      if not carries((old state).questions, (old state).shares, other, id) {
        state.questions.row(other) == (old state).questions.row(other)
      }
    }
  }

  // No answer is replaced, and no question is made.
  claim every key: Text {
    if (old state).questions.row(key)?.fate is not some(:waiting) {
      state.questions.row(key) == (old state).questions.row(key)
    }
  }

  _ = access.sign_as_delegate(state, tx, error.found(state.questions.get(id)).board)
  waiting = parts_of(state.questions, state.shares, id).waiting
  if waiting.is_empty() {
    fail error.conflict("that question has been answered", code: "already_answered")
  }

  parts = access.parts_to_answer(state, tx, waiting)
  for at, part in parts {
    invariant every key: Text {
      if parts[..at].has(key) {
        state.questions.row(key)?.fate is some(:answered(given)) and given.text == text
      } else {
        state.questions.row(key) == (old state).questions.row(key)
      }
    }

    answer(edit state, tx, part, text)
  }
}

// Fails unless the question is waiting in an inbox that the caller is a delegate for.
pub fn sign_for(state: State, tx: Tx, id: Str) -> Signature {
  question = error.found(state.questions.get(id))
  signature = access.sign_as_delegate(state, tx, question.board)
  if question.fate is not :waiting {
    fail error.conflict("that question has already left the inbox", code: "not_waiting")
  }

  signature
}

// Makes a question that inherits its sources' supporters, and the longest of their waits.
pub fn derive(
  state: State,
  sources: [QuestionId],
  step: Step,
  signature: Signature,
  text: QuestionText,
) -> Question {
  claim if is_sound(state.questions, state.shares) {
    result.supporters == backers(state.questions, state.shares, state.supports, sources).size()
  }

  claim every id in sources {
    result.first_asked <= stored(state.questions, id).first_asked
  }

  waits = sources.map(id => stored(state.questions, id).first_asked)
  Question {
    text,
    board: signature.board,
    step,
    sources,
    signature,
    first_asked: waits.min() else panic("every step has a source"),
    supporters: count_supporters(state.questions, state.shares, state.supports, sources),
  }
}

pub fn add(edit state: State, edit tx: Tx, take question: Question) -> QuestionId {
  derived = state.questions.count_by(it => it.derived_in_week, (tx.user_id, week_of(tx.now)))
  if derived >= max_derived_in_week {
    fail error.conflict("you have written too many questions this week", code: "over_quota")
  }

  id = tx.new_id()
  state.questions.insert(id, question)
  id
}

pub fn retire(edit questions: Questions, id: Str, successors: List<QuestionId>) {
  _ = questions.update(id, question => { question.fate = :became(successors) })
}

fn retire_all(edit questions: Questions, ids: [QuestionId], successors: List<QuestionId>) {
  claim are_retired(old questions, questions, ids, successors)

  for at, id in ids {
    invariant are_retired(old questions, questions, ids[..at], successors)

    retire(edit questions, id, successors)
  }
}

// These questions have become `successors`, and nothing else has changed.
spec fn are_retired(
  before: Questions,
  after: Questions,
  ids: [QuestionId],
  successors: List<QuestionId>,
) -> Bool {
  every id: Text {
    if ids.has(id) and before.row(id) is some(was) {
      after.row(id) is some(now)
        and now.fate is :became(next)
        and next == successors
        and now == Question { ..was, fate: now.fate }
    } else {
      after.row(id) == before.row(id)
    }
  }
}

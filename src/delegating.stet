// What a delegate does. No question is edited: each step takes questions out of an inbox, and puts
// new ones in their place, linked both ways. An answer ends the line.
import error
import server/saved_state { Tx }
import ./access { is_delegate }
import ./blank { is_blank }
import ./board { no_board_above }
import ./carrying { Share, carries, is_sound }
import ./dividing { share_out }
import ./progress { parts_of }
import ./question {
  Answer, NewAnswerText, NewQuestionText, Question, QuestionId, QuestionText, Questions, Signature,
  Step, asked_at, sent_in_week, stored,
}
import ./state { State }
import ./support { Supports, backers, backing_of, count_backing, count_supporters, direct_backers }
import ./week { week_of }

// This only keeps one account from filling the store.
const max_derived_in_week = 5_000

pub type ToCombine = List<QuestionId> where 2 <= it.size <= 200
pub type Named = List<QuestionId> where not it.is_empty(), "can't be empty"

// A part is for the questions that it names, which the divided question has to carry.
pub data Part { text: NewQuestionText, named: Named }

pub type Parts = List<Part> where 2 <= it.size <= 20

pub fn reword(edit state: State, edit tx: Tx, id: Str, text: NewQuestionText) -> QuestionId {
  signature = sign_for(state, tx, id)
  successor = add(edit state, edit tx, derive(state, [id], :reworded, signature, text))
  retire(edit state.questions, id, [successor])
  successor
}

pub fn combine(
  edit state: State,
  edit tx: Tx,
  ids: ToCombine,
  text: NewQuestionText,
) -> QuestionId {
  error.check(Set.of(ids).size == ids.size, "a question is listed twice")
  signature = sign_for(state, tx, ids[0])
  for at, id in ids {
    invariant every key in ids[..at] {
      state.questions.row(key) is some(source)
        and source.board == signature.board
        and source.fate is :waiting
    }

    if sign_for(state, tx, id).board != signature.board {
      fail error.conflict("those questions are in different inboxes", code: "different_boards")
    }
  }

  successor = add(edit state, edit tx, derive(state, ids, :combined, signature, text))
  retire_all(edit state.questions, ids, [successor])
  successor
}

pub fn divide(edit state: State, edit tx: Tx, id: Str, parts: Parts) -> List<QuestionId> {
  whole = derive(state, [id], :divided, sign_for(state, tx, id), parts[0].text)
  shares = share_out(state.questions, state.shares, id, parts.map(part => part.named))
  drafts = draft_parts(state.questions, state.supports, whole, parts, shares)
  var ids = List<QuestionId>()
  for at, draft in drafts {
    invariant ids.size == at
    invariant every i in 0..at {
      (old state).questions.row(ids[i]) is none
        and state.questions.row(ids[i]) is some(part)
        and part == drafts[i]
        and if shares[i] is not none {
          (old state).shares.row(ids[i]) is none and identical(state.shares.row(ids[i]), shares[i])
        } else {
          identical(state.shares.row(ids[i]), (old state).shares.row(ids[i]))
        }
    }

    invariant every key: Text {
      ids.has(key)
        or (state.questions.row(key) == (old state).questions.row(key)
          and identical(state.shares.row(key), (old state).shares.row(key)))
    }

    key = add(edit state, edit tx, draft)
    if shares[at] is some(share) { state.shares.insert(key, share) }
    ids.push(key)
  }

  retire(edit state.questions, id, ids)
  ids
}

pub fn send_up(edit state: State, edit tx: Tx, id: Str) -> QuestionId {
  signature = sign_for(state, tx, id)
  uplink = state.board(signature.board).uplink else fail no_board_above()
  if sent_in_week(state.questions, signature.board, tx.now) >= uplink.weekly_limit {
    fail error.conflict("the board has sent all that it may this week", code: "limit_reached")
  }

  question = derive(state, [id], :sent, signature, stored(state.questions, id).text)
  successor = add(edit state, edit tx, Question { ..question, board: uplink.parent })
  retire(edit state.questions, id, [successor])
  successor
}

pub fn answer(edit state: State, tx: Tx, id: Str, text: NewAnswerText) {
  given = Answer { text, signature: sign_for(state, tx, id) }
  _ = state.questions.update(id, question => { question.fate = :answered(given) })
}

// Answers each of a question's waiting parts, except those that were sent up to a board where the
// caller isn't a delegate.
pub fn answer_all(edit state: State, tx: Tx, id: Str, text: NewAnswerText) {
  // Only a delegate of the question's own board may do this.
  claim if succeeds {
    (old state).questions.row(id) is some(question) and is_delegate(old state, tx, question.board)
  }

  // Every part that waits in one of the caller's inboxes gets these words.
  claim if succeeds and is_sound((old state).questions, (old state).shares) {
    every part: Text {
      if carries((old state).questions, (old state).shares, part, id)
          and (old state).questions.row(part) is some(was)
          and was.fate is :waiting
          and is_delegate(old state, tx, was.board) {
        state.questions.row(part)?.fate is some(:answered(given)) and given.text == text
      }
    }
  }

  // What's only for others is left alone.
  claim if is_sound((old state).questions, (old state).shares) {
    every other: Text {
      if not carries((old state).questions, (old state).shares, other, id) {
        state.questions.row(other) == (old state).questions.row(other)
      }
    }
  }

  // No answer is replaced, and no question is made.
  claim every key: Text {
    if (old state).questions.row(key)?.fate is not some(:waiting) {
      state.questions.row(key) == (old state).questions.row(key)
    }
  }

  _ = access.sign_as_delegate(state, tx, error.found(state.questions.get(id)).board)
  waiting = parts_of(state.questions, state.shares, id).waiting
  if waiting.is_empty() {
    fail error.conflict("that question has been answered", code: "already_answered")
  }

  parts = access.parts_to_answer(state, tx, waiting)
  for at, part in parts {
    invariant every key: Text {
      if parts[..at].has(key) {
        state.questions.row(key)?.fate is some(:answered(given)) and given.text == text
      } else {
        state.questions.row(key) == (old state).questions.row(key)
      }
    }

    answer(edit state, tx, part, text)
  }
}

// Fails unless the question is waiting in an inbox that the caller is a delegate for.
fn sign_for(state: State, tx: Tx, id: Str) -> Signature {
  question = error.found(state.questions.get(id))
  signature = access.sign_as_delegate(state, tx, question.board)
  if question.fate is not :waiting {
    fail error.conflict("that question has already left the inbox", code: "not_waiting")
  }

  signature
}

// Makes a question that inherits its sources' supporters, and the longest of their waits.
fn derive(
  state: State,
  sources: [QuestionId],
  step: Step,
  signature: Signature,
  text: QuestionText,
) -> Question {
  claim if is_sound(state.questions, state.shares) {
    result.supporters == backers(state.questions, state.shares, state.supports, sources).size()
  }

  claim every id in sources {
    result.first_asked <= stored(state.questions, id).first_asked
  }

  waits = sources.map(id => stored(state.questions, id).first_asked)
  Question {
    text,
    board: signature.board,
    step,
    sources,
    signature,
    first_asked: waits.min() else panic("every step has a source"),
    supporters: count_supporters(state.questions, state.shares, state.supports, sources),
  }
}

// Makes each part out of `whole`, which is what a part for everyone would be.
fn draft_parts(
  questions: Questions,
  supports: Supports,
  whole: Question,
  parts: [Part],
  shares: [Frozen<Share>?],
) -> List<Question> {
  claim result.size == parts.size
  claim every at in 0..parts.size {
    is_draft(questions, supports, whole, result[at], shares.get(at) else none)
  }

  in_shares = in_any_share(shares)
  backing = backing_of(supports, in_shares)
  var drafts = List<Question>()
  for at, part in parts {
    var draft = Question { ..whole, text: part.text }
    if shares[at] is some(share) {
      draft.first_asked = oldest_wait(questions, share)
      draft.supporters = count_backing(backing, share.carried)
      proof support.backing_is_counted(backing, supports, in_shares, share.carried)
    }

    drafts.push(draft)
  }

  drafts
}

// A part with a share has its own supporters and wait, and any other has those of `whole`.
spec fn is_draft(
  questions: Questions,
  supports: Supports,
  whole: Question,
  draft: Question,
  given: Frozen<Share>?,
) -> Bool {
  not is_blank(draft.text)
    and if given is some(share) {
      draft == Question {
        ..whole,
        text: draft.text,
        first_asked: draft.first_asked,
        supporters: draft.supporters,
      }
        and draft.supporters == direct_backers(supports, share.carried).size()
        and is_oldest_wait(questions, share, draft.first_asked)
    } else {
      draft == Question { ..whole, text: draft.text }
    }
}

fn in_any_share(shares: [Frozen<Share>?]) -> List<QuestionId> {
  claim every given in shares {
    if given is some(share) {
      every id in share.carried { result.has(id) }
    }
  }

  var ids = Set<QuestionId>()
  for at, given in shares {
    invariant every earlier in shares[..at] {
      if earlier is some(share) {
        every id in share.carried { ids.has(id) }
      }
    }

    if given is some(share) { ids.add_all(share.carried) }
  }

  ids.keys()
}

spec fn is_oldest_wait(questions: Questions, share: Share, since: Moment) -> Bool {
  (any id in share.carried {
    questions.row(id) is some(row) and row.step is :asked and row.first_asked == since
  })
    and every id in share.carried {
      if questions.row(id) is some(row) and row.step is :asked { since <= row.first_asked }
    }
}

fn oldest_wait(questions: Questions, share: Share) -> Moment {
  claim is_oldest_wait(questions, share, result)

  waits = share.carried.keys().filter_map(id => asked_at(questions, id))
  waits.min() else panic("every part is for an original")
}

fn add(edit state: State, edit tx: Tx, take question: Question) -> QuestionId {
  derived = state.questions.count_by(it => it.derived_in_week, (tx.user_id, week_of(tx.now)))
  if derived >= max_derived_in_week {
    fail error.conflict("you have written too many questions this week", code: "over_quota")
  }

  id = tx.new_id()
  state.questions.insert(id, question)
  id
}

fn retire(edit questions: Questions, id: Str, successors: List<QuestionId>) {
  _ = questions.update(id, question => { question.fate = :became(successors) })
}

fn retire_all(edit questions: Questions, ids: [QuestionId], successors: List<QuestionId>) {
  claim are_retired(old questions, questions, ids, successors)

  for at, id in ids {
    invariant are_retired(old questions, questions, ids[..at], successors)

    retire(edit questions, id, successors)
  }
}

// These questions have become `successors`, and nothing else has changed.
spec fn are_retired(
  before: Questions,
  after: Questions,
  ids: [QuestionId],
  successors: List<QuestionId>,
) -> Bool {
  every id: Text {
    if ids.has(id) and before.row(id) is some(was) {
      after.row(id) is some(now)
        and now.fate is :became(next)
        and next == successors
        and now == Question { ..was, fate: now.fate }
    } else {
      after.row(id) == before.row(id)
    }
  }
}

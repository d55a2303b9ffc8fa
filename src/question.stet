// A question as it's stored, and the ways to find one.
import unicode
import server/store
import ./board { BoardId, MemberId }
import ./week { Week, week_of }

pub type QuestionId = Text

pub type QuestionText = Text
  where not unicode.trim(it).is_empty(), "can't be blank", it.char_count() <= 1_000

// Who wrote something, from their seat on which board, and when.
pub data Signature { member: MemberId, name: Text, board: BoardId, at: Moment }

// How a question came to be.
pub type Step = asked

pub data Question {
  text: QuestionText,
  board: BoardId,
  step: Step,
  signature: Signature,
  supporters: Size,
}

pub data QuestionIndexes {
  asked_at_board: store.Index<BoardId>,
  asked_in_week: store.Index<(MemberId, Week)>,
}

pub QuestionIndexes is store.Indexes<QuestionId, Question> {
  fn add_keys(edit self, _id: QuestionId, question: Question) {
    week = week_of(question.signature.at)
    @asked_at_board.add(question.board)
    @asked_in_week.add((question.signature.member, week))
  }
}

pub type Questions = store.Table<QuestionId, Question, store.InMemory, QuestionIndexes>

// Looks up an id that came from the store, and not from a client.
pub fn stored(questions: Questions, id: Str) -> Question {
  questions.get(id) else panic("no question is ever removed")
}

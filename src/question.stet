// A question as it's stored, and the ways to find one.
import unicode
import server/store
import ./blank { is_blank }
import ./board { BoardId, MemberId }
import ./ranking { rank_key }
import ./week { Week, week_of }

pub type QuestionId = Text

pub type QuestionText = Text
  where not unicode.trim(it).is_empty(), "can't be blank", it.char_count() <= 1_000

pub type AnswerText = Text
  where not unicode.trim(it).is_empty(), "can't be blank", it.char_count() <= 8_000

// What a member may write. Saved rows may be older than this rule, so their types can't have it.
pub type NewQuestionText = QuestionText where not is_blank(it), "can't be blank"
pub type NewAnswerText = AnswerText where not is_blank(it), "can't be blank"

// Who wrote something, from their seat on which board, and when.
pub data Signature { member: MemberId, name: Text, board: BoardId, at: Moment }

// How a question came to be. One that's `sent` is the same words, in the inbox of the board above.
pub type Step = asked | reworded | combined | divided | sent

pub data Answer { text: AnswerText, signature: Signature }

// A question waits in its board's inbox until a delegate acts on it, which happens once.
pub type Fate = waiting | became(List<QuestionId>) | answered(Answer)

pub data Question {
  text: QuestionText,
  board: BoardId,
  step: Step,
  sources: List<QuestionId> = [],
  signature: Signature,
  first_asked: Moment,  // When the oldest original that it's for was asked, which starts its wait.
  supporters: Size,  // How many distinct growers are behind it, which support.stet keeps current.
  fate: Fate = :waiting,
}

pub fn Question.successors(self) -> List<QuestionId> {
  if @fate is :became(ids) { ids } else { [] }
}

// Questions with the same key go in the order of their ids, which rise with time. So a tie goes to
// the one that entered the inbox first.
pub type InboxKey = (BoardId, Int)

pub fn inbox_key(question: Question) -> InboxKey {
  (question.board, rank_key(question.supporters, question.first_asked))
}

pub data QuestionIndexes {
  inbox: store.Index<InboxKey>,
  asked_at_board: store.Index<BoardId>,
  asked_in_week: store.Index<(MemberId, Week)>,
  derived_in_week: store.Index<(MemberId, Week)>,
  sent_in_week: store.Index<(BoardId, Week)>,
}

pub QuestionIndexes is store.Indexes<QuestionId, Question> {
  fn add_keys(edit self, _id: QuestionId, question: Question) {
    if question.fate is :waiting { @inbox.add(inbox_key(question)) }

    week = week_of(question.signature.at)
    if question.step is :asked {
      @asked_at_board.add(question.board)
      @asked_in_week.add((question.signature.member, week))
    } else {
      @derived_in_week.add((question.signature.member, week))
    }

    if question.step is :sent { @sent_in_week.add((question.signature.board, week)) }
  }
}

pub type Questions = store.Table<QuestionId, Question, store.InMemory, QuestionIndexes>

// Looks up an id that came from the store, and not from a client.
pub fn stored(questions: Questions, id: Str) -> Question {
  questions.get(id) else panic("no question is ever removed")
}

// When a member asked this question, or none if it isn't an original.
pub fn time_asked(questions: Questions, id: Str) -> Moment? {
  claim result
    == if questions.row(id) is some(row) and row.step is :asked {
      some(row.first_asked)
    } else {
      none
    }

  question = try questions.get(id)
  if question.step is :asked { question.first_asked } else { none }
}

// How many questions a board has sent upward in the week of `moment`.
pub fn sent_in_week(questions: Questions, board: Str, moment: Moment) -> Int {
  // The rule on limits counts by this too, so it wouldn't notice if the index missed a question.
  spec sent = questions.contents().filter((_, question) => {
    question.step is :sent
      and question.signature.board == board
      and week_of(question.signature.at) == week_of(moment)
  })

  claim result == min(sent.size(), 1 << 50)  // The store counts no higher.

  questions.count_by(it => it.sent_in_week, (board, week_of(moment)))
}

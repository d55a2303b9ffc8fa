// How questions are shown to clients. These are apart from the stored types, so that a field added
// to one of those isn't sent by accident.
import json { Json }
import server/http { Created, Reply, Response }
import ../board { BoardId, Tier }
import ../inbox { inbox_size, rank_in_inbox }
import ../question { Answer, Question, QuestionId, Signature, Step, stored }
import ../state { State }

pub data SignatureView { name: Text, board: BoardId, at: Moment }

fn SignatureView.new(signature: Signature) -> SignatureView {
  SignatureView { name: signature.name, board: signature.board, at: signature.at }
}

pub data AnswerView { text: Text, by: SignatureView }

fn AnswerView.new(answer: Answer) -> AnswerView {
  AnswerView { text: answer.text, by: SignatureView(answer.signature) }
}

// Where a question is waiting.
pub data Position { board: BoardId, board_name: Text, tier: Tier, rank: Int, out_of: Int }

fn Position.new(state: State, id: Str, question: Question) -> Position {
  board = state.board(question.board)
  Position {
    board: question.board,
    board_name: board.name,
    tier: board.tier,
    rank: rank_in_inbox(state.questions, id, question),
    out_of: inbox_size(state.questions, question.board),
  }
}

pub data QuestionView is Json {
  id: QuestionId,
  text: Text,
  step: Step,
  sources: List<QuestionId>,
  by: SignatureView,
  first_asked: Moment,
  supporters: Int,
  position: Position?,
  became: List<QuestionId>,
  answer: AnswerView?,
}

pub fn QuestionView.new(state: State, id: Str) -> QuestionView {
  // A question shows its position for just as long as it waits, and then its answer or successors.
  claim state.questions.row(id) is some(row)
    and result.supporters == row.supporters
    and match row.fate {
      :waiting => result.answer is none
        and result.position is some(position)
        and position.board == row.board
        and position.rank == rank_in_inbox(state.questions, id, row)
        and position.out_of == inbox_size(state.questions, row.board)
      :became(ids) => result.answer is none and result.position is none and result.became == ids
      :answered(given) => result.position is none and result.answer?.text == given.text
    }

  question = stored(state.questions, id)
  QuestionView {
    id,
    text: question.text,
    step: question.step,
    sources: question.sources,
    by: SignatureView(question.signature),
    first_asked: question.first_asked,
    supporters: question.supporters,
    position: if question.fate is :waiting { Position(state, id, question) } else { none },
    became: question.successors(),
    answer: if question.fate is :answered(answer) { AnswerView(answer) } else { none },
  }
}

pub fn respond_created(state: State, id: Str) -> Response {
  Created(QuestionView(state, id)).respond()
}

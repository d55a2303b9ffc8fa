// How questions are shown to clients. These are apart from the stored types, so that a field added
// to one of those isn't sent by accident.
import json { Json }
import server/http { Created, Reply, Response }
import ../board { BoardId }
import ../question { Question, QuestionId, Signature, Step, stored }
import ../state { State }

pub data SignatureView { name: Text, board: BoardId, at: Moment }

fn SignatureView.new(signature: Signature) -> SignatureView {
  SignatureView { name: signature.name, board: signature.board, at: signature.at }
}

pub data QuestionView is Json {
  id: QuestionId,
  text: Text,
  step: Step,
  by: SignatureView,
  supporters: Int,
}

pub fn QuestionView.new(state: State, id: Str) -> QuestionView {
  question = stored(state.questions, id)
  QuestionView {
    id,
    text: question.text,
    step: question.step,
    by: SignatureView(question.signature),
    supporters: question.supporters,
  }
}

pub fn respond_created(state: State, id: Str) -> Response {
  Created(QuestionView(state, id)).respond()
}

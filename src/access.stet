// Who may do what. Handlers ask here, and don't test the caller themselves.
import error
import server/http { SignedIn }
import server/saved_state { Tx }
import ./board { office_role }
import ./question { QuestionId, Signature, stored }
import ./state { State }

// Everyone on a local board may ask and second there, including its delegates.
pub fn sign_as_grower(state: State, tx: Tx, board: Str) -> Signature {
  tier = error.found(state.boards.get(board)).tier
  if tier is :local and state.seats.get((board, tx.user_id)) is some(seat) {
    return Signature { member: tx.user_id, name: seat.name, board, at: tx.now }
  }

  fail error.forbidden("only a local board's own growers may do that", code: "not_a_grower")
}

// A second that was given can be withdrawn with no seat. Anyone else is treated as if giving one.
pub fn permit_withdrawing(state: State, tx: Tx, id: Str) {
  if state.supports.get((id, tx.user_id)) is some(:seconded) { return }
  _ = sign_as_grower(state, tx, error.found(state.questions.get(id)).board)
}

pub fn sign_as_delegate(state: State, tx: Tx, board: Str) -> Signature {
  if state.seats.get((board, tx.user_id)) is some(seat) and seat.role is :delegate {
    return Signature { member: tx.user_id, name: seat.name, board, at: tx.now }
  }

  fail error.forbidden("only the board's own delegates may do that", code: "not_a_delegate")
}

pub spec fn is_delegate(state: State, tx: Tx, board: Str) -> Bool {
  state.seats.row((board, tx.user_id))?.role is some(:delegate)
}

// Of these parts, those at the boards where the caller is a delegate. Fails if there are none.
pub fn parts_to_answer(state: State, tx: Tx, parts: [QuestionId]) -> List<QuestionId> {
  claim if succeeds {
    every part: Text {
      result.has(part)
        == (parts.has(part)
          and state.questions.row(part) is some(row)
          and is_delegate(state, tx, row.board))
    }
  }

  own = parts.filter(part => {
    state.seats.get((stored(state.questions, part).board, tx.user_id))?.role == :delegate
  })

  if own.is_empty() {
    fail error.forbidden("what's still waiting is in another board's inbox", code: "not_a_delegate")
  }

  own
}

// The office, and anyone with a seat, may read all of the cooperative's business.
pub fn permit_reading(state: State, caller: SignedIn<Text>) {
  if caller.role < office_role and state.seats.count_by(it => it.member, caller.id) == 0 {
    fail error.forbidden("you have no seat on any board", code: "no_seat")
  }
}

pub fn permit_reading_board(state: State, caller: SignedIn<Text>, board: Str) {
  permit_reading(state, caller)
  if not state.boards.has(board) { fail error.not_found() }
}

// Its asker can follow a question even after they've lost their seat.
pub fn permit_reading_question(state: State, caller: SignedIn<Text>, id: Str) {
  if state.supports.get((id, caller.id)) is some(:asked) { return }
  permit_reading(state, caller)
  if not state.questions.has(id) { fail error.not_found() }
}

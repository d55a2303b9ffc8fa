// Who may do what. Handlers ask here, and don't test the caller themselves.
import error
import server/http { SignedIn }
import ./board { office_role }
import ./state { State }

// The office, and anyone with a seat, may read all of the cooperative's business.
fn is_insider(state: State, caller: SignedIn<Text>) -> Bool {
  caller.role >= office_role or state.seats.count_by(it => it.member, caller.id) > 0
}

pub fn permit_reading_board(state: State, caller: SignedIn<Text>, board: Str) {
  if not is_insider(state, caller) { fail no_seat() }
  if not state.boards.has(board) { fail error.not_found() }
}

fn no_seat() -> error.Error {
  error.forbidden("you have no seat on any board", code: "no_seat")
}

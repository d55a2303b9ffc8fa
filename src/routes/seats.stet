// The routes that say who sits on which board.
import error
import json { Json }
import server/http { Request, Response, SignedIn, Staff }
import server/verbs { Verbs }
import ../access
import ../board { BoardId, Role, Seat }
import ../state { database }
import ./paging { Page, Wanted }

pub fn add_routes(edit router: http.Router<Text>) {
  router.read("GET /me/seats", list_own)
  router.read("GET /boards/:id/seats", list)
  router.write("PUT /boards/:id/seats/:name", give)
  router.write("DELETE /boards/:id/seats/:name", take_away)
}

data SeatView is Json { board: BoardId, name: Text, role: Role }

fn SeatView.new(board: Str, seat: Seat) -> SeatView {
  SeatView { board, name: seat.name, role: seat.role }
}

fn list_own(caller: SignedIn<Text>, request: Request, wanted: Wanted) -> Page<SeatView> {
  database.read(request, state => {
    rows = state.seats.all_with_key(it => it.member, caller.id)
    paging.of_rows(rows.page(wanted.from, wanted.limit, (key, seat) => SeatView(key.0, seat)))
  })
}

fn list(caller: SignedIn<Text>, request: Request, id: Str, wanted: Wanted) -> Page<SeatView> {
  database.read(request, state => {
    access.permit_reading_board(state, caller, id)
    rows = state.seats.all().under(id)
    paging.of_rows(rows.page(wanted.from, wanted.limit, (_, seat) => SeatView(id, seat)))
  })
}

data NewSeat is Json { role: Role }

fn give(caller: Staff<Text>, request: Request, id: Str, name: Str, new: NewSeat) -> Response {
  database.write(request, caller, (state, tx) => {
    board = error.found(state.boards.get(id))
    member = error.found(tx.members.by_name(name))
    if new.role is :grower and board.tier is not :local {
      fail error.conflict("growers sit on local boards", code: "not_a_local_board")
    }

    seat = Seat { name: member.name, role: new.role }
    state.seats.put((id, member.id), seat)
    http.json_of(200, SeatView(id, seat))
  })
}

fn take_away(caller: Staff<Text>, request: Request, id: Str, name: Str) -> Response {
  database.write(request, caller, (state, tx) => {
    member = error.found(tx.members.by_name(name))
    if not state.seats.has((id, member.id)) { fail error.not_found() }
    state.seats.remove((id, member.id))
    tx.withhold_stored_responses(member.id)
    http.empty(204)
  })
}

// The routes by which the office sets up the boards.
import error
import json { Json }
import server/http { Created, Reply, Request, Response, SignedIn, Staff }
import server/verbs { Verbs }
import ../board {
  Board, BoardId, NewBoardName, Tier, Uplink, WeeklyLimit, no_board_above, tier_below,
}
import ../state { State, database }
import ./paging { Page, Wanted }

pub fn add_routes(edit router: http.Router<Text>) {
  router.read("GET /boards", list)
  router.write("POST /boards", create)
  router.write("PUT /boards/:id/limit", set_limit)
}

data BoardView is Json { id: BoardId, name: Text, tier: Tier, parent: BoardId?, weekly_limit: Int? }

fn BoardView.new(id: Str, board: Board) -> BoardView {
  BoardView {
    id,
    name: board.name,
    tier: board.tier,
    parent: board.uplink?.parent,
    weekly_limit: board.uplink?.weekly_limit,
  }
}

fn list(_: SignedIn<Text>, request: Request, wanted: Wanted) -> Page<BoardView> {
  database.read(request, state => {
    paging.of_rows(
      state.boards.all().page(wanted.from, wanted.limit, (id, board) => BoardView(id, board))
    )
  })
}

data NewBoard is Json { name: NewBoardName, parent: BoardId?, weekly_limit: WeeklyLimit? }

// A board's tier follows from its parent's.
fn NewBoard.placed_in(self, state: State) -> Board {
  parent = @parent else {
    error.check(@weekly_limit is none, "a board with no parent can't have a weekly_limit")
    if state.boards.size() > 0 {
      fail error.conflict("there is already a national board", code: "national_board_exists")
    }

    return Board { name: @name, tier: :national, uplink: none }
  }

  weekly_limit = error.check_field("weekly_limit", @weekly_limit, "is needed")
  above = error.check_field("parent", state.boards.get(parent), "isn't a board")
  tier = error.check_field("parent", tier_below(above.tier), "can't be a local board")
  Board { name: @name, tier, uplink: Uplink { parent, weekly_limit } }
}

fn create(caller: Staff<Text>, request: Request, new: NewBoard) -> Response {
  database.write(request, caller, (state, tx) => {
    (id, board) = (tx.new_id(), new.placed_in(state))
    state.boards.insert(id, board)
    Created(BoardView(id, board)).respond()
  })
}

data NewLimit is Json { weekly_limit: WeeklyLimit }

fn set_limit(caller: Staff<Text>, request: Request, id: Str, new: NewLimit) -> Response {
  database.write(request, caller, (state, _) => {
    var board = error.found(state.boards.get(id))
    uplink = board.uplink else fail no_board_above()
    board.uplink = Uplink { ..uplink, weekly_limit: new.weekly_limit }
    state.boards.put(id, board)
    http.json_of(200, BoardView(id, board))
  })
}

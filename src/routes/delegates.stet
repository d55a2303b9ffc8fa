// The routes by which delegates work through a board's inbox.
import server/http { Request, SignedIn }
import server/verbs { Verbs }
import ../access
import ../state { database }
import ./paging { Page, Wanted }
import ./views { QuestionView }

pub fn add_routes(edit router: http.Router<Text>) {
  router.read("GET /boards/:id/inbox", list_inbox)
}

fn list_inbox(
  caller: SignedIn<Text>,
  request: Request,
  id: Str,
  wanted: Wanted,
) -> Page<QuestionView> {
  database.read(request, state => {
    access.permit_reading_board(state, caller, id)
    rows = state.questions.all_by(it => it.inbox).under(id)
    paging.of_rows(rows.page(wanted.from, wanted.limit, (key, _) => QuestionView(state, key)))
  })
}

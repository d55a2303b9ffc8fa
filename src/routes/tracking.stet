// The routes that show what has become of a question.
import json { Json }
import server/http { Request, SignedIn }
import server/verbs { Verbs }
import ../access
import ../progress { Status, parts_of }
import ../state { State, database }
import ./paging { Page, Wanted }
import ./views { QuestionView }

pub fn add_routes(edit router: http.Router<Text>) {
  router.read("GET /questions/:id", show)
  router.read("GET /me/questions", list_asked)
  router.read("GET /me/seconds", list_seconded)
}

data Report is Json {
  question: QuestionView,
  status: Status,
  parts_answered: Int,
  parts_waiting: Int,
  parts: Page<QuestionView>,
}

// In a list of reports, each has this many of its parts. Its own route goes on from their `next`.
const first_parts = Wanted { limit: 5 }

fn Report.new(state: State, id: Str, wanted: Wanted) -> Report {
  parts = parts_of(state.questions, id)
  Report {
    question: QuestionView(state, id),
    status: parts.status(),
    parts_answered: parts.answered.size,
    parts_waiting: parts.waiting.size,
    parts: paging.of_ids(parts.answered + parts.waiting, wanted, part => QuestionView(state, part)),
  }
}

fn show(caller: SignedIn<Text>, request: Request, id: Str, wanted: Wanted) -> Report {
  database.read(request, state => {
    access.permit_reading_question(state, caller, id)
    Report(state, id, wanted)
  })
}

fn list_asked(caller: SignedIn<Text>, request: Request, wanted: Wanted) -> Page<Report> {
  database.read(request, state => {
    rows = state.supports.all_with_key(it => it.asker, caller.id).reversed()
    paging.of_rows(
      rows.page(wanted.from, wanted.limit, (key, _) => Report(state, key.0, first_parts))
    )
  })
}

fn list_seconded(caller: SignedIn<Text>, request: Request, wanted: Wanted) -> Page<Report> {
  database.read(request, state => {
    access.permit_reading(state, caller)
    rows = state.supports.all_with_key(it => it.seconder, caller.id).reversed()
    paging.of_rows(
      rows.page(wanted.from, wanted.limit, (key, _) => Report(state, key.0, first_parts))
    )
  })
}

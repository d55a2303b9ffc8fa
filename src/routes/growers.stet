// The routes by which growers ask and second.
import json { Json }
import server/http { Request, Response, SignedIn }
import server/rules
import server/verbs { Verbs }
import ../access
import ../asking
import ../question { NewQuestionText }
import ../state { database }
import ./paging { Page, Wanted }
import ./views { QuestionView, respond_created }

pub fn add_routes(edit router: http.Router<Text>) {
  router.write("POST /boards/:id/questions", post_question)
  router.read("GET /boards/:id/questions", list_asked)
  router.write("PUT /questions/:id/second", put_second)
  router.write("DELETE /questions/:id/second", delete_second)
}

data NewQuestion is Json { text: NewQuestionText }

fn post_question(caller: SignedIn<Text>, request: Request, id: Str, new: NewQuestion) -> Response {
  database.write(request, caller, (state, tx) => {
    asked = asking.ask(edit state, edit tx, id, new.text)
    respond_created(state, asked)
  })
}

// Lists what a board's growers have asked, in their own words, newest first.
fn list_asked(
  caller: SignedIn<Text>,
  request: Request,
  id: Str,
  wanted: Wanted,
) -> Page<QuestionView> {
  database.read(request, state => {
    access.permit_reading_board(state, caller, id)
    rows = state.questions.all_with_key(it => it.asked_at_board, id).reversed()
    paging.of_rows(rows.page(wanted.from, wanted.limit, (key, _) => QuestionView(state, key)))
  })
}

// These two are safe to repeat, and no quota limits them, so they keep no reply under a key.
fn put_second(caller: SignedIn<Text>, request: Request, id: Str) -> Response {
  database.write(request, rules.caller(caller).ignore_idempotency_key(), (state, tx) => {
    asking.second(edit state, tx, id)
    http.json_of(200, QuestionView(state, id))
  })
}

fn delete_second(caller: SignedIn<Text>, request: Request, id: Str) -> Response {
  database.write(request, rules.caller(caller).ignore_idempotency_key(), (state, tx) => {
    asking.withdraw_second(edit state, tx, id)
    http.json_of(200, QuestionView(state, id))
  })
}

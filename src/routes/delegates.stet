// The routes by which delegates work through a board's inbox.
import json { Json }
import server/http { Created, Reply, Request, Response, SignedIn }
import server/verbs { Verbs }
import ../access
import ../delegating { ToCombine }
import ../dividing { Named, Part, PerPart }
import ../inbox { inbox_of }
import ../question { NewAnswerText, NewQuestionText, sent_in_week }
import ../state { database }
import ./paging { Wanted }
import ./tracking { Report }
import ./views { QuestionView, respond_created }

pub fn add_routes(edit router: http.Router<Text>) {
  router.read("GET /boards/:id/inbox", list_inbox)
  router.write("POST /questions/:id/answer", post_answer)

  // These need more time. The first may answer thousands of parts, and the others count all of a
  // question's supporters, which at the national board may be most of the cooperative.
  router.with(http.Options { cpu: 1s }, group => {
    group.write("POST /questions/:id/answer-all", post_answer_all)
    group.write("POST /questions/:id/reword", post_reword)
    group.write("POST /questions/combine", post_combine)
    group.write("POST /questions/:id/send", post_send)

    // This has room for 5,000 ids in all, beside 20 of the longest texts.
    group.with(http.Options { max_body: 512 << 10 }, large => {
      large.write("POST /questions/:id/divide", post_divide)
    })
  })
}

data Inbox is Json {
  weekly_limit: Int?,
  sent_this_week: Int,
  items: List<QuestionView>,
  next: Text?,
}

fn list_inbox(caller: SignedIn<Text>, request: Request, id: Str, wanted: Wanted) -> Inbox {
  now = Clock.now()
  database.read(request, state => {
    access.permit_reading_board(state, caller, id)
    rows = inbox_of(state.questions, id)
    page = rows.page(wanted.from, wanted.limit, (key, _) => QuestionView(state, key))
    Inbox {
      weekly_limit: state.board(id).uplink?.weekly_limit,
      sent_this_week: sent_in_week(state.questions, id, now),
      items: page.items,
      next: page.next,
    }
  })
}

data Rewording is Json { text: NewQuestionText }

fn post_reword(caller: SignedIn<Text>, request: Request, id: Str, body: Rewording) -> Response {
  database.write(request, caller, (state, tx) => {
    reworded = delegating.reword(edit state, edit tx, id, body.text)
    respond_created(state, reworded)
  })
}

data Combination is Json { questions: ToCombine, text: NewQuestionText }

fn post_combine(caller: SignedIn<Text>, request: Request, body: Combination) -> Response {
  database.write(request, caller, (state, tx) => {
    combined = delegating.combine(edit state, edit tx, body.questions, body.text)
    respond_created(state, combined)
  })
}

data NamedPart { text: NewQuestionText, named: Named }
NamedPart is Json { named as "for" }

type NewPart = plain(NewQuestionText) | named(NamedPart)
NewPart is Json { tag = :untagged }

// A plain text is for everyone, so it's as if it named the divided question.
fn NewPart.of(self, divided: Str) -> Part {
  match self {
    :plain(text) => Part { text, named: [divided] }
    :named(part) => Part { text: part.text, named: part.named }
  }
}

data Division is Json { parts: PerPart<NewPart> }
data Divided is Json { parts: List<QuestionView> }

fn post_divide(caller: SignedIn<Text>, request: Request, id: Str, body: Division) -> Response {
  database.write(request, caller, (state, tx) => {
    parts = dividing.divide(edit state, edit tx, id, body.parts.map(part => part.of(id)))
    Created(Divided { parts: parts.map(part => QuestionView(state, part)) }).respond()
  })
}

fn post_send(caller: SignedIn<Text>, request: Request, id: Str) -> Response {
  database.write(request, caller, (state, tx) => {
    sent = delegating.send_up(edit state, edit tx, id)
    respond_created(state, sent)
  })
}

data NewAnswer is Json { text: NewAnswerText }

fn post_answer(caller: SignedIn<Text>, request: Request, id: Str, new: NewAnswer) -> Response {
  database.write(request, caller, (state, tx) => {
    delegating.answer(edit state, tx, id, new.text)
    http.json_of(200, QuestionView(state, id))
  })
}

fn post_answer_all(caller: SignedIn<Text>, request: Request, id: Str, new: NewAnswer) -> Response {
  database.write(request, caller, (state, tx) => {
    delegating.answer_all(edit state, tx, id, new.text)
    http.json_of(200, Report(state, id, Wanted {}))
  })
}

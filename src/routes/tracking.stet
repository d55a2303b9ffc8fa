// The routes that show what has become of a question.
import format { Flat }
import json { Json }
import server/http { Request, SignedIn }
import server/verbs { Verbs }
import ../access
import ../carrying { carriers_of, originals_of }
import ../lineage { reach_back }
import ../progress { Status, is_fully_answered, parts_of }
import ../question { QuestionId, stored }
import ../state { State, database }
import ../support { asked_by }
import ../wording { Change }
import ./paging { Page, Wanted }
import ./views { QuestionView }

pub fn add_routes(edit router: http.Router<Text>) {
  router.read("GET /questions/:id", show)
  router.read("GET /questions/:id/history", list_history)
  router.read("GET /questions/:id/ancestry", list_ancestry)
  router.read("GET /questions/:id/askers", list_originals)
  router.read("GET /me/questions", list_asked)
  router.read("GET /me/seconds", list_seconded)
}

// A question, with how its words differ from those of an earlier one.
data Compared is Json {
  question: Flat<QuestionView>,
  compared_with: QuestionId,
  changes: List<Change>,
}

fn Compared.new(state: State, id: Str, earlier: Str) -> Compared {
  question = QuestionView(state, id)
  changes = wording.changes(stored(state.questions, earlier).text, question.text)
  Compared { question: Flat(question), compared_with: earlier, changes }
}

pub data Report is Json {
  question: QuestionView,
  status: Status,
  parts_answered: Int,
  parts_waiting: Int,
  parts: Page<Compared>,
}

// In a list of reports, each has this many of its parts. Its own route goes on from their `next`.
const first_parts = Wanted { limit: 5 }

pub fn Report.new(state: State, id: Str, wanted: Wanted) -> Report {
  // A report says `answered` just when every part has an answer.
  claim if state.is_valid() {
    (result.status is :answered) == is_fully_answered(state.questions, state.shares, id)
  }

  claim if state.is_valid() {
    (result.parts_waiting == 0) == is_fully_answered(state.questions, state.shares, id)
  }

  claim if state.is_valid() { result.parts_answered + result.parts_waiting > 0 }

  parts = parts_of(state.questions, state.shares, id)
  Report {
    question: QuestionView(state, id),
    status: parts.status(),
    parts_answered: parts.answered.size,
    parts_waiting: parts.waiting.size,
    parts: paging.of_parts(state, id, parts.answered + parts.waiting, wanted, part => {
      Compared(state, part, id)
    }),
  }
}

fn show(caller: SignedIn<Text>, request: Request, id: Str, wanted: Wanted) -> Report {
  database.read(request, state => {
    access.permit_reading_question(state, caller, id)
    Report(state, id, wanted)
  })
}

// Lists every later question that carries this one, oldest first.
fn list_history(
  caller: SignedIn<Text>,
  request: Request,
  id: Str,
  wanted: Wanted,
) -> Page<Compared> {
  database.read(request, state => {
    access.permit_reading_question(state, caller, id)
    line = carriers_of(state.questions, state.shares, [id])
    paging.of_ids(line.keys().filter(step => step != id), wanted, step => {
      // A combined question has other people's sources too.
      sources = stored(state.questions, step).sources
      Compared(
        state,
        step,
        sources.first_where(source => line.has(source)) else panic("links go both ways"),
      )
    })
  })
}

// Lists every question that this one came from, oldest first.
fn list_ancestry(
  caller: SignedIn<Text>,
  request: Request,
  id: Str,
  wanted: Wanted,
) -> Page<QuestionView> {
  database.read(request, state => {
    access.permit_reading_question(state, caller, id)
    ancestors = reach_back(state.questions, stored(state.questions, id).sources)
    paging.of_ids(ancestors.keys(), wanted, ancestor => QuestionView(state, ancestor))
  })
}

// Lists the originals that a question is for, oldest first.
fn list_originals(
  caller: SignedIn<Text>,
  request: Request,
  id: Str,
  wanted: Wanted,
) -> Page<QuestionView> {
  database.read(request, state => {
    access.permit_reading_question(state, caller, id)
    originals = originals_of(state.questions, state.shares, id)
    paging.of_ids(originals.keys(), wanted, original => QuestionView(state, original))
  })
}

fn list_asked(caller: SignedIn<Text>, request: Request, wanted: Wanted) -> Page<Report> {
  database.read(request, state => {
    rows = asked_by(state.supports, caller.id)
    paging.of_rows(
      rows.page(wanted.from, wanted.limit, (key, _) => Report(state, key.0, first_parts))
    )
  })
}

fn list_seconded(caller: SignedIn<Text>, request: Request, wanted: Wanted) -> Page<Report> {
  database.read(request, state => {
    access.permit_reading(state, caller)
    rows = state.supports.all_with_key(it => it.seconder, caller.id).reversed()
    paging.of_rows(
      rows.page(wanted.from, wanted.limit, (key, _) => Report(state, key.0, first_parts))
    )
  })
}

// Answering all of a question's parts in one request, through the real server.
import tasks
import server/scenarios { Reply, kill, start }
import ./creek { Creek, with_creek }
import ./scenes {
  answer, answer_all, ask, column, combine, created, divide, divide_for, refusal, reword, send_up,
  with_cooperative,
}

with scenarios

// A report's status, and how many of its parts are answered and waiting.
fn progress(report: Reply) -> (Text, Int, Int) {
  (report.text_at("status"), report.int_at("parts_answered"), report.int_at("parts_waiting"))
}

fn of_parts(report: Reply, field: Str) -> List<Text> { column(report, "parts.items", field) }

// Where a question is waiting, as in "Creek: 1 of 2".
fn Creek.position(self, id: Str) -> Text {
  report = @report(id)
  at = "question.position"
  place = "{report.int_at("{at}.rank")} of {report.int_at("{at}.out_of")}"
  "{report.text_at("{at}.board_name")}: {place}"
}

test "answering all of a reworded question answers its new wording" {
  with_creek(creek => {
    (coop, a) = (creek.coop, creek.a)
    r = created(reword(creek.dee, a, "Why is drying dear?"))
    expect refusal(answer(creek.dee, a, "Propane is up.")) == "409 not_waiting"

    reply = answer_all(creek.dee, a, "Propane is up.")
    expect reply.status() == 200 and reply.body == creek.report(a).body
    expect progress(reply) == ("answered", 1, 0) and of_parts(reply, "id") == [r]
    expect of_parts(reply, "answer.text") == ["Propane is up."]
    expect of_parts(reply, "answer.by.name") == ["dee"]
    expect of_parts(reply, "answer.by.board") == [coop.creek]

    expect not reply.json_at("question").contains(`"answer"`)
    expect column(creek.ann.get("/questions/{a}/history"), "items", "id") == [r]
    expect coop.inbox(coop.creek).is_empty()
  })
}

test "a part that has an answer keeps it, and an answered question can't be answered again" {
  with_creek(creek => {
    parts = divide(creek.dee, creek.a, ["P?", "Q?", "R?"])
    expect answer(creek.dee, parts[0], "First.").status() == 200
    reply = answer_all(creek.dee, creek.a, "The rest.")
    expect progress(reply) == ("answered", 3, 0)
    expect of_parts(reply, "answer.text") == ["First.", "The rest.", "The rest."]

    kill()
    start([])
    for id in [creek.a] + parts {
      expect refusal(answer_all(creek.dee, id, "Again.")) == "409 already_answered"
    }

    expect creek.report(creek.a).body == reply.body
  })
}

test "a shared part is answered for all its askers, and one that's only for others is left" {
  with_creek(creek => {
    b = creek.ask_b()
    parts = divide_for(creek.dee, creek.bundle(b), [[creek.a], [b], none])
    reply = answer_all(creek.dee, creek.a, "In May.")
    expect progress(reply) == ("answered", 2, 0) and of_parts(reply, "id") == [parts[0], parts[2]]
    expect of_parts(reply, "answer.text") == ["In May.", "In May."]
    expect progress(creek.report(b)) == ("partly_answered", 1, 1)

    // Bob's waiting part doesn't make Ann's question one that can be answered again.
    expect refusal(answer_all(creek.dee, creek.a, "In June.")) == "409 already_answered"
    expect creek.position(parts[1]) == "Creek: 1 of 1"
  })
}

test "a regional delegate answers all of one part of a bundle" {
  with_creek(creek => {
    b = creek.ask_b()
    u = created(send_up(creek.dee, creek.bundle(b)))
    q = divide_for(creek.rae, u, [[creek.a], [b]])[1]
    halves = divide(creek.rae, q, ["When?", "How many?"])

    reply = answer_all(creek.rae, q, "In May.")
    expect of_parts(reply, "id") == halves
    expect of_parts(reply, "answer.text") == ["In May.", "In May."]
    expect of_parts(reply, "answer.by.name") == ["rae", "rae"]
    expect of_parts(reply, "answer.by.board") == List.filled(2, creek.coop.plains)
    expect column(creek.bob.get("/me/questions"), "items", "status") == ["answered"]
    expect progress(creek.report(creek.a)) == ("unanswered", 0, 1)
    expect progress(creek.report(u)) == ("partly_answered", 2, 1)
  })
}

test "a part that's reached by two paths is answered once, and a waiting question is its own part" {
  with_creek(creek => {
    z = created(combine(creek.dee, divide(creek.dee, creek.a, ["P?", "Q?"]), "Z?"))
    joined = answer_all(creek.dee, creek.a, "In May.")
    expect of_parts(joined, "id") == [z] and of_parts(joined, "answer.text") == ["In May."]

    b = ask(creek.bob, creek.coop.creek, "Rail cars?")
    alone = answer_all(creek.dee, b, "In June.")
    expect of_parts(alone, "id") == [b] and of_parts(alone, "answer.text") == ["In June."]
  })
}

test "only its board's delegates answer all of a question, and only with a proper answer" {
  with_creek(creek => {
    for other in [creek.ann, creek.rae, creek.coop.office] {
      expect refusal(answer_all(other, creek.a, "Mine.")) == "403 not_a_delegate"
    }

    for text in ["", " ", "\u{200b}", "é".repeat(8_001)] {
      expect answer_all(creek.dee, creek.a, text).status() == 400
    }

    expect answer_all(creek.dee, "nothing", "In May.").status() == 404
    expect creek.position(creek.a) == "Creek: 1 of 1"
    expect answer_all(creek.dee, creek.a, "é".repeat(8_000)).status() == 200
    expect refusal(answer_all(creek.rae, creek.a, "Mine.")) == "403 not_a_delegate"
  })
}

test "a part that was sent up is left for the delegates of the board that holds it" {
  with_creek(creek => {
    sent = created(send_up(creek.dee, divide(creek.dee, creek.a, ["P?", "Q?", "R?"])[0]))

    // Holding one of its parts doesn't make Rae a delegate of the question's own board.
    expect refusal(answer_all(creek.rae, creek.a, "Mine.")) == "403 not_a_delegate"

    expect progress(answer_all(creek.dee, creek.a, "In May.")) == ("partly_answered", 2, 1)
    expect refusal(answer_all(creek.dee, creek.a, "In May.")) == "403 not_a_delegate"
    expect creek.position(sent) == "Plains: 1 of 1"

    expect answer_all(creek.rae, sent, "In June.").status() == 200
    expect of_parts(creek.report(creek.a), "answer.text") == ["In May.", "In May.", "In June."]
  })
}

test "a delegate of two boards answers the parts at both, and signs each where it is" {
  with_creek(creek => {
    coop = creek.coop
    _ = created(send_up(creek.dee, divide(creek.dee, creek.a, ["P?", "Q?"])[0]))
    expect coop.seat("dee", coop.plains, "delegate").status() == 200
    reply = answer_all(creek.dee, creek.a, "In May.")
    expect progress(reply) == ("answered", 2, 0)
    expect of_parts(reply, "answer.by.board") == [coop.creek, coop.plains]
    expect creek.dee.get("/boards/{coop.creek}/inbox").int_at("sent_this_week") == 1
  })
}

test "parts beyond the report's first page are answered too" {
  with_creek(creek => {
    for half in divide(creek.dee, creek.a, ["P?", "Q?"]) {
      _ = divide(creek.dee, half, List.filled(20, "Part?"))
    }

    reply = answer_all(creek.dee, creek.a, "In May.")
    expect progress(reply) == ("answered", 40, 0) and reply.body == creek.report(creek.a).body
    expect creek.coop.inbox(creek.coop.creek).is_empty()
  })
}

// These two races do without `with_creek`, since a shorter scene is tried in more orders.
test "when delegates answer at the same time, no answer that was accepted is replaced" {
  with_cooperative(coop => {
    (dee, don) = (coop.delegate("dee", coop.creek), coop.delegate("don", coop.creek))
    (dot, a) = (coop.delegate("dot", coop.creek), ask(dee, coop.creek, "Drying?"))
    parts = divide(dee, a, ["P?", "Q?", "R?"])
    statuses = simulate(only: [], () => tasks.map_index(3, i => {
      reply = match i {
        0 => answer_all(dee, a, "Dee's.")
        1 => answer_all(don, a, "Don's.")
        else => answer(dot, parts[0], "Dot's.")
      }

      reply.status()
    }))

    expect statuses[..2].sorted() == [200, 409] and statuses[2] is 200 | 409
    rest = if statuses[0] == 200 { "Dee's." } else { "Don's." }
    first = if statuses[2] == 200 { "Dot's." } else { rest }
    expect of_parts(dee.get("/questions/{a}"), "answer.text") == [first, rest, rest]
  })
}

test "a part that's sent up at the same time is either answered or sent" {
  with_cooperative(coop => {
    (dee, don) = (coop.delegate("dee", coop.creek), coop.delegate("don", coop.creek))
    a = ask(dee, coop.creek, "Drying?")
    parts = divide(dee, a, ["P?", "Q?"])
    statuses = simulate(only: [], () => tasks.map_index(2, i => {
      reply = if i == 0 { answer_all(dee, a, "In May.") } else { send_up(don, parts[0]) }

      reply.status()
    }))

    left = progress(dee.get("/questions/{a}"))
    expect (statuses == [200, 409] and left == ("answered", 2, 0))
      or (statuses == [200, 201] and left == ("partly_answered", 1, 1))
  })
}

test "whatever fails, all the parts are answered or none is, and a retry succeeds" {
  set_time_limit(5m)
  with_creek(creek => {
    _ = divide(creek.dee, creek.a, ["P?", "Q?", "R?"])
    retrying = creek.dee.with_header("idempotency-key", "answer")
    reply = simulate(() => answer_all(retrying, creek.a, "In May."))

    left = progress(creek.report(creek.a))
    expect left == ("answered", 3, 0)
      or (left == ("unanswered", 0, 3) and reply.end is not :status(200))
    retried = answer_all(retrying, creek.a, "In May.")
    expect of_parts(retried, "answer.text") == List.filled(3, "In May.")
  })
}

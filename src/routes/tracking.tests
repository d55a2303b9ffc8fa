import random
import server/scenarios { TestClient, move_clock }
import ../scenes {
  answer, ask, column, combine, created, divide, refusal, reword, second, send_up, with_cooperative,
  withdraw,
}

with scenarios

test "each part's answer reaches every asker, and only the last makes a question answered" {
  with_cooperative(coop => {
    (ann, bo) = (coop.grower("ann", coop.creek), coop.grower("bo", coop.creek))
    (dee, rae) = (coop.delegate("dee", coop.creek), coop.delegate("rae", coop.plains))
    (both, rail) = (ask(ann, coop.creek, "Hours and freight?"), ask(bo, coop.creek, "Rail rates?"))
    expect second(dee, both).status() == 200
    parts = divide(dee, both, ["Hours?", "Freight?"])
    freight = created(combine(dee, [parts[1], rail], "Freight rates?"))
    national = created(send_up(rae, created(send_up(dee, freight))))
    expect ann.get("/questions/{both}").text_at("status") == "unanswered"

    expect refusal(answer(rae, national, "Not mine")) == "403 not_a_delegate"
    expect answer(coop.delegate("nat", coop.nation), national, "Down 4%.").status() == 200
    bos = bo.get("/me/questions")
    expect column(bos, "items", "status") == ["answered"]
    expect bos.text_at("items.0.parts.items.0.answer.text") == "Down 4%."
    expect refusal(second(ann, rail)) == "409 already_answered"

    anns = ann.get("/questions/{both}")
    expect anns.text_at("status") == "partly_answered"
    expect anns.int_at("parts_answered") == 1 and anns.int_at("parts_waiting") == 1
    expect anns.text_at("parts.items.0.position.board_name") == "Creek"
    expect anns.text_at("parts.items.1.answer.by.board") == coop.nation

    expect answer(dee, parts[0], "Six to ten.").status() == 200
    expect refusal(answer(dee, parts[0], "Never.")) == "409 not_waiting"
    expect ann.get("/questions/{both}").text_at("status") == "answered"
    expect column(dee.get("/me/seconds"), "items", "status") == ["answered"]
    expect coop.inbox(coop.creek).is_empty() and coop.inbox(coop.nation).is_empty()
  })
}

test "a question that's left behind shows its author its position, even once they have no seat" {
  with_cooperative(coop => {
    (ann, dee) = (coop.grower("ann", coop.creek), coop.delegate("dee", coop.creek))
    left = ask(ann, coop.creek, "Left")
    others = ["A", "B"].map(text => ask(dee, coop.creek, text))
    for id in others { expect second(ann, id).status() == 200 }
    expect ann.get("/me/questions").int_at("items.0.parts.items.0.position.rank") == 3

    _ = created(send_up(dee, others[0]))
    expect coop.unseat("ann", coop.creek).status() == 204
    expect ann.get("/me/questions").int_at("items.0.parts.items.0.position.rank") == 2
    expect ann.get("/questions/{left}").int_at("question.position.out_of") == 2
    expect refusal(ann.get("/questions/{others[1]}")) == "403 no_seat"
    expect refusal(ann.get("/me/seconds")) == "403 no_seat"
    expect dee.get("/questions/nothing").status() == 404
  })
}

test "parts beyond the first page still count, and can be paged to" {
  with_cooperative(coop => {
    dee = coop.delegate("dee", coop.creek)
    id = ask(dee, coop.creek, "Six things?")
    parts = divide(dee, id, ["A", "B", "C", "D", "E", "F"])
    for part in parts[..5] { expect answer(dee, part, "Yes.").status() == 200 }

    listed = dee.get("/me/questions")
    expect listed.text_at("items.0.status") == "partly_answered"
    rest = dee.get("/questions/{id}?from={listed.text_at("items.0.parts.next")}")
    expect column(rest, "parts.items", "text") == ["F"] and not rest.contains("next")
  })
}

test "a made-up cursor gets the first page, and a real one goes on after its part is replaced" {
  with_cooperative(coop => {
    dee = coop.delegate("dee", coop.creek)
    a = ask(coop.grower("ann", coop.creek), coop.creek, "Drying and rail?")
    halves = divide(dee, a, ["Drying?", "Rail?"])
    (p, q) = (halves[0], halves[1])
    for path in [a, "{a}/history", "{p}/ancestry", "{p}/askers"] {
      expect dee.get("/questions/{path}?from=null").body == dee.get("/questions/{path}").body
    }

    first = dee.get("/questions/{a}?limit=1")
    expect column(first, "parts.items", "id") == [p]
    r = created(reword(dee, p, "Dryers?"))
    rest = dee.get("/questions/{a}?from={first.text_at("parts.next")}")
    expect column(rest, "parts.items", "id") == [q, r]
  })
}

// One of a question's lists. `page` is where a reply has its `items` and `next`.
data Paged { path: Text, page: Text = "", given: Set<Text> = Set() }

fn Paged.ids(self, reader: TestClient, from: Str) -> List<Text> {
  column(reader.get("/questions/{@path}?limit=100&from={from}"), "{@page}items", "id")
}

// Reads the list an item at a time, and remembers each `next` that it's given.
fn Paged.collect_cursors(edit self, reader: TestClient) {
  var from = ""
  for _ in 1..@ids(reader, "").size {
    from = reader.get("/questions/{@path}?limit=1&from={from}").text_at("{@page}next")
    @given.add(from)
  }
}

// Takes some step with the first few questions that are `waiting`, and returns those that it makes.
fn take_step(dee: TestClient, edit waiting: List<Text>, kind: Int) -> List<Text> {
  id = waiting.remove(0)
  match kind {
    0 => [created(reword(dee, id, "How?"))]
    1 | 2 if not waiting.is_empty() => [created(combine(dee, [id, waiting.remove(0)], "Both?"))]
    else => divide(dee, id, ["One?", "Two?"])
  }
}

test "a list goes on from each cursor that it ever gave, and starts over for any other" (
  seed: u32,
) {
  set_time_limit(120s)
  with_cooperative(coop => {
    dee = coop.delegate("dee", coop.creek)
    var ids = ["A", "B", "C"].map(text => ask(dee, coop.creek, text))
    var waiting = copy ids, rng = random.new(seed)
    var lists: List<Paged> = [
      Paged { path: ids[1], page: "parts." },
      Paged { path: "{ids[1]}/history" },
    ]
    for _ in 0..7 {
      rng.shuffle(edit waiting)
      made = take_step(dee, edit waiting, rng.below(5))
      waiting.extend(made)
      ids.extend(made)
      for edit list in lists { list.collect_cursors(dee) }
    }

    for name in ["ancestry", "askers"] { lists.push(Paged { path: "{ids[ids.size - 1]}/{name}" }) }
    borrowed = dee.get("/boards?limit=1").text_at("next")
    strays = ["null", "0", "x".repeat(9_000), "f".repeat(32), "{ids[1]}0", coop.creek, borrowed]
    for edit list in lists {
      list.collect_cursors(dee)
      all = list.ids(dee, "")
      for from in ids + strays {
        expect list.ids(dee, from) == all.filter(id => id > from or not list.given.has(from))
      }
    }
  })
}

test "an asker sees how their own words were changed, overall and at each step" {
  with_cooperative(coop => {
    (ann, dee) = (coop.grower("ann", coop.creek), coop.delegate("dee", coop.creek))
    own = ask(ann, coop.creek, "Why is drying such a swindle?")
    other = ask(dee, coop.creek, "Why is storage dear?")
    polite = created(reword(dee, own, "Why is drying dear?"))
    combined = created(combine(dee, [other, polite], "Why is handling dear?"))
    sent = created(send_up(dee, combined))

    report = ann.get("/questions/{own}")
    expect report.text_at("question.text") == "Why is drying such a swindle?"
    expect column(report, "parts.items.0.changes", "kind") == ["kept", "removed", "added", "kept"]
    expect column(report, "parts.items.0.changes", "text")
      == ["Why is ", "drying such a swindle", "handling dear", "?"]

    history = ann.get("/questions/{own}/history")
    expect column(history, "items", "step") == ["reworded", "combined", "sent"]
    expect column(history, "items", "compared_with") == [own, polite, combined]
    expect column(history, "items.1.changes", "text") == ["Why is ", "drying", "handling", " dear?"]
    expect history.text_at("items.1.by.name") == "dee"

    expect column(ann.get("/questions/{sent}/ancestry"), "items", "id")
      == [own, other, polite, combined]
    expect ann.get("/questions/{own}/ancestry").int_at("items.size") == 0
  })
}

test "a question's askers are the originals behind it, once each and oldest first" {
  with_cooperative(coop => {
    dee = coop.delegate("dee", coop.creek)
    ids = ["A", "B", "C"].map(text => ask(dee, coop.creek, text))
    parts = divide(dee, ids[0], ["A1", "A2"])
    combined = created(combine(dee, [ids[2], parts[0], ids[1], parts[1]], "All"))

    first = dee.get("/questions/{combined}/askers?limit=2")
    rest = dee.get("/questions/{combined}/askers?from={first.text_at("next")}")
    expect column(first, "items", "id") == ids[..2] and column(rest, "items", "text") == ["C"]
    expect column(dee.get("/questions/{ids[0]}/askers"), "items", "id") == [ids[0]]
    expect dee.get("/questions/nothing/askers").status() == 404
  })
}

test "a question that's sent shows its own words and wait, and both ends of its link" {
  with_cooperative(coop => {
    (ann, dee) = (coop.grower("ann", coop.creek), coop.delegate("dee", coop.creek))
    id = ask(ann, coop.creek, "Why?")
    move_clock(1h)
    sent = send_up(dee, id)

    own = ann.get("/questions/{id}")
    expect own.text_at("question.became.0") == created(sent) and sent.text_at("sources.0") == id
    expect sent.text_at("text") == "Why?" and sent.text_at("position.tier") == "regional"
    expect sent.text_at("first_asked") == own.text_at("question.by.at")
    expect sent.text_at("by.at") != own.text_at("question.by.at")
    expect sent.text_at("by.board") == coop.creek

    reply = answer(coop.delegate("rae", coop.plains), created(sent), "Because.")
    expect reply.text_at("answer.by.name") == "rae"
  })
}

test "a member's lists have just their own questions and seconds, newest first" {
  with_cooperative(coop => {
    (ann, bo) = (coop.grower("ann", coop.creek), coop.grower("bo", coop.creek))
    anns = ["A", "B", "C"].map(text => ask(ann, coop.creek, text))
    for id in anns { expect second(bo, id).status() == 200 }
    expect second(ann, ask(bo, coop.creek, "D")).status() == 200
    expect withdraw(bo, anns[1]).status() == 200

    expect column(ann.get("/me/questions"), "items", "question.text") == ["C", "B", "A"]
    expect column(bo.get("/me/seconds"), "items", "question.text") == ["C", "A"]
  })
}

test "someone who loses their seat can't read a stored reply again" {
  with_cooperative(coop => {
    (ann, dee) = (coop.grower("ann", coop.creek), coop.delegate("dee", coop.creek))
    (id, retrying) = (ask(ann, coop.creek, "Other"), dee.with_header("idempotency-key", "answer"))
    for _ in 0..2 { expect answer(retrying, id, "Yes.").contains("Other") }
    expect coop.unseat("dee", coop.creek).status() == 204
    expect not answer(retrying, id, "Yes.").contains("Other")
  })
}

test "someone who loses their seat can follow only what they asked, and their seconds stand" {
  with_cooperative(coop => {
    (ann, dee) = (coop.grower("ann", coop.creek), coop.delegate("dee", coop.creek))
    (own, other) = (ask(ann, coop.creek, "Own"), ask(dee, coop.creek, "Other"))
    retrying = ann.with_header("idempotency-key", "second")
    expect second(retrying, other).status() == 200
    expect coop.unseat("ann", coop.creek).status() == 204

    for path in ["", "/history", "/ancestry", "/askers"] {
      expect ann.get("/questions/{own}{path}").status() == 200
      for id in [other, "nothing"] {
        expect refusal(ann.get("/questions/{id}{path}")) == "403 no_seat"
      }
    }

    expect not second(retrying, other).contains("Other")
    expect coop.inbox(coop.creek) == ["Other: 2", "Own: 1"]
  })
}

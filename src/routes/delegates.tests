import json
import tasks
import server/scenarios { day, kill, move_clock, start }
import ../creek { with_creek }
import ../scenes {
  add_board, answer, ask, column, combine, created, divide, refusal, reword, second, send_up,
  try_dividing, with_cooperative, withdraw, wording,
}

with scenarios

test "in an inbox, a supporter is worth a day of waiting" {
  with_cooperative(coop => {
    growers = ["ann", "bo", "cy"].map(name => coop.grower(name, coop.creek))
    _ = ask(growers[0], coop.creek, "Old")
    move_clock(36h)
    new = ask(growers[0], coop.creek, "New")

    expect second(growers[1], new).int_at("position.rank") == 2
    expect coop.inbox(coop.creek) == ["Old: 1", "New: 2"]

    ahead = second(growers[2], new)
    expect ahead.int_at("position.rank") == 1 and ahead.int_at("position.out_of") == 2
    expect coop.inbox(coop.creek) == ["New: 3", "Old: 1"]
    expect coop.inbox(coop.ridge).is_empty()
  })
}

test "a reworded question keeps its supporters and its wait, and gets later seconds too" {
  with_cooperative(coop => {
    (ann, bo) = (coop.grower("ann", coop.creek), coop.grower("bo", coop.creek))
    dee = coop.delegate("dee", coop.creek)
    rough = ask(ann, coop.creek, "Rough")
    move_clock(1h)
    _ = ask(ann, coop.creek, "Later")
    smooth = created(reword(dee, rough, "Smooth"))
    expect coop.inbox(coop.creek) == ["Smooth: 1", "Later: 1"]

    // Neither Ann nor Bo counts again for backing both wordings.
    expect second(bo, rough).int_at("supporters") == 2
    for grower in [ann, bo] { expect second(grower, smooth).int_at("supporters") == 2 }
    expect withdraw(bo, rough).int_at("supporters") == 1
    expect coop.inbox(coop.creek) == ["Smooth: 2", "Later: 1"]
    expect withdraw(bo, smooth).int_at("supporters") == 1
  })
}

test "only a current delegate of its board acts on a question, and only once" {
  with_cooperative(coop => {
    (ann, dee) = (coop.grower("ann", coop.creek), coop.delegate("dee", coop.creek))
    id = ask(ann, coop.creek, "Rough")
    for other in [
      ann,
      coop.delegate("rid", coop.ridge),
      coop.delegate("rae", coop.plains),
      coop.office,
    ] {
      expect refusal(reword(other, id, "Mine")) == "403 not_a_delegate"
    }

    smooth = created(reword(dee, id, "Smooth"))
    expect refusal(reword(dee, id, "Again")) == "409 not_waiting"
    expect coop.seat("dee", coop.creek, "grower").status() == 200
    expect refusal(reword(dee, smooth, "Smoother")) == "403 not_a_delegate"
  })
}

test "a grower counts once toward a combined question, by however many paths" {
  with_cooperative(coop => {
    (ann, bo) = (coop.grower("ann", coop.creek), coop.grower("bo", coop.creek))
    (cy, dee) = (coop.grower("cy", coop.creek), coop.delegate("dee", coop.creek))
    (both, fees) = (ask(ann, coop.creek, "Drying and storage?"), ask(bo, coop.creek, "Fees?"))
    expect second(ann, fees).int_at("supporters") == 2

    parts = divide(dee, both, ["Drying?", "Storage?"])
    expect coop.inbox(coop.creek) == ["Fees?: 2", "Drying?: 1", "Storage?: 1"]
    expect combine(dee, parts + [fees], "All fees?").int_at("supporters") == 2

    for id in [both, fees] { expect second(cy, id).status() == 200 }
    expect coop.inbox(coop.creek) == ["All fees?: 3"]
  })
}

test "a combination or a division that's refused leaves the inbox as it was" {
  with_cooperative(coop => {
    dee = coop.delegate("dee", coop.creek)
    expect coop.seat("dee", coop.ridge, "delegate").status() == 200
    (here, gone) = (ask(dee, coop.creek, "Here"), ask(dee, coop.creek, "Gone"))
    there = ask(dee, coop.ridge, "There")
    _ = created(reword(dee, gone, "Reworded"))

    expect combine(dee, [here], "One").status() == 400
    expect combine(dee, [here, here], "Twice").status() == 400
    expect combine(dee, [here, "nothing"], "Missing").status() == 404
    expect refusal(combine(dee, [here, gone], "Stale")) == "409 not_waiting"
    expect refusal(combine(dee, [here, there], "Far")) == "409 different_boards"
    for body in [`{"parts":[]}`, `{"parts":["One"]}`, `{"parts":["One"," "]}`] {
      expect dee.post("/questions/{here}/divide", body).status() == 400
    }

    expect coop.inbox(coop.creek) == ["Here: 1", "Reworded: 1"]
  })
}

test "when two delegates combine the same question at once, only one does" {
  with_cooperative(coop => {
    delegates = ["dee", "don"].map(name => coop.delegate(name, coop.creek))
    ids = ["Own", "Own", "Shared"].map(text => ask(delegates[0], coop.creek, text))
    statuses = simulate(only: [], () => {
      tasks.map_index(2, i => combine(delegates[i], [ids[i], ids[2]], "Combined").status())
    })

    expect statuses.sorted() == [201, 409]
    expect coop.inbox(coop.creek).sorted() == ["Combined: 1", "Own: 1"]
  })
}

test "a board sends only its limit each week, and the rest stay in its inbox" {
  with_cooperative(coop => {
    dee = coop.delegate("dee", coop.creek)
    ids = ["A", "B", "C"].map(text => ask(dee, coop.creek, text))
    for id in ids[1..] {
      expect send_up(dee, id).text_at("position.board_name") == "Plains"
    }

    // Scenes begin on a Monday, so this is Sunday.
    kill()
    start([])
    move_clock(day * 6)
    expect refusal(send_up(dee, ids[0])) == "409 limit_reached"
    expect dee.get("/boards/{coop.creek}/inbox").int_at("sent_this_week") == 2
    expect coop.inbox(coop.creek) == ["A: 1"] and coop.inbox(coop.plains) == ["B: 1", "C: 1"]

    move_clock(day)
    expect dee.get("/boards/{coop.creek}/inbox").int_at("sent_this_week") == 0
    expect send_up(dee, ids[0]).status() == 201
  })
}

test "delegates who send at the same time share one limit" {
  with_cooperative(coop => {
    delegates = ["dee", "don", "dot"].map(name => coop.delegate(name, coop.creek))
    ids = delegates.map(delegate => ask(delegate, coop.creek, "Why?"))
    statuses =
      simulate(only: [], () => tasks.map_index(3, i => send_up(delegates[i], ids[i]).status()))
    expect statuses.sorted() == [201, 201, 409]
  })
}

test "a grower on two local boards counts once at the boards above them" {
  with_cooperative(coop => {
    (dee, rae) = (coop.delegate("dee", coop.creek), coop.delegate("rae", coop.plains))
    expect coop.seat("dee", coop.ridge, "delegate").status() == 200
    sent = [coop.creek, coop.ridge].map(board => created(send_up(dee, ask(dee, board, "Freight?"))))
    expect refusal(reword(dee, sent[0], "Too late")) == "403 not_a_delegate"

    top = created(send_up(rae, created(combine(rae, sent, "Rail freight?"))))
    expect coop.inbox(coop.nation) == ["Rail freight?: 1"]
    expect refusal(send_up(coop.delegate("nat", coop.nation), top)) == "409 no_board_above"
  })
}

test "an inbox's ranks run on from one page to the next" {
  with_cooperative(coop => {
    dee = coop.delegate("dee", coop.creek)
    for text in ["A", "B", "C"] { _ = ask(dee, coop.creek, text) }

    first = dee.get("/boards/{coop.creek}/inbox?limit=2")
    rest = dee.get("/boards/{coop.creek}/inbox?from={first.text_at("next")}")
    expect column(first, "items", "position.rank") == ["1", "2"]
    expect column(rest, "items", "position.rank") == ["3"] and rest.text_at("items.0.text") == "C"
  })
}

test "an answer has 1 to 8,000 characters" {
  with_cooperative(coop => {
    dee = coop.delegate("dee", coop.creek)
    id = ask(dee, coop.creek, "Why?")
    expect answer(dee, id, " ").status() == 400
    expect answer(dee, id, "é".repeat(8_001)).status() == 400
    expect answer(dee, id, "é".repeat(8_000)).status() == 200
  })
}

test "a request's body has up to 256 KiB" {
  with_creek(creek => {
    (path, body) = ("/questions/{creek.a}/answer", `{"text":"Yes."}`)
    expect creek.dee.post(path, body.pad_end(262_145)).status() == 413
    expect creek.status(creek.a) == "unanswered"
    expect creek.dee.post(path, body.pad_end(262_144)).status() == 200
  })
}

test "a step that would pass a delegate's quota makes nothing, and uses no send" {
  set_time_limit(120s)
  with_creek(creek => {
    (coop, a, dee) = (creek.coop, creek.a, creek.dee)
    (b, c) = (ask(creek.bob, coop.creek, "Rail cars?"), ask(creek.cyd, coop.creek, "Seed?"))
    z = creek.bundle(b)

    // With Z, these make 4,981 questions.
    var from_c: List<Text> = [c]
    for at in 0..249 {
      from_c.append(divide(dee, from_c[at], List.filled(20, "Part?")))
    }

    inbox_size = creek.report(z).int_at("question.position.out_of")

    expect refusal(try_dividing(dee, z, List.filled(20, [a]))) == "409 left_out"
    expect refusal(try_dividing(dee, z, List.filled(20, none))) == "409 over_quota"
    expect creek.parts(a) == [z]
    expect creek.report(z).int_at("question.position.out_of") == inbox_size

    parts = divide(dee, z, List.filled(19, "Part?"))
    expect refusal(send_up(dee, parts[0])) == "409 over_quota"
    expect dee.get("/boards/{coop.creek}/inbox").int_at("sent_this_week") == 0
  })
}

test "seconds that come and go while a question is combined and sent still count once" {
  with_cooperative(coop => {
    (ann, bo) = (coop.grower("ann", coop.creek), coop.grower("bo", coop.creek))
    (cy, dee) = (coop.grower("cy", coop.creek), coop.delegate("dee", coop.creek))
    ids = ["Drying?", "Storage?"].map(text => ask(ann, coop.creek, text))
    expect second(cy, ids[0]).status() == 200

    statuses = simulate(only: [], () => tasks.map_index(4, i => {
      reply = match i {
        0 | 1 => second(bo, ids[i])
        2 => withdraw(cy, ids[0])
        else => send_up(dee, created(combine(dee, ids, "Fees?")))
      }

      reply.status()
    }))

    expect statuses == [200, 200, 200, 201]
    expect coop.inbox(coop.plains) == ["Fees?: 2"]
  })
}

test "a new limit applies at once, and unused sends don't carry over" {
  with_cooperative(coop => {
    dee = coop.delegate("dee", coop.creek)
    ids = ["A", "B"].map(text => ask(dee, coop.creek, text))
    expect coop.office.put("/boards/{coop.creek}/limit", `{"weekly_limit":0}`).status() == 200
    expect refusal(send_up(dee, ids[0])) == "409 limit_reached"

    expect coop.office.put("/boards/{coop.creek}/limit", `{"weekly_limit":1}`).status() == 200
    expect dee.get("/boards/{coop.creek}/inbox").int_at("weekly_limit") == 1
    move_clock(day * 7)
    expect send_up(dee, ids[0]).status() == 201
    expect refusal(send_up(dee, ids[1])) == "409 limit_reached"
  })
}

test "one step combines at most 200 questions, and divides one into at most 20" {
  with_cooperative(coop => {
    dee = coop.delegate("dee", coop.creek)
    ids = List.filled_by(201, i => "missing-{i}")
    expect combine(dee, ids, "All").status() == 400
    expect combine(dee, ids[..200], "All").status() == 404

    id = ask(dee, coop.creek, "Everything?")
    body = json.object().put("parts", List.filled(21, "Part?")).finish()
    expect dee.post("/questions/{id}/divide", body).status() == 400
    expect divide(dee, id, List.filled(20, "Part?")).size == 20
  })
}

test "an answer with nothing to see is refused, and its question goes on waiting" {
  with_cooperative(coop => {
    (ann, dee) = (coop.grower("ann", coop.creek), coop.delegate("dee", coop.creek))
    id = ask(ann, coop.creek, "Why?")
    expect answer(dee, id, "\u{200b}").status() == 400
    expect ann.get("/questions/{id}").text_at("status") == "unanswered"
  })
}

test "each route refuses invisible words, and keeps the joiners in visible ones" {
  with_cooperative(coop => {
    dee = coop.delegate("dee", coop.creek)
    (ids, unseen) = (["A", "B"].map(text => ask(dee, coop.creek, text)), "\u{feff} \u{200b}")
    for reply in [
      dee.post("/boards/{coop.creek}/questions", wording(unseen)),
      reword(dee, ids[0], unseen),
      combine(dee, ids, unseen),
      dee.post("/questions/{ids[0]}/divide", json.object().put("parts", ["C", unseen]).finish()),
      add_board(coop.office, unseen, coop.plains),
    ] {
      expect refusal(reply) == "400 bad_request" and reply.contains("can't be blank")
    }

    farmer = "🧑\u{200d}🌾"
    expect answer(dee, ids[0], farmer).text_at("answer.text") == farmer
  })
}

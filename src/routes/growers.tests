import tasks
import server/scenarios { day, kill, move_clock, start, stored_rows }
import ../creek { with_creek }
import ../scenes {
  Neighbors, answer, ask, column, created, refusal, reword, second, send_up, sign_up,
  with_cooperative, with_neighbors, withdraw, wording,
}

with scenarios

test "neighbors see each other's questions, newest first" {
  with_cooperative(coop => {
    (ann, bo) = (coop.grower("ann", coop.creek), coop.grower("bo", coop.creek))
    _ = ask(ann, coop.creek, "When is the pool paid?")
    _ = ask(bo, coop.creek, "Why is drying dear?")

    asked = bo.get("/boards/{coop.creek}/questions")
    expect asked.text_at("items.0.text") == "Why is drying dear?"
    expect asked.text_at("items.1.by.name") == "ann"
    expect bo.get("/boards/{coop.ridge}/questions").int_at("items.size") == 0
    expect refusal(sign_up("eve").get("/boards/{coop.creek}/questions")) == "403 no_seat"
  })
}

test "a page has 25 items, unless it's given a limit from 1 to 100" {
  with_creek(creek => {
    bobs = List.filled_by(25, i => ask(creek.bob, creek.coop.creek, "Why {i}?")).reversed()
    path = "/boards/{creek.coop.creek}/questions"
    first = creek.bob.get(path)
    rest = creek.bob.get("{path}?from={first.text_at("next")}")
    expect column(first, "items", "id") == bobs
    expect column(rest, "items", "id") == [creek.a] and not rest.contains("next")
    expect column(creek.bob.get("{path}?limit=100"), "items", "id") == bobs + [creek.a]

    for paged in [path, "/questions/{creek.a}"] {
      for limit in ["0", "101", "x"] {
        expect creek.bob.get("{paged}?limit={limit}").status() == 400
      }
    }
  })
}

test "a question is asked at a local board, by someone who sits on it" {
  with_cooperative(coop => {
    (ann, rae) = (coop.grower("ann", coop.creek), coop.delegate("rae", coop.plains))
    expect refusal(ann.post("/boards/{coop.ridge}/questions", wording("Why?")))
      == "403 not_a_grower"
    expect refusal(rae.post("/boards/{coop.plains}/questions", wording("Why?")))
      == "403 not_a_grower"
    expect ann.post("/boards/nowhere/questions", wording("Why?")).status() == 404
    _ = ask(coop.delegate("dee", coop.creek), coop.creek, "May a local delegate ask?")
  })
}

test "a question has 1 to 1,000 characters, and a grower asks at most 100 a week" {
  with_cooperative(coop => {
    (ann, path) = (coop.grower("ann", coop.creek), "/boards/{coop.creek}/questions")
    expect ann.post(path, wording(" \n")).status() == 400
    expect ann.post(path, wording("é".repeat(1_001))).status() == 400
    _ = ask(ann, coop.creek, "é".repeat(1_000))

    for _ in 1..100 { _ = ask(ann, coop.creek, "Why?") }
    expect refusal(ann.post(path, wording("Why?"))) == "409 over_quota"
    move_clock(day * 7)
    _ = ask(ann, coop.creek, "Why?")
  })
}

test "a neighbor's second counts once, and can be withdrawn" {
  with_cooperative(coop => {
    (ann, bo) = (coop.grower("ann", coop.creek), coop.grower("bo", coop.creek))
    id = ask(ann, coop.creek, "When is the pool paid?")
    for _ in 0..2 { expect second(bo, id).int_at("supporters") == 2 }
    for _ in 0..2 { expect withdraw(bo, id).int_at("supporters") == 1 }

    expect refusal(second(ann, id)) == "409 own_question"
    expect refusal(withdraw(ann, id)) == "409 own_question"
    expect refusal(second(coop.grower("cy", coop.ridge), id)) == "403 not_a_grower"
    expect second(bo, "nothing").status() == 404
  })
}

test "once a question is answered, a second can be repeated or withdrawn, but not given" {
  with_creek(creek => {
    (a, bob) = (creek.a, creek.bob)
    expect second(bob, a).status() == 200
    r = created(reword(creek.dee, a, "Why is drying dear?"))
    expect answer(creek.dee, r, "Propane is up.").status() == 200

    expect second(bob, a).status() == 200 and creek.supporters([r]) == [2]
    expect refusal(second(creek.cyd, a)) == "409 already_answered"

    expect withdraw(bob, a).status() == 200 and creek.supporters([a, r]) == [1, 1]
    expect creek.report(r).text_at("question.answer.text") == "Propane is up."
    expect bob.get("/me/seconds").int_at("items.size") == 0
    expect refusal(second(bob, a)) == "409 already_answered"
  })
}

test "a grower who has lost their seat, or moved, can withdraw their second and do no more" {
  with_neighbors((coop, Neighbors { ann, bob, question }) => {
    cyd = coop.grower("cyd", coop.creek)
    expect second(cyd, question).status() == 200
    _ = created(send_up(coop.delegate("dee", coop.creek), question))
    for name in ["ann", "bob", "cyd"] { expect coop.unseat(name, coop.creek).status() == 204 }

    expect coop.seat("cyd", coop.ridge, "grower").status() == 200
    expect refusal(second(bob, question)) == "403 not_a_grower"
    expect coop.inbox(coop.plains) == ["Why?: 3"]

    withdrawn = withdraw(bob, question)
    expect withdrawn.status() == 200 and coop.inbox(coop.plains) == ["Why?: 2"]
    expect withdrawn.text_at("text") == "Why?" and withdrawn.int_at("supporters") == 2
    expect withdraw(cyd, question).status() == 200 and coop.inbox(coop.plains) == ["Why?: 1"]

    kill()
    start([])
    for leaver in [ann, bob, cyd] {
      expect refusal(withdraw(leaver, question)) == "403 not_a_grower"
      expect refusal(second(leaver, question)) == "403 not_a_grower"
    }

    expect withdraw(bob, "nothing").status() == 404
    expect refusal(bob.get("/questions/{question}")) == "403 no_seat"
    expect coop.inbox(coop.plains) == ["Why?: 1"]
  })
}

test "withdrawals that race the loss of a seat take away just one supporter" {
  with_neighbors((coop, Neighbors { bob, question, .. }) => {
    statuses = simulate(only: [], () => tasks.map_index(3, i => match i {
      0 => coop.unseat("bob", coop.creek).status()
      else => withdraw(bob, question).status()
    }))

    // The later withdrawal has nothing to withdraw, so it needs the seat.
    expect statuses.sorted() == [200, 200, 204] or statuses.sorted() == [200, 204, 403]
    expect coop.inbox(coop.creek) == ["Why?: 1"]
  })
}

test "a key outlasts a restart, and is for one request from one member" {
  with_creek(creek => {
    path = "/boards/{creek.coop.creek}/questions"
    bob = creek.bob.with_header("idempotency-key", "k")
    first = bob.post(path, wording("Rail?"))

    start([])
    repeat = bob.post(path, wording("Rail?"))
    expect repeat.status() == 201 and repeat.body == first.body
    expect refusal(bob.post(path, wording("Seed?"))) == "409 key_reused"
    expect column(bob.get("/me/questions"), "items", "question.id") == [created(first)]

    cyd = creek.cyd.with_header("idempotency-key", "k")
    expect created(cyd.post(path, wording("Rail?"))) != created(first)
  })
}

test "a second is carried out each time, whatever its key, while a question is asked once" {
  with_cooperative(coop => {
    (ann, bob) = (coop.grower("ann", coop.creek), coop.grower("bob", coop.creek))
    (id, keyed) = (ask(ann, coop.creek, "Why?"), bob.with_header("idempotency-key", "k"))
    expect second(keyed, id).status() == 200
    expect withdraw(bob, id).status() == 200
    expect second(keyed, id).status() == 200 and coop.inbox(coop.creek) == ["Why?: 2"]

    asker = bob.with_header("idempotency-key", "j")
    expect ask(asker, coop.creek, "How?") == ask(asker, coop.creek, "How?")
    expect bob.get("/me/questions").int_at("items.size") == 1

    for client in [keyed, asker] {
      expect withdraw(client, id).int_at("supporters") == 1
      expect second(client, id).int_at("supporters") == 2
    }
  })
}

test "a second or a withdrawal that changes nothing stores nothing, even under a new key" {
  with_neighbors((coop, Neighbors { bob, question, .. }) => {
    (cyd, before) = (coop.grower("cyd", coop.creek), stored_rows())
    for key in ["a", "b", "c".repeat(1_000)] {
      expect second(bob.with_header("idempotency-key", key), question).status() == 200
      expect withdraw(cyd.with_header("idempotency-key", key), question).status() == 200
      expect stored_rows() == before
    }
  })
}

test "seconds that arrive together count once for each grower" {
  with_cooperative(coop => {
    growers = ["ann", "bo", "cy"].map(name => coop.grower(name, coop.creek))
    id = ask(growers[0], coop.creek, "When is the pool paid?")
    replies = simulate(only: [], () => tasks.map_index(4, i => second(growers[1 + i % 2], id)))
    expect replies.all(reply => reply.status() == 200)
    expect growers[0].get("/boards/{coop.creek}/questions").int_at("items.0.supporters") == 3
  })
}

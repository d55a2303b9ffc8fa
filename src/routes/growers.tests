import server/scenarios { day, move_clock }
import ../scenes { ask, refusal, sign_up, with_cooperative, wording }

with scenarios

test "neighbors see each other's questions, newest first" {
  with_cooperative(coop => {
    (ann, bo) = (coop.grower("ann", coop.creek), coop.grower("bo", coop.creek))
    _ = ask(ann, coop.creek, "When is the pool paid?")
    _ = ask(bo, coop.creek, "Why is drying dear?")

    asked = bo.get("/boards/{coop.creek}/questions")
    expect asked.text_at("items.0.text") == "Why is drying dear?"
    expect asked.text_at("items.1.by.name") == "ann"
    expect bo.get("/boards/{coop.ridge}/questions").int_at("items.size") == 0
    expect refusal(sign_up("eve").get("/boards/{coop.creek}/questions")) == "403 no_seat"
  })
}

test "a question is asked at a local board, by someone who sits on it" {
  with_cooperative(coop => {
    (ann, rae) = (coop.grower("ann", coop.creek), coop.delegate("rae", coop.plains))
    expect refusal(ann.post("/boards/{coop.ridge}/questions", wording("Why?")))
      == "403 not_a_grower"
    expect refusal(rae.post("/boards/{coop.plains}/questions", wording("Why?")))
      == "403 not_a_grower"
    expect ann.post("/boards/nowhere/questions", wording("Why?")).status() == 404
    _ = ask(coop.delegate("dee", coop.creek), coop.creek, "May a local delegate ask?")
  })
}

test "a question has 1 to 1,000 characters, and a grower asks at most 100 a week" {
  with_cooperative(coop => {
    (ann, path) = (coop.grower("ann", coop.creek), "/boards/{coop.creek}/questions")
    expect ann.post(path, wording(" \n")).status() == 400
    expect ann.post(path, wording("é".repeat(1_001))).status() == 400
    _ = ask(ann, coop.creek, "é".repeat(1_000))

    for _ in 1..100 { _ = ask(ann, coop.creek, "Why?") }
    expect refusal(ann.post(path, wording("Why?"))) == "409 over_quota"
    move_clock(day * 7)
    _ = ask(ann, coop.creek, "Why?")
  })
}

// Divisions that say whose each part is, through the real server.
import server/scenarios { Reply, TestClient, kill, start }
import ./scenes {
  Cooperative, answer, ask, column, combine, created, divide_for, refusal, second, send_up,
  try_dividing, with_cooperative,
}

with scenarios

// Ann has asked `a`. Then Bob asked `b`, and Cyd seconded it. Dee is Creek's delegate, and Rae is
// Plains'.
data Creek {
  coop: Cooperative,
  ann: TestClient,
  bob: TestClient,
  cyd: TestClient,
  eve: TestClient,
  dee: TestClient,
  rae: TestClient,
  a: Text,
  b: Text,
}

// `meanwhile` runs between the two questions, and is given Eve.
fn Creek.new(coop: Cooperative, meanwhile: fn(TestClient)) -> Creek {
  (ann, bob) = (coop.grower("ann", coop.creek), coop.grower("bob", coop.creek))
  (cyd, eve) = (coop.grower("cyd", coop.creek), coop.grower("eve", coop.creek))
  (dee, rae) = (coop.delegate("dee", coop.creek), coop.delegate("rae", coop.plains))
  a = ask(ann, coop.creek, "Drying?")
  meanwhile(eve)
  b = ask(bob, coop.creek, "Rail cars?")
  expect second(cyd, b).status() == 200
  Creek { coop, ann, bob, cyd, eve, dee, rae, a, b }
}

fn with_creek(scene: fn(Creek)) {
  with_cooperative(coop => scene(Creek(coop, _ => {})))
}

// Combines `a` and `b`, and sends that to Plains. Returns both of those questions.
fn Creek.bundle(self) -> (Text, Text) {
  combined = created(combine(@dee, [@a, @b], "Drying and rail cars?"))
  (combined, created(send_up(@dee, combined)))
}

// Divides the bundle into a part for `a` and one for `b`.
fn Creek.separate(self, bundle: Str) -> (Text, Text) {
  parts = divide_for(@rae, bundle, [[@a], [@b]])
  (parts[0], parts[1])
}

fn Creek.report(self, id: Str) -> Reply { @dee.get("/questions/{id}") }
fn Creek.status(self, id: Str) -> Text { @report(id).text_at("status") }
fn Creek.parts(self, id: Str) -> List<Text> { column(@report(id), "parts.items", "id") }
fn Creek.first_asked(self, id: Str) -> Text { @report(id).text_at("question.first_asked") }

fn Creek.supporters(self, ids: [Text]) -> List<Int> {
  ids.map(id => @report(id).int_at("question.supporters"))
}

// `list` is "history", "ancestry" or "askers".
fn Creek.listed(self, id: Str, list: Str) -> List<Text> {
  column(@dee.get("/questions/{id}/{list}"), "items", "id")
}

test "each part has just its own askers' support and wait, and answers just them" {
  with_cooperative(coop => {
    creek = Creek(coop, _ => scenarios.move_clock(1h))
    (a, b) = (creek.a, creek.b)
    (c, u) = creek.bundle()
    (p, q) = creek.separate(u)
    expect creek.report(a).int_at("parts.items.0.position.rank") == 2
    expect creek.report(a).int_at("parts.items.0.position.out_of") == 2
    expect answer(creek.rae, q, "In May.").status() == 200

    for _ in 0..2 {
      expect creek.supporters([p, q]) == [1, 2]
      expect [p, q].map(id => creek.first_asked(id)) == [a, b].map(id => creek.first_asked(id))
      expect creek.parts(a) == [p] and creek.listed(a, "history") == [c, u, p]
      expect creek.listed(q, "askers") == [b] and creek.listed(q, "ancestry") == [a, b, c, u]
      for own in [creek.bob.get("/me/questions"), creek.cyd.get("/me/seconds")] {
        expect column(own, "items", "status") == ["answered"]
        expect own.int_at("items.0.parts_answered") == 1
        expect own.int_at("items.0.parts_waiting") == 0
      }

      expect creek.status(a) == "unanswered" and creek.status(c) == "partly_answered"
      kill()
      start([])
    }

    expect refusal(second(creek.eve, b)) == "409 already_answered"
    expect second(creek.eve, a).status() == 200
  })
}

test "a division is refused if it leaves someone out, or names what isn't behind it" {
  with_creek(creek => {
    (a, u) = (creek.a, creek.bundle().1)
    e = ask(creek.eve, creek.coop.creek, "Seed?")
    left_out = try_dividing(creek.rae, u, [[a], [a]])
    expect refusal(left_out) == "409 left_out" and left_out.text_at("message").contains(creek.b)

    expect try_dividing(creek.rae, u, [none, []]).status() == 400
    expect try_dividing(creek.rae, u, [none, ["nothing"]]).status() == 404
    expect refusal(try_dividing(creek.rae, u, [none, [e]])) == "409 not_behind"
    for part in [
      `{"text":"Rail?"}`,
      `{"text":"Rail?","for":null}`,
      "\{\"text\":\" \",\"for\":[\"{a}\"]}",
      "7",
    ] {
      expect creek.rae.post("/questions/{u}/divide", "\{\"parts\":[\"All?\",{part}]}").status()
        == 400
    }

    // With several faults, the first of these is the one that's told.
    expect refusal(try_dividing(creek.dee, u, [[e], ["nothing"]])) == "403 not_a_delegate"
    expect try_dividing(creek.rae, u, [[e], ["nothing"]]).status() == 404
    expect refusal(try_dividing(creek.rae, u, [[a], [a, e]])) == "409 not_behind"
    expect creek.coop.inbox(creek.coop.plains) == ["Drying and rail cars?: 3"]
  })
}

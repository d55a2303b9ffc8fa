// Divisions that say whose each part is, through the real server.
import json
import tasks
import server/scenarios { kill, move_clock, start }
import ./creek { Creek, with_creek }
import ./scenes {
  answer, answer_all, ask, column, combine, created, divide_for, refusal, second, send_up,
  try_dividing, withdraw,
}

with scenarios

// The scene is given `b` as well.
fn with_two_questions(scene: fn(Creek, Text)) { with_creek(creek => scene(creek, creek.ask_b())) }

// Combines `a` and `b`, and sends that to Plains. Returns the question that waits there.
fn Creek.send_bundle(self, b: Text) -> Text { created(send_up(@dee, @bundle(b))) }

// Divides the question at Plains into a part for `a` and one for `b`.
fn Creek.separate(self, sent: Str, b: Text) -> (Text, Text) {
  parts = divide_for(@rae, sent, [[@a], [b]])
  (parts[0], parts[1])
}

fn Creek.first_asked(self, id: Str) -> Text { @report(id).text_at("question.first_asked") }

// `list` is "history", "ancestry" or "askers".
fn Creek.listed(self, id: Str, list: Str) -> List<Text> {
  column(@dee.get("/questions/{id}/{list}"), "items", "id")
}

test "each part has just its own askers' support and wait, and answers just them" {
  with_creek(creek => {
    move_clock(1h)
    (a, b) = (creek.a, creek.ask_b())
    c = creek.bundle(b)
    u = created(send_up(creek.dee, c))
    (p, q) = creek.separate(u, b)
    expect creek.report(a).int_at("parts.items.0.position.rank") == 2
    expect creek.report(a).int_at("parts.items.0.position.out_of") == 2
    expect answer(creek.rae, q, "In May.").status() == 200

    for _ in 0..2 {
      expect creek.supporters([p, q]) == [1, 2]
      expect [p, q].map(id => creek.first_asked(id)) == [a, b].map(id => creek.first_asked(id))
      expect creek.parts(a) == [p] and creek.listed(a, "history") == [c, u, p]
      expect creek.listed(q, "askers") == [b] and creek.listed(q, "ancestry") == [a, b, c, u]
      for own in [creek.bob.get("/me/questions"), creek.cyd.get("/me/seconds")] {
        expect column(own, "items", "status") == ["answered"]
        expect own.int_at("items.0.parts_answered") == 1
        expect own.int_at("items.0.parts_waiting") == 0
      }

      expect creek.status(a) == "unanswered" and creek.status(c) == "partly_answered"
      kill()
      start([])
    }

    expect refusal(second(creek.eve, b)) == "409 already_answered"
    expect second(creek.eve, a).status() == 200
  })
}

test "a division is refused if it leaves someone out, or names what isn't behind it" {
  with_two_questions((creek, b) => {
    (a, u) = (creek.a, creek.send_bundle(b))
    e = ask(creek.eve, creek.coop.creek, "Seed?")
    left_out = try_dividing(creek.rae, u, [[a], [a]])
    expect refusal(left_out) == "409 left_out" and left_out.text_at("message").contains(b)

    expect try_dividing(creek.rae, u, [none, []]).status() == 400
    expect try_dividing(creek.rae, u, [none, ["nothing"]]).status() == 404
    expect refusal(try_dividing(creek.rae, u, [none, [e]])) == "409 not_behind"
    for part in [
      `{"text":"Rail?"}`,
      `{"text":"Rail?","for":null}`,
      "\{\"text\":\" \",\"for\":[\"{a}\"]}",
      "7",
    ] {
      expect creek.rae.post("/questions/{u}/divide", "\{\"parts\":[\"All?\",{part}]}").status()
        == 400
    }

    // With several faults, the first of these is the one that's told.
    expect refusal(try_dividing(creek.dee, u, [[e], ["nothing"]])) == "403 not_a_delegate"
    expect try_dividing(creek.rae, u, [[e], ["nothing"]]).status() == 404
    expect refusal(try_dividing(creek.rae, u, [[a], [a, e]])) == "409 not_behind"
    expect creek.coop.inbox(creek.coop.plains) == ["Drying and rail cars?: 3"]
  })
}

test "a plain text is for everyone, and a question waits for all of its own parts" {
  with_two_questions((creek, b) => {
    a = creek.a
    parts = divide_for(creek.rae, creek.send_bundle(b), [[a], [b, b], none])
    (p, q, r) = (parts[0], parts[1], parts[2])
    expect creek.supporters(parts) == [1, 2, 3]

    expect answer(creek.rae, q, "In May.").status() == 200
    expect creek.status(a) == "unanswered" and creek.parts(a) == [p, r]
    expect creek.status(b) == "partly_answered" and creek.parts(b) == [q, r]

    expect answer(creek.rae, r, "In June.").status() == 200
    expect creek.status(a) == "partly_answered" and creek.status(b) == "answered"
  })
}

test "seconds that come and go after a division reach the parts that carry them" {
  with_two_questions((creek, b) => {
    c = creek.bundle(b)
    u = created(send_up(creek.dee, c))
    (p, q) = creek.separate(u, b)
    expect second(creek.eve, creek.a).status() == 200 and creek.supporters([p, q]) == [2, 2]
    expect second(creek.eve, c).status() == 200 and creek.supporters([p, q]) == [2, 3]
    expect second(creek.ann, b).status() == 200 and creek.supporters([p, q]) == [2, 4]

    expect withdraw(creek.eve, creek.a).status() == 200
    expect creek.supporters([p, q]) == [2, 4]
    expect withdraw(creek.eve, c).status() == 200
    expect creek.supporters([p, q]) == [1, 3]
  })
}

test "a national delegate names a whole bundle, and divides a part again" {
  with_two_questions((creek, b) => {
    (coop, a) = (creek.coop, creek.a)
    c = creek.bundle(b)
    u = created(send_up(creek.dee, c))
    expect second(creek.eve, c).status() == 200
    r = ask(coop.grower("rob", coop.ridge), coop.ridge, "Roads?")
    v = created(send_up(coop.delegate("rid", coop.ridge), r))
    w = created(combine(creek.rae, [u, v], "Drying and freight?"))
    nat = coop.delegate("nat", coop.nation)
    parts = divide_for(nat, created(send_up(creek.rae, w)), [[u], [v]])
    (p, q) = (parts[0], parts[1])
    expect creek.supporters(parts) == [4, 1] and creek.listed(p, "askers") == [a, b]
    expect creek.parts(c) == [p]

    expect refusal(try_dividing(nat, p, [[r], none])) == "409 not_behind"
    again = divide_for(nat, p, [[a], [w]])
    expect creek.supporters(again) == [2, 4] and creek.listed(again[1], "askers") == [a, b]
    expect creek.parts(r) == [q]
  })
}

test "a question carries another only along steps that are all for one original" {
  with_two_questions((creek, b) => {
    a = creek.a
    halves = divide_for(creek.dee, a, [none, none])
    expect second(creek.eve, halves[0]).status() == 200
    y = created(combine(creek.dee, [halves[0], b], "Y?"))
    parts = divide_for(creek.dee, y, [[a], [b]])
    (p, z) = (parts[0], created(combine(creek.dee, [parts[1], halves[1]], "Z?")))

    expect creek.supporters([p, z]) == [2, 3]
    expect creek.parts(halves[0]) == [p] and creek.parts(a) == [p, z] and creek.parts(b) == [z]

    // Z's first source is only for B, so A's history compares it with the second.
    history = creek.ann.get("/questions/{a}/history")
    expect column(history, "items", "id") == halves + [y, p, z]
    expect history.text_at("items.4.compared_with") == halves[1]

    // The first half is in Z's ancestry, and both are for A, but Z doesn't carry it.
    expect refusal(try_dividing(creek.dee, z, [[halves[0]], [b]])) == "409 not_behind"
    again = divide_for(creek.dee, z, [[a], [b]])
    expect creek.supporters(again) == [1, 2]

    // Z and Y are both for A, but only B's way leads from one to the other.
    expect creek.parts(y) == [p, again[1]]
  })
}

test "an inbox ranks each part by its own wait, and parts can be combined again" {
  with_creek(creek => {
    coop = creek.coop
    move_clock(24h)
    e = ask(creek.eve, coop.creek, "Seed?")
    move_clock(48h)
    b = creek.ask_b()

    f = created(send_up(creek.dee, e))
    (p, q) = creek.separate(creek.send_bundle(b), b)
    expect column(creek.rae.get("/boards/{coop.plains}/inbox"), "items", "id") == [p, f, q]

    z = created(combine(creek.rae, [p, q], "Both again?"))
    expect creek.supporters([z]) == [3] and creek.first_asked(z) == creek.first_asked(creek.a)
    expect creek.parts(creek.a) == [z] and creek.parts(b) == [z]
  })
}

test "of several who would have no part, the refusal names the oldest" {
  with_two_questions((creek, b) => {
    e = ask(creek.eve, creek.coop.creek, "Seed?")
    all = created(combine(creek.dee, [e, b, creek.a], "All?"))
    expect try_dividing(creek.dee, all, [[e], [e]]).text_at("message")
      == "no part is for the question {creek.a}"
  })
}

// Divides `a` into two plain texts, of which Bob seconds the first, and Cyd the second.
fn Creek.halve(self) -> (Text, Text) {
  halves = scenes.divide(@dee, @a, ["Drying?", "Rail?"])
  expect second(@bob, halves[0]).status() == 200 and second(@cyd, halves[1]).status() == 200
  (halves[0], halves[1])
}

test "a part for one half of a question gets neither the other's support nor its answer" {
  with_two_questions((creek, _) => {
    (a, (p, q)) = (creek.a, creek.halve())
    z = created(combine(creek.dee, [p, q], "Both?"))
    parts = divide_for(creek.dee, z, [[p], [q]])
    (x, y) = (parts[0], parts[1])
    expect creek.supporters(parts) == [2, 2]
    expect answer_all(creek.dee, p, "Propane is up.").status() == 200
    expect second(creek.eve, q).status() == 200

    for _ in 0..2 {
      expect creek.supporters(parts) == [2, 3]
      expect parts.all(part => creek.listed(part, "askers") == [a])
      expect creek.parts(p) == [x] and creek.listed(p, "history") == [z, x]
      expect creek.parts(q) == [y] and creek.parts(a) == parts and creek.parts(z) == parts
      expect [p, q, a].map(id => creek.status(id)) == ["answered", "unanswered", "partly_answered"]
      kill()
      start([])
    }
  })
}

test "each half needs a part, and naming their original doesn't bring a lost half back" {
  with_two_questions((creek, _) => {
    (a, (p, q)) = (creek.a, creek.halve())
    z = created(combine(creek.dee, [p, q], "Both?"))
    left_out = try_dividing(creek.dee, z, [[p], [p]])
    expect refusal(left_out) == "409 left_out" and left_out.text_at("message").contains(q)

    parts = divide_for(creek.dee, z, [[p], [a]])
    (x, y) = (parts[0], parts[1])
    expect creek.supporters(parts) == [2, 3] and creek.parts(p) == parts and creek.parts(q) == [y]

    expect refusal(try_dividing(creek.dee, x, [[q], none])) == "409 not_behind"
    expect creek.supporters(divide_for(creek.dee, x, [[a], [a]])) == [2, 2]
    expect creek.parts(q) == [y]
  })
}

test "two bundles that each have half of a question come apart again at the board above" {
  with_two_questions((creek, _) => {
    (a, (p, q)) = (creek.a, creek.halve())
    (b, c) = (ask(creek.bob, creek.coop.creek, "Gas?"), ask(creek.cyd, creek.coop.creek, "Cars?"))
    d = created(combine(creek.dee, [p, b], "Drying?"))
    r = created(combine(creek.dee, [q, c], "Rail?"))
    expect second(creek.eve, r).status() == 200
    u = created(send_up(creek.dee, created(combine(creek.dee, [d, r], "All?"))))
    parts = divide_for(creek.rae, u, [[d], [r]])
    (x, y) = (parts[0], parts[1])

    expect creek.supporters(parts) == [2, 3]
    expect creek.listed(x, "askers") == [a, b] and creek.listed(y, "askers") == [a, c]
    expect [d, b, r, c, a].map(id => creek.parts(id)) == [[x], [x], [y], [y], parts]
  })
}

test "a part keeps a step whose way here is through one that the divided question has lost" {
  with_two_questions((creek, b) => {
    (a, (p, q)) = (creek.a, creek.halve())
    bundle = created(combine(creek.dee, [p, b], "Bundle?"))
    expect second(creek.eve, bundle).status() == 200
    apart = divide_for(creek.dee, bundle, [[a], [b]])
    z = created(combine(creek.dee, apart + [q], "All?"))
    x = divide_for(creek.dee, z, [[apart[1], q], [apart[0]]])[0]
    expect not creek.parts(apart[0]).has(x) and creek.parts(bundle).has(x)

    // X carries the bundle through B's part, while A's way from there is through the one it lost.
    again = divide_for(creek.dee, x, [[a], [q], none])
    expect creek.supporters([x] + again) == [4, 3, 2, 4]
  })
}

// A division into 20 parts, each with the longest text, escaped, and naming `id` this many times.
fn largest_parts(id: Text, times: Size) -> Text {
  text = `\ud83c\udf3e`.repeat(1_000)
  part = "\{\"text\":\"{text}\",\"for\":{json.encode(List.filled(times, id))}}"
  "\{\"parts\":[{List.filled(20, part).join(",")}]}"
}

test "a division has up to 512 KiB, which fits 5,000 ids beside the longest texts" {
  with_two_questions((creek, _) => {
    divided = creek.dee.post("/questions/{creek.a}/divide", largest_parts(creek.a, 250))
    expect divided.status() == 201
    expect column(divided, "parts", "text") == List.filled(20, "🌾".repeat(1_000))

    again = ask(creek.ann, creek.coop.creek, "Drying?")
    path = "/questions/{again}/divide"
    expect creek.dee.post(path, largest_parts(again, 500)).status() == 413
    expect creek.dee.post(path, largest_parts(again, 250).pad_end(524_289)).status() == 413
    expect creek.report(again).text_at("question.position.board_name") == "Creek"
    expect creek.dee.post(path, largest_parts(again, 250).pad_end(524_288)).status() == 201
  })
}

test "seconds that come and go during a division count toward the right parts" {
  with_two_questions((creek, b) => {
    u = creek.send_bundle(b)
    statuses = simulate(only: [], () => tasks.map_index(4, i => {
      reply = match i {
        0 => second(creek.eve, creek.a)
        1 => withdraw(creek.cyd, b)
        else => try_dividing(creek.rae, u, [[creek.a], [b]])
      }

      reply.status()
    }))

    expect statuses.sorted() == [200, 200, 201, 409]
    expect creek.supporters(creek.parts(creek.a) + creek.parts(b)) == [2, 1]
  })
}

test "whatever fails, a division is saved whole or not at all, and a retry doesn't repeat it" {
  set_time_limit(5m)
  with_two_questions((creek, b) => {
    u = creek.send_bundle(b)
    named: List<List<Text>?> = [[creek.a], [b]]
    retrying = creek.rae.with_header("idempotency-key", "divide")
    reply = simulate(() => try_dividing(retrying, u, named))

    counts = creek.supporters(creek.parts(creek.a) + creek.parts(b))
    expect counts == [1, 2]
      or (counts == [3, 3] and creek.parts(u) == [u] and reply.end is not :status(201))
    parts = divide_for(retrying, u, named)
    expect creek.parts(creek.a) == [parts[0]] and creek.parts(b) == [parts[1]]
  })
}

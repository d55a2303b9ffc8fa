// Tests of the server as a whole. Each group of routes has its own beside it, in routes/.
import tasks
import server/access_test { Customer }
import server/request_search
import server/scenarios { Reply, TestClient, as_user }
import ./scenes {
  Cooperative, add_region, answer, answer_all, ask, change_password, combine, created, divide,
  divide_for, first_password, log_in, reset_password, reword, second, send_up, sign_up,
  with_cooperative, with_server, wording,
}

with scenarios

fn with_national_board(scene: fn()) {
  with_server(() => {
    _ = created(log_in("office").post("/boards", `{"name":"Nation"}`))
    scene()
  })
}

// Sets up one region. The two tests below find each route by themselves, and copy these requests.
fn set_up_region(name: Str) -> Customer {
  office = log_in("office")
  coop = add_region(office, office.get("/boards").text_at("items.0.id"))
  expect office.put("/boards/{coop.plains}/limit", `{"weekly_limit":1}`).status() == 200
  delegate = coop.delegate("{name}-delegate", coop.creek)
  grower = coop.grower(name, coop.creek)
  asked = ask(grower, coop.creek, "When is {name} paid?")
  expect second(delegate, asked).status() == 200
  reworded = created(reword(delegate, asked, "When is {name} paid in full?"))
  parts = divide(delegate, reworded, ["For wheat?", "For oats?", "For rye?"])
  combined = created(combine(delegate, parts[..2], "For wheat and oats?"))
  other = ask(delegate, coop.creek, "When is the meeting?")
  bundle = created(combine(delegate, [combined, other], "When?"))
  _ = created(send_up(delegate, divide_for(delegate, bundle, [[asked], [other], none])[0]))
  expect answer(delegate, parts[2], "In May.").status() == 200
  expect answer_all(delegate, other, "In June.").status() == 200
  _ = sign_up("{name}-outsider")
  expect reset_password(office, "{name}-outsider", first_password).status() == 204
  changed = change_password(log_in("{name}-outsider"), first_password, first_password)
  (outsider, spare) = (as_user("{name}-outsider").with_login(changed), log_in(name))
  Customer {
    people: [delegate, grower],
    staff: [office],
    staff_only: [
      "POST /boards", "/boards/:id/limit", "/boards/:id/seats/:name", "/members/:name/password",
      "/resets",
    ],
    refused: [
      (outsider, "/boards/:id/*"),
      (outsider, "/questions/*"),
      (grower, "POST /questions/*"),
    ],
    leavers: [(spare, spare.new_request("POST", "/logout", ""))],
  }
}

// Members of the cooperative share what they read, so this is about roles, guests and sessions.
test "each route refuses those whom it isn't for" {
  set_time_limit(5m)
  access_test.run(with_national_board, set_up_region, [:shared("/*")])
}

// This sends thousands of generated requests, and fails if one breaks a rule in rules/, causes a
// panic or gets a 500.
test "no sequence of requests breaks a rule" (seed: request_search.Seed) {
  set_time_limit(5m)
  request_search.run(with_national_board, seed, set_up_region)
}

// This runs many times, each with a different fault: a crash, a power loss, a full disk or a failed
// sync, at each write in turn.
test "whatever fails, what was acknowledged is kept, and a retry does nothing twice" {
  set_time_limit(5m)
  with_cooperative(coop => {
    (ann, dee) = (coop.grower("ann", coop.creek), coop.delegate("dee", coop.creek))
    id = ask(dee, coop.creek, "Hours and freight?")
    parts = divide(dee, id, ["Hours?", "Freight?"])
    replies = simulate(() => tasks.map_index(4, i => busy_morning(i, coop, ann, dee, [id] + parts)))

    report = dee.get("/questions/{id}")
    expect report.int_at("parts.items.size") == 2
    if replies[0].end is :status(201) { expect ann.get("/me/questions").contains("Seed?") }
    if replies[1].end is :status(200) { expect report.int_at("question.supporters") == 2 }
    if replies[2].end is :status(200) { expect report.contains("Six to ten.") }
    if replies[3].end is :status(201) { expect coop.inbox(coop.plains).size == 1 }

    retries = tasks.map_index(4, i => busy_morning(i, coop, ann, dee, [id] + parts).status())
    expect retries == [201, 200, 200, 201]
    expect coop.inbox(coop.creek) == ["Seed?: 1"] and coop.inbox(coop.plains) == ["Freight?: 2"]
    expect dee.get("/boards/{coop.creek}/inbox").int_at("sent_this_week") == 1
  })
}

// Sends one of four requests, each with its own idempotency key. `ids` is a question and its parts.
fn busy_morning(i: Int, coop: Cooperative, ann: TestClient, dee: TestClient, ids: [Text]) -> Reply {
  client = (if i < 2 { ann } else { dee }).with_header("idempotency-key", "key-{i}")
  match i {
    0 => client.post("/boards/{coop.creek}/questions", wording("Seed?"))
    1 => second(client, ids[0])
    2 => answer(client, ids[1], "Six to ten.")
    else => send_up(client, ids[2])
  }
}

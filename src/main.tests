// Tests of the server as a whole. Each group of routes has its own beside it, in routes/.
import server/access_test { Customer }
import server/request_search
import server/scenarios
import ./scenes {
  add_region, answer, ask, combine, created, divide, log_in, reword, second, send_up, sign_up,
  with_server,
}

with scenarios

fn with_national_board(scene: fn()) {
  with_server(() => {
    _ = created(log_in("office").post("/boards", `{"name":"Nation"}`))
    scene()
  })
}

// Sets up one region. The two tests below find each route by themselves, and copy these requests.
fn set_up_region(name: Str) -> Customer {
  office = log_in("office")
  coop = add_region(office, office.get("/boards").text_at("items.0.id"))
  expect office.put("/boards/{coop.plains}/limit", `{"weekly_limit":1}`).status() == 200
  delegate = coop.delegate("{name}-delegate", coop.creek)
  grower = coop.grower(name, coop.creek)
  asked = ask(grower, coop.creek, "When is {name} paid?")
  expect second(delegate, asked).status() == 200
  reworded = created(reword(delegate, asked, "When is {name} paid in full?"))
  parts = divide(delegate, reworded, ["For wheat?", "For oats?", "For rye?"])
  combined = created(combine(delegate, parts[..2], "For wheat and oats?"))
  _ = created(send_up(delegate, combined))
  expect answer(delegate, parts[2], "In May.").status() == 200
  (outsider, spare) = (sign_up("{name}-outsider"), log_in(name))
  Customer {
    people: [delegate, grower],
    staff: [office],
    staff_only: ["POST /boards", "/boards/:id/limit", "/boards/:id/seats/:name"],
    refused: [
      (outsider, "/boards/:id/*"),
      (outsider, "/questions/*"),
      (grower, "POST /questions/*"),
    ],
    leavers: [(spare, spare.new_request("POST", "/logout", ""))],
  }
}

// Members of the cooperative share what they read, so this is about roles, guests and sessions.
test "each route refuses those whom it isn't for" {
  set_time_limit(5m)
  access_test.run(with_national_board, set_up_region, [:shared("/*")])
}

// This sends thousands of generated requests, and fails if one breaks a rule in state.stet, causes
// a panic or gets a 500.
test "no sequence of requests breaks a rule" (seed: request_search.Seed) {
  set_time_limit(5m)
  request_search.run(with_national_board, seed, set_up_region)
}

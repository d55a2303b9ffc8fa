// Helpers for the tests that run the real server on a simulated network, disk and clock.
import json
import server/scenarios { Reply, TestClient, anonymous, as_user }
import ./main

pub fn with_server(scene: fn()) {
  scenarios.run(
    main.main,
    settings: ["OFFICE_NAME=office", "OFFICE_PASSWORD=wheat and barley"],
    scene,
  )
}

pub fn sign_up(name: Str) -> TestClient { enter("/join", name) }
pub fn log_in(name: Str) -> TestClient { enter("/login", name) }

fn enter(path: Str, name: Str) -> TestClient {
  as_user(name).with_login(anonymous().post(path, "name={name}&password=wheat+and+barley", :form))
}

// Returns the id of what a request made.
pub fn created(reply: Reply) -> Text {
  expect reply.status() == 201
  reply.text_at("id")
}

// A refusal's status and code, as in "409 limit_reached".
pub fn refusal(reply: Reply) -> Text { "{reply.status()} {reply.text_at("error")}" }

// Adds a board that may send two questions a week.
pub fn add_board(office: TestClient, name: Str, parent: Str) -> Reply {
  body = json.object().put("name", name).put("parent", parent).put("weekly_limit", 2).finish()
  office.post("/boards", body)
}

// Helpers for the tests that run the real server on a simulated network, disk and clock.
import json
import server/scenarios { Reply, TestClient, anonymous, as_user, start }
import ./main

// Every account starts with this, including the office's.
pub const first_password = "wheat and barley"

pub fn with_server(scene: fn()) {
  scenarios.run(
    main.main,
    settings: ["OFFICE_NAME=office", "OFFICE_PASSWORD={first_password}"],
    scene,
  )
}

pub fn restart_with_office(name: Str, password: Str) {
  start(["OFFICE_NAME={name}", "OFFICE_PASSWORD={password}"])
}

pub fn sign_up(name: Str) -> TestClient { enter("/join", name) }
pub fn log_in(name: Str) -> TestClient { enter("/login", name) }

fn enter(path: Str, name: Str) -> TestClient {
  form = "name={name.percent_encode()}&password={first_password.percent_encode()}"
  as_user(name).with_login(anonymous().post(path, form, :form))
}

pub fn try_login(name: Str, password: Str) -> Reply {
  anonymous().post("/login", json.object().put("name", name).put("password", password).finish())
}

pub fn change_password(member: TestClient, old_password: Str, new_password: Str) -> Reply {
  member.post(
    "/me/password",
    json.object().put("old_password", old_password).put("new_password", new_password).finish(),
  )
}

pub fn reset_password(caller: TestClient, name: Str, password: Str) -> Reply {
  body = json.object().put("password", password).finish()
  caller.put("/members/{name.percent_encode()}/password", body)
}

// Returns the id of what a request made.
pub fn created(reply: Reply) -> Text {
  expect reply.status() == 201
  reply.text_at("id")
}

// A refusal's status and code, as in "409 limit_reached".
pub fn refusal(reply: Reply) -> Text { "{reply.status()} {reply.text_at("error")}" }

// Adds a board that may send two questions a week.
pub fn add_board(office: TestClient, name: Str, parent: Str) -> Reply {
  body = json.object().put("name", name).put("parent", parent).put("weekly_limit", 2).finish()
  office.post("/boards", body)
}

// Creek and Ridge are local boards in the region of Plains.
pub data Cooperative { office: TestClient, nation: Text, plains: Text, creek: Text, ridge: Text }

pub fn with_cooperative(scene: fn(Cooperative)) {
  with_server(() => {
    office = log_in("office")
    scene(add_region(office, created(office.post("/boards", `{"name":"Nation"}`))))
  })
}

pub fn add_region(office: TestClient, nation: Str) -> Cooperative {
  plains = created(add_board(office, "Plains", nation))
  creek = created(add_board(office, "Creek", plains))
  ridge = created(add_board(office, "Ridge", plains))
  Cooperative { office, nation, plains, creek, ridge }
}

pub fn Cooperative.seat(self, name: Str, board: Str, role: Str) -> Reply {
  @office.put("/boards/{board}/seats/{name}", json.object().put("role", role).finish())
}

pub fn Cooperative.unseat(self, name: Str, board: Str) -> Reply {
  @office.delete("/boards/{board}/seats/{name}")
}

pub fn Cooperative.grower(self, name: Str, board: Str) -> TestClient {
  @admit(name, board, "grower")
}

pub fn Cooperative.delegate(self, name: Str, board: Str) -> TestClient {
  @admit(name, board, "delegate")
}

fn Cooperative.admit(self, name: Str, board: Str, role: Str) -> TestClient {
  member = sign_up(name)
  expect @seat(name, board, role).status() == 200
  member
}

pub fn Cooperative.set_creek_limit(self, caller: TestClient) -> Reply {
  caller.put("/boards/{@creek}/limit", `{"weekly_limit":2}`)
}

// Ann and Bob are growers at Creek. She has asked `question`, and he has seconded it.
pub data Neighbors { ann: TestClient, bob: TestClient, question: Text }

pub fn with_neighbors(scene: fn(Cooperative, Neighbors)) {
  with_cooperative(coop => {
    (ann, bob) = (coop.grower("ann", coop.creek), coop.grower("bob", coop.creek))
    question = ask(ann, coop.creek, "Why?")
    expect second(bob, question).status() == 200
    scene(coop, Neighbors { ann, bob, question })
  })
}

pub fn wording(text: Str) -> Text { json.object().put("text", text).finish() }

pub fn ask(grower: TestClient, board: Str, text: Str) -> Text {
  created(grower.post("/boards/{board}/questions", wording(text)))
}

pub fn second(grower: TestClient, id: Str) -> Reply { grower.put("/questions/{id}/second", "") }
pub fn withdraw(grower: TestClient, id: Str) -> Reply { grower.delete("/questions/{id}/second") }

pub fn reword(delegate: TestClient, id: Str, text: Str) -> Reply {
  delegate.post("/questions/{id}/reword", wording(text))
}

pub fn combine(delegate: TestClient, ids: [Text], text: Str) -> Reply {
  delegate.post(
    "/questions/combine",
    json.object().put("questions", ids).put("text", text).finish(),
  )
}

// Returns the ids of the parts.
pub fn divide(delegate: TestClient, id: Str, texts: [Text]) -> List<Text> {
  reply = delegate.post("/questions/{id}/divide", json.object().put("parts", texts).finish())
  expect reply.status() == 201
  column(reply, "parts", "id")
}

// Each part is for the ids in its list, or is a plain text if it has none.
pub fn try_dividing(delegate: TestClient, id: Str, named: [List<Text>?]) -> Reply {
  parts = named.map(ids => {
    listed = ids else return json.quote("Part?")
    json.object().put("text", "Part?").put("for", listed).finish()
  })

  delegate.post("/questions/{id}/divide", "\{\"parts\":[{parts.join(",")}]}")
}

// Returns the ids of the parts.
pub fn divide_for(delegate: TestClient, id: Str, named: [List<Text>?]) -> List<Text> {
  reply = try_dividing(delegate, id, named)
  expect reply.status() == 201
  column(reply, "parts", "id")
}

pub fn send_up(delegate: TestClient, id: Str) -> Reply { delegate.post("/questions/{id}/send", "") }

pub fn answer(delegate: TestClient, id: Str, text: Str) -> Reply {
  delegate.post("/questions/{id}/answer", wording(text))
}

pub fn answer_all(delegate: TestClient, id: Str, text: Str) -> Reply {
  delegate.post("/questions/{id}/answer-all", wording(text))
}

// One field of each item in a reply's list.
pub fn column(reply: Reply, list: Str, field: Str) -> List<Text> {
  List.filled_by(reply.int_at("{list}.size"), i => reply.text_at("{list}.{i}.{field}"))
}

// A board's inbox in order, as in ["Why?: 3"] for a question with three supporters.
pub fn Cooperative.inbox(self, board: Str) -> List<Text> {
  page = @office.get("/boards/{board}/inbox")
  (texts, supporters) = (column(page, "items", "text"), column(page, "items", "supporters"))
  List.filled_by(texts.size, i => "{texts[i]}: {supporters[i]}")
}

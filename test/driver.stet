// Helpers for the scripts that run the built server. Each script starts in an empty folder, with
// the program's path in PROGRAM and its address in URL.
import exec
import io
import json { Json }
import settings
import unix
import web

const first_password = "wheat and barley"

pub data Joined is Json { token: Text }
pub data Made is Json { id: Text }

pub data Page<Item> { items: List<Item>, next: Text? }
pub Page<Item: Json> is Json

// Starts the server, and waits until it says that it's ready.
pub fn start() -> exec.Child {
  program = settings.program("PROGRAM") else panic("PROGRAM isn't set")
  options = exec.Start {
    output: :pipe,
    error: :inherit,
    settings: [
      exec.EnvVar { name: "OFFICE_NAME", value: "office" },
      exec.EnvVar { name: "OFFICE_PASSWORD", value: first_password },
    ],
    overrides: exec.any_environment(),
  }

  :started(server) = exec.start(program, options) else panic("the server didn't start")
  if Exec.stream(server, :output)?.next() is none { panic("the server didn't start") }
  server
}

// Starts the server on the files of a data folder that an earlier release saved.
pub fn start_with_data(files: [(Str, [u8])]) -> exec.Child {
  io.make_private_folders("data")
  for (name, bytes) in files { io.save_private("data/{name}", bytes) }
  start()
}

pub fn stop(server: exec.Child) {
  // On Windows, :term is a kill.
  stopped = exec.stop(server, :term, 10s)
  if stopped is not :exited(0) and Process.system() is not :windows {
    panic("the server didn't stop cleanly")
  }
}

// `route` is "join" or "login".
pub fn enter(route: Str, name: Str, password: Str = first_password) -> web.Client {
  url = settings.url("URL") else panic("URL isn't set")
  var client = web.Client { site: web.site(url) }
  login = json.object().put("name", name).put("password", password).finish()
  token = client.post_json<Joined>("/{route}", login).token
  client.auth = web.bearer_from_secret(copy token, url)
  client
}

pub fn seat_delegate(office: web.Client, name: Str, board: Str) {
  request = web.Request { method: "PUT", body: :json(`{"role":"delegate"}`) }
  _ = office.request("/boards/{board}/seats/{name}", request)
}

// Returns a local board. These members are delegates there, and on the two boards above it.
pub fn set_up_boards(delegates: [Str]) -> Text {
  office = enter("login", "office")
  var boards: List<Text> = [office.post_json<Made>("/boards", `{"name":"Nation"}`).id]
  for above, name in ["Plains", "Creek"] {
    body = json.object().put("name", name).put("parent", boards[above]).put("weekly_limit", 1)
    boards.push(office.post_json<Made>("/boards", body.finish()).id)
  }

  for board in boards {
    for name in delegates { seat_delegate(office, name, board) }
  }

  boards[2]
}

pub fn wording(text: Str) -> Text { json.object().put("text", text).finish() }

// Asks as many questions as one grower may in a week.
pub fn ask_quota(grower: web.Client, board: Str, text: Str) -> List<Text> {
  List.filled_by(100, _ => grower.post_json<Made>("/boards/{board}/questions", wording(text)).id)
}

pub fn combine(delegate: web.Client, ids: [Text], text: Str) -> Text {
  body = json.object().put("questions", ids).put("text", text).finish()
  delegate.post_json<Made>("/questions/combine", body).id
}

// A part that's for these questions.
pub data NamedPart { text: Text, named: List<Text> }
NamedPart is Json { named as "for" }

pub data Part is Json { id: Text, supporters: Int }
data Divided is Json { parts: List<Part> }

// Each part is a plain text or a NamedPart.
pub fn divide<NewPart: Json>(delegate: web.Client, id: Str, parts: List<NewPart>) -> List<Part> {
  body = json.object().put("parts", parts).finish()
  delegate.post_json<Divided>("/questions/{id}/divide", body).parts
}

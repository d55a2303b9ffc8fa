// Helpers for the scripts that run the built server. Each script starts in an empty folder, with
// the program's path in PROGRAM and its address in URL.
import exec
import json { Json }
import settings
import unix
import web

const first_password = "wheat and barley"

pub data Joined is Json { token: Text }
pub data Made is Json { id: Text }
pub data Listed is Json { items: List<Made> }

// Starts the server, and waits until it says that it's ready.
pub fn start() -> exec.Child {
  program = settings.program("PROGRAM") else panic("PROGRAM isn't set")
  options = exec.Start {
    output: :pipe,
    error: :inherit,
    settings: [
      exec.EnvVar { name: "OFFICE_NAME", value: "office" },
      exec.EnvVar { name: "OFFICE_PASSWORD", value: first_password },
    ],
    overrides: exec.any_environment(),
  }

  :started(server) = exec.start(program, options) else panic("the server didn't start")
  if Exec.stream(server, :output)?.next() is none { panic("the server didn't start") }
  server
}

pub fn stop(server: exec.Child) {
  // On Windows, :term is a kill.
  stopped = exec.stop(server, :term, 10s)
  if stopped is not :exited(0) and Process.system() is not :windows {
    panic("the server didn't stop cleanly")
  }
}

// `route` is "join" or "login".
pub fn enter(route: Str, name: Str, password: Str = first_password) -> web.Client {
  url = settings.url("URL") else panic("URL isn't set")
  var client = web.Client { site: web.site(url) }
  login = json.object().put("name", name).put("password", password).finish()
  token = client.post_json<Joined>("/{route}", login).token
  client.auth = web.bearer_from_secret(copy token, url)
  client
}

// Returns a local board, on which these members are delegates.
pub fn set_up_boards(delegates: [Str]) -> Text {
  office = enter("login", "office")
  var board = office.post_json<Made>("/boards", `{"name":"Nation"}`).id
  for name in ["Plains", "Creek"] {
    body = json.object().put("name", name).put("parent", board).put("weekly_limit", 1).finish()
    board = office.post_json<Made>("/boards", body).id
  }

  seat = web.Request { method: "PUT", body: :json(`{"role":"delegate"}`) }
  for name in delegates { _ = office.request("/boards/{board}/seats/{name}", seat) }
  board
}

pub fn wording(text: Str) -> Text { json.object().put("text", text).finish() }

// Asks as many questions as one grower may in a week.
pub fn ask_quota(grower: web.Client, board: Str, text: Str) -> List<Text> {
  List.filled_by(100, _ => grower.post_json<Made>("/boards/{board}/questions", wording(text)).id)
}

// A part that's for these questions.
pub data NamedPart { text: Text, named: List<Text> }
NamedPart is Json { named as "for" }

pub data Part is Json { id: Text, supporters: Int }
data Divided is Json { parts: List<Part> }

pub fn divide_for(delegate: web.Client, id: Str, parts: List<NamedPart>) -> List<Part> {
  body = json.object().put("parts", parts).finish()
  delegate.post_json<Divided>("/questions/{id}/divide", body).parts
}

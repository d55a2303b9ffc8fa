// Divides a national question that has 5,000 originals behind it, and times that and what follows.
import json { Json }
import web
import ./driver { Made, NamedPart, ask_quota, divide_for, enter, start, stop }

data Report is Json { parts_waiting: Int }
data Reports is Json { items: List<Report> }
data Counted is Json { supporters: Int }
data Shown is Json { question: Counted }

fn within_a_second<T: Owned, E>(what: Str, work: fn() -> T fails E) -> T fails E {
  began = Clock.monotonic()
  done = work()
  if Clock.monotonic() - began >= 1s { panic("{what} took a second or more") }
  done
}

fn seat(office: web.Client, name: Str, board: Str) {
  request = web.Request { method: "PUT", body: :json(`{"role":"delegate"}`) }
  _ = office.request("/boards/{board}/seats/{name}", request)
}

// Returns a local board. Dee is a delegate there, and on the two above it.
fn set_up_boards(office: web.Client) -> Text {
  var board = office.post_json<Made>("/boards", `{"name":"Nation"}`).id
  seat(office, "dee", board)
  for name in ["Plains", "Creek"] {
    body = json.object().put("name", name).put("parent", board).put("weekly_limit", 1).finish()
    board = office.post_json<Made>("/boards", body).id
    seat(office, "dee", board)
  }

  board
}

fn combine(delegate: web.Client, ids: [Text]) -> Text {
  body = json.object().put("questions", ids).put("text", "All?").finish()
  delegate.post_json<Made>("/questions/combine", body).id
}

fn main() {
  server = start()
  (office, dee) = (enter("login", "office"), enter("join", "dee"))
  board = set_up_boards(office)
  var originals = List<Text>()
  for at in 0..50 {
    grower = enter("join", "grower{at}")
    seat(office, "grower{at}", board)
    originals.append(ask_quota(grower, board, "Why?"))
  }

  var national = combine(dee, List.filled_by(25, i => combine(dee, originals[i * 200..][..200])))
  for _ in 0..2 {
    national = json.decode<Made>(
      dee.request("/questions/{national}/send", web.Request { method: "POST" }).body
    ).id
  }

  // Each part has the originals of three growers.
  text = "🌾".repeat(1_000)
  named = List.filled_by(20, i => NamedPart { text, named: originals[i * 250..][..250] })
  parts = within_a_second("the division", () => divide_for(dee, national, named))
  if parts.any(part => part.supporters != 3) { panic("a part has the wrong supporters") }

  second = web.Request { method: "PUT" }
  _ = within_a_second("a second", () => dee.request("/questions/{originals[0]}/second", second))
  counts = parts[..2].map(part => dee.get_json<Shown>("/questions/{part.id}").question.supporters)
  if counts != [4, 3] { panic("a second went to the wrong part") }

  grower = enter("login", "grower2")
  page = within_a_second("a page", () => grower.get_json<Reports>("/me/questions?limit=100"))
  if page.items != List.filled(100, Report { parts_waiting: 1 }) {
    panic("a report has the wrong parts")
  }

  // This request nearly fills the 512 KiB. Every part names 580 originals, and reaches the rest by
  // naming the earlier parts.
  ids = parts.map(part => part.id)
  largest = List.filled(20, NamedPart { text, named: originals[..580] + ids })
  again = divide_for(dee, combine(dee, ids), largest)
  if again.any(part => part.supporters != 51) { panic("a part for everyone lacks a supporter") }

  // Each of these has all of the originals, but only one of the 20 steps above.
  whole = combine(dee, again.map(part => part.id))
  by_step = again.map(part => NamedPart { text, named: [part.id] })
  _ = within_a_second("a division by steps", () => divide_for(dee, whole, by_step))
  if again.any(part => dee.get_json<Report>("/questions/{part.id}").parts_waiting != 1) {
    panic("a step has another's part")
  }

  stop(server)
}

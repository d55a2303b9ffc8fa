// Runs the largest of each request through the built server, and reads the results after a kill.
import exec
import json { Json }
import web
import ./driver {
  Joined, Made, Page, ask_quota, combine, divide, enter, set_up_boards, start, stop, wording,
}

data Report is Json { status: Text, parts_answered: Int }

// Has the office reset a member's password, which they then change. Both are as long as can be.
fn recover(name: Str) -> web.Client {
  (given, chosen) = ("🌾".repeat(1_024), "🌽".repeat(1_024))
  reset = web.Request { method: "PUT", body: :json(json.object().put("password", given).finish()) }
  _ = enter("login", "office").request("/members/{name}/password", reset)
  change = json.object().put("old_password", given).put("new_password", chosen).finish()
  _ = enter("login", name, given).post_json<Joined>("/me/password", change)
  enter("login", name, chosen)
}

// A page of reports this large ends before its limit.
fn own_reports(grower: web.Client) -> List<Report> {
  var reports = List<Report>(), cursor = ""
  loop {
    page = grower.get_json<Page<Report>>("/me/questions?limit=100&from={cursor}")
    reports.extend(page.items)
    cursor = page.next else return reports
  }
}

fn main() {
  var server = start()
  (dee, don) = (enter("join", "dee"), enter("join", "don"))
  board = set_up_boards(["dee", "don"])

  // Every other word changes, which makes the longest list of changes.
  (asked, reworded) = ("🌾 a ".repeat(250), "🌾 b ".repeat(250))
  ids = ask_quota(dee, board, asked) + ask_quota(don, board, asked)
  combined = combine(dee, ids, reworded)
  for part in divide(dee, combined, List.filled(20, reworded)) {
    _ = dee.post_json<Made>("/questions/{part.id}/answer", wording("🌾".repeat(8_000)))
  }

  _ = exec.stop(server, :kill, 0s)
  server = start()

  if own_reports(don) != List.filled(100, Report { status: "answered", parts_answered: 20 }) {
    panic("an answer is lost")
  }

  if own_reports(recover("dee")).size != 100 { panic("a reset lost a question") }

  if don.get_json<Page<Made>>("/questions/{ids[0]}/history").items.size != 21 {
    panic("a step is lost")
  }

  if don.get_json<Page<Made>>("/questions/{combined}/ancestry?limit=100").items.map(made => made.id)
      != ids[..100] {
    panic("an ancestor is lost")
  }

  stop(server)
}

// Withdraws a second that was never given 20,000 times, each under a new key, from a question with
// the longest answer, and weighs the saved data.
import io
import web
import ./driver { Made, enter, set_up_boards, start, stop, wording }

fn saved_bytes() -> Int {
  io.list_names("data").sum(name => io.read("data/{name}").size)
}

fn main() {
  server = start()
  (dee, cyd) = (enter("join", "dee"), enter("join", "cyd"))
  board = set_up_boards(["dee", "cyd"])
  id = dee.post_json<Made>("/boards/{board}/questions", wording("Why?")).id
  _ = dee.post_json<Made>("/questions/{id}/answer", wording("🌾".repeat(8_000)))

  before = saved_bytes()
  for at in 0..20_000 {
    withdrawal = web.Request { method: "DELETE", headers: [("idempotency-key", "key-{at}")] }
    _ = cyd.request("/questions/{id}/second", withdrawal)
  }

  if saved_bytes() - before >= 20_000_000 { panic("the saved data grew by 20 MB or more") }
  stop(server)
}

// Answers a question of 400 parts in one request, with the longest texts, and reads it after a
// kill.
import exec
import json { Json }
import ./driver { Made, divide, enter, set_up_boards, start, stop, wording }

data Report is Json { parts_answered: Int, parts_waiting: Int }

fn main() {
  var server = start()
  dee = enter("join", "dee")
  board = set_up_boards(["dee"])

  // Every other word changes, which makes the longest list of changes.
  id = dee.post_json<Made>("/boards/{board}/questions", wording("🌾 a ".repeat(250))).id
  texts = List.filled(20, "🌾 b ".repeat(250))
  for part in divide(dee, id, texts) { _ = divide(dee, part.id, texts) }

  answered = Report { parts_answered: 400, parts_waiting: 0 }
  if dee.post_json<Report>("/questions/{id}/answer-all", wording("🌾".repeat(8_000))) != answered {
    panic("a part was missed")
  }

  _ = exec.stop(server, :kill, 0s)
  server = start()
  if dee.get_json<Report>("/questions/{id}") != answered { panic("an answer is lost") }
  stop(server)
}

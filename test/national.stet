// Divides a national question that has 5,000 originals behind it, and times that and what follows.
import json { Json }
import web
import ./driver {
  Made, NamedPart, Page, ask_quota, combine, divide, enter, seat_delegate, set_up_boards, start,
  stop,
}

data Report is Json { parts_waiting: Int }
data Counted is Json { supporters: Int }
data Shown is Json { question: Counted }

fn within_a_second<T: Owned, E>(what: Str, work: fn() -> T fails E) -> T fails E {
  began = Clock.monotonic()
  done = work()
  if Clock.monotonic() - began >= 1s { panic("{what} took a second or more") }
  done
}

fn main() {
  server = start()
  (office, dee) = (enter("login", "office"), enter("join", "dee"))
  board = set_up_boards(["dee"])
  var originals = List<Text>()
  for at in 0..50 {
    grower = enter("join", "grower{at}")
    seat_delegate(office, "grower{at}", board)
    originals.append(ask_quota(grower, board, "Why?"))
  }

  bundles = List.filled_by(25, i => combine(dee, originals[i * 200..][..200], "All?"))
  var national = combine(dee, bundles, "All?")
  for _ in 0..2 {
    national = json.decode<Made>(
      dee.request("/questions/{national}/send", web.Request { method: "POST" }).body
    ).id
  }

  // Each part has the originals of three growers.
  text = "🌾".repeat(1_000)
  named = List.filled_by(20, i => NamedPart { text, named: originals[i * 250..][..250] })
  parts = within_a_second("the division", () => divide(dee, national, named))
  if parts.any(part => part.supporters != 3) { panic("a part has the wrong supporters") }

  second = web.Request { method: "PUT" }
  _ = within_a_second("a second", () => dee.request("/questions/{originals[0]}/second", second))
  counts = parts[..2].map(part => dee.get_json<Shown>("/questions/{part.id}").question.supporters)
  if counts != [4, 3] { panic("a second went to the wrong part") }

  grower = enter("login", "grower2")
  page = within_a_second("a page", () => grower.get_json<Page<Report>>("/me/questions?limit=100"))
  if page.items != List.filled(100, Report { parts_waiting: 1 }) {
    panic("a report has the wrong parts")
  }

  // This request nearly fills the 512 KiB. Every part names 580 originals, and reaches the rest by
  // naming the earlier parts.
  ids = parts.map(part => part.id)
  largest = List.filled(20, NamedPart { text, named: originals[..580] + ids })
  again = divide(dee, combine(dee, ids, "All?"), largest)
  if again.any(part => part.supporters != 51) { panic("a part for everyone lacks a supporter") }

  // Each of these has all of the originals, but only one of the 20 steps above.
  whole = combine(dee, again.map(part => part.id), "All?")
  by_step = again.map(part => NamedPart { text, named: [part.id] })
  _ = within_a_second("a division by steps", () => divide(dee, whole, by_step))
  if again.any(part => dee.get_json<Report>("/questions/{part.id}").parts_waiting != 1) {
    panic("a step has another's part")
  }

  stop(server)
}

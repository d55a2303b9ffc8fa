import json
import server/scenarios { Reply, anonymous, as_user, day, move_clock, start }
import ../creek { with_creek }
import ../scenes { Cooperative, ask, refusal, with_cooperative }

with scenarios

fn enter(path: Str, name: Str) -> Reply {
  anonymous().post(path, json.object().put("name", name).put("password", "oats and rye").finish())
}

test "an email address is refused as a name, and leaves no account behind" {
  with_cooperative(_ => {
    for name in ["ann@farm.example", "Ann @ Creek Farm"] {
      expect refusal(enter("/join", name)) == "400 bad_name"
      expect enter("/login", name).status() == 401
    }
  })
}

test "a key lasts 24 hours, and a token 30 days, however much it's used" {
  with_cooperative(coop => {
    ann = coop.grower("ann", coop.creek).with_header("idempotency-key", "key")
    first = ask(ann, coop.creek, "Why?")
    move_clock(day - 1m)
    expect ask(ann, coop.creek, "Why?") == first
    move_clock(2m)
    expect ask(ann, coop.creek, "Why?") != first

    move_clock(day * 29 - 2m)
    expect ann.get("/me/seats").status() == 200
    move_clock(2m)
    expect ann.get("/me/seats").status() == 401
  })
}

test "logging out ends just that token, and a restart doesn't bring it back" {
  with_creek(creek => {
    elsewhere = scenes.log_in("ann")
    expect creek.ann.post("/logout", "").status() == 204

    start([])
    expect creek.ann.get("/me/seats").status() == 401
    expect elsewhere.get("/me/seats").status() == 200
  })
}

test "an account has up to 20 tokens" {
  with_creek(creek => {
    later = List.filled_by(20, _ => scenes.log_in("bob"))
    expect creek.bob.get("/me/seats").status() == 401
    for bob in later { expect bob.get("/me/seats").status() == 200 }
  })
}

type Ending = Text where it.size <= 12

// Returns false if the name is refused. An account can do nothing without a seat, so any other
// has to be one that the office can seat.
fn join_and_sit(coop: Cooperative, name: Str) -> Bool {
  joined = enter("/join", name)
  if joined.status() == 400 { return false }

  member = as_user("member").with_login(joined)
  expect coop.seat(name.percent_encode(), coop.creek, "grower").status() == 200
  expect member.get("/me/seats").text_at("items.0.board") == coop.creek
  true
}

test "whoever can join can be seated, whichever sign is in their name" {
  with_cooperative(coop => {
    for code in u8(' ')..=u8('~') {
      sign = Char(code)
      expect join_and_sit(coop, "a{code}{sign}farm.example") == (sign is not '/' | '@')
    }
  })
}

test "whoever can join can be seated, in any script" (ending: Ending) {
  with_cooperative(coop => { _ = join_and_sit(coop, "a{ending}") })
}

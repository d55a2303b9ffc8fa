import json
import tasks
import server/scenarios { anonymous, as_user, checkpoint, count_writes_containing, start, wait }
import ../scenes {
  Cooperative, Neighbors, ask, change_password, column, first_password, log_in, refusal,
  reset_password, restart_with_office, second, sign_up, try_login, with_cooperative, with_neighbors,
  withdraw,
}

with scenarios

const new_password = "another long one"

test "a change of password ends every earlier token, and the old password" {
  with_neighbors((_, Neighbors { ann, bob, .. }) => {
    elsewhere = log_in("ann")
    changed = change_password(ann, first_password, new_password)
    expect changed.status() == 200
    for earlier in [ann, elsewhere] { expect earlier.get("/me/questions").status() == 401 }

    own = as_user("ann").with_login(changed).get("/me/questions")
    expect own.int_at("items.0.question.supporters") == 2
    expect bob.get("/me/questions").status() == 200

    start([])
    expect try_login("ann", first_password).status() == 401
    again = try_login("ann", new_password)
    expect changed.body == again.body.replace(again.text_at("token"), changed.text_at("token"))
  })
}

test "a change of password that's refused changes nothing" {
  with_neighbors((_, Neighbors { ann, .. }) => {
    expect refusal(change_password(ann, "a wrong guess", new_password)) == "403 bad_password"
    expect refusal(change_password(ann, first_password, "abc")) == "400 bad_password"
    expect change_password(anonymous(), first_password, new_password).status() == 401
    expect ann.post("/me/password", `{"new_password":"another long one"}`).status() == 400

    expect ann.get("/me/questions").status() == 200
    expect try_login("ann", first_password).status() == 200
  })
}

test "the office changes its own password, and a restart doesn't put the first one back" {
  with_neighbors((coop, _) => {
    changed = change_password(coop.office, first_password, new_password)
    expect changed.status() == 200
    expect coop.set_creek_limit(coop.office).status() == 401
    expect coop.set_creek_limit(as_user("office").with_login(changed)).status() == 200

    start([])
    expect try_login("office", first_password).status() == 401
    expect try_login("office", new_password).status() == 200
  })
}

test "guesses at the old password are slowed" {
  with_cooperative(_ => {
    (ann, since) = (sign_up("ann"), checkpoint())
    for i in 0..10 {
      expect change_password(ann, "guess {i}", new_password).status() == 403
    }

    expect checkpoint().at - since.at >= 7_000  // After five, one is tried every 1.5 s.

    expect change_password(ann, first_password, new_password).status() == 429
    wait(30s)
    expect change_password(ann, first_password, new_password).status() == 200
  })
}

test "a grower who forgets their password gets their own account back, and counts once" {
  with_neighbors((coop, Neighbors { bob, question, .. }) => {
    (own, id) = (ask(bob, coop.creek, "When?"), try_login("bob", first_password).text_at("id"))
    expect reset_password(coop.office, "BOB", new_password).status() == 204
    expect bob.get("/me/questions").status() == 401
    expect try_login("bob", first_password).status() == 401

    login = try_login("bob", new_password)
    back = as_user("bob").with_login(login)
    expect login.text_at("id") == id
    expect column(back.get("/me/seats"), "items", "board") == [coop.creek]
    expect column(back.get("/me/questions"), "items", "question.id") == [own]
    expect second(back, question).int_at("supporters") == 2
    expect withdraw(back, question).int_at("supporters") == 1
  })
}

test "only the office resets a password, and never an office's" {
  with_neighbors((coop, Neighbors { ann, bob, .. }) => {
    for caller in [ann, coop.delegate("dee", coop.creek), bob] {
      expect reset_password(caller, "bob", new_password).status() == 403
    }

    expect reset_password(anonymous(), "bob", new_password).status() == 401
    expect reset_password(coop.office, "nobody", new_password).status() == 404
    expect refusal(reset_password(coop.office, "bob", "abc")) == "400 bad_password"
    expect reset_password(coop.office, "office", new_password).status() == 403

    for caller in [bob, coop.office] { expect caller.get("/me/questions").status() == 200 }
    expect coop.office.get("/resets").int_at("items.size") == 0
  })
}

test "the office can find every reset, even after a new password or a new office" {
  with_neighbors((coop, Neighbors { ann, .. }) => {
    (dee, _) = (coop.delegate("dee", coop.creek), coop.delegate("rae", coop.plains))
    _ = coop.grower("cyd", coop.creek)
    for name in ["rae", "BOB"] {
      expect reset_password(coop.office, name, new_password).status() == 204
      wait(1h)
    }

    expect reset_password(coop.office, "cyd", "abc").status() == 400
    rae = as_user("rae").with_login(try_login("rae", new_password))
    expect change_password(rae, new_password, first_password).status() == 200

    restart_with_office("office2", first_password)
    successor = log_in("office2")
    listed = successor.get("/resets")
    expect column(listed, "items", "name") == ["bob", "rae"]
    expect column(listed, "items", "by") == ["office", "office"]
    expect column(listed, "items", "at").map(at => copy at[..16])
      == ["2027-03-01T10:00", "2027-03-01T09:00"]

    first = successor.get("/resets?limit=1")
    last = successor.get("/resets?limit=1&from={first.text_at("next")}")
    expect column(first, "items", "name") == ["bob"] and column(last, "items", "name") == ["rae"]
    expect not last.contains("next")
    expect [ann, dee, anonymous(), coop.office].map(caller => caller.get("/resets").status())
      == [403, 403, 401, 401]

    expect reset_password(successor, "rae", new_password).status() == 204
    again = successor.get("/resets")
    expect column(again, "items", "name") == ["rae", "bob", "rae"]
    expect again.text_at("items.0.by") == "office2"
  })
}

// Returns whether /join takes this password for this name, and expects a change and a reset to
// agree.
fn is_accepted(coop: Cooperative, name: Str, password: Str) -> Bool {
  body = json.object().put("name", name).put("password", password).finish()
  joined = anonymous().post("/join", body)
  if joined.status() == 200 {
    expect change_password(as_user("member").with_login(joined), password, password).status() == 200
    expect reset_password(coop.office, name, password).status() == 204
    expect try_login(name, password).status() == 200
    return true
  }

  expect refusal(joined) == "400 bad_password"
  member = sign_up(name)
  expect refusal(change_password(member, first_password, password)) == "400 bad_password"
  expect refusal(reset_password(coop.office, name, password)) == "400 bad_password"
  expect member.get("/me/seats").status() == 200
  expect coop.office.get("/resets").int_at("items.size") == 0
  expect try_login(name, first_password).status() == 200
  false
}

test "a new password is refused if /join would refuse it" {
  with_cooperative(coop => {
    for (name, password) in [
      ("ann", "seven 7"),
      ("bob", "x".repeat(4_097)),
      ("cy", "ILoveYou"),
      ("annabelle", "annabelle"),
      ("Bartholomew", "\u{a0}bARTHOLOMEW "),
      ("élodie-marie", "E\u{301}LODIE-MARIE"),
      ("großbauer", "GROSSBAUER"),
      ("ışık-ipek", "IŞIK-İPEK"),
    ] {
      expect not is_accepted(coop, name, password)
    }

    for (name, password) in [
      ("dee", "eight 88"),
      ("don", "x".repeat(4_096)),
      ("dot", "with a \u{0} in it"),
      ("rosalinde", "rosalindé"),
    ] {
      expect is_accepted(coop, name, password)
    }
  })
}

test "a thief who races a reset is left with no token and no password" {
  with_neighbors((coop, Neighbors { bob, .. }) => {
    replies = simulate(only: [], () => tasks.map_index(3, i => match i {
      0 => reset_password(coop.office, "bob", new_password)
      1 => change_password(bob, first_password, "the thief's own")
      else => try_login("bob", first_password)
    }))

    expect replies[0].status() == 204
    for reply in replies[1..] {
      if reply.status() == 200 {
        expect as_user("thief").with_login(reply).get("/me/seats").status() == 401
      }
    }

    passwords = [first_password, "the thief's own", new_password]
    expect passwords.map(password => try_login("bob", password).status()) == [401, 401, 200]
  })
}

test "resets that arrive together are each listed, and a repeat under one key isn't" {
  with_neighbors((coop, _) => {
    names = ["ann", "bob", "bob"]
    statuses = simulate(only: [], () => tasks.map_index(3, i => {
      office = coop.office.with_header("idempotency-key", names[i])
      reset_password(office, names[i], new_password).status()
    }))

    expect statuses.sorted() == [204, 204, 409]
    expect column(coop.office.get("/resets"), "items", "name").sorted() == ["ann", "bob"]
  })
}

test "of two changes at once from the same password, just one is made" {
  with_cooperative(_ => {
    clients = [sign_up("ann"), log_in("ann")]
    made = simulate(only: [], () => tasks.map_index(2, i => {
      change_password(clients[i], first_password, "password of {i}").status() == 200
    }))

    expect made[0] != made[1]
    for i in 0..2 {
      expect (try_login("ann", "password of {i}").status() == 200) == made[i]
    }
  })
}

test "whatever fails, a password and its tokens end together, and stay ended if that was reported" {
  set_time_limit(5m)
  with_neighbors((coop, Neighbors { ann, bob, .. }) => {
    (changed, was_reset) = simulate(
      () => (
        change_password(ann, first_password, new_password).end is :status(200),
        reset_password(coop.office, "bob", new_password).end is :status(204),
      )
    )

    for (name, earlier, was_reported) in [("ann", ann, changed), ("bob", bob, was_reset)] {
      statuses = [
        earlier.get("/me/seats").status(),
        try_login(name, first_password).status(),
        try_login(name, new_password).status(),
      ]
      expect statuses == [401, 401, 200] or (statuses == [200, 200, 401] and not was_reported)
      listed = column(coop.office.get("/resets"), "items", "name").count(it => it == name)
      expect listed == Int(name == "bob" and statuses[0] == 401)
    }
  })
}

test "no password appears in a reply, in the log or on the disk" {
  with_neighbors((coop, Neighbors { ann, .. }) => {
    since = checkpoint()
    replies = [
      change_password(ann, "a hush-hush guess", "hush-hush words"),
      change_password(ann, first_password, "hush"),
      ann.post("/me/password", `{"old_password":"hush-hush","new_password":hush}`),
      reset_password(ann, "bob", "hush-hush words"),
      reset_password(coop.office, "nobody", "hush-hush words"),
      reset_password(coop.office, "office", "hush-hush words"),
      reset_password(coop.office, "bob", "hush"),
      reset_password(coop.office.with_header("idempotency-key", "key"), "bob", "hush-hush words"),
      change_password(ann.with_header("idempotency-key", "key"), first_password, "hush-hush words"),
    ]
    expect replies.map(reply => reply.status()) == [403, 400, 400, 403, 404, 403, 400, 204, 200]
    restart_with_office("office2", "hush")
    restart_with_office("office2", "hush-hush words")

    for secret in ["hush", first_password] {
      expect not replies.any(reply => reply.contains(secret))
      expect since.places_reached(secret).is_empty() and count_writes_containing(secret) == 0
    }

    expect since.was_logged("/me/password") and count_writes_containing("office2") > 0
  })
}

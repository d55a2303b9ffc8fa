import server/scenarios { start }
import ./board { office_role }
import ./main
import ./scenes {
  Neighbors, first_password, log_in, refusal, reset_password, restart_with_office, sign_up,
  try_login, with_cooperative, with_neighbors,
}
import ./state { database }

with scenarios

test "a new office shuts the old one for good" {
  with_neighbors((coop, Neighbors { ann, question, .. }) => {
    restart_with_office("office2", first_password)
    expect coop.set_creek_limit(coop.office).status() == 401
    expect refusal(try_login("office", first_password)) == "403 shut_out"

    (successor, _) = (log_in("office2"), sign_up("cy"))
    expect successor.put("/boards/{coop.creek}/seats/cy", `{"role":"grower"}`).status() == 200
    expect reset_password(successor, "bob", "another long one").status() == 204
    expect reset_password(successor, "office", "another long one").status() == 403
    report = ann.get("/questions/{question}")
    expect report.int_at("question.supporters") == 2
      and report.int_at("question.position.rank") == 1

    restart_with_office("office", first_password)
    expect coop.set_creek_limit(coop.office).status() == 401
    expect refusal(try_login("office", first_password)) == "403 shut_out"
    expect coop.set_creek_limit(successor).status() == 200
  })
}

test "a start that makes no office shuts nobody" {
  with_neighbors((coop, Neighbors { ann, .. }) => {
    for (name, password) in [
      ("ann", "another long one"),
      ("office3", "x"),
      ("", ""),
      ("office3", ""),
      ("no/office", "another long one"),
      ("OFFICE", "another long one"),
    ] {
      restart_with_office(name, password)
      expect coop.set_creek_limit(coop.office).status() == 200
      expect coop.set_creek_limit(ann).status() == 403
      expect try_login("office", first_password).status() == 200
    }
  })
}

test "whatever fails as the office is replaced, just one of the two works" {
  set_time_limit(5m)
  with_cooperative(coop => {
    simulate(() => restart_with_office("office2", first_password))

    // This start can't finish the job, so it shows what the one above saved.
    restart_with_office("", "")
    statuses = [
      coop.set_creek_limit(coop.office).status(),
      try_login("office", first_password).status(),
      try_login("office2", first_password).status(),
    ]
    expect statuses == [200, 200, 401] or statuses == [401, 403, 200]
  })
}

// Adds an office and shuts none, as earlier releases did, and then starts the server.
fn start_with_extra_office() -> u8 {
  {
    with saved_state.Store = database.open() {
      members.add_admin_from_env("EXTRA_NAME", "EXTRA_PASSWORD", database, office_role)
      database.close()
    }
  } catch _ {
    return 1
  }

  main.main()
}

test "the offices that an earlier release left all work, until a new one shuts them all" {
  scenarios.run(
    start_with_extra_office,
    settings: ["EXTRA_NAME=office", "EXTRA_PASSWORD={first_password}"],
    () => {
      start(["EXTRA_NAME=office2", "OFFICE_NAME=office2", "OFFICE_PASSWORD={first_password}"])
      earlier = ["office", "office2"].map(name => log_in(name))
      for client in earlier { expect client.get("/boards").status() == 200 }

      restart_with_office("office3", first_password)
      for client in earlier { expect client.get("/boards").status() == 401 }
      expect log_in("office3").post("/boards", `{"name":"Nation"}`).status() == 201
    },
  )
}

import server/scenarios
import ./scenes {
  Neighbors, first_password, log_in, refusal, restart_with_office, sign_up, try_login,
  with_neighbors,
}

with scenarios

test "a new office shuts the old one for good" {
  with_neighbors((coop, Neighbors { ann, question, .. }) => {
    restart_with_office("office2", first_password)
    expect coop.set_creek_limit(coop.office).status() == 401
    expect refusal(try_login("office", first_password)) == "403 shut_out"

    (successor, _) = (log_in("office2"), sign_up("cy"))
    expect successor.put("/boards/{coop.creek}/seats/cy", `{"role":"grower"}`).status() == 200
    report = ann.get("/questions/{question}")
    expect report.int_at("question.supporters") == 2
      and report.int_at("question.position.rank") == 1

    restart_with_office("office", first_password)
    expect coop.set_creek_limit(coop.office).status() == 401
    expect refusal(try_login("office", first_password)) == "403 shut_out"
    expect coop.set_creek_limit(successor).status() == 200
  })
}

test "a start that makes no office shuts nobody" {
  with_neighbors((coop, Neighbors { ann, .. }) => {
    for (name, password) in [
      ("ann", "another long one"),
      ("office3", "x"),
      ("", ""),
      ("office3", ""),
      ("no/office", "another long one"),
      ("OFFICE", "another long one"),
    ] {
      restart_with_office(name, password)
      expect coop.set_creek_limit(coop.office).status() == 200
      expect coop.set_creek_limit(ann).status() == 403
      expect try_login("office", first_password).status() == 200
    }
  })
}

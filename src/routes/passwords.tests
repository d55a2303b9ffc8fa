import server/scenarios { anonymous, as_user, start }
import ../scenes {
  Neighbors, change_password, first_password, log_in, refusal, try_login, with_neighbors,
}

with scenarios

const new_password = "another long one"

test "a change of password ends every earlier token, and the old password" {
  with_neighbors((_, Neighbors { ann, bob, .. }) => {
    elsewhere = log_in("ann")
    changed = change_password(ann, first_password, new_password)
    expect changed.status() == 200
    for earlier in [ann, elsewhere] { expect earlier.get("/me/questions").status() == 401 }

    own = as_user("ann").with_login(changed).get("/me/questions")
    expect own.int_at("items.0.question.supporters") == 2
    expect bob.get("/me/questions").status() == 200

    start([])
    expect try_login("ann", first_password).status() == 401
    again = try_login("ann", new_password)
    expect changed.body == again.body.replace(again.text_at("token"), changed.text_at("token"))
  })
}

test "a change of password that's refused changes nothing" {
  with_neighbors((_, Neighbors { ann, .. }) => {
    expect refusal(change_password(ann, "a wrong guess", new_password)) == "403 bad_password"
    expect refusal(change_password(ann, first_password, "abc")) == "400 bad_password"
    expect change_password(anonymous(), first_password, new_password).status() == 401
    expect ann.post("/me/password", `{"new_password":"another long one"}`).status() == 400

    expect ann.get("/me/questions").status() == 200
    expect try_login("ann", first_password).status() == 200
  })
}

test "the office changes its own password, and a restart doesn't put the first one back" {
  with_neighbors((coop, _) => {
    changed = change_password(coop.office, first_password, new_password)
    expect changed.status() == 200
    expect coop.set_creek_limit(coop.office).status() == 401
    expect coop.set_creek_limit(as_user("office").with_login(changed)).status() == 200

    start([])
    expect try_login("office", first_password).status() == 401
    expect try_login("office", new_password).status() == 200
  })
}

import json
import server/scenarios { Reply, anonymous }
import ../scenes { refusal, with_cooperative }

with scenarios

fn enter(path: Str, name: Str) -> Reply {
  anonymous().post(path, json.object().put("name", name).put("password", "oats and rye").finish())
}

test "an email address is refused as a name, and leaves no account behind" {
  with_cooperative(_ => {
    for name in ["ann@farm.example", "Ann @ Creek Farm"] {
      expect refusal(enter("/join", name)) == "400 bad_request"
      expect enter("/login", name).status() == 401
    }
  })
}

import server/scenarios
import ../scenes { refusal, sign_up, with_cooperative }

with scenarios

test "a member reads a board only while they have a seat somewhere" {
  with_cooperative(coop => {
    ann = sign_up("ann")
    expect refusal(ann.get("/boards/{coop.creek}/seats")) == "403 no_seat"

    expect coop.seat("ANN", coop.creek, "grower").status() == 200
    expect ann.get("/me/seats").text_at("items.0.board") == coop.creek
    expect ann.get("/boards/{coop.creek}/seats").text_at("items.0.name") == "ann"
    expect ann.get("/boards/{coop.ridge}/seats").int_at("items.size") == 0
    expect ann.get("/boards/nowhere/seats").status() == 404

    expect coop.unseat("ann", coop.creek).status() == 204
    expect coop.unseat("ann", coop.creek).status() == 404
    expect refusal(ann.get("/boards/{coop.creek}/seats")) == "403 no_seat"
  })
}

test "only the office gives seats, and a grower's is on a local board" {
  with_cooperative(coop => {
    ann = coop.grower("ann", coop.creek)
    expect ann.put("/boards/{coop.creek}/seats/ann", `{"role":"delegate"}`).status() == 403
    expect refusal(coop.seat("ann", coop.plains, "grower")) == "409 not_a_local_board"
    expect coop.seat("nobody", coop.creek, "grower").status() == 404
    expect coop.seat("ann", coop.plains, "delegate").status() == 200
    expect ann.get("/me/seats").int_at("items.size") == 2
  })
}

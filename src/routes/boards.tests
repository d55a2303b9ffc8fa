import server/scenarios { kill, start }
import ../creek { with_creek }
import ../scenes { add_board, created, log_in, refusal, sign_up, with_server }

with scenarios

test "boards form three tiers under one national board, and outlast a crash" {
  with_server(() => {
    office = log_in("office")
    nation = created(office.post("/boards", `{"name":"Nation"}`))
    plains = created(add_board(office, "Plains", nation))
    creek = created(add_board(office, "Creek", plains))

    expect refusal(office.post("/boards", `{"name":"Rival"}`)) == "409 national_board_exists"
    expect add_board(office, "Too low", creek).status() == 400
    expect add_board(office, "Orphan", "nowhere").status() == 400
    expect add_board(office, " ", plains).status() == 400
    expect add_board(sign_up("ann"), "Ann's own", plains).status() == 403

    kill()
    start([])
    first = office.get("/boards?limit=2")
    expect first.text_at("items.0.tier") == "national"
    expect first.text_at("items.1.tier") == "regional"
    rest = office.get("/boards?from={first.text_at("next")}")
    expect rest.int_at("items.size") == 1 and rest.text_at("items.0.tier") == "local"
  })
}

test "the office sets the limit of any board that has one above it" {
  with_server(() => {
    office = log_in("office")
    expect office.post("/boards", `{"name":"Nation","weekly_limit":1}`).status() == 400
    nation = created(office.post("/boards", `{"name":"Nation"}`))
    plains = created(add_board(office, "Plains", nation))

    expect office.put("/boards/{plains}/limit", `{"weekly_limit":7}`).status() == 200
    expect office.put("/boards/{plains}/limit", `{"weekly_limit":-1}`).status() == 400
    expect sign_up("ann").put("/boards/{plains}/limit", `{"weekly_limit":9}`).status() == 403
    expect office.get("/boards").int_at("items.1.weekly_limit") == 7
    expect refusal(office.put("/boards/{nation}/limit", `{"weekly_limit":7}`))
      == "409 no_board_above"
  })
}

test "a board's name has up to 100 characters, and may be another's too" {
  with_creek(creek => {
    coop = creek.coop
    expect add_board(coop.office, "é".repeat(100), coop.plains).status() == 201
    expect add_board(coop.office, "é".repeat(101), coop.plains).status() == 400

    namesake = created(add_board(coop.office, "Creek", coop.plains))
    expect namesake != coop.creek and coop.inbox(namesake).is_empty()
    expect coop.inbox(coop.creek) == ["Drying?: 1"]
  })
}

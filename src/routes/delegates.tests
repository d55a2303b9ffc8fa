import server/scenarios { move_clock }
import ../scenes { ask, second, with_cooperative }

with scenarios

test "in an inbox, a supporter is worth a day of waiting" {
  with_cooperative(coop => {
    growers = ["ann", "bo", "cy"].map(name => coop.grower(name, coop.creek))
    _ = ask(growers[0], coop.creek, "Old")
    move_clock(36h)
    new = ask(growers[0], coop.creek, "New")

    expect second(growers[1], new).int_at("position.rank") == 2
    expect coop.inbox(coop.creek) == ["Old: 1", "New: 2"]

    ahead = second(growers[2], new)
    expect ahead.int_at("position.rank") == 1 and ahead.int_at("position.out_of") == 2
    expect coop.inbox(coop.creek) == ["New: 3", "Old: 1"]
    expect coop.inbox(coop.ridge).is_empty()
  })
}

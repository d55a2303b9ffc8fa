import server/scenarios { move_clock }
import ../scenes { ask, created, refusal, reword, second, with_cooperative }

with scenarios

test "in an inbox, a supporter is worth a day of waiting" {
  with_cooperative(coop => {
    growers = ["ann", "bo", "cy"].map(name => coop.grower(name, coop.creek))
    _ = ask(growers[0], coop.creek, "Old")
    move_clock(36h)
    new = ask(growers[0], coop.creek, "New")

    expect second(growers[1], new).int_at("position.rank") == 2
    expect coop.inbox(coop.creek) == ["Old: 1", "New: 2"]

    ahead = second(growers[2], new)
    expect ahead.int_at("position.rank") == 1 and ahead.int_at("position.out_of") == 2
    expect coop.inbox(coop.creek) == ["New: 3", "Old: 1"]
    expect coop.inbox(coop.ridge).is_empty()
  })
}

test "a reworded question keeps its supporters and its wait, and gets later seconds too" {
  with_cooperative(coop => {
    (ann, bo) = (coop.grower("ann", coop.creek), coop.grower("bo", coop.creek))
    dee = coop.delegate("dee", coop.creek)
    rough = ask(ann, coop.creek, "Rough")
    move_clock(1h)
    _ = ask(ann, coop.creek, "Later")
    smooth = created(reword(dee, rough, "Smooth"))
    expect coop.inbox(coop.creek) == ["Smooth: 1", "Later: 1"]

    // Neither Ann nor Bo counts again for backing both wordings.
    expect second(bo, rough).int_at("supporters") == 2
    for grower in [ann, bo] { expect second(grower, smooth).int_at("supporters") == 2 }
    expect bo.delete("/questions/{rough}/second").int_at("supporters") == 1
    expect coop.inbox(coop.creek) == ["Smooth: 2", "Later: 1"]
    expect bo.delete("/questions/{smooth}/second").int_at("supporters") == 1
  })
}

test "only a current delegate of its board acts on a question, and only once" {
  with_cooperative(coop => {
    (ann, dee) = (coop.grower("ann", coop.creek), coop.delegate("dee", coop.creek))
    id = ask(ann, coop.creek, "Rough")
    for other in [
      ann,
      coop.delegate("rid", coop.ridge),
      coop.delegate("rae", coop.plains),
      coop.office,
    ] {
      expect refusal(reword(other, id, "Mine")) == "403 not_a_delegate"
    }

    smooth = created(reword(dee, id, "Smooth"))
    expect refusal(reword(dee, id, "Again")) == "409 not_waiting"
    expect coop.seat("dee", coop.creek, "grower").status() == 200
    expect refusal(reword(dee, smooth, "Smoother")) == "403 not_a_delegate"
  })
}

// A scene for the tests that follow one question through its delegates' steps.
import server/scenarios { Reply, TestClient }
import ./scenes { Cooperative, ask, column, combine, created, second, with_cooperative }

// Ann, Bob, Cyd and Eve are Creek's growers, and Ann has asked `a`. Dee is Creek's delegate, and
// Rae is Plains'.
pub data Creek {
  coop: Cooperative,
  ann: TestClient,
  bob: TestClient,
  cyd: TestClient,
  eve: TestClient,
  dee: TestClient,
  rae: TestClient,
  a: Text,
}

pub fn with_creek(scene: fn(Creek)) {
  with_cooperative(coop => {
    (ann, bob) = (coop.grower("ann", coop.creek), coop.grower("bob", coop.creek))
    (cyd, eve) = (coop.grower("cyd", coop.creek), coop.grower("eve", coop.creek))
    (dee, rae) = (coop.delegate("dee", coop.creek), coop.delegate("rae", coop.plains))
    scene(Creek { coop, ann, bob, cyd, eve, dee, rae, a: ask(ann, coop.creek, "Drying?") })
  })
}

// Bob asks a question, and Cyd seconds it. Returns its id, which the tests call `b`.
pub fn Creek.ask_b(self) -> Text {
  b = ask(@bob, @coop.creek, "Rail cars?")
  expect second(@cyd, b).status() == 200
  b
}

// Dee combines `a` and `b`. Returns the combined question.
pub fn Creek.bundle(self, b: Text) -> Text {
  created(combine(@dee, [@a, b], "Drying and rail cars?"))
}

pub fn Creek.report(self, id: Str) -> Reply { @dee.get("/questions/{id}") }
pub fn Creek.status(self, id: Str) -> Text { @report(id).text_at("status") }
pub fn Creek.parts(self, id: Str) -> List<Text> { column(@report(id), "parts.items", "id") }

pub fn Creek.supporters(self, ids: [Text]) -> List<Int> {
  ids.map(id => @report(id).int_at("question.supporters"))
}

import ./progress { parts_of }
import ./question { Fate, Question, Signature, stored }
import ./support { Supports }

// A and B were combined as "both", which was divided into "for A" and "for all". Then "for A" was
// reworded.
fn divided_bundle() -> (Questions, Shares) {
  var questions: Questions = store.Table(), shares: Shares = store.Table()
  links: List<(Text, List<Text>)> = [
    ("A", []),
    ("B", []),
    ("both", ["A", "B"]),
    ("for A", ["both"]),
    ("for all", ["both"]),
    ("reworded", ["for A"]),
  ]

  for (id, sources) in links {
    successors = links.filter(link => link.1.has(id)).map(link => link.0)
    fate: Fate = if successors.is_empty() { :waiting } else { :became(successors) }
    questions.insert(id, Question {
      text: id,
      board: "creek",
      step: if sources.is_empty() { :asked } else { :reworded },
      sources,
      signature: Signature { member: "dee", name: "dee", board: "creek", at: Moment.epoch() },
      first_asked: Moment.epoch(),
      supporters: 1,
      fate,
    })
  }

  shares.insert("for A", Frozen.of(Share { carried: Set.of(["A", "both"]) }))
  (questions, shares)
}

test "a part, and what comes from it, carries only its share" {
  (questions, shares) = divided_bundle()
  expect carried_by(questions, shares, ["reworded"]) == Set.of(["A", "both", "for A", "reworded"])
  expect carriers_of(questions, shares, ["B"]) == Set.of(["B", "both", "for all"])
  expect originals_of(questions, shares, "reworded") == Set.of(["A"])
  expect originals_of(questions, shares, "for all") == Set.of(["A", "B"])
}

test "a walk from two questions finds what the walks from each do" {
  (questions, shares) = divided_bundle()
  (one, other) = (each(questions.all().keys()), each(questions.all().keys()))
  expect carriers_of(questions, shares, [one]).has(other)
    == carried_by(questions, shares, [other]).has(one)
  expect carried_by(questions, shares, [one, other])
    == carried_by(questions, shares, [one]).union(carried_by(questions, shares, [other]))
  expect carriers_of(questions, shares, [one, other])
    == carriers_of(questions, shares, [one]).union(carriers_of(questions, shares, [other]))
}

test "a question's parts are only those that carry it" {
  (questions, shares) = divided_bundle()
  expect parts_of(questions, shares, "A").waiting.sorted() == ["for all", "reworded"]
  expect parts_of(questions, shares, "B").waiting == ["for all"]
}

test "a second counts only toward the questions that carry it" {
  var (questions, shares) = divided_bundle(), supports: Supports = store.Table()
  support.add_second(edit questions, shares, edit supports, "B", "eve")
  expect ["for all", "reworded"].map(id => stored(questions, id).supporters) == [2, 1]
  expect support.count_supporters(questions, shares, supports, ["reworded"]) == 0

  support.add_second(edit questions, shares, edit supports, "both", "eve")
  expect ["for all", "reworded"].map(id => stored(questions, id).supporters) == [2, 2]
  expect support.count_supporters(questions, shares, supports, ["reworded"]) == 1
}

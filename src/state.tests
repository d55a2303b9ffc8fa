// These tests break each rule in `State.rules` on purpose. The routes never do, so nothing else
// would notice if a rule were weakened or removed.
import ./board { Uplink }
import ./question { Question, Signature }

// Returns the name of the rule that refuses this member's edit, if one does.
fn broken_rule(before: State, member: Str, make_edit: fn(edit State)) -> Text? {
  role = if member == "office" { office_role } else { 0 }
  var after = copy before, tx = saved_state.fake_tx(member, Moment.epoch(), role)
  make_edit(edit after)
  saved_state.run_rules(before, after, edit tx)
  tx.broken_rule.map(rule => "{rule.text()}")
}

test "only the office changes boards and seats" {
  rule = "only the office changes boards and seats"
  nation = Board { name: "Nation", tier: :national, uplink: none }
  expect broken_rule(State {}, "office", state => state.boards.put("nation", nation)) is none
  expect broken_rule(State {}, "ann", state => state.boards.put("nation", nation)) == rule

  seat = Seat { name: "ann", role: :delegate }
  expect broken_rule(State {}, "ann", state => state.seats.put(("nation", "ann"), seat)) == rule
}

fn signed_by(member: Str) -> Signature {
  Signature { member, name: member, board: "creek", at: Moment.epoch() }
}

fn asked_by(member: Str) -> Question {
  Question {
    text: "Why?",
    board: "creek",
    step: :asked,
    signature: signed_by(member),
    first_asked: Moment.epoch(),
    supporters: 1,
  }
}

// Ann is a grower at Creek, and has asked the question "why". Dee is Creek's delegate.
fn creek() -> State {
  var state = State {}
  uplink = Uplink { parent: "plains", weekly_limit: 1 }
  state.boards.put("creek", Board { name: "Creek", tier: :local, uplink })
  state.seats.put(("creek", "ann"), Seat { name: "ann", role: :grower })
  state.seats.put(("creek", "dee"), Seat { name: "dee", role: :delegate })
  state.questions.put("why", asked_by("ann"))
  state.supports.put(("why", "ann"), :asked)
  state
}

test "a question is signed by the member who wrote it" {
  rule = "a question is signed by the member who wrote it"
  expect broken_rule(creek(), "ann", state => state.questions.put("new", asked_by("ann"))) is none
  expect broken_rule(creek(), "dee", state => state.questions.put("new", asked_by("ann"))) == rule
  expect broken_rule(creek(), "eve", state => state.questions.put("new", asked_by("eve"))) == rule
}

test "only a grower gives or withdraws their support" {
  rule = "only a grower gives or withdraws their support"
  expect broken_rule(creek(), "dee", state => state.supports.put(("why", "dee"), :seconded)) is none
  expect broken_rule(creek(), "ann", state => state.supports.put(("why", "dee"), :seconded)) == rule
  expect broken_rule(creek(), "dee", state => state.supports.remove(("why", "ann"))) == rule
}

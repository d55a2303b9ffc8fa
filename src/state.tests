// These tests break each rule in `State.rules` on purpose. The routes never do, so nothing else
// would notice if a rule were weakened or removed.

// Returns the name of the rule that refuses this member's edit, if one does.
fn broken_rule(before: State, member: Str, make_edit: fn(edit State)) -> Text? {
  role = if member == "office" { office_role } else { 0 }
  var after = copy before, tx = saved_state.fake_tx(member, Moment.epoch(), role)
  make_edit(edit after)
  saved_state.run_rules(before, after, edit tx)
  tx.broken_rule.map(rule => "{rule.text()}")
}

test "only the office changes boards and seats" {
  rule = "only the office changes boards and seats"
  nation = Board { name: "Nation", tier: :national, uplink: none }
  expect broken_rule(State {}, "office", state => state.boards.put("nation", nation)) is none
  expect broken_rule(State {}, "ann", state => state.boards.put("nation", nation)) == rule

  seat = Seat { name: "ann", role: :delegate }
  expect broken_rule(State {}, "ann", state => state.seats.put(("nation", "ann"), seat)) == rule
}

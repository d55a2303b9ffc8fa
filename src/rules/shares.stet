// The rules on what the parts of a division carry.
part of state

fn keep_share_rules(before: State, after: State, edit tx: Tx) {
  shares_settled = after.shares.all_changes(before.shares, (id, was, _) => {
    was is none and not before.questions.has(id) and after.questions.get(id)?.step is some(:divided)
  })

  kept_shares_settled = tx.keeps_rule("whose a part is gets settled when it's made", shares_settled)
  proved require kept_shares_settled
}

fn guard_divisions(before: State, after: State, edit tx: Tx) {
  shared_out = after.questions.all_changes(before.questions, (id, was, now) => {
    question = now else return true
    was?.fate == question.fate or is_shared_out(before, after, id, question.successors())
  })

  tx.guard_rule("a question's parts together carry just what it did", shared_out)
}

// No part carries a question that the divided one didn't, and some part carries each that it did.
fn is_shared_out(before: State, after: State, id: Str, parts: [QuestionId]) -> Bool {
  shares = parts.filter_map(part => after.shares.get(part))
  if shares.is_empty() { return true }
  carried = carried_by(before.questions, before.shares, [id])
  shares.all(share => carried.has_all(share.carried))
    and (shares.size < parts.size
      or carried.all(earlier => shares.any(share => share.carried.has(earlier))))
}

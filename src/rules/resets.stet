// The rule on the list of password resets.
part of state

fn keep_reset_rules(before: State, after: State, edit tx: Tx) {
  resets_stay = after.resets.all_changes(before.resets, (_, was, now) => {
    was is none and tx.role >= office_role and now?.at == tx.now
  })

  kept_resets_stay =
    tx.keeps_rule("only the office lists a reset, and that's for good", resets_stay)
  proved require kept_resets_stay
}

// The rules on boards and seats.
part of state

fn keep_board_rules(before: State, after: State, edit tx: Tx) {
  office_only = tx.role >= office_role
    or (after.boards.all_changes(before.boards, (_, _, _) => false)
      and after.seats.all_changes(before.seats, (_, _, _) => false))
  kept_office_only = tx.keeps_rule("only the office changes boards and seats", office_only)
  proved require kept_office_only

  in_tiers = after.boards.all_changes(before.boards, (_, was, now) => is_in_place(before, was, now))
  kept_in_tiers = tx.keeps_rule("a board stays one tier below its parent", in_tiers)
  proved require kept_in_tiers
}

// Only the first board has no parent, and all that changes in a stored one is its limit.
fn is_in_place(before: State, was: Board?, now: Board?) -> Bool {
  board = now else return false
  if was is some(earlier) {
    return board.name == earlier.name
      and board.tier == earlier.tier
      and board.uplink?.parent == earlier.uplink?.parent
  }

  uplink = board.uplink else return before.boards.size() == 0
  parent = before.boards.get(uplink.parent) else return false
  (board.tier, parent.tier) is (:local, :regional) | (:regional, :national)
}

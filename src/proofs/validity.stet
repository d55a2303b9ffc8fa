// Why `State.is_valid` always holds: it's true of an empty store, and every change keeps it true.
part of state

pub proof fn new_state_is_valid() { claim State {}.is_valid() }

// Each route proves these facts about its own change, and the lemmas do the rest.
fn show_validity_is_kept(before: State, after: State, tx: Tx) {
  State { questions, shares, supports, .. } = after

  proved require only_grows(before.questions, questions)
  proved require if before.is_valid() {
    shares_only_grow(before.questions, before.shares, questions, shares)
  }

  proved require if before.is_valid() {
    leaves_nobody_out(before.questions, before.shares, questions, shares)
  }

  proved require if before.is_valid() { askers_are_kept(questions, supports) }
  spec only_makes = only_makes_questions(
    before.questions, before.shares, before.supports, questions, shares, supports, tx.user_id,
  )
  proved require if before.is_valid() {
    only_makes or counts_are_right(questions, shares, supports)
  }

  prove if before.is_valid() { after.is_valid() } by {
    lineage.growth_keeps_links(before.questions, questions)
    carrying.growth_keeps_shares(before.questions, before.shares, questions, shares)
    carrying.growth_keeps_ends(before.questions, before.shares, questions, shares)
    if only_makes {
      support.making_keeps_counts(
        before.questions, before.shares, before.supports, questions, shares, supports, tx.user_id,
      )
    }
  }
}

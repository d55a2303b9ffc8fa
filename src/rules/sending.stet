// The rules on sending a question to the board above.
part of state

fn keep_sending_rules(before: State, after: State, edit tx: Tx) {
  same_words = after.all_new_questions(before, (_, new) => {
    new.step is not :sent or new.sources.all(id => before.questions.get(id)?.text == new.text)
  })

  kept_same_words = tx.keeps_rule("a question is sent upward in the same words", same_words)
  proved require kept_same_words

  within_limit = after.all_new_questions(before, (_, new) => {
    if new.step is :sent { is_within_limit(after, new) } else { new.board == new.signature.board }
  })

  kept_within_limit = tx.keeps_rule("a board sends only upward, within its limit", within_limit)
  proved require kept_within_limit
}

fn is_within_limit(state: State, sent: Question) -> Bool {
  uplink = state.boards.get(sent.signature.board)?.uplink else return false
  sent.board == uplink.parent
    and sent_in_week(state.questions, sent.signature.board, sent.signature.at)
      <= uplink.weekly_limit
}

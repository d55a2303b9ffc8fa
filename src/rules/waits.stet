// The rules on how long a question has waited. Each new question comes under one of the two.
part of state

fn keep_wait_rules(before: State, after: State, edit tx: Tx) {
  source_waits = after.all_new_questions(before, (id, new) => {
    after.shares.has(id) or has_longest_wait(before, new)
  })

  kept_source_waits =
    tx.keeps_rule("a wait runs from when the oldest source was asked", source_waits)
  proved require kept_source_waits

  share_waits = after.shares.all_changes(before.shares, (id, _, now) => {
    share = now else return true
    after.questions.get(id) is some(part) and has_oldest_wait(before, part, share)
  })

  kept_share_waits =
    tx.keeps_rule("a part's wait runs from the oldest original that it's for", share_waits)
  proved require kept_share_waits
}

// Nobody can restart a wait, or backdate one.
fn has_longest_wait(state: State, question: Question) -> Bool {
  if question.step is :asked { return question.first_asked == question.signature.at }
  question.sources.any(id => state.questions.get(id)?.first_asked == question.first_asked)
    and question.sources.all(id => {
      state.questions.get(id) is some(source) and question.first_asked <= source.first_asked
    })
}

fn has_oldest_wait(state: State, part: Question, share: Share) -> Bool {
  share.carried.any(id => time_asked(state.questions, id) == part.first_asked)
    and share.carried.all(id => {
      at = time_asked(state.questions, id) else return true
      part.first_asked <= at
    })
}

// The rules on asking and seconding, and on the counts of supporters.
part of state

fn keep_support_rules(before: State, after: State, edit tx: Tx) {
  State { questions, supports, .. } = after

  own_support = supports.all_changes(before.supports, ((_, grower), _, _) => grower == tx.user_id)
  kept_own_support = tx.keeps_rule("only a grower gives or withdraws their support", own_support)
  proved require kept_own_support

  askers_stay = supports.all_changes(before.supports, ((id, _), was, now) => {
    is_just_asked = not before.questions.has(id) and questions.get(id)?.step is some(:asked)
    was is not some(:asked) and (now is some(:asked)) == is_just_asked
  })

  has_asker = after.all_new_questions(before, (id, new) => {
    new.step is not :asked or supports.get((id, new.signature.member)) is some(:asked)
  })

  kept_askers = tx.keeps_rule("a question stays its asker's", askers_stay and has_asker)
  proved require kept_askers

  neighbors_only = supports.all_changes(before.supports, ((id, grower), _, now) => {
    if now is none { return true }  // Withdrawing needs no seat.
    question = questions.get(id) else return false
    before.seats.has((question.board, grower))
      and before.boards.get(question.board)?.tier is some(:local)
  })

  kept_neighbors_only =
    tx.keeps_rule("only a local board's members ask and second there", neighbors_only)
  proved require kept_neighbors_only
}

// `is_valid` has the exact counts. Recounting would be slow, so these check how counts move.
fn guard_counts(before: State, after: State, edit tx: Tx) {
  counts_follow_support = counts_follow(before, after, tx.user_id)
  tx.guard_rule("a count moves only with the caller's support", counts_follow_support)

  new_counts_possible =
    after.all_new_questions(before, (id, new) => has_possible_count(after, id, new))
  tx.guard_rule("a new question's count fits its sources'", new_counts_possible)
}

// A stored question gains 1 just if this member's support now reaches it and didn't before, and
// loses 1 just in the opposite case. No other member's support can have changed.
fn counts_follow(before: State, after: State, member: Str) -> Bool {
  var had = Set<Text>(), has = Set<Text>()
  if not after.supports.all_changes(before.supports, (_, _, now) => now is some(:asked)) {
    had = backed_by(before.questions, before.shares, before.supports, member)
    has = backed_by(after.questions, after.shares, after.supports, member)
  }

  must_move = had.difference(has).union(has.difference(had))
  must_move.all(id => has_moved_by(before, after, id, Int(has.has(id)) - Int(had.has(id))))
    and after.questions.all_changes(before.questions, (id, was, now) => {
      was is none or must_move.has(id) or now?.supporters == was?.supporters
    })
}

fn has_moved_by(before: State, after: State, id: Str, change: Int) -> Bool {
  was = before.questions.get(id) else return true
  after.questions.get(id)?.supporters == was.supporters + change
}

// A question has no fewer supporters than any source, and no more than all of them and its own.
// That leaves one count, unless it's combined. A part with a share may have fewer, but not none.
fn has_possible_count(state: State, id: Str, question: Question) -> Bool {
  if state.shares.has(id) {
    return question.sources.all(key => {
      state.questions.get(key) is some(source) and 1 <= question.supporters <= source.supporters
    })
  }

  var counts: List<Int> = [state.supports.count_under(id)]
  for key in question.sources {
    counts.push(state.questions.get(key)?.supporters else return false)
  }

  counts.all(count => count <= question.supporters) and question.supporters <= counts.sum()
}

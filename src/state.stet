// The stored data. Rows are kept in memory, and each change is synced to disk before its response
// is sent.
import server/saved_state { Tx }
import server/store
import ./blank { is_blank }
import ./board { Board, BoardId, MemberId, Seat, office_role }
import ./carrying {
  Share, Shares, carried_by, is_sound, leaves_nobody_out, lines_all_end, shares_only_grow,
}
import ./lineage { only_grows }
import ./question { Question, QuestionId, Questions, Signature, Step, asked_at, sent_in_week }
import ./resetting { Resets }
import ./support { Supports, askers_are_kept, backed_by, counts_are_right, only_makes_questions }

pub data SeatIndexes { member: store.Index<MemberId> }

pub SeatIndexes is store.Indexes<(BoardId, MemberId), Seat> {
  fn add_keys(edit self, key: (BoardId, MemberId), _seat: Seat) { @member.add(key.1) }
}

pub type State {
  pub boards: store.Table<BoardId, Board> = store.Table(),
  pub seats: store.Table<(BoardId, MemberId), Seat, store.InMemory, SeatIndexes> = store.Table(),
  pub questions: Questions = store.Table(),
  pub shares: Shares = store.Table(),
  pub supports: Supports = store.Table(),
  pub resets: Resets = store.Table(),
}

pub State is store.Tables

// Looks up an id that came from the store, and not from a client.
pub fn State.board(self, id: Str) -> Board {
  @boards.get(id) else panic("no board is ever removed")
}

// What's true of all the rows together, in every state that the server can reach.
pub spec fn State.is_valid(self) -> Bool {
  is_sound(@questions, @shares)
    and lines_all_end(@questions, @shares)
    and askers_are_kept(@questions, @supports)
    and counts_are_right(@questions, @shares, @supports)
}

pub proof fn new_state_is_valid() { claim State {}.is_valid() }

pub const database = saved_state.Database<State>.new()

pub State is saved_state.Stored {
  keeps_members = true

  // This runs after every change, whichever route made it. If a rule is broken, nothing is saved.
  fn rules(before: State, after: State, edit tx: Tx) {
    // A new table won't compile until it's listed here.
    State { boards, seats, questions, supports, shares, resets } = after

    by_office = tx.role >= office_role
      or (boards.all_changes(before.boards, (_, _, _) => false)
        and seats.all_changes(before.seats, (_, _, _) => false))
    kept_by_office = tx.keeps_rule("only the office changes boards and seats", by_office)
    proved require kept_by_office

    in_tiers = boards.all_changes(before.boards, (_, was, now) => is_in_place(before, was, now))
    kept_in_tiers = tx.keeps_rule("a board stays one tier below its parent", in_tiers)
    proved require kept_in_tiers

    truly_signed = questions.all_new_values(
      before.questions,
      question => question.signature,
      signature => is_callers(before, tx, signature),
    )
    kept_truly_signed =
      tx.keeps_rule("a question is signed by the member who wrote it", truly_signed)
    proved require kept_truly_signed

    own_support = supports.all_changes(before.supports, ((_, grower), _, _) => grower == tx.user_id)
    kept_own_support = tx.keeps_rule("only a grower gives or withdraws their support", own_support)
    proved require kept_own_support

    on_record = questions.all_changes(before.questions, (_, was, now) => is_on_record(was, now))
    kept_on_record = tx.keeps_rule("no question or answer is rewritten or removed", on_record)
    proved require kept_on_record

    by_delegate = questions.all_changes(before.questions, (_, was, now) => {
      question = was else return now?.fate is some(:waiting)
      now?.fate == question.fate
        or before.seats.get((question.board, tx.user_id))?.role == :delegate
    })

    kept_by_delegate = tx.keeps_rule("only its board's delegates act on a question", by_delegate)
    proved require kept_by_delegate

    answer_signed = questions.all_changes(before.questions, (_, was, now) => {
      question = now else return true
      :answered(answer) = question.fate else return true
      was?.fate == question.fate
        or (is_callers(before, tx, answer.signature) and answer.signature.board == question.board)
    })

    kept_answer_signed =
      tx.keeps_rule("an answer is signed by the delegate who gave it", answer_signed)
    proved require kept_answer_signed

    carried_on = questions.all_changes(before.questions, (id, was, now) => {
      question = now else return true
      was?.fate == question.fate or is_carried_on(before, after, id, question)
    })

    kept_carried_on = tx.keeps_rule("a question gives way only to others that wait", carried_on)
    proved require kept_carried_on

    descended = after.all_new_questions(before, (id, new) => is_descended(before, after, id, new))
    kept_descended = tx.keeps_rule("a question's sources all gave way to it", descended)
    proved require kept_descended

    wait_kept = after.all_new_questions(before, (id, new) => {
      shares.has(id) or has_longest_wait(before, new)
    })

    kept_wait = tx.keeps_rule("a wait runs from when the oldest source was asked", wait_kept)
    proved require kept_wait

    with_part = shares.all_changes(before.shares, (id, was, _) => {
      was is none and not before.questions.has(id) and questions.get(id)?.step is some(:divided)
    })

    kept_with_part = tx.keeps_rule("whose a part is gets settled when it's made", with_part)
    proved require kept_with_part

    share_waits = shares.all_changes(before.shares, (id, _, now) => {
      share = now else return true
      questions.get(id) is some(part) and has_oldest_wait(before, part, share)
    })

    kept_share_waits =
      tx.keeps_rule("a part's wait runs from the oldest original that it's for", share_waits)
    proved require kept_share_waits

    same_words = after.all_new_questions(before, (_, new) => {
      new.step is not :sent or new.sources.all(id => before.questions.get(id)?.text == new.text)
    })

    kept_same_words = tx.keeps_rule("a question is sent upward in the same words", same_words)
    proved require kept_same_words

    within_limit = after.all_new_questions(before, (_, new) => {
      if new.step is :sent { is_within_limit(after, new) } else { new.board == new.signature.board }
    })

    kept_within_limit = tx.keeps_rule("a board sends only upward, within its limit", within_limit)
    proved require kept_within_limit

    stays_askers = supports.all_changes(before.supports, ((id, _), was, now) => {
      is_just_asked = not before.questions.has(id) and questions.get(id)?.step is some(:asked)
      was is not some(:asked) and (now is some(:asked)) == is_just_asked
    })

    has_asker = after.all_new_questions(before, (id, new) => {
      new.step is not :asked or supports.get((id, new.signature.member)) is some(:asked)
    })

    kept_askers = tx.keeps_rule("a question stays its asker's", stays_askers and has_asker)
    proved require kept_askers

    by_neighbor = supports.all_changes(before.supports, ((id, grower), _, now) => {
      if now is none { return true }  // Withdrawing needs no seat.
      question = questions.get(id) else return false
      before.seats.has((question.board, grower))
        and before.boards.get(question.board)?.tier is some(:local)
    })

    kept_by_neighbor =
      tx.keeps_rule("only a local board's members ask and second there", by_neighbor)
    proved require kept_by_neighbor

    // A question that's sent keeps its words, even if they're older than this rule.
    has_words = after.all_new_questions(
      before,
      (_, new) => new.step is :sent or not is_blank(new.text),
    )
      and questions.all_changes(before.questions, (_, was, now) => {
        question = now else return true
        :answered(answer) = question.fate else return true
        was?.fate == question.fate or not is_blank(answer.text)
      })
      and boards.all_new_values(before.boards, board => board.name, name => not is_blank(name))

    kept_words = tx.keeps_rule("nothing blank is written", has_words)
    proved require kept_words

    resets_stay = resets.all_changes(before.resets, (_, was, now) => {
      was is none and tx.role >= office_role and now?.at == tx.now
    })

    kept_resets = tx.keeps_rule("only the office lists a reset, and that's for good", resets_stay)
    proved require kept_resets

    // `is_valid` has the exact counts. Recounting would be slow, so the first two check how counts
    // move. All three follow links, which the rules above have to vouch for first.
    if tx.broken_rule is none {
      follows = counts_follow(before, after, tx.user_id)
      tx.guard_rule("a count moves only with the caller's support", follows)
      fits = after.all_new_questions(before, (id, new) => has_possible_count(after, id, new))
      tx.guard_rule("a new question's count fits its sources'", fits)
      fair = questions.all_changes(before.questions, (id, was, now) => {
        question = now else return true
        was?.fate == question.fate or is_shared_out(before, after, id, question.successors())
      })

      tx.guard_rule("a question's parts together carry just what it did", fair)
    }

    // Every change keeps the whole state valid. These lines are only proved, and never run.
    if not tx.skips_proof {
      proved require only_grows(before.questions, questions)
      proved require if before.is_valid() {
        shares_only_grow(before.questions, before.shares, questions, shares)
      }

      proved require if before.is_valid() {
        leaves_nobody_out(before.questions, before.shares, questions, shares)
      }

      proved require if before.is_valid() { askers_are_kept(questions, supports) }
      spec only_makes = only_makes_questions(
        before.questions, before.shares, before.supports, questions, shares, supports, tx.user_id,
      )
      proved require if before.is_valid() {
        only_makes or counts_are_right(questions, shares, supports)
      }

      prove if before.is_valid() { after.is_valid() } by {
        lineage.growth_keeps_links(before.questions, questions)
        carrying.growth_keeps_shares(before.questions, before.shares, questions, shares)
        carrying.growth_keeps_ends(before.questions, before.shares, questions, shares)
        if only_makes {
          support.making_keeps_counts(
            before.questions, before.shares, before.supports, questions, shares, supports,
            tx.user_id,
          )
        }
      }

      proved require if before.is_valid() { after.is_valid() }
    }
  }
}

inline fn State.all_new_questions(self, before: State, rule: fn(Str, Question) -> Bool) -> Bool {
  @questions.all_changes(before.questions, (id, was, now) => {
    question = now else return true
    was is not none or rule(id, question)
  })
}

// Only the first board has no parent, and all that changes in a stored one is its limit.
fn is_in_place(before: State, was: Board?, now: Board?) -> Bool {
  board = now else return false
  if was is some(earlier) {
    return board.name == earlier.name
      and board.tier == earlier.tier
      and board.uplink?.parent == earlier.uplink?.parent
  }

  uplink = board.uplink else return before.boards.size() == 0
  parent = before.boards.get(uplink.parent) else return false
  (board.tier, parent.tier) is (:local, :regional) | (:regional, :national)
}

// The signature has the caller's own id and name, a board that they sit on, and the present time.
fn is_callers(state: State, tx: Tx, signature: Signature) -> Bool {
  seat = state.seats.get((signature.board, tx.user_id)) else return false
  signature.member == tx.user_id and signature.name == seat.name and signature.at == tx.now
}

// All that changes in a stored question is its count of supporters and, once, its fate.
fn is_on_record(was: Question?, now: Question?) -> Bool {
  earlier = was else return true
  later = now else return false
  later == Question { ..earlier, supporters: later.supporters, fate: later.fate }
    and (earlier.fate is :waiting or later.fate == earlier.fate)
}

// If the question has become others, they're new, they're waiting, and they point back to it.
fn is_carried_on(before: State, after: State, id: Str, question: Question) -> Bool {
  :became(successors) = question.fate else return true
  not successors.is_empty() and successors.all(key => {
    successor = after.questions.get(key) else return false
    not before.questions.has(key)
      and successor.fate is :waiting
      and successor.sources.has(id)
      and successor.signature.board == question.board
  })
}

// A new question has the sources that its step needs. Each was waiting, and now points on to it.
fn is_descended(before: State, after: State, id: Str, question: Question) -> Bool {
  takes_sources(question.step, question.sources.size) and question.sources.all(key => {
    source = after.questions.get(key) else return false
    before.questions.get(key)?.fate is some(:waiting) and source.successors().has(id)
  })
}

fn takes_sources(step: Step, count: Int) -> Bool {
  match step {
    :asked => count == 0
    :reworded | :divided | :sent => count == 1
    :combined => count >= 2
  }
}

// Nobody can restart a wait, or backdate one.
fn has_longest_wait(state: State, question: Question) -> Bool {
  if question.step is :asked { return question.first_asked == question.signature.at }
  question.sources.any(id => state.questions.get(id)?.first_asked == question.first_asked)
    and question.sources.all(id => {
      state.questions.get(id) is some(source) and question.first_asked <= source.first_asked
    })
}

fn has_oldest_wait(state: State, part: Question, share: Share) -> Bool {
  share.carried.any(id => asked_at(state.questions, id) == part.first_asked)
    and share.carried.all(id => {
      at = asked_at(state.questions, id) else return true
      part.first_asked <= at
    })
}

fn is_within_limit(state: State, sent: Question) -> Bool {
  uplink = state.boards.get(sent.signature.board)?.uplink else return false
  sent.board == uplink.parent
    and sent_in_week(state.questions, sent.signature.board, sent.signature.at)
      <= uplink.weekly_limit
}

// No part carries a question that the divided one didn't, and some part carries each that it did.
fn is_shared_out(before: State, after: State, id: Str, parts: [QuestionId]) -> Bool {
  shares = parts.filter_map(part => after.shares.get(part))
  if shares.is_empty() { return true }
  carried = carried_by(before.questions, before.shares, [id])
  shares.all(share => carried.has_all(share.carried))
    and (shares.size < parts.size
      or carried.all(earlier => shares.any(share => share.carried.has(earlier))))
}

// A stored question gains 1 just if this member's support now reaches it and didn't before, and
// loses 1 just in the opposite case. No other member's support can have changed.
fn counts_follow(before: State, after: State, member: Str) -> Bool {
  var had = Set<Text>(), has = Set<Text>()
  if not after.supports.all_changes(before.supports, (_, _, now) => now is some(:asked)) {
    had = backed_by(before.questions, before.shares, before.supports, member)
    has = backed_by(after.questions, after.shares, after.supports, member)
  }

  must_move = had.difference(has).union(has.difference(had))
  must_move.all(id => has_moved_by(before, after, id, Int(has.has(id)) - Int(had.has(id))))
    and after.questions.all_changes(before.questions, (id, was, now) => {
      was is none or must_move.has(id) or now?.supporters == was?.supporters
    })
}

fn has_moved_by(before: State, after: State, id: Str, change: Int) -> Bool {
  was = before.questions.get(id) else return true
  after.questions.get(id)?.supporters == was.supporters + change
}

// A question has no fewer supporters than any source, and no more than all of them and its own.
// That leaves one count, unless it's combined. A part with a share may have fewer, but not none.
fn has_possible_count(state: State, id: Str, question: Question) -> Bool {
  if state.shares.has(id) {
    return question.sources.all(key => {
      state.questions.get(key) is some(source) and 1 <= question.supporters <= source.supporters
    })
  }

  var counts: List<Int> = [state.supports.count_under(id)]
  for key in question.sources {
    counts.push(state.questions.get(key)?.supporters else return false)
  }

  counts.all(count => count <= question.supporters) and question.supporters <= counts.sum()
}

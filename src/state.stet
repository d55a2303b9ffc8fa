// The stored data. Rows are kept in memory, and each change is synced to disk before its response
// is sent. rules/ has the rules on changing it, in a file for each subject.
part rules/ancestry, rules/boards, rules/resets, rules/sending, rules/shares, rules/support
part rules/waits, rules/writing, proofs/validity

import server/saved_state { Tx }
import server/store
import ./blank { is_blank }
import ./board { Board, BoardId, MemberId, Seat, office_role }
import ./carrying {
  Share, Shares, carried_by, is_sound, leaves_nobody_out, lines_all_end, shares_only_grow,
}
import ./lineage { only_grows }
import ./question { Question, QuestionId, Questions, Signature, Step, sent_in_week, time_asked }
import ./resetting { Resets }
import ./support { Supports, askers_are_kept, backed_by, counts_are_right, only_makes_questions }

pub data SeatIndexes { member: store.Index<MemberId> }

pub SeatIndexes is store.Indexes<(BoardId, MemberId), Seat> {
  fn add_keys(edit self, key: (BoardId, MemberId), _seat: Seat) { @member.add(key.1) }
}

pub type State {
  pub boards: store.Table<BoardId, Board> = store.Table(),
  pub seats: store.Table<(BoardId, MemberId), Seat, store.InMemory, SeatIndexes> = store.Table(),
  pub questions: Questions = store.Table(),
  pub shares: Shares = store.Table(),
  pub supports: Supports = store.Table(),
  pub resets: Resets = store.Table(),
}

pub State is store.Tables

// Looks up an id that came from the store, and not from a client.
pub fn State.board(self, id: Str) -> Board {
  @boards.get(id) else panic("no board is ever removed")
}

// What's true of all the rows together, in every state that the server can reach.
pub spec fn State.is_valid(self) -> Bool {
  is_sound(@questions, @shares)
    and lines_all_end(@questions, @shares)
    and askers_are_kept(@questions, @supports)
    and counts_are_right(@questions, @shares, @supports)
}

pub const database = saved_state.Database<State>.new()

pub State is saved_state.Stored {
  keeps_members = true

  // This runs after every change, whichever route made it. If a rule is broken, nothing is saved.
  fn rules(before: State, after: State, edit tx: Tx) {
    // A new table won't compile until it's listed here, as a reminder to give it rules.
    State { boards: _, seats: _, questions: _, shares: _, supports: _, resets: _ } = after

    // These are proved of every route too.
    keep_board_rules(before, after, edit tx)
    keep_writing_rules(before, after, edit tx)
    keep_ancestry_rules(before, after, edit tx)
    keep_share_rules(before, after, edit tx)
    keep_wait_rules(before, after, edit tx)
    keep_sending_rules(before, after, edit tx)
    keep_support_rules(before, after, edit tx)
    keep_reset_rules(before, after, edit tx)

    // These are only checked. They follow links, which the rules above have to vouch for first.
    if tx.broken_rule is none {
      guard_counts(before, after, edit tx)
      guard_divisions(before, after, edit tx)
    }

    // Every change keeps the whole state valid. This is only proved, and never runs. Keep the
    // `proved require` here: without one of its own, this function would have to prove those of
    // the functions above, and couldn't leave them to each route.
    if not tx.skips_proof {
      show_validity_is_kept(before, after, tx)
      proved require if before.is_valid() { after.is_valid() }
    }
  }
}

inline fn State.all_new_questions(self, before: State, rule: fn(Str, Question) -> Bool) -> Bool {
  @questions.all_changes(before.questions, (id, was, now) => {
    question = now else return true
    was is not none or rule(id, question)
  })
}

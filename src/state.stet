// The stored data. Rows are kept in memory, and each change is synced to disk before its response
// is sent.
import server/saved_state { Tx }
import server/store
import ./board { Board, BoardId, MemberId, Seat, office_role }
import ./question { Questions }
import ./support { Supports }

pub data SeatIndexes { member: store.Index<MemberId> }

pub SeatIndexes is store.Indexes<(BoardId, MemberId), Seat> {
  fn add_keys(edit self, key: (BoardId, MemberId), _seat: Seat) { @member.add(key.1) }
}

pub type State {
  pub boards: store.Table<BoardId, Board> = store.Table(),
  pub seats: store.Table<(BoardId, MemberId), Seat, store.InMemory, SeatIndexes> = store.Table(),
  pub questions: Questions = store.Table(),
  pub supports: Supports = store.Table(),
}

pub State is store.Tables

// Looks up an id that came from the store, and not from a client.
pub fn State.board(self, id: Str) -> Board {
  @boards.get(id) else panic("no board is ever removed")
}

pub const database = saved_state.Database<State>.new()

pub State is saved_state.Stored {
  keeps_members = true

  // This runs after every change, whichever route made it. If a rule is broken, nothing is saved.
  fn rules(before: State, after: State, edit tx: Tx) {
    // A new table won't compile until it's listed here.
    State { boards, seats, questions, supports } = after

    by_office = tx.role >= office_role
      or (boards.all_changes(before.boards, (_, _, _) => false)
        and seats.all_changes(before.seats, (_, _, _) => false))
    kept_by_office = tx.keeps_rule("only the office changes boards and seats", by_office)
    proved require kept_by_office

    truly_signed = questions.all_new_values(
      before.questions,
      question => question.signature,
      signature => {
        signature.member == tx.user_id
          and signature.at == tx.now
          and before.seats.has((signature.board, tx.user_id))
      },
    )
    kept_truly_signed =
      tx.keeps_rule("a question is signed by the member who wrote it", truly_signed)
    proved require kept_truly_signed

    own_support = supports.all_changes(before.supports, ((_, grower), _, _) => grower == tx.user_id)
    kept_own_support = tx.keeps_rule("only a grower gives or withdraws their support", own_support)
    proved require kept_own_support
  }
}

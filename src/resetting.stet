// The office's resets of members' passwords. A reset lets the office sign in as the member, so each
// is on record for good.
import server/http { Staff }
import server/members { Member, PasswordHash }
import server/saved_state { Tx }
import server/store
import ./state { State, database }

// `name` is the member's, and `by` is the office's.
pub data Reset { name: Text, by: Text, at: Moment }

// The keys are ids, which rise with time.
pub type Resets = store.Table<Text, Reset>

// Fails with 403 for any office's account, since a staff permission covers only lower roles.
pub fn reset_password(
  edit state: State,
  edit tx: Tx,
  caller: Staff<Text>,
  member: Member,
  password: PasswordHash,
) {
  claim if succeeds {
    any id: Text {
      (old state).resets.row(id) is none and state.resets.row(id)?.name == member.name
    }
  }

  members.set_password(edit tx, member.id, password, members.as_staff(caller), database)
  office = tx.members.get(tx.user_id) else panic("the caller has an account")
  state.resets.insert(tx.new_id(), Reset { name: member.name, by: office.name, at: tx.now })
}

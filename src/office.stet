// The account of the cooperative's office, which only a start of the server can make or shut.
import server/members
import server/saved_state { Draft, Tx }
import ./board { office_role }
import ./state { database }

// Makes the account that the settings name, unless that name has been used or the password is
// refused. The earlier offices are shut in the same change, so a crash leaves either them or it.
pub fn appoint_from_settings() {
  members.add_admin_from_env_with(
    "OFFICE_NAME",
    "OFFICE_PASSWORD",
    database,
    office_role,
    (Draft { tx, .. }, successor) => shut_all_but(edit tx, successor.id),
  )
}

fn shut_all_but(edit tx: Tx, successor: Str) {
  for member in tx.members.list().items {
    if member.role >= office_role and member.id != successor {
      // No office outranks another, so a staff permission wouldn't cover this.
      members.disable(edit tx, member.id, members.allowed_by_app(), database)
    }
  }
}

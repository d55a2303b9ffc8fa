// Carries growers' questions up through a cooperative's boards, and the answers back down.
//
// What must never happen, and what stops it:
// - A grower counts twice, or a count goes stale. `State.is_valid` in state.stet has the exact
//   counts, and proofs/validity.stet shows that every change keeps it.
// - A grower can't take a second back. `withdraw_second` in asking.stet is proved not to refuse.
// - A question is marked answered while a part waits. progress.stet works that out from the parts.
// - A division leaves a question without a part, or gives a part a support, a wait or an answer
//   that's another's. dividing.stet is proved to refuse the first, and to keep each part in line
//   with the questions that it names. rules/shares.stet checks what each part carries.
// - Answering all of a question replaces an answer, or reaches a part that's only for others or is
//   in another board's inbox. `answer_all` in delegating.stet is proved not to do the first two,
//   and rules/writing.stet refuses the first and the last.
// - A question ranks below a weaker one, or shows a wrong position. inbox.stet has those proofs.
// - A question is lost, rewritten, cut off from its ancestry or taken from its asker, a wait is
//   restarted, a signature is forged, a board passes its limit, something blank is written, or
//   someone acts without the right. The rules in rules/ refuse those, whichever route tries.
// - Someone else changes a member's password, or an earlier token or password outlives the change.
//   Only routes/passwords.stet and resetting.stet may set one, by library calls that check the
//   caller and end sessions.
// - A reset isn't listed, or its entry is lost. resetting.stet is proved to list each one, and
//   rules/resets.stet lets no entry change.
// - A grower fills the store by repeating a request. Asking has a quota, and seconds ignore keys.
// - A replaced office acts, or a start leaves no office. office.stet makes the new one and shuts
//   the others in one change, and the limits in package.stet let no code reopen or promote anyone.

import cores
import settings
import system
import server/auth
import server/config
import server/http
import server/members
import server/saved_state
import ./board { office_role }
import ./office
import ./routes/accounts
import ./routes/boards
import ./routes/delegates
import ./routes/growers
import ./routes/passwords
import ./routes/seats
import ./routes/tracking
import ./state { database }

fn add_routes(edit router: http.Router<Text>) {
  accounts.add_routes(edit router)
  passwords.add_routes(edit router)
  boards.add_routes(edit router)
  seats.add_routes(edit router)
  growers.add_routes(edit router)
  delegates.add_routes(edit router)
  tracking.add_routes(edit router)
  router.health("/healthz", () => true)
}

fn sign_in(request: http.SignInRequest) -> auth.SignIn<Text> {
  members.identify_caller(request, database.members())
}

pub fn main() {
  system.private_file_modes()  // so that this machine's other users can't read what it saves
  host = settings.host("HOST") else "127.0.0.1"
  port = settings.port("PORT") else 8080
  http_config = http.Config {
    max_body: 262_144,  // The longest answer fits, even if JSON escapes every character.
    staff_role: office_role,
    logged_params: ["id"],  // The log shows each write's :id, so it mustn't be a secret.
  }

  // Check the settings first, since opening the data may upgrade it, and that can't be undone.
  http_config.validate(host)
  with saved_state.Store = database.open() {
    office.appoint_from_settings()
    cores.each(config.core_count(port), _ => {
      http.serve(
        host,
        port,
        http_config,
        sign_in,
        http.coded_errors,
        add_routes,
        store: database.upkeep(),
      )
    })
  }
}

// The routes that replace a password, and the list of resets. The library ends all of an account's
// sessions as its password is replaced.
import error
import json { Json }
import unicode
import server/account { Password }
import server/http { Request, Response, SignedIn, Staff }
import server/members
import server/verbs { Verbs }
import ../resetting
import ../state { database }
import ./paging { Page, Wanted }

pub fn add_routes(edit router: http.Router<Text>) {
  router.read("GET /resets", list_resets)

  // Hashing a password needs a longer time limit.
  router.with(members.slow, group => {
    group.write("POST /me/password", change)
    group.write("PUT /members/:name/password", reset)
  })
}

data Change is Json { old_password: Password, new_password: Text }

fn change(caller: SignedIn<Text>, request: Request, sent: Change) -> Response {
  new_password = Password(sent.new_password)
  members.new_password(request, caller, sent.old_password, new_password, database, (_, member) => {
    refuse_own_name(member.name, sent.new_password)
    member.to_response()
  })
}

data NewPassword is Json { password: Text }

fn reset(caller: Staff<Text>, request: Request, name: Str, sent: NewPassword) -> Response {
  hash = members.hash_password(sent.password, database)
  database.write(request, caller, (state, tx) => {
    member = error.found(tx.members.by_name(name))
    resetting.reset_password(edit state, edit tx, caller, member, hash)
    refuse_own_name(member.name, sent.password)
    http.empty(204)
  })
}

data ResetView is Json { name: Text, by: Text, at: Moment }

// Lists every reset, newest first.
fn list_resets(_: Staff<Text>, request: Request, wanted: Wanted) -> Page<ResetView> {
  database.read(request, state => {
    paging.of_rows(state.resets.all().reversed().page(wanted.from, wanted.limit, (_, row) => {
      ResetView { name: row.name, by: row.by, at: row.at }
    }))
  })
}

// The library applies all of its other rules to any new password, but this one only at /join.
fn refuse_own_name(name: Str, password: Str) {
  error.check(
    plain_spelling(password) != plain_spelling(name),
    "the password can't be the name that you sign in with",
    code: "bad_password",
  )
}

// `unicode.name_key` wouldn't do, since /join also takes ı and İ for i.
fn plain_spelling(text: Str) -> Text {
  unicode.upper(unicode.lower_simple(unicode.nfc(unicode.trim(text))))
}

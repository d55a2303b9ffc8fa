// Compares who can sign in, and as what, with a plain model of the accounts.
import server/scenarios { StoredRow, TestClient, as_user, stored_rows }
import ./scenes {
  Cooperative, ask, change_password, column, combine, created, divide_for, first_password,
  reset_password, restart_with_office, try_login, with_neighbors,
}

with scenarios

type Person = ann | bob | office | office2 | office3

table Secret | words: Str {
  first      | first_password
  second     | "another long one"
  too_short  | "abc"
}

type Step =
  | change(Person, old_password: Secret, new_password: Secret)
  | reset(Person, Secret)
  | start(Person?, Secret)

// A slow test gets few runs, so each is this long. More steps could reach the limit on guesses,
// which the model leaves out.
type Steps = [Step; 10]

data Account { password: Secret, is_office: Bool = false, is_shut: Bool = false }
data Token { owner: Person, client: TestClient, has_ended: Bool = false }
data Reset { of: Person, by: Person }
data Model { accounts: Map<Person, Account>, tokens: List<Token>, resets: List<Reset> = [] }

fn Model.end_tokens(edit self, owner: Person) {
  for edit token in @tokens {
    if token.owner == owner { token.has_ended = true }
  }
}

fn Model.set_password(edit self, owner: Person, password: Secret) {
  edit account = @accounts.get(owner) else panic("they have an account")
  account.password = password
  @end_tokens(owner)
}

fn Model.latest_token(self, owner: Person) -> Token? {
  copy try @tokens.last_where(token => token.owner == owner)
}

fn Model.is_office(self, person: Person) -> Bool { @accounts.get(person)?.is_office == true }

fn Model.change(edit self, person: Person, old_password: Secret, new_password: Secret) {
  token = @latest_token(person) else return
  reply = change_password(token.client, old_password.words, new_password.words)
  if token.has_ended {
    expect reply.status() == 401
  } else if new_password is :too_short {
    expect reply.status() == 400
  } else if @accounts.get(person)?.password != old_password {
    expect reply.status() == 403
  } else {
    @set_password(person, new_password)
    @tokens.push(Token { owner: person, client: as_user(person.name).with_login(reply) })
  }
}

// Everyone tries it, since only one of them is the office.
fn Model.reset(edit self, owner: Person, password: Secret) {
  for caller in Person.all {
    token = @latest_token(caller) else continue
    status = reset_password(token.client, owner.name, password.words).status()
    if token.has_ended {
      expect status == 401
    } else if not @is_office(caller) {
      expect status == 403
    } else if password is :too_short {
      expect status == 400
    } else if not @accounts.has(owner) {
      expect status == 404
    } else if @is_office(owner) {
      expect status == 403
    } else {
      expect status == 204
      @set_password(owner, password)
      @resets.insert(0, Reset { of: owner, by: caller })
    }
  }
}

fn Model.start(edit self, named: Person?, password: Secret) {
  restart_with_office(named?.name else "", password.words)
  successor = named else return
  if @accounts.has(successor) or password is :too_short { return }

  for person in Person.all {
    if edit @accounts.get(person) is some(account) and account.is_office {
      account.is_shut = true
      @end_tokens(person)
    }
  }

  @accounts[successor] = Account { password, is_office: true }
}

// Tries every name with every password, and keeps the tokens that it gets.
fn Model.try_logins(edit self) {
  for person in Person.all {
    for password in Secret.all {
      reply = try_login(person.name, password.words)
      if @accounts.get(person) is some(account) and account.password == password {
        expect reply.status() == (if account.is_shut { 403 } else { 200 })
        if account.is_shut { continue }
        @tokens.push(Token { owner: person, client: as_user(person.name).with_login(reply) })
      } else {
        expect reply.status() == 401
      }
    }
  }
}

// Tries every token that was ever given out, and expects just one account to work as the office.
fn Model.try_tokens(self, coop: Cooperative) {
  var offices = Set<Person>()
  for token in @tokens {
    status = coop.set_creek_limit(token.client).status()
    expect status
      == (if token.has_ended { 401 } else if @is_office(token.owner) { 200 } else { 403 })
    if status == 200 { offices.add(token.owner) }
  }

  expect offices.size == 1
}

// The working office sees every reset that went through, newest first, and nobody else sees any.
fn Model.try_listing_resets(self) {
  for person in Person.all {
    token = @latest_token(person) else continue
    listed = token.client.get("/resets")
    if token.has_ended or not @is_office(person) {
      expect listed.status() == (if token.has_ended { 401 } else { 403 })
      continue
    }

    expect column(listed, "items", "name") == @resets.map(reset => "{reset.of.name}")
    expect column(listed, "items", "by") == @resets.map(reset => "{reset.by.name}")
  }
}

// Counts and positions are worked out from these rows alone.
fn business() -> List<StoredRow> {
  ["boards", "seats", "questions", "shares", "supports"].flat_map(name => stored_rows(name))
}

test "only the latest password, tokens and office work" (steps: Steps) {
  set_time_limit(5m)
  with_neighbors((coop, neighbors) => {
    expect coop.seat("office", coop.creek, "delegate").status() == 200
    (anns, own) = (neighbors.question, ask(coop.office, coop.creek, "Any questions?"))
    bundle = created(combine(coop.office, [anns, own], "Both?"))
    _ = divide_for(coop.office, bundle, [[anns], [own]])
    before = business()
    expect before.size == 4 + 3 + 5 + 2 + 3

    var model = Model { accounts: Map(), tokens: [] }
    for (owner, client) in [
      (Person.ann, neighbors.ann),
      (Person.bob, neighbors.bob),
      (Person.office, coop.office),
    ] {
      model.accounts[owner] = Account { password: :first, is_office: owner is :office }
      model.tokens.push(Token { owner, client })
    }

    for step in steps {
      match step {
        :change(person, old_password, new_password) =>
          model.change(person, old_password, new_password)
        :reset(owner, password) => model.reset(owner, password)
        :start(named, password) => model.start(named, password)
      }

      model.try_logins()
      model.try_tokens(coop)
      model.try_listing_resets()
      expect business() == before
    }
  })
}

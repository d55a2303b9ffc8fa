# Questions Up, Answers Down

This HTTP service carries growers' questions up through a cooperative's local, regional and national
boards, and returns each part of the answer to those who asked.

Growers ask and second questions at their local board. Delegates reword, combine, divide, send
upward or answer what's in their inbox. The cooperative's office sets up the boards and seats their
members. No question is ever edited: each step makes new questions that point back to the old. So an
asker keeps their own id, and can always see what has become of their question.

## Take a question up and back

Build the service, and start it with a name and a password for the office:

    stet build
    OFFICE_NAME=office OFFICE_PASSWORD='wheat and barley' tmp/main

Run the rest in a second terminal, with bash, curl and Python 3. First the office makes three
boards, and seats Ann as a grower at Creek, Dee as Creek's delegate and Rae as Plains' delegate:

```sh
# call TOKEN METHOD PATH [BODY] sends a request, and pick FIELD prints one field of its reply.
call() { curl -s -X "$2" "127.0.0.1:8080$3" ${1:+-H "Authorization: Bearer $1"} ${4:+--json "$4"}; }
pick() { python3 -c "import json, sys; print(json.load(sys.stdin)['$1'])"; }

office=$(call '' POST /login '{"name":"office","password":"wheat and barley"}' | pick token)
board() { call "$office" POST /boards "$1" | pick id; }
nation=$(board '{"name":"Nation"}')
plains=$(board '{"name":"Plains","parent":"'$nation'","weekly_limit":3}')
creek=$(board '{"name":"Creek","parent":"'$plains'","weekly_limit":5}')

member() {
  call '' POST /join '{"name":"'$1'","password":"a long password"}' | pick token
  call "$office" PUT "/boards/$2/seats/$1" '{"role":"'$3'"}' > /dev/null
}
ann=$(member ann "$creek" grower)
dee=$(member dee "$creek" delegate)
rae=$(member rae "$plains" delegate)
```

Ann asks a question, Dee rewords it and sends it up, and Rae answers it. Then Ann looks it up:

```sh
asked=$(call "$ann" POST "/boards/$creek/questions" '{"text":"Why is drying a swindle?"}' | pick id)
polite=$(call "$dee" POST "/questions/$asked/reword" '{"text":"Why is drying dear?"}' | pick id)
sent=$(call "$dee" POST "/questions/$polite/send" | pick id)
call "$rae" POST "/questions/$sent/answer" '{"text":"Propane is up a third."}' > /dev/null
call "$ann" GET "/questions/$asked" | python3 -m json.tool
```

The reply is her question's **report**. Look for these in it:
- `question.text` is still her own "Why is drying a swindle?", and `status` is `answered`.
- `parts.items` has one **part**, which is what her question has become: "Why is drying dear?"
- That part's `changes` show that "a swindle" was `removed` and "dear" was `added`.
- Its `answer` is "Propane is up a third.", and is signed by `rae`.

## For growers

You ask and second at a local board where you have a seat. A report's `status` is `unanswered`,
`partly_answered` or `answered`, and `parts_answered` and `parts_waiting` count its parts. A part
that's waiting has a `position` in place of an `answer`, such as `rank` 3 `out_of` 40 at Plains.

| Route | What it does |
|-|-|
| `POST /boards/:id/questions` | Asks `{text}` |
| `PUT /questions/:id/second` | Seconds a question |
| `DELETE /questions/:id/second` | Withdraws your second, even if you no longer have a seat |
| `GET /me/questions` | Gives a report on each question that you asked |
| `GET /me/seconds` | Gives a report on each that you seconded |
| `GET /boards/:id/questions` | Lists what a board's growers have asked, newest first |
| `GET /boards/:id/seats` | Lists who sits on a board |
| `GET /questions/:id` | Gives a question's report |
| `GET /questions/:id/history` | Lists its later steps, with the words that each changed |
| `GET /questions/:id/ancestry` | Lists every question that it came from |
| `GET /questions/:id/askers` | Lists the growers' own questions that it's for, oldest first |

The office, and anyone with a seat on any board, can read every question. If you lose your seat, you
can still follow those that you asked.

## For delegates

An inbox is ranked by score, which is a question's supporters plus the days that it has waited. Only
the board's own delegates act on it.

| Route | What it does |
|-|-|
| `GET /boards/:id/inbox` | Lists what's waiting, with the highest score first |
| `POST /questions/:id/reword` | Replaces it with one that has this `{text}` |
| `POST /questions/combine` | Combines `{questions: [id, …], text}` |
| `POST /questions/:id/divide` | Divides it into `{parts: […]}`, each a text or `{text, for: [id, …]}` |
| `POST /questions/:id/send` | Sends it to the board above, within the week's limit |
| `POST /questions/:id/answer` | Answers a waiting question with `{text}` |
| `POST /questions/:id/answer-all` | Answers its waiting parts with `{text}`, and gives its report |

### Saying whom a part is for

A question that a member asked is an **original**. A later question is **for** all the originals
that its sources are for, unless it's a part whose `for` names only some. Here two questions go up
as one, and the board above takes them apart again:

```sh
bob=$(member bob "$creek" grower)
drying=$(call "$ann" POST "/boards/$creek/questions" '{"text":"Who dries barley?"}' | pick id)
rail=$(call "$bob" POST "/boards/$creek/questions" '{"text":"Where are the cars?"}' | pick id)
bundle=$(call "$dee" POST /questions/combine \
  '{"questions":["'$drying'","'$rail'"],"text":"Drying and rail cars?"}' | pick id)
sent=$(call "$dee" POST "/questions/$bundle/send" | pick id)
call "$rae" POST "/questions/$sent/divide" '{"parts":[
  {"text":"Who dries barley?","for":["'$drying'"]},
  {"text":"When do the rail cars come?","for":["'$rail'"]}]}' | python3 -m json.tool
```

Each part has one supporter, and Ann's report has only the first. A part that's a plain text would
be for both of them.

A question **carries** itself and all that its sources carry, but a part with a `for` may carry only
a **share** of that, as NOTES.md explains. A question's supporters are those who asked or seconded
anything that it carries, and its wait runs from the oldest original that it's for. `for` can name
anything that the divided question carries, so one regional question can stand for hundreds.

The service can't judge whether a part's words suit those whom it names. So a delegate can name too
many, and give a part support and a wait that it hasn't earned. Its `/askers` shows whom it's for.

### Answering in one go

`/answer-all` takes any question of your board, even one that has since been replaced, and gives one
answer to each of its parts that's still waiting. A part that's also for other askers is answered
for them too. So if two questions were combined and then divided into plain texts, answering all of
one settles the other as well.

A part that has been sent up is left for the board that holds it, unless you're a delegate there
too. That board's own delegates have to use the id of the question that was sent.

## For the office

| Route | What it does |
|-|-|
| `POST /boards` | Makes the national board from `{name}`, and others from `{name, parent, weekly_limit}` |
| `PUT /boards/:id/limit` | Sets `{weekly_limit}`, how many questions it may send up in a calendar week |
| `PUT /boards/:id/seats/:name` | Seats a member, whose `{role}` is `grower` or `delegate` |
| `DELETE /boards/:id/seats/:name` | Takes the seat away |
| `PUT /members/:name/password` | Resets a member's `{password}`, but never an office's |
| `GET /resets` | Lists every reset, newest first, as `{name, by, at}` |

Anyone can make an account, but it can't take part until you seat it. Check who is behind a name
first, since two accounts of one person would count as two supporters. If a member forgets their
password, reset it, and they get their own account back. A reset also lets you sign in as that
member, so they should then change the password.

## Accounts and requests

| Route | What it does |
|-|-|
| `POST /join`, `POST /login` | Gives anyone a bearer `token` for `{name, password}` |
| `POST /logout` | Ends the token that it's sent with |
| `POST /me/password` | Gives a new `token` for `{old_password, new_password}`, and ends your others |
| `GET /boards`, `GET /me/seats` | Lists the boards, or your seats on them, even if you have no seat |

A token lasts 30 days from its login, however much it's used. To make a write safe to retry for 24
hours, send an `Idempotency-Key` header.

A list is `{items, next}`, and goes on at `?from=NEXT` for as long as it has a `next`. A refusal is
`{error, message}`. NOTES.md has the other rules and limits.

## Running the service

`HOST` and `PORT` default to 127.0.0.1:8080, and `DATA`, the folder that it saves to, to `data`. On
a network, put it behind a TLS proxy, set `STET_BEHIND_PROXY=https`, and list the names that it
answers to in `HOSTS`. `GET /healthz` tells anyone whether it's up. Back up the data before you
upgrade, since an earlier release may refuse what a later one has saved.

### Choosing a machine

All of the data is kept in memory. Measured by hand with 5,000 growers, 25,000 questions and 150,000
seconds, the service peaked at 120 MB and restarted in half a second. Dividing a national question
with 5,000 originals into 20 parts took 0.1 s.

Set `STET_MEMORY`, as in `STET_MEMORY=2G`, to at least twice what the data takes. Without that
limit, many large requests at once can take gigabytes, even from an account with no seat, which the
office can't stop. Once three quarters of the limit is in use, a member's write that adds data gets
507, and reads go on. Give it 512M or more, since with 128M a nearly full store had no room to reset
a password.

### Replacing the office

`OFFICE_NAME` and `OFFICE_PASSWORD` make the office's account the first time that name is given. A
new `OFFICE_PASSWORD` alone is ignored, so change it by `POST /me/password`. If the password is lost
or has got out, replace the office:

1. Start the service with a new name and password. That shuts every earlier office for good, but
   undoes nothing that it did.
2. Check that you can log in as the new office. If the name is taken or was used before, or the
   password is refused, the service starts with the office that it had.
3. Look over the seats and limits.
4. Reset each password that the old office set, since those still work, as do their tokens. Do that
   even if the password has changed since, because whoever held it could have changed it.
   `GET /resets` lists whose they are, apart from resets made before the release that added it.

## What is proved

Every proof trusts the library's store and sign-in, and says nothing of a request that panics, which
saves nothing. The proofs about counts, waits, reports and `/answer-all` also trust the shares that
were saved. The next section says what the proofs leave out.

**Every route** is proved to keep these rules, which are also checked at each change:
- A question's words, signature and sources never change, nor does an answer. Neither is removed.
- Every question starts out waiting, and only its board's delegates answer or replace it.
- A question that leaves an inbox unanswered gives way to one or more that wait and point back to
  it. A new question's sources were all waiting, and now point on to it.
- A part gets its share only when it's made, and no share is changed or removed.
- An original's wait starts when it's asked. A part with a share has the wait of the oldest original
  in it, and any other question has the longest of its sources' waits.
- A question changes board only by being sent to the one above, in the same words, and within the
  limit for that week, which runs from Monday at 00:00 UTC.
- Questions and answers are signed with their author's id, the name on their seat, and the time.
- No blank question, answer or board name is written.
- Only a local board's members ask and second there. Nobody gives or withdraws another's support,
  and nobody can stop being a question's asker, or become one later.
- Only the office changes boards and seats. A board is one tier below its parent, and only its limit
  ever changes.
- Only the office adds to the list of resets, with the true time, and no entry is changed or
  removed.

**All of the data** is proved to keep these, from an empty store and after any number of changes.
Nothing reads the saved rows to confirm them, even rows that an earlier release saved.
- A question's supporters are exactly the growers who asked or seconded anything that it carries,
  and each counts once.
- Every link of ancestry goes both ways, and every question has a part that carries it and is
  waiting or answered. No part carries an earlier question that its source didn't.
- Every question that a member asked is among those that `GET /me/questions` pages through.

**The functions behind four requests** have proofs of their own:
- The one that chooses a division's shares accepts only ids that the divided question carries. It
  picks just the originals that a part's ids stand for, and everything in a share carries, or is
  carried by, one of those ids.
- `/answer-all` succeeds only for a delegate of the question's own board. It then gives their words
  to every part that was waiting at a board where they're a delegate. It makes no question, and
  changes none that has an answer or that doesn't carry this one.
- A withdrawal never refuses someone who gave that second, whatever seats they have, and it removes
  the second. The limits on a change's size in NOTES.md still apply.
- A reset saves a new entry in the member's name.

**The functions that show a question** are proved to do this:
- A report says `answered` just when all of the question's parts have an answer.
- A question shows its saved number of supporters, its answer's words if it has one, and a position
  just while it waits.
- An inbox has just the questions that wait at its board, with the highest score first. None is
  behind one that has fewer supporters and has waited less.
- A position's `rank` is the number in its inbox with a higher score, plus its place by id among
  those that tie, and `out_of` is the number waiting there. Both rely on the store's counting.

## What is only tested

- **Requests.** Only tests show that a fair request is accepted, and that it saves the words or the
  second that were sent. The same goes for who may read, which refusal a request gets, the quotas,
  which characters count as blank, simultaneous requests, and crashes and disk faults.
- **Shares.** Only tests show that each part is saved with the right share for its `for`, and that
  of the later steps that its ids allow, a share has just those on its originals' ways. For a
  question that isn't an original, those steps decide which parts are in its report, get its seconds
  and are reached by `/answer-all`.
- **Reports.** Only tests show that a report lists and counts all of its question's parts and no
  others, and which status it gives short of `answered`.
- **Inboxes.** Only tests show that each question appears once, the order of ties, and that the
  store counts correctly.
- **Replies.** Only tests show that each route sends the right report, inbox or question, and that a
  question shows its own saved words, signatures and sources. The same goes for `/history`,
  `/ancestry`, `/askers`, the word changes, paging and JSON.
- **Passwords.** A reset's `by`, what `GET /resets` shows, and all else about passwords and
  replacing the office are only tested, including under races and crashes. The compiler does check
  which modules may set a password or shut an account, and that none reopens one or changes a role.
- **Three quick checks** run at each change, and are tested but not proved. A count may move only as
  the caller's own support does, a new question's count has to be possible given its sources'
  counts, and a division's parts together have to carry just what the whole did.

Counts, statuses, answers, ranks, limits and who can sign in are also compared with plain models
over random runs.

# Questions Up, Answers Down

An HTTP service that carries growers' questions up through a cooperative's local, regional and
national boards, and returns each part of the answer to those who asked.

Growers ask and second questions at their local board. Delegates reword, combine, divide, send
upward or answer what's in their inbox. No question is ever edited: each step makes **new questions,
with new ids,** that point back to the old. So an asker keeps their own id, and can always see what
their question has become, how its words changed, and where each unanswered part is waiting.

## Running it

    stet build
    OFFICE_NAME=office OFFICE_PASSWORD='wheat and barley' tmp/main

Those two settings make the account of the cooperative's office, the first time that name is given.
A new `OFFICE_PASSWORD` alone is ignored, so change it by `POST /me/password`.

To replace an office whose password is lost or has got out, start with a new name and password. That
shuts every earlier office for good: its tokens get 401, and logging in to it gets 403. Its boards,
seats and limits stay, as does all that it wrote. If the name is taken or was used before, or the
password is refused, the service starts with the office that it had, so check that you can log in as
the new one. Then look over the seats and limits, and reset each password that the old office set,
since those still work, as do their tokens. `GET /resets` lists whose they are. Do that even if the
password has changed since, because whoever held it could have changed it. **Resets that were made
before the release that added that list aren't known,** and aren't on it.

`HOST` and `PORT` default to 127.0.0.1:8080, and `DATA`, the folder that it saves to, to `data`. On
a network, put it behind a TLS proxy, set `STET_BEHIND_PROXY=https`, and list the names that it
answers to in `HOSTS`.

To limit its memory, set `STET_MEMORY`, as in `STET_MEMORY=2G`. Otherwise it may use all that its
container or machine has, and many large requests at once can take gigabytes, even from an account
with no seat. All of the data is kept in memory, so allow at least twice what that takes. Once three
quarters of the limit is in use, a member's write that adds data gets 507, and reads go on. Give it
512M or more, since with 128M a nearly full store had no room to reset a password.

This takes one question up a tier and back:

```sh
call() { curl -s -X "$2" "127.0.0.1:8080$3" ${1:+-H "Authorization: Bearer $1"} ${4:+--json "$4"}; }
pick() { python3 -c "import json, sys; print(json.load(sys.stdin)['$1'])"; }

office=$(call '' POST /login '{"name":"office","password":"wheat and barley"}' | pick token)
board() { call "$office" POST /boards "$1" | pick id; }
nation=$(board '{"name":"Nation"}')
plains=$(board '{"name":"Plains","parent":"'$nation'","weekly_limit":3}')
creek=$(board '{"name":"Creek","parent":"'$plains'","weekly_limit":5}')

member() {
  call '' POST /join '{"name":"'$1'","password":"a long password"}' | pick token
  call "$office" PUT "/boards/$2/seats/$1" '{"role":"'$3'"}' > /dev/null
}
ann=$(member ann "$creek" grower)
dee=$(member dee "$creek" delegate)
rae=$(member rae "$plains" delegate)

asked=$(call "$ann" POST "/boards/$creek/questions" '{"text":"Why is drying a swindle?"}' | pick id)
polite=$(call "$dee" POST "/questions/$asked/reword" '{"text":"Why is drying dear?"}' | pick id)
sent=$(call "$dee" POST "/questions/$polite/send" | pick id)
call "$rae" POST "/questions/$sent/answer" '{"text":"Propane is up a third."}' > /dev/null
call "$ann" GET "/questions/$asked"
```

## Whose a part is

A question that a member asked is an **original**, and is **for** itself. A reworded, sent or
combined question is for all the originals that its sources are for. A division can say whose each
part is. Here a bundle goes up as one question, and the board above takes it apart again:

```sh
bob=$(member bob "$creek" grower)
drying=$(call "$ann" POST "/boards/$creek/questions" '{"text":"Who dries barley?"}' | pick id)
rail=$(call "$bob" POST "/boards/$creek/questions" '{"text":"Where are the cars?"}' | pick id)
bundle=$(call "$dee" POST /questions/combine \
  '{"questions":["'$drying'","'$rail'"],"text":"Drying and rail cars?"}' | pick id)
sent=$(call "$dee" POST "/questions/$bundle/send" | pick id)
call "$rae" POST "/questions/$sent/divide" '{"parts":[
  {"text":"Who dries barley?","for":["'$drying'"]},
  {"text":"When do the rail cars come?","for":["'$rail'"]}]}'
```

Each part has one supporter, and Ann's report has only the first.

A question **carries** itself and all that its sources carry, except that a part with a `for` may
keep only some of that. Its supporters are those who asked or seconded anything that it carries, and
its wait runs from the oldest original that it's for. A question's report and history have only the
questions that carry it, while `sources`, `became` and the ancestry show every link.

- A plain text is for everyone that the divided question is for.
- `for` names questions that the divided one carries. Each id stands for the originals that both it
  and the divided question are for, so one regional question can stand for hundreds. Ids may repeat
  or overlap.
- Of what the divided question carries, such a part keeps a question if both of these hold:
  - Steps lead from that to the part which are all for one same original, including both ends.
  - It carries, or is carried by, an id that the part names. So if two halves of one question are
    combined, a part for one half doesn't carry the other, and a part for their original has both.
- An empty or missing `for` gets 400, and an unknown id 404. One that the divided question doesn't
  carry gets 409 `not_behind`. If anything that it carries would have no part, the division gets 409
  `left_out`, with the oldest such id in its message.
- A part that an earlier release saved goes on carrying all that it did.

**The service can't judge whether a part's words suit those whom it names,** so a delegate can still
name too many, and give a part support and a wait that it hasn't earned. Its `/askers` shows whom.

## Answering in one go

`/answer` takes only a question that's waiting. `/answer-all` takes any id that a grower quotes,
even if it has since been reworded, combined or divided, and gives one answer to each part in its
report that's still waiting:

```sh
seed=$(call "$ann" POST "/boards/$creek/questions" '{"text":"Is there seed?"}' | pick id)
call "$dee" POST "/questions/$seed/divide" '{"parts":["Wheat seed?","Oat seed?"]}' > /dev/null
call "$dee" POST "/questions/$seed/answer-all" '{"text":"From March."}' | pick status
```

Parts that have an answer keep it, and if none is waiting, the request gets 409 `already_answered`.
A part that's also for other askers is answered for them too. It uses no send and no quota.

**A part that has been sent up is left for the board that holds it,** unless you're a delegate there
too, so the report may come back `partly_answered`. If only such parts are waiting, you get 403.

## Routes

| Route | Who | What |
|-|-|-|
| `POST /join`, `POST /login` | anyone | `{name, password}` gets a bearer `token` |
| `GET /healthz` | anyone | Whether it's up |
| `POST /logout` | signed in | Ends the session |
| `POST /me/password` | signed in | `{old_password, new_password}` gets a new `token`, and ends all of your earlier ones |
| `GET /boards`, `GET /me/seats` | signed in | The boards, and your seats on them |
| `POST /boards` | office | `{name}` for the national board, then `{name, parent, weekly_limit}` |
| `PUT /boards/:id/limit` | office | `{weekly_limit}` |
| `PUT`, `DELETE /boards/:id/seats/:name` | office | `{role}` is `grower` or `delegate` |
| `PUT /members/:name/password` | office | `{password}` resets it and ends their tokens, for any account but an office's |
| `GET /resets` | office | Every reset, newest first, as `{name, by, at}`: the member, the office and the time |
| `POST /boards/:id/questions` | its growers | `{text}` asks a question |
| `PUT /questions/:id/second` | its board's growers | Gives a second |
| `DELETE /questions/:id/second` | its board's growers, or whoever gave it | Withdraws a second, even with no seat |
| `POST /questions/:id/reword` | its board's delegates | `{text}` |
| `POST /questions/combine` | their board's delegates | `{questions: [id, …], text}` |
| `POST /questions/:id/divide` | its board's delegates | `{parts: […]}`, each a text or `{text, for: [id, …]}` |
| `POST /questions/:id/send` | its board's delegates | Sends it to the board above |
| `POST /questions/:id/answer` | its board's delegates | `{text}` |
| `POST /questions/:id/answer-all` | its board's delegates | `{text}` answers its waiting parts, and gets its report |
| `GET /boards/:id/seats` | members | Who sits on it |
| `GET /boards/:id/questions` | members | What its growers have asked, newest first |
| `GET /boards/:id/inbox` | members | What's waiting, ranked by supporters plus days waited |
| `GET /questions/:id` | members, its asker | Its report |
| `GET /questions/:id/history` | members, its asker | Each later step that carries it, with the words that it changed |
| `GET /questions/:id/ancestry` | members, its asker | Every question that it came from |
| `GET /questions/:id/askers` | members, its asker | The originals that it's for, oldest first |
| `GET /me/questions` | signed in | A report on each question that you asked |
| `GET /me/seconds` | members | A report on each that you seconded |

"Members" are the office and anyone with a seat. A **report** has the `question`, its `status`
(`unanswered`, `partly_answered` or `answered`), `parts_answered`, `parts_waiting` and a list of
its `parts`. Each part has the `changes` from the question's words to its own, and either an
`answer` or a `position`, such as `rank` 3 `out_of` 40 at the board Plains.

A list is `{items, next}`. It takes `?limit=`, from 1 to 100, and goes on at `?from=NEXT` for as
long as it has a `next`. A `from` that the list couldn't have given gets the first page. A refusal
is `{error, message}`. NOTES.md has the other rules and limits.

**A token lasts 30 days** from its login, however much it's used, and then gets 401. An account has
up to 20 at once, and another login ends the one that was used least recently.

Send an `Idempotency-Key` header to make a write safe to retry. **A key lasts 24 hours,** and a
repeat after that is a new request, which may ask a question twice. Giving or withdrawing a second
is safe to repeat anyway, so those ignore the header, and are carried out each time.

If a member forgets their password, the office resets it, and they get their own account back with
its seats, questions and seconds. **A reset lets the office sign in as that member,** so the member
should then change the password. The service can't tell that two accounts are one person, so any
that were already made stay apart, and each counts as a supporter.

## What's proved, and what's tested

Every proof trusts the library's store and sign-in, and says nothing of a request that panics, which
saves nothing. It's only tested that a fair request is accepted, and that it saves the words or the
second that were sent.

A part that carries less than its source is saved with a **list** of the earlier questions that it
carries. The proofs about counts, waits, reports and `/answer-all` trust those lists. The function
that makes them is proved to accept only ids that the divided question carries, to pick just the
originals that a part's ids stand for, and to list nothing that neither carries nor is carried by
one of those ids. Two things are only tested: that each part is saved with the right list for its
`for`, and that of the later steps in line with its ids, it lists just those on its originals' ways.
For a question that isn't an original, those steps decide which parts are in its report, get its
seconds and are reached by `/answer-all`.

Proved of every route, and also checked at each change:
- No question's words, signature or sources are changed, no answer is changed, and neither is
  removed.
- A question that leaves an inbox unanswered gives way to one or more that wait and point back to
  it. A new question's sources were all waiting, and now point on to it.
- An original's wait starts when it's asked. A part with a list has the wait of the oldest original
  on it, and any other question has the longest of its sources' waits.
- A part gets its list only when it's made, and no list is changed or removed.
- A question changes board only by being sent to the one above, in the same words, and within the
  limit for that week, which runs from Monday at 00:00 UTC.
- Every question starts out waiting, and only its board's delegates answer or replace it.
- Questions and answers carry their true author's id, the name on their seat, and the time.
- No blank question, answer or board name is written. Which characters count as blank is only
  tested.
- Only a local board's members ask and second there. Nobody gives or withdraws another's support,
  and nobody can stop being a question's asker, or become one later.
- Only the office changes boards and seats. A board is one tier below its parent, and only its limit
  ever changes.
- Only the office adds to the list of resets, with the true time, and no entry is changed or
  removed.

Proved of all the data, from an empty store and after any number of changes. Nothing reads the saved
rows to confirm these, even those that an earlier release saved:
- A question's supporters are exactly the growers who asked or seconded anything that it carries.
  Each counts once, however seconds come and go.
- Every link of ancestry goes both ways, and every question has a part that carries it and is
  waiting or answered. No part carries an earlier question that its source didn't.
- Every question that a member asked is among those that `GET /me/questions` pages through.

Each change also gets three quick checks, which are tested and not proved. A count may move only as
the caller's own support does, a new question's count has to be possible given its sources' counts,
and a division's parts together have to carry just what the whole did.

Proved of the function behind `/answer-all`:
- It succeeds only for a delegate of the question's own board. Then every part of the question that
  was waiting at a board where they're a delegate has an answer in the words that it was given.
- It makes no question, and changes none that has an answer or that doesn't carry this one.

Proved of the function behind a withdrawal: it never refuses someone who gave that second, whatever
seats they have, and it removes the second. The limits on a change's size in NOTES.md still apply.

Proved of what's shown:
- A report says `answered` just when all of the question's parts have an answer. That it lists and
  counts all of those parts and no others, and which other status it gives, are only tested.
- An inbox has just the questions that wait at its board, with the highest score (supporters plus
  days waited) first. None is behind one that has fewer supporters and has waited less. That each
  appears once, and the order of ties, are only tested.
- A question shows its saved number of supporters, its answer's words if it has one, and a position
  just while it waits. That it shows its own saved words, signatures and sources is only tested.
- A position's `rank` is the number in its inbox with a higher score, plus its place by id among
  those that tie, and `out_of` is the number waiting there. This relies on the store's counting,
  which is only tested.

The rest is only tested: that each route sends the right report, inbox or question, what `/history`,
`/ancestry` and `/askers` show, paging and JSON, who may read, which refusal a request gets, the
quotas, the word changes, simultaneous requests, and crashes and disk faults. Counts, statuses,
answers, ranks and limits are also compared with a plain model over long random runs.

The one function that resets a password is proved to save a new entry in the member's name. The
entry's `by`, what `GET /resets` shows, and all else about passwords and the replacing of the office
are only tested, including under races and crashes, and against a model of who can sign in. The
compiler does check which modules may set a password or shut an account, and that none reopens one
or changes a role.

Measured by hand with 5,000 growers, 25,000 questions and 150,000 seconds: it peaked at 120 MB and
restarted in half a second. The slowest step without a `for`, on one national question that combined
them all, took 80 ms. With 300,000 accounts, a start that replaced the office took a second.

With 5,000 originals and 25,000 seconds behind a national question, dividing it into 20 parts of 250
took 0.1 s. A second or a page of 100 reports then took up to 30 ms. Sixteen divisions of 512 KiB
at once took the service from 20 MB to 100 MB.

Dividing 5,000 originals by naming their 10,000 halves took 0.1 s. A division looks at all that has
come from the ids that each part names, so with 35,000 other parts of the same bundle it took 0.3 s.

Answering 4,751 parts in one go took 0.2 s with a short text, and 1,901 with the longest, 0.7 s.

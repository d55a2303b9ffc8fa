# Notes

## Open questions for the owner
None.

## Rules that must always hold
1. I count once toward a question, however many of my questions and seconds it carries, and by
   however many paths.
2. My question is marked answered just when all of its own parts are.
3. My question never vanishes, and stays in my own list. Each part of it is answered, or I can see
   where it's waiting.
4. Nobody rewrites my words or an answer. A change makes a new question, and the two point to each
   other. No change restarts my wait, and sending a question upward keeps its words.
5. A board never sends more questions upward than its limit.
6. A question never ranks below one that has fewer supporters and has waited less.
7. Only I give or withdraw my support, and I need no seat to withdraw it. Only a board's delegates
   act on its inbox.
8. Every question and answer is signed by the member who wrote it.
9. An office that has been replaced can do nothing, and no start leaves the service without a
   working office if it had one.
10. Only I, by giving my password, or the office can change my password. After that, no earlier
    token or password signs in as me.
11. Changing or resetting a password, or replacing the office, changes no seat, question, second,
    count or position.
12. No division leaves a question that I asked or seconded without a part. A part that doesn't carry
    it is never in its report, and gets no support or answer through it.
13. An answer that I've been given is never replaced.
14. Answering my question leaves alone any part that's only for others.
15. Every reset is listed, for good, apart from those before the list began.

## Other rules
- Anyone can make an account, but it can do nothing until the office seats it on a board. The
  service doesn't check who is behind a name, so the office has to, before seating it.
- Everyone with a seat on any board may read every question. None is private or unsigned.
- A member may sit on several boards, with one role on each. Growers sit only on local boards, and
  a local board's delegates may ask and second there too.
- A delegate isn't a supporter of what they reword, combine, divide or send, unless they second it.
- Any question of a local board can be seconded until it's fully answered, even after it has been
  replaced or sent up. The second counts toward all that carry it, and not toward its sources.
- An asker counts as a supporter. They can't second, edit or withdraw their own question.
- Someone who loses their seat keeps their questions, and their seconds stand until they withdraw
  them. The reply to that shows the question, though they may no longer be able to read it. With no
  seat at its board, withdrawing a second that isn't there gets 403, as a repeat does.
- Only questions that are waiting in the same inbox can be combined.
- A division with several faults is refused for the first of these: its body (400), the divided
  question (404, 403, `not_waiting`), an unknown id in any part (404), `not_behind`, `left_out`,
  and the quota.
- A delegate of whichever board holds a question may answer it. An answer names its board, and is
  final.
- Answering all of a question answers its waiting parts at the boards where the caller is a
  delegate, and signs each at the part's own board. If some wait but none is at such a board, it
  gets 403 `not_a_delegate`. So a part that was sent up goes on waiting for the board that holds it.
- In an inbox, one supporter is worth one day's wait. The wait runs from when the oldest original
  that an entry is for was asked.
- Of two questions with the same score, the one whose id was made first ranks higher.
- An inbox is ranked live, so a question that moves while it's being paged may be missed or
  repeated. A gap in the ranks shows that, and a fresh read has it.
- The office gives each local and regional board a limit on sends for each calendar week, which
  starts on Monday at 00:00 UTC. The board's delegates share it.
- Unused sends don't carry over. A new limit applies at once, and a limit of 0 stops a board
  sending.
- A name has up to 64 bytes and no `/`. It can't be an email address, so it has no `@` after its
  first character. An older account with such an `@` can't be seated, so its owner has to join
  again under another name.
- Two names may look alike, as with a Latin and a Cyrillic "a", and a signature shows only the name.
- Boards can't be moved, renamed or removed, and two may have the same name. Accounts can't be
  renamed or deleted.
- An earlier release could leave several offices. They all work until a start makes a new one.
- A password has 8 characters or more, and up to 4,096 bytes. It can't be a very common one, and one
  that a request sets can't be the account's name.
- Wrong old passwords are slowed after five. After ten, an account gets one try every 30 s, and 429
  in between, even with the right one.
- Repeating a change of password that went through gets 401, since its token has ended, so log in
  with the new one. Repeating a reset under the same `Idempotency-Key` gets 409 `already_done`.
- An `Idempotency-Key` is its sender's own, and outlasts a restart. Another request under the same
  key gets 409 `key_reused`.
- A question has up to 1,000 characters, an answer up to 8,000 and a board's name up to 100. None
  may be blank, and a text of only invisible characters counts as blank.
- One step combines 2 to 200 questions, or divides one into 2 to 20.
- A request's body has up to 256 KiB. A division's has up to 512 KiB, which fits 5,000 ids in all
  beside 20 of the longest texts. One that needs more than about a second's work gets 422.
- In a week, a member may ask 100 questions, and a delegate's steps may make 5,000, counting sends.
  A request that would pass either quota gets 409 `over_quota`, and makes nothing.
- The quota counts only questions. A part that carries less than its source lists all that it
  carries, so 20 parts that are each for nearly all of 5,000 originals keep about 11 MB of memory,
  and a delegate who did that all week could add gigabytes. The office can unseat one who fills the
  store.
- Only that quota limits how often a question is divided. A second updates every part while other
  writes wait, which takes about 0.15 s for 5,000 parts. At 80,000 it's refused with 422, and 100
  reports that lead to the question take 15 s to list. Giving or withdrawing a second gets 413 if
  the parts and their answers come to over 64 MiB. At about 240,000 parts, the question's asker
  gets 422 for a second on any other.
- Each part keeps its own copy of an answer. Answering all of a question is refused whole, with 413
  or 422, past 64 MiB or about a second's work. That's about 2,000 parts with the longest answer, or
  20,000 with a short one, so answer such a question a branch at a time.
- If the report from answering all of a question is over about 1 MiB, a repeat under the same
  `Idempotency-Key` gets 409 `already_done`.
- A page has 25 items unless it's given a `limit`.
- In a list of reports, each has its first five parts. `GET /questions/:id?from=` gives the rest.

# Notes

## Rules that must always hold
1. I count once toward a question, however many of my questions and seconds it carries, and by
   however many paths.
2. My question is marked answered just when all of its own parts are.
3. My question never vanishes, and stays in my own list. Each part of it is answered, or I can see
   where it's waiting. No division leaves a question that I asked or seconded without a part.
4. A part that doesn't carry a question is never in its report, and gets no support or answer
   through it. So answering my question leaves alone any part that's only for others.
5. Nobody rewrites my words, or rewrites or replaces an answer. A change makes a new question, and
   the two point to each other. No change restarts my wait, and sending a question upward keeps its
   words.
6. A board never sends more questions upward than its limit.
7. A question never ranks below one that has fewer supporters and has waited less.
8. Only I give or withdraw my support, and I need no seat to withdraw it. Only a board's delegates
   act on its inbox.
9. Every question and answer is signed by the member who wrote it.
10. An office that has been replaced can do nothing, and no start leaves the service without a
    working office if it had one.
11. Only I, by giving my password, or the office can change my password. After that, no earlier
    token or password signs in as me.
12. Changing or resetting a password, or replacing the office, changes no seat, question, second,
    count or position.
13. Every reset is listed, for good, apart from those before the list began.

## Other rules

### Accounts and boards
- A name has up to 64 bytes and no `/`. It can't be an email address, so it has no `@` after its
  first character. An older account with such an `@` can't be seated, so its owner has to join
  again under another name.
- Two names may look alike, as with a Latin and a Cyrillic "a", and a signature shows only the name.
- A password has 8 characters or more, and up to 4,096 bytes. It can't be a very common one, and one
  that a request sets can't be the account's name.
- Wrong old passwords are slowed after five. After ten, an account gets one try every 30 s, and 429
  in between, even with the right one.
- An account has up to 20 tokens, and another login ends the one that was used least recently. A
  token that has ended gets 401.
- A replaced office's tokens get 401, and logging in to it gets 403.
- Data from an earlier release may have several working offices, until a start makes a new one.
- Boards can't be moved, renamed or removed, and two may have the same name. Accounts can't be
  renamed or deleted.
- A member may sit on several boards, with one role on each. Growers sit only on local boards, and
  a local board's delegates may ask and second there too.

### Seconds
- An asker counts as a supporter. They can't second or withdraw their own question.
- A delegate isn't a supporter of what they reword, combine, divide or send, unless they second it.
- Any question of a local board can be seconded until it's fully answered, even after it has been
  replaced or sent up. A second that stands can be repeated or withdrawn after that too.
- Someone who loses their last seat can't read `/me/seconds`, but their seconds stand until they
  withdraw them. The reply to that shows the question, though they may no longer be able to read it.
  With no seat at its board, withdrawing a second that isn't there gets 403, as a repeat does.

### Delegates' steps
- Only questions that are waiting in the same inbox can be combined.
- `/answer-all` uses no send and no quota. It gets 409 `already_answered` if no part is waiting, and
  403 `not_a_delegate` if all that wait are at boards where the caller isn't a delegate.
- An answer is signed at the board that holds its question, even one given by `/answer-all`.
- Of two questions with the same score, the one whose id was made first ranks higher.
- An inbox is ranked live, so a question that moves while it's being paged may be missed or
  repeated. A gap in the ranks shows that, and a fresh read has it.
- A board's weekly limit is for all of its delegates together. Unused sends don't carry over. A new
  limit applies at once, and a limit of 0 stops a board sending.

### Divisions
- Each id in a part's `for` stands for the originals that both it and the divided question are for.
  Ids may repeat or overlap.
- The part's share has a question that the divided one carries if both of these hold:
  - It's on an original's way, so steps lead from it to the part which are all for one same
    original, including both ends.
  - It carries, or is carried by, an id that the part names. So if two halves of one question are
    combined, a part for one half doesn't carry the other, and a part for their original has both.
- A question's report and history have only the questions that carry it, while `sources`, `became`
  and the ancestry show every link.
- A part that an earlier release saved may carry more than that rule would give it.
- A division is refused for the first of these faults that it has:
  1. Its body is bad, as with an empty or missing `for` (400).
  2. The divided question is unknown (404), at another's board (403) or not waiting (409
     `not_waiting`).
  3. A part names an unknown id (404).
  4. A part names an id that the divided question doesn't carry (409 `not_behind`).
  5. Something that it carries would have no part (409 `left_out`, with the oldest such id in the
     message).
  6. It would pass the quota.

### Lists
- A page has 25 items, unless `?limit=` gives another number from 1 to 100.
- A `from` that the list couldn't have given gets the first page.
- In a list of reports, each has its first five parts. `GET /questions/:id?from=` gives the rest.

### Retries
- An `Idempotency-Key` is its sender's own, and outlasts a restart. Another request under the same
  key gets 409 `key_reused`. A caller may use 100,000 keys a day.
- A repeat after its key has run out is a new request, which may ask a question twice.
- Giving or withdrawing a second is safe to repeat, so those ignore keys, and are carried out each
  time.
- Repeating a change of password that went through gets 401, since its token has ended, so log in
  with the new one.
- A repeat under the same key gets 409 `already_done` for a reset, and for `/answer-all` if its
  report was over about 1 MiB.

### Sizes and quotas
- A question has up to 1,000 characters, an answer up to 8,000 and a board's name up to 100. None
  may be blank, and a text of only invisible characters counts as blank.
- One step combines 2 to 200 questions, or divides one into 2 to 20.
- A request's body has up to 256 KiB. A division's has up to 512 KiB, which fits 5,000 ids in all
  beside 20 of the longest texts. One that needs more than about a second's work gets 422.
- In a week, a member may ask 100 questions, and a delegate's steps may make 5,000, counting sends.
  A request that would pass either quota gets 409 `over_quota`, and makes nothing.
- The quota counts only questions, and not the size of their shares. Twenty parts that are each for
  nearly all of 5,000 originals keep about 11 MB of memory, and a delegate who did that all week
  could add gigabytes. The office can unseat one who fills the store.
- Only that quota limits how often a question is divided. A second updates every part while other
  writes wait, which takes about 0.15 s for 5,000 parts. At 80,000 it's refused with 422, and 100
  reports that lead to the question take 15 s to list. At about 240,000 parts, the question's asker
  gets 422 for a second on any other.
- Each part keeps its own copy of an answer. Giving or withdrawing a second gets 413 if the parts
  and their answers come to over 64 MiB, which lasts for good, since no answer is removed.
- `/answer-all` is refused whole, with 413 or 422, past 64 MiB or about a second's work. That's
  about 2,000 parts with the longest answer, or 20,000 with a short one, so answer such a question a
  branch at a time.

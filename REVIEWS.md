# Reviews

## 2027-01-08, at e47dfb0: no bug found

All of this was tried on the built server, over HTTP.

- **A separate model,** written from README.md, over 150 random runs of 90 steps on three tiers. It
  compared counts, waits, ranks, reports, histories, askers, ancestry, paging and refusals, and that
  `changes` rebuilds both texts. The runs had about 2,900 divisions and 300 calls of `/answer-all`.
- **Input:** about 50 odd names, odd text, bad JSON, bad and borrowed cursors, the limits on a
  question, a password and a division, and README.md's examples.
- **Callers:** no token, no seat, a lost seat, repeated and reused `Idempotency-Key`s, 16 sends at
  once against a limit of 3, and `/answer-all` racing answers, divisions and seconds.
- **Restarts:** kills while busy lost no confirmed write, and left no question half answered. A cut,
  altered or missing journal, or a second server on the folder, stops the start. A linked folder
  works. Of 18 starts with odd office settings, each left a working office.
- **Size:** a bundle of 5,000 originals divided 199 times in turn, one of 25,000 divided into 20,
  and 160,000 parts of one question. The slowest request timed, 20 parts that were each for nearly
  all of the 25,000, got 422 after a second, as NOTES.md says.

A change of week and a full disk weren't tried.

### For the owner to decide

These follow README.md and NOTES.md, but could hurt someone. The worst is first.

1. **A part can get a final answer that was meant for another part.** Ann's question is divided into
   P "Drying?" and Q "Rail?". Bob seconds P, and Cyd seconds Q. Dee combines the two, and divides
   that into a drying part `for: [P]` and a rail part `for: [Q]`. Each part now has 3 supporters,
   where P and Q had 2, and both are in P's report. `/answer-all` on P with "Propane is up." answers
   the rail part too, so Cyd's and Ann's questions show `answered`. That's because an id in `for`
   only picks originals, and Dee gets no warning. Should naming P keep Q out of the part? Likewise,
   if Ann's and Bob's questions are combined and then divided into plain texts, `/answer-all` on
   hers settles all of his.
2. **Nobody can answer a grower's id in one go once it has been sent up,** unless they're a delegate
   of both boards. After Dee sends A to Plains, `/answer-all` on A gets 403 for Dee and for Rae. If
   just one of its two parts was sent, Dee gets 200 and `partly_answered`, though the ticket says
   that every waiting part is answered. This is the open question in NOTES.md.
3. **Long answers can stop a question's seconds for good.** With 2,396 parts answered by 8,000 "🌾"
   and one part still waiting, giving or withdrawing a second gets 413. One delegate got there in
   129 requests, and answers can't be removed.
4. **Replacing the office doesn't shut out whoever had its password.** The old office reset Rae's
   password and logged in as her, and that token still worked under the new office. No route lists
   the resets, and the log gives only the member's id. Also, if anyone has already joined under the
   new office's name, the service logs a warning and starts with the old office still in
   charge.
5. **A delegate can lend a question support that it hasn't earned.** Dee combined her own question
   with one that had 3 supporters, and divided them again, naming both for her part. It had 4.
6. **Two members' signatures can look the same.** "аnn" with a Cyrillic "а" can join and be seated
   beside "ann", and a signature shows only the name, board and time.
7. **A grower who has lost their seat can't withdraw a second** (403), and it goes on counting.

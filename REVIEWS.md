# Reviews

The owner has decided every gap below. The first review's 1, 4 and 7 and the second's 2 were mended,
as far as README.md now says, and it also covers the second's 1, 3 and 5. The rest are accepted as
they are.

## 2027-01-08, at e47dfb0: no bug found

All of this was tried on the built server, over HTTP.

- **A separate model,** written from README.md, over 150 random runs of 90 steps on three tiers. It
  compared counts, waits, ranks, reports, histories, askers, ancestry, paging and refusals, and that
  `changes` rebuilds both texts. The runs had about 2,900 divisions and 300 calls of `/answer-all`.
- **Input:** about 50 odd names, odd text, bad JSON, bad and borrowed cursors, the limits on a
  question, a password and a division, and README.md's examples.
- **Callers:** no token, no seat, a lost seat, repeated and reused `Idempotency-Key`s, 16 sends at
  once against a limit of 3, and `/answer-all` racing answers, divisions and seconds.
- **Restarts:** kills while busy lost no confirmed write, and left no question half answered. A cut,
  altered or missing journal, or a second server on the folder, stops the start. A linked folder
  works. Of 18 starts with odd office settings, each left a working office.
- **Size:** a bundle of 5,000 originals divided 199 times in turn, one of 25,000 divided into 20,
  and 160,000 parts of one question. The slowest request timed, 20 parts that were each for nearly
  all of the 25,000, got 422 after a second, as NOTES.md says.

A change of week and a full disk weren't tried.

### For the owner to decide

These follow README.md and NOTES.md, but could hurt someone. The worst is first.

1. **A part can get a final answer that was meant for another part.** Ann's question is divided into
   P "Drying?" and Q "Rail?". Bob seconds P, and Cyd seconds Q. Dee combines the two, and divides
   that into a drying part `for: [P]` and a rail part `for: [Q]`. Each part now has 3 supporters,
   where P and Q had 2, and both are in P's report. `/answer-all` on P with "Propane is up." answers
   the rail part too, so Cyd's and Ann's questions show `answered`. That's because an id in `for`
   only picks originals, and Dee gets no warning. Should naming P keep Q out of the part? Likewise,
   if Ann's and Bob's questions are combined and then divided into plain texts, `/answer-all` on
   hers settles all of his.
2. **Nobody can answer a grower's id in one go once it has been sent up,** unless they're a delegate
   of both boards. After Dee sends A to Plains, `/answer-all` on A gets 403 for Dee and for Rae. If
   just one of its two parts was sent, Dee gets 200 and `partly_answered`, though the ticket says
   that every waiting part is answered. This is the open question in NOTES.md.
3. **Long answers can stop a question's seconds for good.** With 2,396 parts answered by 8,000 "🌾"
   and one part still waiting, giving or withdrawing a second gets 413. One delegate got there in
   129 requests, and answers can't be removed.
4. **Replacing the office doesn't shut out whoever had its password.** The old office reset Rae's
   password and logged in as her, and that token still worked under the new office. No route lists
   the resets, and the log gives only the member's id. Also, if anyone has already joined under the
   new office's name, the service logs a warning and starts with the old office still in
   charge.
5. **A delegate can lend a question support that it hasn't earned.** Dee combined her own question
   with one that had 3 supporters, and divided them again, naming both for her part. It had 4.
6. **Two members' signatures can look the same.** "аnn" with a Cyrillic "а" can join and be seated
   beside "ann", and a signature shows only the name, board and time.
7. **A grower who has lost their seat can't withdraw a second** (403), and it goes on counting.

## 2027-01-08, at 9c1690f: no bug found

This looked where the review above didn't, again on the built server, over HTTP.

- **Time,** by moving the server's clock: limits on sends and the quota on asking on each side of
  Monday 00:00 UTC, 40 sends across that midnight, a restart, a skipped week and a clock set back.
  Also ranks a minute each side of a day's wait, and how long tokens and `Idempotency-Key`s last.
- **No room:** with writes failing for a full disk, and with syncs failing, `/answer-all` and other
  writes were refused and reads went on. A retry then worked, and survived a restart. With memory
  full, the office could still unseat a delegate.
- **Upgrades:** eight random histories, saved by the releases at ce8ac83 and bd02629, showed the
  same reports, histories, ancestry and inboxes in this one, and took 250 more steps each. Those
  releases refuse data that has a part with a list. A new office shuts both of two older ones.
- **Size:** 100 reports with 500 comparisons of unrelated 1,000-character texts took 0.1 s. A bundle
  that took in 8,000 originals one at a time was divided with `for` in 0.8 s. A grower's 5,400th
  second took 0.06 s, and an inbox of 12,000 paged with every rank in turn.
- **Input:** 39 odd names, of which each that could join was seated, reset and unseated. Also
  misspelled and doubled `for`s, extreme limits, very long ids, wrong methods, an office that holds
  a seat when it's replaced, and the settings for a proxy.

### For the owner to decide

None of these lost data or gave a wrong answer. The worst is first, and the seven above still stand.

1. **An account with no seat can still take gigabytes of memory.** The last ticket cut a division's
   body to 512 KiB for this reason, and README.md's figure for 16 bodies holds. But one account may
   send many more at once. Each was `{"parts":["a",{"text":"a","for":["","",…]}]}`, filled to
   512 KiB, and got 404. With 200 at once the service went from 20 MB to 1 GB, and with 500 to
   nearly 3 GB. Members were still served, and the memory came back within 25 s. It stayed within
   `STET_MEMORY` when that was set, but README.md doesn't mention that setting. The office can't
   stop such an account, since it has no seat to lose.
2. **One grower can store hundreds of megabytes, outside any quota.** Bob withdrew a second that he
   had never given, from a question whose answer was 8,000 "🌾", each time under a new
   `Idempotency-Key`. Each reply is kept. His 20,000 requests took 14 s and added about 670 MB to
   both memory and disk, which stayed after he was unseated and after a restart. A caller may use
   100,000 keys a day, and they last a day. With `STET_MEMORY=512M` it stopped growing at about
   half of that, and others could still write.
3. **The office may be unable to reset a password when memory is nearly full.** With
   `STET_MEMORY=128M`, a reset got 503 from shortly before the store filled, and still did after a
   restart. Logging in and `POST /me/password` went on working, so whoever had a stolen password
   could go on using it. With 512M, the reset worked.
4. **One huge question stops its asker seconding any other.** NOTES.md gives a limit on seconding
   the divided question itself. But once Ann's question had been divided into 240,000 parts, her
   second on Bob's undivided one got 422. At 160,000 it worked. It takes 48 weeks of one delegate's
   quota to get there.
5. **Tokens and retries run out, and neither README.md nor NOTES.md says so.** A token got 401 after
   31 days. A question that was repeated under the same `Idempotency-Key` after 25 hours was asked a
   second time, though README.md says only that a key makes a write safe to retry.

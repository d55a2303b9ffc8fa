# Notes

## Open questions for the owner
SPEC.md is silent on these. Each says what the service does today.

- **How many is "a limited number"?** The office gives each local and regional board a limit for
  each calendar week, which starts on Monday at 00:00 UTC. The board's delegates share it.
- **How do supporters weigh against time waited?** One supporter is worth one day. The wait runs
  from when the oldest question behind an entry was asked, so no delegate's edit restarts it.
- **Who may answer?** A delegate of whichever board holds the question, so a local board needn't
  spend its limit on what it already knows. An answer names its board, and is final.
- **Who is a grower?** Anyone can make an account, but it can do nothing until the office seats it
  on a board. Otherwise one person could second a question from many accounts.
- **Who may read a question?** Everyone with a seat on any board, since a combined question's
  ancestry crosses boards. Questions are signed, and there are no private ones.
- **Whose are the parts when a combined question is divided?** Every part belongs to all of the
  askers, so each of them waits for all of the parts.

## Rules that must always hold
1. I count once toward a question, however many paths carry my support to it.
2. My question is marked answered only when all of its parts are.
3. My question never vanishes. Each part of it is answered, or I can see where it's waiting.
4. Nobody rewrites my words or an answer. A change makes a new question that points to the old.
5. A board never sends more questions upward than its limit.
6. A question never ranks below one that has fewer supporters and has waited less.
7. Only I give or withdraw my support, and only a board's delegates act on its inbox.

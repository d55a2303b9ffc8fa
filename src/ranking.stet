// The order of an inbox. A question scores a point for each distinct supporter and a point for each
// day that it has waited.

const day_ms = 86_400_000

pub spec fn score_ms(supporters: Int, since: Moment, now: Moment) -> Int {
  supporters * 24 * 60 * 60 * 1000 + (now.ms() - since.ms())
}

// The lowest key comes first. Every question gains points at the same rate, so the order never
// depends on what time it is, and can be kept in an index.
pub fn rank_key(supporters: Size, since: Moment) -> Int { since.ms() - supporters * day_ms }

pub proof fn higher_score_comes_first(
  a: Size,
  a_since: Moment,
  b: Size,
  b_since: Moment,
  now: Moment,
) {
  claim (rank_key(a, a_since) < rank_key(b, b_since))
    == (score_ms(a, a_since, now) > score_ms(b, b_since, now))
}

// A question is ahead of any that it beats on one count and at least matches on the other.
pub proof fn nobody_is_passed_over(a: Size, a_since: Moment, b: Size, b_since: Moment) {
  require a >= b and a_since.ms() <= b_since.ms()
  require a > b or a_since.ms() < b_since.ms()
  claim rank_key(a, a_since) < rank_key(b, b_since)
}

// Limits run by the calendar week, which starts on Monday at 00:00 UTC.

const day_ms = 86_400_000

// Weeks are numbered from the one in which 1970 began, on a Thursday.
pub type Week = Int

pub fn week_of(moment: Moment) -> Week {
  claim monday_ms(result) <= moment.ms() < monday_ms(result + 1)

  (moment.ms() + 3 * day_ms).floor_div(7 * day_ms)
}

// When a week starts. Week 1 began on Monday 5 January 1970.
spec fn monday_ms(week: Int) -> Int { (4 + 7 * (week - 1)) * 24 * 60 * 60 * 1000 }

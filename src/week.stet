// Limits run by the calendar week, which starts on Monday at 00:00 UTC.

const day_ms = 86_400_000

// Weeks are numbered from the one in which 1970 began, on a Thursday.
pub type Week = Int

pub fn week_of(moment: Moment) -> Week { (moment.ms() + 3 * day_ms).floor_div(7 * day_ms) }

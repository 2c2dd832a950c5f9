// The store's calendar, which is the same wherever the server or the reader is.
import time { Date, TimeOfDay, YearMonth }

// Korea has no daylight saving time.
const utc_offset = 9h

pub fn date(at: Moment) -> Date { time.date(at + utc_offset) }
pub fn month(at: Moment) -> YearMonth { date(at).year_month() }
pub fn time_of_day(at: Moment) -> TimeOfDay { time.time_of_day(at + utc_offset) }

// The store's calendar, which is the same wherever the server or the reader is.
import time { Date, TimeOfDay, YearMonth }

// Korea has no daylight saving time.
const utc_offset = 9h

pub fn date(at: Moment) -> Date { time.date(at + utc_offset) }
pub fn month(at: Moment) -> YearMonth { date(at).year_month() }
pub fn time_of_day(at: Moment) -> TimeOfDay { time.time_of_day(at + utc_offset) }

// The claims about months use these functions too, so they wouldn't notice a wrong offset.
test "the year, the month and the day all end at 15:00 UTC" {
  midnight = time.parse("2027-12-31T15:00:00Z") else never
  expect "{month(midnight - 1ms)} {date(midnight - 1ms)}" == "2027-12 2027-12-31"
  expect "{month(midnight)} {date(midnight)}" == "2028-01 2028-01-01"
}

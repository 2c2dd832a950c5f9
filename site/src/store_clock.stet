// How a moment is written, which is always as the store's clock showed it.
import locale
import messages
import ../../share/korea

pub fn store_time(at: Moment) -> Text { locale.time(korea.time_of_day(at)) }

// As in "Jan 10, 9:00 AM".
pub fn store_day_and_time(at: Moment) -> Text {
  "{locale.date(korea.date(at), :month_and_day)}, {store_time(at)}"
}

// As in "January 10, 2028, 9:00 AM".
pub fn store_long_day_and_time(at: Moment) -> Text {
  say(:long(locale.date(korea.date(at), :long), store_time(at)))
}

table Say                     | text: Literal? {
  long(day: Text, time: Text) | `{day}, {time}`
}

Say is translated

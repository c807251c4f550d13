// Times of day, in 24 hours. The page is in English, so `locale` would write "2:05 PM" even in
// Italy.
import locale
import time

// As in "14:05".
fn of_day(at: Moment) -> Text {
  offset = locale.utc_offset(at)
  minutes = (at + (offset else 0s)).ms().floor_div(60_000).floor_mod(24 * 60)
  zone = if offset is none { " UTC" } else { "" }
  "{(minutes / 60).zero_pad(2)}:{(minutes % 60).zero_pad(2)}{zone}"
}

// As in "Mar 1, 2027, 14:05".
pub fn dated(at: Moment) -> Text { "{locale.moment_date(at)}, {of_day(at)}" }

// As in "14:05", or "14:05 on Mar 1, 2027" if that isn't today.
pub fn brief(at: Moment, today: time.Date?) -> Text {
  if locale.local_date(at) == today {
    of_day(at)
  } else {
    "{of_day(at)} on {locale.moment_date(at)}"
  }
}

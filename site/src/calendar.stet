import locale
import time { Date }

// The date where this browser is.
pub fn today() -> Date {
  locale.local_date(Clock.now()) else panic("the clock is on the calendar")
}

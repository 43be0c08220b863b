// How long a network's authorizations last.
pub module

import time { Date, DayNumber }
import /src/calendar/calendar { end_of_time }

pub type Days = Int where it >= 0

// Days are calendar days, and not settlement days.
pub type Expiry = unlimited | after(Days)

pub fn Expiry.has_expired(self, authorized: Date, on: Date) -> Bool {
  claim result == (self is :after(days) and on.day_number() > authorized.day_number() + days)

  self is :after(days) and time.days_between(authorized, on) > days
}

// The last date on which an authorization hasn't expired, or the end of time.
pub fn Expiry.last_day(self, authorized: Date) -> Date? {
  claim (result is none) == (self is :unlimited)
  claim if self is :after(days) and result is some(last) {
    every day: DayNumber {
      (day <= last.day_number()) == (day <= authorized.day_number() + days)
    }
  }

  :after(days) = self else return none
  authorized.plus_days(days) else end_of_time
}

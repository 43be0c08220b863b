// How long a network's authorizations last.
pub module

import time { Date }

pub type Days = Int where it >= 0

// Days are calendar days, and not settlement days.
pub type Expiry = unlimited | after(Days)

pub fn Expiry.has_expired(self, authorized: Date, on: Date) -> Bool {
  claim result == (self is :after(days) and on.day_number() > authorized.day_number() + days)

  self is :after(days) and time.days_between(authorized, on) > days
}

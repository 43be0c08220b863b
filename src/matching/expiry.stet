// How long a network's authorizations last.
pub module

pub type Days = Int where it >= 0

// Days are calendar days, and not settlement days.
pub type Expiry = unlimited | after(Days)

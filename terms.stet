// What the service offers, and on what terms.

import ./calendar { Cents, Months }

pub type PlanName = Text where not it.is_empty(), "a plan needs a name"
pub type DayCount = Int where it >= 0, "a number of days can't be negative"

// `cents` is the price of one period of `months`, which is billed in advance.
pub data Plan { name: PlanName, cents: Cents, months: Months = 1, trial_days: DayCount = 0 }

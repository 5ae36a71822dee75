// What the service offers, and on what terms.

import ./calendar { Cents, Months }

pub type PlanName = Text where not it.is_empty()
pub type DayCount = Int where it >= 0

// `cents` is the price of one period of `months`, which is billed in advance.
pub data Plan { name: PlanName, cents: Cents, months: Months = 1, trial_days: DayCount = 0 }

// An upgrade takes effect at once under any policy.
pub fn is_upgrade(from: Plan, to: Plan) -> Bool {
  to.months == from.months and to.cents > from.cents
}

pub data Policy {
  // When a renewal is declined, access goes on for `grace_days`, and the card is tried again on
  // each of `retry_days`. Both count from the day of the first attempt.
  grace_days: DayCount = 0,
  retry_days: List<Int> = [],
  // Without this, a change of plan that isn't an upgrade waits for the paid time to run out.
  switch_at_once: Bool = false,
} where retry_days.all(day => 1 <= day <= grace_days)

// How a group of made-up customers tends to behave. The fine print is where users will
// look for it, on Habits in go/types.go.

import ./calendar { Months }
import ./terms { Plan }

// The average number of days that a customer waits before doing something. On each day that they
// could do it, the chance is one in this many.
pub type Wait = Int where it >= 1

// A customer never does a thing whose wait is none.
pub data Habits {
  // The plans that they choose from, each entry as likely as any other.
  plans: List<Plan> = [],
  sign_up: Wait? = none,
  // Signs up again after a subscription has ended.
  come_back: Wait? = none,
  // Picks a dearer plan of the same length.
  upgrade: Wait? = none,
  // Picks a plan that's neither their present one nor an upgrade.
  downgrade: Wait? = none,
  // Asks for a pause, unless a pause or a cancellation is already waiting.
  pause: Wait? = none,
  cancel: Wait? = none,
  // Ends a pause early, or takes back a pause or a cancellation.
  resume: Wait? = none,
  run_out_of_funds: Wait? = none,
  top_up: Wait? = none,
  // Replaces a card that doesn't work.
  replace_card: Wait? = none,
  // A pause lasts from one month up to this many.
  longest_pause: Months = 1,
  // A card has from one month up to this many left, after the month in which it's first given. With
  // none, cards don't expire.
  card_life: Months? = none,
} where not plans.is_empty() or (sign_up is none and come_back is none)

// The rules that must always hold, stated for proofs. They read only a customer's events, as an
// auditor would, and know nothing of how a subscription is stored.

import time { Date }
import ./calendar { Period }
import ./events { Event, Invoice }

// How many times `day` stands billed, after credits and voids.
pub spec fn times_billed(history: [Event], day: Date) -> Int {
  history.sum(event => billed_by(event, day))
}

pub spec fn billed_by(event: Event, day: Date) -> Int {
  billed_on(event.billing.issued, day) - billed_on(event.billing.voided, day)
}

spec fn billed_on(invoice: Invoice?, day: Date) -> Int {
  bill = invoice else return 0
  count_in(bill.charge.days, day)
    - if bill.credit is some(credit) { count_in(credit.days, day) } else { 0 }
}

spec fn count_in(days: Period, day: Date) -> Int {
  if days.from <= day < days.until { 1 } else { 0 }
}

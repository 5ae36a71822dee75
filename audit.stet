// The rules that must always hold, stated for proofs. They read only a customer's events, as an
// auditor would, and know nothing of how a subscription is stored.

import time { Date }
import ./calendar { Period, is_on_billing_day }
import ./events { AccessChange, Event, Invoice, Line }

// How many times `day` stands billed, after credits and voids.
pub spec fn times_billed(history: [Event], day: Date) -> Int {
  history.sum(event => billed_by(event, day))
}

pub spec fn billed_by(event: Event, day: Date) -> Int {
  billed_on(event.billing.issued, day) - billed_on(event.billing.voided, day)
}

spec fn billed_on(invoice: Invoice?, day: Date) -> Int {
  bill = invoice else return 0
  count_in(bill.charge.days, day)
    - if bill.credit is some(credit) { count_in(credit.days, day) } else { 0 }
}

spec fn count_in(days: Period, day: Date) -> Int {
  if days.from <= day < days.until { 1 } else { 0 }
}

spec fn day_count(days: Period) -> Int { time.epoch_day(days.until) - time.epoch_day(days.from) }

// What a history adds up to.
pub spec data Books {
  // The plan that the customer may watch.
  watching: Text? = none,
  // The day on which their trial began, and its length.
  trial: (Date, Int)? = none,
  // The latest charge that was paid.
  paid: Line? = none,
  // The invoice that's neither paid nor void, and the day that it was issued.
  unpaid: (Invoice, Date)? = none,
  // What the card has paid for the latest billing period.
  period_cents: Int = 0,
  // The day of the month on which the latest subscription was first billed.
  billing_day: Int = 0,
}

pub spec fn books(history: [Event]) -> Books {
  last = history.last() else return Books {}
  books(history[..history.size - 1]).after(last)
}

pub spec fn Books.after(self, event: Event) -> Books {
  var next = self
  if event.access is some(change) { next.watching = change.to }

  if event.billing.issued is some(invoice) {
    next.unpaid = (invoice, event.date)
    if invoice.credit is none { next.period_cents = 0 }
    if event.cause is :action(:sign_up(_)) | :timer(:trial_end) {
      next.billing_day = event.date.day
    }
  } else if event.cause is :action(:sign_up(plan)) {
    next.trial = (event.date, plan.trial_days)
  }

  cents = if event.billing.payment is some(payment) and payment.is_paid { payment.cents } else { 0 }
  next.period_cents += cents
  if next.unpaid is some((invoice, _)) and cents == invoice.total {
    next.paid = invoice.charge
    next.unpaid = none
  }

  if event.billing.voided is not none { next.unpaid = none }
  next
}

// A credit is for the days of the latest paid charge that are still to come, and is no more than
// their exact share of that charge. Nor is it more than the card has paid for that period, or than
// the charge beside it.
pub spec fn is_credit_covered(before: Books, event: Event) -> Bool {
  invoice = event.billing.issued else return true
  credit = invoice.credit else return invoice.total == invoice.charge.cents
  paid = before.paid else return false
  credit.plan == paid.plan
    and credit.days == Period { from: event.date, until: paid.days.until }
    and count_in(paid.days, event.date) == 1
    and credit.cents * day_count(paid.days) <= paid.cents * day_count(credit.days)
    and credit.cents <= before.period_cents
    and invoice.total == invoice.charge.cents - credit.cents
}

// Every invoice runs up to the billing day, and a renewal also begins on it.
pub spec fn keeps_billing_day(before: Books, event: Event) -> Bool {
  invoice = event.billing.issued else return true
  billing_day = before.after(event).billing_day
  is_on_billing_day(invoice.charge.days.until, billing_day)
    and (event.cause is :action(_) or is_on_billing_day(invoice.charge.days.from, billing_day))
}

// Whether the customer has a right to watch on `day`.
pub spec fn Books.is_entitled(self, day: Date, grace_days: Int) -> Bool {
  @is_paid_for(day) or @is_in_trial(day) or @is_in_grace(day, grace_days)
}

pub spec fn Books.is_paid_for(self, day: Date) -> Bool {
  @paid is some(paid) and day < paid.days.until
}

pub spec fn Books.is_in_trial(self, day: Date) -> Bool {
  @trial is some((started, days)) and time.epoch_day(day) < time.epoch_day(started) + days
}

spec fn Books.is_in_grace(self, day: Date, grace_days: Int) -> Bool {
  @unpaid is some((_, since)) and time.epoch_day(day) < time.epoch_day(since) + grace_days
}

// An event takes access away only if no paid time, trial or grace period is left.
pub spec fn ends_access_fairly(before: Books, event: Event, grace_days: Int) -> Bool {
  if event.access is not some(AccessChange { to: none, .. }) { return true }

  // An invoice that the event itself issues is owed its grace period too.
  not before.is_entitled(event.date, grace_days)
    and (event.billing.issued is none or grace_days == 0)
}

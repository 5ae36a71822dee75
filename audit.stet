// The rules that must always hold, stated for proofs. They read only a customer's events, as an
// auditor would, and know nothing of how a subscription is stored. Most judge an event against the
// Books, which add up the events before it, and are in audit_books.stet.

part audit_books, audit_causes

import time { Date }
import ./calendar { Period, is_on_billing_day }
import ./events { AccessChange, Action, Event, Invoice, Line, Timer }
import ./terms { Plan, Policy }

pub spec fn events_of(events: [Event], customer: Int) -> [Event] {
  events.filter(event => event.customer == customer)
}

// How many times `day` stands billed, after credits and voids.
pub spec fn times_billed(history: [Event], day: Date) -> Int {
  history.sum(event => billed_by(event, day))
}

pub spec fn billed_by(event: Event, day: Date) -> Int {
  billed_on(event.billing.issued, day) - billed_on(event.billing.voided, day)
}

spec fn billed_on(invoice: Invoice?, day: Date) -> Int {
  bill = invoice else return 0
  count_in(bill.charge.days, day)
    - if bill.credit is some(credit) { count_in(credit.days, day) } else { 0 }
}

spec fn count_in(days: Period, day: Date) -> Int {
  if days.from <= day < days.until { 1 } else { 0 }
}

pub spec fn days_since(first: Date, day: Date) -> Int {
  time.epoch_day(day) - time.epoch_day(first)
}

spec fn day_count(days: Period) -> Int { days_since(days.from, days.until) }

// Nobody is billed for today or a later day while they can't watch, or are on trial. Anyone else is
// billed for today, unless an earlier invoice is still unpaid.
pub spec fn bills_what_is_watched(history: [Event], today: Date) -> Bool {
  match books(history).stage() {
    :unsubscribed | :paused | :trial => every day: Date {
      day < today or times_billed(history, day) == 0
    }
    :paid => times_billed(history, today) == 1
    :overdue => true
  }
}

// A credit is for the days of the latest paid charge that are still to come, and is no more than
// their exact share of that charge. Nor is it more than has been paid for that period.
pub spec fn is_credit_covered(before: Books, event: Event) -> Bool {
  invoice = event.billing.issued else return true
  credit = invoice.credit else return true
  paid = before.paid else return false
  credit.plan == paid.plan
    and credit.days == Period { from: event.date, until: paid.days.until }
    and count_in(paid.days, event.date) == 1
    and credit.cents * day_count(paid.days) <= paid.cents * day_count(credit.days)
    and credit.cents <= before.period_cents
}

// Every cent that the card has paid is on a paid invoice, in the balance, or held by an overdue
// invoice.
pub spec fn Books.has_every_cent(self) -> Bool {
  @card_cents == @sold_cents + @balance + (@unpaid_invoice()?.from_balance else 0) and @balance >= 0
}

// Leftover credit goes to the balance. Any other invoice takes all that it needs from the balance,
// or all that's there, and its total is the rest.
pub spec fn has_right_total(before: Books, event: Event) -> Bool {
  invoice = event.billing.issued else return true
  needed = max(invoice.charge.cents - credit_on(invoice), 0)
  invoice.to_balance == max(credit_on(invoice) - invoice.charge.cents, 0)
    and invoice.from_balance == min(needed, before.balance)
    and invoice.total == needed - invoice.from_balance
}

// The event has nothing to do with a balance. With `has_right_total`, this makes its total the
// charge less the credit, so no credit is more than the charge beside it.
pub spec fn has_no_balance(event: Event) -> Bool {
  event.balance is none
    and if event.billing.issued is some(invoice) {
      invoice.from_balance == 0 and invoice.to_balance == 0
    } else {
      true
    }
}

// Every invoice runs up to the billing day, and a renewal also begins on it.
pub spec fn keeps_billing_day(before: Books, event: Event) -> Bool {
  invoice = event.billing.issued else return true
  billing_day = before.after(event).billing_day
  is_on_billing_day(invoice.charge.days.until, billing_day)
    and (event.cause is :action(_) or is_on_billing_day(invoice.charge.days.from, billing_day))
}

// An invoice is for the plan that the customer chose, and for that plan's months. A first period
// begins on any start date, and includes today. A renewal begins on the day that the paid time
// ended, or just as many months later as they paused for. With `keeps_billing_day`, this fixes both
// ends of every invoice.
pub spec fn follows_on(before: Books, event: Event) -> Bool {
  invoice = event.billing.issued
    else return event.cause is not :timer(:period_end) or before.request is not :renew

  asked_for = if event.cause is :action(:sign_up(plan, _) | :change_plan(plan)) {
    some(plan)
  } else {
    before.chosen
  }

  plan = asked_for else return false
  days = invoice.charge.days
  months = months_between(days.from, days.until)
  is_whole = months == plan.months and invoice.charge.cents == plan.cents

  // The period began last month if this month's billing date is still to come.
  is_rest_of_new_period = days.from == event.date
    and months
      == plan.months - if is_before_billing_day(event.date, before.billing_day) { 1 } else { 0 }

  invoice.charge.plan == plan.name and match event.cause {
    :action(:sign_up(_, _)) | :timer(:trial_end) =>
      is_whole and days.from == start_of(event) and count_in(days, event.date) == 1
    :timer(:period_end) => is_whole and before.paid is some(paid) and days.from == paid.days.until
    :timer(:pause_end) => is_whole and before.is_end_of_pause(days.from)
    :action(:change_plan(_)) if before.changes_length(event) =>
      is_rest_of_new_period and invoice.credit is not none
    :action(:change_plan(_)) => invoice.credit?.days == days
    :action(:resume) => is_rest_of_new_period
    else => false
  }
}

pub spec fn Books.is_end_of_pause(self, day: Date) -> Bool {
  @request is :pause(months)
    and @paid is some(paid)
    and months_between(paid.days.until, day) == months
    and is_on_billing_day(day, @billing_day)
}

spec fn is_before_billing_day(day: Date, billing_day: Int) -> Bool {
  day.day < billing_day and not is_on_billing_day(day, billing_day)
}

spec fn months_between(from: Date, until: Date) -> Int {
  (until.year - from.year) * 12 + until.month - from.month
}

// Whether the customer has a right to watch on `day`.
pub spec fn Books.is_entitled(self, day: Date, grace_days: Int) -> Bool {
  @is_before_paid_time_ends(day) or @is_in_trial(day) or @is_in_grace(day, grace_days)
}

pub spec fn Books.has_rightful_access(self, day: Date, grace_days: Int) -> Bool {
  (@watching is not none) == @is_entitled(day, grace_days)
}

// Whether `day` comes before the latest paid time ends. An earlier day may never have been billed,
// so ask `times_billed` for that.
pub spec fn Books.is_before_paid_time_ends(self, day: Date) -> Bool {
  @paid is some(paid) and day < paid.days.until
}

pub spec fn Books.is_in_trial(self, day: Date) -> Bool {
  @trial is some((started, days)) and days_since(started, day) < days
}

spec fn Books.is_in_grace(self, day: Date, grace_days: Int) -> Bool {
  @unpaid is some((_, since)) and days_since(since, day) < grace_days
}

// An event takes access away only if no paid time, trial or grace period is left.
pub spec fn ends_access_fairly(before: Books, event: Event, grace_days: Int) -> Bool {
  if event.access is not some(AccessChange { to: none, .. }) { return true }

  // An invoice that the event itself issues is owed its grace period too.
  not before.is_entitled(event.date, grace_days)
    and (event.billing.issued is none or grace_days == 0)
}

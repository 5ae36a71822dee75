// Checks the rules on the events that leave the clock. It shares no code with the library or with
// audit.stet, and works the rules out in other ways, so that one slip can't get past both.

import time { Date }
import ./calendar { Period }
import ./events { Action, Event, Invoice, Line }
import ./terms { Plan, Policy }

// `history` is all that has happened to one customer, on a clock that now stands on `today`.
pub fn expect_rules_hold(history: [Event], policy: Policy, today: Date) {
  expect_days_billed_once(history)
  expect_credits_are_covered(history)
  expect_no_cent_is_lost(history, policy)
  expect_periods_follow_on(history)
  expect_access_is_rightful(history, policy, today)
}

fn expect_days_billed_once(history: [Event]) {
  var billed = Map<Date, Int>(), watching: Text? = none, invoices = 0
  for event in history {
    if event.billing.issued is some(invoice) {
      invoices += 1
      expect invoice.number == invoices
      count_days(edit billed, invoice, 1)
    }

    if event.billing.voided is some(invoice) { count_days(edit billed, invoice, -1) }
    if event.access is some(change) {
      expect change.from == watching and change.to != watching
      watching = change.to
    }

    // A day that stands billed can be watched, and none is billed twice.
    expect watching is not none or (billed.get(event.date) else 0) == 0
    if event.billing.issued is not none { expect billed.all((_, times) => 0 <= times <= 1) }
  }
}

// Returns the last day that stands billed, once credits and voids are taken off.
pub fn last_day_billed(history: [Event]) -> Date? {
  var billed = Map<Date, Int>()
  for event in history {
    if event.billing.issued is some(invoice) { count_days(edit billed, invoice, 1) }
    if event.billing.voided is some(invoice) { count_days(edit billed, invoice, -1) }
  }

  billed.keys().filter(day => billed.get(day) != 0).max()
}

fn count_days(edit billed: Map<Date, Int>, invoice: Invoice, sign: Int) {
  count_period(edit billed, invoice.charge.days, sign)
  if invoice.credit is some(credit) { count_period(edit billed, credit.days, -sign) }
}

fn count_period(edit billed: Map<Date, Int>, days: Period, change: Int) {
  for day in days.from.through(days.until) {
    if day < days.until { billed.get_or_insert(day, 0) += change }
  }
}

// `standing` is the latest charge that was paid, and `period_cents` is all that the card and the
// balance have paid for its billing period, less what has gone back to the balance.
fn expect_credits_are_covered(history: [Event]) {
  var standing: Line? = none, owed: Invoice? = none, period_cents = i128(0)
  for event in history {
    if event.billing.issued is some(invoice) {
      owed = invoice
      expect money_for(invoice) == invoice.charge.cents - (invoice.credit?.cents else 0)
      if invoice.credit is some(credit) {
        paid = standing else panic("a credit came before any payment")
        expect credit.plan == paid.plan
        expect credit.days == Period { from: event.date, until: paid.days.until }
        expect credit.cents <= period_cents
        expect i128(credit.cents) * day_count(paid.days)
          <= i128(paid.cents) * day_count(credit.days)
      }
    }

    if owed is some(invoice) and settles(event, invoice) {
      // A new period starts with just what's credited to it from the one that it replaces.
      if invoice.credit?.days != invoice.charge.days { period_cents = invoice.credit?.cents else 0 }
      period_cents += money_for(invoice)
      standing = invoice.charge
      owed = none
    }
  }
}

fn money_for(invoice: Invoice) -> i128 {
  i128(invoice.total) + invoice.from_balance - invoice.to_balance
}

// Follows the balance by the changes that are listed, and not by what the invoices say of it.
fn expect_no_cent_is_lost(history: [Event], policy: Policy) {
  var from_card = i128(0), sold = i128(0), balance = 0, owed: Invoice? = none
  for event in history {
    if event.billing.issued is some(invoice) {
      owed = invoice

      // The card is never asked for what the balance could have paid.
      expect invoice.total == 0 or invoice.from_balance == balance
      expect invoice.to_balance == 0 or (invoice.from_balance == 0 and invoice.total == 0)
    }

    if event.billing.payment is some(payment) and payment.is_paid { from_card += payment.cents }
    if event.billing.voided is not none { owed = none }
    if owed is some(invoice) and settles(event, invoice) {
      sold += invoice.charge.cents - (invoice.credit?.cents else 0)
      owed = none
    }

    if event.balance is some(change) {
      expect policy.switch_at_once and change.from == balance and change.to != balance
      balance = change.to
    }

    expect from_card == sold + balance + (owed?.from_balance else 0)
  }
}

fn settles(event: Event, invoice: Invoice) -> Bool {
  invoice.total == 0 or event.billing.payment?.is_paid == true
}

fn day_count(days: Period) -> Int { time.days_between(days.from, days.until) }

// Counts every billing date in whole months from the day that billing began, so none can drift.
fn expect_periods_follow_on(history: [Event]) {
  var chosen: Plan? = none, billed: Plan? = none, began: Date? = none, months_done = 0, pause = 0
  for event in history {
    is_void = event.billing.voided is not none
    match event.cause {
      :action(:sign_up(plan, _)) => chosen = plan
      :action(:change_plan(plan)) if not is_void => chosen = plan
      :action(:pause(months)) => pause = months
      :action(:cancel | :resume) if not is_void => pause = 0
      else => {}
    }

    // An action is billed from its own day, unless it's a sign-up that gives another.
    var acts_from = event.date
    if event.cause is :action(:sign_up(_, some(given))) {
      expect event.billing.issued is some(first_invoice)
        and first_invoice.charge.days.from <= event.date < first_invoice.charge.days.until
      acts_from = given
    }

    invoice = event.billing.issued else continue
    if event.cause is :action(:sign_up(_, _)) | :timer(:trial_end) {
      began = acts_from
      months_done = 0
      pause = 0
    }

    first = began else panic("an invoice came before billing began")
    plan = chosen else panic("an invoice came before any plan was chosen")
    var start = months_done, length = Int(plan.months)
    match event.cause {
      :action(:change_plan(wanted)) if wanted.months == billed?.months => length = 0
      :action(:change_plan(wanted)) => {
        length = wanted.months
        while months_after(first, start) > event.date { start -= 1 }
      }
      :action(:resume) => while months_after(first, start + 1) <= event.date { start += 1 }
      :timer(:pause_end) => start += replace(edit pause, 0)
      else => {}
    }

    from = if event.cause is :action(_) { acts_from } else { months_after(first, start) }
    expect invoice.charge.days == Period { from, until: months_after(first, start + length) }
    if not is_void {
      months_done = start + length
      billed = plan
    }
  }
}

fn months_after(day: Date, months: Int) -> Date {
  day.plus_months(months) else panic("it's in the calendar")
}

// Some days on which a customer may watch.
data Right { from: Date, days: Int }

// What gives a customer the right to watch.
data Rights { earned: List<Right> = [], grace: Right? = none }

fn Right.covers(self, day: Date) -> Bool { 0 <= time.days_between(@from, day) < @days }

fn Rights.cover(self, day: Date) -> Bool {
  @earned.any(right => right.covers(day)) or (@grace is some(grace) and grace.covers(day))
}

// Goes through every day, since access that should have ended leaves no event to look at.
fn expect_access_is_rightful(history: [Event], policy: Policy, today: Date) {
  first = history.first() else return
  var rights = Rights {}, owed: Invoice? = none, is_watching = false, done = 0
  for day in first.date.through(today) {
    while history.get(done) is some(event) and event.date == day {
      done += 1
      if event.cause is :action(_) { expect is_watching == rights.cover(day) }
      if event.billing.issued is some(invoice) {
        owed = invoice
        if event.cause is :timer(_) { rights.grace = Right { from: day, days: policy.grace_days } }
      } else if event.cause is :action(:sign_up(plan, _)) {
        rights.earned.push(Right { from: day, days: plan.trial_days })
      }

      if owed is some(invoice) and settles(event, invoice) {
        // A credit takes back all that was earned from today on.
        if invoice.credit is not none {
          for edit right in rights.earned {
            right.days = min(right.days, time.days_between(right.from, day))
          }
        }

        days = invoice.charge.days
        rights.earned.push(Right { from: days.from, days: day_count(days) })
        rights.grace = none
        owed = none
      }

      if event.access is some(change) {
        is_watching = change.to is not none
        expect is_watching or not rights.cover(day)
      }
    }

    expect is_watching == rights.cover(day)
  }

  expect done == history.size
}

// Whether the history bears out the words with which an action was refused. Any new wording has to
// be added here, with what would make it true.
pub fn is_true_reason(reason: Str, action: Action, history: [Event], today: Date) -> Bool {
  var is_watching = false, wants_pause = false, owed: Invoice? = none
  for event in history {
    if event.access is some(change) { is_watching = change.to is not none }
    if event.cause is :action(:pause(_)) { wants_pause = true }
    if event.cause is :action(:cancel | :resume) and event.billing.voided is none {
      wants_pause = false
    }

    if event.cause is :timer(:pause_end) { wants_pause = false }
    if event.billing.issued is some(invoice) { owed = invoice }
    if event.billing.voided is not none { owed = none }
    if owed is some(invoice) and settles(event, invoice) { owed = none }
  }

  is_paused = wants_pause and not is_watching
  match reason {
    "the customer already has a subscription" => is_watching or is_paused
    "the start date is after today" => action is :sign_up(_, some(start)) and start > today
    "the first period from that start date is already over" =>
      action is :sign_up(plan, some(start)) and months_after(start, plan.months) <= today
    "days from that start date on have already been billed" => action is :sign_up(_, some(start))
      and last_day_billed(history) is some(last)
      and start <= last
    "the customer has no subscription" => not is_watching and not is_paused
    "the customer has an unpaid invoice" => owed is not none
    "a trial can't be paused" =>
      action is :pause(_) and is_watching and last_day_billed(history) is none
    "the subscription is already paused" => is_paused
    // It's proved that a subscription's changes are never refused if they're allowed and would do
    // something.
    "that would change nothing" => true
    else => false
  }
}

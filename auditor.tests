// Checks the rules on the events that leave the clock. It shares no code with the library or with
// audit.stet, and works the rules out in other ways, so that one slip can't get past both.

import time { Date }
import ./calendar { Period }
import ./events { Action, Event, Invoice, Line }
import ./terms { Plan, Policy }

// `history` is all that has happened to one customer, on a clock that now stands on `today`.
pub fn expect_rules_hold(history: [Event], policy: Policy, today: Date) {
  entries = follow_invoices(history)
  expect_invoices_are_numbered(history)
  expect_days_billed_once_and_watchable(history)
  expect_credits_are_covered(entries)
  expect_no_cent_is_lost(entries, policy)
  expect_start_dates_reach_today(history)
  expect_periods_follow_on(history)
  expect_access_changes_follow_on(history)
  expect_access_is_rightful(entries, policy, today)
}

// An event, with any invoice that it paid, and any that's neither paid nor void after it.
data Entry { event: read Event, paid: Invoice?, owed: Invoice? }

fn follow_invoices(history: [Event]) -> List<Entry> {
  var entries = List<Entry>()
  for event in history {
    open = event.billing.issued else entries.last()?.owed
    is_void = event.billing.voided is not none
    if open?.total == 0 or event.billing.payment?.is_paid == true {
      expect open is not none and not is_void
      entries.push(Entry { event, paid: open, owed: none })
    } else {
      entries.push(Entry { event, paid: none, owed: if is_void { none } else { open } })
    }
  }

  entries
}

fn expect_invoices_are_numbered(history: [Event]) {
  for at, number in history.filter_map(event => event.billing.issued?.number) {
    expect number == at + 1
  }
}

// The days that stand billed, once credits and voids are taken off. The test fails if a day is
// billed while it stands billed, or is taken off while it doesn't.
type BilledDays { days: Set<Date> = Set() }

fn BilledDays.follow(edit self, event: Event) {
  if event.billing.issued is some(invoice) {
    if invoice.credit is some(credit) { @take_off(credit.days) }
    @bill(invoice.charge.days)
  }

  if event.billing.voided is some(invoice) {
    @take_off(invoice.charge.days)
    if invoice.credit is some(credit) { @bill(credit.days) }
  }
}

fn BilledDays.bill(edit self, period: Period) {
  for day in days_in(period) { expect @days.add(day) }
}

fn BilledDays.take_off(edit self, period: Period) {
  for day in days_in(period) { expect @days.swap_remove(day) }
}

fn days_in(period: Period) -> List<Date> {
  period.from.through(period.until).filter(day => day < period.until)
}

fn expect_days_billed_once_and_watchable(history: [Event]) {
  var billed = BilledDays {}, is_watching = false
  for event in history {
    billed.follow(event)
    if event.access is some(change) { is_watching = change.to is not none }
    expect is_watching or not billed.days.has(event.date)
  }
}

// Returns the last day that stands billed.
pub fn last_day_billed(history: [Event]) -> Date? {
  var billed = BilledDays {}
  for event in history { billed.follow(event) }
  billed.days.keys().max()
}

// `standing` is the latest charge that was paid, and `period_cents` is all that the card and the
// balance have paid for its billing period, less what has gone back to the balance.
fn expect_credits_are_covered(entries: [Entry]) {
  var standing: Line? = none, period_cents = i128(0)
  for entry in entries {
    event = entry.event
    if event.billing.issued is some(invoice) {
      expect money_for(invoice) == invoice.charge.cents - (invoice.credit?.cents else 0)
      if invoice.credit is some(credit) {
        paid = standing else panic("a credit came before any payment")
        expect credit.plan == paid.plan
        expect credit.days == Period { from: event.date, until: paid.days.until }
        expect credit.cents <= period_cents
        expect i128(credit.cents) * day_count(paid.days)
          <= i128(paid.cents) * day_count(credit.days)
      }
    }

    if entry.paid is some(invoice) {
      // A new period starts with just what's credited to it from the one that it replaces.
      if invoice.credit?.days != invoice.charge.days { period_cents = invoice.credit?.cents else 0 }
      period_cents += money_for(invoice)
      standing = invoice.charge
    }
  }
}

fn money_for(invoice: Invoice) -> i128 {
  i128(invoice.total) + invoice.from_balance - invoice.to_balance
}

// Follows the balance by the changes that are listed, and not by what the invoices say of it.
fn expect_no_cent_is_lost(entries: [Entry], policy: Policy) {
  var from_card = i128(0), sold = i128(0), balance = 0
  for entry in entries {
    event = entry.event
    if event.billing.issued is some(invoice) {
      // The card is never asked for what the balance could have paid.
      expect invoice.total == 0 or invoice.from_balance == balance
      expect invoice.to_balance == 0 or (invoice.from_balance == 0 and invoice.total == 0)
    }

    if event.billing.payment is some(payment) and payment.is_paid { from_card += payment.cents }
    if entry.paid is some(invoice) {
      sold += invoice.charge.cents - (invoice.credit?.cents else 0)
    }

    if event.balance is some(change) {
      expect policy.switch_at_once and change.from == balance and change.to != balance
      balance = change.to
    }

    expect from_card == sold + balance + (entry.owed?.from_balance else 0)
  }
}

fn day_count(days: Period) -> Int { time.days_between(days.from, days.until) }

// A sign-up with a start date is invoiced at once, for a period that includes that day.
fn expect_start_dates_reach_today(history: [Event]) {
  for event in history {
    if event.cause is :action(:sign_up(_, some(_))) {
      expect event.billing.issued is some(invoice)
        and invoice.charge.days.from <= event.date < invoice.charge.days.until
    }
  }
}

fn expect_periods_follow_on(history: [Event]) {
  var schedule = Schedule {}
  for event in history {
    schedule.note_request(event)
    if event.billing.issued is some(invoice) {
      expect invoice.charge.days == schedule.next_period(event)
    }
  }
}

// Counts every billing date in whole months from the day that billing began, so none can drift.
type Schedule {
  began: Date? = none,
  // The months from then up to the end of the latest invoice that wasn't void at once, and its
  // plan.
  months_done: Int = 0,
  billed: Plan? = none,
  // The plan and the months of pause that the customer has asked for.
  chosen: Plan? = none,
  pause: Int = 0,
}

fn Schedule.note_request(edit self, event: Event) {
  is_void = event.billing.voided is not none
  match event.cause {
    :action(:sign_up(plan, _)) => @chosen = plan
    :action(:change_plan(plan)) if not is_void => @chosen = plan
    :action(:pause(months)) => @pause = months
    :action(:cancel | :resume) if not is_void => @pause = 0
    else => {}
  }
}

// Returns the days that the event's invoice should charge, and moves past them unless it's void.
fn Schedule.next_period(edit self, event: Event) -> Period {
  if event.cause is :action(:sign_up(_, _)) | :timer(:trial_end) {
    @began = effective_date(event)
    @months_done = 0
    @pause = 0
  }

  (start, end) = @months_of_period(event)
  if event.cause is :timer(:pause_end) { @pause = 0 }
  if event.billing.voided is none {
    @months_done = end
    @billed = @chosen
  }

  from = if event.cause is :action(_) { effective_date(event) } else { @billing_date(start) }
  Period { from, until: @billing_date(end) }
}

// Returns where the billing period of the event's invoice starts and ends, in months.
fn Schedule.months_of_period(self, event: Event) -> (Int, Int) {
  plan = @chosen else panic("an invoice came before any plan was chosen")
  (start, length) = match event.cause {
    :action(:change_plan(wanted)) if wanted.months == @billed?.months =>
      (@months_done - wanted.months, wanted.months)
    :action(:change_plan(wanted)) => (@count_back_to(event.date), wanted.months)
    :action(:resume) => (@count_on_to(event.date), plan.months)
    :timer(:pause_end) => (@months_done + @pause, plan.months)
    else => (@months_done, plan.months)
  }

  (start, start + length)
}

// Each of these finds the latest monthly billing date by `day`. A switch comes before the billed
// time ends and an early resume comes after it, so each looks only that way.
fn Schedule.count_back_to(self, day: Date) -> Int {
  var months = @months_done
  while @billing_date(months) > day { months -= 1 }
  months
}

fn Schedule.count_on_to(self, day: Date) -> Int {
  var months = @months_done
  while @billing_date(months + 1) <= day { months += 1 }
  months
}

fn Schedule.billing_date(self, months: Int) -> Date {
  months_after(@began else panic("an invoice came before billing began"), months)
}

// An action is billed from its own day, unless it's a sign-up that gives another.
fn effective_date(event: Event) -> Date {
  if event.cause is :action(:sign_up(_, some(start))) { start } else { event.date }
}

fn months_after(day: Date, months: Int) -> Date {
  day.plus_months(months) else panic("it's in the calendar")
}

// Each change of access begins where the last one ended, and changes something.
fn expect_access_changes_follow_on(history: [Event]) {
  var watching: Text? = none
  for change in history.filter_map(event => event.access) {
    expect change.from == watching and change.to != watching
    watching = change.to
  }
}

// Some days on which a customer may watch.
data Right { from: Date, days: Int }

// What gives a customer the right to watch.
data Rights { earned: List<Right> = [], grace: Right? = none }

fn Right.covers(self, day: Date) -> Bool { 0 <= time.days_between(@from, day) < @days }

fn Rights.cover(self, day: Date) -> Bool {
  @earned.any(right => right.covers(day)) or (@grace is some(grace) and grace.covers(day))
}

// Goes through every day, since access that should have ended leaves no event to look at.
fn expect_access_is_rightful(entries: [Entry], policy: Policy, today: Date) {
  first = entries.first() else return
  var rights = Rights {}, is_watching = false, done = 0
  for day in first.event.date.through(today) {
    // Forgetting the rights that have run out keeps a long history quick to check.
    rights.earned.retain(right => time.days_between(right.from, day) < right.days)
    while entries.get(done) is some(entry) and entry.event.date == day {
      done += 1
      event = entry.event
      if event.cause is :action(_) { expect is_watching == rights.cover(day) }
      if event.billing.issued is not none {
        if event.cause is :timer(_) { rights.grace = Right { from: day, days: policy.grace_days } }
      } else if event.cause is :action(:sign_up(plan, _)) {
        rights.earned.push(Right { from: day, days: plan.trial_days })
      }

      if entry.paid is some(invoice) {
        // A credit takes back all that was earned from today on.
        if invoice.credit is not none {
          for edit right in rights.earned {
            right.days = min(right.days, time.days_between(right.from, day))
          }
        }

        days = invoice.charge.days
        rights.earned.push(Right { from: days.from, days: day_count(days) })
        rights.grace = none
      }

      if event.access is some(change) {
        is_watching = change.to is not none
        expect is_watching or not rights.cover(day)
      }
    }

    expect is_watching == rights.cover(day)
  }

  expect done == entries.size
}

// Whether the history bears out the words with which an action was refused. Any new wording has to
// be added here, with what would make it true.
pub fn is_true_reason(reason: Str, action: Action, history: [Event], today: Date) -> Bool {
  var is_watching = false, wants_pause = false
  for event in history {
    if event.access is some(change) { is_watching = change.to is not none }
    if event.cause is :action(:pause(_)) { wants_pause = true }
    if event.cause is :action(:cancel | :resume) and event.billing.voided is none {
      wants_pause = false
    }

    if event.cause is :timer(:pause_end) { wants_pause = false }
  }

  is_paused = wants_pause and not is_watching
  match reason {
    "the customer already has a subscription" => is_watching or is_paused
    "the start date is after today" => action is :sign_up(_, some(start)) and start > today
    "the first period from that start date is already over" =>
      action is :sign_up(plan, some(start)) and months_after(start, plan.months) <= today
    "days from that start date on have already been billed" => action is :sign_up(_, some(start))
      and last_day_billed(history) is some(last)
      and start <= last
    "the customer has no subscription" => not is_watching and not is_paused
    "the customer has an unpaid invoice" => follow_invoices(history).last()?.owed is not none
    "a trial can't be paused" =>
      action is :pause(_) and is_watching and last_day_billed(history) is none
    "the subscription is already paused" => is_paused
    // It's proved that a subscription's changes are never refused if they're allowed and would do
    // something.
    "that would change nothing" => true
    else => false
  }
}

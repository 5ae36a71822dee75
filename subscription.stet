// The billing rules. Each takes a subscription and something that happened, and returns the next
// subscription and what was billed.

import time { Date }
import ./calendar { Cents, ClockDate, Months, Period, billing_date, period_around, share_of_share }
import ./events { Action, Billing, Invoice, Line, Payment, Refusal, Timer }
import ./terms { DayCount, Plan, Policy, is_upgrade }

pub type Subscription = unsubscribed | trial(Trial) | paid(Paid) | overdue(Overdue) | paused(Paused)

// A trial keeps its length if the plan changes.
pub data Trial { plan: Plan, started: Date, days: DayCount, is_leaving: Bool = false }

// The term's plan was charged from `billed_from`, which is partway through its period after a
// change of plan or an early resume.
pub data Paid { term: Term, billed_from: Date, next_plan: Plan? = none, ending: Ending = :renew }

// A renewal that was declined, in its grace period.
pub data Overdue {
  term: Term,
  invoice: Invoice,
  since: Date,
  last_attempt: Date,
  is_leaving: Bool = false,
}

pub data Paused { plan: Plan, billing_day: time.Day, until: Date }

// One billing period of a plan. The billing day is kept, since a short month hides it.
pub data Term { plan: Plan, period: Period, billing_day: time.Day }

// What the customer wants when the paid time runs out.
pub type Ending = renew | pause(Months) | leave

// What the rules need to know besides the subscription.
pub data Facts {
  today: ClockDate,
  card_works: Bool,
  balance: Cents,
  grace_days: DayCount,
  switch_at_once: Bool,
  next_invoice: Int,
  is_first_subscription: Bool,
  paid_until: Date?,
}

pub data Step { next: Subscription, billing: Billing = Billing {} }

// Returns the name of the plan that the customer may watch.
pub fn Subscription.access(self) -> Text? {
  match self {
    :unsubscribed | :paused(_) => none
    :trial(trial) => trial.plan.name
    :paid(paid) => paid.term.plan.name
    :overdue(overdue) => overdue.term.plan.name
  }
}

// Returns the plan that the customer is on, even while it's paused.
pub fn Subscription.plan(self) -> Plan? {
  match self {
    :unsubscribed => none
    :trial(trial) => trial.plan
    :paid(paid) => paid.term.plan
    :overdue(overdue) => overdue.term.plan
    :paused(paused) => paused.plan
  }
}

// Returns the timer that has to run next, if one is due.
pub fn Subscription.due(self, today: Date, policy: Policy) -> Timer? {
  match self {
    :trial(trial) if time.days_between(trial.started, today) >= trial.days => :trial_end
    :paid(paid) if today >= paid.term.period.until => :period_end
    :overdue(overdue) => overdue.due(today, policy)
    :paused(paused) if today >= paused.until => :pause_end
    else => none
  }
}

// A retry on the day that the grace period ends comes first, and may still save the subscription.
fn Overdue.due(self, today: Date, policy: Policy) -> Timer? {
  days_late = time.days_between(@since, today)
  if @last_attempt < today and policy.retry_days.has(days_late) { return :retry }
  if days_late >= policy.grace_days { :grace_end } else { none }
}

// Runs a timer that `due` has returned.
pub fn Subscription.after_timer(self, timer: Timer, facts: Facts) -> Step {
  match self {
    :trial(trial) => end_trial(trial, facts)
    :paid(paid) => end_period(paid, facts)
    :overdue(overdue) if timer is :retry => retry(overdue, facts)
    :overdue(overdue) => Step { next: :unsubscribed, billing: Billing { voided: overdue.invoice } }
    :paused(paused) => renew(term_around(paused.until, paused.plan, paused.billing_day), facts)
    :unsubscribed => panic("nothing is due without a subscription")
  }
}

// Carries out an action. The day's timers have to run first, and `facts` has to include any change
// that the action makes to the card.
pub fn Subscription.after_action(self, action: Action, facts: Facts) -> Step {
  match action {
    :sign_up(plan, start) => @sign_up(plan, start, facts)
    :change_plan(plan) => @change_plan(plan, facts)
    :pause(months) => Step { next: @pause(months) }
    :cancel => Step { next: @cancel() }
    :resume => @resume(facts)
    // A service hears of a new card, but not of money that arrives in the customer's bank.
    :card(:replace) if self is :overdue(overdue) => retry(overdue, facts)
    :card(_) => Step { next: self }
  }
}

fn Subscription.sign_up(self, plan: Plan, start: Date?, facts: Facts) -> Step {
  if self is not :unsubscribed { fail Refusal.already_subscribed }
  if start is none and facts.is_first_subscription and plan.trial_days > 0 {
    return Step { next: :trial(Trial { plan, started: facts.today, days: plan.trial_days }) }
  }

  first_day = start else facts.today
  if first_day > facts.today { fail Refusal.start_in_future }
  term = term_around(first_day, plan, first_day.day)
  if not term.period.has(facts.today) { fail Refusal.start_too_early }

  // The whole period is charged, so it can't reach back into an earlier subscription's paid time.
  if facts.paid_until is some(until) and first_day < until { fail Refusal.start_already_billed }
  pay_now(invoice_for(term, first_day, facts), term, facts, if_declined: self)
}

fn Subscription.change_plan(self, plan: Plan, facts: Facts) -> Step {
  match self {
    :unsubscribed => fail Refusal.not_subscribed
    :overdue(_) => fail Refusal.payment_overdue
    :trial(trial) if plan != trial.plan => Step { next: :trial(Trial { ..trial, plan }) }
    :paused(paused) if plan != paused.plan => Step { next: :paused(Paused { ..paused, plan }) }
    :paid(paid) if takes_effect_at_once(paid.term.plan, plan, facts) =>
      switch_plan(paid, plan, facts)
    :paid(paid) if plan != paid.plan_to_renew() => Step {
      next: :paid(Paid { ..paid, next_plan: plan }),
    }
    else => fail Refusal.nothing_to_change
  }
}

fn Paid.plan_to_renew(self) -> Plan { @next_plan else @term.plan }

fn takes_effect_at_once(from: Plan, to: Plan, facts: Facts) -> Bool {
  if facts.switch_at_once { to != from } else { is_upgrade(from, to) }
}

// Credits the old plan's unused days, and charges the new plan from today. A plan of another length
// gets a new period, as in an early resume.
fn switch_plan(paid: Paid, plan: Plan, facts: Facts) -> Step {
  claim result.billing.issued is some(invoice)
    and if is_upgrade(paid.term.plan, plan) {
      invoice.to_balance == 0 and invoice.credit?.days == invoice.charge.days
    }

  term = if plan.months == paid.term.plan.months {
    Term { ..paid.term, plan }
  } else {
    term_around(facts.today, plan, paid.term.billing_day)
  }

  // A share of the old plan's price could come to a cent more than this share of what was paid.
  credit = paid.term.rest_from(paid.billed_from).rest_from(facts.today)
  invoice = invoice_for(term, facts.today, facts, credit)

  // Rounding can't make a dearer plan cost less, so an upgrade never adds to the balance.
  prove if is_upgrade(paid.term.plan, plan) { invoice.to_balance == 0 } by {
    share_of_share(term.period, paid.term.plan.cents, paid.billed_from, facts.today)
  }

  pay_now(invoice, term, facts, if_declined: :paid(paid), ending: paid.ending)
}

// The pause begins when the paid time runs out.
fn Subscription.pause(self, months: Months) -> Subscription {
  match self {
    :unsubscribed => fail Refusal.not_subscribed
    :trial(_) => fail Refusal.in_trial
    :overdue(_) => fail Refusal.payment_overdue
    :paused(_) => fail Refusal.already_paused
    :paid(paid) if paid.ending == :pause(months) => fail Refusal.nothing_to_change
    :paid(paid) => :paid(Paid { ..paid, ending: :pause(months) })
  }
}

fn Subscription.cancel(self) -> Subscription {
  match self {
    :unsubscribed => fail Refusal.not_subscribed
    :paused(_) => :unsubscribed
    :trial(trial) if not trial.is_leaving => :trial(Trial { ..trial, is_leaving: true })
    :paid(paid) if paid.ending != :leave => :paid(Paid { ..paid, ending: :leave })
    :overdue(overdue) if not overdue.is_leaving => :overdue(Overdue { ..overdue, is_leaving: true })
    else => fail Refusal.nothing_to_change
  }
}

// Ends a pause early, or takes back a pause or a cancellation that hasn't begun.
fn Subscription.resume(self, facts: Facts) -> Step {
  match self {
    :unsubscribed => fail Refusal.not_subscribed
    :paused(paused) => {
      term = term_around(facts.today, paused.plan, paused.billing_day)
      pay_now(invoice_for(term, facts.today, facts), term, facts, if_declined: self)
    }
    :trial(trial) if trial.is_leaving => Step { next: :trial(Trial { ..trial, is_leaving: false }) }
    :paid(paid) if paid.ending != :renew => Step { next: :paid(Paid { ..paid, ending: :renew }) }
    :overdue(overdue) if overdue.is_leaving => Step {
      next: :overdue(Overdue { ..overdue, is_leaving: false }),
    }
    else => fail Refusal.nothing_to_change
  }
}

fn end_trial(trial: Trial, facts: Facts) -> Step {
  if trial.is_leaving { return Step { next: :unsubscribed } }
  renew(term_around(facts.today, trial.plan, facts.today.day), facts)
}

fn end_period(paid: Paid, facts: Facts) -> Step {
  term = paid.term
  match paid.ending {
    :renew => renew(term_around(term.period.until, paid.plan_to_renew(), term.billing_day), facts)
    :pause(months) => {
      until = billing_date(term.period.until, months, term.billing_day)
      Step {
        next: :paused(Paused { plan: paid.plan_to_renew(), billing_day: term.billing_day, until }),
      }
    }
    :leave => Step { next: :unsubscribed }
  }
}

fn term_around(day: Date, plan: Plan, billing_day: time.Day) -> Term {
  Term { plan, period: period_around(day, plan.months, billing_day), billing_day }
}

// Prices the days from `day` to the end of the term.
fn Term.rest_from(self, day: Date) -> Line {
  Line { plan: @plan.name, days: @period, cents: @plan.cents }.rest_from(day)
}

// Issues an invoice that gets one attempt, and is void if that's declined.
fn pay_now(
  take invoice: Invoice,
  take term: Term,
  facts: Facts,
  if_declined: Subscription,
  ending: Ending = :renew,
) -> Step {
  billing = issue(invoice, facts)
  if can_pay(invoice, facts) {
    return Step {
      next: :paid(Paid { term, billed_from: invoice.charge.days.from, ending }),
      billing,
    }
  }

  Step { next: if_declined, billing: Billing { ..billing, voided: invoice } }
}

// Bills a period that began by itself. If the card is declined, the grace period begins.
fn renew(take term: Term, facts: Facts) -> Step {
  invoice = invoice_for(term, term.period.from, facts)
  if can_pay(invoice, facts) or facts.grace_days == 0 {
    return pay_now(invoice, term, facts, if_declined: :unsubscribed)
  }

  overdue = Overdue { term, invoice, since: facts.today, last_attempt: facts.today }
  Step { next: :overdue(overdue), billing: issue(invoice, facts) }
}

fn retry(overdue: Overdue, facts: Facts) -> Step {
  next: Subscription = if can_pay(overdue.invoice, facts) {
    ending: Ending = if overdue.is_leaving { :leave } else { :renew }
    :paid(Paid { term: overdue.term, billed_from: overdue.term.period.from, ending })
  } else {
    :overdue(Overdue { ..overdue, last_attempt: facts.today })
  }

  Step { next, billing: Billing { payment: charge_card(overdue.invoice, facts) } }
}

// The charge is met by any credit first, then by the balance, and then by the card.
fn invoice_for(term: Term, from: Date, facts: Facts, take credit: Line? = none) -> Invoice {
  number = facts.next_invoice
  charge = term.rest_from(from)
  owed = charge.cents - (credit?.cents else 0)
  if owed < 0 {
    return Invoice { number, charge, credit, to_balance: -owed, total: 0 }
  }

  from_balance = min(owed, facts.balance)
  Invoice { number, charge, credit, from_balance, total: owed - from_balance }
}

fn issue(invoice: Invoice, facts: Facts) -> Billing {
  Billing { issued: invoice, payment: charge_card(invoice, facts) }
}

fn can_pay(invoice: Invoice, facts: Facts) -> Bool { invoice.total == 0 or facts.card_works }

fn charge_card(invoice: Invoice, facts: Facts) -> Payment? {
  if invoice.total == 0 { return none }
  Payment { invoice: invoice.number, cents: invoice.total, is_paid: facts.card_works }
}

// The billing rules. Each takes a subscription and something that happened, and returns the next
// subscription and what was billed.

import time { Date }
import ./calendar { ClockDate, Period, period_around }
import ./events { Action, Billing, Invoice, Line, Payment, Refusal, Timer }
import ./terms { Plan }

pub type Subscription = unsubscribed | trial(Trial) | paid(Paid)

pub data Trial { plan: Plan, started: Date, is_leaving: Bool = false }
pub data Paid { term: Term, ending: Ending = :renew }

// One billing period of a plan. The billing day is kept, since a short month hides it.
pub data Term { plan: Plan, period: Period, billing_day: time.Day }

// What the customer wants when the paid time runs out.
pub type Ending = renew | leave

// What the rules need to know besides the subscription.
pub data Facts { today: ClockDate, next_invoice: Int, is_first_subscription: Bool }

pub data Step { next: Subscription, billing: Billing = Billing {} }

// Returns the name of the plan that the customer may watch.
pub fn Subscription.access(self) -> Text? {
  match self {
    :unsubscribed => none
    :trial(trial) => trial.plan.name
    :paid(paid) => paid.term.plan.name
  }
}

// Returns the timer that has to run next, if one is due.
pub fn Subscription.due(self, today: Date) -> Timer? {
  match self {
    :trial(trial) if time.days_between(trial.started, today) >= trial.plan.trial_days => :trial_end
    :paid(paid) if today >= paid.term.period.until => :period_end
    else => none
  }
}

// Runs the timer that's due.
pub fn Subscription.after_timer(self, facts: Facts) -> Step {
  require @due(facts.today) is not none

  match self {
    :trial(trial) => end_trial(trial, facts)
    :paid(paid) => end_period(paid, facts)
    :unsubscribed => panic("nothing is due without a subscription")
  }
}

// Carries out an action. The day's timers have to run first.
pub fn Subscription.after_action(self, action: Action, facts: Facts) -> Step {
  require @due(facts.today) is none

  match action {
    :sign_up(plan) => @sign_up(plan, facts)
    :cancel => Step { next: @cancel() }
    :resume => @resume()
  }
}

fn Subscription.sign_up(self, plan: Plan, facts: Facts) -> Step {
  if self is not :unsubscribed { fail Refusal.already_subscribed }
  if facts.is_first_subscription and plan.trial_days > 0 {
    return Step { next: :trial(Trial { plan, started: facts.today }) }
  }

  bill(term_around(facts.today, plan, facts.today.day), facts)
}

fn Subscription.cancel(self) -> Subscription {
  match self {
    :unsubscribed => fail Refusal.not_subscribed
    :trial(trial) if not trial.is_leaving => :trial(Trial { ..trial, is_leaving: true })
    :paid(paid) if paid.ending != :leave => :paid(Paid { ..paid, ending: :leave })
    else => fail Refusal.nothing_to_change
  }
}

// Takes back a cancellation.
fn Subscription.resume(self) -> Step {
  match self {
    :unsubscribed => fail Refusal.not_subscribed
    :trial(trial) if trial.is_leaving => Step { next: :trial(Trial { ..trial, is_leaving: false }) }
    :paid(paid) if paid.ending != :renew => Step { next: :paid(Paid { ..paid, ending: :renew }) }
    else => fail Refusal.nothing_to_change
  }
}

fn end_trial(trial: Trial, facts: Facts) -> Step {
  if trial.is_leaving { return Step { next: :unsubscribed } }
  bill(term_around(facts.today, trial.plan, facts.today.day), facts)
}

fn end_period(paid: Paid, facts: Facts) -> Step {
  term = paid.term
  match paid.ending {
    :renew => bill(term_around(term.period.until, term.plan, term.billing_day), facts)
    :leave => Step { next: :unsubscribed }
  }
}

fn term_around(day: Date, plan: Plan, billing_day: time.Day) -> Term {
  Term { plan, period: period_around(day, plan.months, billing_day), billing_day }
}

fn bill(term: Term, facts: Facts) -> Step {
  charge = Line { plan: term.plan.name, days: term.period, cents: term.plan.cents }
  invoice = Invoice { number: facts.next_invoice, charge, total: charge.cents }
  payment = Payment { invoice: invoice.number, cents: invoice.total, is_paid: true }
  Step { next: :paid(Paid { term }), billing: Billing { issued: invoice, payment } }
}

// What can happen to a customer, and what a billing system should do about it.

import time { Date }
import ./calendar { Cents, Months, Period }
import ./terms { Plan }

// What a customer does, or what happens to their card. A test passes these on to the real system.
pub type Action =
  // With a start date, the first period begins on that day, and there's no trial.
  | sign_up(Plan, start: Date?)
  | change_plan(Plan)
  | pause(Months)
  | cancel
  | resume
  | card(CardChange)

pub type CardChange = expire | run_out_of_funds | top_up | replace

// What falls due as time passes. The real system has to notice these by itself.
pub type Timer = trial_end | period_end | pause_end | retry | grace_end

pub type Cause = action(Action) | timer(Timer)

// Some days of a plan, and their price.
pub data Line { plan: Text, days: Period, cents: Cents }

// Returns the days from `day` on, with their share of the price.
pub fn Line.rest_from(take self, day: Date) -> Line {
  cents = @days.prorate(@cents, day)
  Line { ..self, days: Period { from: day, until: @days.until }, cents }
}

// Each customer's invoices are numbered from 1.
pub data Invoice {
  number: Int,
  charge: Line,
  // Only a change of plan has a credit, which is for the old plan's unused days.
  credit: Line? = none,
  // What it took from the customer's balance when it was issued.
  from_balance: Cents = 0,
  // What it added to the balance, because the credit was larger than the charge.
  to_balance: Cents = 0,
  // What's left for the card to pay.
  total: Cents,
}

// An attempt to charge the card for an invoice.
pub data Payment { invoice: Int, cents: Cents, is_paid: Bool }

// What one event does to a customer's invoices. An invoice that's voided will never be paid, and
// its days count as never billed.
pub data Billing { issued: Invoice? = none, payment: Payment? = none, voided: Invoice? = none }

// Returns the balance that this leaves. A void invoice gives back what it took.
pub fn Billing.balance_after(self, before: Cents) -> Cents {
  before
    - (@issued?.from_balance else 0)
    + (@issued?.to_balance else 0)
    + (@voided?.from_balance else 0)
}

// A customer's balance before and after an event that changed it.
pub data BalanceChange { from: Cents, to: Cents }

// The names of the plans that a customer could watch before and after, with none for no access.
pub data AccessChange { from: Text?, to: Text? }

// One thing that happened, with all that it caused.
pub data Event {
  customer: Int,
  date: Date,
  cause: Cause,
  billing: Billing,
  access: AccessChange?,
  balance: BalanceChange?,
}

// Why an action makes no sense for a customer just now.
pub table Refusal      | message: Str {
  already_subscribed   | "the customer already has a subscription"
  start_in_future      | "the start date is after today"
  start_too_early      | "the first period from that start date is already over"
  start_already_billed | "days from that start date on have already been billed"
  not_subscribed       | "the customer has no subscription"
  payment_overdue      | "the customer has an unpaid invoice"
  in_trial             | "a trial can't be paused"
  already_paused       | "the subscription is already paused"
  nothing_to_change    | "that would change nothing"
}

Refusal is Shown {
  fn text(self) -> Text { @message }
}

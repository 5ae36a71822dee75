// One customer's account. Every change to it goes through `record`, which returns it as an Event.

import ./calendar { ClockDate }
import ./events { AccessChange, Action, Cause, Event }
import ./subscription { Facts, Step, Subscription }

pub type Account {
  pub readonly customer: Int,
  pub readonly today: ClockDate,
  pub readonly subscription: Subscription = :unsubscribed,
  pub readonly has_subscribed: Bool = false,
  invoice_count: Int = 0,
}

pub fn Account.new(customer: Int, today: ClockDate) -> Account { Account { customer, today } }

// Moves on to a later day, and runs its timers.
pub fn Account.start_day(edit self, day: ClockDate, edit log: List<Event>) {
  require day >= @today

  @today = day
  @run_timers(edit log)
}

// Carries out an action today. If it's refused, nothing changes.
pub fn Account.act(edit self, action: Action, edit log: List<Event>) {
  step = @subscription.after_action(action, @facts())
  log.push(@record(:action(action), step))
}

fn Account.run_timers(edit self, edit log: List<Event>) {
  while @subscription.due(@today) is some(timer) {
    log.push(@record(:timer(timer), @subscription.after_timer(@facts())))
  }
}

fn Account.facts(self) -> Facts {
  Facts {
    today: @today,
    next_invoice: @invoice_count + 1,
    is_first_subscription: not @has_subscribed,
  }
}

fn Account.record(edit self, take cause: Cause, take step: Step) -> Event {
  from = @subscription.access()
  to = step.next.access()
  access: AccessChange? = if from == to { none } else { AccessChange { from, to } }

  @subscription = step.next
  if to is not none { @has_subscribed = true }
  if step.billing.issued is not none { @invoice_count += 1 }
  Event { customer: @customer, date: @today, cause, billing: step.billing, access }
}

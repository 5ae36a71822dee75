// One customer's account. Every change to it goes through `record`, which returns it as an Event.

import ./calendar { ClockDate }
import ./card { Card, changed_card }
import ./events { AccessChange, Action, Cause, Event, Refusal }
import ./subscription { Facts, Step, Subscription }
import ./terms { Policy }

pub type Account {
  pub readonly customer: Int,
  pub readonly today: ClockDate,
  pub readonly card: Card = :good,
  pub readonly subscription: Subscription = :unsubscribed,
  pub readonly has_subscribed: Bool = false,
  policy: Frozen<Policy>,
  invoice_count: Int = 0,
}

pub fn Account.new(customer: Int, today: ClockDate, take policy: Frozen<Policy>) -> Account {
  Account { customer, today, policy }
}

// Moves on to a later day, and runs its timers.
pub fn Account.start_day(edit self, day: ClockDate, edit log: List<Event>) {
  require day >= @today

  @today = day
  @run_timers(edit log)
}

// Carries out an action today. If it's refused, nothing changes.
pub fn Account.act(edit self, action: Action, edit log: List<Event>) {
  if action is :card(change) {
    @card = changed_card(@card, change) else fail Refusal.nothing_to_change
  }

  step = @subscription.after_action(action, @facts())
  log.push(@record(:action(action), step))

  // A new card may have paid for a period that's already over.
  @run_timers(edit log)
}

fn Account.run_timers(edit self, edit log: List<Event>) {
  while @subscription.due(@today, @policy) is some(timer) {
    log.push(@record(:timer(timer), @subscription.after_timer(timer, @facts())))
  }
}

fn Account.facts(self) -> Facts {
  Facts {
    today: @today,
    card_works: @card is :good,
    grace_days: @policy.grace_days,
    next_invoice: @invoice_count + 1,
    is_first_subscription: not @has_subscribed,
  }
}

fn Account.record(edit self, take cause: Cause, take step: Step) -> Event {
  from = @subscription.access()
  to = step.next.access()
  access: AccessChange? = if from == to { none } else { AccessChange { from, to } }

  @subscription = step.next
  if to is not none { @has_subscribed = true }
  if step.billing.issued is not none { @invoice_count += 1 }
  Event { customer: @customer, date: @today, cause, billing: step.billing, access }
}

// One customer's account. Every change to it goes through `apply`, which returns it as an Event.

part account_proofs

import time { Date }
import ./audit {
  Books, are_timers, bills_what_is_watched, books, days_since, ends_access_fairly, follows_on,
  has_no_balance, has_right_cause, has_right_total, is_credit_covered, keeps_billing_day,
  reports_action, times_billed,
}
import ./calendar { Cents, ClockDate, Period, is_on_billing_day }
import ./card { Card, changed_card }
import ./events { AccessChange, Action, BalanceChange, Cause, Event, Refusal }
import ./subscription { Facts, Subscription }
import ./terms { Policy }

pub type Account {
  pub readonly customer: Int,
  pub readonly today: ClockDate,
  pub readonly card: Card = :good,
  pub readonly subscription: Subscription = :unsubscribed,
  pub readonly has_subscribed: Bool = false,
  // Leftover credit, which goes toward later invoices. It outlasts any subscription.
  pub readonly balance: Cents = 0,
  pub readonly policy: Frozen<Policy>,
  invoice_count: Int = 0,
  // Where the latest paid time ends. It outlasts its subscription.
  paid_until: Date? = none,
  // Every event that the account has logged.
  pub readonly history: ProofOnly<List<Event>> = proof_only([]),
}
  // **No day is billed twice,** and none is credited or voided unless it was billed.
  claim every day: Date { 0 <= times_billed(@history, day) <= 1 }
  // **A credit never exceeds the cents paid.**
  claim every at, event in @history { is_credit_covered(books(@history[..at]), event) }
  // **No cent appears or vanishes.**
  claim every at, event in @history { books(@history[..at]).after(event).has_every_cent() }
  // **The balance is spent before the card is tried, and is only used with "switch at once".**
  claim every at, event in @history { has_right_total(books(@history[..at]), event) }
  claim every event in @history { @policy.switch_at_once or has_no_balance(event) }
  // **A subscription returns to its billing day after a shorter month.**
  claim every at, event in @history { keeps_billing_day(books(@history[..at]), event) }
  // **Each period is as long as its plan says, and follows the last with no gap but a pause.**
  claim every at, event in @history { follows_on(books(@history[..at]), event) }
  // **Access ends only when paid time, any trial and any grace period have run out.**
  claim every at, event in @history {
    ends_access_fairly(books(@history[..at]), event, @policy.grace_days)
  }

  // **Every invoice and every change in access or balance comes with the event that caused it.**
  claim every at, event in @history { has_right_cause(books(@history[..at]), event, @policy) }
  claim every event in @history { event.customer == @customer }

  // These carry the proofs from one event to the next.
  claim is_well_formed(@subscription, @today)
  claim matches_books(@subscription, books(@history))
  claim @balance == books(@history).balance and books(@history).has_every_cent()
  claim matches_policy(@subscription, @balance, @policy)
  claim matches_requests(@subscription, books(@history))
  claim matches_timers(@subscription, @today, books(@history), @policy.grace_days)
  claim @has_subscribed == books(@history).has_subscribed()
  claim @paid_until == books(@history).paid?.days.until
  claim matches_access(@subscription, @today, books(@history))
  claim every day: Date {
    matches_billing(@subscription, @today, day, times_billed(@history, day))
  }
  claim every day: Date {
    times_billed(@history, day) == 0 or may_stand_billed(@subscription, books(@history), day)
  }

pub fn Account.new(customer: Int, today: ClockDate, take policy: Frozen<Policy>) -> Account {
  Account { customer, today, policy }
}

// Moves on to the next day, and runs its timers.
pub fn Account.start_day(edit self, day: ClockDate, edit log: List<Event>) {
  proved require @is_up_to_date() and days_since(@today, day) == 1
  claim @today == day and @is_up_to_date()
  claim @has_logged(old self, old log, log) and are_timers(log[(old log).size..], day)

  proof no_day_is_skipped(@today, day)
  @today = day
  @run_timers(edit log)
}

// Carries out an action today. If it's refused, nothing changes.
pub fn Account.act(edit self, action: Action, edit log: List<Event>) {
  proved require @is_up_to_date()
  claim @today == old @today and @is_up_to_date()
  claim if fails { identical(self, old self) and log == old log }
  claim if books(old @history).must_accept(action, @today) { succeeds }
  claim @has_logged(old self, old log, log)
  claim if succeeds {
    reports_action(log[(old log).size..], action, @customer, @today)
  }

  log.push(@apply(:action(action)))

  // A new card may have paid for a period that's already over.
  @run_timers(edit log)
}

fn Account.run_timers(edit self, edit log: List<Event>) {
  claim @today == old @today and @subscription.due(@today, @policy) is none
  claim @has_logged(old self, old log, log) and are_timers(log[(old log).size..], @today)

  while @subscription.due(@today, @policy) is some(timer) {
    event = @apply(:timer(timer)) catch _ { panic("only an action can be refused") }
    log.push(event)
  }
}

// Whether today's timers have all run.
pub spec fn Account.is_up_to_date(self) -> Bool {
  @subscription.due(@today, @policy) is none
    and books(@history).has_rightful_access(@today, @policy.grace_days)
    and not books(@history).has_timer_due(@today, @policy)
    and bills_what_is_watched(@history, @today)
}

// Whether this is still the account that it was, and the log has gained just the events that its
// history has.
pub spec fn Account.has_logged(self, was: Account, old_log: [Event], log: [Event]) -> Bool {
  @customer == was.customer
    and identical(@policy, was.policy)
    and was.history.is_prefix_of(@history)
    and log == old_log + @history[was.history.size..]
}

fn Account.facts(self) -> Facts {
  Facts {
    today: @today,
    card_works: @card is :good,
    balance: @balance,
    grace_days: @policy.grace_days,
    switch_at_once: @policy.switch_at_once,
    next_invoice: @invoice_count + 1,
    is_first_subscription: not @has_subscribed,
    paid_until: @paid_until,
  }
}

fn Account.apply(edit self, take cause: Cause) -> Event {
  proved require @subscription.due(@today, @policy)
    == if cause is :timer(timer) { some(timer) } else { none }
  claim if succeeds {
    @history == old @history + [result] and result.cause == old cause and result.date == @today
  } else {
    cause is :action(action)
      and not books(@history).must_accept(action, @today)
      and identical(self, old self)
  }

  if cause is :action(:card(change)) {
    @card = changed_card(@card, change) else fail Refusal.nothing_to_change
  }

  step = match cause {
    :action(action) => @subscription.after_action(action, @facts())
    :timer(timer) => @subscription.after_timer(timer, @facts())
  }

  spec next = step.next
  from = @subscription.access()
  to = step.next.access()
  access: AccessChange? = if from == to { none } else { AccessChange { from, to } }
  left = step.billing.balance_after(@balance)
  balance: BalanceChange? = if left == @balance {
    none
  } else {
    BalanceChange { from: @balance, to: left }
  }

  event = Event { customer: @customer, date: @today, cause, billing: step.billing, access, balance }

  // Taking each kind of subscription in turn keeps these searches short.
  spec before = books(@history)
  spec after = before.after(event)
  prove books(@history + [event]) == after
  prove matches_books(next, after) by { cases @subscription }
  prove matches_requests(next, after) by { cases @subscription }
  prove matches_timers(next, @today, after, @policy.grace_days) by { cases @subscription }
  prove matches_access(next, @today, after) by { cases @subscription }
  prove is_well_formed(next, @today) by { cases @subscription }
  prove has_right_cause(before, event, @policy) by { cases @subscription }
  prove follows_on(before, event) by { cases @subscription }
  prove matches_policy(next, left, @policy) by { cases @subscription }
  prove after.has_every_cent() by { cases @subscription }
  prove has_right_total(before, event) by { cases @subscription }
  prove is_credit_covered(before, event) by {
    if before.paid is some(charge) { share_is_rounded_down(charge.days, charge.cents, @today) }
    cases @subscription
  }

  if step.next is :paid(paid) { @paid_until = paid.term.period.until }
  @subscription = step.next
  @balance = left
  if to is not none { @has_subscribed = true }
  if event.billing.issued is not none { @invoice_count += 1 }
  @history = proof_only(@history + [event])
  event
}

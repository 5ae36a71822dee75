// What it means for an event to be the right cause of all that comes with it.

part of audit

// The cause could really happen then, and the event has just the results that follow from it.
pub spec fn has_right_cause(before: Books, event: Event, policy: Policy) -> Bool {
  could_happen = match event.cause {
    :timer(timer) => before.is_due(timer, event.date, policy)
    :action(action) =>
      before.allows(action, event.date) and not before.has_timer_due(event.date, policy)
  }

  could_happen
    and (event.billing.issued is not none) == calls_for_invoice(before, event, policy)
    and has_right_payment(before, event)
    and event.billing.voided == invoice_to_void(before, event, policy.grace_days)
    and has_right_access(before, event)
    and has_right_balance(before, event)
}

// Whether `events` are an action, as it was asked for, and then only timers.
pub spec fn reports_action(events: [Event], action: Action, customer: Int, day: Date) -> Bool {
  events.first() is some(first)
    and first.cause == :action(action)
    and first.customer == customer
    and first.date == day
    and are_timers(events[1..], day)
}

pub spec fn are_timers(events: [Event], day: Date) -> Bool {
  every event in events { event.cause is :timer(_) and event.date == day }
}

pub spec type Stage = unsubscribed | trial | paid | overdue | paused

pub spec fn Books.stage(self) -> Stage {
  if @watching is none {
    return if @request is :pause(_) { :paused } else { :unsubscribed }
  }

  if @unpaid is not none { return :overdue }
  if @paid is none { :trial } else { :paid }
}

// Whether `day` is the very day for a timer, and it hasn't run yet.
spec fn Books.is_due(self, timer: Timer, day: Date, policy: Policy) -> Bool {
  match timer {
    :trial_end =>
      @stage() is :trial and @trial is some((started, days)) and days_since(started, day) == days
    // A period that ran out while its invoice was overdue ends on the day that it's paid for.
    :period_end => @stage() is :paid
      and @paid is some(paid)
      and (day == paid.days.until or (day > paid.days.until and @last_attempt == day))
    :pause_end => @stage() is :paused and @is_end_of_pause(day)
    :retry => @is_retry_due(day, policy)
    :grace_end => @unpaid is some((_, since))
      and days_since(since, day) == policy.grace_days
      and not @is_retry_due(day, policy)
  }
}

spec fn Books.is_retry_due(self, day: Date, policy: Policy) -> Bool {
  @unpaid is some((_, since))
    and (any retry_day in policy.retry_days { retry_day == days_since(since, day) })
    and @last_attempt != day
}

pub spec fn Books.has_timer_due(self, day: Date, policy: Policy) -> Bool {
  @is_due(:trial_end, day, policy)
    or @is_due(:period_end, day, policy)
    or @is_due(:pause_end, day, policy)
    or @is_due(:retry, day, policy)
    or @is_due(:grace_end, day, policy)
}

spec fn Books.allows(self, action: Action, day: Date) -> Bool {
  match action {
    :sign_up(_, none) => @stage() is :unsubscribed
    :sign_up(plan, some(start)) => @stage() is :unsubscribed
      and is_in_first_period(day, start, plan.months)
      and not @is_before_paid_time_ends(start)
    :change_plan(_) => @stage() is :trial | :paid | :paused
    :pause(_) => @stage() is :paid
    :cancel | :resume => @stage() is not :unsubscribed
    :card(_) => true
  }
}

spec fn is_in_first_period(day: Date, start: Date, months: Int) -> Bool {
  whole_months = months_between(start, day)
    - if is_before_billing_day(day, start.day) { 1 } else { 0 }
  0 <= whole_months < months
}

// Whether an action is allowed and would change something, so that it can't be refused. The books
// don't follow the card, so of its changes this only covers a new one.
pub spec fn Books.must_accept(self, action: Action, day: Date) -> Bool {
  @allows(action, day) and match action {
    :sign_up(_, _) => true
    :change_plan(plan) => @chosen != plan
    :pause(months) => @request != :pause(months)
    :cancel => @request is not :leave
    :resume => @request is not :renew
    :card(change) => change is :replace
  }
}

spec fn calls_for_invoice(before: Books, event: Event, policy: Policy) -> Bool {
  match event.cause {
    :action(:sign_up(plan, start)) =>
      start is not none or plan.trial_days == 0 or before.has_subscribed()
    :action(:change_plan(_)) if policy.switch_at_once => before.stage() is :paid
    :action(:change_plan(plan)) => before.stage() is :paid
      and before.billed_plan is some(current)
      and plan.months == current.months
      and plan.cents > current.cents
    :action(:resume) => before.stage() is :paused
    :timer(:trial_end | :period_end) => before.request is :renew
    :timer(:pause_end) => true
    :action(:pause(_) | :cancel | :card(_)) | :timer(:retry | :grace_end) => false
  }
}

pub spec fn Books.has_subscribed(self) -> Bool { @trial is not none or @paid is not none }

// The card is tried for a new invoice's total, and again for an unpaid one at a retry or a new
// card.
spec fn has_right_payment(before: Books, event: Event) -> Bool {
  is_retry = event.cause is :timer(:retry) | :action(:card(:replace))
  owed = if is_retry { before.unpaid_invoice() } else { event.billing.issued }
  if owed is some(invoice) and invoice.total > 0 {
    event.billing.payment is some(payment)
      and payment.invoice == invoice.number
      and payment.cents == invoice.total
  } else {
    event.billing.payment is none
  }
}

spec fn Books.unpaid_invoice(self) -> Invoice? {
  (invoice, _) = try @unpaid
  invoice
}

// A declined invoice is void at once, unless it's a renewal with a grace period.
spec fn invoice_to_void(before: Books, event: Event, grace_days: Int) -> Invoice? {
  if event.cause is :timer(:grace_end) { return before.unpaid_invoice() }
  is_declined = event.billing.payment is some(payment) and not payment.is_paid
  if is_declined and (event.cause is :action(_) or grace_days == 0) {
    event.billing.issued
  } else {
    none
  }
}

// An invoice that stands gives access to its plan, and so does choosing a plan for a trial. Any
// other timer but a retry ends access. Nothing else changes it.
spec fn has_right_access(before: Books, event: Event) -> Bool {
  is_void = event.billing.voided is not none
  to: Text? = match event.cause {
    _ if event.billing.issued is some(invoice) and not is_void => invoice.charge.plan
    :action(:sign_up(plan, _)) if not is_void => plan.name
    :action(:change_plan(plan)) if before.stage() is :trial => plan.name
    :action(_) | :timer(:retry) => before.watching
    :timer(_) => none
  }

  match event.access {
    some(change) => change.from == before.watching and change.to == to and to != before.watching
    none => to == before.watching
  }
}

// The balance moves only by what an invoice takes or adds, or gives back when it's void. A change
// is listed just if those come to something.
spec fn has_right_balance(before: Books, event: Event) -> Bool {
  var moved = 0
  if event.billing.issued is some(invoice) { moved += invoice.to_balance - invoice.from_balance }
  if event.billing.voided is some(invoice) { moved += invoice.from_balance }
  match event.balance {
    some(change) =>
      change.from == before.balance and change.to == change.from + moved and moved != 0
    none => moved == 0
  }
}

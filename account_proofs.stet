// How an account's subscription relates to its history. No rule depends on the wording here.

part of account

spec fn is_well_formed(subscription: Subscription, today: Date) -> Bool {
  match subscription {
    :paid(paid) => is_on_billing_day(paid.term.period.until, paid.term.billing_day)
      and paid.term.period.from <= paid.billed_from <= today
    :overdue(overdue) => is_on_billing_day(overdue.term.period.until, overdue.term.billing_day)
      and overdue.term.period.from <= today
      and overdue.invoice.charge.days == overdue.term.period
      and overdue.invoice.charge.plan == overdue.term.plan.name
      and overdue.invoice.charge.cents == overdue.term.plan.cents
      and overdue.term.period.from < overdue.term.period.until
      and overdue.invoice.credit is none
    :paused(paused) => is_on_billing_day(paused.until, paused.billing_day)
    else => true
  }
}

// Whether `day` is billed as many times as the subscription takes for granted.
spec fn matches_billing(subscription: Subscription, today: Date, day: Date, times: Int) -> Bool {
  match subscription {
    :paid(paid) => if day >= paid.term.period.until {
      times == 0
    } else {
      day < today or times == 1
    }
    :overdue(overdue) => if day >= overdue.term.period.until {
      times == 0
    } else {
      day < overdue.term.period.from or times == 1
    }
    :paused(paused) => times == 0 or (day < today and day < paused.until)
    else => times == 0 or day < today
  }
}

// No other day stands billed, so a start date may reach back to where the paid time ended.
spec fn may_stand_billed(subscription: Subscription, totals: Books, day: Date) -> Bool {
  totals.is_before_paid_time_ends(day)
    or (subscription is :overdue(overdue) and overdue.term.period.has(day))
}

spec fn matches_books(subscription: Subscription, totals: Books) -> Bool {
  match subscription {
    :paid(paid) => totals.unpaid is none
      and totals.billing_day == paid.term.billing_day
      and totals.paid is some(charge)
      and charge.plan == paid.term.plan.name
      and charge.days.from == paid.billed_from
      and charge.days.until == paid.term.period.until
      and charge.cents == paid.term.period.share(paid.term.plan.cents, paid.billed_from)
      and charge.cents <= totals.period_cents
    :overdue(overdue) => totals.unpaid == some((overdue.invoice, overdue.since))
      and totals.billing_day == overdue.term.billing_day
      and totals.period_cents == 0
      and overdue.invoice.total + overdue.invoice.from_balance == overdue.term.plan.cents
      and overdue.invoice.to_balance == 0
      and overdue.invoice.total > 0
    :paused(paused) => totals.unpaid is none and totals.billing_day == paused.billing_day
    else => totals.unpaid is none
  }
}

// With "switch at once" no plan is ever waiting, and without it there's never a balance.
spec fn matches_policy(subscription: Subscription, balance: Int, policy: Policy) -> Bool {
  match subscription {
    :paid(paid) if policy.switch_at_once => paid.next_plan is none
    _ if policy.switch_at_once => true
    :overdue(overdue) => balance == 0 and overdue.invoice.from_balance == 0
    else => balance == 0
  }
}

spec fn matches_requests(subscription: Subscription, totals: Books) -> Bool {
  match subscription {
    :unsubscribed => totals.request is not :pause(_)
    :trial(trial) => totals.chosen == trial.plan
      and totals.request == if trial.is_leaving { :leave } else { :renew }
    :paid(paid) => totals.chosen == (paid.next_plan else paid.term.plan) and match paid.ending {
      :renew => totals.request is :renew
      :pause(months) => totals.request is :pause(asked) and asked == months
      :leave => totals.request is :leave
    }
    :overdue(overdue) => totals.chosen == overdue.term.plan
      and totals.request == if overdue.is_leaving { :leave } else { :renew }
    :paused(paused) => totals.chosen == paused.plan and totals.is_end_of_pause(paused.until)
  }
}

// No timer is late, and the books know which one comes next.
spec fn matches_timers(
  subscription: Subscription,
  today: Date,
  totals: Books,
  grace_days: Int,
) -> Bool {
  match subscription {
    :unsubscribed => true
    :trial(trial) => totals.paid is none and days_since(trial.started, today) <= trial.days
    :paid(paid) => totals.billed_plan == paid.term.plan
      and (today <= paid.term.period.until
        or (totals.last_attempt == today and paid.ending is not :pause(_)))
    :overdue(overdue) => totals.billed_plan == overdue.term.plan
      and totals.has_subscribed()
      and totals.last_attempt == overdue.last_attempt
      and overdue.last_attempt <= today
      and days_since(overdue.since, today) <= grace_days
    :paused(paused) => today <= paused.until
  }
}

spec fn matches_access(subscription: Subscription, today: Date, totals: Books) -> Bool {
  totals.watching == subscription.access()
    and (subscription is :paid(_) or not totals.is_before_paid_time_ends(today))
    and if subscription is :trial(trial) {
      totals.trial == some((trial.started, trial.days))
    } else {
      not totals.is_in_trial(today)
    }
}

proof fn no_day_is_skipped(today: Date, tomorrow: Date) {
  require days_since(today, tomorrow) == 1
  claim today < tomorrow
  claim every day: Date { day <= today or tomorrow <= day }

  prove every day: Date { day <= today or tomorrow <= day } by {
    time.epoch_day_is_monotonic(today, day)
  }
}

proof fn share_is_rounded_down(days: Period, cents: Int, day: Date) {
  require cents >= 0
  claim not days.has(day)
    or days.share(cents, day) * days_since(days.from, days.until)
      <= cents * days_since(day, days.until)
}

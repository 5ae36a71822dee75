// How an account's subscription relates to its history. No rule depends on the wording here.

part of account

spec fn is_well_formed(subscription: Subscription, today: Date) -> Bool {
  match subscription {
    :paid(paid) => is_on_billing_day(paid.term.period.until, paid.term.billing_day)
    :overdue(overdue) => is_on_billing_day(overdue.term.period.until, overdue.term.billing_day)
      and overdue.term.period.from <= today
      and overdue.invoice.charge.days == overdue.term.period
      and overdue.invoice.credit is none
    :paused(paused) => is_on_billing_day(paused.until, paused.billing_day)
    else => true
  }
}

// Whether `day` is billed as many times as the subscription takes for granted.
spec fn matches_billing(subscription: Subscription, today: Date, day: Date, times: Int) -> Bool {
  match subscription {
    :paid(paid) => if day >= paid.term.period.until {
      times == 0
    } else {
      day < today or times == 1
    }
    :overdue(overdue) => if day >= overdue.term.period.until {
      times == 0
    } else {
      day < overdue.term.period.from or times == 1
    }
    :paused(paused) => times == 0 or (day < today and day < paused.until)
    else => times == 0 or day < today
  }
}

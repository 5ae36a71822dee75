// The running totals that the rules are stated in, and what each event does to them.

part of audit

// What a history adds up to.
pub spec data Books {
  // The plan that the customer may watch.
  watching: Text? = none,
  // The day on which their trial began, and its length.
  trial: (Date, Int)? = none,
  // The latest charge that was paid.
  paid: Line? = none,
  // The invoice that's neither paid nor void, and the day that it was issued.
  unpaid: (Invoice, Date)? = none,
  // What the card and the balance have paid for the latest billing period, less what has gone back
  // to the balance. A period that replaces another starts with the old one's credit.
  period_cents: Int = 0,
  // All that the card has ever paid.
  card_cents: Int = 0,
  // The charges less the credits on every paid invoice.
  sold_cents: Int = 0,
  // Where the latest listed change left the balance.
  balance: Int = 0,
  // The day of the month on which the latest subscription's first period began.
  billing_day: Int = 0,
  // The plan that the customer last asked for, unless its invoice was declined.
  chosen: Plan? = none,
  // The plan on the latest invoice that wasn't void at once.
  billed_plan: Plan? = none,
  // The latest day on which an invoice was issued, or the card was tried.
  last_attempt: Date? = none,
  // What they last asked to happen when their time runs out. A pause stays here until it's over.
  request: Request = :renew,
}

pub spec type Request = renew | pause(Int) | leave

pub spec fn books(history: [Event]) -> Books {
  last = history.last() else return Books {}
  books(history[..history.size - 1]).after(last)
}

// Each total comes from the event and the books before it alone, so they can be read in any order.
pub spec fn Books.after(self, event: Event) -> Books {
  settled = @invoice_settled_by(event)
  Books {
    // Access and trials.
    watching: if event.access is some(change) { change.to } else { @watching },
    trial: trial_begun_by(event) else @trial,

    // Money.
    paid: settled?.charge else @paid,
    unpaid: if settled is not none or voids_invoice(event) { none } else { @open_invoice(event) },
    period_cents: @period_cents_after(event),
    card_cents: @card_cents + paid_by_card(event),
    sold_cents: @sold_cents + (settled.map(charge_less_credit) else 0),
    balance: event.balance?.to else @balance,

    // Billing.
    billing_day: if begins_billing(event) { start_of(event).day } else { @billing_day },
    billed_plan: if issues_lasting_invoice(event) { @chosen_after(event) } else { @billed_plan },
    last_attempt: if is_attempt(event) { some(event.date) } else { @last_attempt },

    // Requests.
    chosen: @chosen_after(event),
    request: @request_after(event),
  }
}

// A sign-up with no invoice begins a trial.
spec fn trial_begun_by(event: Event) -> (Date, Int)? {
  if event.cause is :action(:sign_up(plan, _)) and event.billing.issued is none {
    (event.date, plan.trial_days)
  } else {
    none
  }
}

// The invoice that an event could pay or void, and the day that it was issued. That's the event's
// own, or else one that was left unpaid.
spec fn Books.open_invoice(self, event: Event) -> (Invoice, Date)? {
  if event.billing.issued is some(invoice) { (invoice, event.date) } else { @unpaid }
}

// The open invoice is paid when the card pays just its total, which may be nothing.
spec fn Books.invoice_settled_by(self, event: Event) -> Invoice? {
  (invoice, _) = try @open_invoice(event)
  if paid_by_card(event) == invoice.total { invoice } else { none }
}

spec fn paid_by_card(event: Event) -> Int {
  if event.billing.payment is some(payment) and payment.is_paid { payment.cents } else { 0 }
}

// An invoice with no credit begins a new period, for which nothing has been paid yet. A change to a
// plan of another length begins one only once it's paid, and carries its credit over.
spec fn Books.period_cents_after(self, event: Event) -> Int {
  is_new_period = event.billing.issued is some(issued) and issued.credit is none
  so_far = if is_new_period { 0 } else { @period_cents }
  invoice = @invoice_settled_by(event) else return so_far
  carried_over = if @changes_length(event) { credit_on(invoice) } else { so_far }
  carried_over + invoice.total + invoice.from_balance - invoice.to_balance
}

spec fn Books.chosen_after(self, event: Event) -> Plan? {
  match event.cause {
    :action(:sign_up(plan, _)) => plan
    :action(:change_plan(plan)) if not voids_invoice(event) => plan
    else => @chosen
  }
}

spec fn Books.request_after(self, event: Event) -> Request {
  match event.cause {
    :action(:sign_up(_, _)) | :timer(:pause_end) => :renew
    :action(:resume) if not voids_invoice(event) => :renew
    :action(:pause(months)) => :pause(months)
    :action(:cancel) => :leave
    else => @request
  }
}

// Whether the event issues a subscription's first invoice.
spec fn begins_billing(event: Event) -> Bool {
  event.billing.issued is not none and event.cause is :action(:sign_up(_, _)) | :timer(:trial_end)
}

spec fn voids_invoice(event: Event) -> Bool { event.billing.voided is not none }

spec fn issues_lasting_invoice(event: Event) -> Bool {
  event.billing.issued is not none and not voids_invoice(event)
}

spec fn is_attempt(event: Event) -> Bool {
  event.billing.issued is not none or event.billing.payment is not none
}

// The start date that a sign-up gives, or else the event's own date.
spec fn start_of(event: Event) -> Date {
  if event.cause is :action(:sign_up(_, some(start))) { start } else { event.date }
}

spec fn credit_on(invoice: Invoice) -> Int { invoice.credit?.cents else 0 }

spec fn charge_less_credit(invoice: Invoice) -> Int { invoice.charge.cents - credit_on(invoice) }

spec fn Books.changes_length(self, event: Event) -> Bool {
  event.cause is :action(:change_plan(plan)) and @billed_plan?.months != plan.months
}

// The plans and policies that the tests share, and a way to write dates and events briefly.

import time { Date }
import ./events { Event, Line }
import ./terms { Plan, Policy }

// Each plan's constant has the name that its invoices show.
pub const free = Plan { name: "free", cents: 0 }
pub const basic = Plan { name: "basic", cents: 1000 }
pub const standard = Plan { name: "standard", cents: 1500 }
pub const premium = Plan { name: "premium", cents: 2000 }
pub const starter = Plan { name: "starter", cents: 500, trial_days: 14 }
pub const taster = Plan { name: "taster", cents: 1200, trial_days: 14 }
pub const annual = Plan { name: "annual", cents: 9000, months: 12 }
pub const yearly = Plan { name: "yearly", cents: 10_000, months: 12 }
pub const deluxe = Plan { name: "deluxe", cents: 24_000, months: 12 }
pub const century = Plan { name: "century", cents: Int.max_value(), months: 1200 }

pub const week_of_grace = Policy { grace_days: 7, retry_days: [3, 7] }
pub const at_once = Policy { ..week_of_grace, switch_at_once: true }

pub fn date(text: Str) -> Date { Date.parse(text) else panic("{text} isn't a date") }

pub fn days_after(day: Date, days: Int) -> Date { day.plus_days(days) else panic("it's in range") }

// Writes an event and all that it caused on one line.
pub fn describe(event: Event) -> Text {
  cause = match event.cause {
    :action(:sign_up(_, none)) => "sign_up"
    :action(:sign_up(_, some(start))) => "sign_up from {start}"
    :action(:change_plan(_)) => "change_plan"
    :action(:card(change)) => "{change}"
    :action(action) => "{action}"
    :timer(timer) => "{timer}"
  }

  var parts: List<Text> = ["{event.date} {cause}"]
  if event.billing.issued is some(invoice) {
    parts.push("#{invoice.number} {describe_line(invoice.charge)}")
    if invoice.credit is some(credit) { parts.push("credit {describe_line(credit)}") }
    if invoice.from_balance > 0 { parts.push("takes {invoice.from_balance}") }
    if invoice.to_balance > 0 { parts.push("adds {invoice.to_balance}") }
  }

  if event.billing.payment is some(payment) {
    parts.push("{if payment.is_paid { "paid" } else { "declined" }} {payment.cents}")
  }

  if event.billing.voided is some(invoice) { parts.push("void #{invoice.number}") }
  if event.balance is some(change) { parts.push("balance {change.from} to {change.to}") }
  if event.access is some(change) { parts.push("watch {change.to else "nothing"}") }
  parts.join(", ")
}

// Returns the date with which each of `describe`'s lines begins.
pub fn dates_of(lines: [Text]) -> List<Str> { lines.map(line => line[..10]) }

fn describe_line(line: Line) -> Text {
  "{line.plan} {line.days.from}..{line.days.until} {line.cents}"
}

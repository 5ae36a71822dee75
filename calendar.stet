// Works out billing dates, and shares of a billing period.

import time { Date }

// The length of a billing period or a pause.
pub type Months = Int where 1 <= it <= 1200

// A date that the clock can show. The calendar ends in 9999, and this leaves room for the longest
// period.
pub type ClockDate = Date where it.year <= 9899

pub type Cents = Int where it >= 0

// The days from `from` up to `until`, which isn't included.
pub data Period { from: Date, until: Date }

pub fn Period.has(self, day: Date) -> Bool { @from <= day < @until }

// Whether `date` falls on the billing day, or on the last day of a month that's too short for it.
pub spec fn is_on_billing_day(date: Date, billing_day: Int) -> Bool {
  date.day == min(billing_day, time.month_length(date.year, date.month))
}

// Numbers the months in order, so that they can be added and compared.
pub fn month_number(date: Date) -> Int { date.year * 12 + date.month }

// Returns the billing date in the month that's `months` after the month of `date`. It goes by the
// billing day and not by the day of `date`, which a short month may have pulled back.
pub fn billing_date(date: Date, months: Int, billing_day: time.Day) -> Date {
  claim is_on_billing_day(result, billing_day)
  claim month_number(result) == month_number(date) + months

  later = date.plus_months(months) else panic("a ClockDate leaves room for any period")
  later.with_day(billing_day)
}

// Returns the period of `months` that begins on the latest billing date, up to and including `day`.
pub fn period_around(day: Date, months: Months, billing_day: time.Day) -> Period {
  claim result.has(day)
  claim is_on_billing_day(result.from, billing_day) and is_on_billing_day(result.until, billing_day)
  claim month_number(result.until) == month_number(result.from) + months
  claim if is_on_billing_day(day, billing_day) { result.from == day }
  claim month_number(result.from)
    == month_number(day) - if day < day.with_day(billing_day) { 1 } else { 0 }

  this_month = day.with_day(billing_day)
  from = if this_month <= day { this_month } else { billing_date(day, -1, billing_day) }
  Period { from, until: billing_date(from, months, billing_day) }
}

// The exact share that `prorate` returns.
pub spec fn Period.share(self, price: Int, day: Date) -> Int {
  whole = time.epoch_day(@until) - time.epoch_day(@from)
  if whole <= 0 {
    0
  } else {
    price * (time.epoch_day(@until) - time.epoch_day(day)) / whole
  }
}

// Returns the share of `price` for the days from `day` to the end of the period, rounded down.
pub fn Period.prorate(self, price: Cents, day: Date) -> Cents {
  require @has(day)
  claim result == @share(price, day)
  claim result <= price
  claim if day == @from { result == price }

  left = time.days_between(day, @until)
  whole = time.days_between(@from, @until)
  price.mul_div(left, whole, :floor) else panic("a share is no more than the whole")
}

// Rounding down twice gives no more than rounding down once.
pub proof fn share_of_share(period: Period, price: Int, first: Date, day: Date) {
  require price >= 0, period.from <= first <= day < period.until
  claim Period { from: first, until: period.until }.share(period.share(price, first), day)
    <= period.share(price, day)

  until = time.epoch_day(period.until)
  rounds_down_twice(
    price,
    until - time.epoch_day(period.from),
    until - time.epoch_day(first),
    until - time.epoch_day(day),
  )
}

proof fn rounds_down_twice(price: Int, whole: Int, part: Int, left: Int) {
  require price >= 0, whole > 0, part > 0, left >= 0
  claim price * part / whole * left / part <= price * left / whole

  paid = price * part / whole
  credit = paid * left / part

  // What was paid is rounded down.
  prove paid * whole <= price * part

  // So is the credit.
  prove credit * part <= paid * left

  // Multiplying those two cancels `paid` and `part`.
  prove credit * whole <= price * left
}

import ./helpers { date }

fn period(from: Str, until: Str) -> Period { Period { from: date(from), until: date(until) } }

test billing_date {
  date("2027-01-31"), 1, 31    => date("2027-02-28")
  date("2027-02-28"), 1, 31    => date("2027-03-31")
  date("2028-01-30"), 1, 30    => date("2028-02-29")
  date("2027-02-28"), 1, 28    => date("2027-03-28")
  date("2028-02-29"), 12, 29   => date("2029-02-28")
  date("2031-02-28"), 12, 29   => date("2032-02-29")
  date("2100-01-31"), 1, 31    => date("2100-02-28")
  date("9899-12-31"), 1200, 31 => date("9999-12-31")
}

test period_around {
  date("2027-02-28"), 1, 31  => period("2027-02-28", "2027-03-31")
  date("2027-03-30"), 1, 31  => period("2027-02-28", "2027-03-31")
  date("2027-01-10"), 12, 15 => period("2026-12-15", "2027-12-15")
}

test "a share of a period is rounded down" {
  april = period("2027-04-01", "2027-05-01")
  expect april.prorate(1000, date("2027-04-01")) == 1000
  expect april.prorate(1000, date("2027-04-11")) == 666
  expect april.prorate(1000, date("2027-04-30")) == 33
  expect april.prorate(Int.max_value(), date("2027-04-16")) == Int.max_value() / 2
}

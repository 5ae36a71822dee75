// The clock's own calls: the order of their events, their failures and the clock's last day.

import ./helpers { basic, century, date, describe, taster, week_of_grace }

test "events come by date, and then by customer" {
  var clock = TestClock(date("2027-01-01"), week_of_grace, 0)
  for plan in [basic, taster, basic] {
    _ = clock.act(clock.add_customers(1, Habits {}), :sign_up(plan, none))
  }

  happened = clock.advance_to(date("2027-02-01"))
  expect happened.map(event => "{event.customer} {event.date}")
    == ["1 2027-01-15", "0 2027-02-01", "2 2027-02-01"]
  expect clock.today == date("2027-02-01")
  expect clock.advance_to(date("2027-02-01")) == []
}

test "a call that fails says why" {
  var clock = TestClock(date("2027-01-02"), week_of_grace, 0)
  ann = clock.add_customers(1, Habits {})
  expect clock.advance_to(date("2027-01-01")) fails :date_has_passed
  expect clock.act(each(-1, 1), :cancel) fails :no_such_customer
  expect clock.act(ann, :cancel) fails :refused(:not_subscribed)
  expect explain(:refused(:not_subscribed)) == "the customer has no subscription"
}

test "a switch to the longest period fits on the clock's last day" {
  var clock = TestClock(date("9899-12-31"), Policy { switch_at_once: true }, 0)
  ann = clock.add_customers(1, Habits {})
  _ = clock.act(ann, :sign_up(basic, none))
  expect describe(clock.act(ann, :change_plan(century))[0]).contains("9899-12-31..9999-12-31")
}

test "the longest period fits on the clock's last day" {
  var clock = TestClock(date("9899-12-31"), week_of_grace, 0)
  expect describe(clock.act(clock.add_customers(1, Habits {}), :sign_up(century, none))[0])
    .contains("9899-12-31..9999-12-31")
}

import ./helpers { basic, date, describe, week_of_grace, with_trial }
import ./terms { Plan }

test "events come by date, and then by customer" {
  var clock = TestClock(date("2027-01-01"), week_of_grace)
  for plan in [basic, with_trial, basic] { _ = clock.act(clock.add_customer(), :sign_up(plan)) }

  happened = clock.advance_to(date("2027-02-01"))
  expect happened.map(event => "{event.customer} {event.date}")
    == ["1 2027-01-15", "0 2027-02-01", "2 2027-02-01"]
  expect clock.date() == date("2027-02-01")
  expect clock.advance_to(date("2027-02-01")) == []
}

test "a call that fails says why" {
  var clock = TestClock(date("2027-01-02"), week_of_grace)
  ann = clock.add_customer()
  expect clock.advance_to(date("2027-01-01")) fails :date_has_passed
  expect clock.act(each(-1, 1), :cancel) fails :no_such_customer
  expect clock.act(ann, :cancel) fails :refused(:not_subscribed)
  expect explain(:refused(:not_subscribed)) == "the customer has no subscription"
}

test "the longest period fits on the clock's last day" {
  var clock = TestClock(date("9899-12-31"), week_of_grace)
  century = Plan { name: "century", cents: Int.max_value(), months: 1200 }
  expect describe(clock.act(clock.add_customer(), :sign_up(century))[0])
    .contains("9899-12-31..9999-12-31")
}

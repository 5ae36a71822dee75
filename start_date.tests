// Cases for a sign-up that gives a start date.

import ./events { Action, Event }
import ./habits { Habits }
import ./helpers {
  annual, at_once, basic, century, date, dates_of, days_after, free, premium, starter,
  week_of_grace,
}
import ./story { Story, signed_up }
import ./terms { Plan, Policy }
import ./testclock { TestClock }

fn sign_up_from(start: Str, plan: Plan) -> Action { :sign_up(plan, date(start)) }

test "the first period begins on the start date, even one before the clock's" {
  var story = Story("2027-04-10")
  expect story.does(sign_up_from("2027-04-03", basic)) == [
    "2027-04-10 sign_up from 2027-04-03, #1 basic 2027-04-03..2027-05-03 1000, paid 1000, "
      + "watch basic",
  ]
  expect story.waits_until("2027-06-03") == [
    "2027-05-03 period_end, #2 basic 2027-05-03..2027-06-03 1000, paid 1000",
    "2027-06-03 period_end, #3 basic 2027-06-03..2027-07-03 1000, paid 1000",
  ]
}

test "a start on the thirty-first returns to it after a shorter month" {
  var story = Story("2027-02-05")
  expect story.does(sign_up_from("2027-01-31", basic))[0]
    .contains("#1 basic 2027-01-31..2027-02-28 1000, paid 1000,")
  expect dates_of(story.waits_until("2027-04-30")) == ["2027-02-28", "2027-03-31", "2027-04-30"]
}

test "a start on the last day of February stays on the twenty-eighth" {
  var story = Story("2027-03-02")
  _ = story.does(sign_up_from("2027-02-28", basic))
  expect dates_of(story.waits_until("2027-04-30")) == ["2027-03-28", "2027-04-28"]
}

test "the first period has to include today" {
  var story = Story("2027-04-10"), other = Story("2027-04-10")
  expect story.does(sign_up_from("2027-04-11", basic)) fails :refused(:start_in_future)
  expect story.does(sign_up_from("2027-03-10", basic)) fails :refused(:start_too_early)
  expect story.does(sign_up_from("2027-03-11", basic))[0]
    .contains("#1 basic 2027-03-11..2027-04-11 1000, paid 1000,")
  expect story.waits_until("2027-04-11")
    == ["2027-04-11 period_end, #2 basic 2027-04-11..2027-05-11 1000, paid 1000"]
  expect other.does(sign_up_from("2027-03-10", annual))[0]
    .contains("#1 annual 2027-03-10..2028-03-10 9000, paid 9000,")
}

test "a first period that a short month ends early doesn't include that month's last day" {
  var story = Story("2027-02-28")
  start = each("2027-01-28", "2027-01-29", "2027-01-31")
  expect story.does(sign_up_from(start, basic)) fails :refused(:start_too_early)
}

test "a start date at either end of the calendar is refused, and the trial is kept" {
  var story = Story("2027-04-10")
  expect story.does(sign_up_from("9999-12-31", starter)) fails :refused(:start_in_future)
  expect story.does(sign_up_from("0000-01-01", starter)) fails :refused(:start_too_early)
  expect story.does(:sign_up(starter, none)) == ["2027-04-10 sign_up, watch starter"]
}

test "a start date can be as long ago as the longest period allows" {
  var story = Story("9899-12-31")
  expect story.does(sign_up_from("9799-12-31", century)) fails :refused(:start_too_early)
  expect story.does(sign_up_from("9800-01-01", century))[0]
    .contains("9800-01-01..9900-01-01 {century.cents},")
}

test "a customer who has a subscription is refused for that, whatever the start date" {
  var story = signed_up("2027-04-10", each(basic, starter))
  start = each("2027-03-10", "2027-04-10", "2027-04-11")
  expect story.does(sign_up_from(start, premium)) fails :refused(:already_subscribed)
}

test "an upgrade is prorated over the whole first period" {
  var story = Story("2027-04-10")
  _ = story.does(sign_up_from("2027-04-03", basic))
  expect story.does_on("2027-04-18", :change_plan(premium)) == [
    "2027-04-18 change_plan, #2 premium 2027-04-18..2027-05-03 1000, "
      + "credit basic 2027-04-18..2027-05-03 500, paid 500, watch premium",
  ]
}

test "even today's date means no trial, then or later" {
  var story = Story("2027-04-10")
  expect story.does(sign_up_from("2027-04-10", starter)) == [
    "2027-04-10 sign_up from 2027-04-10, #1 starter 2027-04-10..2027-05-10 500, paid 500, "
      + "watch starter",
  ]
  _ = story.does_on("2027-04-20", :cancel)
  expect story.does_on("2027-07-01", :sign_up(starter, none))
    == ["2027-07-01 sign_up, #2 starter 2027-07-01..2027-08-01 500, paid 500, watch starter"]
}

test "one that's declined is void, and doesn't use up the trial" {
  var story = Story("2027-04-10")
  _ = story.does(:card(:expire))
  expect story.does(sign_up_from("2027-04-03", starter)) == [
    "2027-04-10 sign_up from 2027-04-03, #1 starter 2027-04-03..2027-05-03 500, declined 500, "
      + "void #1",
  ]
  _ = story.does(:card(:replace))
  expect story.does(:sign_up(starter, none)) == ["2027-04-10 sign_up, watch starter"]
  expect story.waits_until("2027-04-24")
    == ["2027-04-24 trial_end, #2 starter 2027-04-24..2027-05-24 500, paid 500"]
}

// Their balance is 6,709, and their paid time ended today, on 2027-03-31.
fn left_with_a_balance() -> Story {
  var story = signed_up("2027-01-31", annual, at_once)
  _ = story.does_on("2027-03-01", :cancel)
  expect story.does_on("2027-03-10", :change_plan(premium))[0].contains("balance 0 to 6709,")
  expect story.waits_until("2027-03-31") == ["2027-03-31 period_end, watch nothing"]
  story
}

test "the balance pays as it does for any sign-up" {
  var story = left_with_a_balance()
  expect story.does_on("2027-06-10", sign_up_from("2027-06-05", basic)) == [
    "2027-06-10 sign_up from 2027-06-05, #3 basic 2027-06-05..2027-07-05 1000, takes 1000, "
      + "balance 6709 to 5709, watch basic",
  ]
  expect story.waits_until("2027-07-05") == [
    "2027-07-05 period_end, #4 basic 2027-07-05..2027-08-05 1000, takes 1000, balance 5709 to 4709",
  ]
}

// They paid up to 2027-04-05 and left, and it's now 2027-04-10.
fn gone_for_five_days(plan: Plan = basic) -> Story {
  var story = signed_up("2027-03-05", plan)
  _ = story.does(:cancel)
  _ = story.waits_until("2027-04-10")
  story
}

test "a start date can't reach back into paid time, but can be the day that it ended" {
  var story = gone_for_five_days(each(basic, free))
  expect story.does(sign_up_from("2027-04-04", basic)) fails :refused(:start_already_billed)

  // This year would take in all of the paid time, though its first day wasn't billed.
  expect story.does(sign_up_from("2027-03-01", annual)) fails :refused(:start_already_billed)
  expect story.does(sign_up_from("2027-04-05", basic))[0]
    .contains("#2 basic 2027-04-05..2027-05-05 1000, paid 1000,")
}

test "a bad card isn't tried for days that are paid, and a void invoice doesn't hide them" {
  var story = gone_for_five_days()
  _ = story.does(:card(:expire))
  expect story.does(sign_up_from("2027-04-08", basic))[0].contains("declined 1000, void #2")
  expect story.does(sign_up_from("2027-04-04", basic)) fails :refused(:start_already_billed)
  _ = story.does(:card(:replace))
  expect story.does(sign_up_from("2027-04-05", basic))[0].contains("paid 1000,")
}

test "a start date can reach back over days that were credited" {
  var story = left_with_a_balance()
  _ = story.waits_until("2027-04-10")
  expect story.does(sign_up_from("2027-03-30", basic)) fails :refused(:start_already_billed)
  expect story.does(sign_up_from("2027-03-31", basic))[0].contains("2027-03-31..2027-04-30 1000,")
}

test "a start date can reach back over a grace period, unless its invoice was paid" {
  var lapsed = signed_up("2027-03-01", basic)
  _ = lapsed.does(:card(:expire))
  _ = lapsed.does_on("2027-04-02", :cancel)
  var settled = copy lapsed
  _ = lapsed.does_on("2027-04-10", :card(:replace))
  expect lapsed.does(sign_up_from("2027-03-31", basic)) fails :refused(:start_already_billed)
  expect lapsed.does(sign_up_from("2027-04-01", basic))[0].contains("2027-04-01..2027-05-01 1000,")

  _ = settled.does(:card(:replace))
  expect settled.does_on("2027-05-05", sign_up_from("2027-04-30", basic)) fails :refused(
    :start_already_billed
  )
}

test "a debt that's paid late after canceling ends access, and only its own days stand billed" {
  var story = signed_up("2027-01-01", basic, Policy { grace_days: 90 })
  _ = story.does(:card(:expire))
  expect story.waits_until("2027-02-02")
    == ["2027-02-01 period_end, #2 basic 2027-02-01..2027-03-01 1000, declined 1000"]
  _ = story.does(:cancel)
  expect story.does_on("2027-03-20", :card(:replace))
    == ["2027-03-20 replace, paid 1000", "2027-03-20 period_end, watch nothing"]
  expect story.does(sign_up_from("2027-02-28", basic)) fails :refused(:start_already_billed)
  expect story.does(sign_up_from("2027-03-01", basic)) == [
    "2027-03-20 sign_up from 2027-03-01, #3 basic 2027-03-01..2027-04-01 1000, paid 1000, "
      + "watch basic",
  ]
}

test "a start date can reach back over a trial or a pause" {
  var story = Story("2027-03-01")
  if each(true, false) {
    _ = story.does_on("2027-03-25", :sign_up(starter, none))
    _ = story.does(:cancel)
  } else {
    _ = story.does(:sign_up(basic, none))
    _ = story.does(:pause(2))
    _ = story.does_on("2027-04-10", :cancel)
  }

  expect story.does_on("2027-04-10", sign_up_from("2027-04-01", basic))[0]
    .contains("2027-04-01..2027-05-01 1000, paid 1000,")
}

// 2028 is a leap year, and these days include the end of a month of each length.
type DayOfSpring = Int where 0 <= it <= 125

test "a subscription with a start date renews as one that was bought on that date" (
  offset: DayOfSpring,
  days_late: u16,
) {
  plan = Plan { ..basic, months: each(1, 3, 12) }
  start = days_after(date("2027-12-28"), offset)
  today = days_after(start, Int(days_late) % (35 * plan.months))
  var punctual = TestClock(start, week_of_grace, 0), late = TestClock(today, week_of_grace, 0)
  bought = punctual.act(punctual.add_customers(1, Habits {}), :sign_up(plan, none))
  has_renewed = not punctual.advance_to(today).is_empty()

  ann = late.add_customers(1, Habits {})
  sign_up = Action.sign_up(Plan { ..plan, trial_days: 14 }, start)
  if has_renewed {
    expect late.act(ann, sign_up) fails :refused(:start_too_early)
    return
  }

  expect late.act(ann, sign_up) == [Event { ..bought[0], date: today, cause: :action(sign_up) }]
  expect late.advance_to(date("2032-06-01")) == punctual.advance_to(date("2032-06-01"))
}

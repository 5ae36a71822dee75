// Cases for a clock that switches plans at once. The auditor checks each history as it grows.

import ./habits { Habits }
import ./helpers { annual, at_once, basic, deluxe, free, premium, taster, week_of_grace }
import ./story { Story, signed_up }
import ./terms { Plan, Policy }

// It's 2027-04-16, the balance is 500, and basic renews on 2027-05-01.
fn downgraded(policy: Policy = at_once) -> Story {
  var story = signed_up("2027-04-01", premium, policy)
  _ = story.does_on("2027-04-16", :change_plan(basic))
  story
}

test "a cheaper plan begins that day, and the leftover credit goes toward the renewal" {
  var story = signed_up("2027-04-01", premium, at_once)
  expect story.does_on("2027-04-16", :change_plan(basic)) == [
    "2027-04-16 change_plan, #2 basic 2027-04-16..2027-05-01 500, "
      + "credit premium 2027-04-16..2027-05-01 1000, adds 500, balance 0 to 500, watch basic",
  ]
  expect story.waits_until("2027-05-01") == [
    "2027-05-01 period_end, #3 basic 2027-05-01..2027-06-01 1000, takes 500, paid 500, "
      + "balance 500 to 0",
  ]
}

test "without the setting, a cheaper plan still waits" {
  var story = signed_up("2027-04-01", premium, week_of_grace)
  expect story.does_on("2027-04-16", :change_plan(basic)) == ["2027-04-16 change_plan"]
  expect story.waits_until("2027-05-01")
    == ["2027-05-01 period_end, #2 basic 2027-05-01..2027-06-01 1000, paid 1000, watch basic"]
}

test "a switch between yearly plans keeps the year" {
  var story = signed_up("2027-01-31", deluxe, at_once)
  expect story.does_on("2027-03-10", :change_plan(annual)) == [
    "2027-03-10 change_plan, #2 annual 2027-03-10..2028-01-31 8063, "
      + "credit deluxe 2027-03-10..2028-01-31 21501, adds 13438, balance 0 to 13438, watch annual",
  ]
  expect story.waits_until("2028-01-31") == [
    "2028-01-31 period_end, #3 annual 2028-01-31..2029-01-31 9000, takes 9000, "
      + "balance 13438 to 4438",
  ]
}

test "a longer plan gets a new period, from the latest monthly billing date" {
  var story = signed_up("2027-01-31", basic, at_once)
  expect story.does_on("2027-03-10", :change_plan(annual)) == [
    "2027-03-10 change_plan, #3 annual 2027-03-10..2028-02-29 8754, "
      + "credit basic 2027-03-10..2027-03-31 677, paid 8077, watch annual",
  ]
  expect story.waits_until("2028-02-29")
    == ["2028-02-29 period_end, #4 annual 2028-02-29..2029-02-28 9000, paid 9000"]
}

const annual_to_premium = "2027-03-10 change_plan, #2 premium 2027-03-10..2027-03-31 1354, "
  + "credit annual 2027-03-10..2028-01-31 8063, adds 6709, balance 0 to 6709, watch premium"

// It's 2027-03-10, the balance is 6,709, and premium renews on 2027-03-31.
fn gone_monthly() -> Story {
  var story = signed_up("2027-01-31", annual, at_once)
  expect story.does_on("2027-03-10", :change_plan(premium)) == [annual_to_premium]
  story
}

const renewals_from_the_balance: List<Text> = [
  "2027-03-31 period_end, #3 premium 2027-03-31..2027-04-30 2000, takes 2000, balance 6709 to 4709",
  "2027-04-30 period_end, #4 premium 2027-04-30..2027-05-31 2000, takes 2000, balance 4709 to 2709",
  "2027-05-31 period_end, #5 premium 2027-05-31..2027-06-30 2000, takes 2000, balance 2709 to 709",
]

test "what's left of a year pays for months, which keep the billing day" {
  var story = gone_monthly()
  expect story.waits_until("2027-06-29") == renewals_from_the_balance
  expect story.waits_until("2027-06-30") == [
    "2027-06-30 period_end, #6 premium 2027-06-30..2027-07-31 2000, takes 709, paid 1291, "
      + "balance 709 to 0",
  ]
}

test "a lapse gives back what its invoice took, and the next sign-up takes it" {
  var story = gone_monthly()
  _ = story.does_on("2027-03-11", :card(:expire))
  expect story.waits_until("2027-06-29") == renewals_from_the_balance
  expect story.waits_until("2027-08-05") == [
    "2027-06-30 period_end, #6 premium 2027-06-30..2027-07-31 2000, takes 709, declined 1291, "
      + "balance 709 to 0",
    "2027-07-03 retry, declined 1291",
    "2027-07-07 retry, declined 1291",
    "2027-07-07 grace_end, void #6, balance 0 to 709, watch nothing",
  ]
  expect story.does(:card(:replace)) == ["2027-08-05 replace"]
  expect story.does(:sign_up(basic, none)) == [
    "2027-08-05 sign_up, #7 basic 2027-08-05..2027-09-05 1000, takes 709, paid 291, "
      + "balance 709 to 0, watch basic",
  ]
}

test "a declined switch changes nothing" {
  var story = gone_monthly()
  _ = story.does_on("2027-03-11", :card(:expire))
  expect story.does_on("2027-03-20", :change_plan(deluxe)) == [
    "2027-03-20 change_plan, #3 deluxe 2027-03-20..2028-02-29 22688, "
      + "credit premium 2027-03-20..2027-03-31 709, takes 6709, declined 15270, void #3",
  ]
  expect story.waits_until("2027-03-31") == [
    "2027-03-31 period_end, #4 premium 2027-03-31..2027-04-30 2000, takes 2000, "
      + "balance 6709 to 4709",
  ]
}

test "a charge that the balance paid can be credited" {
  var story = gone_monthly()
  expect story.does_on("2027-04-15", :change_plan(basic)) == [
    "2027-04-15 change_plan, #4 basic 2027-04-15..2027-04-30 500, "
      + "credit premium 2027-04-15..2027-04-30 1000, adds 500, balance 4709 to 5209, watch basic",
  ]
}

test "a waiting cancellation takes effect when the new paid time ends, and pays nothing out" {
  var story = signed_up("2027-01-31", annual, at_once)
  _ = story.does_on("2027-03-01", :cancel)
  expect story.does_on("2027-03-10", :change_plan(premium)) == [annual_to_premium]
  expect story.waits_until("2028-03-31") == ["2027-03-31 period_end, watch nothing"]
  expect story.does(:sign_up(basic, none)) == [
    "2028-03-31 sign_up, #3 basic 2028-03-31..2028-04-30 1000, takes 1000, balance 6709 to 5709, "
      + "watch basic",
  ]
}

test "a waiting pause begins when the new paid time ends" {
  var story = signed_up("2027-01-31", annual, at_once)
  _ = story.does(:pause(2))
  expect story.does_on("2027-03-10", :change_plan(premium)) == [annual_to_premium]
  expect story.waits_until("2027-05-31") == [
    "2027-03-31 period_end, watch nothing",
    "2027-05-31 pause_end, #3 premium 2027-05-31..2027-06-30 2000, takes 2000, "
      + "balance 6709 to 4709, watch premium",
  ]
}

test "a switch on a billing date gets a whole period, and switching back begins a new year" {
  var story = signed_up("2027-01-31", annual, at_once)
  expect story.does_on("2027-04-30", :change_plan(basic))[0]
    .contains("#2 basic 2027-04-30..2027-05-31 1000,")
  expect story.does(:change_plan(annual)) == [
    "2027-04-30 change_plan, #3 annual 2027-04-30..2028-04-30 9000, "
      + "credit basic 2027-04-30..2027-05-31 1000, takes 5805, paid 2195, balance 5805 to 0, "
      + "watch annual",
  ]
}

test "a switch between two plans of one price can cost a cent" {
  var story = signed_up("2027-04-01", free, at_once)
  expect story.does_on("2027-04-11", :change_plan(basic)) == [
    "2027-04-11 change_plan, #2 basic 2027-04-11..2027-05-01 666, "
      + "credit free 2027-04-11..2027-05-01 0, paid 666, watch basic",
  ]
  expect story.does_on("2027-04-16", :change_plan(Plan { ..basic, name: "twin" })) == [
    "2027-04-16 change_plan, #3 twin 2027-04-16..2027-05-01 500, "
      + "credit basic 2027-04-16..2027-05-01 499, paid 1, watch twin",
  ]
}

test "a switch by habit takes effect at once too" {
  var story = signed_up("2027-04-01", premium, at_once, Habits { plans: [basic], downgrade: 1 })
  expect story.waits_until("2027-04-30") == [
    "2027-04-01 change_plan, #2 basic 2027-04-01..2027-05-01 1000, "
      + "credit premium 2027-04-01..2027-05-01 2000, adds 1000, balance 0 to 1000, watch basic",
  ]
}

test "the present plan is refused, and so is any while an invoice is overdue" {
  var story = downgraded()
  expect story.does(:change_plan(basic)) fails :refused(:nothing_to_change)
  _ = story.does(:card(:expire))
  expect story.does_on("2027-05-01", :change_plan(each(premium, annual))) fails :refused(
    :payment_overdue
  )
}

test "a change during a trial or a pause is still free" {
  var trying = signed_up("2027-04-01", taster, at_once), away = downgraded()
  expect trying.does(:change_plan(annual)) == ["2027-04-01 change_plan, watch annual"]
  _ = away.does(:pause(1))
  expect away.does_on("2027-05-10", :change_plan(annual)) == ["2027-05-10 change_plan"]
}

test "the balance outlasts a pause, and goes toward the invoice that ends it" {
  var story = downgraded()
  _ = story.does(:pause(1))
  expect story.waits_until("2027-05-22") == ["2027-05-01 period_end, watch nothing"]
  var early = copy story
  expect story.waits_until("2027-06-01") == [
    "2027-06-01 pause_end, #3 basic 2027-06-01..2027-07-01 1000, takes 500, paid 500, "
      + "balance 500 to 0, watch basic",
  ]

  _ = early.does(:card(:expire))
  expect early.does(:resume) == [
    "2027-05-22 resume, #3 basic 2027-05-22..2027-06-01 322, takes 322, balance 500 to 178, "
      + "watch basic",
  ]
}

test "a retry asks only for what the balance left" {
  var story = downgraded()
  _ = story.does(:card(:run_out_of_funds))
  _ = story.does_on("2027-05-02", :card(:top_up))
  expect story.waits_until("2027-05-31") == ["2027-05-04 retry, paid 500"]
}

test "with no grace period, a declined renewal leaves the balance as it was" {
  var story = downgraded(Policy { switch_at_once: true })
  _ = story.does(:card(:expire))
  expect story.waits_until("2027-05-01") == [
    "2027-05-01 period_end, #3 basic 2027-05-01..2027-06-01 1000, takes 500, declined 500, "
      + "void #3, watch nothing",
  ]
}

// The card pays only once the balance is empty, so no balance can outgrow the dearest plan.
test "the largest price can go to the balance and back, again and again" {
  most = Int.max_value()
  dearest = Plan { name: "dearest", cents: most }
  var story = signed_up("2027-04-01", dearest, at_once)
  for _ in 0..3 {
    expect story.does(:change_plan(free))[0].contains("adds {most}, balance 0 to {most},")
    expect story.does(:change_plan(dearest))[0].contains("takes {most}, balance {most} to 0,")
  }
}

// Histories that nobody wrote by hand, from habits or from generated scripts, for the auditor to
// check.

import time { Date }
import ./auditor { expect_rules_hold, is_true_reason, last_day_billed }
import ./calendar { Cents }
import ./events { Action, CardChange }
import ./habits { Habits }
import ./helpers { basic, date, days_after, free, premium, standard, taster, week_of_grace, yearly }
import ./population { restless }
import ./story { Story, signed_up }
import ./terms { Plan, Policy }
import ./testclock { TestClock, explain }

test "the rules hold for customers who act by habit" (seed: Int) {
  policy = Policy { ..week_of_grace, switch_at_once: each(false, true) }
  clock = TestClock(date("2027-01-01"), policy, seed)
  audit_customers(clock, policy, 2, restless, until: date("2028-01-01"))
}

test "the rules hold from the end of a month, through a leap year, under odd policies" {
  grace = each(
    Policy {},
    Policy { grace_days: 1, retry_days: [1] },
    Policy { grace_days: 10, retry_days: [9, 2, 2] },
    Policy { grace_days: 100, retry_days: [31, 70, 100] },
  )
  policy = Policy { ..grace, switch_at_once: each(false, true) }
  quarterly = Plan { name: "quarterly", cents: 2500, months: 3 }
  plans = [free, basic, standard, premium, taster, quarterly, Plan { ..quarterly, cents: 2999 }]
  habits = Habits { ..restless, plans, sign_up: 2, upgrade: 10, top_up: 40 }
  clock = TestClock(date("2027-12-29"), policy, policy.grace_days)
  audit_customers(clock, policy, 30, habits, until: date("2029-04-01"))
}

// Adds customers to a clock that has none, runs it, and audits each one's history.
fn audit_customers(
  take clock: TestClock,
  policy: Policy,
  count: Size,
  habits: Habits,
  until: Date,
) {
  _ = clock.add_customers(count, habits)
  happened = clock.advance_to(until)
  for number in 0..count {
    expect_rules_hold(happened.filter(event => event.customer == number), policy, until)
  }
}

// Short periods let a few steps reach several renewals.
type ShortMonths = Int where 1 <= it <= 2

type Move =
  | wait(u8)
  | join(Cents, ShortMonths)
  | join_late(Cents, ShortMonths, u8)
  | switch(Cents, ShortMonths)
  | pause(ShortMonths)
  | cancel
  | resume
  | card(CardChange)

// Returns the story of a customer who signs up, and makes each of these moves that isn't refused.
fn play(policy: Policy, has_trial: Bool, moves: [Move]) -> Story {
  var story = signed_up("2027-12-31", if has_trial { taster } else { basic }, policy)

  // With an audit after every move, these tests would have time for only a quarter of their inputs.
  story.audits_each_call = false
  for move in moves {
    action: Action = match move {
      :wait(days) => {
        _ = story.waits_for(days % 50)
        continue
      }
      :join(cents, months) => :sign_up(Plan { name: "{cents}", cents, months }, none)
      :join_late(cents, months, days) =>
        :sign_up(Plan { name: "{cents}", cents, months }, days_after(story.today, -Int(days % 70)))
      :switch(cents, months) => :change_plan(Plan { name: "{cents}", cents, months })
      :pause(months) => :pause(months)
      :cancel => :cancel
      :resume => :resume
      :card(change) => :card(change)
    }

    _ = story.does(action) catch :refused(_) { continue }
  }

  story
}

// No period in a script is as long as 70 days, so this ends any subscription.
fn leave_for_good(edit story: Story) {
  _ = story.does(:cancel) catch :refused(_) { List<Text>() }
  _ = story.waits_for(70)
}

test "the rules hold whatever a customer is told to do" (
  policy: Policy,
  has_trial: Bool,
  moves: List<Move>,
) {
  story = play(policy, has_trial, moves)
  expect_rules_hold(story.history, policy, story.today)
}

test "a start date is refused for a customer's past only if a day would be billed twice" (
  switch_at_once: Bool,
  has_trial: Bool,
  moves: List<Move>,
) {
  var story = play(Policy { ..week_of_grace, switch_at_once }, has_trial, moves)
  leave_for_good(edit story)

  last_billed = last_day_billed(story.history)
  for start in days_after(story.today, -150).through(story.today) {
    var tried = copy story.clock
    if last_billed is some(last) and start <= last {
      expect tried.act(0, :sign_up(yearly, start)) fails :refused(:start_already_billed)
    } else {
      expect tried.act(0, :sign_up(yearly, start))[0].billing.issued?.charge.days.from == start
    }
  }
}

test "a refusal's reason is true of the customer, whatever their plans cost" (
  switch_at_once: Bool,
  has_trial: Bool,
  moves: List<Move>,
) {
  var story = play(Policy { ..week_of_grace, switch_at_once }, has_trial, moves)
  expect_true_reasons(story)

  // Only a customer who has left gets a reason that's about a start date.
  leave_for_good(edit story)
  expect_true_reasons(story)
}

// Tries each kind of action on a copy of the story's clock.
fn expect_true_reasons(story: Story) {
  var actions: List<Action> = [:change_plan(basic), :pause(1), :cancel, :resume]
  for days in [-400, -150, -60, -20, 0, 1] {
    actions.push(:sign_up(yearly, days_after(story.today, days)))
  }

  for action in actions {
    var tried = copy story.clock
    _ = tried.act(0, action) catch error {
      expect is_true_reason(explain(error), action, story.history, story.today)
      continue
    }
  }
}

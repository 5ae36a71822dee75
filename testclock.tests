import time { Date }
import ./auditor { expect_rules_hold, is_true_reason, last_day_billed }
import ./calendar { Cents }
import ./events { CardChange }
import ./helpers {
  basic, century, date, days_after, describe, free, premium, standard, taster, week_of_grace,
  yearly,
}
import ./population { restless }
import ./terms { Plan }

test "events come by date, and then by customer" {
  var clock = TestClock(date("2027-01-01"), week_of_grace, 0)
  for plan in [basic, taster, basic] {
    _ = clock.act(clock.add_customers(1, Habits {}), :sign_up(plan, none))
  }

  happened = clock.advance_to(date("2027-02-01"))
  expect happened.map(event => "{event.customer} {event.date}")
    == ["1 2027-01-15", "0 2027-02-01", "2 2027-02-01"]
  expect clock.today == date("2027-02-01")
  expect clock.advance_to(date("2027-02-01")) == []
}

test "a call that fails says why" {
  var clock = TestClock(date("2027-01-02"), week_of_grace, 0)
  ann = clock.add_customers(1, Habits {})
  expect clock.advance_to(date("2027-01-01")) fails :date_has_passed
  expect clock.act(each(-1, 1), :cancel) fails :no_such_customer
  expect clock.act(ann, :cancel) fails :refused(:not_subscribed)
  expect explain(:refused(:not_subscribed)) == "the customer has no subscription"
}

test "a switch to the longest period fits on the clock's last day" {
  var clock = TestClock(date("9899-12-31"), Policy { switch_at_once: true }, 0)
  ann = clock.add_customers(1, Habits {})
  _ = clock.act(ann, :sign_up(basic, none))
  expect describe(clock.act(ann, :change_plan(century))[0]).contains("9899-12-31..9999-12-31")
}

test "the longest period fits on the clock's last day" {
  var clock = TestClock(date("9899-12-31"), week_of_grace, 0)
  expect describe(clock.act(clock.add_customers(1, Habits {}), :sign_up(century, none))[0])
    .contains("9899-12-31..9999-12-31")
}

test "a start date can be as long ago as the longest period allows" {
  var clock = TestClock(date("9899-12-31"), week_of_grace, 0)
  ann = clock.add_customers(1, Habits {})
  expect clock.act(ann, :sign_up(century, date("9799-12-31"))) fails :refused(:start_too_early)
  expect describe(clock.act(ann, :sign_up(century, date("9800-01-01")))[0])
    .contains("9800-01-01..9900-01-01 {century.cents},")
}

// 2028 is a leap year, and these days include the end of a month of each length.
type DayOfSpring = Int where 0 <= it <= 125

test "a subscription with a start date renews as one that was bought on that date" (
  offset: DayOfSpring,
  days_late: u16,
) {
  plan = Plan { ..basic, months: each(1, 3, 12) }
  start = days_after(date("2027-12-28"), offset)
  today = days_after(start, Int(days_late) % (35 * plan.months))
  var punctual = TestClock(start, week_of_grace, 0), late = TestClock(today, week_of_grace, 0)
  bought = punctual.act(punctual.add_customers(1, Habits {}), :sign_up(plan, none))
  has_renewed = not punctual.advance_to(today).is_empty()

  ann = late.add_customers(1, Habits {})
  sign_up = Action.sign_up(Plan { ..plan, trial_days: 14 }, start)
  if has_renewed {
    expect late.act(ann, sign_up) fails :refused(:start_too_early)
    return
  }

  expect late.act(ann, sign_up) == [Event { ..bought[0], date: today, cause: :action(sign_up) }]
  expect late.advance_to(date("2032-06-01")) == punctual.advance_to(date("2032-06-01"))
}

test "the rules hold for customers who act by habit" (seed: Int) {
  policy = Policy { ..week_of_grace, switch_at_once: each(false, true) }
  var clock = TestClock(date("2027-01-01"), policy, seed)
  _ = clock.add_customers(2, restless)
  clock.audit_until(date("2028-01-01"))
}

test "the rules hold from the end of a month, through a leap year, under odd policies" {
  grace = each(
    Policy {},
    Policy { grace_days: 1, retry_days: [1] },
    Policy { grace_days: 10, retry_days: [9, 2, 2] },
    Policy { grace_days: 100, retry_days: [31, 70, 100] },
  )
  policy = Policy { ..grace, switch_at_once: each(false, true) }
  quarterly = Plan { name: "quarterly", cents: 2500, months: 3 }
  plans = [free, basic, standard, premium, taster, quarterly, Plan { ..quarterly, cents: 2999 }]
  var clock = TestClock(date("2027-12-29"), policy, policy.grace_days)
  _ = clock.add_customers(30, Habits { ..restless, plans, sign_up: 2, upgrade: 10, top_up: 40 })
  clock.audit_until(date("2029-04-01"))
}

// The clock's customers mustn't have done anything yet.
fn TestClock.audit_until(edit self, day: Date) {
  happened = @advance_to(day)
  for number in 0..@customers.size {
    expect_rules_hold(happened.filter(event => event.customer == number), @policy, day)
  }
}

// Short periods let a few steps reach several renewals.
type ShortMonths = Int where 1 <= it <= 2

type Move =
  | wait(u8)
  | join(Cents, ShortMonths)
  | join_late(Cents, ShortMonths, u8)
  | switch(Cents, ShortMonths)
  | pause(ShortMonths)
  | cancel
  | resume
  | card(CardChange)

// Adds a customer who signs up and makes these moves, and returns their history.
fn TestClock.play(edit self, has_trial: Bool, moves: [Move]) -> List<Event> {
  ann = @add_customers(1, Habits {})
  var history = @act(ann, :sign_up(if has_trial { taster } else { basic }, none))
  for move in moves {
    action: Action = match move {
      :wait(days) => {
        history += @advance_to(days_after(@today, days % 50))
        continue
      }
      :join(cents, months) => :sign_up(Plan { name: "{cents}", cents, months }, none)
      :join_late(cents, months, days) =>
        :sign_up(Plan { name: "{cents}", cents, months }, days_after(@today, -Int(days % 70)))
      :switch(cents, months) => :change_plan(Plan { name: "{cents}", cents, months })
      :pause(months) => :pause(months)
      :cancel => :cancel
      :resume => :resume
      :card(change) => :card(change)
    }

    history += @act(ann, action) catch :refused(_) { continue }
  }

  history
}

test "the rules hold whatever a customer is told to do" (
  policy: Policy,
  has_trial: Bool,
  moves: List<Move>,
) {
  var clock = TestClock(date("2027-12-31"), policy, 0)
  history = clock.play(has_trial, moves)
  expect_rules_hold(history, policy, clock.today)
}

test "a start date is refused for a customer's past only if a day would be billed twice" (
  switch_at_once: Bool,
  has_trial: Bool,
  moves: List<Move>,
) {
  var clock = TestClock(date("2027-12-31"), Policy { ..week_of_grace, switch_at_once }, 0)
  var history = clock.play(has_trial, moves)

  // No period here is as long as 70 days, so this ends any subscription.
  history += clock.act(0, :cancel) catch :refused(_) { List<Event>() }
  history += clock.advance_to(days_after(clock.today, 70))

  last_billed = last_day_billed(history)
  for start in days_after(clock.today, -150).through(clock.today) {
    var tried = copy clock
    if last_billed is some(last) and start <= last {
      expect tried.act(0, :sign_up(yearly, start)) fails :refused(:start_already_billed)
    } else {
      expect tried.act(0, :sign_up(yearly, start))[0].billing.issued?.charge.days.from == start
    }
  }
}

test "a refusal's reason is true of the customer, whatever their plans cost" (
  switch_at_once: Bool,
  has_trial: Bool,
  moves: List<Move>,
) {
  var clock = TestClock(date("2027-12-31"), Policy { ..week_of_grace, switch_at_once }, 0)
  var history = clock.play(has_trial, moves)
  clock.expect_true_reasons(history)

  // Only a customer who has left gets a reason that's about a start date.
  history += clock.act(0, :cancel) catch :refused(_) { List<Event>() }
  history += clock.advance_to(days_after(clock.today, 70))
  clock.expect_true_reasons(history)
}

// Tries each kind of action on a copy of the clock, whose one customer has this history.
fn TestClock.expect_true_reasons(self, history: [Event]) {
  var actions: List<Action> = [:change_plan(basic), :pause(1), :cancel, :resume]
  for days in [-400, -150, -60, -20, 0, 1] {
    actions.push(:sign_up(yearly, days_after(@today, days)))
  }

  for action in actions {
    var tried = copy self
    _ = tried.act(0, action) catch error {
      expect is_true_reason(explain(error), action, history, @today)
      continue
    }
  }
}

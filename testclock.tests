import crc
import time { Date }
import ./auditor { expect_rules_hold, is_true_reason, last_day_billed }
import ./calendar { Cents }
import ./events { CardChange }
import ./helpers {
  basic, century, date, describe, free, premium, standard, taster, week_of_grace, yearly,
}
import ./terms { Plan }

test "events come by date, and then by customer" {
  var clock = TestClock(date("2027-01-01"), week_of_grace, 0)
  for plan in [basic, taster, basic] {
    _ = clock.act(clock.add_customers(1, Habits {}), :sign_up(plan, none))
  }

  happened = clock.advance_to(date("2027-02-01"))
  expect happened.map(event => "{event.customer} {event.date}")
    == ["1 2027-01-15", "0 2027-02-01", "2 2027-02-01"]
  expect clock.today == date("2027-02-01")
  expect clock.advance_to(date("2027-02-01")) == []
}

test "a call that fails says why" {
  var clock = TestClock(date("2027-01-02"), week_of_grace, 0)
  ann = clock.add_customers(1, Habits {})
  expect clock.advance_to(date("2027-01-01")) fails :date_has_passed
  expect clock.act(each(-1, 1), :cancel) fails :no_such_customer
  expect clock.act(ann, :cancel) fails :refused(:not_subscribed)
  expect explain(:refused(:not_subscribed)) == "the customer has no subscription"
}

test "a switch to the longest period fits on the clock's last day" {
  var clock = TestClock(date("9899-12-31"), Policy { switch_at_once: true }, 0)
  ann = clock.add_customers(1, Habits {})
  _ = clock.act(ann, :sign_up(basic, none))
  expect describe(clock.act(ann, :change_plan(century))[0]).contains("9899-12-31..9999-12-31")
}

test "the longest period fits on the clock's last day" {
  var clock = TestClock(date("9899-12-31"), week_of_grace, 0)
  expect describe(clock.act(clock.add_customers(1, Habits {}), :sign_up(century, none))[0])
    .contains("9899-12-31..9999-12-31")
}

test "a start date can be as long ago as the longest period allows" {
  var clock = TestClock(date("9899-12-31"), week_of_grace, 0)
  ann = clock.add_customers(1, Habits {})
  expect clock.act(ann, :sign_up(century, date("9799-12-31"))) fails :refused(:start_too_early)
  expect describe(clock.act(ann, :sign_up(century, date("9800-01-01")))[0])
    .contains("9800-01-01..9900-01-01 {century.cents},")
}

// 2028 is a leap year, and these days include the end of a month of each length.
type DayOfSpring = Int where 0 <= it <= 125

test "a subscription with a start date renews as one that was bought on that date" (
  offset: DayOfSpring,
  days_late: u16,
) {
  plan = Plan { ..basic, months: each(1, 3, 12) }
  start = days_after(date("2027-12-28"), offset)
  today = days_after(start, Int(days_late) % (35 * plan.months))
  var punctual = TestClock(start, week_of_grace, 0), late = TestClock(today, week_of_grace, 0)
  bought = punctual.act(punctual.add_customers(1, Habits {}), :sign_up(plan, none))
  has_renewed = not punctual.advance_to(today).is_empty()

  ann = late.add_customers(1, Habits {})
  sign_up = Action.sign_up(Plan { ..plan, trial_days: 14 }, start)
  if has_renewed {
    expect late.act(ann, sign_up) fails :refused(:start_too_early)
    return
  }

  expect late.act(ann, sign_up) == [Event { ..bought[0], date: today, cause: :action(sign_up) }]
  expect late.advance_to(date("2032-06-01")) == punctual.advance_to(date("2032-06-01"))
}

fn days_after(day: Date, days: Int) -> Date { day.plus_days(days) else panic("it's in range") }

const restless = Habits {
  plans: [basic, standard, premium, taster, yearly],
  sign_up: 10,
  come_back: 20,
  upgrade: 30,
  downgrade: 40,
  pause: 90,
  cancel: 120,
  resume: 60,
  run_out_of_funds: 60,
  top_up: 8,
  replace_card: 20,
  longest_pause: 3,
  card_life: 6,
}

fn populated(count: Size, habits: Habits, seed: Int = 1) -> TestClock {
  var clock = TestClock(date("2027-01-01"), week_of_grace, seed)
  _ = clock.add_customers(count, habits)
  clock
}

fn TestClock.run_a_year(edit self) -> List<Event> { @advance_to(date("2028-01-01")) }

test "the history is the same however the clock is stepped" (seed: Int, steps: List<u8>) {
  var whole = populated(3, restless, seed), stepped = populated(3, restless, seed)
  var happened = List<Event>()
  for step in steps {
    next = stepped.today.plus_days(step) else panic("it's in the calendar")
    if next.year == 2027 { happened += stepped.advance_to(next) }
  }

  expect happened + stepped.run_a_year() == whole.run_a_year()
}

test "a customer's history depends on the seed, and not on other customers" {
  var few = populated(2, restless)
  var many = populated(9, restless)
  var reseeded = populated(2, restless, 2)
  history = few.run_a_year()
  expect many.run_a_year().filter(event => event.customer < 2) == history
  expect reseeded.run_a_year() != history
}

// The checksums below cover prices, and were saved with a premium plan of 2,200.
const saved_habits = Habits {
  ..restless,
  plans: [basic, standard, Plan { ..premium, cents: 2200 }, taster, yearly],
}

// Users keep seeds in their tests, so a change to what's drawn, or in which order, breaks them. If
// this test or the next one fails, mend the code, unless you mean to change every saved seed.
test "a saved seed gives the history that it always has" {
  var clock = populated(2, saved_habits, 2027)
  expect clock.advance_to(date("2027-04-01")).filter_map(describe_choice) == [
    "2027-01-01 1 sign_up standard",
    "2027-01-06 0 sign_up premium",
    "2027-01-08 0 change_plan yearly",
    "2027-01-10 0 change_plan basic",
    "2027-01-11 1 cancel",
    "2027-01-12 1 change_plan taster",
    "2027-01-13 1 run_out_of_funds",
    "2027-01-14 1 change_plan yearly",
    "2027-01-24 1 top_up",
    "2027-01-27 1 change_plan premium",
    "2027-02-10 1 sign_up premium",
    "2027-02-28 0 pause(1)",
    "2027-02-28 0 expire",
    "2027-02-28 1 expire",
    "2027-03-07 1 pause(3)",
    "2027-03-17 0 change_plan standard",
    "2027-03-18 0 replace",
    "2027-03-20 0 run_out_of_funds",
    "2027-03-21 0 change_plan premium",
    "2027-03-29 0 top_up",
  ]
}

// Returns how many choices 100 customers make in a year, and a checksum of them.
fn sum_up_choices(seed: Int) -> Text {
  var clock = populated(100, saved_habits, seed)
  choices = clock.run_a_year().filter_map(describe_choice)
  "{choices.size} {crc.crc32(0, choices.join("\n"))}"
}

test sum_up_choices {
  2027            => "3137 1810258533"
  Int.min_value() => "3105 1385569834"
}

// The same for whole events, with all that they were billed.
fn sum_up_history(seed: Int) -> Text {
  var clock = populated(100, saved_habits, seed)
  lines = clock.run_a_year().map(event => "{event.customer} {describe(event)}")
  "{lines.size} {crc.crc32(0, lines.join("\n"))}"
}

test sum_up_history {
  2027            => "3606 470575701"
  Int.min_value() => "3565 3424248254"
}

// Says who did what and when, without what it was billed.
fn describe_choice(event: Event) -> Text? {
  :action(action) = event.cause else return none
  choice = match action {
    :sign_up(plan, _) => "sign_up {plan.name}"
    :change_plan(plan) => "change_plan {plan.name}"
    :card(change) => "{change}"
    else => "{action}"
  }

  "{event.date} {event.customer} {choice}"
}

test "no two customers live the same life, even under neighboring seeds" {
  var lives = Set<List<Text>>()
  for seed in 1..=3 {
    var clock = populated(20, restless, seed)
    happened = clock.run_a_year()
    for number in 0..20 {
      lives.add(happened.filter(event => event.customer == number).map(describe))
    }
  }

  expect lives.size == 60
}

test "a customer's history doesn't depend on which call added them" {
  var together = populated(5, restless), apart = populated(2, restless)
  _ = apart.add_customers(3, restless)
  expect apart.run_a_year() == together.run_a_year()
}

// Expects 1,200 draws, shared evenly among `choices`. The margin is about four standard deviations.
fn expect_even_shares(draws: [Int], choices: [Int]) {
  expect draws.size == 1200 and draws.all(draw => choices.has(draw))
  for choice in choices {
    share = 1200 * choices.count(other => other == choice) / choices.size
    expect (draws.count(draw => draw == choice) - share).abs() < 65
  }
}

test "a pause is as likely to have any length, from a month up to the longest" {
  var clock = populated(1200, Habits { plans: [basic], sign_up: 1, pause: 1, longest_pause: 4 })
  lengths = clock.advance_to(date("2027-01-02"))
    .filter_map(event => if event.cause is :action(:pause(months)) {
      some(Int(months))
    } else {
      none
    })

  expect_even_shares(lengths, [1, 2, 3, 4])
}

test "a card is as likely to have any life, from a month up to the longest" {
  var clock = populated(1200, Habits { plans: [yearly], sign_up: 1, card_life: 3 })
  expiries = clock.advance_to(date("2027-06-01")).filter(event => event.cause is :action(:card(_)))
  expect_even_shares(expiries.map(event => event.date.month - 1), [1, 2, 3])
}

test "each entry in a list of plans is as likely as any other" {
  plans = [basic, standard, premium, premium]
  var clock = populated(1200, Habits { plans, sign_up: 1 })
  invoices = clock.advance_to(date("2027-01-02")).filter_map(event => event.billing.issued)
  expect_even_shares(invoices.map(invoice => invoice.total), plans.map(plan => plan.cents))
}

test "customers with no habits do nothing" {
  var clock = populated(5, Habits {})
  expect clock.run_a_year() == []
}

test "a wait is the average number of days" {
  var clock = populated(1000, Habits { plans: [yearly], sign_up: 10 })
  happened = clock.advance_to(date("2027-06-01"))
  expect happened.size == 1000
  expect 9_000 < happened.sum(event => event.date.day_of_year()) < 11_000
}

// Signs 2,000 customers up for a year, and returns the average days up to each one's first
// downgrade, and from that to their second. The last only counts those who first chose `waiting`.
fn downgrade_waits(plans: List<Plan>, waiting: Plan) -> (F64, F64) {
  var clock = populated(2000, Habits { plans, downgrade: 10 })
  for number in 0..2000 { _ = clock.act(number, :sign_up(yearly, none)) }

  var firsts = List<Int>(), seconds = List<Int>()
  for _, changes in clock.advance_to(date("2027-12-31")).group_by(event => event.customer) {
    first_day = changes[0].date.day_of_year()
    firsts.push(first_day)
    if changes[0].cause == :action(:change_plan(waiting)) {
      seconds.push(changes[1].date.day_of_year() - first_day)
    }
  }

  expect firsts.size == 2000
  (F64(firsts.sum()) / F64(firsts.size), F64(seconds.sum()) / F64(seconds.size))
}

// Each margin is at least three standard deviations.
test "a downgrade's wait grows by the share of picks that name the waiting plan" {
  (plans, waiting, days) = each<(List<Plan>, Plan, F64)>(
    ([basic, premium], basic, 20.0),
    ([basic, premium], premium, 20.0),
    ([basic, premium, yearly], basic, 20.0),
    ([basic, standard, premium], basic, 15.0),
    ([basic, basic, premium], basic, 30.0),
    ([basic, basic, premium], premium, 15.0),
  )
  (first, second) = downgrade_waits(plans, waiting)
  expect 9.3 < first < 10.7
  expect 0.88 * days < second < 1.12 * days
}

test "with one plan to choose, there's no second downgrade until the first takes effect" {
  var clock = populated(1, Habits { plans: [basic], downgrade: 1 })
  _ = clock.act(0, :sign_up(yearly, none))
  expect clock.advance_to(date("2027-12-31")).map(describe) == ["2027-01-01 change_plan"]
}

test "nobody pauses by habit while a pause or a cancellation is waiting" {
  var clock = populated(1, Habits { pause: 1, longest_pause: 3 })
  _ = clock.act(0, :sign_up(yearly, none))
  _ = clock.act(0, each(Action.cancel, Action.pause(12)))
  expect clock.advance_to(date("2027-12-31")) == []
}

test "a wait counts its first day, so a wait of 1 undoes an earlier habit that very day" {
  joiner = Habits { plans: [basic], sign_up: 1 }
  (habits, first, second) = each(
    (Habits { ..joiner, run_out_of_funds: 1, top_up: 1 }, "run_out_of_funds", "top_up"),
    (Habits { ..joiner, run_out_of_funds: 1, replace_card: 1 }, "run_out_of_funds", "replace"),
    (Habits { ..joiner, cancel: 1, resume: 1 }, "cancel", "resume"),
    (Habits { ..joiner, pause: 1, resume: 1 }, "pause(1)", "resume"),
  )
  var clock = populated(1, habits)
  _ = clock.advance_to(date("2027-01-31"))
  expect clock.advance_to(date("2027-02-01")).map(describe) == [
    "2027-01-31 {first}",
    "2027-01-31 {second}",
    "2027-02-01 period_end, #2 basic 2027-02-01..2027-03-01 1000, paid 1000",
  ]
}

test "each habit leads to its own action" {
  joiner = Habits { plans: [standard], sign_up: 1 }
  choosy = Habits { plans: [basic, standard, premium] }
  (habits, expected) = each(
    (Habits { ..choosy, upgrade: 1 }, Action.change_plan(premium)),
    (Habits { ..choosy, downgrade: 1 }, Action.change_plan(basic)),
    (Habits { ..joiner, pause: 1 }, Action.pause(1)),
    (Habits { ..joiner, cancel: 1 }, Action.cancel),
    (Habits { ..joiner, run_out_of_funds: 1 }, Action.card(:run_out_of_funds)),
  )
  var clock = populated(1, habits)
  _ = clock.act(0, :sign_up(standard, none))
  expect clock.advance_to(date("2027-01-20")).map(event => event.cause) == [:action(expected)]
}

test "only a customer with the habit comes back" {
  habits = Habits { plans: [basic], sign_up: 1, cancel: 1, come_back: each<Int?>(none, 1) }
  var clock = populated(1, habits)
  sign_ups = clock.run_a_year().count(event => event.cause is :action(:sign_up(_, _)))
  expect sign_ups == if habits.come_back is none { 1 } else { 12 }
}

test "a card works through its last month, and its replacement expires too" {
  var clock = populated(1, Habits { plans: [basic], sign_up: 1, card_life: 1, replace_card: 1 })
  expect clock.advance_to(date("2027-04-30")).map(describe) == [
    "2027-01-01 sign_up, #1 basic 2027-01-01..2027-02-01 1000, paid 1000, watch basic",
    "2027-02-01 period_end, #2 basic 2027-02-01..2027-03-01 1000, paid 1000",
    "2027-02-28 expire",
    "2027-03-01 period_end, #3 basic 2027-03-01..2027-04-01 1000, declined 1000",
    "2027-03-01 replace, paid 1000",
    "2027-04-01 period_end, #4 basic 2027-04-01..2027-05-01 1000, paid 1000",
  ]
  expect clock.advance_to(date("2027-05-01")).map(describe)[0] == "2027-04-30 expire"
}

test "the rules hold for customers who act by habit" (seed: Int) {
  policy = Policy { ..week_of_grace, switch_at_once: each(false, true) }
  var clock = TestClock(date("2027-01-01"), policy, seed)
  _ = clock.add_customers(2, restless)
  clock.audit_until(date("2028-01-01"))
}

test "the rules hold from the end of a month, through a leap year, under odd policies" {
  grace = each(
    Policy {},
    Policy { grace_days: 1, retry_days: [1] },
    Policy { grace_days: 10, retry_days: [9, 2, 2] },
    Policy { grace_days: 100, retry_days: [31, 70, 100] },
  )
  policy = Policy { ..grace, switch_at_once: each(false, true) }
  quarterly = Plan { name: "quarterly", cents: 2500, months: 3 }
  plans = [free, basic, standard, premium, taster, quarterly, Plan { ..quarterly, cents: 2999 }]
  var clock = TestClock(date("2027-12-29"), policy, policy.grace_days)
  _ = clock.add_customers(30, Habits { ..restless, plans, sign_up: 2, upgrade: 10, top_up: 40 })
  clock.audit_until(date("2029-04-01"))
}

// The clock's customers mustn't have done anything yet.
fn TestClock.audit_until(edit self, day: Date) {
  happened = @advance_to(day)
  for number in 0..@customers.size {
    expect_rules_hold(happened.filter(event => event.customer == number), @policy, day)
  }
}

// Short periods let a few steps reach several renewals.
type ShortMonths = Int where 1 <= it <= 2

type Move =
  | wait(u8)
  | join(Cents, ShortMonths)
  | join_late(Cents, ShortMonths, u8)
  | switch(Cents, ShortMonths)
  | pause(ShortMonths)
  | cancel
  | resume
  | card(CardChange)

// Adds a customer who signs up and makes these moves, and returns their history.
fn TestClock.play(edit self, has_trial: Bool, moves: [Move]) -> List<Event> {
  ann = @add_customers(1, Habits {})
  var history = @act(ann, :sign_up(if has_trial { taster } else { basic }, none))
  for move in moves {
    action: Action = match move {
      :wait(days) => {
        history += @advance_to(days_after(@today, days % 50))
        continue
      }
      :join(cents, months) => :sign_up(Plan { name: "{cents}", cents, months }, none)
      :join_late(cents, months, days) =>
        :sign_up(Plan { name: "{cents}", cents, months }, days_after(@today, -Int(days % 70)))
      :switch(cents, months) => :change_plan(Plan { name: "{cents}", cents, months })
      :pause(months) => :pause(months)
      :cancel => :cancel
      :resume => :resume
      :card(change) => :card(change)
    }

    history += @act(ann, action) catch :refused(_) { continue }
  }

  history
}

test "the rules hold whatever a customer is told to do" (
  policy: Policy,
  has_trial: Bool,
  moves: List<Move>,
) {
  var clock = TestClock(date("2027-12-31"), policy, 0)
  history = clock.play(has_trial, moves)
  expect_rules_hold(history, policy, clock.today)
}

test "a start date is refused for a customer's past only if a day would be billed twice" (
  switch_at_once: Bool,
  has_trial: Bool,
  moves: List<Move>,
) {
  var clock = TestClock(date("2027-12-31"), Policy { ..week_of_grace, switch_at_once }, 0)
  var history = clock.play(has_trial, moves)

  // No period here is as long as 70 days, so this ends any subscription.
  history += clock.act(0, :cancel) catch :refused(_) { List<Event>() }
  history += clock.advance_to(days_after(clock.today, 70))

  last_billed = last_day_billed(history)
  for start in days_after(clock.today, -150).through(clock.today) {
    var tried = copy clock
    if last_billed is some(last) and start <= last {
      expect tried.act(0, :sign_up(yearly, start)) fails :refused(:start_already_billed)
    } else {
      expect tried.act(0, :sign_up(yearly, start))[0].billing.issued?.charge.days.from == start
    }
  }
}

test "a refusal's reason is true of the customer, whatever their plans cost" (
  switch_at_once: Bool,
  has_trial: Bool,
  moves: List<Move>,
) {
  var clock = TestClock(date("2027-12-31"), Policy { ..week_of_grace, switch_at_once }, 0)
  var history = clock.play(has_trial, moves)
  clock.expect_true_reasons(history)

  // Only a customer who has left gets a reason that's about a start date.
  history += clock.act(0, :cancel) catch :refused(_) { List<Event>() }
  history += clock.advance_to(days_after(clock.today, 70))
  clock.expect_true_reasons(history)
}

// Tries each kind of action on a copy of the clock, whose one customer has this history.
fn TestClock.expect_true_reasons(self, history: [Event]) {
  var actions: List<Action> = [:change_plan(basic), :pause(1), :cancel, :resume]
  for days in [-400, -150, -60, -20, 0, 1] {
    actions.push(:sign_up(yearly, days_after(@today, days)))
  }

  for action in actions {
    var tried = copy self
    _ = tried.act(0, action) catch error {
      expect is_true_reason(explain(error), action, history, @today)
      continue
    }
  }
}

// What each habit leads to, and how its waits and choices are spread.

import ./events { Action }
import ./helpers { basic, date, describe, premium, standard, yearly }
import ./population { a_year_on, populated }

test "customers with no habits do nothing" {
  var clock = populated(5, Habits {})
  expect clock.advance_to(a_year_on) == []
}

test "each habit leads to its own action" {
  joiner = Habits { plans: [standard], sign_up: 1 }
  choosy = Habits { plans: [basic, standard, premium] }
  (habits, expected) = each(
    (Habits { ..choosy, upgrade: 1 }, Action.change_plan(premium)),
    (Habits { ..choosy, downgrade: 1 }, Action.change_plan(basic)),
    (Habits { ..joiner, pause: 1 }, Action.pause(1)),
    (Habits { ..joiner, cancel: 1 }, Action.cancel),
    (Habits { ..joiner, run_out_of_funds: 1 }, Action.card(:run_out_of_funds)),
  )
  var clock = populated(1, habits)
  _ = clock.act(0, :sign_up(standard, none))
  expect clock.advance_to(date("2027-01-20")).map(event => event.cause) == [:action(expected)]
}

test "with one plan to choose, there's no second downgrade until the first takes effect" {
  var clock = populated(1, Habits { plans: [basic], downgrade: 1 })
  _ = clock.act(0, :sign_up(yearly, none))
  expect clock.advance_to(date("2027-12-31")).map(describe) == ["2027-01-01 change_plan"]
}

test "nobody pauses by habit while a pause or a cancellation is waiting" {
  var clock = populated(1, Habits { pause: 1, longest_pause: 3 })
  _ = clock.act(0, :sign_up(yearly, none))
  _ = clock.act(0, each(Action.cancel, Action.pause(12)))
  expect clock.advance_to(date("2027-12-31")) == []
}

test "a wait counts its first day, so a wait of 1 undoes an earlier habit that very day" {
  joiner = Habits { plans: [basic], sign_up: 1 }
  (habits, first, second) = each(
    (Habits { ..joiner, run_out_of_funds: 1, top_up: 1 }, "run_out_of_funds", "top_up"),
    (Habits { ..joiner, run_out_of_funds: 1, replace_card: 1 }, "run_out_of_funds", "replace"),
    (Habits { ..joiner, cancel: 1, resume: 1 }, "cancel", "resume"),
    (Habits { ..joiner, pause: 1, resume: 1 }, "pause(1)", "resume"),
  )
  var clock = populated(1, habits)
  _ = clock.advance_to(date("2027-01-31"))
  expect clock.advance_to(date("2027-02-01")).map(describe) == [
    "2027-01-31 {first}",
    "2027-01-31 {second}",
    "2027-02-01 period_end, #2 basic 2027-02-01..2027-03-01 1000, paid 1000",
  ]
}

test "only a customer with the habit comes back" {
  habits = Habits { plans: [basic], sign_up: 1, cancel: 1, come_back: each<Int?>(none, 1) }
  var clock = populated(1, habits)
  sign_ups = clock.advance_to(a_year_on).count(event => event.cause is :action(:sign_up(_, _)))
  expect sign_ups == if habits.come_back is none { 1 } else { 12 }
}

test "a card works through its last month, and its replacement expires too" {
  var clock = populated(1, Habits { plans: [basic], sign_up: 1, card_life: 1, replace_card: 1 })
  expect clock.advance_to(date("2027-04-30")).map(describe) == [
    "2027-01-01 sign_up, #1 basic 2027-01-01..2027-02-01 1000, paid 1000, watch basic",
    "2027-02-01 period_end, #2 basic 2027-02-01..2027-03-01 1000, paid 1000",
    "2027-02-28 expire",
    "2027-03-01 period_end, #3 basic 2027-03-01..2027-04-01 1000, declined 1000",
    "2027-03-01 replace, paid 1000",
    "2027-04-01 period_end, #4 basic 2027-04-01..2027-05-01 1000, paid 1000",
  ]
  expect clock.advance_to(date("2027-05-01")).map(describe)[0] == "2027-04-30 expire"
}

// Expects 1,200 draws, shared evenly among `choices`. The margin is about four standard deviations.
fn expect_even_shares(draws: [Int], choices: [Int]) {
  expect draws.size == 1200 and draws.all(draw => choices.has(draw))
  for choice in choices {
    share = 1200 * choices.count(other => other == choice) / choices.size
    expect (draws.count(draw => draw == choice) - share).abs() < 65
  }
}

test "a pause is as likely to have any length, from a month up to the longest" {
  var clock = populated(1200, Habits { plans: [basic], sign_up: 1, pause: 1, longest_pause: 4 })
  lengths = clock.advance_to(date("2027-01-02"))
    .filter_map(event => if event.cause is :action(:pause(months)) {
      some(Int(months))
    } else {
      none
    })

  expect_even_shares(lengths, [1, 2, 3, 4])
}

test "a card is as likely to have any life, from a month up to the longest" {
  var clock = populated(1200, Habits { plans: [yearly], sign_up: 1, card_life: 3 })
  expiries = clock.advance_to(date("2027-06-01")).filter(event => event.cause is :action(:card(_)))
  expect_even_shares(expiries.map(event => event.date.month - 1), [1, 2, 3])
}

test "each entry in a list of plans is as likely as any other" {
  plans = [basic, standard, premium, premium]
  var clock = populated(1200, Habits { plans, sign_up: 1 })
  invoices = clock.advance_to(date("2027-01-02")).filter_map(event => event.billing.issued)
  expect_even_shares(invoices.map(invoice => invoice.total), plans.map(plan => plan.cents))
}

test "a wait is the average number of days" {
  var clock = populated(1000, Habits { plans: [yearly], sign_up: 10 })
  happened = clock.advance_to(date("2027-06-01"))
  expect happened.size == 1000
  expect 9_000 < happened.sum(event => event.date.day_of_year()) < 11_000
}

// Signs 2,000 customers up for a year, and returns the average days up to each one's first
// downgrade, and from that to their second. The last only counts those who first chose `waiting`.
fn downgrade_waits(plans: List<Plan>, waiting: Plan) -> (F64, F64) {
  var clock = populated(2000, Habits { plans, downgrade: 10 })
  for number in 0..2000 { _ = clock.act(number, :sign_up(yearly, none)) }

  var firsts = List<Int>(), seconds = List<Int>()
  for _, changes in clock.advance_to(date("2027-12-31")).group_by(event => event.customer) {
    first_day = changes[0].date.day_of_year()
    firsts.push(first_day)
    if changes[0].cause == :action(:change_plan(waiting)) {
      seconds.push(changes[1].date.day_of_year() - first_day)
    }
  }

  expect firsts.size == 2000
  (F64(firsts.sum()) / F64(firsts.size), F64(seconds.sum()) / F64(seconds.size))
}

// Each margin is at least three standard deviations.
test "a downgrade's wait grows by the share of picks that name the waiting plan" {
  (plans, waiting, days) = each<(List<Plan>, Plan, F64)>(
    ([basic, premium], basic, 20.0),
    ([basic, premium], premium, 20.0),
    ([basic, premium, yearly], basic, 20.0),
    ([basic, standard, premium], basic, 15.0),
    ([basic, basic, premium], basic, 30.0),
    ([basic, basic, premium], premium, 15.0),
  )
  (first, second) = downgrade_waits(plans, waiting)
  expect 9.3 < first < 10.7
  expect 0.88 * days < second < 1.12 * days
}

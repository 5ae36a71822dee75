// What a history depends on, and the histories that saved seeds give.

import crc
import ./events { Event }
import ./habits { Habits }
import ./helpers { basic, date, days_after, describe, premium, standard, taster, yearly }
import ./population { a_year_on, populated, restless }
import ./terms { Plan }

test "the history is the same however the clock is stepped" (seed: Int, steps: List<u8>) {
  var whole = populated(3, restless, seed), stepped = populated(3, restless, seed)
  var happened = List<Event>(), today = date("2027-01-01")
  for step in steps {
    next = days_after(today, step)
    if next >= a_year_on { continue }
    happened += stepped.advance_to(next)
    today = next
  }

  expect happened + stepped.advance_to(a_year_on) == whole.advance_to(a_year_on)
}

test "a customer's history depends on the seed, and not on other customers" {
  var few = populated(2, restless)
  var many = populated(9, restless)
  var reseeded = populated(2, restless, 2)
  history = few.advance_to(a_year_on)
  expect many.advance_to(a_year_on).filter(event => event.customer < 2) == history
  expect reseeded.advance_to(a_year_on) != history
}

test "no two customers live the same life, even under neighboring seeds" {
  var lives = Set<List<Text>>()
  for seed in 1..=3 {
    var clock = populated(20, restless, seed)
    happened = clock.advance_to(a_year_on)
    for number in 0..20 {
      lives.add(happened.filter(event => event.customer == number).map(describe))
    }
  }

  expect lives.size == 60
}

test "a customer's history doesn't depend on which call added them" {
  var together = populated(5, restless), apart = populated(2, restless)
  _ = apart.add_customers(3, restless)
  expect apart.advance_to(a_year_on) == together.advance_to(a_year_on)
}

// The checksums below cover prices, and were saved with a premium plan of 2,200.
const saved_habits = Habits {
  ..restless,
  plans: [basic, standard, Plan { ..premium, cents: 2200 }, taster, yearly],
}

// Users keep seeds in their tests, so a change to what's drawn, or in which order, breaks them. If
// this test or the next one fails, mend the code, unless you mean to change every saved seed.
test "a saved seed gives the history that it always has" {
  var clock = populated(2, saved_habits, 2027)
  expect clock.advance_to(date("2027-04-01")).filter_map(describe_choice) == [
    "2027-01-01 1 sign_up standard",
    "2027-01-06 0 sign_up premium",
    "2027-01-08 0 change_plan yearly",
    "2027-01-10 0 change_plan basic",
    "2027-01-11 1 cancel",
    "2027-01-12 1 change_plan taster",
    "2027-01-13 1 run_out_of_funds",
    "2027-01-14 1 change_plan yearly",
    "2027-01-24 1 top_up",
    "2027-01-27 1 change_plan premium",
    "2027-02-10 1 sign_up premium",
    "2027-02-28 0 pause(1)",
    "2027-02-28 0 expire",
    "2027-02-28 1 expire",
    "2027-03-07 1 pause(3)",
    "2027-03-17 0 change_plan standard",
    "2027-03-18 0 replace",
    "2027-03-20 0 run_out_of_funds",
    "2027-03-21 0 change_plan premium",
    "2027-03-29 0 top_up",
  ]
}

test "a saved seed gives 100 customers the year that it always has" {
  (seed, choices, billed) = each(
    (2027, "3137 1810258533", "3606 470575701"),
    (Int.min_value(), "3105 1385569834", "3565 3424248254"),
  )
  var clock = populated(100, saved_habits, seed)
  happened = clock.advance_to(a_year_on)
  expect sum_up(happened.filter_map(describe_choice)) == choices
  expect sum_up(happened.map(event => "{event.customer} {describe(event)}")) == billed
}

// Returns how many lines there are, and a checksum of them.
fn sum_up(lines: [Text]) -> Text { "{lines.size} {crc.crc32(0, lines.join("\n"))}" }

// Says who did what and when, without what it was billed.
fn describe_choice(event: Event) -> Text? {
  :action(action) = event.cause else return none
  choice = match action {
    :sign_up(plan, _) => "sign_up {plan.name}"
    :change_plan(plan) => "change_plan {plan.name}"
    :card(change) => "{change}"
    else => "{action}"
  }

  "{event.date} {event.customer} {choice}"
}

// Cases for the billing rules, with "switch at once" off and no start dates.

import ./events { CardChange }
import ./helpers {
  annual, basic, date, dates_of, describe, free, premium, standard, starter, taster, week_of_grace,
  yearly,
}
import ./story { Story, signed_up }
import ./terms { Plan }

// Their renewal was declined today, on 2027-02-01.
fn overdue(policy: Policy = week_of_grace) -> Story {
  var story = signed_up("2027-01-01", basic, policy)
  _ = story.does(:card(:run_out_of_funds))
  _ = story.waits_until("2027-02-01")
  story
}

// Their pause began today, on 2027-02-28, and ends on 2027-05-31.
fn paused() -> Story {
  var story = signed_up("2027-01-31", basic)
  _ = story.does(:pause(3))
  _ = story.waits_until("2027-02-28")
  story
}

test "a subscription begun on the thirty-first returns to it after a shorter month" {
  var story = Story("2027-01-31")
  expect story.does(:sign_up(basic, none))
    == ["2027-01-31 sign_up, #1 basic 2027-01-31..2027-02-28 1000, paid 1000, watch basic"]
  expect story.waits_until("2027-04-30") == [
    "2027-02-28 period_end, #2 basic 2027-02-28..2027-03-31 1000, paid 1000",
    "2027-03-31 period_end, #3 basic 2027-03-31..2027-04-30 1000, paid 1000",
    "2027-04-30 period_end, #4 basic 2027-04-30..2027-05-31 1000, paid 1000",
  ]
}

test "a yearly plan begun on a leap day returns to it" {
  var story = signed_up("2028-02-29", yearly)
  expect dates_of(story.waits_until("2032-03-01"))
    == ["2029-02-28", "2030-02-28", "2031-02-28", "2032-02-29"]
}

test "billing begins when a trial ends" {
  var story = Story("2027-01-17")
  expect story.does(:sign_up(taster, none)) == ["2027-01-17 sign_up, watch taster"]
  expect story.waits_until("2027-02-28") == [
    "2027-01-31 trial_end, #1 taster 2027-01-31..2027-02-28 1200, paid 1200",
    "2027-02-28 period_end, #2 taster 2027-02-28..2027-03-31 1200, paid 1200",
  ]
}

test "a canceled trial runs to its end, and there's no second one" {
  var story = signed_up("2027-01-01", taster)
  expect story.does(:cancel) == ["2027-01-01 cancel"]
  expect story.waits_until("2027-03-01") == ["2027-01-15 trial_end, watch nothing"]
  expect story.does(:sign_up(taster, none))
    == ["2027-03-01 sign_up, #1 taster 2027-03-01..2027-04-01 1200, paid 1200, watch taster"]
}

test "a trial's first invoice gets a grace period, and a lapse earns no second trial" {
  var story = signed_up("2027-01-17", starter)
  _ = story.does(:card(:expire))
  expect story.waits_until("2027-02-10") == [
    "2027-01-31 trial_end, #1 starter 2027-01-31..2027-02-28 500, declined 500",
    "2027-02-03 retry, declined 500",
    "2027-02-07 retry, declined 500",
    "2027-02-07 grace_end, void #1, watch nothing",
  ]
  expect story.does(:card(:replace)) == ["2027-02-10 replace"]
  expect story.does(:sign_up(starter, none))
    == ["2027-02-10 sign_up, #2 starter 2027-02-10..2027-03-10 500, paid 500, watch starter"]
}

test "a customer who cancels keeps the time that they paid for" {
  var story = signed_up("2027-01-10", basic)
  _ = story.does(:cancel)
  expect story.waits_until("2027-06-01") == ["2027-02-10 period_end, watch nothing"]
}

test "a cancellation can be taken back" {
  var story = signed_up("2027-01-10", each(basic, taster))
  var loyal = copy story
  _ = story.does(:cancel)
  _ = story.does(:resume)
  expect story.waits_until("2027-06-01") == loyal.waits_until("2027-06-01")
}

test "an action that makes no sense is refused" {
  var story = Story("2027-01-01")
  expect story.does(each(Action.cancel, :resume)) fails :refused(:not_subscribed)
  _ = story.does(:sign_up(each(basic, taster), none))
  expect story.does(:sign_up(basic, none)) fails :refused(:already_subscribed)
  expect story.does(:resume) fails :refused(:nothing_to_change)
  _ = story.does(:cancel)
  expect story.does(:cancel) fails :refused(:nothing_to_change)
}

test "a declined renewal is retried, and access lasts until the grace period ends" {
  var story = signed_up("2027-01-01", basic)
  _ = story.does(:card(:expire))
  expect story.waits_until("2027-06-01") == [
    "2027-02-01 period_end, #2 basic 2027-02-01..2027-03-01 1000, declined 1000",
    "2027-02-04 retry, declined 1000",
    "2027-02-08 retry, declined 1000",
    "2027-02-08 grace_end, void #2, watch nothing",
  ]
}

test "the last retry can save a subscription, which keeps its billing day" {
  var story = overdue()
  _ = story.waits_until("2027-02-05")
  expect story.does(:card(:top_up)) == ["2027-02-05 top_up"]
  expect story.waits_until("2027-03-01") == [
    "2027-02-08 retry, paid 1000",
    "2027-03-01 period_end, #3 basic 2027-03-01..2027-04-01 1000, paid 1000",
  ]
}

test "a new card is charged at once" {
  var story = overdue()
  expect story.does(:card(:replace)) == ["2027-02-01 replace, paid 1000"]
  expect story.waits_until("2027-02-28") == []
}

test "with no grace period, a declined renewal ends access" {
  var story = signed_up("2027-01-01", basic, Policy {})
  _ = story.does(:card(:expire))
  expect story.waits_until("2027-06-01") == [
    "2027-02-01 period_end, #2 basic 2027-02-01..2027-03-01 1000, declined 1000, void #2, watch nothing",
  ]
}

test "canceling doesn't cut a grace period short, or stop its retries" {
  var story = overdue()
  expect story.does(:cancel) == ["2027-02-01 cancel"]
  _ = story.does(:card(:top_up))
  expect story.waits_until("2027-06-01")
    == ["2027-02-04 retry, paid 1000", "2027-03-01 period_end, watch nothing"]
}

test "taking back a cancellation while overdue bills nothing, and doesn't try the card" {
  var story = overdue()
  expect story.does_on("2027-02-02", :cancel) == ["2027-02-02 cancel"]
  expect story.does_on("2027-02-03", :resume) == ["2027-02-03 resume"]
  expect story.does(:card(:top_up)) == ["2027-02-03 top_up"]
  expect story.waits_until("2027-03-01") == [
    "2027-02-04 retry, paid 1000",
    "2027-03-01 period_end, #3 basic 2027-03-01..2027-04-01 1000, paid 1000",
  ]
  expect story.history.count(event => event.access is not none) == 1
}

test "periods that began during a long grace period are billed once the debt is paid" {
  var story = overdue(Policy { grace_days: 90 })
  expect story.waits_until("2027-04-10") == []
  expect story.does(:card(:replace)) == [
    "2027-04-10 replace, paid 1000",
    "2027-04-10 period_end, #3 basic 2027-03-01..2027-04-01 1000, paid 1000",
    "2027-04-10 period_end, #4 basic 2027-04-01..2027-05-01 1000, paid 1000",
  ]
}

test "a sign-up that's declined gives no access" {
  var story = Story("2027-01-01")
  _ = story.does(:card(:expire))
  expect story.does(:sign_up(basic, none))
    == ["2027-01-01 sign_up, #1 basic 2027-01-01..2027-02-01 1000, declined 1000, void #1"]
  expect story.does(:card(each(CardChange.top_up, :expire))) fails :refused(:nothing_to_change)
}

test "a free plan needs no card" {
  var story = signed_up("2027-01-01", free)
  _ = story.does(:card(:expire))
  expect story.waits_until("2027-02-01")
    == ["2027-02-01 period_end, #2 free 2027-02-01..2027-03-01 0"]
}

test "an upgrade credits the days that it charges again" {
  var story = signed_up("2027-04-01", basic)
  _ = story.waits_until("2027-04-11")
  expect story.does(:change_plan(standard)) == [
    "2027-04-11 change_plan, #2 standard 2027-04-11..2027-05-01 1000, "
      + "credit basic 2027-04-11..2027-05-01 666, paid 334, watch standard",
  ]

  _ = story.waits_until("2027-04-30")
  expect story.does(:change_plan(premium)) == [
    "2027-04-30 change_plan, #3 premium 2027-04-30..2027-05-01 66, "
      + "credit standard 2027-04-30..2027-05-01 50, paid 16, watch premium",
  ]
  expect story.waits_until("2027-05-01")
    == ["2027-05-01 period_end, #4 premium 2027-05-01..2027-06-01 2000, paid 2000"]
}

test "a credit is a share of what was paid, and not of the plan's price" {
  var story = signed_up("2027-04-01", free)
  _ = story.waits_until("2027-04-11")
  expect story.does(:change_plan(basic))[0].contains("basic 2027-04-11..2027-05-01 666,")

  // Half of basic's price is 500, but 15 of the 20 days that cost 666 come to 499.5.
  _ = story.waits_until("2027-04-16")
  expect story.does(:change_plan(standard)) == [
    "2027-04-16 change_plan, #3 standard 2027-04-16..2027-05-01 750, "
      + "credit basic 2027-04-16..2027-05-01 499, paid 251, watch standard",
  ]
}

test "a credit after an early resume is a share of what was paid too" {
  var story = paused()
  _ = story.waits_until("2027-03-21")
  expect story.does(:resume)[0].contains("basic 2027-03-21..2027-03-31 322,")
  _ = story.waits_until("2027-03-27")
  expect story.does(:change_plan(standard))[0].contains("credit basic 2027-03-27..2027-03-31 128,")
}

// This compares the whole subscription, which no event shows, so it uses an Account and no Story.
test "an upgrade that's declined leaves the old plan" {
  var account = Account(0, date("2027-04-01"), Frozen.of(week_of_grace))
  var set_up = List<Event>(), upgrade = List<Event>()
  account.act(:sign_up(basic, none), edit set_up)
  account.act(:card(:expire), edit set_up)
  before = copy account.subscription
  account.act(:change_plan(standard), edit upgrade)
  expect upgrade.map(describe) == [
    "2027-04-01 change_plan, #2 standard 2027-04-01..2027-05-01 1500, "
      + "credit basic 2027-04-01..2027-05-01 1000, declined 500, void #2",
  ]
  expect account.subscription == before
}

test "a downgrade, or a plan of another length, waits for the renewal" {
  var story = signed_up("2027-01-31", premium)
  expect story.does(:change_plan(basic)) == ["2027-01-31 change_plan"]
  expect story.waits_until("2027-02-28")
    == ["2027-02-28 period_end, #2 basic 2027-02-28..2027-03-31 1000, paid 1000, watch basic"]
  expect story.does(:change_plan(yearly)) == ["2027-02-28 change_plan"]
  expect story.waits_until("2027-12-31")
    == ["2027-03-31 period_end, #3 yearly 2027-03-31..2028-03-31 10000, paid 10000, watch yearly"]
}

test "an upgrade that's declined leaves the plan that was waiting" {
  var story = signed_up("2027-04-01", basic)
  expect story.does(:change_plan(annual)) == ["2027-04-01 change_plan"]
  _ = story.does_on("2027-04-16", :card(:expire))
  expect story.does(:change_plan(premium)) == [
    "2027-04-16 change_plan, #2 premium 2027-04-16..2027-05-01 1000, "
      + "credit basic 2027-04-16..2027-05-01 500, declined 500, void #2",
  ]
  _ = story.does(:card(:replace))
  expect story.waits_until("2027-05-01")
    == ["2027-05-01 period_end, #3 annual 2027-05-01..2028-05-01 9000, paid 9000, watch annual"]
}

test "a later choice of plan replaces one that's waiting" {
  var story = signed_up("2027-01-01", standard)
  expect story.does(:change_plan(standard)) fails :refused(:nothing_to_change)
  _ = story.does(:change_plan(basic))
  plan = each(standard, premium)
  _ = story.does(:change_plan(plan))
  _ = story.waits_until("2027-02-01")
  expect story.history.filter_map(event => event.access).last()?.to == plan.name
}

test "changing plan in a trial is free, and doesn't move its end" {
  var story = signed_up("2027-01-01", taster)
  expect story.does(:change_plan(premium)) == ["2027-01-01 change_plan, watch premium"]
  expect story.waits_until("2027-01-15")
    == ["2027-01-15 trial_end, #1 premium 2027-01-15..2027-02-15 2000, paid 2000"]
}

test "time that wasn't paid for earns no credit" {
  var story = overdue()
  expect story.does(:change_plan(premium)) fails :refused(:payment_overdue)
}

test "a pause begins when the paid time runs out, and ends on the billing day" {
  var story = signed_up("2027-01-31", basic)
  expect story.does(:pause(3)) == ["2027-01-31 pause(3)"]
  expect story.waits_until("2027-05-31") == [
    "2027-02-28 period_end, watch nothing",
    "2027-05-31 pause_end, #2 basic 2027-05-31..2027-06-30 1000, paid 1000, watch basic",
  ]
}

test "a plan that's waiting when a pause begins is billed when it ends" {
  var story = signed_up("2027-01-31", premium)
  _ = story.does(:change_plan(basic))
  _ = story.does(:pause(1))
  expect story.waits_until("2027-03-31") == [
    "2027-02-28 period_end, watch nothing",
    "2027-03-31 pause_end, #2 basic 2027-03-31..2027-04-30 1000, paid 1000, watch basic",
  ]
}

test "resuming early is billed up to the next billing date" {
  var story = paused()
  _ = story.waits_until("2027-03-21")
  expect story.does(:resume)
    == ["2027-03-21 resume, #2 basic 2027-03-21..2027-03-31 322, paid 322, watch basic"]

  // The credit is for the part of the period that was paid for, and not for all of it.
  expect story.does(:change_plan(standard)) == [
    "2027-03-21 change_plan, #3 standard 2027-03-21..2027-03-31 483, "
      + "credit basic 2027-03-21..2027-03-31 322, paid 161, watch standard",
  ]
  expect story.waits_until("2027-03-31")
    == ["2027-03-31 period_end, #4 standard 2027-03-31..2027-04-30 1500, paid 1500"]
}

test "resuming a yearly plan early begins a year from the latest monthly billing date" {
  var story = signed_up("2027-01-31", annual)
  _ = story.does(:pause(3))
  expect story.waits_until("2028-03-15") == ["2028-01-31 period_end, watch nothing"]

  // That's 350 of the 365 days from 2028-02-29.
  expect story.does(:resume)
    == ["2028-03-15 resume, #2 annual 2028-03-15..2029-02-28 8630, paid 8630, watch annual"]
  expect story.waits_until("2029-02-28")
    == ["2029-02-28 period_end, #3 annual 2029-02-28..2030-02-28 9000, paid 9000"]
}

test "a bad card can't end a pause early, but gets a grace period when the pause ends" {
  var story = paused()
  _ = story.does(:card(:expire))
  expect story.does(:resume)
    == ["2027-02-28 resume, #2 basic 2027-02-28..2027-03-31 1000, declined 1000, void #2"]
  expect story.waits_until("2027-05-31")
    == ["2027-05-31 pause_end, #3 basic 2027-05-31..2027-06-30 1000, declined 1000, watch basic"]
}

test "a paused customer can change plan or leave, and pays nothing for it" {
  var story = paused()
  expect story.does(:change_plan(premium)) == ["2027-02-28 change_plan"]
  var leaver = copy story
  expect story.waits_until("2027-05-31")
    == ["2027-05-31 pause_end, #2 premium 2027-05-31..2027-06-30 2000, paid 2000, watch premium"]
  expect leaver.does(:cancel) == ["2027-02-28 cancel"]
  expect leaver.waits_until("2028-01-01") == []
}

test "only paid time can be followed by a pause" {
  var trying = signed_up("2027-01-01", taster), late = overdue(), away = paused()
  expect trying.does(:pause(1)) fails :refused(:in_trial)
  expect late.does(:pause(1)) fails :refused(:payment_overdue)
  expect away.does(:pause(1)) fails :refused(:already_paused)
}

test "of a pause and a cancellation that are waiting, the later request wins" {
  var story = signed_up("2027-01-01", basic)
  _ = story.does(each(Action.cancel, :pause(1)))
  var leaver = copy story
  expect story.does(:pause(2)) == ["2027-01-01 pause(2)"]
  expect story.does(:pause(2)) fails :refused(:nothing_to_change)
  expect story.waits_until("2027-04-01") == [
    "2027-02-01 period_end, watch nothing",
    "2027-04-01 pause_end, #2 basic 2027-04-01..2027-05-01 1000, paid 1000, watch basic",
  ]

  _ = leaver.does(:pause(2))
  expect leaver.does(:cancel) == ["2027-01-01 cancel"]
  expect leaver.waits_until("2028-01-01") == ["2027-02-01 period_end, watch nothing"]
}

test "a plan with the same name and other terms is another plan" {
  (subscribed, current) = each(
    (signed_up("2027-01-01", basic), basic),
    (signed_up("2027-01-01", taster), taster),
    (paused(), basic),
  )
  var story = subscribed
  expect story.does(:change_plan(current)) fails :refused(:nothing_to_change)
  expect story.does(:change_plan(Plan { ..current, cents: 700 })) == ["{story.today} change_plan"]
  expect story.waits_until("2027-05-31")[0].contains(" 700, paid 700")
}

test "an upgrade to a plan with the same name is billed, and lists no change of access" {
  var story = signed_up("2027-04-01", basic)
  expect story.does_on("2027-04-16", :change_plan(Plan { ..basic, cents: 2000 })) == [
    "2027-04-16 change_plan, #2 basic 2027-04-16..2027-05-01 1000, "
      + "credit basic 2027-04-16..2027-05-01 500, paid 500",
  ]
  expect story.waits_until("2027-05-01")
    == ["2027-05-01 period_end, #3 basic 2027-05-01..2027-06-01 2000, paid 2000"]
}

test "a card can be replaced while it still works" {
  var story = signed_up("2027-01-01", basic)
  expect story.does(:card(:replace)) == ["2027-01-01 replace"]
}

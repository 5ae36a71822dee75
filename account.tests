import ./events { CardChange }
import ./helpers { basic, date, describe, free, premium, standard, taster, week_of_grace, yearly }
import ./terms { Plan }

fn opened(day: Str, policy: Policy = week_of_grace) -> Account {
  Account(0, date(day), Frozen.of(policy))
}

fn signed_up(day: Str, plan: Plan, policy: Policy = week_of_grace) -> Account {
  var account = opened(day, policy)
  _ = account.does(:sign_up(plan, none))
  account
}

// Its renewal was declined today, on 2027-02-01.
fn overdue(policy: Policy = week_of_grace) -> Account {
  var account = signed_up("2027-01-01", basic, policy)
  _ = account.does(:card(:run_out_of_funds))
  _ = account.waits_until("2027-02-01")
  account
}

// Its pause began today, on 2027-02-28, and ends on 2027-05-31.
fn paused() -> Account {
  var account = signed_up("2027-01-31", basic)
  _ = account.does(:pause(3))
  _ = account.waits_until("2027-02-28")
  account
}

// Each of these returns a line for each event.
fn Account.does(edit self, action: Action) -> List<Text> {
  var log = List<Event>()
  @act(action, edit log)
  log.map(describe)
}

fn Account.waits_until(edit self, day: Str) -> List<Text> {
  var log = List<Event>()
  for next in @today.through(date(day))[1..] { @start_day(next, edit log) }
  log.map(describe)
}

test "a subscription begun on the thirty-first returns to it after a shorter month" {
  var account = opened("2027-01-31")
  expect account.does(:sign_up(basic, none))
    == ["2027-01-31 sign_up, #1 basic 2027-01-31..2027-02-28 1000, paid 1000, watch basic"]
  expect account.waits_until("2027-04-30") == [
    "2027-02-28 period_end, #2 basic 2027-02-28..2027-03-31 1000, paid 1000",
    "2027-03-31 period_end, #3 basic 2027-03-31..2027-04-30 1000, paid 1000",
    "2027-04-30 period_end, #4 basic 2027-04-30..2027-05-31 1000, paid 1000",
  ]
}

test "a yearly plan begun on a leap day returns to it" {
  var account = signed_up("2028-02-29", yearly)
  expect account.waits_until("2032-03-01").map(line => line[..10])
    == ["2029-02-28", "2030-02-28", "2031-02-28", "2032-02-29"]
}

test "billing begins when a trial ends" {
  var account = opened("2027-01-17")
  expect account.does(:sign_up(taster, none)) == ["2027-01-17 sign_up, watch taster"]
  expect account.waits_until("2027-02-28") == [
    "2027-01-31 trial_end, #1 taster 2027-01-31..2027-02-28 1200, paid 1200",
    "2027-02-28 period_end, #2 taster 2027-02-28..2027-03-31 1200, paid 1200",
  ]
}

test "a canceled trial runs to its end, and there's no second one" {
  var account = signed_up("2027-01-01", taster)
  expect account.does(:cancel) == ["2027-01-01 cancel"]
  expect account.waits_until("2027-03-01") == ["2027-01-15 trial_end, watch nothing"]
  expect account.does(:sign_up(taster, none))
    == ["2027-03-01 sign_up, #1 taster 2027-03-01..2027-04-01 1200, paid 1200, watch taster"]
}

test "a customer who cancels keeps the time that they paid for" {
  var account = signed_up("2027-01-10", basic)
  _ = account.does(:cancel)
  expect account.waits_until("2027-06-01") == ["2027-02-10 period_end, watch nothing"]
}

test "a cancellation can be taken back" {
  var account = signed_up("2027-01-10", each(basic, taster))
  var loyal = copy account
  _ = account.does(:cancel)
  _ = account.does(:resume)
  expect account.waits_until("2027-06-01") == loyal.waits_until("2027-06-01")
}

test "an action that makes no sense is refused" {
  var account = opened("2027-01-01")
  expect account.does(each(Action.cancel, :resume)) fails :not_subscribed
  _ = account.does(:sign_up(each(basic, taster), none))
  expect account.does(:sign_up(basic, none)) fails :already_subscribed
  expect account.does(:resume) fails :nothing_to_change
  _ = account.does(:cancel)
  expect account.does(:cancel) fails :nothing_to_change
}

test "a declined renewal is retried, and access lasts until the grace period ends" {
  var account = signed_up("2027-01-01", basic)
  _ = account.does(:card(:expire))
  expect account.waits_until("2027-06-01") == [
    "2027-02-01 period_end, #2 basic 2027-02-01..2027-03-01 1000, declined 1000",
    "2027-02-04 retry, declined 1000",
    "2027-02-08 retry, declined 1000",
    "2027-02-08 grace_end, void #2, watch nothing",
  ]
}

test "the last retry can save a subscription, which keeps its billing day" {
  var account = overdue()
  _ = account.waits_until("2027-02-05")
  expect account.does(:card(:top_up)) == ["2027-02-05 top_up"]
  expect account.waits_until("2027-03-01") == [
    "2027-02-08 retry, paid 1000",
    "2027-03-01 period_end, #3 basic 2027-03-01..2027-04-01 1000, paid 1000",
  ]
}

test "a new card is charged at once" {
  var account = overdue()
  expect account.does(:card(:replace)) == ["2027-02-01 replace, paid 1000"]
  expect account.waits_until("2027-02-28") == []
}

test "with no grace period, a declined renewal ends access" {
  var account = signed_up("2027-01-01", basic, Policy {})
  _ = account.does(:card(:expire))
  expect account.waits_until("2027-06-01") == [
    "2027-02-01 period_end, #2 basic 2027-02-01..2027-03-01 1000, declined 1000, void #2, watch nothing",
  ]
}

test "canceling doesn't cut a grace period short, or stop its retries" {
  var account = overdue()
  expect account.does(:cancel) == ["2027-02-01 cancel"]
  _ = account.does(:card(:top_up))
  expect account.waits_until("2027-06-01")
    == ["2027-02-04 retry, paid 1000", "2027-03-01 period_end, watch nothing"]
}

test "periods that began during a long grace period are billed once the debt is paid" {
  var account = overdue(Policy { grace_days: 90 })
  expect account.waits_until("2027-04-10") == []
  expect account.does(:card(:replace)) == [
    "2027-04-10 replace, paid 1000",
    "2027-04-10 period_end, #3 basic 2027-03-01..2027-04-01 1000, paid 1000",
    "2027-04-10 period_end, #4 basic 2027-04-01..2027-05-01 1000, paid 1000",
  ]
}

test "a sign-up that's declined gives no access" {
  var account = opened("2027-01-01")
  _ = account.does(:card(:expire))
  expect account.does(:sign_up(basic, none))
    == ["2027-01-01 sign_up, #1 basic 2027-01-01..2027-02-01 1000, declined 1000, void #1"]
  expect account.does(:card(each(CardChange.top_up, :expire))) fails :nothing_to_change
}

test "a free plan needs no card" {
  var account = signed_up("2027-01-01", free)
  _ = account.does(:card(:expire))
  expect account.waits_until("2027-02-01")
    == ["2027-02-01 period_end, #2 free 2027-02-01..2027-03-01 0"]
}

test "an upgrade credits the days that it charges again" {
  var account = signed_up("2027-04-01", basic)
  _ = account.waits_until("2027-04-11")
  expect account.does(:change_plan(standard)) == [
    "2027-04-11 change_plan, #2 standard 2027-04-11..2027-05-01 1000, "
      + "credit basic 2027-04-11..2027-05-01 666, paid 334, watch standard",
  ]

  _ = account.waits_until("2027-04-30")
  expect account.does(:change_plan(premium)) == [
    "2027-04-30 change_plan, #3 premium 2027-04-30..2027-05-01 66, "
      + "credit standard 2027-04-30..2027-05-01 50, paid 16, watch premium",
  ]
  expect account.waits_until("2027-05-01")
    == ["2027-05-01 period_end, #4 premium 2027-05-01..2027-06-01 2000, paid 2000"]
}

test "a credit is a share of what was paid, and not of the plan's price" {
  var account = signed_up("2027-04-01", free)
  _ = account.waits_until("2027-04-11")
  expect account.does(:change_plan(basic))[0].contains("basic 2027-04-11..2027-05-01 666,")

  // Half of basic's price is 500, but 15 of the 20 days that cost 666 come to 499.5.
  _ = account.waits_until("2027-04-16")
  expect account.does(:change_plan(standard)) == [
    "2027-04-16 change_plan, #3 standard 2027-04-16..2027-05-01 750, "
      + "credit basic 2027-04-16..2027-05-01 499, paid 251, watch standard",
  ]
}

test "a credit after an early resume is a share of what was paid too" {
  var account = paused()
  _ = account.waits_until("2027-03-21")
  expect account.does(:resume)[0].contains("basic 2027-03-21..2027-03-31 322,")
  _ = account.waits_until("2027-03-27")
  expect account.does(:change_plan(standard))[0]
    .contains("credit basic 2027-03-27..2027-03-31 128,")
}

test "an upgrade that's declined leaves the old plan" {
  var account = signed_up("2027-04-01", basic)
  _ = account.does(:card(:expire))
  before = copy account.subscription
  expect account.does(:change_plan(standard)) == [
    "2027-04-01 change_plan, #2 standard 2027-04-01..2027-05-01 1500, "
      + "credit basic 2027-04-01..2027-05-01 1000, declined 500, void #2",
  ]
  expect account.subscription == before
}

test "a downgrade, or a plan of another length, waits for the renewal" {
  var account = signed_up("2027-01-31", premium)
  expect account.does(:change_plan(basic)) == ["2027-01-31 change_plan"]
  expect account.waits_until("2027-02-28")
    == ["2027-02-28 period_end, #2 basic 2027-02-28..2027-03-31 1000, paid 1000, watch basic"]
  expect account.does(:change_plan(yearly)) == ["2027-02-28 change_plan"]
  expect account.waits_until("2027-12-31")
    == ["2027-03-31 period_end, #3 yearly 2027-03-31..2028-03-31 10000, paid 10000, watch yearly"]
}

test "a later choice of plan replaces one that's waiting" {
  var account = signed_up("2027-01-01", standard)
  expect account.does(:change_plan(standard)) fails :nothing_to_change
  _ = account.does(:change_plan(basic))
  plan = each(standard, premium)
  _ = account.does(:change_plan(plan))
  _ = account.waits_until("2027-02-01")
  expect account.subscription.access() == plan.name
}

test "changing plan in a trial is free, and doesn't move its end" {
  var account = signed_up("2027-01-01", taster)
  expect account.does(:change_plan(premium)) == ["2027-01-01 change_plan, watch premium"]
  expect account.waits_until("2027-01-15")
    == ["2027-01-15 trial_end, #1 premium 2027-01-15..2027-02-15 2000, paid 2000"]
}

test "time that wasn't paid for earns no credit" {
  var account = overdue()
  expect account.does(:change_plan(premium)) fails :payment_overdue
}

test "a pause begins when the paid time runs out, and ends on the billing day" {
  var account = signed_up("2027-01-31", basic)
  expect account.does(:pause(3)) == ["2027-01-31 pause(3)"]
  expect account.waits_until("2027-05-31") == [
    "2027-02-28 period_end, watch nothing",
    "2027-05-31 pause_end, #2 basic 2027-05-31..2027-06-30 1000, paid 1000, watch basic",
  ]
}

test "resuming early is billed up to the next billing date" {
  var account = paused()
  _ = account.waits_until("2027-03-21")
  expect account.does(:resume)
    == ["2027-03-21 resume, #2 basic 2027-03-21..2027-03-31 322, paid 322, watch basic"]

  // The credit is for the part of the period that was paid for, and not for all of it.
  expect account.does(:change_plan(standard)) == [
    "2027-03-21 change_plan, #3 standard 2027-03-21..2027-03-31 483, "
      + "credit basic 2027-03-21..2027-03-31 322, paid 161, watch standard",
  ]
  expect account.waits_until("2027-03-31")
    == ["2027-03-31 period_end, #4 standard 2027-03-31..2027-04-30 1500, paid 1500"]
}

test "a bad card can't end a pause early, but gets a grace period when the pause ends" {
  var account = paused()
  _ = account.does(:card(:expire))
  expect account.does(:resume)
    == ["2027-02-28 resume, #2 basic 2027-02-28..2027-03-31 1000, declined 1000, void #2"]
  expect account.waits_until("2027-05-31")
    == ["2027-05-31 pause_end, #3 basic 2027-05-31..2027-06-30 1000, declined 1000, watch basic"]
}

test "a paused customer can change plan or leave, and pays nothing for it" {
  var account = paused()
  expect account.does(:change_plan(premium)) == ["2027-02-28 change_plan"]
  var leaver = copy account
  expect account.waits_until("2027-05-31")
    == ["2027-05-31 pause_end, #2 premium 2027-05-31..2027-06-30 2000, paid 2000, watch premium"]
  expect leaver.does(:cancel) == ["2027-02-28 cancel"]
  expect leaver.waits_until("2028-01-01") == []
}

test "only paid time can be followed by a pause" {
  var trying = signed_up("2027-01-01", taster), late = overdue(), away = paused()
  expect trying.does(:pause(1)) fails :in_trial
  expect late.does(:pause(1)) fails :payment_overdue
  expect away.does(:pause(1)) fails :already_paused
}

test "of a pause and a cancellation that are waiting, the later request wins" {
  var account = signed_up("2027-01-01", basic)
  _ = account.does(each(Action.cancel, :pause(1)))
  var leaver = copy account
  expect account.does(:pause(2)) == ["2027-01-01 pause(2)"]
  expect account.does(:pause(2)) fails :nothing_to_change
  expect account.waits_until("2027-04-01") == [
    "2027-02-01 period_end, watch nothing",
    "2027-04-01 pause_end, #2 basic 2027-04-01..2027-05-01 1000, paid 1000, watch basic",
  ]

  _ = leaver.does(:pause(2))
  expect leaver.does(:cancel) == ["2027-01-01 cancel"]
  expect leaver.waits_until("2028-01-01") == ["2027-02-01 period_end, watch nothing"]
}

test "a plan with the same name and other terms is another plan" {
  var account = each(signed_up("2027-01-01", basic), signed_up("2027-01-01", taster), paused())
  current = account.subscription.plan() else panic("they're all subscribed")
  expect account.does(:change_plan(current)) fails :nothing_to_change
  expect account.does(:change_plan(Plan { ..current, cents: 700 }))
    == ["{account.today} change_plan"]
  expect account.waits_until("2027-05-31")[0].contains(" 700, paid 700")
}

test "a card can be replaced while it still works" {
  var account = signed_up("2027-01-01", basic)
  expect account.does(:card(:replace)) == ["2027-01-01 replace"]
}

import ./helpers { basic, date, describe, with_trial, yearly }
import ./terms { Plan }

fn signed_up(day: Str, plan: Plan) -> Account {
  var account = Account(0, date(day))
  _ = account.does(:sign_up(plan))
  account
}

// Each of these returns a line for each event.
fn Account.does(edit self, action: Action) -> List<Text> {
  var log = List<Event>()
  @act(action, edit log)
  log.map(describe)
}

fn Account.waits_until(edit self, day: Str) -> List<Text> {
  var log = List<Event>()
  for next in @today.through(date(day))[1..] { @start_day(next, edit log) }
  log.map(describe)
}

test "a subscription begun on the thirty-first returns to it after a shorter month" {
  var account = Account(0, date("2027-01-31"))
  expect account.does(:sign_up(basic))
    == ["2027-01-31 sign_up, #1 basic 2027-01-31..2027-02-28 1000, paid 1000, watch basic"]
  expect account.waits_until("2027-04-30") == [
    "2027-02-28 period_end, #2 basic 2027-02-28..2027-03-31 1000, paid 1000",
    "2027-03-31 period_end, #3 basic 2027-03-31..2027-04-30 1000, paid 1000",
    "2027-04-30 period_end, #4 basic 2027-04-30..2027-05-31 1000, paid 1000",
  ]
}

test "a yearly plan begun on a leap day returns to it" {
  var account = signed_up("2028-02-29", yearly)
  expect account.waits_until("2032-03-01").map(line => line[..10])
    == ["2029-02-28", "2030-02-28", "2031-02-28", "2032-02-29"]
}

test "billing begins when a trial ends" {
  var account = Account(0, date("2027-01-17"))
  expect account.does(:sign_up(with_trial)) == ["2027-01-17 sign_up, watch taster"]
  expect account.waits_until("2027-02-28") == [
    "2027-01-31 trial_end, #1 taster 2027-01-31..2027-02-28 1200, paid 1200",
    "2027-02-28 period_end, #2 taster 2027-02-28..2027-03-31 1200, paid 1200",
  ]
}

test "a canceled trial runs to its end, and there's no second one" {
  var account = signed_up("2027-01-01", with_trial)
  expect account.does(:cancel) == ["2027-01-01 cancel"]
  expect account.waits_until("2027-03-01") == ["2027-01-15 trial_end, watch nothing"]
  expect account.does(:sign_up(with_trial))
    == ["2027-03-01 sign_up, #1 taster 2027-03-01..2027-04-01 1200, paid 1200, watch taster"]
}

test "a customer who cancels keeps the time that they paid for" {
  var account = signed_up("2027-01-10", basic)
  _ = account.does(:cancel)
  expect account.waits_until("2027-06-01") == ["2027-02-10 period_end, watch nothing"]
}

test "a cancellation can be taken back" {
  var account = signed_up("2027-01-10", each(basic, with_trial))
  var loyal = copy account
  _ = account.does(:cancel)
  _ = account.does(:resume)
  expect account.waits_until("2027-06-01") == loyal.waits_until("2027-06-01")
}

test "an action that makes no sense is refused" {
  var account = Account(0, date("2027-01-01"))
  expect account.does(each(Action.cancel, :resume)) fails :not_subscribed
  _ = account.does(:sign_up(each(basic, with_trial)))
  expect account.does(:sign_up(basic)) fails :already_subscribed
  expect account.does(:resume) fails :nothing_to_change
  _ = account.does(:cancel)
  expect account.does(:cancel) fails :nothing_to_change
}

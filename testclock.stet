// A calendar that a test moves forward, with the customers who live by it.

import ./account { Account }
import ./calendar { ClockDate }
import ./events { Action, Event, Refusal }
import ./terms { Policy }

pub type ClockError = date_has_passed | no_such_customer | refused(Refusal)

ClockError is Shown {
  fn text(self) -> Text {
    match self {
      :date_has_passed => "the clock can't go backward"
      :no_such_customer => "there's no such customer"
      :refused(refusal) => "{refusal}"
    }
  }
}

// Between calls, the clock stands on a day whose timers have run.
pub type TestClock { today: ClockDate, policy: Frozen<Policy>, accounts: List<Account> = [] }

export fn TestClock.new(start: ClockDate, policy: Policy) -> TestClock {
  TestClock { today: start, policy: Frozen.of(policy) }
}

export fn TestClock.date(self) -> ClockDate { @today }

// Adds a customer who does only what `act` tells them to, and returns their number. Customers are
// numbered from 0.
export fn TestClock.add_customer(edit self) -> Int {
  @accounts.push(Account(@accounts.size, @today, @policy))
  @accounts.size - 1
}

// Has a customer do something today, and returns what happened. If it fails, nothing has changed.
export fn TestClock.act(edit self, customer: Int, action: Action) -> List<Event> fails ClockError {
  edit account = @accounts.get(customer) else fail :no_such_customer
  var log = List<Event>()

  // allow(slow-guard): it only looks through the retry days, which are few.
  account.act(action, edit log) catch refusal { fail :refused(refusal) }
  log
}

// Moves the clock forward a day at a time, and returns what happened, in order.
export fn TestClock.advance_to(edit self, date: ClockDate) -> List<Event> fails ClockError {
  if date < @today { fail :date_has_passed }

  var log = List<Event>()
  while @today < date {
    @today = @today.plus_days(1) else panic("there's a later date")
    for edit account in @accounts { account.start_day(@today, edit log) }
  }

  log
}

// Returns a failure's message, for a host that can't print it.
export fn explain(error: ClockError) -> Text { "{error}" }

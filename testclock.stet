// A calendar that a test moves forward, with the customers who live by it.

import ./account { Account }
import ./calendar { ClockDate }
import ./customer { Customer }
import ./events { Action, Event, Refusal }
import ./habits { Habits }
import ./terms { Policy }

pub type ClockError = date_has_passed | no_such_customer | refused(Refusal)

ClockError is Shown {
  fn text(self) -> Text {
    match self {
      :date_has_passed => "the clock can't go backward"
      :no_such_customer => "there's no such customer"
      :refused(refusal) => "{refusal}"
    }
  }
}

// Between calls, the clock stands on a day whose timers have run, and whose habits haven't.
pub type TestClock {
  today: ClockDate,
  policy: Frozen<Policy>,
  seed: Int,
  customers: List<Customer> = [],
}

export fn TestClock.new(start: ClockDate, policy: Policy, seed: Int) -> TestClock {
  TestClock { today: start, policy: Frozen.of(policy), seed }
}

// Adds customers who have no subscription yet, and returns the first one's number. Customers are
// numbered from 0, in the order that they're added.
export fn TestClock.add_customers(edit self, count: Size, habits: Habits) -> Int {
  first = @customers.size
  shared_habits = Frozen.of(habits)
  for number in first..first + count {
    @customers.push(Customer(Account(number, @today, @policy), shared_habits, @seed))
  }

  first
}

// Has a customer do something today, and returns what happened. If it fails, nothing has changed.
export fn TestClock.act(edit self, number: Int, action: Action) -> List<Event> fails ClockError {
  edit customer = @customers.get(number) else fail :no_such_customer
  var log = List<Event>()
  customer.act(action, edit log) catch refusal { fail :refused(refusal) }
  log
}

// Moves the clock forward a day at a time, and returns what happened, in order.
export fn TestClock.advance_to(edit self, date: ClockDate) -> List<Event> fails ClockError {
  if date < @today { fail :date_has_passed }

  var log = List<Event>()
  while @today < date {
    for edit customer in @customers { customer.finish_day(edit log) }
    @today = @today.plus_days(1) else panic("there's a later date")
    for edit customer in @customers { customer.start_day(@today, edit log) }
  }

  log
}

// Returns a failure's message, for a host that can't print it.
export fn explain(error: ClockError) -> Text { "{error}" }

// An argument that breaks its type's rules stops the call, and a host loses any clock that the call
// edits. These do nothing else, so a host can try its arguments on them first.
export fn check_date(_date: ClockDate) {}
export fn check_action(_action: Action) {}
export fn check_customers(_count: Size, _habits: Habits) {}

// A calendar that a test moves forward, with the customers who live by it.

part testclock_proofs

import ./account { Account }
import ./audit { bills_what_is_watched, books, days_since, events_of, reports_action }
import ./calendar { ClockDate }
import ./customer { Customer }
import ./events { Action, Event, Refusal }
import ./habits { Habits }
import ./terms { Policy }

pub type ClockError = date_has_passed | no_such_customer | refused(Refusal)

ClockError is Shown {
  fn text(self) -> Text {
    match self {
      :date_has_passed => "the clock can't go backward"
      :no_such_customer => "there's no such customer"
      :refused(refusal) => "{refusal}"
    }
  }
}

// Between calls, the clock stands on a day whose timers have run, and whose habits haven't.
pub type TestClock {
  today: ClockDate,
  policy: Frozen<Policy>,
  seed: Int,
  customers: List<Customer> = [],
  // Every event that a call has returned.
  reported: ProofOnly<List<Event>> = proof_only([]),
}
  // **What's reported of a customer is just their account's history,** so it keeps Account's rules.
  claim every number, customer in @customers {
    events_of(@reported, number) == customer.account.history
      and identical(customer.account.policy, @policy)
  }
  claim every event in @reported { 0 <= event.customer < @customers.size }
  // **Between calls, a customer has access exactly if they have a right to it today,** and no timer
  // is left to run.
  claim every number in 0..@customers.size {
    totals = books(events_of(@reported, number))
    totals.has_rightful_access(@today, @policy.grace_days)
      and not totals.has_timer_due(@today, @policy)
  }
  // **Nobody who can't watch is billed for today or later, and nobody skips a day's billing.**
  claim every number in 0..@customers.size {
    bills_what_is_watched(events_of(@reported, number), @today)
  }

  claim every number, customer in @customers {
    customer.account.customer == number and customer.account.today == @today
  }

export fn TestClock.new(start: ClockDate, policy: Policy, seed: Int) -> TestClock {
  claim result.today == start and result.policy == policy and result.reported == []

  TestClock { today: start, policy: Frozen.of(policy), seed }
}

// Adds customers who have no subscription yet, and returns the first one's number. Customers are
// numbered from 0, in the order that they're added.
export fn TestClock.add_customers(edit self, count: Size, habits: Habits) -> Int {
  claim @reported == old @reported
  claim result == old @customers.size and @customers.size == result + count

  first = @customers.size
  shared_habits = Frozen.of(habits)
  for number in first..first + count {
    @customers.push(Customer(Account(number, @today, @policy), shared_habits, @seed))
  }

  first
}

// Has a customer do something today, and returns what happened. If it fails, nothing has changed.
export fn TestClock.act(edit self, number: Int, action: Action) -> List<Event> fails ClockError {
  claim if succeeds { @reported == old @reported + result } else { identical(self, old self) }
  claim if succeeds { reports_action(result, action, number, @today) }

  // **An action that makes sense is never refused.**
  claim if 0 <= number < old @customers.size
      and books(events_of(old @reported, number)).must_accept(action, @today) {
    succeeds
  }

  edit customer = @customers.get(number) else fail :no_such_customer
  var log = List<Event>()
  spec was = customer.account
  customer.act(action, edit log) catch refusal { fail :refused(refusal) }
  proof logs_its_own(was, customer.account, @reported, [], log)
  @reported = proof_only(@reported + log)
  log
}

// Moves the clock forward a day at a time, and returns what happened, in order.
export fn TestClock.advance_to(edit self, date: ClockDate) -> List<Event> fails ClockError {
  claim fails == (date < old @today)
  claim if succeeds {
    @today == date and @reported == old @reported + result
  } else {
    identical(self, old self)
  }

  if date < @today { fail :date_has_passed }

  var log = List<Event>()
  while @today < date {
    invariant @today <= date
    invariant are_reported(@customers, @reported + log, @policy)
    invariant every customer in @customers { customer.account.today == @today }

    for edit customer in @customers {
      spec was = customer.account
      spec old_log = log
      customer.finish_day(edit log)
      proof logs_its_own(was, customer.account, @reported, old_log, log)
    }

    @today = @today.plus_days(1) else panic("there's a later date")
    for number, edit customer in @customers {
      invariant every at, other in @customers {
        days_since(other.account.today, @today) == if at < number { 0 } else { 1 }
      }

      spec was = customer.account
      spec old_log = log
      customer.start_day(@today, edit log)
      proof logs_its_own(was, customer.account, @reported, old_log, log)
    }
  }

  @reported = proof_only(@reported + log)
  log
}

// Returns a failure's message, for a host that can't print it.
export fn explain(error: ClockError) -> Text { "{error}" }

// An argument that breaks its type's rules stops the call, and a host loses any clock that the call
// edits. These do nothing else, so a host can try its arguments on them first.
export fn check_date(_date: ClockDate) {}
export fn check_action(_action: Action) {}
export fn check_customers(_count: Size, _habits: Habits) {}

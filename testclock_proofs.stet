// How the events that leave the clock relate to its accounts. No rule depends on the wording here.

part of testclock

spec fn are_reported(customers: [Customer], events: [Event], policy: Frozen<Policy>) -> Bool {
  (every event in events { 0 <= event.customer < customers.size })
    and every number, customer in customers {
      customer.account.customer == number
        and identical(customer.account.policy, policy)
        and events_of(events, number) == customer.account.history
    }
}

// What one account logs is added to its own customer's events, and to nobody else's.
proof fn logs_its_own(
  was: Account,
  now: Account,
  reported: [Event],
  old_log: [Event],
  log: [Event],
) {
  require now.has_logged(was, old_log, log)
  require events_of(reported + old_log, was.customer) == was.history
  claim events_of(reported + log, was.customer) == now.history
  claim every other: Int {
    other == was.customer
      or events_of(reported + log, other) == events_of(reported + old_log, other)
  }

  added = now.history[was.history.size..]
  prove every other: Int {
    events_of((reported + old_log) + added, other)
      == events_of(reported + old_log, other) + if other == was.customer { added } else { [] }
  } by {
    adds_for_one(reported + old_log, added, was.customer, other)
  }
}

proof fn adds_for_one(events: [Event], added: [Event], customer: Int, other: Int) {
  require every event in added { event.customer == customer }
  claim events_of(events + added, other)
    == events_of(events, other) + if other == customer { added } else { [] }
}

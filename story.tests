// A clock with one customer, for scripted cases. The auditor checks the history as it grows.

import time { Date }
import ./auditor { expect_rules_hold }
import ./events { Action, Event }
import ./habits { Habits }
import ./helpers { date, days_after, describe, week_of_grace }
import ./terms { Plan, Policy }
import ./testclock { TestClock }

pub type Story {
  pub readonly clock: TestClock,
  policy: Policy,
  pub readonly today: Date,
  pub readonly history: List<Event> = [],
  pub audits_each_call: Bool = true,
}

pub fn Story.new(day: Str, policy: Policy = week_of_grace, habits: Habits = Habits {}) -> Story {
  var story = Story { clock: TestClock(date(day), policy, 0), policy, today: date(day) }
  _ = story.clock.add_customers(1, habits)
  story
}

// Begins a story whose customer has just signed up.
pub fn signed_up(
  day: Str,
  plan: Plan,
  policy: Policy = week_of_grace,
  habits: Habits = Habits {},
) -> Story {
  var story = Story(day, policy, habits)
  _ = story.does(:sign_up(plan, none))
  story
}

// Each of these returns a line for each event.
pub fn Story.does(edit self, action: Action) -> List<Text> { @record(@clock.act(0, action)) }

pub fn Story.waits_until(edit self, day: Str) -> List<Text> { @advance_to(date(day)) }

pub fn Story.waits_for(edit self, days: Int) -> List<Text> { @advance_to(days_after(@today, days)) }

pub fn Story.does_on(edit self, day: Str, action: Action) -> List<Text> {
  _ = @waits_until(day)
  @does(action)
}

fn Story.advance_to(edit self, day: Date) -> List<Text> {
  @today = day
  @record(@clock.advance_to(day))
}

fn Story.record(edit self, events: [Event]) -> List<Text> {
  @history.extend(events)
  if @audits_each_call { expect_rules_hold(@history, @policy, @today) }
  events.map(describe)
}

// A made-up customer, who acts on their account by habit and by chance.

import random { Rng }
import time
import ./account { Account }
import ./audit { books, days_since, reports_action }
import ./calendar { ClockDate, month_number }
import ./events { Action, Event }
import ./habits { Habits, Wait }
import ./terms { Plan, is_upgrade }

// Each customer has their own random numbers, so nobody's history depends on anyone else's.
pub type Customer {
  pub readonly account: Account,
  habits: Frozen<Habits>,
  rng: Rng,
  // The `month_number` of the last month in which the card is valid, if it's going to expire.
  card_valid_through: Int? = none,
}
  claim @account.is_up_to_date()

pub fn Customer.new(take account: Account, take habits: Frozen<Habits>, seed: Int) -> Customer {
  proved require account.is_up_to_date()

  rng = random.stream(seed, account.customer)
  Customer { account, habits, rng }
}

pub fn Customer.start_day(edit self, day: ClockDate, edit log: List<Event>) {
  proved require days_since(@account.today, day) == 1
  claim @account.today == day and @account.has_logged(old @account, old log, log)

  @account.start_day(day, edit log)
}

// Carries out an action today. If it's refused, nothing changes.
pub fn Customer.act(edit self, action: Action, edit log: List<Event>) {
  claim @account.today == old @account.today and @account.has_logged(old @account, old log, log)
  claim if fails { identical(self, old self) and log == old log }
  claim if books(old @account.history).must_accept(action, @account.today) { succeeds }
  claim if succeeds {
    reports_action(log[(old log).size..], action, @account.customer, @account.today)
  }

  @account.act(action, edit log)

  match action {
    :sign_up(_, _) if @card_valid_through is none and @account.card is not :expired => @date_card()
    :card(:replace) => @date_card()
    :card(:expire) => @card_valid_through = none
    else => {}
  }
}

// Gives each habit its chance for today. A card works to the end of its last day, so that's last.
pub fn Customer.finish_day(edit self, edit log: List<Event>) {
  claim @account.today == old @account.today and @account.has_logged(old @account, old log, log)

  for habit in Habit.all {
    wait = habit.wait(@habits) else continue
    if @rng.below(wait) > 0 { continue }
    action = @choose(habit) else continue

    // A refusal means that the customer can't do this today, so it isn't an event.
    @act(action, edit log) catch _ {}
  }

  if @is_card_on_last_day() {
    @act(:card(:expire), edit log) catch _ { panic("a card with a date hasn't expired yet") }
  }
}

// Each day's random numbers are drawn in this order, so changing it changes every saved seed.
type Habit =
  | sign_up
  | come_back
  | upgrade
  | downgrade
  | pause
  | cancel
  | resume
  | run_out_of_funds
  | top_up
  | replace_card

fn Habit.wait(self, habits: Habits) -> Wait? {
  match self {
    :sign_up => habits.sign_up
    :come_back => habits.come_back
    :upgrade => habits.upgrade
    :downgrade => habits.downgrade
    :pause => habits.pause
    :cancel => habits.cancel
    :resume => habits.resume
    :run_out_of_funds => habits.run_out_of_funds
    :top_up => habits.top_up
    :replace_card => habits.replace_card
  }
}

// Returns the action that a habit leads to, or none if the habit doesn't apply today.
fn Customer.choose(edit self, habit: Habit) -> Action? {
  match habit {
    :sign_up if not @account.has_subscribed => :sign_up(try @rng.choice(@habits.plans), none)
    :come_back if @account.has_subscribed => :sign_up(try @rng.choice(@habits.plans), none)
    :upgrade | :downgrade => :change_plan(try @choose_other_plan(wants_upgrade: habit is :upgrade))
    :pause if @account.subscription is :paid(paid) and paid.ending is :renew =>
      :pause(@rng.between(1, @habits.longest_pause))
    :cancel => :cancel
    :resume => :resume
    :run_out_of_funds => :card(:run_out_of_funds)
    :top_up => :card(:top_up)
    :replace_card if @account.card is not :good => :card(:replace)
    :sign_up | :come_back | :pause | :replace_card => none
  }
}

fn Customer.choose_other_plan(edit self, wants_upgrade: Bool) -> Plan? {
  current = try @account.subscription.plan()
  @rng.choice(
    @habits.plans.filter(plan => plan != current and is_upgrade(current, plan) == wants_upgrade)
  )
}

fn Customer.date_card(edit self) {
  if @habits.card_life is some(months) {
    @card_valid_through = month_number(@account.today) + @rng.between(1, months)
  }
}

fn Customer.is_card_on_last_day(self) -> Bool {
  today = @account.today
  @card_valid_through == month_number(today)
    and today.day == time.days_in_month(today.year, today.month)
}

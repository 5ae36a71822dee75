// A clock with many customers, for cases about seeds and habits.

import ./habits { Habits }
import ./helpers { basic, date, premium, standard, taster, week_of_grace, yearly }
import ./testclock { TestClock }

// Every habit comes up within a few months.
pub const restless = Habits {
  plans: [basic, standard, premium, taster, yearly],
  sign_up: 10,
  come_back: 20,
  upgrade: 30,
  downgrade: 40,
  pause: 90,
  cancel: 120,
  resume: 60,
  run_out_of_funds: 60,
  top_up: 8,
  replace_card: 20,
  longest_pause: 3,
  card_life: 6,
}

// The clock stands on 2027-01-01.
pub fn populated(count: Size, habits: Habits, seed: Int = 1) -> TestClock {
  var clock = TestClock(date("2027-01-01"), week_of_grace, seed)
  _ = clock.add_customers(count, habits)
  clock
}

pub const a_year_on = date("2028-01-01")

# Notes

## Open questions
**Is it right that some credits are a cent less than "price × days left ÷ days in the period"?** The
owner limits a credit to the share that still stands paid for its days, and that's taken here to be
an exact share of the cents on the paid invoice. A customer who was charged 666 for the last 20 days
of a 1,000-cent April, and upgrades with 15 left, has 499.5 standing, and is credited 499. If the
owner meant a share of the plan's price, it would be 500. The smaller credit meets both readings.
They can differ only for an upgrade that follows another, or an early resume, in the same period.

**Does "partial credits never exceed the cents paid" limit each credit, or their sum?** It's taken to
limit each. A customer who signs up at 1,000, and upgrades to 1,500 and then 2,200 that day, pays
2,200 in all and is credited 1,000 and 1,500. No money is lost, but a check that adds up the credit
lines would fail. To limit the sum, an upgrade would have to bill just the difference in price.

**Should a subscription whose trial begins on the thirty-first be billed on the thirty-first?** It's
taken to begin when billing does, so a 14-day trial from January 31 is billed on each 14th. To keep
the 31st, the first invoice would have to be for part of a period.

**What should a canceled customer get, who pays a debt after its period has ended?** With 60 days of
grace and February's renewal declined, one who cancels and then pays on March 10 loses access that
day, and is never billed for March. Had they not paid, they could have watched until April 2. Had
they paid and then canceled, they'd have been billed for March, and watched until April 1. So paying
can end access before the grace period would have. The other choices are to bill the period in which
they canceled, or to let the grace period run on. This needs a grace period longer than the billing
period, as 30 days is in February.

**Should a wait count the day on which it begins?** It does, if the habit's turn that day is still to
come. So with `TopUp: 1` or `ReplaceCard: 1`, a card that runs out of funds by habit is mended the
same day, and no renewal is declined for it, and with `TopUp: 6` it's empty for five days on average.
Likewise `Resume: 1` takes back each cancellation at once. Counting from the next day would change
what saved seeds give.

## Rules that must always hold
1. No day of service is billed twice.
2. A credit is never more than the cents that the card has paid for that billing period, nor more
   than the share that still stands paid for the unused days that it names.
3. A subscription begun on the thirty-first returns to that date after a shorter month. Each period
   is as long as its plan says, and follows the last with no gap, except for a pause.
4. Access ends only when paid time, any trial and any grace period have run out, and it does end
   then.
5. Every invoice and every change in access comes with the event that caused it.
6. The same plans, habits and seed give the same history, however the clock is stepped.

## Other rules
- After a trial, the billing day is the day on which the trial ended. A 14-day trial from January 17
  bills on the 31st, and one from January 31 bills on the 14th.
- Credits are limited one at a time. Two upgrades in one period credit the same money twice, as it
  moves from plan to plan, so the credit lines alone can add up to more than the card paid. No
  invoice's total is negative, and nothing is ever paid out.
- A day isn't billed twice if its first invoice was void, or credited. A customer who lapses and
  comes back in the same month is billed for days that the void invoice also named. An upgrade
  credits exactly the days that it charges again.
- Days are whole, with no time zones. On each day, every customer's timers run, then any scripted
  actions, and then every customer's habits.
- A card expires at the end of its month's last day, and the event has that date.
- A retry on the day that a grace period ends runs first. With no grace days, a declined renewal ends
  the subscription at once.
- Paying an overdue invoice ends its grace period. Any periods that began meanwhile are billed then,
  unless the customer has canceled.
- A customer with an unpaid invoice can't change plan or pause. They can cancel, which stops neither
  the retries nor the grace period.
- Money that arrives on a card is only noticed at the next attempt.
- An invoice for nothing is paid without the card.
- A trial can't be paused, and keeps its length if the plan changes. A canceled trial runs to its end.
- Of a pause and a cancellation that are waiting, the later request wins, and resuming takes it back.
  A change of plan leaves it in place.
- A later choice of plan replaces one that's waiting, unless it's an upgrade that's declined.
- A paused customer can change plan for free, and canceling ends their subscription at once.
- A customer who comes back gets a new billing day. Invoice numbers carry on, and count void ones.
- A plan is its name and terms together. Access goes by the name alone.
- A customer's history depends on the seed, their number and their habits, and on no other customer.
- A saved seed gives the same choices from one version of this library to the next.
- The calendar ends in 9999, so a period or a pause is at most 1,200 months, and the clock stops at
  the end of 9899.

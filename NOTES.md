# Notes

## Rules that must always hold
1. No day of service is billed twice. A day stands billed once an invoice charges it, even for nothing,
   until it's credited or that invoice is void. So a change of plan credits every paid day that it
   charges again. Days of a trial, a pause or a void invoice, and credited days, don't stand billed. A
   customer who comes back, or whose start date reaches over them, is charged for them like any others.
2. A credit is never more than the cents that the card and the balance have paid for that billing
   period, nor more than the share that still stands paid for the unused days that it names.
   - A period that replaces another has also been paid the part of the old one's credit that met its
     charge.
   - The share is of the cents paid, and not of the plan's price. A charge of 666 for the last 20 days
     of a 1,000-cent April earns 499 with 15 left, so a switch between plans of one price can cost a cent.
   - This limits each credit, and not their sum. Two changes of plan in one period credit the same money
     twice, so the credit lines alone can add up to more than the card paid.
3. A subscription begun on the thirty-first returns to that date after a shorter month. Each period
   is as long as its plan says, and follows the last with no gap, except for a pause. A switch to a
   plan of another length replaces the period, and the billing day doesn't move. A subscription with
   a start date renews on the same dates as one bought on that date, with no trial.
4. Access ends only when paid time, any trial and any grace period have run out, and it does end
   then.
5. Every invoice and every change in access or balance comes with the event that caused it.
6. The same plans, habits and seed give the same history, however the clock is stepped. A customer's
   history depends on the seed, their number and their habits, and on no other customer. A saved seed
   gives the same choices from one version of this library to the next.
7. No cent appears or vanishes. After every event, what a customer's card has paid equals the charges
   less the credits on their paid invoices, plus their balance, plus whatever an overdue invoice has
   taken from it. No balance or total is negative, and nothing is ever paid out.
8. No detail of an accepted action is dropped. Its event gives back the plan, months and start date
   that it gave.

## Other rules
**Days**
- Days are whole, with no time zones. On each day, every customer's timers run, then any scripted
  actions, and then every customer's habits.

**Trials and sign-ups**
- Billing begins when a trial ends, so that's the billing day. A 14-day trial from January 17 bills on
  the 31st, and one from January 31 bills on the 14th.
- A trial can't be paused, and keeps its length if the plan changes. A canceled trial runs to its end.
- A customer who comes back gets a new billing day. Invoice numbers carry on, and count void ones.
- The days from a start date up to the sign-up are charged, though they couldn't be watched. A later
  change of plan counts them among the days that were paid for, and never credits them.
- A start date is refused before the card is tried, so a bad card then leaves no void invoice.

**Changes of plan, pauses and cancellations**
- A plan is its name and terms together. Access goes by the name alone.
- A later choice of plan replaces one that's waiting, unless it's an upgrade that's declined.
- Of a pause and a cancellation that are waiting, the later request wins, and resuming takes it back.
  A change of plan leaves it in place.
- A paused customer can change plan for free, and canceling ends their subscription at once.

**Cards and debts**
- A card expires at the end of its month's last day, and the event has that date.
- Money that arrives on a card is only noticed at the next attempt.
- An invoice for nothing is paid without the card.
- An invoice that's void at once still shows the cents that it took from the balance, though its event
  lists no change of balance.
- A retry on the day that a grace period ends runs first. With no grace days, a declined renewal ends
  the subscription at once.
- A customer with an unpaid invoice can't change plan or pause. They can cancel, which stops neither
  the retries nor the grace period. Paying the invoice does end its grace period, so one who has
  canceled, and pays for a period that's already over, loses access that day.

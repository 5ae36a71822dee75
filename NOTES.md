# Notes

## Open questions
SPEC.md is a brief, and these are the places where it could be read another way.

1. **Which day does a subscription that had a trial return to?** The day on which the trial ended,
   since that's when billing began. A 14-day trial from January 17 bills on the 31st, and one from
   January 31 bills on the 14th.
2. **What do "the cents paid" limit?** Each credit is at most the cents that the card has paid for
   that billing period so far, and no invoice's total is negative. Two upgrades in one period credit
   the same money twice, as it moves from plan to plan, so the credit lines alone can add up to more
   than the card paid. Nothing is ever paid out.
3. **Is a day billed twice if its first invoice was void, or credited?** No. A customer who lapses
   and comes back in the same month is billed for days that the void invoice also named. An upgrade
   credits exactly the days that it charges again.

## Rules that must always hold
1. No day of service is billed twice.
2. A credit is never more than the cents that were paid.
3. A subscription begun on the thirty-first returns to that date after a shorter month.
4. Access ends only when paid time, any trial and any grace period have run out, and it does end
   then.
5. Every invoice and every change in access comes with the event that caused it.
6. The same plans, habits and seed give the same history, however the clock is stepped.

# Reviews

## 2027-01-07, at 734f31f
**No bug was found.**

### What was tried
All of it ran against a release, from a separate Go module set up as README.md says.
- **A second model,** written in Go from README.md and NOTES.md, gave the same reports and refusals for
  6,000 random scripts (390,000 events, and 28,000 sign-ups with a start date). They had month ends,
  leap years, years from 0 to the 9880s, odd plan names, prices from 0 to the largest, grace from none
  to endless, and unsorted and repeated retry days, with `SwitchAtOnce` on and off.
- **Habits:** 1,500 random sets (a million events) matched that model too. Each history stayed the
  same with other step sizes, other customers and refused actions in between. No two customers had
  the same history across 11 seeds, negative and extreme ones included.
- **The Go package:** the race detector, `cgocheck2`, garbage collection between calls, closing a clock
  that eight goroutines were using, and 50,000 clocks open at once. Memory stayed flat over a million
  each of refused, invalid and accepted actions.
- **Size:** a year of 100,000 customers (4.2 million events) took 19 s and 3.6 GB. Three customers ran
  from the year 0 to the clock's last day in 6 s. Going from 14 plans to 1,004 took 2.5 times as long.

### For the owner to decide
Basic is 1,000 a month. None of these breaks a stated rule, but each could surprise a user.
1. **A free plan blocks a start date.** A customer takes a 0-cent monthly plan on March 5 and cancels.
   On April 10, basic from April 3 is refused because they've "already paid for days from that start
   date on", though they never paid a cent. So a late app-store purchase by a former free customer
   can't be scripted. NOTES.md says so, and it belongs with the open question there.
2. **A start date can charge for days of a free trial.** A 14-day trial from April 1 is canceled, and
   runs out. On April 20, basic from April 3 charges 1,000 up to May 3, which includes 12 days that
   were given free. NOTES.md allows it, and the ticket doesn't mention it.
3. **`StartDate` on any other action is dropped without a word.** Basic from April 1 upgrades to a
   2,000 plan on April 16, with a `StartDate` of April 10. It's accepted, and prorated from April 16.
   A test that scripts a late app-store upgrade this way would expect the wrong invoice. `ErrInvalid`
   would tell its author.

Three other gaps were tried, and behave as the owner has already settled: credits can add up to more
than was paid, a trial moves the billing day, and paying a debt after canceling can end access before
the grace period would have.

# Reviews
The owner has since settled every case below. README.md and NOTES.md say what holds today.

## 2027-01-07, at 734f31f
**No bug was found.**

### What was tried
All of it ran against a release, from a separate Go module set up as README.md says.
- **A second model,** written in Go from README.md and NOTES.md, gave the same reports and refusals for
  6,000 random scripts (390,000 events, and 28,000 sign-ups with a start date). They had month ends,
  leap years, years from 0 to the 9880s, odd plan names, prices from 0 to the largest, grace from none
  to endless, and unsorted and repeated retry days, with `SwitchAtOnce` on and off.
- **Habits:** 1,500 random sets (a million events) matched that model too. Each history stayed the
  same with other step sizes, other customers and refused actions in between. No two customers had
  the same history across 11 seeds, negative and extreme ones included.
- **The Go package:** the race detector, `cgocheck2`, garbage collection between calls, closing a clock
  that eight goroutines were using, and 50,000 clocks open at once. Memory stayed flat over a million
  each of refused, invalid and accepted actions.
- **Size:** a year of 100,000 customers (4.2 million events) took 19 s and 3.6 GB. Three customers ran
  from the year 0 to the clock's last day in 6 s. Going from 14 plans to 1,004 took 2.5 times as long.

### For the owner to decide
Basic is 1,000 a month. None of these breaks a stated rule, but each could surprise a user.
1. **A free plan blocks a start date.** A customer takes a 0-cent monthly plan on March 5 and cancels.
   On April 10, basic from April 3 is refused because they've "already paid for days from that start
   date on", though they never paid a cent. So a late app-store purchase by a former free customer
   can't be scripted. NOTES.md says so, and it belongs with the open question there.
2. **A start date can charge for days of a free trial.** A 14-day trial from April 1 is canceled, and
   runs out. On April 20, basic from April 3 charges 1,000 up to May 3, which includes 12 days that
   were given free. NOTES.md allows it, and the ticket doesn't mention it.
3. **`StartDate` on any other action is dropped without a word.** Basic from April 1 upgrades to a
   2,000 plan on April 16, with a `StartDate` of April 10. It's accepted, and prorated from April 16.
   A test that scripts a late app-store upgrade this way would expect the wrong invoice. `ErrInvalid`
   would tell its author.

Three other gaps were tried, and behave as the owner has already settled: credits can add up to more
than was paid, a trial moves the billing day, and paying a debt after canceling can end access before
the grace period would have.

## 2027-01-07, at f4d9f1b
**No bug was found.** This review looked where the one above didn't. It left README.md's proved list
alone, and the three cases above still stand.

### What was tried
All of it ran against a release, built from a clean clone as README.md says.
- **The example:** each command in README.md, and odd flags. Over 60 more seeds, with `SwitchAtOnce` on
  and off, it gave no false alarm and caught every planted bug that could show. It also agreed on 1,500
  random sets of habits and policies, with plans that share a name, and runs through 2000 and 2100.
- **Habits:** 300 histories (1.7 million events), replayed through `Act` on a second clock, gave the
  same reports. Each of the ten waits averaged what was asked at 2, 10 and 100 days, except as in case 3.
- **The Go package:** dates in six time zones over two years, changing a slice after passing it, and
  dates and counts far out of range. 64 goroutines made clocks and invalid calls at once, and each got
  its own error. It ran under `-asan` and the CPU profiler, as a PIE, statically linked, and from a path
  with a space.
- **Memory** stayed flat over 300,000 each of clocks opened and closed, invalid configs, invalid habits
  and steps backward, and over a century of 2,000 customers.
- **Size:** adding and signing up customers one at a time took 0.35 s for 100,000, and 3.1 s for a
  million. 100,000 different sets of habits, and 3,650 retry days, each ran in seconds.

### For the owner to decide
None of these plainly breaks a stated rule, but each could surprise a user.
1. **A `Config` with no `Start` is accepted, and the clock begins in the year 1.** With 100 monthly
   subscribers, `AdvanceTo` January 1, 2027 then returns 2.4 million invoices, in 8 s and 1.5 GB. On
   such a clock's first day, `StartDate: clock.Today()` is the zero time and so means none. A plan with
   a trial then gets its trial and no invoice, where on any other day it's billed at once. `ErrInvalid`
   from `New` would tell the test's author.
2. **A module that vendors its dependencies can't build.** After README.md's `go mod edit`,
   `go mod vendor` succeeds, and then `go test` stops at `lib/testclock.h: No such file or directory`.
   Of lib/, only the archive is copied. `-mod=mod` gets around it, and README.md doesn't say so.
3. **`Downgrade` slows down while a change of plan is waiting.** With `SwitchAtOnce` off, take yearly
   customers with two monthly plans to choose from, and `Downgrade: 10`. They make their first change
   after 10 days on average, and each later one after 20, though they could change on any day. A pick
   of the plan that's already waiting comes to nothing. go/types.go could say so, since changing it
   would change saved seeds.

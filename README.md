# testclock

This library helps you test a subscription service's billing code, whose mistakes can take a year of
calendar time to show. It ages a made-up population of subscribers through trials, plan changes, failed
cards and cancellations. Your Go test supplies plans, habits and a seed. It gets back the invoices,
payments and changes in viewing access and balance that your billing code should match, each with the
event that caused it. The library is written in Stet, and Go calls it through cgo.

## Build it
You need Stet, Go 1.25 and a C compiler. Run this in the project's folder:

    stet release testclock.stet --lib c -o go/lib

The first release takes minutes (3.5 on one machine), because it proves the rules and runs the tests.
Later ones reuse that work.

## A first program
Make a module in a new folder, with the path to this project's go/ folder in place of `PATH/go`:

    go mod init first
    go mod edit -require testclock@v0.0.0 -replace testclock=PATH/go

Save this there as main.go. It follows one customer, whose card soon expires, for a year.

```go
package main

import (
	"fmt"
	"log"
	"time"

	"testclock"
)

func main() {
	start := time.Date(2027, time.January, 31, 0, 0, 0, 0, time.UTC)
	clock, err := testclock.New(testclock.Config{Start: start, Seed: 1, GraceDays: 7, RetryDays: []int{3, 7}})
	if err != nil {
		log.Fatal(err)
	}
	defer clock.Close()

	// SignUp is an average wait in days, and 1 means at once. The card lasts to the end of next month.
	basic := testclock.Plan{Name: "basic", Cents: 799, Months: 1}
	habits := testclock.Habits{Plans: []testclock.Plan{basic}, SignUp: 1, CardLifeMonths: 1}
	if _, err := clock.AddCustomers(1, habits); err != nil {
		log.Fatal(err)
	}

	report, err := clock.AdvanceTo(start.AddDate(1, 0, 0))
	if err != nil {
		log.Fatal(err)
	}
	for _, invoice := range report.Invoices {
		fmt.Println(invoice.Cause.Date.Format(time.DateOnly), invoice.Cause.Kind, invoice.Total)
	}
	for _, change := range report.AccessChanges {
		fmt.Printf("%s %s %q\n", change.Cause.Date.Format(time.DateOnly), change.Cause.Kind, change.To)
	}
}
```

Then `go run .` prints three invoices and two changes of access. The card is declined on March 31, and
access ends when the week of grace does.

```text
2027-01-31 sign_up 799
2027-02-28 period_end 799
2027-03-31 period_end 799
2027-01-31 sign_up "basic"
2027-04-07 grace_end ""
```

[go/types.go](go/types.go) describes every habit and result. To script one case in place of habits, use
`AddCustomer` and `Act`.

If your module vendors its dependencies, run `go mod vendor` once it imports `testclock`, and again
whenever you rebuild the library. The vendored copy has all that a build needs.

## Test your billing code
Do as [go/example/compare.go](go/example/compare.go) does: advance a day, pass the customers' actions on
to your code, run its nightly job, and compare. Its `replay` passes on no start date, so if you script
sign-ups that have one, pass the event's `StartDate` on too.

That example checks a small billing system, and can plant a mistake in it. Run these in go/:

    go run ./example                          # checks it for two years
    go run ./example -bug forgets-leap-day    # finds a mistake that hides for a year
    go run ./example -switch-at-once          # checks it with plans that switch at once
    go run ./example -bug void-keeps-balance  # finds a mistake in a balance, with that setting on

## The billing rules
These are the rules unless `Config.SwitchAtOnce` is set. The next section says what that changes.
- **Periods** are billed in advance, from the billing day up to that day in a later month, or the
  last day of a month that's too short. The billing day is the one on which billing began, and it
  stays through plan changes, pauses and late payments.
- **A trial** is only for a customer's first subscription. Changing plan during it is free.
- **An upgrade,** which is a move to a dearer plan of the same length, takes effect at once. Its
  invoice charges the rest of the period on the new plan and credits it on the old one. The charge
  is the price × days left ÷ days in the period. The credit is the latest paid charge × days left ÷
  days in that charge. Both are rounded down, and today counts as a day left.
- **Any other change of plan, a pause or a cancellation** waits until the paid time runs out.
- **A pause** lasts whole months, with no access. Resuming early is billed from that day, as a share
  of the period that began on the latest billing date.
- **If a renewal is declined,** access goes on through the grace period. The card is tried again on
  each retry day, and as soon as it's replaced. If the grace period ends unpaid, the invoice is void
  and the subscription ends. The first invoice after a trial or a full pause counts as a renewal.
- **If a sign-up, an upgrade or an early resume is declined,** its invoice is void and nothing changes.

## Switching at once
With `SwitchAtOnce: true`, every change of plan in paid time takes effect that day, whether scripted
or by habit. Its invoice credits all the old plan's unused days and charges the new plan from today,
with an upgrade's arithmetic.
- **The period** stays if the plans have the same length. If not, it's replaced by one of the new
  plan's length, from the latest monthly billing date, as for an early resume. The billing day never
  moves, and a waiting pause or cancellation takes effect when the new paid time ends.
- **Choosing the present plan** is refused, and so is any change by an overdue customer. Changes
  during a trial or a pause are free.
- **Each customer has a balance,** which starts at zero. When a credit is larger than its charge, the
  difference goes there (`Invoice.ToBalance`). It outlasts pauses, cancellations and lapses, and is
  never paid out.
- **Every other invoice** takes all that it needs from the balance, or all that's there, when it's
  issued (`Invoice.FromBalance`). Its `Total` is what's left for the card, and retries ask for that.
  A total of zero is paid without the card. What the balance paid can be credited like any payment.
- **A void invoice** gives back what it took, so a declined switch changes nothing.
- **`Report.BalanceChanges`** lists each event that changed a balance, with the amounts before and
  after.

## Signing up from an earlier date
A sign-up through an app store can reach the billing system late, dated from the purchase. To script
one, give the action a `StartDate`. The zero `time.Time` means none, and habits never give one.

```go
// It's April 10. This charges 799 for April 3 up to May 3, and renews on May 3.
april3 := time.Date(2027, time.April, 3, 0, 0, 0, 0, time.UTC)
report, err := clock.Act(customer, testclock.Action{Kind: testclock.SignUp, Plan: basic, StartDate: april3})
```

- **The first period** begins on the start date, whose day of the month becomes the billing day. It
  may be before the day on which the clock started.
- **The invoice** is issued today, for the plan's full price, and access begins today. The balance and
  a declined card work as for any sign-up. The event is dated today, and has the `StartDate` too.
- **There's no trial,** even if the start date is today. Once paid, it counts as the customer's first
  subscription, so there's none later either.
- **It's refused** (`ErrRefused`) if the start date is after today, or so early that the first period
  wouldn't include today, or if the customer has a subscription.
- **A returning customer** is also refused if any day from the start date on stands billed, since it
  would be billed twice. Free plans count, because an invoice for nothing still bills its days. The day
  on which the billed time ended is allowed.

[NOTES.md](NOTES.md) has the finer points of all these rules.

## Limits
- **An action gives only the details that it uses.** Only a sign-up may give a `StartDate`, only a
  sign-up or a change of plan may give any part of a `Plan`, and only a pause may give `Months`. Any
  other action that gives one is invalid (`ErrInvalid`) and changes nothing, and the message names the
  detail. That comes before any refusal.
- **The calendar ends in 9999,** so a period or a pause is at most 1,200 months, and the clock stops at
  the end of 9899.
- **Go's zero `time.Time` means "none",** so that instant, the first of the year 1, can be neither a
  clock's start nor a start date. A clock needs a `Start`, and `New` gives `ErrInvalid` without one. Any
  other time on that date is invalid as a start date too, since its event would give it back as none.
- **Downgrades by habit are slower than `Downgrade` says while a change of plan is waiting,** because a
  pick of the waiting plan comes to nothing. With two plans to choose from they take twice as long, and
  with one they stop until the change takes effect. `go doc testclock.Habits` gives the exact rate, and
  the rest of the fine print on habits.
- **A large report takes a lot of memory.** A year of 100,000 very restless customers (4 million events)
  takes about 13 seconds, and 3 GB as one report. Smaller steps give the same history in far less memory.

## What's proved, and what's tested
These rules are proved of each customer's events, for any plans, grace period, habits, seed and
actions, with `SwitchAtOnce` on or off. The clock is proved to return all of those events, once each
and in order. The claims are in account.stet and testclock.stet, in the terms of audit.stet.

**Money**
- No day stands billed twice, once credits and void invoices are taken off.
- A credit is only for paid days from today on, and is at most their share of the latest paid charge.
- A credit is also at most what was paid for that billing period, whether by the card, the balance or
  the credit from a period that it replaced. This limits each credit, and not their sum.
- No cent appears or vanishes. After every event, what the card has paid equals the charges less the
  credits on paid invoices, plus the balance, plus what an overdue invoice has taken from it. No
  balance or total is negative.
- Leftover credit goes to the balance, and any other invoice takes all that it can use from there
  before the card is tried. A void gives that back, and nothing else moves a balance. With
  `SwitchAtOnce` off, every balance stays zero.

**Invoices and their dates**
- Every invoice runs up to the billing day, or the end of a shorter month, and every renewal begins on
  such a date. So billing that began on the thirty-first returns to it.
- Every invoice is for the plan that the customer chose. A sign-up or a renewal has that plan's length
  and price.
- Unless the customer has canceled or paused, a renewal begins where the paid time ended. After a full
  pause, it begins just as many months later as they asked.
- A renewal waits while an earlier invoice is overdue, and is issued on the day that the debt is paid.
  If that's never paid, or the customer has canceled, there's no renewal. A later sign-up can still
  bill those days, if its start date reaches back over them.
- In paid time, an upgrade is invoiced at once, and with `SwitchAtOnce` so is any change of plan. The
  period keeps its end if the plans have the same length. Otherwise a new one is counted from the
  latest monthly billing date.
- The credit for such a change names all the unused days. That it's large enough, and that the charge
  is right to the cent, are only tested. So is the charge for an early resume.
- A sign-up with a start date is invoiced today, for a whole period that begins on the start date and
  includes today. It renews on the same dates as one bought on the start date. It has no trial, and
  once it's paid, neither has any later sign-up.

**Access**
- No event ends access while paid time, a trial or an unpaid invoice's grace period is left. Between
  calls, a customer has access exactly if one of those is left.
- A customer who can't watch, or is on trial, has no day billed from today on. One who is watching,
  past any trial and with nothing overdue, has today billed once.

**Events**
- Every timer runs on the day that it's due, and none is missed. Only the end of a period can be late,
  when it waits for a debt.
- An event has just the results that its cause calls for: any invoice, try of the card, void, and
  change in access or balance.
- A scripted sign-up, change of plan, pause, cancellation or resume is never refused if the rules
  allow it and it would change something. A new card is never refused. An accepted action is the first
  event that its call returns.

The proofs say what a call returns, and not that it can't panic, which would close the clock
(`ErrClosed`). They stop where the events are copied to Go. Arguments' ranges are checked on each call.

The rest is only tested:
- **Billing.** Examples test whether a card pays, invoice numbers, and the amounts for a change of plan
  or an early resume. Those are also compared with the example's billing system over thousands of
  customer years, with `SwitchAtOnce` on and off.
- **Cards and edge cases.** Examples alone test which other changes to a card are accepted, that an
  action that would change nothing is refused, and that the largest price fits in a balance.
- **Refusals.** Tests check which reason is given, and that its words are true of the customer.
- **Start dates.** Tests check that a returning customer is refused for billed time only if a day would
  really be billed twice. The example's billing system has no start dates.
- **Seeds and habits.** Tests check that customers do only what a script or their habits call for, that
  a seed gives the same history however the clock is stepped, that customers differ and don't affect
  one another, and how waits, plans, pauses and card lives are spread. The choices that a few seeds give
  are pinned, in Stet and in Go, and so is what two of them are billed with `SwitchAtOnce` off.
- **The Go package.** Tests check that it passes arguments and events on unchanged, that an accepted
  action's event gives back every detail, that goroutines can share a clock, and that the first program
  above runs as shown, even from a vendored copy.

auditor.tests also checks days billed, credits, balances, billing dates and access on generated
histories, in its own terms, in case a claim is wrong.

`stet prove --thorough` checks the proofs, and `stet test --thorough --scripts` runs all the tests,
including Go's.

## Where things are
| File | What it has |
|-|-|
| testclock.stet | The clock, and all that Go can call |
| customer.stet, habits.stet | What customers choose to do |
| account.stet, subscription.stet, card.stet | The billing rules |
| terms.stet, events.stet, calendar.stet | Plans, results, dates and proration |
| audit.stet, audit_books.stet, audit_causes.stet | The proved rules' terms |
| account_proofs.stet, testclock_proofs.stet, proofs/ | The facts that carry their proofs, and saved searches |
| account.tests, switching.tests, start_date.tests | Cases for the billing rules, switching at once and start dates |
| testclock.tests, calendar.tests | Cases for the clock's calls, and for dates and proration |
| habits.tests, seeds.tests | What habits lead to, and what a seed gives |
| generated.tests | Histories from habits and from generated scripts |
| auditor.tests | A second check of the rules, for tests |
| helpers.tests, story.tests, population.tests | The tests' plans, and their clocks with one customer or many |
| go/ | The Go package and its tests, whose plans are in helpers_test.go |
| go/example/ | A small caller, and the billing system that it checks |
| test/hosts.sh | The script that builds the library and runs the Go tests |

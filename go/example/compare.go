package main

import (
	"fmt"
	"maps"
	"slices"
	"strings"
	"time"

	"testclock"
	"testclock/example/billing"
)

// A run takes the test clock and the billing code through the same days.
type run struct {
	config    testclock.Config
	habits    testclock.Habits
	customers int
	days      int
	bug       billing.Bug
}

// compare returns how many of each kind of event there were, or else the first difference.
func (r run) compare() (map[testclock.Kind]int, error) {
	clock, err := testclock.New(r.config)
	if err != nil {
		return nil, err
	}
	defer clock.Close()
	if _, err := clock.AddCustomers(r.customers, r.habits); err != nil {
		return nil, err
	}

	w := &world{cards: map[int]testclock.Kind{}}
	w.system = billing.System{
		World: w, Today: clock.Today(), GraceDays: r.config.GraceDays, RetryDays: r.config.RetryDays,
		SwitchAtOnce: r.config.SwitchAtOnce, Bug: r.bug,
	}
	counts := map[testclock.Kind]int{}
	for range r.days {
		// The report has what customers did today, and then tomorrow's timers.
		tomorrow := clock.Today().AddDate(0, 0, 1)
		report, err := clock.AdvanceTo(tomorrow)
		if err != nil {
			return nil, err
		}

		w.got = map[entry]int{}
		for _, event := range report.Events {
			counts[event.Kind]++
			w.replay(event)
		}
		w.system.RunDay(tomorrow)
		if err := w.check(report); err != nil {
			return nil, err
		}
	}
	return counts, nil
}

// A world fakes the card processor, and records what the billing code does.
type world struct {
	system billing.System
	cards  map[int]testclock.Kind // the last thing that happened to each card
	got    map[entry]int
}

type entry struct {
	date     time.Time
	customer int
	text     string
}

// replay passes an action on. It ignores timers, which the billing code has to notice by itself.
func (w *world) replay(event testclock.Event) {
	switch event.Kind {
	case testclock.SignUp:
		w.system.SignUp(event.Customer, billing.Plan(event.Plan))
	case testclock.ChangePlan:
		w.system.ChangePlan(event.Customer, billing.Plan(event.Plan))
	case testclock.Pause:
		w.system.Pause(event.Customer, event.Months)
	case testclock.Cancel:
		w.system.Cancel(event.Customer)
	case testclock.Resume:
		w.system.Resume(event.Customer)
	case testclock.ExpireCard, testclock.RunOutOfFunds, testclock.TopUp:
		w.cards[event.Customer] = event.Kind
	case testclock.ReplaceCard:
		w.cards[event.Customer] = event.Kind
		w.system.CardReplaced(event.Customer)
	}
}

func (w *world) Charge(customer, invoice int, cents int64) bool {
	paid := w.cards[customer] != testclock.ExpireCard && w.cards[customer] != testclock.RunOutOfFunds
	w.record(customer, paymentText(invoice, cents, paid))
	return paid
}

func (w *world) Issue(customer int, invoice billing.Invoice) {
	w.record(customer, invoiceText(invoice))
}
func (w *world) MoveBalance(customer int, from, to int64) {
	w.record(customer, balanceText(from, to))
}
func (w *world) Void(customer, invoice int)          { w.record(customer, voidText(invoice)) }
func (w *world) SetAccess(customer int, plan string) { w.record(customer, accessText(plan)) }
func (w *world) record(customer int, text string)    { w.got[entry{w.system.Today, customer, text}]++ }

// check matches each expected result with one that was recorded. If any of either is left over, it
// describes those of the first such customer.
func (w *world) check(report testclock.Report) error {
	differences := map[int][]string{}
	differ := func(e entry, format string) {
		line := e.date.Format(time.DateOnly) + " " + fmt.Sprintf(format, e.text)
		differences[e.customer] = append(differences[e.customer], line)
	}
	expect := func(cause testclock.Event, text string) {
		if want := (entry{cause.Date, cause.Customer, text}); w.got[want] > 0 {
			w.got[want]--
		} else {
			differ(want, "want %s, after "+string(cause.Kind))
		}
	}

	for _, i := range report.Invoices {
		expect(i.Cause, invoiceText(billing.Invoice{
			Number: i.Number, Plan: i.Charge.Plan, From: i.Charge.From, Until: i.Charge.Until,
			Charge: i.Charge.Cents, Credit: i.Credit.Cents, Taken: i.FromBalance, Added: i.ToBalance, Total: i.Total,
		}))
	}
	for _, payment := range report.Payments {
		expect(payment.Cause, paymentText(payment.Invoice, payment.Cents, payment.Paid))
	}
	for _, void := range report.Voids {
		expect(void.Cause, voidText(void.Invoice))
	}
	for _, change := range report.AccessChanges {
		expect(change.Cause, accessText(change.To))
	}
	for _, change := range report.BalanceChanges {
		expect(change.Cause, balanceText(change.From, change.To))
	}
	for got, count := range w.got {
		if count > 0 {
			differ(got, "got  %s")
		}
	}

	if len(differences) == 0 {
		return nil
	}
	customer := slices.Min(slices.Collect(maps.Keys(differences)))
	lines := slices.Sorted(slices.Values(differences[customer]))
	return fmt.Errorf("customer %d differs:\n  %s", customer, strings.Join(lines, "\n  "))
}

func invoiceText(i billing.Invoice) string {
	return fmt.Sprintf("invoice %d for %s from %s to %s, charging %d, crediting %d, taking %d, adding %d and totaling %d",
		i.Number, i.Plan, i.From.Format(time.DateOnly), i.Until.Format(time.DateOnly), i.Charge, i.Credit,
		i.Taken, i.Added, i.Total)
}

func paymentText(invoice int, cents int64, paid bool) string {
	return fmt.Sprintf("payment of %d for invoice %d, paid: %t", cents, invoice, paid)
}

func balanceText(from, to int64) string { return fmt.Sprintf("balance from %d to %d", from, to) }
func voidText(invoice int) string       { return fmt.Sprintf("void invoice %d", invoice) }
func accessText(plan string) string     { return fmt.Sprintf("access to %q", plan) }

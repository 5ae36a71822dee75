package testclock

import (
	"strings"
	"testing"
	"time"
)

func TestASignUpsEventGivesItsStartDate(t *testing.T) {
	clock := newClock(t, day(4, 10))
	ann := must(clock.AddCustomer())

	// It's already April 4 in UTC, and the plan has a trial that mustn't begin.
	evening := time.Date(2027, 4, 3, 23, 0, 0, 0, time.FixedZone("west", -8*60*60))
	signUp := Event{Date: day(4, 10), Kind: SignUp, Plan: entree, StartDate: day(4, 3)}
	expect(t, must(clock.Act(ann, Action{Kind: SignUp, Plan: entree, StartDate: evening})), Report{
		Events: []Event{signUp},
		Invoices: []Invoice{
			{Cause: signUp, Number: 1, Charge: Line{"entrée", day(4, 3), day(5, 3), 1500}, Total: 1500},
		},
		Payments:      []Payment{{signUp, 1, 1500, true}},
		AccessChanges: []AccessChange{{signUp, "", "entrée"}},
	})
	expect(t, must(clock.AdvanceTo(day(6, 3))).Events,
		[]Event{{Date: day(5, 3), Kind: PeriodEnd}, {Date: day(6, 3), Kind: PeriodEnd}})
}

func TestTodayIsAStartDateAndTheZeroTimeIsNot(t *testing.T) {
	clock := newClock(t, day(4, 10))
	for start, invoices := range map[time.Time]int{day(4, 10): 1, {}: 0} {
		report := must(clock.Act(must(clock.AddCustomer()), Action{Kind: SignUp, Plan: entree, StartDate: start}))
		expect(t, len(report.Invoices), invoices)
		expect(t, report.Events[0].StartDate, start)
	}
}

func TestARefusedStartDateLeavesTheClockAsItWas(t *testing.T) {
	clock := newClock(t, day(3, 5))
	ann := must(clock.AddCustomer())
	must(clock.Act(ann, Action{Kind: SignUp, Plan: basic}))
	must(clock.Act(ann, Action{Kind: Cancel}))
	must(clock.AdvanceTo(day(4, 10)))
	signUpFrom := func(start time.Time) (Report, error) {
		return clock.Act(ann, Action{Kind: SignUp, Plan: basic, StartDate: start})
	}

	expectError(t, errorOf(signUpFrom(day(4, 11))), ErrRefused, "after today")
	expectError(t, errorOf(signUpFrom(day(3, 10))), ErrRefused, "already over")
	expectError(t, errorOf(signUpFrom(day(4, 4))), ErrRefused, "already been billed")
	expect(t, must(signUpFrom(day(4, 5))).Invoices[0].Number, 2)
}

func TestAFreePlansDaysAreSaidToBeBilledAndNotPaid(t *testing.T) {
	clock := newClock(t, day(3, 5))
	ann := must(clock.AddCustomer())
	must(clock.Act(ann, Action{Kind: SignUp, Plan: free}))
	must(clock.Act(ann, Action{Kind: Cancel}))
	must(clock.AdvanceTo(day(4, 10)))

	_, err := clock.Act(ann, Action{Kind: SignUp, Plan: basic, StartDate: day(4, 4)})
	expectError(t, err, ErrRefused, "already been billed")
	expect(t, strings.Contains(err.Error(), "paid"), false)

	report := must(clock.Act(ann, Action{Kind: SignUp, Plan: basic, StartDate: day(4, 5)}))
	expect(t, report.Invoices, []Invoice{
		{Cause: report.Events[0], Number: 2, Charge: Line{"basic", day(4, 5), day(5, 5), 1000}, Total: 1000},
	})
}

// Actions and results, on their way to the library and back.

package testclock

import (
	"math"
	"testing"
	"time"
)

func TestEveryResultHasItsCause(t *testing.T) {
	clock := newClock(t, day(3, 31))
	must(clock.AddCustomer())
	ann := must(clock.AddCustomer())
	must(clock.Act(ann, Action{Kind: SignUp, Plan: basic}))
	must(clock.AdvanceTo(day(4, 10)))

	upgrade := Event{Date: day(4, 10), Customer: 1, Kind: ChangePlan, Plan: entree}
	expect(t, must(clock.Act(ann, Action{Kind: ChangePlan, Plan: entree})), Report{
		Events: []Event{upgrade},
		Invoices: []Invoice{{
			Cause:  upgrade,
			Number: 2,
			Charge: Line{"entrée", day(4, 10), day(4, 30), 1000},
			Credit: Line{"basic", day(4, 10), day(4, 30), 666},
			Total:  334,
		}},
		Payments:      []Payment{{upgrade, 2, 334, true}},
		AccessChanges: []AccessChange{{upgrade, "basic", "entrée"}},
	})

	must(clock.Act(ann, Action{Kind: ExpireCard}))
	renewal := Event{Date: day(4, 30), Customer: 1, Kind: PeriodEnd}
	retry := Event{Date: day(5, 2), Customer: 1, Kind: Retry}
	lapse := Event{Date: day(5, 5), Customer: 1, Kind: GraceEnd}
	expect(t, must(clock.AdvanceTo(day(12, 1))), Report{
		Events: []Event{renewal, retry, lapse},
		Invoices: []Invoice{
			{Cause: renewal, Number: 3, Charge: Line{"entrée", day(4, 30), day(5, 31), 1500}, Total: 1500},
		},
		Payments:      []Payment{{renewal, 3, 1500, false}, {retry, 3, 1500, false}},
		Voids:         []Void{{lapse, 3}},
		AccessChanges: []AccessChange{{lapse, "entrée", ""}},
	})
	expect(t, clock.Today(), day(12, 1))
	expect(t, must(clock.AdvanceTo(day(12, 1))), Report{})
}

func TestEachActionComesBackAsItsEvent(t *testing.T) {
	clock := newClock(t, day(1, 1))
	ann := must(clock.AddCustomer())
	for _, action := range []Action{
		{Kind: SignUp, Plan: basic}, {Kind: ChangePlan, Plan: entree}, {Kind: Pause, Months: 2},
		{Kind: Cancel}, {Kind: Resume},
		{Kind: RunOutOfFunds}, {Kind: TopUp}, {Kind: ExpireCard}, {Kind: ReplaceCard},
	} {
		expect(t, must(clock.Act(ann, action)).Events,
			[]Event{{day(1, 1), ann, action.Kind, action.Plan, action.Months, time.Time{}}})
	}
}

func TestTheLargestAmountsCrossUnchanged(t *testing.T) {
	clock := newClock(t, day(4, 1))
	ann := must(clock.AddCustomer())
	dear := Plan{Name: "dear", Cents: 1 << 40, Months: 1}
	largest := Plan{Name: "largest", Cents: math.MaxInt64, Months: 1, TrialDays: math.MaxInt}
	must(clock.Act(ann, Action{Kind: SignUp, Plan: dear}))

	report := must(clock.Act(ann, Action{Kind: ChangePlan, Plan: largest}))
	upgrade := Event{Date: day(4, 1), Kind: ChangePlan, Plan: largest}
	expect(t, report.Invoices, []Invoice{{
		Cause:  upgrade,
		Number: 2,
		Charge: Line{"largest", day(4, 1), day(5, 1), largest.Cents},
		Credit: Line{"dear", day(4, 1), day(5, 1), dear.Cents},
		Total:  largest.Cents - dear.Cents,
	}})
	expect(t, report.Payments, []Payment{{upgrade, 2, largest.Cents - dear.Cents, true}})
}

func TestADateIsReadInItsOwnLocation(t *testing.T) {
	evening := time.Date(2027, 1, 31, 23, 0, 0, 0, time.FixedZone("west", -8*60*60))
	expect(t, newClock(t, evening).Today(), day(1, 31))
}

func TestAClosedClockSaysSo(t *testing.T) {
	clock := newClock(t, day(1, 1))
	clock.Close()
	expect(t, errorOf(clock.AdvanceTo(day(2, 1))), ErrClosed)
}

package testclock

import (
	"testing"
	"time"
)

// switchingClock returns a clock that switches at once, whose customer 0 has signed up for plan.
func switchingClock(t *testing.T, start time.Time, plan Plan) *Clock {
	clock := must(New(Config{Start: start, GraceDays: 7, RetryDays: []int{3, 7}, SwitchAtOnce: true}))
	t.Cleanup(clock.Close)
	must(clock.Act(must(clock.AddCustomer()), Action{Kind: SignUp, Plan: plan}))
	return clock
}

func TestEachChangeOfBalanceHasItsCause(t *testing.T) {
	clock := switchingClock(t, day(1, 31), annual)
	must(clock.AdvanceTo(day(3, 10)))

	change := Event{Date: day(3, 10), Kind: ChangePlan, Plan: premium}
	expect(t, must(clock.Act(0, Action{Kind: ChangePlan, Plan: premium})), Report{
		Events: []Event{change},
		Invoices: []Invoice{{
			Cause:     change,
			Number:    2,
			Charge:    Line{"premium", day(3, 10), day(3, 31), 1354},
			Credit:    Line{"annual", day(3, 10), day(1, 31).AddDate(1, 0, 0), 8063},
			ToBalance: 6709,
		}},
		AccessChanges:  []AccessChange{{change, "annual", "premium"}},
		BalanceChanges: []BalanceChange{{change, 0, 6709}},
	})

	must(clock.Act(0, Action{Kind: ExpireCard}))
	report := must(clock.AdvanceTo(day(12, 1)))
	renewal := func(date time.Time) Event { return Event{Date: date, Kind: PeriodEnd} }
	expect(t, report.Invoices[3:], []Invoice{{
		Cause:       renewal(day(6, 30)),
		Number:      6,
		Charge:      Line{"premium", day(6, 30), day(7, 31), 2000},
		FromBalance: 709,
		Total:       1291,
	}})
	expect(t, report.BalanceChanges, []BalanceChange{
		{renewal(day(3, 31)), 6709, 4709},
		{renewal(day(4, 30)), 4709, 2709},
		{renewal(day(5, 31)), 2709, 709},
		{renewal(day(6, 30)), 709, 0},
		{Event{Date: day(7, 7), Kind: GraceEnd}, 0, 709},
	})
}

func TestTheLargestBalanceCrossesUnchanged(t *testing.T) {
	clock := switchingClock(t, day(4, 1), dearest)

	down := must(clock.Act(0, Action{Kind: ChangePlan, Plan: free}))
	expect(t, down.Invoices[0].ToBalance, dearest.Cents)
	expect(t, down.BalanceChanges, []BalanceChange{{down.Events[0], 0, dearest.Cents}})

	up := must(clock.Act(0, Action{Kind: ChangePlan, Plan: dearest}))
	expect(t, up.Invoices[0].FromBalance, dearest.Cents)
	expect(t, up.BalanceChanges, []BalanceChange{{up.Events[0], dearest.Cents, 0}})
}

func TestACheaperPlanWaitsUnlessTheSettingIsGiven(t *testing.T) {
	clock := newClock(t, day(4, 1))
	must(clock.Act(must(clock.AddCustomer()), Action{Kind: SignUp, Plan: basic}))
	expect(t, must(clock.Act(0, Action{Kind: ChangePlan, Plan: cheap})),
		Report{Events: []Event{{Date: day(4, 1), Kind: ChangePlan, Plan: cheap}}})
}

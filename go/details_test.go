package testclock

import "testing"

func TestAChangeOfPlanCantGiveAStartDateOrMonths(t *testing.T) {
	clock := newClock(t, day(4, 1))
	ann := must(clock.AddCustomer())
	must(clock.Act(ann, Action{Kind: SignUp, Plan: basic}))
	must(clock.AdvanceTo(day(4, 16)))
	for action, words := range map[Action]string{
		{Kind: ChangePlan, Plan: premium, StartDate: day(4, 10)}: "give a start date",
		{Kind: ChangePlan, Plan: premium, StartDate: day(4, 16)}: "give a start date",
		{Kind: ChangePlan, Plan: premium, Months: 3}:             "give months",
	} {
		expectError(t, errorOf(clock.Act(ann, action)), ErrInvalid, words)
	}

	report, err := clock.Act(ann, Action{Kind: ChangePlan, Plan: premium})
	upgrade := Event{Date: day(4, 16), Kind: ChangePlan, Plan: premium}
	expect(t, err, nil)
	expect(t, report.Invoices, []Invoice{{
		Cause:  upgrade,
		Number: 2,
		Charge: Line{"premium", day(4, 16), day(5, 1), 1000},
		Credit: Line{"basic", day(4, 16), day(5, 1), 500},
		Total:  500,
	}})
	expect(t, report.Payments, []Payment{{upgrade, 2, 500, true}})
}

func TestAResumeCantGiveAnyPartOfAPlan(t *testing.T) {
	clock := newClock(t, day(4, 1))
	ann := must(clock.AddCustomer())
	must(clock.Act(ann, Action{Kind: SignUp, Plan: basic}))
	must(clock.Act(ann, Action{Kind: Pause, Months: 2}))
	must(clock.AdvanceTo(day(5, 16)))
	for _, plan := range []Plan{premium, {Cents: 2000}} {
		expectError(t, errorOf(clock.Act(ann, Action{Kind: Resume, Plan: plan})), ErrInvalid, "give a plan")
	}

	report, err := clock.Act(ann, Action{Kind: Resume})
	resume := Event{Date: day(5, 16), Kind: Resume}
	expect(t, err, nil)
	expect(t, report.AccessChanges, []AccessChange{{resume, "", "basic"}})
	expect(t, report.Invoices, []Invoice{
		{Cause: resume, Number: 2, Charge: Line{"basic", day(5, 16), day(6, 1), 516}, Total: 516},
	})
}

func TestAnUnusableDetailComesBeforeAnyRefusal(t *testing.T) {
	clock := newClock(t, day(4, 1))
	expectInvalid := func(action Action, words string) {
		t.Helper()
		expectError(t, errorOf(clock.Act(must(clock.AddCustomer()), action)), ErrInvalid, words)
	}

	expectInvalid(Action{Kind: SignUp, Plan: basic, Months: 12}, "give months")
	expectInvalid(Action{Kind: SignUp, Plan: basic, Months: -1}, "give months")
	expectError(t, errorOf(clock.Act(must(clock.AddCustomer()), Action{Kind: Cancel})), ErrRefused, "no subscription")
	expectInvalid(Action{Kind: Cancel, StartDate: day(4, 1)}, "give a start date")
	for _, kind := range []Kind{ExpireCard, RunOutOfFunds, TopUp, ReplaceCard} {
		expectInvalid(Action{Kind: kind, Plan: basic}, "give a plan")
		expectInvalid(Action{Kind: kind, Months: 1}, "give months")
		expectInvalid(Action{Kind: kind, StartDate: day(4, 1)}, "give a start date")
	}
}

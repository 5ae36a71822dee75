// Habits, on their way to the library, and the events that they give.

package testclock

import (
	"maps"
	"slices"
	"strings"
	"testing"
)

func TestEachHabitReachesTheLibrary(t *testing.T) {
	plans := []Plan{basic, cheap, premium}
	for want, habits := range map[string]Habits{
		"sign_up":                       {Plans: plans[:1], SignUp: 1},
		"change_plan premium":           {Plans: plans, Upgrade: 1},
		"change_plan cheap":             {Plans: plans, Downgrade: 1},
		"pause":                         {Pause: 1},
		"cancel":                        {Cancel: 1},
		"cancel resume":                 {Cancel: 1, Resume: 1},
		"cancel sign_up":                {Plans: plans, Cancel: 1, ComeBack: 1},
		"expire_card":                   {CardLifeMonths: 1},
		"run_out_of_funds top_up":       {RunOutOfFunds: 1, TopUp: 1},
		"replace_card run_out_of_funds": {RunOutOfFunds: 1, ReplaceCard: 1},
	} {
		clock := newClock(t, day(1, 1))
		ann := must(clock.AddCustomers(1, habits))
		if habits.SignUp == 0 {
			must(clock.Act(ann, Action{Kind: SignUp, Plan: basic}))
		}

		seen := map[string]bool{}
		for _, event := range must(clock.AdvanceTo(day(3, 1))).Events {
			if event.Kind == ChangePlan {
				seen["change_plan "+event.Plan.Name] = true
			} else if !slices.Contains(timerKinds[:], event.Kind) {
				seen[string(event.Kind)] = true
			}
		}
		expect(t, strings.Join(slices.Sorted(maps.Keys(seen)), " "), want)
	}
}

func TestAYearOfHabitsCanBeReplayedAsAScript(t *testing.T) {
	byHabit, byScript := newClock(t, day(1, 1)), newClock(t, day(1, 1))
	must(byHabit.AddCustomers(100, busy))
	must(byScript.AddCustomers(100, Habits{}))
	end := day(1, 1).AddDate(1, 0, 0)
	want := must(byHabit.AdvanceTo(end))

	var events []Event
	var invoices []Invoice
	record := func(report Report) {
		events, invoices = append(events, report.Events...), append(invoices, report.Invoices...)
	}
	for _, event := range want.Events {
		if !slices.Contains(timerKinds[:], event.Kind) {
			record(must(byScript.AdvanceTo(event.Date)))
			record(must(byScript.Act(event.Customer, actionOf(event))))
		}
	}
	record(must(byScript.AdvanceTo(end)))
	expect(t, events, want.Events)
	expect(t, invoices, want.Invoices)
}

// Arguments that give ErrInvalid: values out of range, details that an action can't use, and dates
// that would read as the zero Time.

package testclock

import (
	"errors"
	"math/rand/v2"
	"slices"
	"testing"
	"time"
)

func TestBadConfigsAreRejected(t *testing.T) {
	for words, config := range map[string]Config{
		"valid DayCount": {Start: day(1, 1), GraceDays: -1},
		"valid Policy":   {Start: day(1, 1), GraceDays: 3, RetryDays: []int{1, 4}},
		"9899":           {Start: day(1, 1).AddDate(7900, 0, 0)},
	} {
		expectError(t, errorOf(New(config)), ErrInvalid, words)
	}
}

func TestBadHabitsAreRejected(t *testing.T) {
	clock := newClock(t, day(1, 1))
	for words, habits := range map[string]Habits{
		"valid Habits":   {SignUp: 1},
		"valid Wait":     {Cancel: -1},
		"valid Months":   {LongestPauseMonths: -1},
		"valid PlanName": {Plans: []Plan{basic, {Months: 1}}},
	} {
		expectError(t, errorOf(clock.AddCustomers(1, habits)), ErrInvalid, words)
	}
	expectError(t, errorOf(clock.AddCustomers(-1, busy)), ErrInvalid, "valid Size")
	expect(t, must(clock.AddCustomers(3, busy)), 0)
	expect(t, must(clock.AddCustomers(3, busy)), 3)
}

func TestAnErrorLeavesTheClockAsItWas(t *testing.T) {
	clock := newClock(t, day(2, 1))
	ann := must(clock.AddCustomer())
	for words, action := range map[string]Action{
		"valid PlanName":    {Kind: SignUp},
		"valid Cents":       {Kind: SignUp, Plan: Plan{Name: "a", Cents: -1, Months: 1}},
		"valid Months":      {Kind: Pause},
		"isn't of its type": {Kind: SignUp, Plan: Plan{Name: "\xff", Months: 1}},
		`"retry" isn't`:     {Kind: Retry},
		`"" isn't`:          {},
		`"upgrade" isn't`:   {Kind: "upgrade", Plan: entree},
	} {
		expectError(t, errorOf(clock.Act(ann, action)), ErrInvalid, words)
	}
	expectError(t, errorOf(clock.Act(ann, Action{Kind: Cancel})), ErrRefused, "no subscription")
	expectError(t, errorOf(clock.Act(9, Action{Kind: Cancel})), ErrInvalid, "no such customer")
	expectError(t, errorOf(clock.AdvanceTo(day(1, 31))), ErrInvalid, "backward")
	expectError(t, errorOf(clock.AdvanceTo(day(1, 1).AddDate(7900, 0, 0))), ErrInvalid, "9899")

	expect(t, clock.Today(), day(2, 1))
	expect(t, must(clock.Act(ann, Action{Kind: SignUp, Plan: basic})).Invoices[0].Number, 1)
}

func TestAStartDateHasToBeInTheCalendar(t *testing.T) {
	clock := newClock(t, day(4, 10))
	ann := must(clock.AddCustomer())
	for _, years := range []int{-2028, 7973} {
		signUp := Action{Kind: SignUp, Plan: basic, StartDate: day(4, 5).AddDate(years, 0, 0)}
		expectError(t, errorOf(clock.Act(ann, signUp)), ErrInvalid, "Year")
	}
	expect(t, must(clock.Act(ann, Action{Kind: SignUp, Plan: basic, StartDate: day(4, 5)})).Invoices[0].Number, 1)
}

func TestAChangeOfPlanCantGiveAStartDateOrMonths(t *testing.T) {
	clock := newClock(t, day(4, 1))
	ann := must(clock.AddCustomer())
	must(clock.Act(ann, Action{Kind: SignUp, Plan: basic}))
	must(clock.AdvanceTo(day(4, 16)))
	for action, words := range map[Action]string{
		{Kind: ChangePlan, Plan: premium, StartDate: day(4, 10)}: "give a start date",
		{Kind: ChangePlan, Plan: premium, StartDate: day(4, 16)}: "give a start date",
		{Kind: ChangePlan, Plan: premium, Months: 3}:             "give months",
	} {
		expectError(t, errorOf(clock.Act(ann, action)), ErrInvalid, words)
	}

	report, err := clock.Act(ann, Action{Kind: ChangePlan, Plan: premium})
	upgrade := Event{Date: day(4, 16), Kind: ChangePlan, Plan: premium}
	expect(t, err, nil)
	expect(t, report.Invoices, []Invoice{{
		Cause:  upgrade,
		Number: 2,
		Charge: Line{"premium", day(4, 16), day(5, 1), 1000},
		Credit: Line{"basic", day(4, 16), day(5, 1), 500},
		Total:  500,
	}})
	expect(t, report.Payments, []Payment{{upgrade, 2, 500, true}})
}

func TestAResumeCantGiveAnyPartOfAPlan(t *testing.T) {
	clock := newClock(t, day(4, 1))
	ann := must(clock.AddCustomer())
	must(clock.Act(ann, Action{Kind: SignUp, Plan: basic}))
	must(clock.Act(ann, Action{Kind: Pause, Months: 2}))
	must(clock.AdvanceTo(day(5, 16)))
	for _, plan := range []Plan{premium, {Cents: 2000}} {
		expectError(t, errorOf(clock.Act(ann, Action{Kind: Resume, Plan: plan})), ErrInvalid, "give a plan")
	}

	report, err := clock.Act(ann, Action{Kind: Resume})
	resume := Event{Date: day(5, 16), Kind: Resume}
	expect(t, err, nil)
	expect(t, report.AccessChanges, []AccessChange{{resume, "", "basic"}})
	expect(t, report.Invoices, []Invoice{
		{Cause: resume, Number: 2, Charge: Line{"basic", day(5, 16), day(6, 1), 516}, Total: 516},
	})
}

func TestAnUnusableDetailComesBeforeAnyRefusal(t *testing.T) {
	clock := newClock(t, day(4, 1))
	expectInvalid := func(action Action, words string) {
		t.Helper()
		expectError(t, errorOf(clock.Act(must(clock.AddCustomer()), action)), ErrInvalid, words)
	}

	expectInvalid(Action{Kind: SignUp, Plan: basic, Months: 12}, "give months")
	expectInvalid(Action{Kind: SignUp, Plan: basic, Months: -1}, "give months")
	expectError(t, errorOf(clock.Act(must(clock.AddCustomer()), Action{Kind: Cancel})), ErrRefused, "no subscription")
	expectInvalid(Action{Kind: Cancel, StartDate: day(4, 1)}, "give a start date")
	for _, kind := range []Kind{ExpireCard, RunOutOfFunds, TopUp, ReplaceCard} {
		expectInvalid(Action{Kind: kind, Plan: basic}, "give a plan")
		expectInvalid(Action{Kind: kind, Months: 1}, "give months")
		expectInvalid(Action{Kind: kind, StartDate: day(4, 1)}, "give a start date")
	}
}

// drawAction returns an action of any kind, with any mix of details, whether or not they suit it.
func drawAction(rng *rand.Rand, today time.Time) Action {
	kinds := slices.Concat(actionKinds[:], cardKinds[:])
	action := Action{Kind: kinds[rng.IntN(len(kinds))]}
	if rng.IntN(2) == 0 {
		plans := []Plan{basic, entree, premium, basic, {Name: "a"}, {Cents: 1}, {Months: 1}, {TrialDays: 1}}
		action.Plan = plans[rng.IntN(len(plans))]
	}
	if rng.IntN(3) == 0 {
		action.Months = rng.IntN(5) - 1
	}
	if rng.IntN(3) == 0 {
		action.StartDate = today.AddDate(0, 0, 3-rng.IntN(40))
	}
	return action
}

// The twin is only given what's accepted, so it also shows that an error changes nothing.
func TestAnActionComesBackWholeOrChangesNothing(t *testing.T) {
	const customers = 100
	rng := rand.New(rand.NewPCG(1, 2))
	clock, twin := newClock(t, day(1, 1)), newClock(t, day(1, 1))
	must(clock.AddCustomers(customers, Habits{}))
	must(twin.AddCustomers(customers, Habits{}))

	accepted := map[Kind]bool{}
	for range 365 {
		for customer := range customers {
			action := drawAction(rng, clock.Today())
			report, err := clock.Act(customer, action)
			if errors.Is(err, ErrInvalid) || errors.Is(err, ErrRefused) {
				continue
			}
			if got := actionOf(must(report, err).Events[0]); got != action {
				t.Fatalf("gave %+v\ngot back %+v", action, got)
			}
			expect(t, report, must(twin.Act(customer, action)))
			accepted[action.Kind] = true
		}
		tomorrow := clock.Today().AddDate(0, 0, 1)
		expect(t, must(clock.AdvanceTo(tomorrow)), must(twin.AdvanceTo(tomorrow)))
	}
	expect(t, len(accepted), len(actionKinds)+len(cardKinds))
}

func TestAClockNeedsAStartAndNothingElse(t *testing.T) {
	expectError(t, errorOf(New(Config{Seed: 1, GraceDays: 7})), ErrInvalid, "start is missing")

	clock := must(New(Config{Start: day(1, 31)}))
	defer clock.Close()
	expect(t, clock.Today(), day(1, 31))
}

// aroundTheZeroTime returns the zero Time, the instants beside it and each hour of the days on either
// side, all in several locations.
func aroundTheZeroTime() []time.Time {
	offsets := []time.Duration{-time.Nanosecond, time.Nanosecond}
	for hours := -48; hours <= 48; hours++ {
		offsets = append(offsets, time.Duration(hours)*time.Hour)
	}

	var times []time.Time
	for _, offset := range offsets {
		for _, hoursEast := range []int{-12, -8, 0, 1, 14} {
			times = append(times, time.Time{}.Add(offset).In(time.FixedZone("", hoursEast*60*60)))
		}
	}
	return times
}

func dateOf(t time.Time) time.Time {
	return time.Date(t.Year(), t.Month(), t.Day(), 0, 0, 0, 0, time.UTC)
}

func TestAClockBeginsOnlyOnADateThatWasGiven(t *testing.T) {
	for _, start := range aroundTheZeroTime() {
		clock, err := New(Config{Start: start})
		if start.IsZero() {
			expectError(t, err, ErrInvalid, "start is missing")
			continue
		}
		expect(t, must(clock, err).Today(), dateOf(start))
		clock.Close()
	}
}

func TestAStartDateIsNeverMistakenForNoneOrNoneForADate(t *testing.T) {
	clock := newClock(t, time.Date(1, 1, 10, 0, 0, 0, 0, time.UTC))
	for _, start := range aroundTheZeroTime() {
		report, err := clock.Act(must(clock.AddCustomer()), Action{Kind: SignUp, Plan: entree, StartDate: start})
		if errors.Is(err, ErrInvalid) && !start.IsZero() && dateOf(start).IsZero() {
			continue // No event could give this date back.
		}

		got := must(report, err).Events[0].StartDate
		if got.IsZero() != start.IsZero() || (!start.IsZero() && got != dateOf(start)) {
			t.Errorf("gave %v, got back %v", start, got)
		}
	}
}

package testclock

import (
	"errors"
	"math/rand/v2"
	"slices"
	"testing"
	"time"
)

// actionOf returns the action that an event gives back.
func actionOf(event Event) Action {
	return Action{Kind: event.Kind, Plan: event.Plan, Months: event.Months, StartDate: event.StartDate}
}

// drawAction returns an action of any kind, with any mix of details, whether or not they suit it.
func drawAction(rng *rand.Rand, today time.Time) Action {
	kinds := slices.Concat(actionKinds[:], cardKinds[:])
	action := Action{Kind: kinds[rng.IntN(len(kinds))]}
	if rng.IntN(2) == 0 {
		plans := []Plan{basic, entree, premium, basic, {Name: "a"}, {Cents: 1}, {Months: 1}, {TrialDays: 1}}
		action.Plan = plans[rng.IntN(len(plans))]
	}
	if rng.IntN(3) == 0 {
		action.Months = rng.IntN(5) - 1
	}
	if rng.IntN(3) == 0 {
		action.StartDate = today.AddDate(0, 0, 3-rng.IntN(40))
	}
	return action
}

// The twin is only given what's accepted, so it also shows that an error changes nothing.
func TestAnActionComesBackWholeOrChangesNothing(t *testing.T) {
	const customers = 100
	rng := rand.New(rand.NewPCG(1, 2))
	clock, twin := newClock(t, day(1, 1)), newClock(t, day(1, 1))
	must(clock.AddCustomers(customers, Habits{}))
	must(twin.AddCustomers(customers, Habits{}))

	accepted := map[Kind]bool{}
	for range 365 {
		for customer := range customers {
			action := drawAction(rng, clock.Today())
			report, err := clock.Act(customer, action)
			if errors.Is(err, ErrInvalid) || errors.Is(err, ErrRefused) {
				continue
			}
			if got := actionOf(must(report, err).Events[0]); got != action {
				t.Fatalf("gave %+v\ngot back %+v", action, got)
			}
			expect(t, report, must(twin.Act(customer, action)))
			accepted[action.Kind] = true
		}
		tomorrow := clock.Today().AddDate(0, 0, 1)
		expect(t, must(clock.AdvanceTo(tomorrow)), must(twin.AdvanceTo(tomorrow)))
	}
	expect(t, len(accepted), len(actionKinds)+len(cardKinds))
}

func TestAYearOfHabitsCanBeReplayedAsAScript(t *testing.T) {
	byHabit, byScript := newClock(t, day(1, 1)), newClock(t, day(1, 1))
	must(byHabit.AddCustomers(100, busy))
	must(byScript.AddCustomers(100, Habits{}))
	end := day(1, 1).AddDate(1, 0, 0)
	want := must(byHabit.AdvanceTo(end))

	var events []Event
	var invoices []Invoice
	record := func(report Report) {
		events, invoices = append(events, report.Events...), append(invoices, report.Invoices...)
	}
	for _, event := range want.Events {
		if !slices.Contains(timerKinds[:], event.Kind) {
			record(must(byScript.AdvanceTo(event.Date)))
			record(must(byScript.Act(event.Customer, actionOf(event))))
		}
	}
	record(must(byScript.AdvanceTo(end)))
	expect(t, events, want.Events)
	expect(t, invoices, want.Invoices)
}

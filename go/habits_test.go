package testclock

import (
	"maps"
	"slices"
	"strings"
	"sync"
	"sync/atomic"
	"testing"
)

func TestEachHabitReachesTheLibrary(t *testing.T) {
	plans := []Plan{basic, cheap, premium}
	for want, habits := range map[string]Habits{
		"sign_up":                       {Plans: plans[:1], SignUp: 1},
		"change_plan premium":           {Plans: plans, Upgrade: 1},
		"change_plan cheap":             {Plans: plans, Downgrade: 1},
		"pause":                         {Pause: 1},
		"cancel":                        {Cancel: 1},
		"cancel resume":                 {Cancel: 1, Resume: 1},
		"cancel sign_up":                {Plans: plans, Cancel: 1, ComeBack: 1},
		"expire_card":                   {CardLifeMonths: 1},
		"run_out_of_funds top_up":       {RunOutOfFunds: 1, TopUp: 1},
		"replace_card run_out_of_funds": {RunOutOfFunds: 1, ReplaceCard: 1},
	} {
		clock := newClock(t, day(1, 1))
		ann := must(clock.AddCustomers(1, habits))
		if habits.SignUp == 0 {
			must(clock.Act(ann, Action{Kind: SignUp, Plan: basic}))
		}

		seen := map[string]bool{}
		for _, event := range must(clock.AdvanceTo(day(3, 1))).Events {
			if event.Kind == ChangePlan {
				seen["change_plan "+event.Plan.Name] = true
			} else if !slices.Contains(timerKinds[:], event.Kind) {
				seen[string(event.Kind)] = true
			}
		}
		expect(t, strings.Join(slices.Sorted(maps.Keys(seen)), " "), want)
	}
}

func TestBadHabitsAreRejected(t *testing.T) {
	clock := newClock(t, day(1, 1))
	for words, habits := range map[string]Habits{
		"valid Habits":   {SignUp: 1},
		"valid Wait":     {Cancel: -1},
		"valid Months":   {LongestPauseMonths: -1},
		"valid PlanName": {Plans: []Plan{basic, {Months: 1}}},
	} {
		expectError(t, errorOf(clock.AddCustomers(1, habits)), ErrInvalid, words)
	}
	expectError(t, errorOf(clock.AddCustomers(-1, busy)), ErrInvalid, "valid Size")
	expect(t, must(clock.AddCustomers(3, busy)), 0)
	expect(t, must(clock.AddCustomers(3, busy)), 3)
}

func TestClocksWithOneSeedAgreeWhileRunningAtOnce(t *testing.T) {
	reports := make([]Report, 8)
	var running sync.WaitGroup
	for i := range reports {
		clock := newClock(t, day(1, 1))
		running.Go(func() {
			must(clock.AddCustomers(50, busy))
			reports[i] = must(clock.AdvanceTo(day(12, 31)))
		})
	}
	running.Wait()
	for _, report := range reports {
		expect(t, report, reports[0])
	}

	reseeded := must(New(Config{Start: day(1, 1), Seed: 8, GraceDays: 5, RetryDays: []int{2}}))
	defer reseeded.Close()
	must(reseeded.AddCustomers(50, busy))
	expect(t, slices.Equal(must(reseeded.AdvanceTo(day(12, 31))).Events, reports[0].Events), false)
}

func TestGoroutinesCanShareAClock(t *testing.T) {
	clock := newClock(t, day(1, 1))
	var running sync.WaitGroup
	for range 8 {
		running.Go(func() {
			for range 50 {
				must(clock.Act(must(clock.AddCustomer()), Action{Kind: SignUp, Plan: basic}))
			}
		})
	}
	running.Wait()

	// Only one of them gets the renewals.
	var renewals atomic.Int64
	for range 8 {
		running.Go(func() { renewals.Add(int64(len(must(clock.AdvanceTo(day(2, 1))).Invoices))) })
	}
	running.Wait()
	expect(t, renewals.Load(), 400)
}

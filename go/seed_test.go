package testclock

import (
	"crypto/sha256"
	"fmt"
	"testing"
)

// Users keep seeds in their tests, so this pins the events that one gives in Go. No two of busy's
// waits can change places on their way to the library without changing them, and nor can two kinds.
func TestASavedSeedGivesTheEventsThatItAlwaysHas(t *testing.T) {
	clock := must(New(Config{Start: day(1, 1), Seed: 1<<40 + 7, GraceDays: 5, RetryDays: []int{2}}))
	defer clock.Close()

	// The digest covers the plans' names and terms, so these stay as they were when it was saved.
	habits := busy
	habits.Plans = []Plan{basic, {Name: "prémium", Cents: 1500, Months: 1, TrialDays: 14}}
	habits.ReplaceCard, habits.RunOutOfFunds = 25, 70
	must(clock.AddCustomers(100, habits))

	digest, counts := sha256.New(), map[Kind]int{}
	for _, e := range must(clock.AdvanceTo(day(12, 31))).Events {
		counts[e.Kind]++
		fmt.Fprintln(digest, e.Date.YearDay(), e.Customer, e.Kind, e.Plan, e.Months)
	}
	expect(t, counts, map[Kind]int{
		SignUp: 457, ChangePlan: 719, Pause: 210, Cancel: 244, Resume: 146,
		ExpireCard: 176, RunOutOfFunds: 429, TopUp: 331, ReplaceCard: 247,
		TrialEnd: 63, PeriodEnd: 782, PauseEnd: 45, Retry: 83, GraceEnd: 67,
	})
	expect(t, fmt.Sprintf("%x", digest.Sum(nil)[:8]), "ea2838dd224b6efb")
}

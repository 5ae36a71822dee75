package main

import (
	"fmt"
	"strings"
	"testing"

	"testclock"
	"testclock/example/billing"
)

// These customers do something most weeks, so that one rule often meets another.
var restless = testclock.Habits{
	Plans: append([]testclock.Plan{
		{Name: "free", Months: 1},
		{Name: "penny", Cents: 1, Months: 1, TrialDays: 45},
		{Name: "basic twin", Cents: 799, Months: 1},
		{Name: "quarterly", Cents: 2500, Months: 3},
	}, viewers.Plans[:4]...),
	SignUp: 20, ComeBack: 5, Upgrade: 10, Downgrade: 15, Pause: 40, Cancel: 60, Resume: 30,
	RunOutOfFunds: 40, TopUp: 20, ReplaceCard: 40, LongestPauseMonths: 4, CardLifeMonths: 6,
}

// withAndWithout tests the usual run with SwitchAtOnce off, and with it on.
func withAndWithout(t *testing.T, test func(*testing.T, run)) {
	for _, atOnce := range []bool{false, true} {
		r := usualRun()
		r.config.SwitchAtOnce = atOnce
		t.Run(fmt.Sprint("switch at once ", atOnce), func(t *testing.T) { test(t, r) })
	}
}

func TestTheBillingCodeAgrees(t *testing.T) {
	withAndWithout(t, func(t *testing.T, r run) {
		counts, err := r.compare()
		if err != nil {
			t.Fatal(err)
		}
		if len(counts) != 14 {
			t.Errorf("some kinds of event never happened: %v", counts)
		}
	})
}

func TestItAgreesUnderOddPolicies(t *testing.T) {
	for grace, retries := range map[int][]int{0: nil, 1: {1}, 10: {9, 2, 2}, 28: nil, 100: {31, 70, 100}} {
		t.Run(fmt.Sprint(grace, " days of grace"), func(t *testing.T) {
			t.Parallel()
			withAndWithout(t, func(t *testing.T, r run) {
				r.habits, r.customers = restless, 500
				r.config.Seed, r.config.GraceDays, r.config.RetryDays = int64(grace), grace, retries
				if _, err := r.compare(); err != nil {
					t.Error(err)
				}
			})
		})
	}
}

func TestEachBugIsCaught(t *testing.T) {
	withAndWithout(t, func(t *testing.T, r run) {
		for bug, words := range map[billing.Bug]string{
			billing.DriftingDate:   "from 2027-02-28 to 2027-03-28",
			billing.FullCredit:     "after change_plan",
			billing.ShortGrace:     `got  access to ""`,
			billing.ForgetsLeapDay: "to 2028-02-29",
		} {
			r.bug = bug
			if _, err := r.compare(); err == nil || !strings.Contains(err.Error(), words) {
				t.Errorf("%s: got %v, want a difference with %q", bug, err, words)
			}
		}
	})
}

func TestAVoidThatKeepsTheBalanceIsCaught(t *testing.T) {
	r := usualRun()
	r.config.SwitchAtOnce, r.bug = true, billing.VoidKeepsBalance
	words := "want balance from 0 to 820, after grace_end"
	if _, err := r.compare(); err == nil || !strings.Contains(err.Error(), words) {
		t.Errorf("got %v, want a difference with %q", err, words)
	}
}

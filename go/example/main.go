// This checks a small billing system against the test clock. With -bug, it first breaks the system.
package main

import (
	"flag"
	"fmt"
	"maps"
	"os"
	"slices"
	"time"

	"testclock"
	"testclock/example/billing"
)

var viewers = testclock.Habits{
	Plans: []testclock.Plan{
		{Name: "basic", Cents: 799, Months: 1, TrialDays: 14},
		{Name: "standard", Cents: 1299, Months: 1, TrialDays: 7},
		{Name: "premium", Cents: 1999, Months: 1},
		{Name: "standard yearly", Cents: 12900, Months: 12},
		{Name: "premium yearly", Cents: 19900, Months: 12},
	},
	SignUp: 60, ComeBack: 200, Upgrade: 500, Downgrade: 700, Pause: 800, Cancel: 600, Resume: 120,
	RunOutOfFunds: 300, TopUp: 6, ReplaceCard: 30, LongestPauseMonths: 3, CardLifeMonths: 36,
}

func usualRun() run {
	start := time.Date(2027, time.January, 1, 0, 0, 0, 0, time.UTC)
	config := testclock.Config{Start: start, Seed: 1, GraceDays: 7, RetryDays: []int{1, 3, 7}}
	return run{config: config, habits: viewers, customers: 1000, days: 730}
}

func main() {
	r := usualRun()
	flag.Int64Var(&r.config.Seed, "seed", r.config.Seed, "the seed")
	flag.IntVar(&r.customers, "customers", r.customers, "how many customers there are")
	flag.IntVar(&r.days, "days", r.days, "how many days to run")
	flag.BoolVar(&r.config.SwitchAtOnce, "switch-at-once", false, "switch plans at once, and keep balances")
	flag.Func("bug", fmt.Sprint("one of ", billing.Bugs), func(name string) error {
		if r.bug = billing.Bug(name); !slices.Contains(billing.Bugs, r.bug) {
			return fmt.Errorf("there's no such bug")
		}
		// Without the setting nobody has a balance, so this bug could never show.
		if r.bug == billing.VoidKeepsBalance {
			r.config.SwitchAtOnce = true
		}
		return nil
	})
	flag.Parse()

	counts, err := r.compare()
	if err != nil {
		fmt.Fprintln(os.Stderr, err)
		os.Exit(1)
	}
	fmt.Printf("The billing code agreed for %d customers over %d days.\n", r.customers, r.days)
	for _, kind := range slices.Sorted(maps.Keys(counts)) {
		fmt.Printf("%9d %s\n", counts[kind], kind)
	}
}

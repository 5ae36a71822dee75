// Clocks that are used by several goroutines at once.

package testclock

import (
	"slices"
	"sync"
	"sync/atomic"
	"testing"
)

func TestClocksWithOneSeedAgreeWhileRunningAtOnce(t *testing.T) {
	reports := make([]Report, 8)
	var running sync.WaitGroup
	for i := range reports {
		clock := newClock(t, day(1, 1))
		running.Go(func() {
			must(clock.AddCustomers(50, busy))
			reports[i] = must(clock.AdvanceTo(day(12, 31)))
		})
	}
	running.Wait()
	for _, report := range reports {
		expect(t, report, reports[0])
	}

	reseeded := must(New(Config{Start: day(1, 1), Seed: 8, GraceDays: 5, RetryDays: []int{2}}))
	defer reseeded.Close()
	must(reseeded.AddCustomers(50, busy))
	expect(t, slices.Equal(must(reseeded.AdvanceTo(day(12, 31))).Events, reports[0].Events), false)
}

func TestGoroutinesCanShareAClock(t *testing.T) {
	clock := newClock(t, day(1, 1))
	var running sync.WaitGroup
	for range 8 {
		running.Go(func() {
			for range 50 {
				must(clock.Act(must(clock.AddCustomer()), Action{Kind: SignUp, Plan: basic}))
			}
		})
	}
	running.Wait()

	// Only one of them gets the renewals.
	var renewals atomic.Int64
	for range 8 {
		running.Go(func() { renewals.Add(int64(len(must(clock.AdvanceTo(day(2, 1))).Invoices))) })
	}
	running.Wait()
	expect(t, renewals.Load(), 400)
}

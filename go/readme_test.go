package testclock_test

import (
	"fmt"
	"log"
	"time"

	"testclock"
)

// This is the example in README.md.
func Example() {
	start := time.Date(2027, time.January, 31, 0, 0, 0, 0, time.UTC)
	clock, err := testclock.New(testclock.Config{Start: start, Seed: 1, GraceDays: 7, RetryDays: []int{3, 7}})
	if err != nil {
		log.Fatal(err)
	}
	defer clock.Close()

	// Each number is an average wait in days, so this customer signs up at once.
	basic := testclock.Plan{Name: "basic", Cents: 799, Months: 1}
	habits := testclock.Habits{Plans: []testclock.Plan{basic}, SignUp: 1, CardLifeMonths: 1}
	if _, err := clock.AddCustomers(1, habits); err != nil {
		log.Fatal(err)
	}

	report, err := clock.AdvanceTo(start.AddDate(1, 0, 0))
	if err != nil {
		log.Fatal(err)
	}
	for _, invoice := range report.Invoices {
		fmt.Println(invoice.Cause.Date.Format(time.DateOnly), invoice.Cause.Kind, invoice.Total)
	}
	for _, change := range report.AccessChanges {
		fmt.Printf("%s %s %q\n", change.Cause.Date.Format(time.DateOnly), change.Cause.Kind, change.To)
	}
	// Output:
	// 2027-01-31 sign_up 799
	// 2027-02-28 period_end 799
	// 2027-03-31 period_end 799
	// 2027-01-31 sign_up "basic"
	// 2027-04-07 grace_end ""
}

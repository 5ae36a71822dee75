package testclock

import "testing"

// With no trouble, each customer signs up once and is billed in each month.
func TestALargePopulationInOneStep(t *testing.T) {
	clock := newClock(t, day(1, 31))
	must(clock.AddCustomers(20_000, Habits{Plans: []Plan{basic}, SignUp: 1}))
	report := must(clock.AdvanceTo(day(12, 31)))
	expect(t, len(report.Invoices), 20_000*12)
	last := report.Invoices[len(report.Invoices)-1]
	expect(t, last.Cause, Event{Date: day(12, 31), Customer: 19_999, Kind: PeriodEnd})
}

func BenchmarkAYearOfAHundredThousandCustomers(b *testing.B) {
	for b.Loop() {
		clock := must(New(Config{Start: day(1, 1), GraceDays: 7, RetryDays: []int{1, 3, 7}}))
		must(clock.AddCustomers(100_000, busy))
		b.ReportMetric(float64(len(must(clock.AdvanceTo(day(12, 31))).Events)), "events")
		clock.Close()
	}
}

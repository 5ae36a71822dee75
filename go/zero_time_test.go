package testclock

import (
	"errors"
	"testing"
	"time"
)

func TestAClockNeedsAStartAndNothingElse(t *testing.T) {
	expectError(t, errorOf(New(Config{Seed: 1, GraceDays: 7})), ErrInvalid, "start is missing")

	clock := must(New(Config{Start: day(1, 31)}))
	defer clock.Close()
	expect(t, clock.Today(), day(1, 31))
}

// aroundTheZeroTime returns the zero Time, the instants beside it and each hour of the days on either
// side, all in several locations.
func aroundTheZeroTime() []time.Time {
	offsets := []time.Duration{-time.Nanosecond, time.Nanosecond}
	for hours := -48; hours <= 48; hours++ {
		offsets = append(offsets, time.Duration(hours)*time.Hour)
	}

	var times []time.Time
	for _, offset := range offsets {
		for _, hoursEast := range []int{-12, -8, 0, 1, 14} {
			times = append(times, time.Time{}.Add(offset).In(time.FixedZone("", hoursEast*60*60)))
		}
	}
	return times
}

func dateOf(t time.Time) time.Time {
	return time.Date(t.Year(), t.Month(), t.Day(), 0, 0, 0, 0, time.UTC)
}

func TestAClockBeginsOnlyOnADateThatWasGiven(t *testing.T) {
	for _, start := range aroundTheZeroTime() {
		clock, err := New(Config{Start: start})
		if start.IsZero() {
			expectError(t, err, ErrInvalid, "start is missing")
			continue
		}
		expect(t, must(clock, err).Today(), dateOf(start))
		clock.Close()
	}
}

func TestAStartDateIsNeverMistakenForNoneOrNoneForADate(t *testing.T) {
	clock := newClock(t, time.Date(1, 1, 10, 0, 0, 0, 0, time.UTC))
	for _, start := range aroundTheZeroTime() {
		report, err := clock.Act(must(clock.AddCustomer()), Action{Kind: SignUp, Plan: entree, StartDate: start})
		if errors.Is(err, ErrInvalid) && !start.IsZero() && dateOf(start).IsZero() {
			continue // No event could give this date back.
		}

		got := must(report, err).Events[0].StartDate
		if got.IsZero() != start.IsZero() || (!start.IsZero() && got != dateOf(start)) {
			t.Errorf("gave %v, got back %v", start, got)
		}
	}
}

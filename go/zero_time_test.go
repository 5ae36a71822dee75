package testclock

import "testing"

func TestAClockNeedsAStartAndNothingElse(t *testing.T) {
	expectError(t, errorOf(New(Config{Seed: 1, GraceDays: 7})), ErrInvalid, "start is missing")

	clock := must(New(Config{Start: day(1, 31)}))
	defer clock.Close()
	expect(t, clock.Today(), day(1, 31))
}

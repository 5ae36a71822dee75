// The plans, habits and helpers that the tests share.

package testclock

import (
	"errors"
	"math"
	"reflect"
	"strings"
	"testing"
	"time"
)

// Each plan's variable has the name that its invoices show. One has an accent, so that a name that
// isn't ASCII crosses to the library and back.
var (
	free    = Plan{Name: "free", Months: 1}
	cheap   = Plan{Name: "cheap", Cents: 1, Months: 1}
	basic   = Plan{Name: "basic", Cents: 1000, Months: 1}
	entree  = Plan{Name: "entrée", Cents: 1500, Months: 1, TrialDays: 14}
	premium = Plan{Name: "premium", Cents: 2000, Months: 1}
	annual  = Plan{Name: "annual", Cents: 9000, Months: 12}
	dearest = Plan{Name: "dearest", Cents: math.MaxInt64, Months: 1}
)

var busy = Habits{
	Plans:  []Plan{basic, entree},
	SignUp: 5, ComeBack: 20, Upgrade: 30, Downgrade: 40, Pause: 90, Cancel: 120, Resume: 60,
	RunOutOfFunds: 60, TopUp: 8, ReplaceCard: 20, LongestPauseMonths: 3, CardLifeMonths: 6,
}

// day returns a date in 2027.
func day(month time.Month, day int) time.Time {
	return time.Date(2027, month, day, 0, 0, 0, 0, time.UTC)
}

func must[T any](value T, err error) T {
	if err != nil {
		panic(err)
	}
	return value
}

func newClock(t *testing.T, start time.Time) *Clock {
	clock := must(New(Config{Start: start, Seed: 7, GraceDays: 5, RetryDays: []int{2}}))
	t.Cleanup(clock.Close)
	return clock
}

func expect[T any](t *testing.T, got, want T) {
	t.Helper()
	if !reflect.DeepEqual(got, want) {
		t.Errorf("got  %+v\nwant %+v", got, want)
	}
}

func expectError(t *testing.T, err, kind error, words string) {
	t.Helper()
	if !errors.Is(err, kind) || !strings.Contains(err.Error(), words) {
		t.Errorf("got %v, want %v with %q", err, kind, words)
	}
}

func errorOf[T any](_ T, err error) error { return err }

// actionOf returns the action that an event gives back.
func actionOf(event Event) Action {
	return Action{Kind: event.Kind, Plan: event.Plan, Months: event.Months, StartDate: event.StartDate}
}

// Package testclock ages made-up subscribers through trials, plan changes, failed cards and
// cancellations, and reports what a real billing system should do for them.
//
// It counts in whole days. Of a time.Time that it's given, it reads only the date in that time's own
// location, and each one that it returns is midnight UTC.
package testclock

// #cgo LDFLAGS: ${SRCDIR}/lib/libtestclock.a
// #include "library.h"
import "C"

import (
	"embed"
	"errors"
	"fmt"
	"runtime"
	"sync"
	"time"
	"unsafe"
)

// Go doesn't count a subfolder's files as part of a package unless they're embedded. So this has
// "go mod vendor" copy the library, and makes the build cache notice a new one. The linker leaves
// the unused copy out of programs.
//
//go:embed lib
var _ embed.FS

// Test for these with errors.Is. After ErrInvalid or ErrRefused, the clock is as it was.
var (
	ErrInvalid = errors.New("testclock: invalid argument")
	ErrRefused = errors.New("testclock: action refused")
	ErrClosed  = errors.New("testclock: the clock is closed")
)

// A Clock is a calendar and the customers who live by it. Several goroutines may use one at once.
type Clock struct {
	mu     sync.Mutex
	today  time.Time
	native *native // nil once the clock is closed
}

// This is kept in C's memory, because the library holds pointers into it.
type native struct {
	heap  C.testclock_Heap
	clock C.testclock_TestClock
}

// New returns a clock with no customers. Close it to free its memory.
func New(config Config) (*Clock, error) {
	if config.Start.IsZero() {
		return nil, fmt.Errorf("%w: the clock's start is missing", ErrInvalid)
	}

	var pins runtime.Pinner
	defer pins.Unpin()
	start, policy := dateToC(config.Start), policyToC(config, &pins)

	n := (*native)(C.calloc(1, C.size_t(unsafe.Sizeof(native{}))))
	c := &Clock{today: dateFromC(start), native: n}
	err := check(func() C.testclock_TryStatus {
		return C.testclock_try_TestClock_new(&n.heap, &start, &policy, C.int64_t(config.Seed), &n.clock)
	})
	if err != nil {
		c.Close()
		return nil, err
	}
	return c, nil
}

// Close frees the clock. Reports that it has returned stay valid.
func (c *Clock) Close() {
	c.mu.Lock()
	defer c.mu.Unlock()
	c.free()
}

// Today returns the date that the clock stands on.
func (c *Clock) Today() time.Time {
	c.mu.Lock()
	defer c.mu.Unlock()
	return c.today
}

// AddCustomers adds customers who have no subscription yet, and returns the first one's number.
// Customers are numbered from 0, in the order that they're added.
func (c *Clock) AddCustomers(count int, habits Habits) (int, error) {
	var pins runtime.Pinner
	defer pins.Unpin()
	size, arg := C.int64_t(count), habitsToC(habits, &pins)
	err := check(func() C.testclock_TryStatus {
		return C.testclock_try_check_customers(nil, size, &arg)
	})
	if err != nil {
		return 0, err
	}

	c.mu.Lock()
	defer c.mu.Unlock()
	var first C.int64_t
	err = c.call(func(n *native) C.testclock_TryStatus {
		return C.testclock_try_TestClock_add_customers(&n.heap, &n.clock, size, &arg, &first)
	})
	return int(first), err
}

// AddCustomer adds a customer who does only what Act tells them to, and returns their number.
func (c *Clock) AddCustomer() (int, error) { return c.AddCustomers(1, Habits{}) }

// Act has a customer do something today. It returns ErrRefused if that makes no sense just now, as
// with pausing a trial. An invalid action gives ErrInvalid, even if it would also be refused. A
// declined card isn't an error, and is in the report.
func (c *Clock) Act(customer int, action Action) (Report, error) {
	if err := checkAction(action); err != nil {
		return Report{}, err
	}

	var pins runtime.Pinner
	defer pins.Unpin()
	arg := actionToC(action, &pins)
	err := check(func() C.testclock_TryStatus { return C.testclock_try_check_action(nil, arg) })
	if err != nil {
		return Report{}, err
	}

	c.mu.Lock()
	defer c.mu.Unlock()
	var report Report
	err = c.collect(&report, func(n *native, out *eventsOrError) C.testclock_TryStatus {
		return C.testclock_try_TestClock_act(&n.heap, &n.clock, C.int64_t(customer), arg, out)
	})
	return report, err
}

// AdvanceTo moves the clock forward. On each day, the timers run first and then the customers act.
// It stops once the timers of date have run, so the customers' habits on that day are in the next
// report.
func (c *Clock) AdvanceTo(date time.Time) (Report, error) {
	arg := dateToC(date)
	err := check(func() C.testclock_TryStatus { return C.testclock_try_check_date(nil, &arg) })
	if err != nil {
		return Report{}, err
	}

	c.mu.Lock()
	defer c.mu.Unlock()

	// This goes a day at a time, so that a long run's events aren't held in C's memory as well.
	var report Report
	for last := dateFromC(arg); ; {
		next := c.today.AddDate(0, 0, 1)
		if next.After(last) {
			next = last
		}
		step := dateToC(next)
		err := c.collect(&report, func(n *native, out *eventsOrError) C.testclock_TryStatus {
			return C.testclock_try_TestClock_advance_to(&n.heap, &n.clock, &step, out)
		})
		if err != nil {
			return Report{}, err
		}
		if c.today = next; next.Equal(last) {
			return report, nil
		}
	}
}

type eventsOrError = C.testclock_EventListOrClockError

// collect makes a call that returns events, and copies them into report.
func (c *Clock) collect(report *Report, f func(*native, *eventsOrError) C.testclock_TryStatus) error {
	out := (*eventsOrError)(C.malloc(C.sizeof_testclock_EventListOrClockError))
	defer C.free(unsafe.Pointer(out))
	if err := c.call(func(n *native) C.testclock_TryStatus { return f(n, out) }); err != nil {
		return err
	}
	if out.kind != C.testclock_EventListOrClockError_ok {
		return c.explain((*C.testclock_ClockError)(unsafe.Pointer(&out.anon0)))
	}

	events := (*C.testclock_EventList)(unsafe.Pointer(&out.anon0))
	report.add(unsafe.Slice(events.data, events.size))
	return c.call(func(n *native) C.testclock_TryStatus {
		return C.testclock_try_drop_EventList(&n.heap, events)
	})
}

func (c *Clock) explain(failure *C.testclock_ClockError) error {
	var text C.testclock_Text
	err := c.call(func(n *native) C.testclock_TryStatus {
		return C.testclock_try_explain(&n.heap, failure, &text)
	})
	if err != nil {
		return err
	}
	defer C.testclock_try_drop_Text(&c.native.heap, &text)

	if failure.kind == C.testclock_ClockError_refused {
		return fmt.Errorf("%w: %s", ErrRefused, textFromC(text))
	}
	return fmt.Errorf("%w: %s", ErrInvalid, textFromC(text))
}

// call runs f on the clock, whose lock must be held. A call that stops, as when memory runs out,
// takes the heap with it, so the clock is then closed.
func (c *Clock) call(f func(*native) C.testclock_TryStatus) error {
	if c.native == nil {
		return ErrClosed
	}
	if reason, stopped := try(func() C.testclock_TryStatus { return f(c.native) }); stopped {
		c.free()
		return fmt.Errorf("%w: %s", ErrClosed, reason)
	}
	return nil
}

func (c *Clock) free() {
	if c.native != nil {
		C.testclock_free_heap(&c.native.heap)
		C.free(unsafe.Pointer(c.native))
		c.native = nil
	}
}

// check runs a call that stops if its arguments are invalid.
func check(f func() C.testclock_TryStatus) error {
	if reason, stopped := try(f); stopped {
		return fmt.Errorf("%w: %s", ErrInvalid, reason)
	}
	return nil
}

func try(f func() C.testclock_TryStatus) (reason string, stopped bool) {
	// The library keeps the reason for each thread.
	runtime.LockOSThread()
	defer runtime.UnlockOSThread()
	if f() == C.testclock_RETURNED {
		return "", false
	}
	return C.GoString(C.testclock_stopped()), true
}

package testclock

// #include "library.h"
import "C"

import (
	"cmp"
	"fmt"
	"runtime"
	"slices"
	"time"
	"unsafe"
)

var actionKinds = [...]Kind{
	C.testclock_Action_sign_up:     SignUp,
	C.testclock_Action_change_plan: ChangePlan,
	C.testclock_Action_pause:       Pause,
	C.testclock_Action_cancel:      Cancel,
	C.testclock_Action_resume:      Resume,
}

var cardKinds = [...]Kind{
	C.testclock_CardChange_expire:           ExpireCard,
	C.testclock_CardChange_run_out_of_funds: RunOutOfFunds,
	C.testclock_CardChange_top_up:           TopUp,
	C.testclock_CardChange_replace:          ReplaceCard,
}

var timerKinds = [...]Kind{
	C.testclock_Timer_trial_end:  TrialEnd,
	C.testclock_Timer_period_end: PeriodEnd,
	C.testclock_Timer_pause_end:  PauseEnd,
	C.testclock_Timer_retry:      Retry,
	C.testclock_Timer_grace_end:  GraceEnd,
}

func dateToC(t time.Time) C.testclock_Date {
	year, month, day := t.Date()
	return C.testclock_Date{year: C.int64_t(year), month: C.int64_t(month), day: C.int64_t(day)}
}

func policyToC(config Config, pins *runtime.Pinner) C.testclock_Policy {
	days := make([]C.int64_t, len(config.RetryDays))
	for i, day := range config.RetryDays {
		days[i] = C.int64_t(day)
	}
	return C.testclock_Policy{
		grace_days:     C.int64_t(config.GraceDays),
		retry_days:     C.testclock_IntList{data: pinned(days, pins), size: C.size_t(len(days))},
		switch_at_once: C.bool(config.SwitchAtOnce),
	}
}

func planToC(plan Plan, pins *runtime.Pinner) C.testclock_Plan {
	name := (*C.char)(unsafe.Pointer(pinned([]byte(plan.Name), pins)))
	return C.testclock_Plan{
		name:       C.testclock_Text{data: name, size: C.size_t(len(plan.Name))},
		cents:      C.int64_t(plan.Cents),
		months:     C.int64_t(plan.Months),
		trial_days: C.int64_t(plan.TrialDays),
	}
}

func habitsToC(habits Habits, pins *runtime.Pinner) C.testclock_Habits {
	plans := make([]C.testclock_Plan, len(habits.Plans))
	for i, plan := range habits.Plans {
		plans[i] = planToC(plan, pins)
	}
	return C.testclock_Habits{
		plans:            C.testclock_PlanList{data: pinned(plans, pins), size: C.size_t(len(plans))},
		sign_up:          noneIfZero(habits.SignUp),
		come_back:        noneIfZero(habits.ComeBack),
		upgrade:          noneIfZero(habits.Upgrade),
		downgrade:        noneIfZero(habits.Downgrade),
		pause:            noneIfZero(habits.Pause),
		cancel:           noneIfZero(habits.Cancel),
		resume:           noneIfZero(habits.Resume),
		run_out_of_funds: noneIfZero(habits.RunOutOfFunds),
		top_up:           noneIfZero(habits.TopUp),
		replace_card:     noneIfZero(habits.ReplaceCard),
		longest_pause:    C.int64_t(cmp.Or(habits.LongestPauseMonths, 1)),
		card_life:        noneIfZero(habits.CardLifeMonths),
	}
}

func noneIfZero(n int) C.testclock_IntOrNone {
	return C.testclock_IntOrNone{is_some: n != 0, value: C.int64_t(n)}
}

func noneIfZeroTime(t time.Time) C.testclock_DateOrNone {
	return C.testclock_DateOrNone{is_some: C.bool(!t.IsZero()), value: dateToC(t)}
}

// checkAction rejects a kind that isn't an action, and any detail that the action's event couldn't
// give back. The library's own actions have room only for what they use.
func checkAction(action Action) error {
	hasStartDate := !action.StartDate.IsZero()
	switch {
	case !isAction(action.Kind):
		return fmt.Errorf("%w: %q isn't an action", ErrInvalid, action.Kind)
	case hasStartDate && action.Kind != SignUp:
		return fmt.Errorf("%w: only a sign-up may give a start date", ErrInvalid)
	case action.Plan != Plan{} && action.Kind != SignUp && action.Kind != ChangePlan:
		return fmt.Errorf("%w: only a sign-up or a change of plan may give a plan", ErrInvalid)
	case action.Months != 0 && action.Kind != Pause:
		return fmt.Errorf("%w: only a pause may give months", ErrInvalid)
	case hasStartDate && isOnZeroDate(action.StartDate):
		return fmt.Errorf("%w: a start date can't be January 1 of the year 1, which means none", ErrInvalid)
	}
	return nil
}

func isAction(kind Kind) bool {
	return slices.Contains(actionKinds[:], kind) || slices.Contains(cardKinds[:], kind)
}

// isOnZeroDate reports whether t is any time on January 1 of the year 1. An event gives each date at
// midnight UTC, so it would give this one back as the zero Time, which means none.
func isOnZeroDate(t time.Time) bool {
	year, month, day := t.Date()
	return year == 1 && month == time.January && day == 1
}

// actionToC converts an action that checkAction has accepted.
func actionToC(action Action, pins *runtime.Pinner) *C.testclock_Action {
	if change := slices.Index(cardKinds[:], action.Kind); change >= 0 {
		out := &C.testclock_Action{kind: C.testclock_Action_card}
		setDetail(out, C.testclock_CardChange(change))
		return out
	}

	out := &C.testclock_Action{kind: C.uint8_t(slices.Index(actionKinds[:], action.Kind))}
	switch action.Kind {
	case SignUp:
		setDetail(out, signUp{planToC(action.Plan, pins), noneIfZeroTime(action.StartDate)})
	case ChangePlan:
		setDetail(out, planToC(action.Plan, pins))
	case Pause:
		setDetail(out, C.int64_t(action.Months))
	}
	return out
}

// signUp is laid out as the sign_up member of testclock_Action's union, which has no type name in C.
type signUp struct {
	plan  C.testclock_Plan
	start C.testclock_DateOrNone
}

// Go sees the union as bytes, which mustn't be assigned a pointer, so this copies bytes.
func setDetail[T any](action *C.testclock_Action, detail T) {
	copy(action.anon0[:], unsafe.Slice((*byte)(unsafe.Pointer(&detail)), unsafe.Sizeof(detail)))
}

// pinned returns the address of items, which C may read until pins is unpinned.
func pinned[T any](items []T, pins *runtime.Pinner) *T {
	if len(items) == 0 {
		return nil
	}
	pins.Pin(&items[0])
	return &items[0]
}

func (report *Report) add(events []C.testclock_Event) {
	for i := range events {
		event := &events[i]
		cause := eventFromC(event)
		report.Events = append(report.Events, cause)

		if issued := &event.billing.issued; issued.is_some {
			report.Invoices = append(report.Invoices, invoiceFromC(cause, &issued.value))
		}
		if payment := event.billing.payment; payment.is_some {
			report.Payments = append(report.Payments, Payment{
				Cause:   cause,
				Invoice: int(payment.value.invoice),
				Cents:   int64(payment.value.cents),
				Paid:    bool(payment.value.is_paid),
			})
		}
		if voided := &event.billing.voided; voided.is_some {
			report.Voids = append(report.Voids, Void{Cause: cause, Invoice: int(voided.value.number)})
		}
		if access := event.access; access.is_some {
			report.AccessChanges = append(report.AccessChanges, AccessChange{
				Cause: cause,
				From:  textOrEmpty(access.value.from),
				To:    textOrEmpty(access.value.to),
			})
		}
		if balance := event.balance; balance.is_some {
			report.BalanceChanges = append(report.BalanceChanges, BalanceChange{
				Cause: cause,
				From:  int64(balance.value.from),
				To:    int64(balance.value.to),
			})
		}
	}
}

func eventFromC(from *C.testclock_Event) Event {
	event := Event{Date: dateFromC(from.date), Customer: int(from.customer)}
	cause := unsafe.Pointer(&from.cause.anon0)
	if from.cause.kind == C.testclock_Cause_timer {
		event.Kind = timerKinds[*(*C.testclock_Timer)(cause)]
		return event
	}

	action := (*C.testclock_Action)(cause)
	detail := unsafe.Pointer(&action.anon0)
	if action.kind == C.testclock_Action_card {
		event.Kind = cardKinds[*(*C.testclock_CardChange)(detail)]
		return event
	}

	event.Kind = actionKinds[action.kind]
	switch event.Kind {
	case SignUp:
		given := (*signUp)(detail)
		event.Plan = planFromC(&given.plan)
		if given.start.is_some {
			event.StartDate = dateFromC(given.start.value)
		}
	case ChangePlan:
		event.Plan = planFromC((*C.testclock_Plan)(detail))
	case Pause:
		event.Months = int(*(*C.int64_t)(detail))
	}
	return event
}

func planFromC(plan *C.testclock_Plan) Plan {
	return Plan{
		Name:      textFromC(plan.name),
		Cents:     int64(plan.cents),
		Months:    int(plan.months),
		TrialDays: int(plan.trial_days),
	}
}

func invoiceFromC(cause Event, from *C.testclock_Invoice) Invoice {
	invoice := Invoice{
		Cause:       cause,
		Number:      int(from.number),
		Charge:      lineFromC(&from.charge),
		Total:       int64(from.total),
		FromBalance: int64(from.from_balance),
		ToBalance:   int64(from.to_balance),
	}
	if from.credit.is_some {
		invoice.Credit = lineFromC(&from.credit.value)
	}
	return invoice
}

func lineFromC(line *C.testclock_Line) Line {
	return Line{
		Plan:  textFromC(line.plan),
		From:  dateFromC(line.days.from),
		Until: dateFromC(line.days.until),
		Cents: int64(line.cents),
	}
}

func dateFromC(date C.testclock_Date) time.Time {
	return time.Date(int(date.year), time.Month(date.month), int(date.day), 0, 0, 0, 0, time.UTC)
}

func textFromC(text C.testclock_Text) string {
	return string(unsafe.Slice((*byte)(unsafe.Pointer(text.data)), text.size))
}

func textOrEmpty(text C.testclock_TextOrNone) string {
	if !text.is_some {
		return ""
	}
	return textFromC(text.value)
}

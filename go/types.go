package testclock

import "time"

// Config sets up a Clock.
type Config struct {
	Start time.Time // required, so it can't be the zero Time
	Seed  int64

	// When a renewal is declined, access goes on for GraceDays, and the card is tried again on each
	// of RetryDays. Both count from the first attempt, and no retry may be later than GraceDays.
	GraceDays int
	RetryDays []int

	// With SwitchAtOnce, every change of plan in paid time takes effect that day, and leftover credit
	// goes to the customer's balance. Without it only an upgrade does, and every balance stays zero.
	SwitchAtOnce bool
}

// A Plan costs Cents for each period of Months, in advance.
type Plan struct {
	Name      string
	Cents     int64
	Months    int
	TrialDays int
}

// Habits says how a group of customers tends to behave. Most of its fields are waits, in days.
//
// A wait counts its first day. Each day the habits take their turns in the order below, so a wait of
// 1 means that very day, unless the habit's turn has passed. With TopUp or ReplaceCard at 1, a card
// that runs out of funds by habit is mended at once, and no renewal is declined for it. With Resume
// at 1, each pause or cancellation is taken back on the day that it's asked for.
//
// Downgrade is slower than its wait while a change of plan is waiting. The wait is between picks, and
// a pick of the plan that's already waiting comes to nothing. It picks from the n entries of Plans
// that are neither the customer's present plan nor an upgrade. If k of those are the waiting plan,
// the next change takes Downgrade × n ÷ (n − k) days on average, and if they all are, none comes
// while it waits. So with a Downgrade of 10 and two plans to choose from, the first change takes 10
// days and each later one 20, until the paid time runs out. With SwitchAtOnce, no change ever waits.
type Habits struct {
	// The plans that they choose from. List one twice to make it twice as likely.
	Plans []Plan

	// Each of these is the average number of days that a customer waits before doing it, counting
	// only days on which they could. On each such day, the chance is one in this many. Zero means
	// never.
	SignUp        int
	ComeBack      int // signs up again after a subscription has ended
	Upgrade       int // picks a dearer plan of the same length
	Downgrade     int // picks a plan that's neither their present one nor an upgrade
	Pause         int // asks for a pause, unless a pause or a cancellation is already waiting
	Cancel        int
	Resume        int
	RunOutOfFunds int
	TopUp         int
	ReplaceCard   int // replaces a card that doesn't work

	// A pause lasts from one month up to this many. Zero means one.
	LongestPauseMonths int
	// A new card expires at the end of a month, from one up to this many ahead. Zero means never.
	CardLifeMonths int
}

// A Kind is a kind of event.
type Kind string

// These are actions, which a test passes on to the real billing code or to its fake card processor.
const (
	SignUp        Kind = "sign_up"
	ChangePlan    Kind = "change_plan"
	Pause         Kind = "pause"
	Cancel        Kind = "cancel"
	Resume        Kind = "resume"           // ends a pause early, or takes back a Pause or a Cancel
	ExpireCard    Kind = "expire_card"      // charges are declined until ReplaceCard
	RunOutOfFunds Kind = "run_out_of_funds" // charges are declined until TopUp or ReplaceCard
	TopUp         Kind = "top_up"
	ReplaceCard   Kind = "replace_card"
)

// These are timers, which the real billing code has to notice by itself.
const (
	TrialEnd  Kind = "trial_end"
	PeriodEnd Kind = "period_end"
	PauseEnd  Kind = "pause_end"
	Retry     Kind = "retry"
	GraceEnd  Kind = "grace_end"
)

// An Action is something for Clock.Act to have a customer do. It's invalid if it gives a detail that
// its Kind doesn't use, so leave those zero.
type Action struct {
	Kind   Kind
	Plan   Plan // for SignUp and ChangePlan
	Months int  // for Pause

	// A SignUp with a StartDate has no trial, and is charged today for the whole period that began on
	// that date. It's refused unless that period includes today, and no day that has already been
	// billed, even on a free plan. The zero Time means no start date, and any other time on January 1
	// of the year 1 is invalid.
	StartDate time.Time
}

// An Event is an action that a customer took, or a timer that fell due.
type Event struct {
	Date     time.Time
	Customer int
	Kind     Kind
	Plan     Plan // for SignUp and ChangePlan
	Months   int  // for Pause

	StartDate time.Time // for a SignUp that gave one, and otherwise the zero Time
}

// A Line prices a plan for the days from From up to Until, which isn't included.
type Line struct {
	Plan        string
	From, Until time.Time
	Cents       int64
}

// An Invoice was issued on the date of its Cause, to that event's customer.
type Invoice struct {
	Cause  Event
	Number int // from 1, for each customer
	Charge Line
	Credit Line  // the old plan's unused days in a change of plan, and otherwise the zero Line
	Total  int64 // what's left for the card, after the credit and the balance

	FromBalance int64 // what it took from the balance when it was issued, which a Void gives back
	ToBalance   int64 // what it added to the balance, because the credit was larger than the charge
}

// A Payment is an attempt to charge the card. An invoice whose total is zero needs none.
type Payment struct {
	Cause   Event
	Invoice int
	Cents   int64
	Paid    bool
}

// A Void says that an invoice will never be paid. Its days count as never billed.
type Void struct {
	Cause   Event
	Invoice int
}

// An AccessChange names the plans that a customer could watch before and after, with "" for none.
type AccessChange struct {
	Cause    Event
	From, To string
}

// A BalanceChange gives a customer's balance before and after an event, in cents. An event that
// leaves the balance as it found it has none, even if it issued an invoice and voided it.
type BalanceChange struct {
	Cause    Event
	From, To int64
}

// A Report has what happened during one call. Each list is in the order that things happened, and
// its items can be compared with ==.
type Report struct {
	Events         []Event
	Invoices       []Invoice
	Payments       []Payment
	Voids          []Void
	AccessChanges  []AccessChange
	BalanceChanges []BalanceChange
}

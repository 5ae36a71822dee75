// Package billing stands in for a streaming service's real billing code. It knows nothing of the
// test clock, and follows the rules in README.md in its own way.
package billing

import (
	"slices"
	"time"
)

// A Bug is a mistake that can be switched on, to see how long it stays hidden.
type Bug string

const (
	NoBug            Bug = ""
	DriftingDate     Bug = "drifting-date"      // renews a month after the last date, so the 31st is lost
	FullCredit       Bug = "full-credit"        // credits the whole period in a change of plan
	ShortGrace       Bug = "short-grace"        // ends a grace period a day early
	ForgetsLeapDay   Bug = "forgets-leap-day"   // gives every February 28 days
	VoidKeepsBalance Bug = "void-keeps-balance" // voids an invoice without giving back what it took
)

var Bugs = []Bug{DriftingDate, FullCredit, ShortGrace, ForgetsLeapDay, VoidKeepsBalance}

type Plan struct {
	Name      string
	Cents     int64
	Months    int
	TrialDays int
}

type Invoice struct {
	Number         int
	Plan           string
	From, Until    time.Time
	Charge, Credit int64
	Taken, Added   int64 // from and to the balance
	Total          int64
}

// A World is what the billing code talks to: the card processor, the books and the video player.
type World interface {
	Charge(customer, invoice int, cents int64) (paid bool)
	Issue(customer int, invoice Invoice)
	Void(customer, invoice int)
	SetAccess(customer int, plan string)
	MoveBalance(customer int, from, to int64)
}

type System struct {
	World        World
	Today        time.Time
	GraceDays    int
	RetryDays    []int
	SwitchAtOnce bool
	Bug          Bug
	accounts     []*account
}

type status int

const (
	ended status = iota
	trialing
	active
	pastDue
	paused
)

type account struct {
	id             int
	status         status
	plan, nextPlan Plan
	billingDay     int
	from, until    time.Time // the current period, and for a trial or a pause just its end
	paidFrom       time.Time // the first day of the latest charge
	paidCents      int64
	declinedOn     time.Time
	pauseMonths    int
	canceling      bool
	hasSubscribed  bool
	invoice        Invoice // the latest one
	access         string
	balance        int64
	postedBalance  int64 // what the World was last told
}

// RunDay is the nightly job, which has to run for every day.
func (s *System) RunDay(day time.Time) {
	s.Today = day
	for _, a := range s.accounts {
		if a.status == pastDue {
			s.chase(a)
		}
		s.rollOver(a)
	}
}

func (s *System) SignUp(customer int, plan Plan) {
	a := s.account(customer)
	a.plan, a.nextPlan, a.billingDay = plan, plan, s.Today.Day()
	a.canceling, a.pauseMonths = false, 0
	if !a.hasSubscribed && plan.TrialDays > 0 {
		a.until = s.Today.AddDate(0, 0, plan.TrialDays)
		a.billingDay = a.until.Day()
		s.become(a, trialing)
	} else if s.sell(a, plan, s.Today, s.monthsOn(a, s.Today, plan.Months), 0) {
		s.become(a, active)
	}
}

func (s *System) ChangePlan(customer int, plan Plan) {
	a := s.account(customer)
	switch {
	case a.status != active:
		a.plan, a.nextPlan = plan, plan
	case s.SwitchAtOnce || plan.Months == a.plan.Months && plan.Cents > a.plan.Cents:
		s.switchPlan(a, plan)
	default:
		a.nextPlan = plan
	}
	s.become(a, a.status)
}

func (s *System) switchPlan(a *account, plan Plan) {
	credit := s.prorate(a.paidCents, a.paidFrom, a.until)
	if s.Bug == FullCredit {
		credit = a.plan.Cents
	}
	from, until := a.from, a.until
	if plan.Months != a.plan.Months {
		from, until = s.newPeriod(a, plan)
	}
	s.sell(a, plan, from, until, credit)
}

func (s *System) Pause(customer, months int) {
	a := s.account(customer)
	a.canceling, a.pauseMonths = false, months
}

func (s *System) Cancel(customer int) {
	a := s.account(customer)
	a.canceling, a.pauseMonths = true, 0
	if a.status == paused {
		s.become(a, ended)
	}
}

func (s *System) Resume(customer int) {
	a := s.account(customer)
	a.canceling, a.pauseMonths = false, 0
	if a.status != paused {
		return
	}
	if from, until := s.newPeriod(a, a.plan); s.sell(a, a.plan, from, until, 0) {
		s.become(a, active)
	}
}

func (s *System) CardReplaced(customer int) {
	if a := s.account(customer); a.status == pastDue {
		s.retry(a)
		s.rollOver(a)
	}
}

func (s *System) rollOver(a *account) {
	for a.status != ended && a.status != pastDue && !s.Today.Before(a.until) {
		a.plan = a.nextPlan
		switch {
		case a.canceling:
			s.become(a, ended)
		case a.pauseMonths > 0:
			a.until, a.pauseMonths = s.monthsOn(a, a.until, a.pauseMonths), 0
			s.become(a, paused)
		default:
			s.renew(a)
		}
	}
}

func (s *System) renew(a *account) {
	if s.Bug == DriftingDate {
		a.billingDay = a.until.Day()
	}
	a.from, a.until = a.until, s.monthsOn(a, a.until, a.plan.Months)
	a.paidFrom, a.paidCents = a.from, a.plan.Cents
	switch {
	case s.bill(a, Invoice{Plan: a.plan.Name, From: a.from, Until: a.until, Charge: a.plan.Cents}):
		s.become(a, active)
	case s.GraceDays > 0:
		a.declinedOn = s.Today
		s.become(a, pastDue)
	default:
		s.writeOff(a)
	}
}

func (s *System) chase(a *account) {
	late := daysBetween(a.declinedOn, s.Today)
	if slices.Contains(s.RetryDays, int(late)) {
		s.retry(a)
	}
	if s.Bug == ShortGrace {
		late++
	}
	if a.status == pastDue && late >= int64(s.GraceDays) {
		s.writeOff(a)
	}
}

func (s *System) retry(a *account) {
	if s.World.Charge(a.id, a.invoice.Number, a.invoice.Total) {
		s.become(a, active)
	}
}

func (s *System) writeOff(a *account) {
	s.void(a)
	s.become(a, ended)
}

func (s *System) void(a *account) {
	s.World.Void(a.id, a.invoice.Number)
	if s.Bug != VoidKeepsBalance {
		a.balance += a.invoice.Taken
	}
}

// sell bills what's left of a period, and moves the customer to it if they pay.
func (s *System) sell(a *account, plan Plan, from, until time.Time, credit int64) bool {
	charge := s.prorate(plan.Cents, from, until)
	if !s.bill(a, Invoice{Plan: plan.Name, From: s.Today, Until: until, Charge: charge, Credit: credit}) {
		s.void(a)
		s.postBalance(a)
		return false
	}
	a.plan, a.nextPlan, a.from, a.until = plan, plan, from, until
	a.paidFrom, a.paidCents = s.Today, charge
	return true
}

func (s *System) bill(a *account, invoice Invoice) (paid bool) {
	left := a.balance + invoice.Credit - invoice.Charge
	invoice.Total, left = max(-left, 0), max(left, 0)
	invoice.Taken, invoice.Added = max(a.balance-left, 0), max(left-a.balance, 0)
	invoice.Number = a.invoice.Number + 1
	a.invoice, a.balance = invoice, left
	s.World.Issue(a.id, invoice)
	return invoice.Total == 0 || s.World.Charge(a.id, invoice.Number, invoice.Total)
}

// postBalance waits until an invoice's first attempt is over, so one that's void at once posts nothing.
func (s *System) postBalance(a *account) {
	if a.balance != a.postedBalance {
		s.World.MoveBalance(a.id, a.postedBalance, a.balance)
		a.postedBalance = a.balance
	}
}

func (s *System) become(a *account, status status) {
	a.status = status
	s.postBalance(a)
	access := ""
	if status != ended && status != paused {
		access, a.hasSubscribed = a.plan.Name, true
	}
	if access != a.access {
		a.access = access
		s.World.SetAccess(a.id, access)
	}
}

func (s *System) prorate(cents int64, from, until time.Time) int64 {
	return cents * daysBetween(s.Today, until) / daysBetween(from, until)
}

// newPeriod returns a period of plan that begins on the customer's latest monthly billing date.
func (s *System) newPeriod(a *account, plan Plan) (from, until time.Time) {
	from = s.monthsOn(a, s.Today, 0)
	if from.After(s.Today) {
		from = s.monthsOn(a, s.Today, -1)
	}
	return from, s.monthsOn(a, from, plan.Months)
}

// monthsOn returns the customer's billing date in a later or earlier month.
func (s *System) monthsOn(a *account, date time.Time, months int) time.Time {
	first := time.Date(date.Year(), date.Month()+time.Month(months), 1, 0, 0, 0, 0, time.UTC)
	length := first.AddDate(0, 1, -1).Day()
	if s.Bug == ForgetsLeapDay && first.Month() == time.February {
		length = 28
	}
	return first.AddDate(0, 0, min(a.billingDay, length)-1)
}

func (s *System) account(customer int) *account {
	for len(s.accounts) <= customer {
		s.accounts = append(s.accounts, &account{id: len(s.accounts)})
	}
	return s.accounts[customer]
}

func daysBetween(from, to time.Time) int64 { return int64(to.Sub(from) / (24 * time.Hour)) }

package newhire

// #include "library.h"
//
// // Go can't see into a union.
// static newhire_CalendarChoice named_calendar(newhire_Text name) {
//   return (newhire_CalendarChoice){.kind = newhire_CalendarChoice_named, .named = name};
// }
// static newhire_Text *name_in(newhire_CalendarChoice *c) { return &c->named; }
import "C"

import (
	"fmt"
	"math"
	"runtime"
	"slices"
	"strings"
	"time"
	"unsafe"
)

var statuses = []Status{
	C.newhire_Status_requested: StatusRequested,
	C.newhire_Status_completed: StatusCompleted,
	C.newhire_Status_canceling: StatusCanceling,
	C.newhire_Status_canceled:  StatusCanceled,
	C.newhire_Status_obsolete:  StatusObsolete,
	C.newhire_Status_reversing: StatusReversing,
	C.newhire_Status_reversed:  StatusReversed,
}

var outcomes = []Outcome{
	C.newhire_Outcome_completed: Completed,
	C.newhire_Outcome_canceled:  Canceled,
	C.newhire_Outcome_reversed:  Reversed,
}

var actions = []Action{
	C.newhire_Action_cancel:     Cancel,
	C.newhire_Action_reverse:    Reverse,
	C.newhire_Action_request:    Request,
	C.newhire_Action_reschedule: Reschedule,
}

var weekdays = []time.Weekday{
	C.newhire_Weekday_sunday:    time.Sunday,
	C.newhire_Weekday_monday:    time.Monday,
	C.newhire_Weekday_tuesday:   time.Tuesday,
	C.newhire_Weekday_wednesday: time.Wednesday,
	C.newhire_Weekday_thursday:  time.Thursday,
	C.newhire_Weekday_friday:    time.Friday,
	C.newhire_Weekday_saturday:  time.Saturday,
}

// lender lays Go's values out for the library, which reads them in place until Unpin.
type lender struct {
	runtime.Pinner
	err error // Set if some value has no form in the library.
}

// tag returns the library's number for a name.
func tag[T ~string](l *lender, names []T, name T, kind error) C.uint8_t {
	at := slices.Index(names, name)
	if at < 0 {
		l.err = fmt.Errorf("%w: %q isn't one of %q", kind, name, names)
	}
	return C.uint8_t(at)
}

func lend[From, To any](l *lender, items []From, convert func(From) To) *To {
	if len(items) == 0 {
		return nil
	}
	lent := make([]To, len(items))
	for i, item := range items {
		lent[i] = convert(item)
	}
	l.Pin(&lent[0])
	return &lent[0]
}

func (l *lender) text(s string) C.newhire_Text {
	if s == "" {
		return C.newhire_Text{}
	}
	data := unsafe.StringData(s)
	l.Pin(data)
	return C.newhire_Text{data: (*C.char)(unsafe.Pointer(data)), size: C.size_t(len(s))}
}

func (l *lender) texts(items []string) C.newhire_TextList {
	return C.newhire_TextList{data: lend(l, items, l.text), size: C.size_t(len(items))}
}

func (l *lender) ids(ids []TaskID) C.newhire_IntList {
	data := lend(l, ids, func(id TaskID) C.int64_t { return C.int64_t(id) })
	return C.newhire_IntList{data: data, size: C.size_t(len(ids))}
}

// dateOrZero converts a start or a report's date, which the service may have left out. The library
// can't hold a day before the year 0, so it gets the zero Day, which counts as missing too.
func dateOrZero(d Day) C.int64_t {
	if d < firstDay {
		return 0
	}
	return C.int64_t(d)
}

func (l *lender) hire(h Hire) C.newhire_Hire {
	return C.newhire_Hire{role: l.text(h.Role), office: l.text(h.Office), start: dateOrZero(h.Start)}
}

// madeFor leaves the start as it is, since a stored task has to come back unchanged.
func (l *lender) madeFor(h Hire) C.newhire_Hire {
	return C.newhire_Hire{role: l.text(h.Role), office: l.text(h.Office), start: C.int64_t(h.Start)}
}

func (l *lender) condition(c Condition) C.newhire_Condition {
	return C.newhire_Condition{only: l.texts(c.Only), except: l.texts(c.Except)}
}

func (l *lender) calendar(c Calendar) C.newhire_Calendar {
	closed := lend(l, c.ClosedOn, func(weekday time.Weekday) C.newhire_Weekday {
		at := slices.Index(weekdays, weekday)
		if at < 0 {
			l.err = fmt.Errorf("%w: %q is closed on %d, which isn't a weekday", ErrWorkCalendar, c.Name, weekday)
		}
		return C.newhire_Weekday(at)
	})
	holidays := lend(l, c.Holidays, func(day Day) C.int64_t { return C.int64_t(day) })
	return C.newhire_Calendar{
		name:      l.text(c.Name),
		closed_on: C.newhire_WeekdayList{data: closed, size: C.size_t(len(c.ClosedOn))},
		holidays:  C.newhire_IntList{data: holidays, size: C.size_t(len(c.Holidays))},
	}
}

func (l *lender) choice(c CalendarChoice, kind error) C.newhire_CalendarChoice {
	if name, isNamed := strings.CutPrefix(string(c), namedPrefix); isNamed {
		return C.named_calendar(l.text(name))
	}
	if c == OfficeCalendar {
		return C.newhire_CalendarChoice{kind: C.newhire_CalendarChoice_office}
	}
	if c != NoCalendar {
		l.err = fmt.Errorf("%w: %q isn't a choice of calendar, as NamedCalendar makes", kind, c)
	}
	return C.newhire_CalendarChoice{kind: C.newhire_CalendarChoice_every_day}
}

func (l *lender) reversal(r *Reversal, kind error) C.newhire_ReversalOrNone {
	if r == nil {
		return C.newhire_ReversalOrNone{}
	}
	return C.newhire_ReversalOrNone{is_some: true, value: C.newhire_Reversal{
		action:         l.text(r.Action),
		lead_days:      C.int64_t(r.LeadDays),
		allows_overlap: C.bool(r.AllowsOverlap),
		calendar:       l.choice(r.Calendar, kind),
	}}
}

// checkDays refuses the numbers that are outside the library's types, since it can't say whose they are.
func (l *lender) checkDays(t Template) {
	check := func(field string, days, limit int) {
		if days < 0 {
			l.err = fmt.Errorf("%w: %q has a %s of %d, which is negative", ErrTemplates, t.ID, field, days)
		} else if days > limit {
			l.err = fmt.Errorf("%w: %q has a %s of %d, which is over %d", ErrTemplates, t.ID, field, days, limit)
		}
	}
	check("lead time (LeadDays)", t.LeadDays, C.newhire_max_days)
	check("margin (MarginDays)", t.MarginDays, C.newhire_max_days)
	check("tolerance (ToleranceDays)", t.ToleranceDays, math.MaxInt)
	if t.Reversal != nil {
		check("reversal's lead time (Reversal.LeadDays)", t.Reversal.LeadDays, C.newhire_max_days)
	}
}

func (l *lender) template(t Template) C.newhire_Template {
	l.checkDays(t)
	return C.newhire_Template{
		id:      l.text(t.ID),
		roles:   l.condition(t.Roles),
		offices: l.condition(t.Offices),
		tied_to: C.newhire_Ties{
			role:   C.bool(t.TiedTo.Role),
			office: C.bool(t.TiedTo.Office),
			start:  C.bool(t.TiedTo.Start),
		},
		depends_on:     l.texts(t.DependsOn),
		after:          l.texts(t.After),
		lead_days:      C.int64_t(t.LeadDays),
		margin_days:    C.int64_t(t.MarginDays),
		reversal:       l.reversal(t.Reversal, ErrTemplates),
		calendar:       l.choice(t.Calendar, ErrTemplates),
		tolerance_days: C.int64_t(t.ToleranceDays),
	}
}

func (l *lender) task(t Task) C.newhire_Task {
	lent := C.newhire_Task{
		id:         C.int64_t(t.ID),
		template_:  l.text(t.Template),
		made_for:   l.madeFor(t.MadeFor),
		depends_on: l.ids(t.DependsOn),
		reversal:   l.reversal(t.Reversal, ErrTasks),
		status:     tag(l, statuses, t.Status, ErrTasks),
		schedule: C.newhire_Schedule{
			begin:     C.int64_t(t.Schedule.Begin),
			due:       C.int64_t(t.Schedule.Due),
			waits_for: l.ids(t.Schedule.WaitsFor),
		},
	}
	if t.ReportedOn != nil {
		lent.reported_on = C.newhire_IntOrNone{is_some: true, value: C.int64_t(*t.ReportedOn)}
	}
	return lent
}

func (l *lender) report(r Report) C.newhire_Report {
	outcome := tag(l, outcomes, r.Outcome, ErrReport)
	return C.newhire_Report{task: C.int64_t(r.Task), outcome: outcome, on: dateOrZero(r.On)}
}

// The rest copy a result into Go's memory, before the call's heap is freed. They read it in place,
// because an empty list or a none may hold a wild pointer, which Go's collector mustn't see.

func readList[From, To any](data **From, size C.size_t, convert func(*From) To) []To {
	if size == 0 {
		return nil
	}
	items := make([]To, size)
	source := unsafe.Slice(*data, size)
	for i := range source {
		items[i] = convert(&source[i])
	}
	return items
}

func readText(t *C.newhire_Text) string {
	if t.size == 0 {
		return ""
	}
	return string(unsafe.Slice((*byte)(unsafe.Pointer(t.data)), t.size))
}

func readIDs(ids *C.newhire_IntList) []TaskID {
	return readList(&ids.data, ids.size, func(id *C.int64_t) TaskID { return TaskID(*id) })
}

func readChoice(c *C.newhire_CalendarChoice) CalendarChoice {
	switch c.kind {
	case C.newhire_CalendarChoice_named:
		return NamedCalendar(readText(C.name_in(c)))
	case C.newhire_CalendarChoice_office:
		return OfficeCalendar
	}
	return NoCalendar
}

func readTask(t *C.newhire_Task) Task {
	task := Task{
		ID:        TaskID(t.id),
		Template:  readText(&t.template_),
		MadeFor:   Hire{readText(&t.made_for.role), readText(&t.made_for.office), Day(t.made_for.start)},
		DependsOn: readIDs(&t.depends_on),
		Status:    statuses[t.status],
		Schedule:  Schedule{Day(t.schedule.begin), Day(t.schedule.due), readIDs(&t.schedule.waits_for)},
	}
	if t.reversal.is_some {
		r := &t.reversal.value
		task.Reversal = &Reversal{readText(&r.action), int(r.lead_days), bool(r.allows_overlap), readChoice(&r.calendar)}
	}
	if t.reported_on.is_some {
		day := Day(t.reported_on.value)
		task.ReportedOn = &day
	}
	return task
}

func readInstruction(i *C.newhire_Instruction) Instruction {
	return Instruction{actions[i.action], TaskID(i.task)}
}

func readLink(l *C.newhire_Link) Link { return Link{TaskID(l.task), Day(l.begin), Day(l.end)} }

func readConflict(c *C.newhire_Conflict) Conflict {
	return Conflict{TaskID(c.reversing), TaskID(c.planned)}
}

func readAdjustment(a *C.newhire_Adjustment) Adjustment {
	adjustment := Adjustment{
		Tasks:        readList(&a.tasks.data, a.tasks.size, readTask),
		Instructions: readList(&a.instructions.data, a.instructions.size, readInstruction),
		Conflicts:    readList(&a.conflicts.data, a.conflicts.size, readConflict),
	}
	if a.shortfall.is_some {
		s := &a.shortfall.value
		adjustment.Shortfall = &Shortfall{int(s.days_late), readList(&s.chain.data, s.chain.size, readLink)}
	}
	return adjustment
}

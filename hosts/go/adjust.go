// Package newhire plans a new hire's onboarding tasks backward from the start date, and works out
// what to keep, redo or undo when the date, role or office changes.
package newhire

// #cgo LDFLAGS: ${SRCDIR}/lib/libnewhire.a
// #include <stdlib.h>
// #include "library.h"
//
// // Go can't see into a union.
// static newhire_Adjustment *adjustment_in(newhire_AdjustmentOrProblem *r) { return &r->ok; }
// static newhire_Problem *problem_in(newhire_AdjustmentOrProblem *r) { return &r->failed; }
import "C"

import (
	_ "embed"
	"errors"
	"fmt"
	"runtime"
	"unsafe"
)

// Go's build cache ignores LDFLAGS archives. Embedding this one makes it notice a rebuild.
//
//go:embed lib/libnewhire.a
var _ string

// Each error from Adjust wraps one of these, and adds the details.
var (
	ErrTemplates = errors.New("newhire: bad templates")
	ErrTasks     = errors.New("newhire: bad stored tasks")
	ErrReport    = errors.New("newhire: bad report")
	ErrCalendar  = errors.New("newhire: out of dates")
	// ErrStart means that there are templates, and the hire's Start is missing.
	ErrStart = errors.New("newhire: bad start")
	// ErrWorkCalendar means that a Calendar is faulty, or is needed and wasn't given. Don't confuse it
	// with ErrCalendar, which is for work that would run past the year 9999.
	ErrWorkCalendar = errors.New("newhire: bad or missing calendar")
	// ErrStopped means that a value was outside its type, as a negative TaskID or invalid UTF-8 is,
	// or else that the library panicked or ran out of memory.
	ErrStopped = errors.New("newhire: call stopped")
)

var problems = map[C.uint8_t]error{
	C.newhire_Problem_duplicate_template:   ErrTemplates,
	C.newhire_Problem_unknown_template:     ErrTemplates,
	C.newhire_Problem_dependency_cycle:     ErrTemplates,
	C.newhire_Problem_damaged_task:         ErrTasks,
	C.newhire_Problem_unknown_task:         ErrReport,
	C.newhire_Problem_undated_report:       ErrReport,
	C.newhire_Problem_future_report:        ErrReport,
	C.newhire_Problem_unexpected_report:    ErrReport,
	C.newhire_Problem_missing_start:        ErrStart,
	C.newhire_Problem_past_end_of_calendar: ErrCalendar,
	C.newhire_Problem_duplicate_calendar:   ErrWorkCalendar,
	C.newhire_Problem_closed_all_week:      ErrWorkCalendar,
	C.newhire_Problem_unknown_calendar:     ErrWorkCalendar,
}

// call holds all that the library writes to. It lives in C's memory, since the library keeps
// pointers to the heap.
type call struct {
	heap    C.newhire_Heap
	result  C.newhire_AdjustmentOrProblem
	message C.newhire_Text
}

// Adjust compares what the hire needs now with the tasks from the last call, which are nil for a
// new hire, and with what has been reported since. It keeps nothing and changes no argument, so any
// number of goroutines may call it, and the same arguments always give the same answer.
func Adjust(templates []Template, hire Hire, tasks []Task, reports []Report, today Day) (Adjustment, error) {
	return AdjustWithCalendars(templates, hire, tasks, reports, today, nil)
}

// AdjustWithCalendars is Adjust for templates and reversals that follow calendars. The calendars
// aren't stored with the tasks, so pass them to every call.
func AdjustWithCalendars(templates []Template, hire Hire, tasks []Task, reports []Report, today Day, calendars []Calendar) (Adjustment, error) {
	// The reason for a stop is kept for each thread.
	runtime.LockOSThread()
	defer runtime.UnlockOSThread()

	c := (*call)(C.calloc(1, C.size_t(unsafe.Sizeof(call{}))))
	defer C.free(unsafe.Pointer(c))
	defer C.newhire_free_heap(&c.heap)

	var l lender
	defer l.Unpin()
	lentHire := l.hire(hire)
	lentTemplates := C.newhire_TemplateSlice{data: lend(&l, templates, l.template), size: C.size_t(len(templates))}
	lentTasks := C.newhire_TaskSlice{data: lend(&l, tasks, l.task), size: C.size_t(len(tasks))}
	lentReports := C.newhire_ReportSlice{data: lend(&l, reports, l.report), size: C.size_t(len(reports))}
	lentCalendars := C.newhire_CalendarSlice{data: lend(&l, calendars, l.calendar), size: C.size_t(len(calendars))}
	if l.err != nil {
		return Adjustment{}, l.err
	}

	status := C.newhire_try_adjust(&c.heap, lentTemplates, &lentHire, lentTasks, lentReports, C.int64_t(today), lentCalendars, &c.result)
	if status != C.newhire_RETURNED {
		return Adjustment{}, stopped()
	}
	if c.result.kind == C.newhire_AdjustmentOrProblem_ok {
		return readAdjustment(C.adjustment_in(&c.result)), nil
	}

	problem := C.problem_in(&c.result)
	if C.newhire_try_Problem_message(&c.heap, problem, &c.message) != C.newhire_RETURNED {
		return Adjustment{}, stopped()
	}
	return Adjustment{}, fmt.Errorf("%w: %s", problems[problem.kind], readText(&c.message))
}

func stopped() error {
	return fmt.Errorf("%w: %s", ErrStopped, C.GoString(C.newhire_stopped()))
}

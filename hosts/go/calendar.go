package newhire

import "time"

// Calendar says when people don't work. Its lists may have repeats, and be in any order.
type Calendar struct {
	Name     string
	ClosedOn []time.Weekday
	Holidays []Day
}

// CalendarChoice says which calendar a template or a reversal follows. It's one of the constants,
// or comes from NamedCalendar.
type CalendarChoice string

const (
	// NoCalendar makes every day a working day.
	NoCalendar CalendarChoice = ""
	// OfficeCalendar is the one named as the office that the task was requested for, even after the
	// hire moves.
	OfficeCalendar CalendarChoice = "office"
)

// This keeps a calendar called "office" apart from OfficeCalendar. It's stored with the tasks.
const namedPrefix = "named:"

// NamedCalendar chooses the calendar with exactly this name.
func NamedCalendar(name string) CalendarChoice { return CalendarChoice(namedPrefix + name) }

package newhire

import (
	"encoding/json"
	"testing"
	"time"
)

func TestEachWeekdayCanBeClosed(t *testing.T) {
	for day := march(1); day <= march(7); day++ {
		closed := Calendar{ClosedOn: []time.Weekday{week[day-march(1)]}}
		a := mustAdjust(t, []Template{{Calendar: OfficeCalendar}}, Hire{Start: day}, nil, nil, day-7, closed)
		expect(t, a.Tasks[0].Schedule, Schedule{Begin: day - 1, Due: day - 1})
	}
}

func TestHolidays(t *testing.T) {
	laptop := []Template{{ID: "laptop", LeadDays: 3, Calendar: NamedCalendar("Oslo")}}
	a := mustAdjust(t, laptop, Hire{Start: march(30)}, nil, nil, march(1), cairo, oslo)
	expect(t, a.Tasks[0].Schedule, Schedule{Begin: march(22), Due: march(30)})
}

// The desk is cleared after its template has gone, and then Oslo gains a holiday.
func TestReversalKeepsItsCalendar(t *testing.T) {
	calendars := []Calendar{oslo, cairo, {Name: "office", Holidays: []Day{march(4)}}, {Name: ""}}
	for choice, want := range map[CalendarChoice]Schedule{
		NoCalendar:              {march(4), march(5), nil},
		OfficeCalendar:          {march(4), march(8), nil},
		NamedCalendar("Cairo"):  {march(4), march(7), nil},
		NamedCalendar("office"): {march(5), march(6), nil},
		NamedCalendar(""):       {march(4), march(5), nil},
	} {
		calendars[0] = oslo
		desk := Template{ID: "desk", Reversal: &Reversal{LeadDays: 1, Calendar: choice}}
		a := mustAdjust(t, []Template{desk}, Hire{Office: "Oslo", Start: march(8)}, nil, nil, march(1), calendars...)
		expect(t, a.Tasks[0].Reversal, desk.Reversal)

		done := []Report{{0, Completed, march(4)}}
		a = mustAdjust(t, nil, Hire{}, throughStorage(t, a.Tasks), done, march(4), calendars...)
		expect(t, a.Instructions, []Instruction{{Reverse, 0}})

		calendars[0].Holidays = []Day{march(5)}
		a = mustAdjust(t, nil, Hire{}, throughStorage(t, a.Tasks), nil, march(4), calendars...)
		expect(t, a.Tasks[0].Schedule, want)
		if choice == OfficeCalendar {
			expect(t, a.Instructions, []Instruction{{Reschedule, 0}})
		} else {
			expect(t, a.Instructions, nil)
		}
	}
}

// A service may pass Adjust around as a value, so even an optional argument would break it.
var _ func([]Template, Hire, []Task, []Report, Day) (Adjustment, error) = Adjust

func TestTasksFromBeforeCalendars(t *testing.T) {
	const saved = `[{"ID":0,"Template":"desk","MadeFor":{"Role":"","Office":"Oslo","Start":"2027-03-08"},` +
		`"DependsOn":null,"Reversal":{"Action":"clear","LeadDays":1,"AllowsOverlap":false},"Status":"reversing",` +
		`"Schedule":{"Begin":"2027-03-06","Due":"2027-03-07","WaitsFor":null},"ReportedOn":"2027-03-05"}]`
	var tasks []Task
	expect(t, json.Unmarshal([]byte(saved), &tasks), nil)
	for _, calendars := range [][]Calendar{nil, {oslo}} {
		a := mustAdjust(t, nil, Hire{}, tasks, nil, march(6), calendars...)
		expect(t, a.Instructions, nil)
		again, err := json.Marshal(a.Tasks)
		expect(t, err, nil)
		expect(t, string(again), saved)
	}
}

func TestCalendarRefusals(t *testing.T) {
	damaged := []Task{{Status: StatusCompleted, Reversal: &Reversal{Calendar: "Oslo"}}}
	for _, c := range []struct {
		calendars []Calendar
		template  Template
		tasks     []Task
		kind      error
		detail    string
	}{
		{[]Calendar{oslo, oslo}, Template{}, nil, ErrWorkCalendar, `two calendars have the name "Oslo"`},
		{[]Calendar{{"Atlantis", week, nil}}, Template{}, nil, ErrWorkCalendar, `the calendar "Atlantis" is closed all week`},
		{[]Calendar{oslo}, Template{Calendar: NamedCalendar("Cairo")}, nil, ErrWorkCalendar, `the calendar "Cairo" is needed, but wasn't given`},
		{[]Calendar{oslo}, Template{Calendar: OfficeCalendar}, nil, ErrWorkCalendar, `the calendar "Tromsø" is needed, but wasn't given`},
		{[]Calendar{{"Mars", []time.Weekday{256}, nil}}, Template{}, nil, ErrWorkCalendar, `"Mars" is closed on 256, which isn't a weekday`},
		{[]Calendar{{Holidays: []Day{3_000_000}}}, Template{}, nil, ErrStopped, "isn't a valid DayNumber"},
		{[]Calendar{oslo}, Template{Calendar: "Oslo"}, nil, ErrTemplates, `"Oslo" isn't a choice of calendar, as NamedCalendar makes`},
		{[]Calendar{oslo}, Template{}, damaged, ErrTasks, `"Oslo" isn't a choice of calendar, as NamedCalendar makes`},
	} {
		_, err := AdjustWithCalendars([]Template{c.template}, engineer, c.tasks, nil, march(1), c.calendars)
		expectRefusal(t, err, c.kind, c.detail)
	}
}

package newhire

import (
	"math"
	"testing"
	"time"
)

var (
	orientation = []Template{{ID: "orientation", TiedTo: Ties{Start: true}, LeadDays: 1, Reversal: &Reversal{LeadDays: 1}}}
	missingDays = []Day{0, -1, DayOf(time.Time{}), Date(0, 0, 0), math.MinInt64}
)

func oriented(t *testing.T, reports ...Report) (Adjustment, error) {
	a := mustAdjust(t, orientation, Hire{Start: march(15)}, nil, nil, march(1))
	return Adjust(orientation, Hire{Start: march(15)}, a.Tasks, reports, march(2))
}

func TestReportWithNoDate(t *testing.T) {
	for _, day := range missingDays {
		_, err := oriented(t, Report{0, Completed, day})
		expectRefusal(t, err, ErrReport, "a report on task 0 has no date")
		_, err = oriented(t, Report{0, Completed, march(2)}, Report{0, Completed, day})
		expectRefusal(t, err, ErrReport, "a report on task 0 has no date")
	}
}

func TestOnlyAWithdrawalNeedsNoStart(t *testing.T) {
	done, err := oriented(t, Report{0, Completed, march(2)})
	expect(t, err, nil)
	for _, day := range missingDays {
		_, err = Adjust(orientation, Hire{Start: day}, done.Tasks, nil, march(3))
		expectRefusal(t, err, ErrStart, "the hire has no start date")
		_, err = Adjust([]Template{{Roles: Condition{Only: []string{"sales"}}}}, Hire{Start: day}, nil, nil, march(3))
		expectRefusal(t, err, ErrStart, "the hire has no start date")

		a := mustAdjust(t, nil, Hire{Start: day}, done.Tasks, nil, march(3))
		expect(t, a.Instructions, []Instruction{{Reverse, 0}})
		expect(t, a.Tasks[0].Schedule, Schedule{Begin: march(3), Due: march(4)})
	}
}

func TestSecondDayOf1970IsADate(t *testing.T) {
	_, err := oriented(t, Report{0, Completed, 1})
	expect(t, err, nil)
	mustAdjust(t, orientation, Hire{Start: 1}, nil, nil, march(1))
}

func TestStoredTasksMayHoldMissingDates(t *testing.T) {
	for _, day := range []Day{0, -1, DayOf(time.Time{})} {
		tasks := []Task{{
			Template: "desk", MadeFor: Hire{Start: day}, Status: StatusCompleted,
			Schedule: Schedule{Begin: day, Due: day}, ReportedOn: &day,
		}}
		a := mustAdjust(t, []Template{{ID: "desk"}}, Hire{Start: march(15)}, tasks, nil, march(3))
		expect(t, a, Adjustment{Tasks: tasks})
	}
}

func TestStoredStartBeforeYear0StopsTheCall(t *testing.T) {
	tasks := []Task{{MadeFor: Hire{Start: firstDay - 1}, Status: StatusCompleted}}
	_, err := Adjust(nil, Hire{}, tasks, nil, march(1))
	expectRefusal(t, err, ErrStopped, "isn't a valid DayNumber")
}

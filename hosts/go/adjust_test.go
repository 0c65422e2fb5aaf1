package newhire

import (
	"testing"
	"time"
)

func TestFirstPlan(t *testing.T) {
	expect(t, mustAdjust(t, templates, engineer, nil, nil, march(1)), Adjustment{
		Tasks: []Task{
			{0, "contract", engineer, nil, nil, StatusRequested, Schedule{march(13), march(15), nil}, nil},
			{1, "order", engineer, nil, restock, StatusRequested, Schedule{march(15), march(25), []TaskID{0}}, nil},
			{2, "ship", engineer, []TaskID{1}, collect, StatusRequested, Schedule{march(25), march(28), []TaskID{1}}, nil},
		},
		Instructions: []Instruction{{Request, 0}, {Request, 1}, {Request, 2}},
	})
}

func TestNothingToPlan(t *testing.T) {
	adjustment := mustAdjust(t, nil, Hire{}, nil, nil, march(1))
	expect(t, adjustment, Adjustment{})
}

func TestStartSlips(t *testing.T) {
	later := Hire{"engineer", "Tromsø", march(44)}
	a := mustAdjust(t, templates, later, mustAdjust(t, templates, engineer, nil, nil, march(1)).Tasks, nil, march(1))
	expect(t, a.Instructions, []Instruction{{Cancel, 0}, {Request, 3}, {Reschedule, 1}, {Reschedule, 2}})
	expect(t, a.Tasks[0].Status, StatusCanceling)

	a = mustAdjust(t, templates, later, a.Tasks, []Report{{0, Canceled, march(2)}}, march(3))
	expect(t, a.Instructions, nil)
	expect(t, a.Tasks[0].Status, StatusCanceled)
	expect(t, *a.Tasks[0].ReportedOn, march(2))
}

func TestRoleChangesAfterShipping(t *testing.T) {
	sales := Hire{"sales", "Tromsø", march(30)}
	a := mustAdjust(t, templates, sales, shipped(t), nil, march(20))
	expect(t, a.Instructions, []Instruction{{Reverse, 2}, {Request, 3}, {Request, 4}, {Request, 5}})
	expect(t, a.Tasks[1].Status, StatusObsolete)

	a = mustAdjust(t, templates, sales, a.Tasks, []Report{{2, Reversed, march(22)}}, march(22))
	expect(t, a.Instructions, []Instruction{{Reverse, 1}})
	for id, status := range []Status{StatusCompleted, StatusReversing, StatusReversed} {
		expect(t, a.Tasks[id].Status, status)
	}
}

func TestFinishAfterCancel(t *testing.T) {
	sales := Hire{"sales", "Lima", march(30)}
	a := mustAdjust(t, templates, sales, mustAdjust(t, templates, engineer, nil, nil, march(1)).Tasks, nil, march(1))
	expect(t, a.Instructions, []Instruction{{Cancel, 1}, {Cancel, 2}, {Request, 3}, {Request, 4}})
	a = mustAdjust(t, templates, sales, a.Tasks, []Report{{2, Canceled, march(2)}, {1, Completed, march(2)}}, march(2))
	expect(t, a.Instructions, []Instruction{{Reverse, 1}})
}

// The laptop is to go to three offices in turn, and all three shipments arrive.
func TestConflicts(t *testing.T) {
	hire := engineer
	var a Adjustment
	for _, hire.Office = range []string{"Tromsø", "Lima", "Oslo"} {
		a = mustAdjust(t, templates, hire, a.Tasks, nil, march(1))
		expect(t, a.Conflicts, nil)
	}

	done := []Report{
		{0, Completed, march(15)}, {1, Completed, march(25)},
		{4, Completed, march(28)}, {3, Completed, march(28)}, {2, Completed, march(28)},
	}
	a = mustAdjust(t, templates, hire, a.Tasks, done, march(28))
	expect(t, a.Instructions, []Instruction{{Reverse, 2}, {Reverse, 3}})
	expect(t, a.Conflicts, []Conflict{{Reversing: 2, Planned: 4}, {Reversing: 3, Planned: 4}})

	a = mustAdjust(t, templates, hire, a.Tasks, []Report{{2, Reversed, march(29)}}, march(29))
	expect(t, a.Conflicts, []Conflict{{Reversing: 3, Planned: 4}})
	a = mustAdjust(t, templates, hire, a.Tasks, []Report{{3, Reversed, march(29)}}, march(29))
	expect(t, a.Conflicts, nil)
}

func TestStartCannotBeMet(t *testing.T) {
	a := mustAdjust(t, templates, Hire{"engineer", "Lima", march(30)}, shipped(t), nil, march(25))
	expect(t, a.Shortfall, &Shortfall{DaysLate: 2, Chain: []Link{{2, march(25), march(29)}, {3, march(29), march(32)}}})
}

// A task with two dependencies crosses into Go and back.
func TestTemplatesReordered(t *testing.T) {
	a, b := Template{ID: "a"}, Template{ID: "b"}
	c := Template{ID: "c", DependsOn: []string{"a", "b"}, Reversal: collect}
	first := mustAdjust(t, []Template{a, b, c}, engineer, nil, nil, march(1))
	expect(t, first.Tasks[2].DependsOn, []TaskID{0, 1})

	done := []Report{{0, Completed, march(1)}, {1, Completed, march(1)}, {2, Completed, march(1)}}
	second := mustAdjust(t, []Template{b, a, c}, engineer, first.Tasks, done, march(1))
	expect(t, second.Instructions, nil)

	first.Tasks[2].DependsOn = []TaskID{1, 0}
	_, err := Adjust([]Template{a, b, c}, engineer, first.Tasks, done, march(1))
	expectRefusal(t, err, ErrTasks, "the task at position 2 has a wrong id or a broken link")
}

func TestTasksSurviveStorage(t *testing.T) {
	tasks := shipped(t)
	expect(t, mustAdjust(t, templates, engineer, throughStorage(t, tasks), nil, march(21)), Adjustment{Tasks: tasks})
}

func TestDays(t *testing.T) {
	expect(t, (Date(2028, time.February, 28) + 2).String(), "2028-03-01")
	expect(t, Date(1969, time.December, 31), -1)
	evening := time.Date(2027, time.January, 7, 23, 0, 0, 0, time.FixedZone("Lima", -5*60*60))
	expect(t, DayOf(evening).String(), "2027-01-07")
}

func TestRefusals(t *testing.T) {
	tasks := shipped(t)
	for _, c := range []struct {
		templates []Template
		tasks     []Task
		reports   []Report
		kind      error
		detail    string
	}{
		{[]Template{{ID: "a"}, {ID: "a"}}, nil, nil, ErrTemplates, `two templates have the id "a"`},
		{templates[1:], nil, nil, ErrTemplates, `a template needs "contract", but none has that id`},
		{[]Template{{ID: "a", After: []string{"a"}}}, nil, nil, ErrTemplates, "these templates wait for each other: a"},
		{templates, tasks[1:], nil, ErrTasks, "the task at position 0 has a wrong id or a broken link"},
		{templates, tasks, []Report{{9, Completed, march(20)}}, ErrReport, "a report is about task 9, which doesn't exist"},
		{templates, tasks, []Report{{1, Completed, march(21)}}, ErrReport, "a report on task 1 is dated after today"},
		{templates, tasks, []Report{{1, Reversed, march(20)}}, ErrReport, "a report on task 1 answers an instruction that wasn't given"},
		{[]Template{{ID: "a", LeadDays: 3_000_000}}, nil, nil, ErrCalendar, "the work would run past the year 9999"},
		{[]Template{{ID: "a", LeadDays: -1}}, nil, nil, ErrTemplates, `"a" has a lead time (LeadDays) of -1, which is negative`},
		{[]Template{{ID: "\xff"}}, nil, nil, ErrStopped, "isn't of its type"},
		{templates, []Task{{Status: "lost"}}, nil, ErrTasks, `"lost" isn't one of ["requested" "completed" "canceling" "canceled" "obsolete" "reversing" "reversed"]`},
		{templates, tasks, []Report{{Task: 1}}, ErrReport, `"" isn't one of ["completed" "canceled" "reversed"]`},
		{templates, tasks, []Report{{-1, Completed, march(20)}}, ErrStopped, "isn't a valid Size"},
	} {
		_, err := Adjust(c.templates, engineer, c.tasks, c.reports, march(20))
		expectRefusal(t, err, c.kind, c.detail)
	}
}

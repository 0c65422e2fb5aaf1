package newhire

import (
	"encoding/json"
	"errors"
	"reflect"
	"strings"
	"testing"
	"time"
)

var (
	restock   = &Reversal{Action: "restock", LeadDays: 1, AllowsOverlap: true}
	collect   = &Reversal{Action: "collect", LeadDays: 4}
	engineer  = Hire{Role: "engineer", Office: "Tromsø", Start: 30}
	templates = []Template{
		{ID: "contract", TiedTo: Ties{Start: true}, LeadDays: 2},
		{ID: "order", TiedTo: Ties{Role: true}, After: []string{"contract"}, LeadDays: 10, Reversal: restock},
		{ID: "ship", TiedTo: Ties{Office: true}, DependsOn: []string{"order"}, LeadDays: 3, MarginDays: 2, Reversal: collect},
		{ID: "car", Roles: Condition{Only: []string{"sales"}}, Offices: Condition{Except: []string{"Lima"}}},
	}
)

func mustAdjust(t *testing.T, hire Hire, tasks []Task, today Day, reports ...Report) Adjustment {
	t.Helper()
	adjustment, err := Adjust(templates, hire, tasks, reports, today)
	if err != nil {
		t.Fatal(err)
	}
	return adjustment
}

func expect[T any](t *testing.T, got, want T) {
	t.Helper()
	if !reflect.DeepEqual(got, want) {
		t.Errorf("got %+v\nwant %+v", got, want)
	}
}

// shipped returns the engineer's tasks on day 20, with all of them completed.
func shipped(t *testing.T) []Task {
	tasks := mustAdjust(t, engineer, nil, 0).Tasks
	return mustAdjust(t, engineer, tasks, 20,
		Report{0, Completed, 5}, Report{1, Completed, 15}, Report{2, Completed, 18}).Tasks
}

func TestFirstPlan(t *testing.T) {
	expect(t, mustAdjust(t, engineer, nil, 0), Adjustment{
		Tasks: []Task{
			{0, "contract", engineer, nil, nil, StatusRequested, Schedule{13, 15, nil}, nil},
			{1, "order", engineer, nil, restock, StatusRequested, Schedule{15, 25, []TaskID{0}}, nil},
			{2, "ship", engineer, []TaskID{1}, collect, StatusRequested, Schedule{25, 28, []TaskID{1}}, nil},
		},
		Instructions: []Instruction{{Request, 0}, {Request, 1}, {Request, 2}},
	})
}

func TestNothingToPlan(t *testing.T) {
	adjustment, err := Adjust(nil, Hire{}, nil, nil, 0)
	expect(t, err, nil)
	expect(t, adjustment, Adjustment{})
}

func TestStartSlips(t *testing.T) {
	later := Hire{"engineer", "Tromsø", 44}
	a := mustAdjust(t, later, mustAdjust(t, engineer, nil, 0).Tasks, 1)
	expect(t, a.Instructions, []Instruction{{Cancel, 0}, {Request, 3}, {Reschedule, 1}, {Reschedule, 2}})
	expect(t, a.Tasks[0].Status, StatusCanceling)

	a = mustAdjust(t, later, a.Tasks, 3, Report{0, Canceled, 2})
	expect(t, a.Instructions, nil)
	expect(t, a.Tasks[0].Status, StatusCanceled)
	expect(t, *a.Tasks[0].ReportedOn, 2)
}

func TestRoleChangesAfterShipping(t *testing.T) {
	sales := Hire{"sales", "Tromsø", 30}
	a := mustAdjust(t, sales, shipped(t), 20)
	expect(t, a.Instructions, []Instruction{{Reverse, 2}, {Request, 3}, {Request, 4}, {Request, 5}})
	expect(t, a.Tasks[1].Status, StatusObsolete)

	a = mustAdjust(t, sales, a.Tasks, 22, Report{2, Reversed, 22})
	expect(t, a.Instructions, []Instruction{{Reverse, 1}})
	for id, status := range []Status{StatusCompleted, StatusReversing, StatusReversed} {
		expect(t, a.Tasks[id].Status, status)
	}
}

func TestFinishAfterCancel(t *testing.T) {
	sales := Hire{"sales", "Lima", 30}
	a := mustAdjust(t, sales, mustAdjust(t, engineer, nil, 0).Tasks, 1)
	expect(t, a.Instructions, []Instruction{{Cancel, 1}, {Cancel, 2}, {Request, 3}, {Request, 4}})
	a = mustAdjust(t, sales, a.Tasks, 2, Report{2, Canceled, 2}, Report{1, Completed, 2})
	expect(t, a.Instructions, []Instruction{{Reverse, 1}})
}

// The laptop is to go to three offices in turn, and all three shipments arrive.
func TestConflicts(t *testing.T) {
	hire := engineer
	var a Adjustment
	for _, hire.Office = range []string{"Tromsø", "Lima", "Oslo"} {
		a = mustAdjust(t, hire, a.Tasks, 0)
		expect(t, a.Conflicts, nil)
	}

	a = mustAdjust(t, hire, a.Tasks, 28, Report{0, Completed, 15}, Report{1, Completed, 25},
		Report{4, Completed, 28}, Report{3, Completed, 28}, Report{2, Completed, 28})
	expect(t, a.Instructions, []Instruction{{Reverse, 2}, {Reverse, 3}})
	expect(t, a.Conflicts, []Conflict{{Reversing: 2, Planned: 4}, {Reversing: 3, Planned: 4}})

	a = mustAdjust(t, hire, a.Tasks, 29, Report{2, Reversed, 29})
	expect(t, a.Conflicts, []Conflict{{Reversing: 3, Planned: 4}})
	a = mustAdjust(t, hire, a.Tasks, 29, Report{3, Reversed, 29})
	expect(t, a.Conflicts, nil)
}

func TestStartCannotBeMet(t *testing.T) {
	a := mustAdjust(t, Hire{"engineer", "Lima", 30}, shipped(t), 25)
	expect(t, a.Shortfall, &Shortfall{DaysLate: 2, Chain: []Link{{2, 25, 29}, {3, 29, 32}}})
}

// A task with two dependencies crosses into Go and back.
func TestTemplatesReordered(t *testing.T) {
	a, b := Template{ID: "a"}, Template{ID: "b"}
	c := Template{ID: "c", DependsOn: []string{"a", "b"}, Reversal: collect}
	first, err := Adjust([]Template{a, b, c}, engineer, nil, nil, 0)
	expect(t, err, nil)
	expect(t, first.Tasks[2].DependsOn, []TaskID{0, 1})

	done := []Report{{0, Completed, 1}, {1, Completed, 1}, {2, Completed, 1}}
	second, err := Adjust([]Template{b, a, c}, engineer, first.Tasks, done, 1)
	expect(t, err, nil)
	expect(t, second.Instructions, nil)

	first.Tasks[2].DependsOn = []TaskID{1, 0}
	_, err = Adjust([]Template{a, b, c}, engineer, first.Tasks, done, 1)
	expect(t, errors.Is(err, ErrTasks), true)
}

func TestTasksSurviveStorage(t *testing.T) {
	tasks := shipped(t)
	saved, err := json.Marshal(tasks)
	expect(t, err, nil)
	var loaded []Task
	expect(t, json.Unmarshal(saved, &loaded), nil)
	expect(t, mustAdjust(t, engineer, loaded, 21), Adjustment{Tasks: tasks})
}

func TestDays(t *testing.T) {
	expect(t, (Date(2028, time.February, 28) + 2).String(), "2028-03-01")
	expect(t, Date(1969, time.December, 31), -1)
	evening := time.Date(2027, time.January, 7, 23, 0, 0, 0, time.FixedZone("Lima", -5*60*60))
	expect(t, DayOf(evening).String(), "2027-01-07")
}

func TestRefusals(t *testing.T) {
	tasks := shipped(t)
	for _, c := range []struct {
		templates []Template
		tasks     []Task
		reports   []Report
		kind      error
		detail    string
	}{
		{[]Template{{ID: "a"}, {ID: "a"}}, nil, nil, ErrTemplates, `two templates have the id "a"`},
		{templates[1:], nil, nil, ErrTemplates, `needs "contract"`},
		{[]Template{{ID: "a", After: []string{"a"}}}, nil, nil, ErrTemplates, "each other: a"},
		{templates, tasks[1:], nil, ErrTasks, "position 0"},
		{templates, tasks, []Report{{9, Completed, 20}}, ErrReport, "task 9, which doesn't exist"},
		{templates, tasks, []Report{{1, Completed, 21}}, ErrReport, "after today"},
		{templates, tasks, []Report{{1, Reversed, 20}}, ErrReport, "wasn't given"},
		{[]Template{{ID: "a", LeadDays: 3_000_000}}, nil, nil, ErrCalendar, "9999"},
		{[]Template{{ID: "a", LeadDays: -1}}, nil, nil, ErrTemplates, `"a" has a lead time`},
		{[]Template{{ID: "\xff"}}, nil, nil, ErrStopped, "isn't of its type"},
		{templates, []Task{{Status: "lost"}}, nil, ErrTasks, `"lost" isn't one of`},
		{templates, tasks, []Report{{Task: 1}}, ErrReport, `"" isn't one of`},
		{templates, tasks, []Report{{-1, Completed, 20}}, ErrStopped, "isn't a valid Size"},
	} {
		_, err := Adjust(c.templates, engineer, c.tasks, c.reports, 20)
		t.Log(err)
		if !errors.Is(err, c.kind) || !strings.Contains(err.Error(), c.detail) {
			t.Errorf("got %v, want %v with %q", err, c.kind, c.detail)
		}
	}
}

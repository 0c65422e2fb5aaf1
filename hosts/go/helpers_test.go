package newhire

import (
	"encoding/json"
	"errors"
	"reflect"
	"strings"
	"testing"
	"time"
)

var (
	restock   = &Reversal{Action: "restock", LeadDays: 1, AllowsOverlap: true}
	collect   = &Reversal{Action: "collect", LeadDays: 4}
	engineer  = Hire{Role: "engineer", Office: "Tromsø", Start: march(30)}
	templates = []Template{
		{ID: "contract", TiedTo: Ties{Start: true}, LeadDays: 2},
		{ID: "order", TiedTo: Ties{Role: true}, After: []string{"contract"}, LeadDays: 10, Reversal: restock},
		{ID: "ship", TiedTo: Ties{Office: true}, DependsOn: []string{"order"}, LeadDays: 3, MarginDays: 2, Reversal: collect},
		{ID: "car", Roles: Condition{Only: []string{"sales"}}, Offices: Condition{Except: []string{"Lima"}}},
	}
)

var (
	oslo  = Calendar{"Oslo", []time.Weekday{time.Saturday, time.Sunday}, []Day{march(29), march(25), march(26), march(25)}}
	cairo = Calendar{"Cairo", []time.Weekday{time.Friday, time.Saturday}, nil}
	week  = []time.Weekday{time.Monday, time.Tuesday, time.Wednesday, time.Thursday, time.Friday, time.Saturday, time.Sunday}
)

func march(day int) Day { return Date(2027, time.March, day) }

func mustAdjust(t *testing.T, templates []Template, hire Hire, tasks []Task, reports []Report, today Day, calendars ...Calendar) Adjustment {
	t.Helper()
	adjustment, err := AdjustWithCalendars(templates, hire, tasks, reports, today, calendars)
	if err != nil {
		t.Fatal(err)
	}
	return adjustment
}

func expect[T any](t *testing.T, got, want T) {
	t.Helper()
	if !reflect.DeepEqual(got, want) {
		t.Errorf("got %+v\nwant %+v", got, want)
	}
}

// expectRefusal checks an error's kind and its whole message. A stopped call's message also has a
// place in the source, so it only has to contain the detail.
func expectRefusal(t *testing.T, err, kind error, detail string) {
	t.Helper()
	isRight := errors.Is(err, kind) &&
		(err.Error() == kind.Error()+": "+detail || kind == ErrStopped && strings.Contains(err.Error(), detail))
	if !isRight {
		t.Errorf("got %v\nwant %v: %s", err, kind, detail)
	}
}

func throughStorage(t *testing.T, tasks []Task) (loaded []Task) {
	saved, err := json.Marshal(tasks)
	expect(t, err, nil)
	expect(t, json.Unmarshal(saved, &loaded), nil)
	return loaded
}

// shipped returns the engineer's tasks on the 20th, with all of them completed.
func shipped(t *testing.T) []Task {
	tasks := mustAdjust(t, templates, engineer, nil, nil, march(1)).Tasks
	done := []Report{{0, Completed, march(5)}, {1, Completed, march(15)}, {2, Completed, march(18)}}
	return mustAdjust(t, templates, engineer, tasks, done, march(20)).Tasks
}

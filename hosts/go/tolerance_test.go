package newhire

import (
	"encoding/json"
	"errors"
	"math"
	"strings"
	"testing"
)

func TestSmallSlip(t *testing.T) {
	for tolerance, want := range map[int][]Instruction{
		0:           {{Reschedule, 0}, {Reschedule, 1}},
		1:           {{Reschedule, 0}, {Reschedule, 1}},
		2:           {{Reschedule, 1}},
		math.MaxInt: {{Reschedule, 1}},
	} {
		work := []Template{{ID: "payroll", LeadDays: 2, ToleranceDays: tolerance}, {ID: "badge", LeadDays: 1}}
		a, err := Adjust(work, Hire{Start: march(15)}, nil, nil, march(1))
		expect(t, err, nil)
		a, err = Adjust(work, Hire{Start: march(17)}, throughStorage(t, a.Tasks), nil, march(2))
		expect(t, err, nil)
		expect(t, a.Instructions, want)
	}
}

// It's refused whether or not its template applies to the hire.
func TestNegativeTolerance(t *testing.T) {
	work := []Template{{
		ID: "orientation", Roles: Condition{Only: []string{"engineer"}}, TiedTo: Ties{Start: true},
		LeadDays: 1, ToleranceDays: -1,
	}}
	for _, role := range []string{"engineer", "sales"} {
		_, err := Adjust(work, Hire{Role: role, Start: march(15)}, nil, nil, march(1))
		if !errors.Is(err, ErrTemplates) || !strings.Contains(err.Error(), `"orientation" has a tolerance`) {
			t.Errorf("got %v for %s", err, role)
		}
	}
}

func TestTemplateWithNoToleranceIsStoredAsBefore(t *testing.T) {
	saved, err := json.Marshal(templates)
	expect(t, err, nil)
	expect(t, strings.Contains(string(saved), "Tolerance"), false)
}

package newhire

import (
	"encoding/json"
	"math"
	"strings"
	"testing"
)

func TestSmallSlip(t *testing.T) {
	for tolerance, want := range map[int][]Instruction{
		0:           {{Reschedule, 0}, {Reschedule, 1}},
		1:           {{Reschedule, 0}, {Reschedule, 1}},
		2:           {{Reschedule, 1}},
		math.MaxInt: {{Reschedule, 1}},
	} {
		work := []Template{{ID: "payroll", LeadDays: 2, ToleranceDays: tolerance}, {ID: "badge", LeadDays: 1}}
		a := mustAdjust(t, work, Hire{Start: march(15)}, nil, nil, march(1))
		a = mustAdjust(t, work, Hire{Start: march(17)}, throughStorage(t, a.Tasks), nil, march(2))
		expect(t, a.Instructions, want)
	}
}

func TestTemplateWithNoToleranceIsStoredAsBefore(t *testing.T) {
	saved, err := json.Marshal(templates)
	expect(t, err, nil)
	expect(t, strings.Contains(string(saved), "Tolerance"), false)
}

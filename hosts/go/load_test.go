package newhire

import (
	"fmt"
	"sync"
	"testing"
	"time"
)

// A stopped call mustn't disturb the others.
func TestManyCallersAtOnce(t *testing.T) {
	tasks, moved := shipped(t), Hire{"sales", "Lima", march(30)}
	want := mustAdjust(t, templates, moved, tasks, nil, march(25))

	var callers sync.WaitGroup
	for range 16 {
		callers.Add(1)
		go func() {
			defer callers.Done()
			for range 200 {
				_, err := Adjust([]Template{{ID: "\xff"}}, moved, tasks, nil, march(25))
				expectRefusal(t, err, ErrStopped, "isn't of its type")
				got, err := Adjust(templates, moved, tasks, nil, march(25))
				expect(t, err, nil)
				expect(t, got, want)
			}
		}()
	}
	callers.Wait()
}

// The whole chain is finished, and then has to be reversed and done again.
func TestLongChain(t *testing.T) {
	const size = 5000
	var chain []Template
	var done []Report
	for i := range size {
		template := Template{ID: fmt.Sprint("step ", i), LeadDays: 1, Reversal: &Reversal{LeadDays: 1}}
		if i == 0 {
			template.TiedTo.Role = true
		} else {
			template.DependsOn = []string{chain[i-1].ID}
		}
		chain = append(chain, template)
		done = append(done, Report{TaskID(i), Completed, march(1)})
	}

	first := mustAdjust(t, chain, Hire{Role: "engineer", Start: march(1) + size}, nil, nil, march(1))
	expect(t, first.Shortfall, nil)

	second := mustAdjust(t, chain, Hire{Role: "sales", Start: march(1) + size}, first.Tasks, done, march(1))
	expect(t, second.Instructions[:2], []Instruction{{Reverse, size - 1}, {Request, size}})
	expect(t, second.Shortfall.DaysLate, size)
	expect(t, len(second.Shortfall.Chain), 2*size)
}

// Every task is replaced, and then both copies of each are finished.
func TestManyConflicts(t *testing.T) {
	const size = 5000
	var grants []Template
	var done []Report
	var want []Conflict
	for i := range TaskID(size) {
		grants = append(grants, Template{ID: fmt.Sprint("grant ", i), TiedTo: Ties{Role: true}, Reversal: &Reversal{}})
		done = append(done, Report{i, Completed, march(1)}, Report{size + i, Completed, march(1)})
		want = append(want, Conflict{i, size + i})
	}

	a := mustAdjust(t, grants, Hire{Role: "engineer", Start: march(1)}, nil, nil, march(1))
	a = mustAdjust(t, grants, Hire{Role: "sales", Start: march(1)}, a.Tasks, nil, march(1))
	a = mustAdjust(t, grants, Hire{Role: "sales", Start: march(1)}, a.Tasks, done, march(1))
	expect(t, a.Conflicts, want)
}

// Each task takes years, in a calendar that has a holiday on every Friday of ten years.
func TestLongLeadTimesInWorkingDays(t *testing.T) {
	const size, weeks = 5000, 520
	office := Calendar{Name: "Oslo", ClosedOn: oslo.ClosedOn}
	for i := range Day(weeks) {
		office.Holidays = append(office.Holidays, march(5)+7*(weeks-1-i))
	}
	var slow []Template
	for i := range size {
		slow = append(slow, Template{ID: fmt.Sprint("step ", i), LeadDays: 4 * weeks / 2, Calendar: OfficeCalendar})
		if i%2 == 1 {
			slow[i].After = []string{slow[i-1].ID}
		}
	}

	began := time.Now()
	a := mustAdjust(t, slow, Hire{Office: "Oslo", Start: march(1) + 7*weeks}, nil, nil, march(1), office)
	t.Log("took", time.Since(began))
	expect(t, a.Shortfall, nil)
	expect(t, len(a.Tasks), size)
	for i, task := range a.Tasks {
		begin := march(1) + Day(i%2)*7*weeks/2
		expect(t, [2]Day{task.Schedule.Begin, task.Schedule.Due}, [2]Day{begin, begin + 7*weeks/2})
	}
}

// The start slips, and only the middle of a chain has no tolerance. All that follows has to move too.
func TestLongChainSlips(t *testing.T) {
	const size = 5000
	var chain []Template
	var want []Instruction
	for i := range size {
		chain = append(chain, Template{ID: fmt.Sprint("step ", i), LeadDays: 1, ToleranceDays: 1})
		if i > 0 {
			chain[i].After = []string{chain[i-1].ID}
		}
		if i >= size/2 {
			want = append(want, Instruction{Reschedule, TaskID(i)})
		}
	}
	chain[size/2].ToleranceDays = 0

	a := mustAdjust(t, chain, Hire{Start: march(1) + size}, nil, nil, march(1))
	a = mustAdjust(t, chain, Hire{Start: march(2) + size}, a.Tasks, nil, march(1))
	expect(t, a.Instructions, want)
}

// All of a chain is finished but its ends, so the last task has to wait for the first.
func TestLongChainFinishedOutOfTurn(t *testing.T) {
	const size = 5000
	chain := []Template{{ID: "step 0", LeadDays: 10}}
	var done []Report
	for i := 1; i < size; i++ {
		chain = append(chain, Template{ID: fmt.Sprint("step ", i), DependsOn: []string{chain[i-1].ID}})
		done = append(done, Report{TaskID(i), Completed, march(2)})
	}
	chain[size-1].LeadDays = 2

	a := mustAdjust(t, chain, Hire{Start: march(20)}, nil, nil, march(1))
	began := time.Now()
	a = mustAdjust(t, chain, Hire{Start: march(20)}, a.Tasks, done[:size-2], march(2))
	if took := time.Since(began); took >= time.Second {
		t.Error("took", took)
	}
	expect(t, a.Instructions, []Instruction{{Reschedule, size - 1}})
	expect(t, a.Tasks[0].Schedule, Schedule{march(8), march(18), nil})
	expect(t, a.Tasks[size-1].Schedule, Schedule{march(18), march(20), []TaskID{0}})
	expect(t, a.Shortfall, nil)
}

// One finished task passes on a wait for each of the first half to each of the second.
func TestManyWaitsPassedOn(t *testing.T) {
	const half = 2500
	var work []Template
	account := Template{ID: "account"}
	for i := range half {
		check := fmt.Sprint("check ", i)
		account.DependsOn = append(account.DependsOn, check)
		work = append(work, Template{ID: check}, Template{ID: fmt.Sprint("access ", i), After: []string{"account"}})
	}
	work = append(work, account)

	a := mustAdjust(t, work, Hire{Start: march(20)}, nil, nil, march(1))
	a = mustAdjust(t, work, Hire{Start: march(20)}, a.Tasks, []Report{{half, Completed, march(2)}}, march(2))
	expect(t, len(a.Instructions), half)

	began := time.Now()
	a = mustAdjust(t, work, Hire{Start: march(20)}, a.Tasks, []Report{{0, Completed, march(3)}}, march(3))
	t.Log("took", time.Since(began))
	expect(t, a.Instructions, nil)
	expect(t, len(a.Tasks[2*half].Schedule.WaitsFor), half-1)
}

// The demo is a tiny personnel service, which follows one hire through several changes of plan.
package main

import (
	"fmt"
	"log"
	"time"

	"newhire"
)

// The office is closed at weekends and over Easter. The couriers work every day.
var calendars = []newhire.Calendar{{
	Name:     "Oslo",
	ClosedOn: []time.Weekday{time.Saturday, time.Sunday},
	Holidays: []newhire.Day{march(25), march(26), march(29)},
}}

const office = newhire.OfficeCalendar

var templates = []newhire.Template{
	{
		ID: "contract", LeadDays: 2, Calendar: office, TiedTo: newhire.Ties{Start: true},
		Reversal: &newhire.Reversal{Action: "void the contract", Calendar: office},
	},
	{
		ID: "build laptop", LeadDays: 7, Calendar: office, TiedTo: newhire.Ties{Role: true},
		After:    []string{"contract"},
		Reversal: &newhire.Reversal{Action: "wipe and restock", LeadDays: 1, Calendar: office, AllowsOverlap: true},
	},
	{
		ID: "ship laptop", LeadDays: 3, MarginDays: 2, TiedTo: newhire.Ties{Office: true},
		DependsOn: []string{"build laptop"},
		Reversal:  &newhire.Reversal{Action: "send a courier", LeadDays: 4},
	},
	{
		ID: "code access", LeadDays: 1, Calendar: office, Roles: newhire.Condition{Only: []string{"engineer"}},
		Reversal: &newhire.Reversal{Action: "revoke access", Calendar: office},
	},
}

// record is what the service stores for each hire.
type record struct {
	hire  newhire.Hire
	tasks []newhire.Task
}

func (r *record) sync(today newhire.Day, news string, reports ...newhire.Report) {
	fmt.Printf("%s: %s\n", today, news)
	adjustment, err := newhire.AdjustWithCalendars(templates, r.hire, r.tasks, reports, today, calendars)
	if err != nil {
		log.Fatal(err)
	}

	// A real service saves the tasks and queues the instructions in one transaction.
	r.tasks = adjustment.Tasks
	for _, instruction := range adjustment.Instructions {
		send(instruction.Action, r.tasks[instruction.Task])
	}

	if shortfall := adjustment.Shortfall; shortfall != nil {
		fmt.Printf("  %s will be missed by %d days, because of:\n", r.hire.Start, shortfall.DaysLate)
		for _, link := range shortfall.Chain {
			task := r.tasks[link.Task]
			fmt.Printf("    #%d %s (%s), %s to %s\n", task.ID, task.Template, task.Status, link.Begin, link.End)
		}
	}

	for _, conflict := range adjustment.Conflicts {
		fmt.Printf("  someone must check that reversing #%d doesn't take away #%d %s\n",
			conflict.Reversing, conflict.Planned, r.tasks[conflict.Planned].Template)
	}
}

// send stands in for the ticket systems.
func send(action newhire.Action, task newhire.Task) {
	fmt.Printf("  %s #%d %s", action, task.ID, task.Template)
	switch action {
	case newhire.Request, newhire.Reschedule:
		fmt.Printf(", %s to %s", task.Schedule.Begin, task.Schedule.Due)
		if len(task.Schedule.WaitsFor) > 0 {
			fmt.Printf(", after %v", task.Schedule.WaitsFor)
		}
	case newhire.Reverse:
		fmt.Printf(": %s by %s", task.Reversal.Action, task.Schedule.Due)
	}
	fmt.Println()
}

func march(day int) newhire.Day { return newhire.Date(2027, time.March, day) }

func report(task newhire.TaskID, outcome newhire.Outcome, day int) newhire.Report {
	return newhire.Report{Task: task, Outcome: outcome, On: march(day)}
}

func main() {
	ada := record{hire: newhire.Hire{Role: "engineer", Office: "Oslo", Start: march(18)}}
	ada.sync(march(1), "Ada is hired as an engineer")
	ada.sync(march(16), "her laptop has shipped",
		report(0, newhire.Completed, 3), report(1, newhire.Completed, 12), report(2, newhire.Completed, 16))

	ada.hire.Start += 6
	ada.sync(march(16), "her start slips to the day before the Easter break")

	ada.hire.Role = "designer"
	ada.sync(march(17), "she'll be a designer instead", report(0, newhire.Reversed, 16))
	ada.sync(march(18), "code access was granted anyway", report(3, newhire.Completed, 18))
	ada.sync(march(21), "the first laptop is back",
		report(3, newhire.Reversed, 18), report(4, newhire.Completed, 19), report(2, newhire.Reversed, 21))

	ada.hire.Start += 14
	ada.sync(march(22), "her start slips by two weeks", report(1, newhire.Reversed, 22))
	ada.sync(march(23), "she signs before the last contract is voided", report(7, newhire.Completed, 23))
}

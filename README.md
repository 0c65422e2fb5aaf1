# New Hire Plan Adjuster
A library for a Go personnel service. It issues onboarding tasks backward from a start date, and
works out what to keep, redo or undo when the date, role or office changes. It's one pure function,
and the service keeps the records, the tickets and the clock.

## Build and run
You need Stet, Go 1.22 or later, and a C compiler.

    stet release newhire.stet --lib c -o hosts/go/lib
    cd hosts/go
    go run ./demo
    go test ./...

[The demo](hosts/go/demo/main.go) is a small service to start from, and
[its test](hosts/go/demo/main_test.go) shows what it prints. In your own module, run
`go mod edit -require newhire@v0.0.0 -replace newhire=PATH/hosts/go`, and import `"newhire"`.

## Use
```go
templates := []newhire.Template{
	{ID: "build laptop", LeadDays: 10, TiedTo: newhire.Ties{Role: true},
		Reversal: &newhire.Reversal{Action: "restock", AllowsOverlap: true}},
	{ID: "ship laptop", LeadDays: 3, TiedTo: newhire.Ties{Office: true},
		DependsOn: []string{"build laptop"},
		Reversal:  &newhire.Reversal{Action: "collect", LeadDays: 4}},
}
today := newhire.Date(2027, time.March, 1)
hire := newhire.Hire{Role: "engineer", Office: "Oslo", Start: today + 13}

plan, err := newhire.Adjust(templates, hire, nil, nil, today)
if err != nil {
	log.Fatal(err)
}
fmt.Println(plan.Instructions) // [{request 0} {request 1}]

// Ten days later the laptop is built, and the office changes. Only the shipping is redone.
hire.Office = "Lima"
built := []newhire.Report{{Task: 0, Outcome: newhire.Completed, On: today + 10}}
plan, err = newhire.Adjust(templates, hire, plan.Tasks, built, today+10)
if err != nil {
	log.Fatal(err)
}
fmt.Println(plan.Instructions) // [{cancel 1} {request 2}]
```

Call `Adjust` after each change or report, and once a day to catch overdue work. Save `plan.Tasks`
and queue the instructions in one transaction, one call at a time for each hire.

| Instruction | The service should | And then report |
|-|-|-|
| `Request` | open a ticket with the task's `Schedule`, blocked by its `WaitsFor` | `Completed` |
| `Reschedule` | give the ticket the new `Schedule` | |
| `Cancel` | stop the ticket | `Canceled`, or `Completed` if it was too late |
| `Reverse` | carry out the task's `Reversal` | `Reversed` |

Reversals come out a layer at a time, as the reports on their dependents come in. If the start date
can't be met, `plan.Shortfall` has the days late and the chain responsible, including any reversals
that hold it up. The instructions are still given, with the late work due as soon as possible.

### Templates
| Field | Meaning |
|-|-|
| `Roles`, `Offices` | Who needs it. The default is everyone. |
| `TiedTo` | Which of role, office and start it's made for. It's redone when one of those changes. |
| `DependsOn` | What it's built on. It waits for those, is redone when they change, and is reversed before them. |
| `After` | What it only waits for. |
| `LeadDays` | How many calendar days it takes. |
| `MarginDays` | How many days before the start to aim for, if there's time. |
| `Reversal` | How to undo it. A replacement waits for that, unless it `AllowsOverlap`. |

Work with no `Reversal` is taken to stay good, and counts again if the plan changes back. So give
one to any work that a redo would overwrite, such as setting the office in payroll.

## What's proved, and what's tested
Proved, for every call that returns a plan, given the list of steps that the hire needs:
- A task is never requested if finished work has the same template, tied facts and dependencies.
  Every needed step has a task that's requested or completed.
- A task is reversed exactly when it's finished, reversible and out of the plan, and every task built
  on it, at any depth, is canceled, reversed or impossible to reverse. None is reversed twice.
- Work only becomes finished by a report. A canceled task that's reported completed becomes finished
  too, so it's reversed by the rule above, unless it's back in the plan (NOTES.md, question 1).
- A cancel is issued exactly when a requested task leaves the plan.
- Given what waits for what, the scheduler finds the soonest possible dates, and there's a shortfall
  exactly when a requested task ends after the start. Each link of the chain that it finds waits for
  the one before, and begins on the day that one ends.

Only tested, by examples and by generated histories of changes and reports:
- Working out the steps from the templates, and linking each task to the right dependencies.
- That nothing unneeded or duplicated stays in the plan, such as a late finisher that was replaced.
- What waits for what, what's underway, the dates on tickets, when to reschedule, and the days late
  and choice of chain in a shortfall.

The Go package is tested by examples, with many callers at once and a chain of 5,000 templates. Time
grows with templates × tasks, and that test takes about 0.2 s. Arguments, and the indexes and sums
that aren't proved safe, are checked at run time, and a failed check comes back as an error.

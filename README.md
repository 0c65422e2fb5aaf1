# New Hire Plan Adjuster
A library for a Go personnel service. It issues onboarding tasks backward from a start date, and
works out what to keep, redo or undo when the date, role or office changes. It's one pure function,
and the service keeps the records, the tickets and the clock.

## Build and run
You need Stet, Go 1.22 or later, and a C compiler.

    stet release newhire.stet --lib c -o hosts/go/lib
    cd hosts/go
    go run ./demo
    go test ./...

[The demo](hosts/go/demo/main.go) is a small service to start from, and
[its test](hosts/go/demo/main_test.go) shows what it prints. In your own module, run
`go mod edit -require newhire@v0.0.0 -replace newhire=PATH/hosts/go`, and import `"newhire"`.

## Use
```go
templates := []newhire.Template{
	{ID: "build laptop", LeadDays: 10, TiedTo: newhire.Ties{Role: true},
		Reversal: &newhire.Reversal{Action: "restock", AllowsOverlap: true}},
	{ID: "ship laptop", LeadDays: 3, TiedTo: newhire.Ties{Office: true},
		DependsOn: []string{"build laptop"},
		Reversal:  &newhire.Reversal{Action: "collect", LeadDays: 4}},
}
today := newhire.Date(2027, time.March, 1)
hire := newhire.Hire{Role: "engineer", Office: "Oslo", Start: today + 13}

plan, err := newhire.Adjust(templates, hire, nil, nil, today)
if err != nil {
	log.Fatal(err)
}
fmt.Println(plan.Instructions) // [{request 0} {request 1}]

// Ten days later the laptop is built, and the office changes. Only the shipping is redone.
hire.Office = "Lima"
built := []newhire.Report{{Task: 0, Outcome: newhire.Completed, On: today + 10}}
plan, err = newhire.Adjust(templates, hire, plan.Tasks, built, today+10)
if err != nil {
	log.Fatal(err)
}
fmt.Println(plan.Instructions) // [{cancel 1} {request 2}]
```

Call `Adjust` after each change or report, and once a day to catch overdue work. Save `plan.Tasks`
and queue the instructions in one transaction, one call at a time for each hire.

| Instruction | The service should | And then report |
|-|-|-|
| `Request` | open a ticket with the task's `Schedule`, blocked by its `WaitsFor` | `Completed` |
| `Reschedule` | give the ticket the new `Schedule` | |
| `Cancel` | stop the ticket | `Canceled`, or `Completed` if it was too late |
| `Reverse` | carry out the task's `Reversal` | `Reversed` |

Reversals come out a layer at a time, as the reports on their dependents come in. If the start date
can't be met, `plan.Shortfall` has the days late and the chain responsible, including any reversals
that hold it up. The instructions are still given, with the late work due as soon as possible.
Only the chain that ends last is reported, so mending it may reveal another.

The service doesn't report starts, so a task counts as underway once its begin date is past and its
waits have ended. That can be wrong in two ways:
- An idle ticket can hide a shortfall, since it's credited with days in which nobody worked on it.
- A slow report can leave a false one. The next task is rescheduled while the report is missing, and
  isn't credited later with having begun sooner.

### Conflicts
`plan.Conflicts` warns that a reversal may take away work that the hire needs. Say that access is
canceled and granted afresh, and then the first grant finishes too. That one is reversed, and the
second isn't requested again. If the revoke can't tell the two apart, the hire is locked out.

A `Conflict` names the task that's `Reversing`, and then the `Planned` task of the same template.
The pair is listed exactly when all of these hold at the end of the call:
- The reversal has been issued, and hasn't been reported as done.
- It doesn't allow overlap, going by the `Reversal` that the task was requested with.
- The planned task is finished, or is open and doesn't wait for that reversal.

The list is in rising order of `Reversing`, and is usually empty. For each new pair, the service
should have a person check that the hire still has the planned work after the reversal, and restore
it if not. A conflict comes with every call while it lasts. It ends once the reversal is reported,
whether or not harm was done, so keep the check open until someone has made it.

There's no warning for a replacement that was done in spite of its waits, if that's first reported
along with the `Reversed` report or after it. Nor is there one for finished work that only comes
back into the plan then.

### Templates
| Field | Meaning |
|-|-|
| `Roles`, `Offices` | Who needs it. The default is everyone. |
| `TiedTo` | Which of role, office and start it's made for. It's redone when one of those changes. |
| `DependsOn` | What it's built on. It waits for those, is redone when they change, and is reversed before them. |
| `After` | What it only waits for. |
| `LeadDays` | How many calendar days it takes. |
| `MarginDays` | How many days before the start to aim for, if there's time. |
| `Reversal` | How to undo it. A replacement waits for that, unless it `AllowsOverlap`. |

Work with no `Reversal` is taken to stay good, and counts again if the plan changes back. So give
one to any work that a redo would overwrite, such as setting the office in payroll.

## What's proved, and what's tested
Proved of `adjust`, the function that Go calls, for every call that returns a plan. The claims are in
[src/rules.stet](src/rules.stet) and [src/date_rules.stet](src/date_rules.stet), with those of
`steps_for` for the templates and of `record` for the reports.
- The plan has one requested or completed task for each template that applies to the hire, and no
  others. Each fits: it was made for the facts that it's tied to, and is built on just the work
  that its template's links lead to, whatever the order of the templates. That work is in the plan,
  or is a finished copy that fits and can't be reversed.
- Nothing is requested if finished or open work fits. No task stays open if a finished copy fits and
  can't be reversed, unless finished work was built on the open one. Other planned work that fits is
  neither canceled nor reversed, given the tasks from an earlier call. A cancel is issued exactly
  when an open task leaves the plan.
- A task is reversed exactly when it's finished, reversible and out of the plan, and every task built
  on it, at any depth, is canceled, reversed, or finished with no reversal. None is reversed twice,
  and each keeps the reversal that its template had when it was requested.
- Work only becomes finished, canceled or reversed by a report. A canceled task that's reported
  completed is reversed by the rule above, unless it fits again and no replacement does (NOTES.md,
  rule 5).
- The conflicts are just the pairs described above, each once and in that order. Where a reversal
  that forbids overlap is outstanding, a planned task of its template that isn't listed with it is
  open, and is scheduled to begin no sooner than today, or than the reversal is due.
- Each open task has its whole lead time. Unless it's underway, it waits for just the open work that
  it follows and the old work that it mustn't overlap, and begins no sooner than today, or than any
  of those is due. If it waits for a reversal that hasn't been issued, there's time for that and for
  the whole stack on top of it, one layer after another. An unconfirmed cancel counts as due today.
  A reversal begins on the day that it's issued.
- An open ticket is rescheduled exactly when its schedule changes, apart from waits that have ended.
  No task gets two instructions in one call.
- There's a shortfall exactly when an open task is due after the hire's start date, counting overdue
  work as due today, and its days late are those of the last one. Its chain runs from today, or from
  work that has begun, to an open task that ends that late. Each link waits for the one before and
  takes just its lead time, or ends today if it's overdue.

Only tested:
- That work is scheduled as late as its margin allows, that overdue work keeps its due date, and that
  a reversal gets no more than its lead time.
- Which finished task is taken back into the plan if several fit, and which chain wins a tie.
- That a valid call returns a plan, and that faulty templates and answers to instructions that
  weren't given are refused. For the check of tasks and reports alone, it's proved that an earlier
  call's tasks and valid reports pass, and that broken links and reports on unknown tasks or from the
  future don't.
- The Go package, by examples, with many callers at once, a chain of 5,000 templates, and 5,000
  conflicts. Time grows with templates × tasks, and a call of that size takes about 0.2 s.

[Generated histories](tests/histories.tests) compare each plan, date, shortfall and conflict with a
slow model. They change the hire, reorder, edit, remove and withdraw the templates, and backdate and
repeat reports. Arguments, and the indexes and sums that aren't proved safe, are checked at run
time, and a failed check comes back as an error.

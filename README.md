# New Hire Plan Adjuster
Start dates slip, and roles change after the laptop has shipped. This library helps a Go personnel
service keep up. It plans a new hire's onboarding backward from the start date, and works out what
to keep, redo or undo when the date, role or office changes. The library is one pure function, and
the service keeps the records, the ticket systems and the clock.

This page uses these words:
- A *template* describes one kind of work, such as shipping a laptop, and who needs it.
- A *task* is one piece of that work, which was requested for one hire.
- A *ticket* is a task as the team that does it sees it, in their ticket system.
- A task or its ticket is *open* from its request until it's completed or told to cancel.
- An open task is *underway* once its begin date is past and all that it waited for has ended.
- *The plan* is the tasks that the hire needs now, whether they're open or completed.
- A *reversal* undoes a finished task that has left the plan.

## Build and run
You need Stet, Go 1.22 or later, and a C compiler. These commands build the library, and then run
its demo and its Go tests.

    stet release newhire.stet --lib c -o hosts/go/lib
    cd hosts/go
    go run ./demo
    go test ./...

The program below plans a laptop for a new hire, and then moves the hire to another office. Save it
as main.go in an empty folder.

```go
package main

import (
	"fmt"
	"log"
	"time"

	"newhire"
)

var templates = []newhire.Template{
	{ID: "build laptop", LeadDays: 10, TiedTo: newhire.Ties{Role: true},
		Reversal: &newhire.Reversal{Action: "restock", AllowsOverlap: true}},
	{ID: "ship laptop", LeadDays: 3, TiedTo: newhire.Ties{Office: true},
		DependsOn: []string{"build laptop"},
		Reversal:  &newhire.Reversal{Action: "collect", LeadDays: 4}},
}

func main() {
	today := newhire.Date(2027, time.March, 1)
	hire := newhire.Hire{Role: "engineer", Office: "Oslo", Start: today + 13}
	tasks := update(hire, nil, nil, today)

	// Ten days later the laptop is built, and the office changes. Only the shipping is redone.
	hire.Office = "Lima"
	built := []newhire.Report{{Task: 0, Outcome: newhire.Completed, On: today + 10}}
	update(hire, tasks, built, today+10)
}

// update prints one call's instructions, and returns the tasks to store for the next.
func update(hire newhire.Hire, tasks []newhire.Task, reports []newhire.Report, today newhire.Day) []newhire.Task {
	answer, err := newhire.Adjust(templates, hire, tasks, reports, today)
	if err != nil {
		log.Fatal(err)
	}
	for _, instruction := range answer.Instructions {
		task := answer.Tasks[instruction.Task]
		fmt.Printf("%s: %s #%d %s, %s to %s\n",
			today, instruction.Action, task.ID, task.Template, task.Schedule.Begin, task.Schedule.Due)
	}
	return answer.Tasks
}
```

Run it there with these commands, where PATH is the folder that has this README.

    go mod init example
    go mod edit -require newhire@v0.0.0 -replace newhire=PATH/hosts/go
    go run .

It prints these lines.

```text
2027-03-01: request #0 build laptop, 2027-03-01 to 2027-03-11
2027-03-01: request #1 ship laptop, 2027-03-11 to 2027-03-14
2027-03-11: cancel #1 ship laptop, 2027-03-11 to 2027-03-14
2027-03-11: request #2 ship laptop, 2027-03-11 to 2027-03-14
```

[The demo](hosts/go/demo/main.go) is a fuller service to start from, and
[its test](hosts/go/demo/main_test.go) shows what it prints.

## Everyday use
Call `Adjust` after each change or report, and once a day to catch overdue work. Save `answer.Tasks`
and queue the instructions in one transaction, one call at a time for each hire. Pass those tasks
back unchanged in the next call.

| Instruction | The service should | And then report |
|-|-|-|
| `Request` | open a ticket with the task's `Schedule`, blocked by its `WaitsFor` | `Completed` |
| `Reschedule` | give the ticket, or its reversal if that has been issued, the new `Schedule`, with its `WaitsFor` | |
| `Cancel` | stop the ticket | `Canceled`, or `Completed` if it was too late |
| `Reverse` | carry out the task's `Reversal` | `Reversed` |

A wait for another template's work ends when that's completed. **A wait for old work of the ticket's
own template ends only when that's canceled or reversed,** or else a revoke could take away the new
grant. Reversals come out a layer at a time, as the reports on their dependents come in.

Look at two more things in each answer:
- If the start date can't be met, `answer.Shortfall` has the days late and the chain responsible,
  including any reversals that hold it up. It comes with every call until the date can be met or the
  work is done. The instructions are still given, with the late work due as soon as possible.
- If a reversal may take away work that the hire needs, `answer.Conflicts` lists the pair of tasks,
  for a person to check. See [Conflicts](#conflicts).

### Templates
Each template needs its own `ID`, and its other fields are optional.

| Field | Meaning |
|-|-|
| `Roles`, `Offices` | Who needs it. The default is everyone. |
| `TiedTo` | Which of role, office and start it's made for. It's redone when one of those changes. |
| `DependsOn` | What it's built on. It waits for those, is redone when they change, and is reversed before them. |
| `After` | What it only waits for. |
| `LeadDays` | How many working days it takes. |
| `MarginDays` | How many working days before the start to aim for, if there's time. |
| `Calendar` | Which days are working days. The default is all of them. |
| `ToleranceDays` | How many calendar days its dates may slip before its ticket is rescheduled. The default is 0. |
| `Reversal` | How to undo it. A replacement waits for that, unless it `AllowsOverlap`. |

Work that ends on the start date is in time, and a task may begin on the day that another ends.

Templates may change between calls, and a task is undone if its template is gone. So to withdraw a
hire, pass no templates.

Roles that share work can share one template that isn't tied to the role. List them in `Roles`, and
leave `TiedTo.Role` unset. The work is then kept when the hire moves between those roles, and undone
when the hire leaves them.

Work with no `Reversal` is taken to stay good, and counts again if the plan changes back. So give
one to any work that a redo would overwrite, such as setting the office in payroll.

### Calendars
To plan around weekends and holidays, call `AdjustWithCalendars` in place of `Adjust`. Pass the
calendars to every call, since they aren't stored with the tasks.

```go
calendars := []newhire.Calendar{{
	Name:     "Oslo",
	ClosedOn: []time.Weekday{time.Saturday, time.Sunday},
	Holidays: []newhire.Day{newhire.Date(2027, time.March, 29)},
}}
templates := []newhire.Template{{
	ID: "laptop", LeadDays: 3, Calendar: newhire.OfficeCalendar,
	Reversal: &newhire.Reversal{Action: "restock", Calendar: newhire.NamedCalendar("Oslo")},
}}
hire := newhire.Hire{Office: "Oslo", Start: newhire.Date(2027, time.March, 30)}

answer, err := newhire.AdjustWithCalendars(templates, hire, nil, nil, hire.Start-20, calendars)
if err != nil {
	log.Fatal(err)
}
fmt.Println(answer.Tasks[0].Schedule) // {2027-03-24 2027-03-30 []}
```

A template chooses its `Calendar`, and its reversal chooses separately.

| Choice | Its working days |
|-|-|
| `NoCalendar`, the default | Every day. |
| `NamedCalendar("Oslo")` | Those of the calendar with exactly that name. |
| `OfficeCalendar` | Those of the calendar named as the office that the task was requested for, even after the hire moves. |

Open work goes by its template as it is now. A reversal's choice is kept with its task, and never
changes, so store `Reversal.Calendar` along with the rest of the task.

- Work begins on a working day, and with a lead time of N ends on the Nth working day after that.
- It aims to end on the Nth working day before the start for a margin of N, or for 0, on the last
  one on or before the start.
- Start dates, reports and calls may fall on closed days. A reversal that's issued on one begins on
  the next working day, and that's when overdue work is expected too.
- Days late are calendar days. A chain has gaps where a link waits for a working day.
- Calendars may change between calls. An open ticket whose dates move gets a `Reschedule`, unless
  its tolerance covers the move. An issued reversal, whose task has `StatusReversing`, gets one too,
  though it never begins sooner than it did.

### Tolerances
If a team would rather finish a little early than rebook the work, give its template a
`ToleranceDays`. Say that payroll takes 2 days with a tolerance of 2, and is requested for the 13th
to the 15th. If the start slips from the 15th to the 17th, its ticket is left alone. If it then
slips to the 18th, the ticket is rescheduled for the 16th to the 18th.

A tolerance is in calendar days, so a weekend uses it up. It can take a tolerance of 4 days to cover
a slip of two working days.

The *plan's dates* are those that the same call would give with no tolerances.
- If an open ticket's begin and due dates would each stay the same, or move later by no more than
  its tolerance, it keeps both, in `answer.Tasks` too, and gets no `Reschedule`.
- Otherwise it gets the plan's dates in full. So a move to an earlier date is always sent.
- The slip is in calendar days, from the dates that the ticket has, so small slips add up. The
  tolerance is the one that its template has now, so there's nothing new to store.
- A change of waits is still sent, with the plan's dates. Waits that have ended just drop off. One
  for old work of the ticket's own template only ends when that's canceled or reversed, and the
  first report that it's completed counts as a change.
- A ticket that keeps its dates doesn't pull other work earlier. New requests and reversals have no
  tolerance, and the same tasks are requested, canceled and reversed.

A ticket only keeps dates that can still be worked. Whatever its tolerance, it gets the plan's if:
- It would begin before something that it waits for is due. So when a ticket moves, the next in its
  chain may have to move too. To keep a chain still, give each of its templates a tolerance.
- Its begin date has passed, and it isn't underway.
- One of its waits ended after its begin date, even if it's underway by the time that's reported.
- It would begin or be due on a closed day, or have less than its lead time.

### Errors
A call that fails returns no instructions. [adjust.go](hosts/go/adjust.go) lists the kinds of error.

A start or report date on or before 1 January 1970 counts as missing, since that's what Go makes of
one that's left out. The call fails with `ErrStart`, or with `ErrReport` naming the task. A call
with no templates needs no start, and stored tasks may still hold such dates.

A lead time, a margin or a reversal's lead time has to be from 0 to 3,652,424, and a tolerance can't
be negative. Otherwise the call fails with `ErrTemplates`, naming the template and the field.

The call fails with `ErrWorkCalendar`, naming the calendar, in these cases:
- Two calendars share a name, or one is closed on all seven weekdays.
- Any template or its reversal names a calendar that wasn't given.
- One that wasn't given is needed by a task that ends the call open, or with its reversal waiting or
  outstanding.

`ErrCalendar` is something else: work that would run past the year 9999.

## Rare cases
### Work that finishes after its cancel
Canceled work that's reported completed is reversed if it can be, unless it fits the plan again and
has no replacement. When it's first reported, an open ticket that still waits for it gets a
`Reschedule` with the plan's dates, even if they're the same, since that ticket now has to wait for
the reversal.

### Conflicts
`answer.Conflicts` warns that a reversal may take away work that the hire needs. Say that access is
canceled and granted afresh, and then the first grant finishes too. That one is reversed, and the
second isn't requested again. If the revoke can't tell the two apart, the hire is locked out.

A `Conflict` names the task that's `Reversing`, and then the `Planned` task of the same template.
The pair is listed exactly when all of these hold at the end of the call:
- The reversal has been issued, and hasn't been reported as done.
- It doesn't allow overlap, going by the task's own `Reversal`.
- The planned task is finished, or is open and doesn't wait for that reversal.

The list is in rising order of `Reversing`, and is usually empty. For each new pair, the service
should have a person check that the hire still has the planned work after the reversal, and restore
it if not. A conflict comes with every call while it lasts. It ends once the reversal is reported,
whether or not harm was done, so keep the check open until someone has made it.

### Work that's finished out of turn
A ticket that follows finished work, by `DependsOn` or `After`, waits for the open tasks that this
work is built on, directly or through other finished work. So if access depends on an account, which
depends on a check, access waits for the check even once the account is done. These are ordinary
waits, for dates, tolerances and shortfalls.

### A reversal that's added later
A task with no `Reversal` takes the one that its template has, whatever its status, and even if the
template no longer applies to the hire. From then on it's treated as if it had been requested with
that one, and never loses or changes it. So adding a reversal to a template undoes its old work
that's out of the plan, along with all that's built on that, even if what's under it has already
been reversed.

## Limits
### Changing templates
- Renaming a template redoes its finished work. The new task neither waits for the old one's
  reversal nor conflicts with it.
- Losing or gaining a dependency redoes finished work too, whether the hire or the template changed.
  Use `After` for work that only has to come first.
- A call with no templates has no reversals to give. So if you add a reversal, make a call with that
  template before you withdraw the hire.

### Reports
- An unconfirmed cancel holds up the reversal of what it was built on for good, and only the tasks'
  statuses show it.
- Work that's done again after its reversal is ignored, so it isn't reversed again.
- A team can't report that it dropped or undid work unasked. `Canceled` fails the call for an open
  ticket, and is ignored for finished work. A `Reversed` that wasn't asked for fails the call.
- Work that finishes after its cancel was confirmed, or gains its reversal later, may be reversed
  after what it was built on.
- There's no conflict for a replacement that was done in spite of its waits, if that's first
  reported along with the `Reversed` report or after it. Nor is there one for finished work that
  only comes back into the plan then.

### Dates and shortfalls
- The service doesn't report starts, so a task counts as underway whether or not anyone has begun
  it. An idle ticket can hide a shortfall, since it's credited with days in which nobody worked.
- A slow report can leave a false shortfall. The next task is rescheduled while the report is
  missing, and isn't credited later with having begun sooner.
- A ticket that's underway waits for nothing new.
- Finished work doesn't pass on a wait for what it only came `After`. If an account only came after
  a check, and is done first, the access that depends on it is free to begin. To prevent that, give
  access its own link to the check.
- Only the chain that ends last is reported, so mending it may reveal another.
- Work can be due sooner than it has to be. It leaves time for the margin of what follows it, even
  if other work puts that margin out of reach.

### Keeping calendars
- Past holidays have to stay in a calendar while work is open, or a shortfall can be hidden.
- A reversal's office calendar isn't missed until that reversal is needed. Then the whole call
  fails, so nothing else is canceled or reversed either.
- Work that isn't tied to the office keeps the old office's calendar after a move. Keep an office's
  calendar until its last task and its last reversal are done.

### Storing and building
- Stored tasks that are cut short may be accepted. The lost work is then requested again, or is
  never reversed.
- `go mod vendor` leaves out the generated files, so that build fails.
- A `Template` or a `Reversal` that's built without field names stops compiling when the type gains
  a field. Name the fields that you set, as the examples do.
- Waits that are passed on take time and memory for each finished task that they pass through, and
  each ticket that they reach. Passing 2,500 to each of 2,500 tickets takes up to about 0.6 s.

## What's proved, and what's tested
These rules are proved of `adjust`, the function that Go calls, for every call that returns a plan,
with any calendars and tolerances. [src/promises.stet](src/promises.stet) lists its claims, and
[proved.stet](proved.stet) has the one that compares two calls. They rest on the claims of
`steps_for` and `with_reversals` for the templates, and of `record` and `find_missed_cancels` for
the reports. `stet prove --thorough` checks the proofs, and `stet test --thorough --scripts` runs
all the tests.

### Proved of the work
A task *fits* if it was made for the facts that it's tied to, as they are now, and is built on just
the work that its template depends on. That work has to be in the plan, or be a finished copy that
fits and can't be reversed. So if a laptop was built twice, shipping the copy that the plan doesn't
keep counts for nothing, and is requested again.
- The plan has one open or completed task for each template that applies to the hire, and no others.
  Each of them fits.
- Nothing is requested if an open task fits, or a finished one whose reversal hasn't been issued.
- No task stays open if a finished copy fits and can't be reversed, unless finished work was built
  on the open one. Other planned work that fits is neither canceled nor reversed, if the tasks are
  passed back unchanged.
- A cancel is issued exactly when an open task leaves the plan.
- A task is reversed exactly when it's finished, reversible and out of the plan, and every task
  built on it, at any depth, is canceled, reversed, or out of the plan and finished with no
  reversal. One that finishes after its cancel was confirmed, or gains its reversal later, may be
  reversed out of order.
- No task is reversed twice. None ends a call without a reversal if its template has one, and none
  loses or changes its reversal.
- Work only becomes finished, canceled or reversed by a report.
- Reversible work that finishes after its cancel is reversed too, unless it fits again and no
  replacement does.
- The conflicts are just the pairs described above, each once and in that order. While a reversal
  that forbids overlap is outstanding, the planned task of its template is listed with it, or else
  is open and begins no sooner than today, or than the reversal is due.
- The same call with other calendars requests, cancels and reverses the same tasks, if it too
  returns a plan.

### Proved of the dates
These go by the calendars that were given, and take a task to be underway whether or not anyone has
begun it. So a shortfall can still be hidden or false, as [Limits](#limits) explains.
- No open ticket or outstanding reversal begins or is due on a day that its calendar is closed, and
  each has its whole lead time in working days. No plan is returned if a calendar is faulty or
  missing.
- Unless it's underway, an open task waits for just the open work that it follows, the open work
  that finished work passes on to it, and the old work that it mustn't overlap. It begins no sooner
  than today, or than any of those is due. An unconfirmed cancel counts as due today.
- Unless it's underway, no ticket begins before open work that it's built on, directly or through
  finished work, is due.
- If a task waits for a reversal that hasn't been issued, there's time for that, and for all the
  reversals that have to come first.
- A reversal begins on the first working day from when it's issued. That day only moves if it
  becomes closed, and then to the next working day.
- An open ticket or an issued reversal is rescheduled exactly when its schedule changes, apart from
  waits that have ended, or when its wait for a cancel becomes a wait for a reversal. No task gets
  two instructions in one call.
- There's a shortfall exactly when an open task is due after the start date, and its days late are
  those of the last one. Overdue work counts as due on its first working day from today on.
- A shortfall's chain ends with an open task that's that late. Its first link is underway, is an
  issued reversal, or begins on its first working day from today on. Each later link waits for the
  one before, and begins on its first working day once that ends. Each takes just its lead time,
  unless it's overdue.
- A ticket isn't moved by a slip that its tolerance covers, unless its waits change or its old dates
  can't be worked, in one of the ways listed under [Tolerances](#tolerances).
- No open ticket is left later than the plan's dates, or earlier by more than its tolerance, and a
  tolerance changes nothing else. This is only proved of the scheduler's last step, `keep_dates`,
  which applies the tolerances. That they make no difference before it is only tested.

### Only tested
- Work is planned backward from the start. If there's time, it ends on the last working day that
  leaves room for its own margin, and for the lead times and margins of all that follows it. Nothing
  is proved about margins.
- Calling again with nothing changed gives no reschedules, and reschedules come in order of id.
- Overdue work keeps its due date, and a reversal gets no more than its lead time, unless a calendar
  has changed (see [NOTES.md](NOTES.md)).
- A history with no calendars or tolerances has the same requests, cancels and reversals as one with
  them.
- Only tests say which finished task is taken back into the plan if several fit, and which chain
  wins a tie.
- A valid call returns a plan. It's proved that an earlier call's tasks, valid reports and valid
  calendars pass their own checks.
- Faulty templates, including their numbers of days, and answers to instructions that weren't given
  are refused, and each error says why. It's proved that stored tasks with broken links are refused,
  as are reports that are undated, from the future or on unknown tasks, and a missing start if there
  are templates.
- The Go package is tested by examples, including the program on this page. It's also run with many
  callers at once, a chain of 5,000 templates, 5,000 conflicts, and 5,000 templates with lead times
  of years and ten years of holidays. Each of those calls takes under 0.1 s, and the length of a
  lead time makes no difference.

[Generated histories](tests/histories.tests) compare each plan, date, shortfall and conflict with a
slow model. They change the hire, the calendars and the tolerances, reorder, edit, remove and
withdraw the templates, and backdate and repeat reports. Arguments, and the indexes and sums that
aren't proved safe, are checked at run time, and a failed check comes back as an error.

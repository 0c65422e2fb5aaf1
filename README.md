# New Hire Plan Adjuster
A library for a Go personnel service. It issues onboarding tasks backward from a start date, and
works out what to keep, redo or undo when the date, role or office changes. It's one pure function,
and the service keeps the records, the tickets and the clock.

## Build and run
You need Stet, Go 1.22 or later, and a C compiler.

    stet release newhire.stet --lib c -o hosts/go/lib
    cd hosts/go
    go run ./demo
    go test ./...

[The demo](hosts/go/demo/main.go) is a small service to start from, and
[its test](hosts/go/demo/main_test.go) shows what it prints. In your own module, run
`go mod edit -require newhire@v0.0.0 -replace newhire=PATH/hosts/go`, and import `"newhire"`.

Name the fields that you set, as the examples do. A service that uses no calendars or tolerances
then needs no change to its code or its stored tasks. A `Template` or a `Reversal` that's built
without field names stops compiling when the type gains a field.

## Use
```go
templates := []newhire.Template{
	{ID: "build laptop", LeadDays: 10, TiedTo: newhire.Ties{Role: true},
		Reversal: &newhire.Reversal{Action: "restock", AllowsOverlap: true}},
	{ID: "ship laptop", LeadDays: 3, TiedTo: newhire.Ties{Office: true},
		DependsOn: []string{"build laptop"},
		Reversal:  &newhire.Reversal{Action: "collect", LeadDays: 4}},
}
today := newhire.Date(2027, time.March, 1)
hire := newhire.Hire{Role: "engineer", Office: "Oslo", Start: today + 13}

plan, err := newhire.Adjust(templates, hire, nil, nil, today)
if err != nil {
	log.Fatal(err)
}
fmt.Println(plan.Instructions) // [{request 0} {request 1}]

// Ten days later the laptop is built, and the office changes. Only the shipping is redone.
hire.Office = "Lima"
built := []newhire.Report{{Task: 0, Outcome: newhire.Completed, On: today + 10}}
plan, err = newhire.Adjust(templates, hire, plan.Tasks, built, today+10)
if err != nil {
	log.Fatal(err)
}
fmt.Println(plan.Instructions) // [{cancel 1} {request 2}]
```

Call `Adjust` after each change or report, and once a day to catch overdue work. Save `plan.Tasks`
and queue the instructions in one transaction, one call at a time for each hire.

A start or report date on or before 1 January 1970 counts as missing, since that's what Go makes of
one that's left out. The call fails with `ErrStart`, or with `ErrReport` naming the task. To
withdraw a hire, pass no templates, which needs no start. Stored tasks may still hold such dates.

| Instruction | The service should | And then report |
|-|-|-|
| `Request` | open a ticket with the task's `Schedule`, blocked by its `WaitsFor` | `Completed` |
| `Reschedule` | give the ticket, or its reversal if that has been issued, the new `Schedule`, with its `WaitsFor` | |
| `Cancel` | stop the ticket | `Canceled`, or `Completed` if it was too late |
| `Reverse` | carry out the task's `Reversal` | `Reversed` |

A wait for another template's work ends when that's completed. **A wait for old work of the ticket's
own template ends only when that's canceled or reversed,** or else a revoke could take away the new
grant. When such work is first reported completed, an open ticket that still waits for it gets a
`Reschedule` with the plan's dates, even if they're the same.

Reversals come out a layer at a time, as the reports on their dependents come in. If the start date
can't be met, `plan.Shortfall` has the days late and the chain responsible, including any reversals
that hold it up. The instructions are still given, with the late work due as soon as possible.
Only the chain that ends last is reported, so mending it may reveal another.

The service doesn't report starts, so a task counts as underway once its begin date is past and its
waits have ended. That can be wrong in two ways:
- An idle ticket can hide a shortfall, since it's credited with days in which nobody worked on it.
- A slow report can leave a false one. The next task is rescheduled while the report is missing, and
  isn't credited later with having begun sooner.

### Conflicts
`plan.Conflicts` warns that a reversal may take away work that the hire needs. Say that access is
canceled and granted afresh, and then the first grant finishes too. That one is reversed, and the
second isn't requested again. If the revoke can't tell the two apart, the hire is locked out.

A `Conflict` names the task that's `Reversing`, and then the `Planned` task of the same template.
The pair is listed exactly when all of these hold at the end of the call:
- The reversal has been issued, and hasn't been reported as done.
- It doesn't allow overlap, going by the task's own `Reversal`.
- The planned task is finished, or is open and doesn't wait for that reversal.

The list is in rising order of `Reversing`, and is usually empty. For each new pair, the service
should have a person check that the hire still has the planned work after the reversal, and restore
it if not. A conflict comes with every call while it lasts. It ends once the reversal is reported,
whether or not harm was done, so keep the check open until someone has made it.

There's no warning for a replacement that was done in spite of its waits, if that's first reported
along with the `Reversed` report or after it. Nor is there one for finished work that only comes
back into the plan then.

### Templates
| Field | Meaning |
|-|-|
| `Roles`, `Offices` | Who needs it. The default is everyone. |
| `TiedTo` | Which of role, office and start it's made for. It's redone when one of those changes. |
| `DependsOn` | What it's built on. It waits for those, is redone when they change, and is reversed before them. |
| `After` | What it only waits for. |
| `LeadDays` | How many working days it takes. |
| `MarginDays` | How many working days before the start to aim for, if there's time. |
| `Calendar` | Which days are working days. The default is all of them. |
| `ToleranceDays` | How many calendar days its dates may slip before its ticket is rescheduled. The default is 0. |
| `Reversal` | How to undo it. A replacement waits for that, unless it `AllowsOverlap`. |

A lead time, a margin or a reversal's lead time has to be from 0 to 3,652,424, and a tolerance can't
be negative. Otherwise the call fails with `ErrTemplates`, naming the template and the field.

Work may be finished out of turn. A ticket that follows finished work, by either kind of link, waits
for the open tasks that this work is built on, directly or through other finished work. So if access
depends on an account, which depends on a check, access waits for the check even once the account is
done. These are ordinary waits, for dates, tolerances and shortfalls. There are two limits:
- What the finished work only came `After` isn't passed on. If the account only came after the
  check, access is free to begin. To prevent that, give access its own link to the check.
- A ticket that's underway waits for nothing new.

Work with no `Reversal` is taken to stay good, and counts again if the plan changes back. So give
one to any work that a redo would overwrite, such as setting the office in payroll.

A task with no `Reversal` takes the one that its template has, whatever its status, and even if the
template no longer applies to the hire. From then on it's treated as if it had been requested with
that one, and never loses or changes it. So adding a reversal to a template undoes its old work
that's out of the plan, along with all that's built on that, even if what's under it has already
been reversed. Make a call with the new template before you withdraw the hire, since a call with no
templates has no reversals to give.

### Calendars
To plan around weekends and holidays, call `AdjustWithCalendars` in place of `Adjust`. A service
that uses no calendars goes on as before.

```go
calendars := []newhire.Calendar{{
	Name:     "Oslo",
	ClosedOn: []time.Weekday{time.Saturday, time.Sunday},
	Holidays: []newhire.Day{newhire.Date(2027, time.March, 29)},
}}
templates := []newhire.Template{{
	ID: "laptop", LeadDays: 3, Calendar: newhire.OfficeCalendar,
	Reversal: &newhire.Reversal{Action: "restock", Calendar: newhire.NamedCalendar("Oslo")},
}}
hire := newhire.Hire{Office: "Oslo", Start: newhire.Date(2027, time.March, 30)}

plan, err := newhire.AdjustWithCalendars(templates, hire, nil, nil, hire.Start-20, calendars)
if err != nil {
	log.Fatal(err)
}
fmt.Println(plan.Tasks[0].Schedule) // {2027-03-24 2027-03-30 []}
```

A template chooses its `Calendar`, and its reversal chooses separately.

| Choice | Its working days |
|-|-|
| `NoCalendar`, the default | Every day. |
| `NamedCalendar("Oslo")` | Those of the calendar with exactly that name. |
| `OfficeCalendar` | Those of the calendar named as the office that the task was requested for, even after the hire moves. |

Open work goes by its template as it is now. A reversal's choice is kept with its task, and never
changes, so store `Reversal.Calendar` along with the rest of the task.

- Work begins on a working day, and with a lead time of N ends on the Nth working day after that.
- It aims to end on the Nth working day before the start for a margin of N, or for 0, on the last
  one on or before the start.
- Start dates, reports and calls may fall on closed days. A reversal that's issued on one begins on
  the next working day, and that's when overdue work is expected too.
- Days late are calendar days. A chain has gaps where a link waits for a working day.
- Calendars may change between calls. An open ticket whose dates move gets a `Reschedule`, unless
  its tolerance covers the move. An issued reversal, whose task has `StatusReversing`, gets one too,
  though it never begins sooner than it did.

Pass the calendars to every call, and keep an office's until its last reversal is done. The call
fails with `ErrWorkCalendar`, naming the calendar, if:
- Two calendars share a name, or one is closed on all seven weekdays.
- Any template or its reversal names a calendar that wasn't given.
- One that wasn't given is needed by a task that ends the call open, or with its reversal waiting or
  outstanding.

`ErrCalendar` is something else: work that would run past the year 9999.

### Tolerances
If a team would rather finish a little early than rebook the work, give its template a
`ToleranceDays`. Say that payroll takes 2 days with a tolerance of 2, and is requested for the 13th
to the 15th. If the start slips from the 15th to the 17th, its ticket is left alone. If it then
slips to the 18th, the ticket is rescheduled for the 16th to the 18th.

The *plan's dates* are those that the same call would give with no tolerances.
- If an open ticket's begin and due dates would each stay the same, or move later by no more than
  its tolerance, it keeps both, in `plan.Tasks` too, and gets no `Reschedule`.
- Otherwise it gets the plan's dates in full. So a move to an earlier date is always sent.
- The slip is in calendar days, from the dates that the ticket has, so small slips add up. The
  tolerance is the one that its template has now, so there's nothing new to store.
- A change of waits is still sent, with the plan's dates. Waits that have ended just drop off. One
  for old work of the ticket's own template only ends when that's canceled or reversed, and the
  first report that it's completed counts as a change.
- A ticket that keeps its dates doesn't pull other work earlier. New requests and reversals have no
  tolerance, and the same tasks are requested, canceled and reversed.

A ticket only keeps dates that can still be worked. Whatever its tolerance, it gets the plan's if:
- It would begin before something that it waits for is due. So when a ticket moves, the next in its
  chain may have to move too. To keep a chain still, give each of its templates a tolerance.
- Its begin date has passed and it isn't underway, or one of its waits ended after that date.
- It would begin or be due on a closed day, or have less than its lead time.

## What's proved, and what's tested
These rules are proved of `adjust`, the function that Go calls, for every call that returns a plan,
with any calendars and tolerances. The claims are in [src/rules.stet](src/rules.stet),
[src/date_rules.stet](src/date_rules.stet), [src/calendar_rules.stet](src/calendar_rules.stet) and
[src/tolerance_rules.stet](src/tolerance_rules.stet), with those of `steps_for` and
`with_reversals` for the templates, and of `record` for the reports.

### Proved of the work
A task *fits* if it was made for the facts that it's tied to, as they are now, and is built on just
the work that its template depends on. That work has to be in the plan, or be a finished copy that
fits and can't be reversed. So if a laptop was built twice, shipping the copy that the plan doesn't
keep counts for nothing, and is requested again.
- The plan has one open or completed task for each template that applies to the hire, and no others.
  Each of them fits.
- Nothing is requested if an open task fits, or a finished one whose reversal hasn't been issued.
- No task stays open if a finished copy fits and can't be reversed, unless finished work was built
  on the open one. Other planned work that fits is neither canceled nor reversed, if the tasks are
  passed back unchanged.
- A cancel is issued exactly when an open task leaves the plan.
- A task is reversed exactly when it's finished, reversible and out of the plan, and every task
  built on it, at any depth, is canceled, reversed, or out of the plan and finished with no
  reversal. One that finishes after its cancel was confirmed, or gains its reversal later, may be
  reversed out of order.
- No task is reversed twice. None ends a call without a reversal if its template has one, and none
  loses or changes its reversal.
- Work only becomes finished, canceled or reversed by a report.
- Reversible work that finishes after its cancel is reversed too, unless it fits again and no
  replacement does.
- The conflicts are just the pairs described above, each once and in that order. While a reversal
  that forbids overlap is outstanding, the planned task of its template is listed with it, or else
  is open and begins no sooner than today, or than the reversal is due.
- The same call with other calendars requests, cancels and reverses the same tasks, if it too
  returns a plan.

### Proved of the dates
These take a task to be *underway* once its begin date is past and its waits have ended, whether or
not anyone has begun it. So a shortfall can still be hidden or false, as [Use](#use) explains.
- No open ticket or outstanding reversal begins or is due on a day that its calendar is closed, and
  each has its whole lead time in working days. No plan is returned if a calendar is faulty or
  missing.
- Unless it's underway, an open task waits for just the open work that it follows, the open work
  that finished work passes on to it, and the old work that it mustn't overlap. It begins no sooner
  than today, or than any of those is due. An unconfirmed cancel counts as due today.
- Unless it's underway, no ticket begins before open work that it's built on, directly or through
  finished work, is due.
- If a task waits for a reversal that hasn't been issued, there's time for that, and for all the
  reversals that have to come first.
- A reversal begins on the first working day from when it's issued. That day only moves if it
  becomes closed, and then to the next working day.
- An open ticket or an issued reversal is rescheduled exactly when its schedule changes, apart from
  waits that have ended, or when its wait for a cancel becomes a wait for a reversal. No task gets
  two instructions in one call.
- There's a shortfall exactly when an open task is due after the start date, and its days late are
  those of the last one. Overdue work counts as due on its first working day from today on.
- A shortfall's chain ends with an open task that's that late. Its first link is underway, is an
  issued reversal, or begins on its first working day from today on. Each later link waits for the
  one before, and begins on its first working day once that ends. Each takes just its lead time,
  unless it's overdue.
- A ticket isn't moved by a slip that its tolerance covers, unless its waits change or its old dates
  can't be worked, in one of the ways listed under [Tolerances](#tolerances).
- No open ticket is left later than the plan's dates, or earlier by more than its tolerance, and a
  tolerance changes nothing else. This is only proved of the scheduler's last step, `keep_dates`,
  which applies the tolerances. That they make no difference before it is only tested.

### Only tested
- That work is planned backward from the start: it ends its margin before the start if there's time,
  and no sooner than it has to. Nothing is proved about margins.
- That calling again with nothing changed gives no reschedules, and that reschedules come in order
  of id.
- That overdue work keeps its due date, and that a reversal gets no more than its lead time, unless
  a calendar has changed (see NOTES.md).
- That a history with no calendars or tolerances has the same requests, cancels and reversals as one
  with them.
- Which finished task is taken back into the plan if several fit, and which chain wins a tie.
- That a valid call returns a plan. It's proved that an earlier call's tasks, valid reports and
  valid calendars pass their own checks.
- That faulty templates, including their numbers of days, and answers to instructions that weren't
  given are refused, and what each error says. It's proved that stored tasks with broken links are
  refused, as are reports that are undated, from the future or on unknown tasks, and a missing start
  if there are templates.
- The Go package, by examples, with many callers at once, a chain of 5,000 templates, 5,000
  conflicts, and 5,000 templates with lead times of years and ten years of holidays. Each of those
  calls takes under 0.1 s, and the length of a lead time makes no difference. Waits that are passed
  on take time and memory for each finished task that they pass through, and each ticket that they
  reach. Passing 2,500 to each of 2,500 tickets takes about 0.6 s.

[Generated histories](tests/histories.tests) compare each plan, date, shortfall and conflict with a
slow model. They change the hire, the calendars and the tolerances, reorder, edit, remove and
withdraw the templates, and backdate and repeat reports. Arguments, and the indexes and sums that
aren't proved safe, are checked at run time, and a failed check comes back as an error.

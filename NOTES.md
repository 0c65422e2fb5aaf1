# Notes

## Open questions
None.

## Rules that must always hold
1. Finished work that still fits the new plan is never requested again. If it finishes late and
   can't be reversed, its open replacement is canceled, unless finished work has been built on that.
2. Everything that the hire needs is finished or requested, once, and nothing else stays requested.
3. Only completed tasks are reversed, and none twice.
4. A task isn't reversed until all that depends on it has been canceled or reversed. A task that's
   confirmed as canceled holds up no reversal, so if it finishes after all, it may be reversed after
   what it was built on. So may finished work that only gains a reversal later.
5. A task that finishes after cancellation is reversed too. If the plan has changed back so that it
   fits, it's kept, unless its reversal has been issued or it has a replacement, begun or not. A
   replacement that's canceled in the same call doesn't count. For a task that can't be reversed,
   see rule 1.
6. A start date that can't be met is reported with the chain responsible, and no other date is.
7. Nobody is asked to begin work in the past, or before what it waits for is due.
8. A reversal that forbids overlap is never outstanding beside planned work of its template, unless
   that work is open and waits for it, or the pair is listed as a conflict. No other pair is listed.
   A reversal is outstanding from when it's issued until it's reported as done.
9. No open ticket or outstanding reversal begins or is due on a day that its calendar is closed, and
   each has its whole lead time in working days.
10. Calendars only move dates. They never change what's requested, canceled or reversed.
11. A service that uses no calendars needs no change to its code or stored tasks, and gets the same
    answers as if the library had none. That only covers code that names the fields that it sets.
12. No open ticket is left with a date that's later than the plan's, or earlier by more than its
    tolerance. The plan's dates are those that the same call would give with no tolerances.
13. A tolerance never changes which tasks are requested, canceled or reversed.
14. A service that sets no tolerance needs no change to its code or stored tasks, as in rule 11, and
    gets the same answers as if the library had none. Neither rule holds back a fix that's for
    every service.
15. A ticket is told whenever its wait for a cancel becomes a wait for a reversal.
16. No task ends a call without a reversal if its template has one, and none ever loses or changes
    its reversal.
17. Unless it's underway, no ticket begins before open work that it's built on, directly or through
    finished work, is due.

## Other rules
- Lead times and margins are working days, in the task's or the reversal's own calendar. With no
  calendar, every day is one. Days late are calendar days.
- Open work follows the calendar that its template chooses now, and a reversal the one that its task
  keeps. The office's calendar is that of the office that the task was requested for.
- Work can begin on the first working day on or after both today and the end of all that it waits
  for. It aims to end its margin before the start, or with no margin, on the last working day on or
  before the start.
- A reversal is issued even on a closed day, and begins on the first working day from then on. It's
  rescheduled if a change of calendar moves its dates, but never begins sooner than it did. A lost
  holiday never makes it overdue, even if that leaves it more than its lead time.
- An unconfirmed cancel counts as due today, even if that's closed, and needs no calendar.
- Work that ends on the start date itself is in time. A task may begin on the day another ends.
- A shortfall comes with every call until the date can be met or the work is done.
- Only the chain that ends last is reported, or one of them if several tie. Each link begins on its
  first working day on or after the end of the one before, which is the wait that ends last.
- A link to a template that doesn't apply to the hire leads on to that template's own links.
- A ticket that follows finished work, by either kind of link, waits for the open tasks that this
  work is built on, directly or through other finished work. These are ordinary waits. What the
  finished work only came after isn't passed on.
- The template says what's redone. Work that `depends_on` redone work is redone too, and work that
  only comes `after` it is kept.
- Work is also redone if it gains or loses a dependency, whether the hire or the template changed.
- Templates may change between calls. A task is undone if its template is gone, so passing no
  templates withdraws a hire.
- A task with no reversal, whatever its status, takes its template's before anything else is
  decided, even if that template doesn't apply to the hire. From then on it's treated as if it had
  been requested with that one.
- A cancel or a reversal is never taken back. If the plan changes back, the work is requested
  afresh.
- When a replacement is canceled under rule 1, the open work on top of it is requested afresh.
- If several finished tasks fit and none is in the plan, the last one requested is taken back. Work
  that was built on one of the others still fits if that one can't be reversed, and is otherwise
  undone with it and redone.
- The service confirms each cancel and reversal. What waits for one waits until it's reported.
- A wait for old work of a ticket's own template ends only when that's canceled or reversed. The
  first report that it's completed counts as a change of waits for a ticket that still waits for it.
- The service reports no starts, so a task is taken to have begun on the first working day on or
  after both its begin date and the end of its last wait. It's underway if that's before today.
- A task that's underway waits for nothing new, and keeps the day that it began, moved forward to a
  working day.
- An overdue task is expected on the first working day from today on. It keeps its due date, moved
  forward to a working day, unless the plan gives it more time than its tolerance covers.
- An open ticket is rescheduled when its dates or its waits change, but not just because a wait has
  ended. It keeps both dates if its waits stand and neither date would move earlier, or later by
  more than its tolerance, unless that breaks a rule above. Otherwise it gets the plan's dates in
  full.
- A tolerance is in calendar days, and is measured from the dates that the ticket has. An open
  ticket goes by its template as it is now, and new requests and reversals have none.
- A ticket is rescheduled if its dates would break rule 7 or 9, whatever its tolerance.
- Nor does it keep its dates if a wait ended after the day that it was to begin, even if it's
  underway by the time that's reported.
- A ticket that keeps its dates doesn't pull other work earlier.
- A repeated or outdated report changes nothing. One that's dated after today, or answers an
  instruction that wasn't given, fails the whole call. A report that finished work was canceled
  counts as outdated.
- A start or report date on or before 1 January 1970 counts as missing, and fails the call, even for
  a repeated report. But a call with no templates needs no start, and stored tasks may hold such
  dates.
- A negative lead time, margin, tolerance or reversal's lead time is refused as bad templates,
  naming the template and the field, even if it doesn't apply to the hire. So is any but a tolerance
  that's over 3,652,424 days.
- Stored tasks fail the call if their ids or links are broken, or their dependencies are reordered.
- A call fails if two calendars share a name, or one is closed all week, even if nothing follows it.
  It fails if a template or its reversal names a calendar that wasn't given, even if it doesn't
  apply to the hire. And it fails if a calendar that wasn't given is needed by a task that ends the
  call open, or with its reversal waiting or outstanding.
- Roles, offices, template ids and calendars' names are compared exactly, including case.

# Notes

## Open questions
None.

## Rules that must always hold
1. Finished work that still fits the new plan is never requested again. If it finishes late and
   can't be reversed, its open replacement is canceled, unless finished work has been built on that.
2. Everything that the hire needs is finished or requested, once, and nothing else stays requested.
3. Only completed tasks are reversed, and none twice.
4. A task isn't reversed until all that depends on it has been canceled or reversed. A task that's
   confirmed as canceled holds up no reversal, so if it finishes after all, it may be reversed after
   what it was built on. So may finished work that only gains a reversal later.
5. A task that finishes after cancellation is reversed too. If the plan has changed back so that it
   fits, it's kept, unless its reversal has been issued or it has a replacement, begun or not. A
   replacement that's canceled in the same call doesn't count. For a task that can't be reversed,
   see rule 1.
6. A start date that can't be met is reported with the chain responsible, and no other date is.
7. Nobody is asked to begin work in the past, or before what it waits for is due. Unless it's
   underway, no ticket begins before open work that it's built on, directly or through finished
   work, is due.
8. A reversal that forbids overlap is never outstanding beside planned work of its template, unless
   that work is open and waits for it, or the pair is listed as a conflict. No other pair is listed.
   A reversal is outstanding from when it's issued until it's reported as done.
9. No open ticket or outstanding reversal begins or is due on a day that its calendar is closed, and
   each has its whole lead time in working days.
10. Calendars and tolerances only move dates. They never change what's requested, canceled or
    reversed.
11. No open ticket is left with a date that's later than the plan's, or earlier by more than its
    tolerance. The plan's dates are those that the same call would give with no tolerances.
12. A ticket is told whenever its wait for a cancel becomes a wait for a reversal.
13. No task ends a call without a reversal if its template has one, and none ever loses or changes
    its reversal.

## Other rules
These are the ones that neither SPEC.md nor README.md gives.

### Work
- A link to a template that doesn't apply to the hire leads on to that template's own links.
- A cancel or a reversal is never taken back. If the plan changes back, the work is requested
  afresh.
- When a replacement is canceled under rule 1, the open work on top of it is requested afresh.
- If several finished tasks fit and none is in the plan, the last one requested is taken back. Work
  that was built on one of the others still fits if that one can't be reversed, and is otherwise
  undone with it and redone.

### Dates
- A task is taken to have begun on the first working day on or after both its begin date and the end
  of its last wait, if that's before today. It then keeps that day, moved forward if it becomes
  closed.
- An overdue task keeps its due date, moved forward to a working day, unless the plan gives it more
  time than its tolerance covers.
- A lost holiday never makes a reversal overdue, even if that leaves it more than its lead time.
- An unconfirmed cancel needs no calendar, and counts as due today even if that's closed.
- If several chains end last, one of them is reported. Each of its links follows the wait that ends
  last.

### Input
- A repeated or outdated report changes nothing, though it still needs a date. One that's dated
  after today, or answers an instruction that wasn't given, fails the whole call. A report that
  finished work was canceled counts as outdated.
- A faulty template fails the call even if it doesn't apply to the hire, and so does a faulty
  calendar that nothing follows.
- Stored tasks fail the call if their ids or links are broken, or their dependencies are reordered.
- Roles, offices, template ids and calendars' names are compared exactly, including case.

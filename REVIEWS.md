# Reviews
Each review describes the program at its own commit. Gaps 2, 6, 15 and 16, and the missing start in
22, have since been fixed. The owner ruled that the program is right in the first review's bug and
in gap 14, and that the other gaps stay as they are.

## 2027-01-08, at 7f1189d
One small bug, and some documented gaps for the owner to decide. Each case was run through the Go
package. Dates are in March 2027, and the first call is on the 1st.

### What was tried
- 320,000 calls in random histories, with changing hires, templates, calendars and tolerances. Each
  was compared with the same call without tolerances, with its templates shuffled, and repeated on
  its own answer after a trip through JSON. Where nothing was tied to the start, moving the start by
  a shortfall's days always mended it, and a day less never did.
- Empty, non-ASCII, invalid and 16 MB ids, calendars called "", "office" and "named:", the years 0
  and 9999, the largest and negative lead times, margins and tolerances, and faulty reports.
- Chains, fans and cycles of 50,000 templates, which took under 0.5 s a call.
- 32 callers at once, for over a million good and failing calls, with no mix-up or leak.
- Late finishers by hand, and the gaps that README.md and NOTES.md name.

### Bug: a late finisher that has a replacement isn't reversed
"Check" takes 2 days, and has no reversal. "Badge" depends on it, takes 1 day, and has a reversal.
The start is the 30th.

| Day | Call | Instructions |
|-|-|-|
| 1 | Both templates | Request check #0 and badge #1 |
| 2 | No templates | Cancel #0 and #1 |
| 3 | Both templates again | Request check #2 and badge #3 |
| 4 | #0 and #1 are reported completed on the 4th | Cancel #2 and #3 |

**The right answer** on the 4th also reverses #1, and requests a new badge. SPEC.md reverses a task
that finishes after cancellation. Rule 5 in NOTES.md says "Once it has a replacement, begun or not,
it's reversed", and a later line says that the open work on a canceled replacement "is requested
afresh".

**The program** takes #1 back into the plan as completed, and neither reverses nor requests
anything. It gives the right answer if the same two reports come in two calls that day, in either
order. The harm is slight, since the hire has a badge that fits, so the owner may prefer to change
the rule.

### For the owner to decide
These follow README.md or NOTES.md, or neither rules them out, but each could hurt a user. The worst
are first.
1. **A lockout with no warning.** Access #0 is being revoked, and its replacement #1 waits for that.
   One call reports #1 completed on the 3rd and #0 reversed on the 4th. There's no conflict, though
   the dates show that the revoke came last. Nor is there if #1 had been canceled, and comes back
   into the plan in that call.
2. **A reversal that's added to a template misses tickets that are already open.** Access is
   requested on the 1st, its template gains a reversal on the 2nd, and it's granted on the 3rd. When
   the hire is withdrawn, it's never revoked.
3. **Work with no reversal counts again after it's overwritten.** Payroll, tied to the office, is
   done for Oslo and then for Lima. On a move back to Oslo, there's no instruction.
4. **A ticket that's taken to be underway skips a new wait.** Access is set for the 10th to the
   15th, which is the start. On the 11th it's made to come after a new 3-day check. The check is
   requested for the 12th to the 15th, and access isn't told. On the 10th, it would have waited,
   with a shortfall of 3 days.
5. **A shortfall can be hidden, or false.** An untouched 10-day ticket gives none until the day
   after the start. With two 5-day tasks in a row and a start on the 20th, the first ends on time on
   the 15th, but is reported on the 19th. A call on the 18th then leaves a shortfall of 3 days, even
   if the second began on time.
6. **A report with no date is accepted,** as of 1970, long before its task was requested. In that
   same chain, the first task ends on the 18th. Reported so, it gives a shortfall of 3 days. With
   `On` left out, and no call since the 15th, there's none.
7. **Finished work that fits is undone, at the cost of the start date.** A 10-day laptop for a start
   on the 12th is canceled on the 10th, and requested afresh on the 11th. Later that day, the first
   is reported as built on the 9th, before the cancel. It's reversed, which takes a day, and the
   hire is 10 days late.
8. **Finished work is requested again if it's on a spare copy.** A laptop and its shipping are
   requested and canceled twice. As the hire comes back, laptop #0, its shipping #1 and laptop #2
   are reported completed. The plan takes #2, reverses #1 and requests shipping again, with a
   shortfall that keeping #0 and #1 would have avoided. SPEC.md's "never requested again" seems to
   forbid this.
9. **Reversals can come in the wrong order.** Shipping is confirmed as canceled on the 3rd, so the
   laptop's reversal is issued for the 3rd to the 4th. On the 4th the shipping is reported
   completed, and is reversed from the 4th to the 8th. The laptop's reversal isn't told to wait.
10. **A cancel that's never confirmed holds up a reversal for good.** A withdrawn hire's account is
    still not reversed 88 days later, and only the tasks' statuses show it.
11. **Renaming a template redoes its finished work,** and the new task neither waits for the old
    one's reversal nor conflicts with it, though that forbids overlap.
12. **Work that isn't tied to the office keeps the old office's calendar.** After a move to Lima, a
    desk on `OfficeCalendar` still begins on a Lima holiday, and calls fail without Oslo's calendar.
13. **Only one late chain is reported,** even if two are each 6 days late.
14. **A ticket can be rescheduled within its tolerance,** which TICKET.md doesn't allow. These are
    the two open questions in NOTES.md. In the ticket's case 4, ship moves to the 20th to the 22nd
    if it alone has a tolerance. If both have one, and a call on the 20th says that the laptop was
    done on the 19th, ship moves to the 19th to the 22nd.

## 2027-01-08, a second look, at 0b6559a
No new bug, and some more gaps for the owner. The code hasn't changed, so the bug above is still
open. As above, each case was run through Go, in March 2027, with the first call on the 1st.

### What was tried
- The library as it was before calendars and before tolerances, against today's, for rules 11 and
  14. All 480,000 calls gave the same answers, even when `today` went backward.
- 20,000 histories with calendars and tolerances, a call each day, and every ticket done on its due
  date. Nothing was rescheduled unless the hire changed, and the days late came true.
- Every history of up to 8 role changes and single reports, on chains of up to 3 templates, until
  there were over 3 tasks for each template: 13 million calls. With teams that obey their waits, the
  only lockout without a conflict was of work that came back into the plan, as in gap 1.
- 1,000 templates that each depend on all the earlier ones, links through 2,500 templates that don't
  apply, and a year of daily slips with no cancel confirmed (36,600 tasks). Each timed call took
  under 1 s.
- 20,000 short-lived threads under Go's profiler and race detector, static and PIE builds from
  another module, tasks stored by gob, and the cases below.

### For the owner to decide
These follow README.md or NOTES.md, or could fairly be wanted, but each could hurt a user. The worst
are first, and the numbers go on from those above.

15. **Work that's finished out of turn frees the rest of its chain.** A 12-day access depends on a
    1-day account, which depends on a 10-day check. The start is the 20th, and is missed by 4 days.
    On the 2nd the account is reported completed. The shortfall goes, the check is given until the
    20th, and access is told to begin on the 8th, with no wait for the check.
16. **A wait can change its meaning with no instruction.** A role change cancels access #0, and #1
    waits for it. #0 is then reported completed, and the only instruction is to reverse it. #1 still
    has `WaitsFor` [0], which types.go says has to be "completed, canceled or reversed". A ticket
    system that goes by that lets #1 begin before the revoke, which leads to the lockout of gap 1.
17. **A missing calendar is found late, and then blocks every revoke.** A laptop's reversal follows
    `OfficeCalendar`, and the office has none. The laptop and access are requested and completed
    with no error. Withdrawing the hire fails the whole call, so access isn't revoked either.
18. **Work that's done again after its reversal is ignored.** A withdrawn hire's access is reported
    reversed on the 4th, and completed on the 6th. That counts as old news, and nothing is revoked.
19. **A team can't say that it dropped or undid work.** `Canceled` for an open ticket fails the
    whole call, even one that withdraws the hire. For finished work it's ignored, and `Reversed`
    fails the call, so the plan goes on counting that work as done.
20. **Leaving out past holidays hides a shortfall.** An 8-day laptop, whose calendar is closed at
    weekends and on the 3rd and 4th, misses a start on the 12th by 3 days. If the call on the 5th
    only lists the holidays to come, it's rescheduled for the 12th, with no shortfall. README.md
    doesn't warn of it.
21. **Losing a dependency undoes finished work.** A 10-day laptop has no ties and a 1-day reversal,
    and depends on a visa that only Oslo needs. Both are done, and the start is the 15th. A move to
    Lima on the 14th reverses the laptop and requests another, 10 days late.
22. **Two slips by the service are accepted.** A `Hire` with no `Start` is taken as of 1970, and
    finished work that's tied to the start is reversed for good. Stored tasks that are cut short
    pass too, so the lost work is requested again, or is never reversed on a withdrawal.
23. **Work can be due sooner than it has to be,** though README.md says not. A 1-day badge with a
    margin of 5 comes after a 20-day visa and a 1-day photo. The start is the 22nd, so the badge
    can't begin until the 21st, but the photo is due on the 16th. That only helps if the visa is
    early.
24. **A service that vendors its modules doesn't compile.** `go mod vendor` leaves out the generated
    header.

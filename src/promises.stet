// All that `adjust` claims of a call that returns a plan, by the numbers of the rules in NOTES.md.
// rules.stet and the *_rules.stet modules spell out each one.

import /newhire { Adjustment }
import ./calendar { Calendar, Day }
import ./calendar_rules
import ./catalog { Hire, Step, Template }
import ./date_rules
import ./ledger { Report, Task }
import ./rules
import ./tolerance_rules

// The arguments of `adjust`.
pub data Call {
  templates: [Template],
  hire: Hire,
  stored: [Task],
  reports: [Report],
  today: Day,
  calendars: [Calendar],
}

// The rules are stated in terms of these three. The claims of the functions that they call tie them
// to the arguments.

spec fn Call.steps(self) -> [Step] {
  catalog.steps_for(@templates, @hire) catch _ { [] }
}

spec fn Call.known(self) -> [Task] {
  ledger.with_reversals(ledger.record(@stored, @reports, @today), @templates) catch _ { [] }
}

spec fn Call.missed_cancels(self) -> [Bool] { ledger.find_missed_cancels(@stored, @known()) }

pub spec fn Call.is_valid(self) -> Bool {
  // A refusal is never taken for an empty list, which would undo or repeat all of the work.
  catalog.steps_for(@templates, @hire) succeeds
    and ledger.record(@stored, @reports, @today) succeeds
    // Nothing is decided from a date that was left out, which arrives as day 0 or an earlier one.
    and (@templates.is_empty() or @hire.start > 0)
    and every report in @reports { report.on > 0 }
    // No calendar is faulty, or is named and wasn't given.
    and calendar_rules.are_sound(@calendars)
    and calendar_rules.name_no_others(@templates, @calendars)
}

pub spec fn Call.orders_right_work(self, answer: Adjustment) -> Bool {
  steps = @steps()
  known = @known()
  plan = answer.tasks

  // Rule 1: work that still fits is neither repeated nor undone.
  rules.repeats_no_work(answer, known, steps, @hire)
    and rules.drops_redundant_work(plan, known, steps, @hire)
    and rules.keeps_what_fits(plan, known, steps, @hire)
    // Rule 2: what's needed is requested once, and the rest is canceled.
    and rules.plans_just_what_is_needed(plan, steps, @hire)
    and rules.requests_new_tasks(answer, known, steps, @hire)
    and rules.forgets_nothing(answer, known)
    // Rules 3 and 4: only completed work is reversed, and its dependents go first.
    and rules.reverses_in_order(answer, known)
    // Rule 5: work that finishes after its cancel is reversed too.
    and rules.undoes_late_work(answer, @stored, @reports, steps, @hire)
    // Rule 13: a task takes its template's reversal, and keeps it.
    and rules.lacks_no_reversal(plan, @stored, @templates)
    // The next call accepts the tasks that this one returns.
    and ledger.is_intact(plan)
}

pub spec fn Call.sets_right_dates(self, answer: Adjustment) -> Bool {
  steps = @steps()
  known = @known()
  plan = answer.tasks
  missed_cancels = @missed_cancels()
  followed = calendar_rules.followed_by(plan, steps, @calendars)

  // Rule 6: a start date that can't be met is reported with its chain.
  date_rules.reports_lateness(answer.shortfall, @hire.start, plan, known, steps, followed, @today)
    // Rule 7: nothing begins in the past, or before what it waits for or is built on.
    and date_rules.can_be_followed(plan, known, steps, followed, @today)
    and date_rules.skips_no_open_work(plan, known, followed, @today)
    and date_rules.dates_reversals(plan, known, followed, @today)
    // Rule 9: work has its calendar, and its lead time in that calendar's working days.
    and calendar_rules.lacks_none(plan, steps, @calendars)
    and calendar_rules.respects_closed_days(plan, steps, @calendars)
    // The harm behind rule 8: no reversal overlaps its replacement without a warning.
    and date_rules.hides_no_overlap(answer.conflicts, plan, followed, @today)
    // A ticket isn't moved by a slip that its tolerance covers. `keep_dates` claims rule 11.
    and tolerance_rules.tolerates_small_slips(plan, known, missed_cancels, steps, followed, @today)
}

pub spec fn Call.keeps_service_told(self, answer: Adjustment) -> Bool {
  // Rule 8: just the conflicts are listed.
  rules.lists_conflicts(answer.conflicts, answer.tasks)
    // Rule 12: a ticket is told when its wait for a cancel becomes one for a reversal.
    and rules.warns_of_reversals(answer, @stored)
    // A ticket is rescheduled just when its schedule changes, and no task gets two instructions.
    and rules.tells_of_changes(answer, @known(), @missed_cancels())
    and rules.instructs_once(answer)
}

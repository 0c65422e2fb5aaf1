// Plans a new hire's onboarding tasks, and adjusts them when the date, role or office changes.

import ./src/almanac { Almanac }
import ./src/calendar { Calendar, Day }
import ./src/calendar_rules
import ./src/catalog { Hire, Template }
import ./src/conflicts { Conflict }
import ./src/date_rules
import ./src/instructions { Instruction }
import ./src/ledger { Report, Task }
import ./src/matching
import ./src/problem { Problem }
import ./src/rules
import ./src/shortfalls { Shortfall }
import ./src/timetable { Given }
import ./src/tolerance_rules
import ./src/undoing

pub data Adjustment {
  // Every task so far. The service keeps these, and passes them to the next call.
  tasks: List<Task>,
  // What to tell the ticket systems, in order.
  instructions: List<Instruction>,
  // None if the start date can be met.
  shortfall: Shortfall?,
  // What a person has to check, in rising order of the task that's being reversed.
  conflicts: List<Conflict>,
}

// Compares what the hire needs now with the stored tasks, and with what's been reported of them
// since the last call. A new hire has none.
export fn adjust(
  templates: [Template],
  hire: Hire,
  stored: [Task],
  reports: [Report],
  today: Day,
  calendars: [Calendar] = [],
) -> Adjustment fails Problem {
  // The claims of `steps_for`, `record` and `with_reversals` tie these to the arguments.
  spec needed = catalog.steps_for(templates, hire) catch _ { [] }
  spec reported = ledger.with_reversals(ledger.record(stored, reports, today), templates) catch _ {
    []
  }

  spec missed = ledger.find_missed_cancels(stored, reported)

  // A refusal is never taken for an empty list, which would undo or repeat all of the work.
  claim if succeeds { catalog.steps_for(templates, hire) == needed }
  claim if succeeds {
    ledger.with_reversals(ledger.record(stored, reports, today), templates) == reported
  }

  // Nothing is decided from a date that was left out, which reaches here as day 0 or an earlier
  // one.
  claim if succeeds {
    (templates.is_empty() or hire.start > 0) and every report in reports { report.on > 0 }
  }

  claim if succeeds {
    calendar_rules.are_sound(calendars)
      and calendar_rules.name_no_others(templates, calendars)
      and calendar_rules.lacks_none(result.tasks, needed, calendars)
  }

  claim if succeeds { rules.repeats_no_work(result, reported, needed, hire) }
  claim if succeeds { rules.plans_just_what_is_needed(result.tasks, needed, hire) }
  claim if succeeds {
    rules.drops_redundant_work(result.tasks, reported, needed, hire)
  }

  claim if succeeds { rules.keeps_what_fits(result.tasks, reported, needed, hire) }
  claim if succeeds { rules.requests_new_tasks(result, reported, needed, hire) }
  claim if succeeds { rules.lacks_no_reversal(result.tasks, stored, templates) }
  claim if succeeds { rules.reverses_in_order(result, reported) }
  claim if succeeds { rules.forgets_nothing(result, reported) }
  claim if succeeds { rules.tells_of_changes(result, reported, missed) }
  claim if succeeds { rules.warns_of_reversals(result, stored) }
  claim if succeeds { rules.instructs_once(result) }
  claim if succeeds {
    rules.undoes_late_work(result, stored, reports, needed, hire)
  }

  claim if succeeds { rules.lists_conflicts(result.conflicts, result.tasks) }

  claim if succeeds {
    theirs = calendar_rules.followed_by(result.tasks, needed, calendars)
    date_rules.hides_no_overlap(result.conflicts, result.tasks, theirs, today)
  }

  claim if succeeds {
    theirs = calendar_rules.followed_by(result.tasks, needed, calendars)
    date_rules.can_be_followed(result.tasks, reported, needed, theirs, today)
  }

  claim if succeeds {
    theirs = calendar_rules.followed_by(result.tasks, needed, calendars)
    date_rules.skips_no_open_work(result.tasks, reported, theirs, today)
  }

  claim if succeeds {
    theirs = calendar_rules.followed_by(result.tasks, needed, calendars)
    date_rules.dates_reversals(result.tasks, reported, theirs, today)
  }

  claim if succeeds {
    theirs = calendar_rules.followed_by(result.tasks, needed, calendars)
    date_rules.reports_lateness(
      result.shortfall, hire.start, result.tasks, reported, needed, theirs, today,
    )
  }

  claim if succeeds {
    calendar_rules.respects_closed_days(result.tasks, needed, calendars)
  }

  claim if succeeds {
    theirs = calendar_rules.followed_by(result.tasks, needed, calendars)
    tolerance_rules.tolerates_small_slips(result.tasks, reported, missed, needed, theirs, today)
  }

  // The next call accepts the tasks that this one returns.
  claim if succeeds { ledger.is_intact(result.tasks) }

  steps = catalog.steps_for(templates, hire)
  known = ledger.with_reversals(ledger.record(stored, reports, today), templates)
  missed_cancels = ledger.find_missed_cancels(stored, known)
  almanac = Almanac.of(calendars, templates)
  if calendar.is_missing(hire.start) and not templates.is_empty() { fail :missing_start }

  var plan = copy known
  assigned = matching.assign(edit plan, steps, hire, today)
  spec matched = plan
  matching.keep_only(edit plan, assigned)
  spec trimmed = plan
  undoing.start_reversals(edit plan, today)
  given = Given {
    known,
    missed_cancels,
    steps,
    assigned,
    workdays: almanac.followed_by(plan, steps, assigned),
    start: hire.start,
    today,
  }

  shortfall = timetable.set_dates(edit plan, given)
  found = conflicts.among(plan)
  spec sources = given.followed()
  prove sources == calendar_rules.followed_by(plan, steps, calendars)
  proof undoing.stays_uncovered(trimmed, plan)
  proof rules.assigned_plan_is_right(plan, known, matched, assigned, steps, hire)
  proof rules.assigned_plan_prefers_old_work(plan, known, assigned, steps, hire)
  proof rules.fitting_work_stays(plan, known, steps, hire)
  proof rules.late_work_displaces_nothing(plan, known, stored, steps, hire)
  proof rules.unlisted_work_comes_later(found, plan, known, steps, hire, sources, today)
  proof rules.ended_waits_drop_off(plan, known, steps, hire, sources, today)
  proof rules.open_work_comes_first(plan, known, steps, hire, sources, today)
  proof calendar_rules.closed_days_are_respected(plan, known, steps, calendars, today)
  Adjustment {
    instructions: instructions.between(known, missed_cancels, plan),
    tasks: plan,
    shortfall,
    conflicts: found,
  }
}

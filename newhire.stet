// Plans a new hire's onboarding tasks, and adjusts them when the date, role or office changes.
// src/promises.stet says which rule each of the claims here keeps.

import ./src/almanac { Almanac }
import ./src/calendar { Calendar, Day }
import ./src/calendar_rules
import ./src/catalog { Hire, Template }
import ./src/conflicts { Conflict }
import ./src/instructions { Instruction }
import ./src/ledger { Report, Task }
import ./src/matching
import ./src/problem { Problem }
import ./src/promises { Call }
import ./src/rules
import ./src/shortfalls { Shortfall }
import ./src/timetable { Given }
import ./src/undoing

pub data Adjustment {
  // Every task so far. The service keeps these, and passes them to the next call.
  tasks: List<Task>,
  // What to tell the ticket systems, in order.
  instructions: List<Instruction>,
  // None if the start date can be met.
  shortfall: Shortfall?,
  // What a person has to check, in rising order of the task that's being reversed.
  conflicts: List<Conflict>,
}

// Compares what the hire needs now with the stored tasks, and with what's been reported of them
// since the last call. A new hire has none.
export fn adjust(
  templates: [Template],
  hire: Hire,
  stored: [Task],
  reports: [Report],
  today: Day,
  calendars: [Calendar] = [],
) -> Adjustment fails Problem {
  spec call = Call { templates, hire, stored, reports, today, calendars }
  claim if succeeds { call.is_valid() }
  claim if succeeds { call.orders_right_work(result) }
  claim if succeeds { call.sets_right_dates(result) }
  claim if succeeds { call.keeps_service_told(result) }

  // Check the arguments, and catch up with what has happened.
  steps = catalog.steps_for(templates, hire)
  known = ledger.with_reversals(ledger.record(stored, reports, today), templates)
  missed_cancels = ledger.find_missed_cancels(stored, known)
  almanac = Almanac.of(calendars, templates)
  if calendar.is_missing(hire.start) and not templates.is_empty() { fail :missing_start }

  // Decide what to request, cancel and reverse.
  var plan = copy known
  assigned = matching.assign(edit plan, steps, hire, today)
  spec matched = plan
  matching.keep_only(edit plan, assigned)
  spec trimmed = plan
  undoing.start_reversals(edit plan, today)

  // Give that work its dates.
  workdays = almanac.followed_by(plan, steps, assigned)
  given = Given { known, missed_cancels, steps, assigned, workdays, start: hire.start, today }
  shortfall = timetable.set_dates(edit plan, given)
  listed = conflicts.among(plan)

  spec followed = given.followed()
  proof {
    prove followed == calendar_rules.followed_by(plan, steps, calendars)
    undoing.stays_uncovered(trimmed, plan)
    rules.assigned_plan_is_right(plan, known, matched, assigned, steps, hire)
    rules.assigned_plan_prefers_old_work(plan, known, assigned, steps, hire)
    rules.fitting_work_stays(plan, known, steps, hire)
    rules.late_work_displaces_nothing(plan, known, stored, steps, hire)
    rules.unlisted_work_comes_later(listed, plan, known, steps, hire, followed, today)
    rules.ended_waits_drop_off(plan, known, steps, hire, followed, today)
    rules.open_work_comes_first(plan, known, steps, hire, followed, today)
    calendar_rules.closed_days_are_respected(plan, known, steps, calendars, today)
  }

  orders = instructions.between(known, missed_cancels, plan)
  answer = Adjustment { tasks: plan, instructions: orders, shortfall, conflicts: listed }
  prove rules.tells_of_changes(answer, known, missed_cancels)
  prove rules.warns_of_reversals(answer, stored)
  answer
}

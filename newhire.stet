// Plans a new hire's onboarding tasks, and adjusts them when the date, role or office changes.

import ./src/calendar { Day }
import ./src/catalog { Hire, Step, Template }
import ./src/instructions { Instruction }
import ./src/ledger { Report, Task }
import ./src/matching
import ./src/problem { Problem }
import ./src/timetable { Shortfall }
import ./src/undoing

pub data Adjustment {
  // Every task so far. The service keeps these, and passes them to the next call.
  tasks: List<Task>,
  // What to tell the ticket systems, in order.
  instructions: List<Instruction>,
  // None if the start date can be met.
  shortfall: Shortfall?,
}

// Compares what the hire needs now with the tasks so far, and with what's been reported of them
// since the last call. For a new hire, there are no tasks.
export fn adjust(
  templates: [Template],
  hire: Hire,
  tasks: [Task],
  reports: [Report],
  today: Day,
) -> Adjustment fails Problem {
  replan(catalog.steps_for(templates, hire), hire, ledger.record(tasks, reports, today), today)
}

fn replan(steps: [Step], hire: Hire, known: [Task], today: Day) -> Adjustment fails Problem {
  var tasks = copy known
  assigned = matching.assign(edit tasks, steps, hire, today)
  matching.keep_only(edit tasks, assigned)
  undoing.start_reversals(edit tasks, today)
  shortfall = timetable.set_dates(edit tasks, steps, assigned, hire.start, today)
  Adjustment { instructions: instructions.between(known, tasks), tasks, shortfall }
}

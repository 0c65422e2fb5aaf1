// Plans a new hire's onboarding tasks, and adjusts them when the date, role or office changes.

import ./src/calendar { Day }
import ./src/catalog { Hire, Step, Template }
import ./src/instructions { Action, Instruction }
import ./src/ledger { Report, Task }
import ./src/matching
import ./src/problem { Problem }
import ./src/timetable { Shortfall }
import ./src/undoing

pub data Adjustment {
  // Every task so far. The service keeps these, and passes them to the next call.
  tasks: List<Task>,
  // What to tell the ticket systems, in order.
  instructions: List<Instruction>,
  // None if the start date can be met.
  shortfall: Shortfall?,
}

// Compares what the hire needs now with the tasks so far, and with what's been reported of them
// since the last call. For a new hire, there are no tasks.
export fn adjust(
  templates: [Template],
  hire: Hire,
  tasks: [Task],
  reports: [Report],
  today: Day,
) -> Adjustment fails Problem {
  replan(catalog.steps_for(templates, hire), hire, ledger.record(tasks, reports, today), today)
}

spec fn Adjustment.orders(self, action: Action, id: Int) -> Bool {
  any instruction in @instructions { instruction.action == action and instruction.task == id }
}

fn replan(steps: [Step], hire: Hire, known: [Task], today: Day) -> Adjustment fails Problem {
  proved require ledger.is_layered(known)

  // Each request is for a step that's needed, and that no finished work fits.
  claim if succeeds {
    every id, task in result.tasks {
      if result.orders(:request, id) { matching.is_new_work(task, steps, hire, known) }
    }
  }

  // The hire goes without nothing: each step has a task in the plan, and new tasks are requested.
  claim if succeeds {
    every step in steps {
      any task in result.tasks {
        task.status is :requested | :completed and matching.is_made_for(task, step, hire)
      }
    }
  }

  claim if succeeds {
    every id in known.size..result.tasks.size {
      result.tasks[id].status is :requested
        and result.orders(:request, id)
        and not result.orders(:cancel, id)
    }
  }

  // A task is reversed exactly when it's finished, reversible and out of the plan, and all that was
  // built on it has been cleared away.
  claim if succeeds {
    every id, task in result.tasks {
      result.orders(:reverse, id)
        == (id < known.size
          and known[id].status is :completed | :obsolete
          and known[id].reversal is not none
          and task.status is not :completed
          and undoing.is_uncovered(result.tasks, id))
    }
  }

  // No ticket is forgotten. One that leaves the plan is canceled, and finished work stays on record
  // as finished until it's told to be reversed.
  claim if succeeds {
    result.tasks.size >= known.size and every id, task in known {
      status = result.tasks[id].status
      result.orders(:cancel, id) == (task.status is :requested and status is not :requested)
        and match task.status {
          :requested => status is :requested | :canceling
          :completed | :obsolete => if result.orders(:reverse, id) {
            status is :reversing
          } else {
            status is :completed | :obsolete
          }
          else => status == task.status
        }
    }
  }

  var tasks = copy known
  assigned = matching.assign(edit tasks, steps, hire, today)
  matching.keep_only(edit tasks, assigned)
  undoing.start_reversals(edit tasks, today)
  shortfall = timetable.set_dates(edit tasks, known, steps, assigned, hire.start, today)
  Adjustment { instructions: instructions.between(known, tasks), tasks, shortfall }
}

// The rules about tolerances. Like those in rules.stet, they call none of the code that they judge.

import ./calendar { Calendar, Day }
import ./catalog { Step }
import ./date_rules
import ./instructions
import ./ledger { Schedule, Task }

spec fn is_near(dates: Schedule, planned: Schedule, step: Step) -> Bool {
  planned.begin - step.template.tolerance_days <= dates.begin <= planned.begin
    and planned.due - step.template.tolerance_days <= dates.due <= planned.due
}

// Rules 10 and 11. A task only differs from the plan's if it's an open ticket from an earlier call
// that needs no reschedule, and then just by being early, within its tolerance.
pub spec fn stays_near_plan(
  final: [Task],
  plan: [Task],
  known: [Task],
  missed_cancels: [Bool],
  steps: [Step],
) -> Bool {
  final.size == plan.size and every id, task in final {
    task == Task { ..plan[id], schedule: task.schedule }
      and if task.schedule != plan[id].schedule {
        task.status is :requested
          and id < known.size
          and instructions.still_stands(known[id].schedule, task.schedule, known, missed_cancels)
          and any step in steps {
            step.template.id == task.template and is_near(task.schedule, plan[id].schedule, step)
          }
      }
  }
}

// Whether a ticket was moved by no more than its tolerance, though its waits stand and its old
// dates would have met rules 7 and 9.
pub spec fn is_moved_needlessly(
  id: Int,
  step: Step,
  final: [Task],
  known: [Task],
  missed_cancels: [Bool],
  steps: [Step],
  followed: [Calendar],
  today: Day,
) -> Bool {
  told = known.get(id)?.schedule else return false
  schedule = final.get(id)?.schedule else return false
  kept = Schedule { ..schedule, begin: told.begin, due: told.due }
  kept != schedule
    and is_near(kept, schedule, step)
    and instructions.still_stands(told, kept, known, missed_cancels)
    and date_rules.can_follow(id, kept, step, final, known, steps, followed, today)
}

pub spec fn tolerates_small_slips(
  final: [Task],
  known: [Task],
  missed_cancels: [Bool],
  steps: [Step],
  followed: [Calendar],
  today: Day,
) -> Bool {
  opaque
  every id, task in final {
    every step in steps {
      if task.status is :requested and task.template == step.template.id {
        not is_moved_needlessly(id, step, final, known, missed_cancels, steps, followed, today)
      }
    }
  }
}

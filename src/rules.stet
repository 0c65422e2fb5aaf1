// The rules in NOTES.md, as `adjust` claims them. These call none of the code that they judge, so
// that one slip can't change both. ledger.stet explains `stored`, `known` and `plan`.

part proofs/rules

import /newhire { Adjustment }
import ./calendar { Calendar, Day }
import ./catalog { Hire, Step, Template }
import ./conflicts { Conflict }
import ./date_rules
import ./instructions { Action }
import ./ledger { Report, Task }
import ./matching
import ./undoing

spec fn orders(answer: Adjustment, action: Action, id: Int) -> Bool {
  any instruction in answer.instructions { instruction.action == action and instruction.task == id }
}

spec fn is_planned(task: Task) -> Bool { task.status is :requested | :completed }

// Whether a task is built on work for just the steps that this one depends on.
spec fn has_links_of(task: Task, step: Step, plan: [Task], steps: [Step]) -> Bool {
  every id in task.depends_on {
    any at in step.depends_on { is_work_for(id, at, plan, steps) }
  }
    and every at in step.depends_on {
      any id in task.depends_on { is_work_for(id, at, plan, steps) }
    }
}

spec fn is_work_for(id: Size, at: Size, plan: [Task], steps: [Step]) -> Bool {
  id < plan.size and at < steps.size and plan[id].template == steps[at].template.id
}

// Whether a task is work that's needed now. What it's built on has to be in the plan, or else be
// permanent work that fits, so it doesn't matter which copy of that the plan has.
spec fn fits(task: Task, plan: [Task], steps: [Step], hire: Hire) -> Bool {
  opaque

  decreases task.id

  any step in steps {
    matching.is_made_for(task, step, hire) and has_links_of(task, step, plan, steps)
  }
    and every id in task.depends_on {
      plan.get(id) is some(base)
        and base.id < task.id
        and (is_planned(base) or (matching.stays_good(base) and fits(base, plan, steps, hire)))
    }
}

// Rule 1, for open work as well as finished.
pub spec fn repeats_no_work(answer: Adjustment, known: [Task], steps: [Step], hire: Hire) -> Bool {
  every id, task in answer.tasks {
    if orders(answer, :request, id) {
      not any other in known {
        other.template == task.template
          and other.status is :requested | :completed | :obsolete
          and fits(other, answer.tasks, steps, hire)
      }
    }
  }
}

pub spec fn has_no_duplicates(tasks: [Task]) -> Bool {
  every id, task in tasks {
    every other in 0..id {
      not (is_planned(task) and is_planned(tasks[other]) and task.template == tasks[other].template)
    }
  }
}

// Rule 2.
pub spec fn plans_just_what_is_needed(plan: [Task], steps: [Step], hire: Hire) -> Bool {
  has_no_duplicates(plan)
    and every step in steps {
      any task in plan { is_planned(task) and task.template == step.template.id }
    }
    and every task in plan {
      if is_planned(task) { fits(task, plan, steps, hire) }
    }
}

// Whether a task is open though the same work is finished for good, and nothing done depends on it.
spec fn is_redundant(id: Int, plan: [Task], known: [Task], steps: [Step], hire: Hire) -> Bool {
  task = known.get(id) else return false
  task.status is :requested and not undoing.is_built_upon(known, id) and any other in known {
    other.template == task.template
      and matching.stays_good(other)
      and fits(other, plan, steps, hire)
  }
}

// Rule 1, for a request that went out before the work was known to be finished.
pub spec fn drops_redundant_work(plan: [Task], known: [Task], steps: [Step], hire: Hire) -> Bool {
  every id, task in plan {
    if task.status is :requested { not is_redundant(id, plan, known, steps, hire) }
  }
}

// Any other planned work that still fits is neither canceled nor reversed. By rule 2, the tasks
// from an earlier call have no duplicates.
pub spec fn keeps_what_fits(plan: [Task], known: [Task], steps: [Step], hire: Hire) -> Bool {
  not has_no_duplicates(known) or every id, task in known {
    if is_planned(task)
        and fits(task, plan, steps, hire)
        and not is_redundant(id, plan, known, steps, hire) {
      id < plan.size and plan[id].status == task.status
    }
  }
}

// The new tasks are the ones that are requested, and each records how to undo it.
pub spec fn requests_new_tasks(
  answer: Adjustment,
  known: [Task],
  steps: [Step],
  hire: Hire,
) -> Bool {
  every id, task in answer.tasks {
    orders(answer, :request, id) == (id >= known.size)
      and if id >= known.size {
        task.status is :requested and task.made_for == hire and any step in steps {
          step.template.id == task.template and step.template.reversal == task.reversal
        }
      }
  }
}

// Rule 13, from the service's own arguments.
pub spec fn lacks_no_reversal(plan: [Task], stored: [Task], templates: [Template]) -> Bool {
  every task in plan {
    every template in templates {
      if template.id == task.template and task.reversal is none { template.reversal is none }
    }
  }
    and every id, task in stored {
      id < plan.size and (task.reversal is none or plan[id].reversal == task.reversal)
    }
}

// Rules 3 and 4. A task is reversed exactly when it's finished, reversible and out of the plan, and
// all that was built on it has been cleared away.
pub spec fn reverses_in_order(answer: Adjustment, known: [Task]) -> Bool {
  every id, task in answer.tasks {
    orders(answer, :reverse, id)
      == (id < known.size
        and known[id].status is :completed | :obsolete
        and known[id].reversal is not none
        and task.status is not :completed
        and undoing.is_uncovered(answer.tasks, id))
  }
}

// No ticket is forgotten. One that leaves the plan is canceled, and finished work stays on record
// as finished until it's told to be reversed.
pub spec fn forgets_nothing(answer: Adjustment, known: [Task]) -> Bool {
  answer.tasks.size >= known.size and every id, task in known {
    status = answer.tasks[id].status
    ledger.is_same_work(task, answer.tasks[id])
      and orders(answer, :cancel, id) == (task.status is :requested and status is not :requested)
      and match task.status {
        :requested => status is :requested | :canceling
        :completed | :obsolete => if orders(answer, :reverse, id) {
          status is :reversing
        } else {
          status is :completed | :obsolete
        }
        else => status == task.status
      }
  }
}

// An open ticket, or a reversal from an earlier call, is left alone exactly when its schedule
// stands, less the waits that have ended.
pub spec fn tells_of_changes(answer: Adjustment, known: [Task], missed_cancels: [Bool]) -> Bool {
  every id, task in answer.tasks {
    orders(answer, :reschedule, id)
      == (id < known.size
        and (task.status is :requested or known[id].status is :reversing)
        and not instructions.still_stands(known[id].schedule, task.schedule, known, missed_cancels))
  }
}

// Rule 12, from the service's own tasks. A ticket that waits for canceled work is told when that
// turns out to be finished, so that it doesn't go ahead of the reversal.
pub spec fn warns_of_reversals(answer: Adjustment, stored: [Task]) -> Bool {
  stored.size <= answer.tasks.size and every id, task in answer.tasks {
    every other, was in stored {
      if task.status is :requested
          and task.schedule.waits_for.has(other)
          and was.status is :canceling
          and answer.tasks[other].status is not :canceling {
        orders(answer, :request, id) or orders(answer, :reschedule, id)
      }
    }
  }
}

// Each task gets one instruction at most, and they come in the order of their actions.
pub spec fn instructs_once(answer: Adjustment) -> Bool {
  every at, instruction in answer.instructions {
    instruction.task < answer.tasks.size and every earlier in answer.instructions[..at] {
      earlier.task != instruction.task and Int(earlier.action) <= Int(instruction.action)
    }
  }
}

// Rule 5, from the service's own arguments. A late finisher is reversed now, or waits for what was
// built on it, or is kept because it fits again and has no replacement.
pub spec fn undoes_late_work(
  answer: Adjustment,
  stored: [Task],
  reports: [Report],
  steps: [Step],
  hire: Hire,
) -> Bool {
  every id, task in stored {
    is_late = task.status is :canceling | :canceled and ledger.says(reports, id, :completed)
    id < answer.tasks.size
      and if is_late and answer.tasks[id].reversal is not none {
        match answer.tasks[id].status {
          :reversing => orders(answer, :reverse, id)
          :obsolete => not undoing.is_uncovered(answer.tasks, id)
          :completed => fits(answer.tasks[id], answer.tasks, steps, hire)
            and not any other in stored {
              is_planned(other)
                and other.template == task.template
                and fits(other, answer.tasks, steps, hire)
            }
          else => false
        }
      }
  }
}

spec fn is_conflict(reversing: Int, planned: Int, plan: [Task]) -> Bool {
  undone = plan.get(reversing) else return false
  needed = plan.get(planned) else return false
  undone.status is :reversing
    and undone.reversal?.allows_overlap == false
    and needed.template == undone.template
    and match needed.status {
      :completed => true
      :requested => every other in needed.schedule.waits_for { other != reversing }
      else => false
    }
}

// Rule 8. Just the conflicts are listed, each once, in rising order of the task being reversed.
pub spec fn lists_conflicts(listed: [Conflict], plan: [Task]) -> Bool {
  lists_conflicts_before(plan.size, listed, plan)
}

pub spec fn lists_conflicts_before(end: Size, listed: [Conflict], plan: [Task]) -> Bool {
  every at, conflict in listed {
    conflict.reversing < end
      and is_conflict(conflict.reversing, conflict.planned, plan)
      and every earlier in listed[..at] { earlier.reversing < conflict.reversing }
  }
    and every reversing in 0..end {
      every planned in 0..plan.size {
        if is_conflict(reversing, planned, plan) { listed.has(Conflict { reversing, planned }) }
      }
    }
}

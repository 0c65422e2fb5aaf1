// Finds the reversals that may take away work that the hire needs.

import ./ledger { Task, TaskId }
import ./rules

// A reversal that mustn't overlap the planned task of its template, and yet may.
pub data Conflict { reversing: TaskId, planned: TaskId }

// The tasks must have their final schedules, since an open one may have just been told to wait.
pub fn among(plan: [Task]) -> List<Conflict> {
  proved require rules.has_no_duplicates(plan)
  claim rules.lists_conflicts(result, plan)

  planned_for = planned_by_template(plan)
  var found = List<Conflict>()
  for id, task in plan {
    invariant rules.lists_conflicts_before(id, found, plan)

    if task.status is not :reversing or not task.forbids_overlap() { continue }
    planned = planned_for.get(task.template) else continue

    // A finished task keeps its last schedule, with any waits that it ignored.
    is_waiting = plan[planned].status is :requested and plan[planned].schedule.waits_for.has(id)
    if not is_waiting { found.push(Conflict { reversing: id, planned }) }
  }

  found
}

fn planned_by_template(plan: [Task]) -> Map<Text, TaskId> {
  claim every template, id in result {
    id < plan.size and plan[id].is_in_plan() and plan[id].template == template
  }

  claim every task in plan {
    if task.is_in_plan() { result.has(task.template) }
  }

  var planned = Map<Text, TaskId>()
  for id, task in plan {
    if task.is_in_plan() { planned[task.template] = id }
  }

  planned
}

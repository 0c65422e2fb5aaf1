// Finds the cancels and reversals that have to come before a reversal that's yet to be issued.

part proofs/reversal_order

import ./date_rules
import ./ledger { Task, TaskId }
import ./undoing

// The tasks that are built directly on each task. They're in falling order, which settles a tie
// between two chains.
pub fn dependents_by_task(plan: [Task]) -> List<List<TaskId>> {
  proved require ledger.is_layered(plan)
  claim are_dependents(result, plan) and has_dependents_from(0, result, plan)

  var dependents = List.filled(plan.size, List<TaskId>())
  for id, task in reverse plan {
    for done, dependency in task.depends_on {
      invariant every lower in task.depends_on[..done] { dependents[lower].has(id) }

      dependents[dependency].push(id)
    }
  }

  dependents
}

// What a reversal waits for. The search stops at another waiting reversal, which covers the rest.
pub fn nearest_undoing(id: TaskId, plan: [Task], dependents: [List<TaskId>]) -> List<TaskId> {
  spec links = plan.map(task => task.depends_on)
  proved require are_dependents(dependents, plan) and has_dependents_from(id, dependents, plan)
  claim every other in result {
    undoing.rests_on(links, other, id) and plan[other].is_being_undone()
  }

  claim covers_stack(result, id, plan)

  var queue: List<TaskId> = [id], seen = Set<TaskId>(), next = 0
  while queue.get(next) is some(lower) {
    invariant every at in 1..queue.size { undoing.rests_on(links, queue[at], id) }
    invariant every other in seen { queue.has(other) }
    invariant is_searched(queue[..next], queue, id, plan, dependents)

    next += 1
    if lower != id and plan[lower].awaits_reversal() { continue }
    for done, upper in dependents[lower] {
      invariant every other in dependents[lower][..done] { queue.has(other) }

      if seen.has(upper) { continue }
      proof resting_carries_up(links, upper, lower, id)
      seen.add(upper)
      queue.push(upper)
    }
  }

  proof search_covers_stack(queue, id, plan, dependents)
  queue[1..].filter(other => plan[other].is_being_undone())
}

spec fn are_dependents(dependents: [List<TaskId>], plan: [Task]) -> Bool {
  dependents.size == plan.size and every id, uppers in dependents {
    every upper in uppers { id < upper < plan.size and plan[upper].depends_on.has(id) }
  }
}

spec fn has_dependents_from(from: Int, dependents: [List<TaskId>], plan: [Task]) -> Bool {
  from >= 0 and every upper in from..plan.size {
    every lower in plan[upper].depends_on {
      lower < dependents.size and dependents[lower].has(upper)
    }
  }
}

// Each task that has to be undone first is one of the waits, or comes before a waiting reversal
// that is.
pub spec fn covers_stack(waits: [TaskId], id: TaskId, plan: [Task]) -> Bool {
  opaque
  every upper in 0..plan.size {
    if date_rules.is_undone_before(upper, id, plan) {
      any other in waits {
        other == upper
          or (other < plan.size
            and plan[other].awaits_reversal()
            and date_rules.is_undone_before(upper, other, plan))
      }
    }
  }
}

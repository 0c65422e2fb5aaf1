// Why the search for the nearest work on top of a reversal misses none of it.

part of reversal_order

proof fn resting_carries_up(links: [List<TaskId>], top: Int, upper: Int, lower: Int) {
  require upper == lower or undoing.rests_on(links, upper, lower)
  require 0 <= upper < top < links.size, links[top].has(upper)
  decreases upper - lower
  claim undoing.rests_on(links, top, lower)

  prove every middle in lower + 1..upper + 1 {
    if middle == upper or undoing.rests_on(links, upper, middle) {
      undoing.rests_on(links, top, middle)
    }
  } by {
    if middle != upper { resting_carries_up(links, top, upper, middle) }
  }
}

spec fn is_searched(
  done: [TaskId],
  queue: [TaskId],
  id: TaskId,
  plan: [Task],
  dependents: [List<TaskId>],
) -> Bool {
  every lower in done {
    if lower < min(plan.size, dependents.size)
        and (lower == id or not plan[lower].awaits_reversal()) {
      every upper in dependents[lower] { queue.has(upper) }
    }
  }
}

proof fn search_reaches(
  top: Int,
  lower: TaskId,
  queue: [TaskId],
  id: TaskId,
  plan: [Task],
  dependents: [List<TaskId>],
) {
  spec links = plan.map(task => task.depends_on)

  require has_dependents_from(id, dependents, plan), is_searched(queue, queue, id, plan, dependents)
  require queue.has(lower), lower >= id, undoing.rests_on(links, top, lower)
  decreases top - lower

  claim any other in queue {
    id < other < plan.size
      and (other == top or (plan[other].awaits_reversal() and undoing.rests_on(links, top, other)))
  }

  if lower == id or not plan[lower].awaits_reversal() {
    prove every middle in lower + 1..top + 1 {
      if links[middle].has(lower) and (middle == top or undoing.rests_on(links, top, middle)) {
        any other in queue {
          id < other < plan.size
            and (other == top
              or (plan[other].awaits_reversal() and undoing.rests_on(links, top, other)))
        }
      }
    } by {
      if middle != top { search_reaches(top, middle, queue, id, plan, dependents) }
    }
  }
}

proof fn search_covers_stack(
  queue: [TaskId],
  id: TaskId,
  plan: [Task],
  dependents: [List<TaskId>],
) {
  require has_dependents_from(id, dependents, plan), is_searched(queue, queue, id, plan, dependents)
  require queue.first() == id, every other in queue[1..] { other < plan.size }

  spec waits = queue[1..].filter(other => plan[other].is_being_undone())

  claim covers_stack(waits, id, plan)

  prove every upper in 0..plan.size {
    if date_rules.is_undone_before(upper, id, plan) {
      any other in waits {
        other == upper
          or (other < plan.size
            and plan[other].awaits_reversal()
            and date_rules.is_undone_before(upper, other, plan))
      }
    }
  } by {
    search_reaches(upper, id, queue, id, plan, dependents)
  }
}

// Decides which finished work to reverse now.

import ./calendar { Day }
import ./ledger { Schedule, Task, TaskId }

// Whether one task is built on another, directly or through others. `links` has each task's
// dependencies.
pub spec fn rests_on(links: [List<TaskId>], upper: Int, lower: Int) -> Bool {
  decreases upper - lower

  0 <= lower < upper < links.size and any middle in lower + 1..upper + 1 {
    links[middle].has(lower) and (middle == upper or rests_on(links, upper, middle))
  }
}

// Whether any task that's built on this one, at any depth, was ever finished.
pub spec fn is_built_upon(tasks: [Task], id: Int) -> Bool {
  opaque
  links = tasks.map(task => task.depends_on)
  any upper in 0..tasks.size {
    rests_on(links, upper, id) and tasks[upper].status is not :requested | :canceling | :canceled
  }
}

// There's nothing more to cancel or reverse of this task.
spec fn is_cleared(task: Task) -> Bool {
  task.status is :canceled | :reversed or (task.status is :obsolete and task.reversal is none)
}

// Whether every task that's built on this one, at any depth, has been cleared away.
pub spec fn is_uncovered(tasks: [Task], id: Int) -> Bool {
  links = tasks.map(task => task.depends_on)
  every upper in 0..tasks.size {
    if rests_on(links, upper, id) { is_cleared(tasks[upper]) }
  }
}

// Issuing a reversal or setting a date clears nothing away.
pub proof fn stays_uncovered(before: [Task], after: [Task]) {
  require after.size == before.size and every id, task in before {
    after[id].depends_on == task.depends_on and is_cleared(after[id]) == is_cleared(task)
  }

  claim every id in 0..before.size { is_uncovered(after, id) == is_uncovered(before, id) }
}

spec fn is_under_mark(id: Int, tasks: [Task], is_marked: [Bool]) -> Bool {
  links = tasks.map(task => task.depends_on)
  any upper in 0..is_marked.size { rests_on(links, upper, id) and is_marked[upper] }
}

// The flags are right as far as the tasks from `from` on have a say.
spec fn is_flagged_from(from: Int, tasks: [Task], is_marked: [Bool], is_under: [Bool]) -> Bool {
  from >= 0
    and is_marked.size == tasks.size
    and is_under.size == tasks.size
    and every id in 0..tasks.size {
      is_under[id] == any upper in from..tasks.size {
        tasks[upper].depends_on.has(id) and (is_under[upper] or is_marked[upper])
      }
    }
}

proof fn flags_reach_any_depth(tasks: [Task], is_marked: [Bool], is_under: [Bool], id: Int) {
  require ledger.is_layered(tasks), is_flagged_from(0, tasks, is_marked, is_under)
  require 0 <= id < tasks.size
  decreases tasks.size - id
  claim is_under[id] == is_under_mark(id, tasks, is_marked)

  prove every middle in id + 1..tasks.size {
    is_under[middle] == is_under_mark(middle, tasks, is_marked)
  } by {
    flags_reach_any_depth(tasks, is_marked, is_under, middle)
  }
}

// Flags each task that a marked one is built on. That can be through other tasks, even ones that
// were canceled or can't be reversed.
fn find_under(tasks: [Task], is_marked: [Bool]) -> List<Bool> {
  proved require ledger.is_layered(tasks) and is_marked.size == tasks.size
  claim result.size == tasks.size
  claim every id in 0..tasks.size { result[id] == is_under_mark(id, tasks, is_marked) }

  var is_under = List.filled(tasks.size, false)
  for id in reverse 0..tasks.size {
    // Dependents have higher ids, so a task's own flag is final by the time that it's reached.
    invariant is_flagged_from(id, tasks, is_marked, is_under)

    if is_under[id] or is_marked[id] {
      spec before = is_under
      for at, dependency in tasks[id].depends_on {
        invariant every other in 0..tasks.size {
          is_under[other] == (before[other] or tasks[id].depends_on[..at].has(other))
        }

        is_under[dependency] = true
      }
    }
  }

  prove every id in 0..tasks.size { is_under[id] == is_under_mark(id, tasks, is_marked) } by {
    flags_reach_any_depth(tasks, is_marked, is_under, id)
  }

  is_under
}

// Flags each task that has had work finished on top of it.
pub fn find_built_upon(tasks: [Task]) -> List<Bool> {
  proved require ledger.is_layered(tasks)
  claim result.size == tasks.size
  claim every id in 0..tasks.size { result[id] == is_built_upon(tasks, id) }

  find_under(tasks, tasks.map(task => task.is_finished() or task.status is :reversing | :reversed))
}

// Starts to reverse the obsolete work that nothing holds. The rest waits for a later call.
pub fn start_reversals(edit plan: List<Task>, today: Day) {
  proved require ledger.is_layered(plan)
  claim plan.size == (old plan).size
  claim every id, task in old plan { ledger.is_same_work(task, plan[id]) }
  claim every id, task in old plan {
    plan[id].status
      == if task.awaits_reversal() and is_uncovered(old plan, id) {
        ledger.Status.reversing
      } else {
        task.status
      }
  }

  claim every id, task in old plan {
    plan[id].schedule
      == if plan[id].status == task.status {
        task.schedule
      } else {
        Schedule { begin: today, due: today }
      }
  }

  is_held = find_under(plan, plan.map(task => task.is_in_plan() or task.is_being_undone()))
  for id in 0..plan.size {
    if plan[id].awaits_reversal() and not is_held[id] {
      plan[id].status = :reversing
      plan[id].schedule = Schedule { begin: today, due: today }
    }
  }
}

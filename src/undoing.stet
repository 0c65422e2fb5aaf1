// Decides which finished work to reverse now.

import ./calendar { Day }
import ./ledger { Schedule, Task, TaskId }

// Whether one task is built on another, directly or through others. `links` has each task's
// dependencies.
pub spec fn rests_on(links: [List<TaskId>], upper: Int, lower: Int) -> Bool {
  decreases upper - lower

  0 <= lower < upper < links.size and any middle in lower + 1..upper + 1 {
    links[middle].has(lower) and (middle == upper or rests_on(links, upper, middle))
  }
}

// Whether any task that's built on this one, at any depth, was ever finished.
pub spec fn is_built_upon(tasks: [Task], id: Int) -> Bool {
  opaque
  links = tasks.map(task => task.depends_on)
  any upper in 0..tasks.size {
    rests_on(links, upper, id) and tasks[upper].status is not :requested | :canceling | :canceled
  }
}

// There's nothing more to cancel or reverse of this task.
spec fn is_cleared(task: Task) -> Bool {
  task.status is :canceled | :reversed or (task.status is :obsolete and task.reversal is none)
}

// Whether every task that's built on this one, at any depth, has been cleared away.
pub spec fn is_uncovered(tasks: [Task], id: Int) -> Bool {
  links = tasks.map(task => task.depends_on)
  every upper in 0..tasks.size {
    if rests_on(links, upper, id) { is_cleared(tasks[upper]) }
  }
}

// Issuing a reversal or setting a date clears nothing away.
pub proof fn stays_uncovered(before: [Task], after: [Task]) {
  require after.size == before.size and every id, task in before {
    after[id].depends_on == task.depends_on and is_cleared(after[id]) == is_cleared(task)
  }

  claim every id in 0..before.size { is_uncovered(after, id) == is_uncovered(before, id) }

  prove after.map(task => task.depends_on) == before.map(task => task.depends_on)
}

// The flags are right as far as the tasks from `from` on have a say.
spec fn is_flagged_from(from: Int, tasks: [Task], is_held: [Bool]) -> Bool {
  from >= 0 and is_held.size == tasks.size and every id in 0..tasks.size {
    is_held[id] == any upper in from..tasks.size {
      tasks[upper].depends_on.has(id) and (is_held[upper] or not is_cleared(tasks[upper]))
    }
  }
}

proof fn flags_reach_any_depth(tasks: [Task], is_held: [Bool], id: Int) {
  require ledger.is_layered(tasks), is_flagged_from(0, tasks, is_held), 0 <= id < tasks.size
  decreases tasks.size - id
  claim is_held[id] == not is_uncovered(tasks, id)

  prove every middle in id + 1..tasks.size {
    is_held[middle] == not is_uncovered(tasks, middle)
  } by {
    flags_reach_any_depth(tasks, is_held, middle)
  }
}

// Flags each task that still has work on top of it. That can be through other tasks, even ones
// that were canceled or can't be reversed.
fn find_held(tasks: [Task]) -> List<Bool> {
  proved require ledger.is_layered(tasks)
  claim is_flagged_from(0, tasks, result)

  var is_held = List.filled(tasks.size, false)
  for id in reverse 0..tasks.size {
    // Dependents have higher ids, so a task's own flag is final by the time that it's reached.
    invariant is_flagged_from(id, tasks, is_held)

    if is_held[id] or tasks[id].is_in_plan() or tasks[id].is_being_undone() {
      spec before = is_held
      for at, dependency in tasks[id].depends_on {
        invariant every other in 0..tasks.size {
          is_held[other] == (before[other] or tasks[id].depends_on[..at].has(other))
        }

        is_held[dependency] = true
      }
    }
  }

  is_held
}

// Starts to reverse the obsolete work that nothing holds. The rest waits for a later call.
pub fn start_reversals(edit tasks: List<Task>, today: Day) {
  proved require ledger.is_layered(tasks)
  claim tasks.size == (old tasks).size
  claim every id, task in old tasks { ledger.is_same_work(task, tasks[id]) }
  claim every id, task in old tasks {
    tasks[id].status
      == if task.awaits_reversal() and is_uncovered(old tasks, id) {
        ledger.Status.reversing
      } else {
        task.status
      }
  }

  claim every id, task in old tasks {
    tasks[id].schedule
      == if tasks[id].status == task.status {
        task.schedule
      } else {
        Schedule { begin: today, due: today }
      }
  }

  is_held = find_held(tasks)
  prove every id in 0..tasks.size { is_held[id] == not is_uncovered(tasks, id) } by {
    flags_reach_any_depth(tasks, is_held, id)
  }

  for id in 0..tasks.size {
    if tasks[id].awaits_reversal() and not is_held[id] {
      tasks[id].status = :reversing
      tasks[id].schedule = Schedule { begin: today, due: today }
    }
  }
}

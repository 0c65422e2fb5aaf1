// Compares what's needed with what's done or underway, and decides what to keep, add and drop.

part proofs/matching

import ./calendar { Day }
import ./catalog { Hire, Step, Template }
import ./ledger { Schedule, Status, Task, TaskId }

// Whether this is the work that the template calls for now, on top of the given tasks.
fn fits(task: Task, template: Template, hire: Hire, depends_on: [TaskId]) -> Bool {
  task.template == template.id
    and (not template.tied_to.role or task.made_for.role == hire.role)
    and (not template.tied_to.office or task.made_for.office == hire.office)
    and (not template.tied_to.start or task.made_for.start == hire.start)
    and task.depends_on == depends_on
}

// A task in the plan comes first, so that one that finishes late can't displace its replacement.
fn task_to_keep(tasks: [Task], template: Template, hire: Hire, depends_on: [TaskId]) -> TaskId? {
  tasks.find_where(task => task.is_in_plan() and fits(task, template, hire, depends_on))
    else tasks.find_last_where(
      task => task.is_finished() and fits(task, template, hire, depends_on)
    )
}

// Finished work that can't be reversed is permanent. It stays good even while it's out of the plan.
pub spec fn stays_good(task: Task) -> Bool {
  task.status is :completed | :obsolete and task.reversal is none
}

// Whether a task was made for this step, as the hire now stands.
pub spec fn is_made_for(task: Task, step: Step, hire: Hire) -> Bool {
  ties = step.template.tied_to
  is_outdated = (ties.role and task.made_for.role != hire.role)
    or (ties.office and task.made_for.office != hire.office)
    or (ties.start and task.made_for.start != hire.start)
  task.template == step.template.id and not is_outdated
}

// Whether a task was made for this step, on top of the tasks that its dependencies were assigned.
pub spec fn matches(task: Task, step: Step, assigned: [TaskId], hire: Hire) -> Bool {
  opaque
  is_made_for(task, step, hire) and every id: TaskId {
    task.depends_on.has(id)
      == any at in step.depends_on { at < assigned.size and assigned[at] == id }
  }
}

// Each of the first steps has a task that matches it, and hasn't been canceled or reversed.
pub spec fn is_assignment(assigned: [TaskId], tasks: [Task], steps: [Step], hire: Hire) -> Bool {
  assigned.size <= steps.size and every at, id in assigned {
    id < tasks.size
      and tasks[id].status is :requested | :completed | :obsolete
      and matches(tasks[id], steps[at], assigned, hire)
  }
}

// Planned work comes before other finished work, and that before new work.
spec fn outranks(task: Task, id: TaskId, known: [Task]) -> Bool {
  match task.status {
    :requested | :completed => id >= known.size or known[id].status is not :requested | :completed
    :obsolete => id >= known.size
    else => false
  }
}

pub spec fn reuses_work(assigned: [TaskId], known: [Task], steps: [Step], hire: Hire) -> Bool {
  assigned.size <= steps.size and every at, id in assigned {
    every task in known {
      not (outranks(task, id, known) and matches(task, steps[at], assigned, hire))
    }
  }
}

spec fn only_adds_requests(known: [Task], tasks: [Task], steps: [Step], hire: Hire) -> Bool {
  known.is_prefix_of(tasks) and every id in known.size..tasks.size {
    tasks[id].status is :requested and tasks[id].made_for == hire and any step in steps {
      step.template.id == tasks[id].template and step.template.reversal == tasks[id].reversal
    }
  }
}

// The tasks that a step's work has to be built on. Sorting makes the templates' order irrelevant.
fn dependencies(step: Step, assigned: [TaskId]) -> List<TaskId> {
  proved require catalog.is_rising(step.depends_on) and assigned.all_distinct(id => id)
  claim catalog.is_rising(result)
  claim every id: TaskId {
    result.has(id) == any at in step.depends_on { at < assigned.size and assigned[at] == id }
  }

  step.depends_on.map(position => assigned[position]).sorted()
}

// Returns the task for each step, and adds those that are missing. They have yet to be scheduled.
pub fn assign(edit tasks: List<Task>, steps: [Step], hire: Hire, today: Day) -> List<TaskId> {
  proved require ledger.is_intact(tasks) and catalog.is_ordered(steps)
  claim only_adds_requests(old tasks, tasks, steps, hire) and ledger.is_intact(tasks)
  claim result.size == steps.size and is_assignment(result, tasks, steps, hire)
  claim reuses_work(result, old tasks, steps, hire)
  claim every id in (old tasks).size..tasks.size { result.has(id) }

  var assigned = List<TaskId>()
  for done, step in steps {
    invariant assigned.size == done
    invariant only_adds_requests(old tasks, tasks, steps[..done], hire)
    invariant is_assignment(assigned, tasks, steps, hire)

    // A step only depends on earlier ones, so no later choice can spoil an earlier one.
    invariant reuses_work(assigned, old tasks, steps, hire)

    depends_on = dependencies(step, assigned)
    prove every task in tasks {
      fits(task, step.template, hire, depends_on) == matches(task, step, assigned, hire)
    } by {
      rising_lists_agree(task.depends_on, depends_on)
    }

    spec earlier = assigned
    if task_to_keep(tasks, step.template, hire, depends_on) is some(id) {
      assigned.push(id)
    } else {
      assigned.push(tasks.size)
      tasks.push(Task {
        id: tasks.size,
        template: step.template.id,
        made_for: hire,
        depends_on,
        reversal: step.template.reversal,
        status: :requested,
        schedule: Schedule { begin: today, due: today },
      })
    }

    proof later_steps_change_no_match(earlier, assigned, steps, hire)
  }

  assigned
}

table status_in_plan(status: Status, is_needed: Bool) -> Status {
  :requested | false => :canceling
  :completed | false => :obsolete
  :obsolete  | true  => :completed
  _          | _     => status
}

// Leaves just the assigned tasks in the plan.
pub fn keep_only(edit tasks: List<Task>, assigned: [TaskId]) {
  claim tasks.size == (old tasks).size
  claim every id, task in old tasks {
    tasks[id] == Task { ..task, status: status_in_plan(task.status, assigned.has(id)) }
  }

  needed = Set.of(assigned)
  for id in 0..tasks.size {
    tasks[id].status = status_in_plan(tasks[id].status, needed.has(id))
  }
}

// Compares what's needed with what's done or underway, and decides what to keep, add and drop.

import ./calendar { Day }
import ./catalog { Hire, Step, Template }
import ./ledger { Schedule, Status, Task, TaskId }

// Whether this is the work that the template calls for now, on top of the given tasks.
fn fits(task: Task, template: Template, hire: Hire, depends_on: [TaskId]) -> Bool {
  task.template == template.id
    and (not template.tied_to.role or task.made_for.role == hire.role)
    and (not template.tied_to.office or task.made_for.office == hire.office)
    and (not template.tied_to.start or task.made_for.start == hire.start)
    and task.depends_on == depends_on
}

// A task in the plan comes first, so that one that finishes late can't displace its replacement.
fn task_to_keep(tasks: [Task], template: Template, hire: Hire, depends_on: [TaskId]) -> TaskId? {
  tasks.find_where(task => task.is_in_plan() and fits(task, template, hire, depends_on))
    else tasks.find_last_where(
      task => task.is_finished() and fits(task, template, hire, depends_on)
    )
}

// Whether a task was made for this step, as the hire now stands.
pub spec fn is_made_for(task: Task, step: Step, hire: Hire) -> Bool {
  ties = step.template.tied_to
  is_outdated = (ties.role and task.made_for.role != hire.role)
    or (ties.office and task.made_for.office != hire.office)
    or (ties.start and task.made_for.start != hire.start)
  task.template == step.template.id and not is_outdated
}

// Whether some step calls for this task, and no finished work would do in its place.
pub spec fn is_new_work(task: Task, steps: [Step], hire: Hire, known: [Task]) -> Bool {
  any step in steps {
    is_made_for(task, step, hire) and not any other in known {
      other.status is :completed | :obsolete
        and is_made_for(other, step, hire)
        and other.depends_on == task.depends_on
    }
  }
}

spec fn only_adds_new_work(known: [Task], tasks: [Task], steps: [Step], hire: Hire) -> Bool {
  known.is_prefix_of(tasks) and every id in known.size..tasks.size {
    tasks[id].status is :requested and is_new_work(tasks[id], steps, hire, known)
  }
}

spec fn can_serve(id: TaskId, tasks: [Task], step: Step, hire: Hire) -> Bool {
  id < tasks.size
    and tasks[id].status is :requested | :completed | :obsolete
    and is_made_for(tasks[id], step, hire)
}

// Returns the task for each step, and adds those that are missing. They have yet to be scheduled.
pub fn assign(edit tasks: List<Task>, steps: [Step], hire: Hire, today: Day) -> List<TaskId> {
  claim only_adds_new_work(old tasks, tasks, steps, hire)
  claim if ledger.is_layered(old tasks) { ledger.is_layered(tasks) }
  claim result.size == steps.size
  claim every id in (old tasks).size..tasks.size { result.has(id) }
  claim every at, id in result { can_serve(id, tasks, steps[at], hire) }

  var assigned = List<TaskId>()
  for done, step in steps {
    invariant assigned.size == done
    invariant every at, id in assigned { can_serve(id, tasks, steps[at], hire) }

    depends_on = step.depends_on.map(position => assigned[position]).sorted()
    if task_to_keep(tasks, step.template, hire, depends_on) is some(id) {
      assigned.push(id)
    } else {
      assigned.push(tasks.size)
      tasks.push(Task {
        id: tasks.size,
        template: step.template.id,
        made_for: hire,
        depends_on,
        reversal: step.template.reversal,
        status: :requested,
        schedule: Schedule { begin: today, due: today },
      })
    }
  }

  assigned
}

table status_in_plan(status: Status, is_needed: Bool) -> Status {
  :requested | false => :canceling
  :completed | false => :obsolete
  :obsolete  | true  => :completed
  _          | _     => status
}

// Leaves just the assigned tasks in the plan.
pub fn keep_only(edit tasks: List<Task>, assigned: [TaskId]) {
  claim tasks.size == (old tasks).size
  claim every id, task in old tasks {
    tasks[id] == Task { ..task, status: status_in_plan(task.status, assigned.has(id)) }
  }

  needed = Set.of(assigned)
  for id in 0..tasks.size {
    tasks[id].status = status_in_plan(tasks[id].status, needed.has(id))
  }
}

// Compares what's needed with what's done or underway, and decides what to keep, add and drop.

import ./calendar { Day }
import ./catalog { Hire, Step, Template }
import ./ledger { Schedule, Status, Task, TaskId }

// Whether this is the work that the template calls for now, on top of the given tasks.
fn fits(task: Task, template: Template, hire: Hire, depends_on: [TaskId]) -> Bool {
  task.template == template.id
    and (not template.tied_to.role or task.made_for.role == hire.role)
    and (not template.tied_to.office or task.made_for.office == hire.office)
    and (not template.tied_to.start or task.made_for.start == hire.start)
    and task.depends_on == depends_on
}

// A task in the plan comes first, so that one that finishes late can't displace its replacement.
fn task_to_keep(tasks: [Task], template: Template, hire: Hire, depends_on: [TaskId]) -> TaskId? {
  tasks.find_where(task => task.is_in_plan() and fits(task, template, hire, depends_on))
    else tasks.find_last_where(
      task => task.is_finished() and fits(task, template, hire, depends_on)
    )
}

// Returns the task for each step, and adds those that are missing. They have yet to be scheduled.
pub fn assign(edit tasks: List<Task>, steps: [Step], hire: Hire, today: Day) -> List<TaskId> {
  var assigned = List<TaskId>()
  for step in steps {
    depends_on = step.depends_on.map(position => assigned[position]).sorted()
    if task_to_keep(tasks, step.template, hire, depends_on) is some(id) {
      assigned.push(id)
    } else {
      assigned.push(tasks.size)
      tasks.push(Task {
        id: tasks.size,
        template: step.template.id,
        made_for: hire,
        depends_on,
        reversal: step.template.reversal,
        status: :requested,
        schedule: Schedule { begin: today, due: today },
      })
    }
  }

  assigned
}

table status_in_plan(status: Status, is_needed: Bool) -> Status {
  :requested | false => :canceling
  :completed | false => :obsolete
  :obsolete  | true  => :completed
  _          | _     => status
}

// Leaves just the assigned tasks in the plan.
pub fn keep_only(edit tasks: List<Task>, assigned: [TaskId]) {
  needed = Set.of(assigned)
  for id in 0..tasks.size {
    tasks[id].status = status_in_plan(tasks[id].status, needed.has(id))
  }
}

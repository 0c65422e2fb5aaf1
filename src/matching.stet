// Compares what's needed with what's done or underway, and decides what to keep, add and drop.

part proofs/matching

import ./calendar { Day }
import ./catalog { Hire, Step }
import ./ledger { Schedule, Status, Task, TaskId }
import ./undoing

// The tasks that other work may be built on, each with the position of the step that it's for.
type Bases = Map<TaskId, Size>

// Whether this is the work that the step calls for now, on top of a base for each dependency.
fn fits(task: Task, step: Step, hire: Hire, bases: Bases) -> Bool {
  claim result == fits_on_bases(task, step, hire, bases)

  template = step.template
  is_current = task.template == template.id
    and (not template.tied_to.role or task.made_for.role == hire.role)
    and (not template.tied_to.office or task.made_for.office == hire.office)
    and (not template.tied_to.start or task.made_for.start == hire.start)
    and task.depends_on.all(id => bases.has(id))
  if not is_current { return false }

  positions = task.depends_on.map(id => bases[id])
  prove every id in task.depends_on { positions.has(bases[id]) }
  Set.of(positions) == Set.of(step.depends_on)
}

// Each list is in rising order.
fn ids_by_template(tasks: [Task]) -> Map<Text, List<TaskId>> {
  claim lists_by_template(result, tasks, tasks.size)

  var ids = Map<Text, List<TaskId>>()
  for id, task in tasks {
    invariant lists_by_template(ids, tasks, id)

    ids.get_or_insert(task.template, []).push(id)
  }

  ids
}

fn tasks_that_fit(
  by_template: Map<Text, List<TaskId>>,
  tasks: [Task],
  step: Step,
  hire: Hire,
  bases: Bases,
) -> List<TaskId> {
  claim every id: TaskId {
    result.has(id)
      == (is_listed(id, step.template.id, by_template)
        and id < tasks.size
        and fits_on_bases(tasks[id], step, hire, bases))
  }

  candidates = by_template.get(step.template.id) else return []
  var fitting = List<TaskId>()
  for done, id in candidates {
    invariant every other: TaskId {
      fitting.has(other)
        == (candidates[..done].has(other)
          and other < tasks.size
          and fits_on_bases(tasks[other], step, hire, bases))
    }

    if fits(tasks[id], step, hire, bases) { fitting.push(id) }
  }

  fitting
}

// A task in the plan comes first, so that one that finishes late is reversed and its replacement
// goes on. But if the late one is permanent, an open replacement would only do the work again. That
// gives way, unless finished work would go with it.
fn task_to_keep(fitting: [TaskId], tasks: [Task], is_built_upon: [Bool]) -> TaskId? {
  planned = fitting.first_where(id => tasks[id].is_in_plan())
    else return fitting.last_where(id => tasks[id].is_finished())
  if tasks[planned].is_finished() or is_built_upon[planned] { return planned }
  fitting.last_where(id => tasks[id].is_permanent()) else planned
}

// Finished work that can't be reversed is permanent. It stays good even while it's out of the plan.
pub spec fn stays_good(task: Task) -> Bool {
  task.status is :completed | :obsolete and task.reversal is none
}

// Whether a task was made for this step, as the hire now stands.
pub spec fn is_made_for(task: Task, step: Step, hire: Hire) -> Bool {
  ties = step.template.tied_to
  is_outdated = (ties.role and task.made_for.role != hire.role)
    or (ties.office and task.made_for.office != hire.office)
    or (ties.start and task.made_for.start != hire.start)
  task.template == step.template.id and not is_outdated
}

// Whether a task was made for the step at this position, on top of good work for each dependency.
pub spec fn matches(
  task: Task,
  at: Int,
  assigned: [TaskId],
  known: [Task],
  steps: [Step],
  hire: Hire,
) -> Bool {
  opaque

  decreases (at, 0)

  step = steps.get(at) else return false
  is_made_for(task, step, hire)
    and every id in task.depends_on {
      any below in step.depends_on {
        below < at and is_base(id, below, assigned, known, steps, hire)
      }
    }
    and every below in step.depends_on {
      below < at and any id in task.depends_on { is_base(id, below, assigned, known, steps, hire) }
    }
}

// Work may be built on the task that a step was assigned, or on a permanent copy of it.
pub spec fn is_base(
  id: TaskId,
  at: Int,
  assigned: [TaskId],
  known: [Task],
  steps: [Step],
  hire: Hire,
) -> Bool {
  opaque

  decreases (at, 1)

  0 <= at < assigned.size
    and (assigned[at] == id
      or (id < known.size
        and stays_good(known[id])
        and matches(known[id], at, assigned, known, steps, hire)))
}

// Each of the first steps has a task that matches it, and hasn't been canceled or reversed.
pub spec fn is_assignment(
  assigned: [TaskId],
  plan: [Task],
  known: [Task],
  steps: [Step],
  hire: Hire,
) -> Bool {
  assigned.size <= steps.size and every at, id in assigned {
    id < plan.size
      and plan[id].status is :requested | :completed | :obsolete
      and plan[id].template == steps[at].template.id
      and matches(plan[id], at, assigned, known, steps, hire)
  }
}

// Whether a task is open, and could be canceled without losing any finished work.
pub spec fn is_dispensable(id: Int, known: [Task]) -> Bool {
  0 <= id < known.size and known[id].status is :requested and not undoing.is_built_upon(known, id)
}

// Planned work comes before other finished work, and that before new work. But permanent work comes
// before a dispensable task.
pub spec fn outranks(rival: Int, id: Int, known: [Task]) -> Bool {
  opaque
  task = known.get(rival) else return false
  chosen = known.get(id) else return task.status is :requested | :completed | :obsolete
  if chosen.status is :requested | :completed {
    stays_good(task) and is_dispensable(id, known)
  } else {
    task.status is :requested | :completed
      and not (stays_good(chosen) and any other in 0..known.size {
        known[other].template == task.template and is_dispensable(other, known)
      })
  }
}

pub spec fn reuses_work(assigned: [TaskId], known: [Task], steps: [Step], hire: Hire) -> Bool {
  assigned.size <= steps.size and every at, id in assigned {
    every rival, task in known {
      not (outranks(rival, id, known) and matches(task, at, assigned, known, steps, hire))
    }
  }
}

spec fn only_adds_requests(known: [Task], plan: [Task], steps: [Step], hire: Hire) -> Bool {
  known.is_prefix_of(plan) and every id in known.size..plan.size {
    plan[id].status is :requested and plan[id].made_for == hire and any step in steps {
      step.template.id == plan[id].template and step.template.reversal == plan[id].reversal
    }
  }
}

// The tasks that a step's new work is built on. Sorting makes the templates' order irrelevant.
fn dependencies(step: Step, assigned: [TaskId]) -> List<TaskId> {
  proved require catalog.is_rising(step.depends_on) and assigned.all_distinct(id => id)
  claim catalog.is_rising(result)
  claim every id: TaskId {
    result.has(id) == any at in step.depends_on { at < assigned.size and assigned[at] == id }
  }

  step.depends_on.map(position => assigned[position]).sorted()
}

// Returns the task for each step, and adds those that are missing. They have yet to be scheduled.
pub fn assign(edit plan: List<Task>, steps: [Step], hire: Hire, today: Day) -> List<TaskId> {
  proved require ledger.is_intact(plan) and catalog.is_ordered(steps)
  claim only_adds_requests(old plan, plan, steps, hire) and ledger.is_intact(plan)
  claim result.size == steps.size and is_assignment(result, plan, old plan, steps, hire)
  claim reuses_work(result, old plan, steps, hire)
  claim every id in (old plan).size..plan.size { result.has(id) }

  is_built_upon = undoing.find_built_upon(plan)
  by_template = ids_by_template(plan)
  var assigned = List<TaskId>(), bases: Bases = Map()
  for done, step in steps {
    invariant assigned.size == done and ledger.is_intact(plan)
    invariant only_adds_requests(old plan, plan, steps[..done], hire)
    invariant is_assignment(assigned, plan, old plan, steps, hire)

    // A step only depends on earlier ones, so no later choice can spoil an earlier one.
    invariant reuses_work(assigned, old plan, steps, hire)
    invariant lists_bases(bases, assigned, old plan, steps, hire)

    fitting = tasks_that_fit(by_template, plan, step, hire, bases)
    prove every id: TaskId {
      fitting.has(id)
        == (id < (old plan).size and matches((old plan)[id], done, assigned, old plan, steps, hire))
    }

    spec earlier = assigned
    spec earlier_bases = bases
    if task_to_keep(fitting, plan, is_built_upon) is some(id) {
      assigned.push(id)
    } else {
      plan.push(Task {
        id: plan.size,
        template: step.template.id,
        made_for: hire,
        depends_on: dependencies(step, assigned),
        reversal: step.template.reversal,
        status: :requested,
        schedule: Schedule { begin: today, due: today },
      })

      proof new_work_matches(plan[plan.size - 1], assigned, old plan, steps, hire)
      assigned.push(plan.size - 1)
    }

    prove every rival in fitting { not outranks(rival, assigned[done], old plan) }
    bases[assigned[done]] = done
    for seen, id in fitting {
      invariant every other: TaskId {
        if other == assigned[done] or (fitting[..seen].has(other) and stays_good(plan[other])) {
          bases.get(other) == done
        } else {
          bases.get(other) == earlier_bases.get(other)
        }
      }

      if plan[id].is_permanent() { bases[id] = done }
    }

    proof later_steps_change_no_match(done, earlier, assigned, old plan, steps, hire)
    prove is_assignment(assigned, plan, old plan, steps, hire)
    proof bases_grow(earlier_bases, bases, earlier, assigned, plan, old plan, steps, hire)
  }

  assigned
}

// Whether the planned tasks are just those that were assigned to the steps.
pub spec fn is_plan(assigned: [TaskId], plan: [Task], steps: [Step]) -> Bool {
  catalog.is_ordered(steps)
    and assigned.size == steps.size
    and every at, id in assigned {
      id < plan.size and plan[id].template == steps[at].template.id
    }
    and every id, task in plan { task.is_in_plan() == assigned.has(id) }
}

table status_in_plan(status: Status, is_needed: Bool) -> Status {
  :requested | false => :canceling
  :completed | false => :obsolete
  :obsolete  | true  => :completed
  _          | _     => status
}

// Leaves just the assigned tasks in the plan.
pub fn keep_only(edit plan: List<Task>, assigned: [TaskId]) {
  claim plan.size == (old plan).size
  claim every id, task in old plan {
    plan[id] == Task { ..task, status: status_in_plan(task.status, assigned.has(id)) }
  }

  needed = Set.of(assigned)
  for id in 0..plan.size {
    plan[id].status = status_in_plan(plan[id].status, needed.has(id))
  }
}

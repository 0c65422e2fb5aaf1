// Why looking up each dependency among the bases finds just the tasks that match.

part of matching

spec fn is_listed(id: TaskId, template: Text, by_template: Map<Text, List<TaskId>>) -> Bool {
  by_template.get(template) is some(ids) and ids.has(id)
}

spec fn lists_by_template(by_template: Map<Text, List<TaskId>>, tasks: [Task], done: Int) -> Bool {
  done <= tasks.size and every template: Text {
    every id: TaskId {
      is_listed(id, template, by_template) == (id < done and tasks[id].template == template)
    }
  }
}

spec fn fits_on_bases(task: Task, step: Step, hire: Hire, bases: Bases) -> Bool {
  opaque
  is_made_for(task, step, hire)
    and every id in task.depends_on { bases.get(id) is some(at) and step.depends_on.has(at) }
    and every at in step.depends_on {
      any id in task.depends_on { bases.get(id) == at }
    }
}

spec fn lists_bases(
  bases: Bases,
  assigned: [TaskId],
  known: [Task],
  steps: [Step],
  hire: Hire,
) -> Bool {
  opaque
  every id: TaskId {
    every at: Size {
      (bases.get(id) == at) == is_base(id, at, assigned, known, steps, hire)
    }
  }
}

proof fn later_steps_change_no_match(
  last: Int,
  earlier: [TaskId],
  assigned: [TaskId],
  known: [Task],
  steps: [Step],
  hire: Hire,
) {
  require earlier.is_prefix_of(assigned), 0 <= last <= earlier.size
  decreases last
  claim every at in 0..last + 1 {
    every task: Task {
      matches(task, at, assigned, known, steps, hire)
        == matches(task, at, earlier, known, steps, hire)
    }
  }

  if last > 0 {
    later_steps_change_no_match(last - 1, earlier, assigned, known, steps, hire)
  }
}

proof fn new_work_matches(
  task: Task,
  assigned: [TaskId],
  known: [Task],
  steps: [Step],
  hire: Hire,
) {
  require catalog.is_ordered(steps), assigned.size < steps.size

  spec step = steps[assigned.size]

  require is_made_for(task, step, hire)
  require every id: TaskId {
    task.depends_on.has(id) == any at in step.depends_on { assigned[at] == id }
  }

  claim matches(task, assigned.size, assigned, known, steps, hire)

  prove every at in step.depends_on {
    task.depends_on.has(assigned[at]) and is_base(assigned[at], at, assigned, known, steps, hire)
  }
}

proof fn bases_grow(
  before: Bases,
  after: Bases,
  earlier: [TaskId],
  assigned: [TaskId],
  plan: [Task],
  known: [Task],
  steps: [Step],
  hire: Hire,
) {
  spec last = earlier.size

  require catalog.is_ordered(steps), known.is_prefix_of(plan)
  require earlier.is_prefix_of(assigned), assigned.size == last + 1
  require is_assignment(assigned, plan, known, steps, hire)
  require lists_bases(before, earlier, known, steps, hire)
  require every id: TaskId {
    if id == assigned[last]
        or (id < known.size
          and stays_good(known[id])
          and matches(known[id], last, earlier, known, steps, hire)) {
      after.get(id) == last
    } else {
      after.get(id) == before.get(id)
    }
  }

  claim lists_bases(after, assigned, known, steps, hire)

  later_steps_change_no_match(last, earlier, assigned, known, steps, hire)
}

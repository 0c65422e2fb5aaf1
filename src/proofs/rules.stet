// How the rules follow from what each stage of `adjust` claims.

part of rules

// The plan is the assigned tasks, and they're still the work that they were when assigned.
spec fn is_plan_of(plan: [Task], matched: [Task], assigned: [Size]) -> Bool {
  plan.size == matched.size and every id, task in plan {
    ledger.is_same_work(matched[id], task) and is_planned(task) == assigned.has(id)
  }
}

proof fn fits_if_it_matches(
  task: Task,
  at: Int,
  plan: [Task],
  assigned: [Size],
  steps: [Step],
  hire: Hire,
) {
  require catalog.is_ordered(steps), assigned.size == steps.size, 0 <= at < steps.size
  require every position, id in assigned {
    id < plan.size and plan[id].template == steps[position].template.id
  }

  require every id, other in plan { is_planned(other) == assigned.has(id) }
  require task.template == steps[at].template.id, every id in task.depends_on { id < plan.size }
  claim fits(task, plan, steps, hire) == matching.matches(task, steps[at], assigned, hire)
}

pub proof fn assigned_plan_is_right(
  plan: [Task],
  matched: [Task],
  assigned: [Size],
  steps: [Step],
  hire: Hire,
) {
  require catalog.is_ordered(steps), ledger.is_layered(plan)
  require matching.is_assignment(assigned, matched, steps, hire), assigned.size == steps.size
  require is_plan_of(plan, matched, assigned)
  claim plans_just_what_is_needed(plan, steps, hire)

  prove every at, id in assigned { fits(plan[id], plan, steps, hire) } by {
    fits_if_it_matches(plan[id], at, plan, assigned, steps, hire)
  }
}

// Whether old work that fits keeps new work out of the plan, and planned work comes before the
// rest.
pub spec fn prefers_old_work(plan: [Task], known: [Task], steps: [Step], hire: Hire) -> Bool {
  every task in known {
    every id, chosen in plan {
      if task.status is :requested | :completed | :obsolete
          and fits(task, plan, steps, hire)
          and is_planned(chosen)
          and chosen.template == task.template {
        id < known.size and (is_planned(known[id]) or not is_planned(task))
      }
    }
  }
}

pub proof fn assigned_plan_prefers_old_work(
  plan: [Task],
  known: [Task],
  matched: [Task],
  assigned: [Size],
  steps: [Step],
  hire: Hire,
) {
  require catalog.is_ordered(steps), ledger.is_layered(known), known.size <= plan.size
  require matching.is_assignment(assigned, matched, steps, hire), assigned.size == steps.size
  require matching.reuses_work(assigned, known, steps, hire), is_plan_of(plan, matched, assigned)
  claim prefers_old_work(plan, known, steps, hire)

  prove every task in known {
    every at, step in steps {
      if task.template == step.template.id {
        fits(task, plan, steps, hire) == matching.matches(task, step, assigned, hire)
      }
    }
  } by {
    fits_if_it_matches(task, at, plan, assigned, steps, hire)
  }
}

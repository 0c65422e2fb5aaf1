// How the rules follow from what each stage of `adjust` claims.

part of rules

// The plan is the assigned tasks, and the known ones are still the work that they were.
spec fn is_plan_of(plan: [Task], known: [Task], assigned: [Size], steps: [Step]) -> Bool {
  catalog.is_ordered(steps)
    and ledger.is_intact(plan)
    and assigned.size == steps.size
    and known.size <= plan.size
    and every at, id in assigned {
      id < plan.size and plan[id].template == steps[at].template.id
    }
    and every id, task in known { ledger.is_same_work(task, plan[id]) }
    and every id, task in plan {
      is_planned(task) == assigned.has(id)
        and matching.stays_good(task) == (id < known.size and matching.stays_good(known[id]))
    }
}

proof fn fits_if_it_matches(
  task: Task,
  twin: Task,
  at: Int,
  plan: [Task],
  known: [Task],
  assigned: [Size],
  steps: [Step],
  hire: Hire,
) {
  require is_plan_of(plan, known, assigned, steps), 0 <= at < steps.size
  require task.template == steps[at].template.id, ledger.is_same_work(task, twin)
  require task.id < plan.size, every id in task.depends_on { id < task.id }
  decreases at
  claim fits(task, plan, steps, hire) == matching.matches(twin, at, assigned, known, steps, hire)

  prove every id in task.depends_on {
    every below in steps[at].depends_on {
      matching.is_base(id, below, assigned, known, steps, hire)
        == (is_work_for(id, below, plan, steps)
          and (is_planned(plan[id])
            or (matching.stays_good(plan[id]) and fits(plan[id], plan, steps, hire))))
    }
  } by {
    if id < known.size and is_work_for(id, below, plan, steps) {
      fits_if_it_matches(plan[id], known[id], below, plan, known, assigned, steps, hire)
    }
  }
}

pub proof fn assigned_plan_is_right(
  plan: [Task],
  known: [Task],
  matched: [Task],
  assigned: [Size],
  steps: [Step],
  hire: Hire,
) {
  require is_plan_of(plan, known, assigned, steps)
  require matching.is_assignment(assigned, matched, known, steps, hire)
  require plan.size == matched.size,
    every id, task in plan { ledger.is_same_work(task, matched[id]) }
  claim plans_just_what_is_needed(plan, steps, hire)
  claim every id, task in known {
    fits(task, plan, steps, hire) == fits(plan[id], plan, steps, hire)
  }

  prove every at, id in assigned { fits(plan[id], plan, steps, hire) } by {
    fits_if_it_matches(plan[id], matched[id], at, plan, known, assigned, steps, hire)
  }
}

// Whether no old work that fits should have been in the plan instead.
pub spec fn prefers_old_work(plan: [Task], known: [Task], steps: [Step], hire: Hire) -> Bool {
  every rival, task in known {
    every id, chosen in plan {
      if fits(task, plan, steps, hire) and is_planned(chosen) and chosen.template == task.template {
        not matching.outranks(rival, id, known)
      }
    }
  }
}

pub proof fn assigned_plan_prefers_old_work(
  plan: [Task],
  known: [Task],
  assigned: [Size],
  steps: [Step],
  hire: Hire,
) {
  require is_plan_of(plan, known, assigned, steps)
  require matching.reuses_work(assigned, known, steps, hire)
  claim prefers_old_work(plan, known, steps, hire)

  prove every task in known {
    every at, step in steps {
      if task.template == step.template.id {
        fits(task, plan, steps, hire) == matching.matches(task, at, assigned, known, steps, hire)
      }
    }
  } by {
    fits_if_it_matches(task, task, at, plan, known, assigned, steps, hire)
  }
}

// Planned work that fits can only be outranked if it's redundant.
pub proof fn fitting_work_stays(plan: [Task], known: [Task], steps: [Step], hire: Hire) {
  require prefers_old_work(plan, known, steps, hire), plans_just_what_is_needed(plan, steps, hire)
  require known.size <= plan.size,
    every id, task in known {
      ledger.is_same_work(task, plan[id])
        and fits(task, plan, steps, hire) == fits(plan[id], plan, steps, hire)
        and if is_planned(task) and is_planned(plan[id]) { plan[id].status == task.status }
    }

  claim keeps_what_fits(plan, known, steps, hire)
}

// Work that could be reversed is only taken back into the plan if no planned task fits.
pub proof fn late_work_displaces_nothing(
  plan: [Task],
  known: [Task],
  stored: [Task],
  steps: [Step],
  hire: Hire,
) {
  require prefers_old_work(plan, known, steps, hire), stored.size == known.size <= plan.size
  require every id, task in stored {
    ledger.is_same_work(Task { ..task, reversal: known[id].reversal }, known[id])
      and ledger.is_same_work(known[id], plan[id])
      and is_planned(task) == is_planned(known[id])
  }

  claim every id, task in stored {
    every other in stored {
      if not is_planned(task)
          and is_planned(plan[id])
          and plan[id].reversal is not none
          and is_planned(other)
          and other.template == task.template {
        not fits(other, plan, steps, hire)
      }
    }
  }
}

// Work that isn't listed waits for the reversal, so by rule 7 it begins no sooner than that is due.
pub proof fn unlisted_work_comes_later(
  listed: [Conflict],
  plan: [Task],
  known: [Task],
  steps: [Step],
  hire: Hire,
  followed: [Calendar],
  today: Day,
) {
  require lists_conflicts(listed, plan), plans_just_what_is_needed(plan, steps, hire)
  require plan.size == followed.size,
    date_rules.can_be_followed(plan, known, steps, followed, today)
  claim date_rules.hides_no_overlap(listed, plan, followed, today)
}

pub proof fn ended_waits_drop_off(
  plan: [Task],
  known: [Task],
  steps: [Step],
  hire: Hire,
  followed: [Calendar],
  today: Day,
) {
  require plans_just_what_is_needed(plan, steps, hire)
  require date_rules.can_be_followed(plan, known, steps, followed, today)
  claim every task in plan {
    every other in task.schedule.waits_for {
      if task.status is :requested { other < plan.size and not date_rules.is_settled(plan[other]) }
    }
  }
}

// A ticket waits for the open work that it's built on, so it begins no sooner than that is due.
pub proof fn open_work_comes_first(
  plan: [Task],
  known: [Task],
  steps: [Step],
  hire: Hire,
  followed: [Calendar],
  today: Day,
) {
  require plans_just_what_is_needed(plan, steps, hire), plan.size == followed.size
  require date_rules.can_be_followed(plan, known, steps, followed, today)
  claim date_rules.skips_no_open_work(plan, known, followed, today)

  prove every id, task in plan {
    if task.status is :requested {
      date_rules.skips_nothing_under(id, plan, known, followed[id], today)
    }
  } by {
    if steps.first_where(each => each.template.id == task.template) is some(step) {
      waits_cover_open_work(id, step, plan, known, steps, followed, today)
    }
  }
}

proof fn waits_cover_open_work(
  id: Size,
  step: Step,
  plan: [Task],
  known: [Task],
  steps: [Step],
  followed: [Calendar],
  today: Day,
) {
  require id < plan.size, id < followed.size
  require date_rules.can_follow(id, plan[id].schedule, step, plan, known, steps, followed, today)
  claim date_rules.skips_nothing_under(id, plan, known, followed[id], today)

  prove every base in plan[id].depends_on {
    every lower, other in plan {
      if other.status is :requested
          and date_rules.leads_down(date_rules.finished_links(plan), base, lower) {
        date_rules.must_wait(id, step, lower, plan, steps)
      }
    }
  }
}

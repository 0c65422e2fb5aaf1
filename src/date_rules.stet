// The rules in NOTES.md about dates, as `adjust` claims them. Like those in rules.stet, they call
// none of the code that they judge. `followed` has each task's calendar, and `own` is one of those.

import ./calendar { Calendar, Day }
import ./catalog { Step }
import ./conflicts { Conflict }
import ./ledger { Schedule, Task, TaskId }
import ./shortfalls { Link, Shortfall }
import ./undoing

pub spec fn is_settled(task: Task) -> Bool {
  task.status is :completed | :canceled | :reversed
    or (task.status is :obsolete and task.reversal is none)
}

// Whether a task's begin date had come by this day, and all that it waited for was done.
pub spec fn could_begin(id: Int, day: Int, known: [Task]) -> Bool {
  0 <= id < known.size
    and known[id].schedule.begin <= day
    and every other in known[id].schedule.waits_for {
      other < known.size
        and is_settled(known[other])
        and if known[other].reported_on is some(on) { on <= day }
    }
}

pub spec fn is_underway(id: Int, known: [Task], own: Calendar, today: Day) -> Bool {
  could_begin(id, own.on_or_before(today - 1), known)
}

// What each task is built on if it's finished, and otherwise nothing.
pub spec fn finished_links(plan: [Task]) -> [[TaskId]] {
  plan.map(task => if task.status is :completed | :obsolete { task.depends_on[..] } else { [] })
}

// Whether any number of links, even none, lead from one task to the other.
pub spec fn leads_down(links: [[TaskId]], upper: Int, lower: Int) -> Bool {
  opaque

  decreases upper

  upper == lower
    or (0 <= upper < links.size
      and any base in links[upper] { base < upper and leads_down(links, base, lower) })
}

// Whether a task is built on another, or that's the planned work for a step that its own follows.
spec fn follows(id: Int, step: Step, earlier: TaskId, plan: [Task], steps: [Step]) -> Bool {
  task = plan.get(id) else return false
  other = plan.get(earlier) else return false
  task.depends_on.has(earlier)
    or (other.status is :requested | :completed
      and any at in step.follows { at < steps.size and steps[at].template.id == other.template })
}

// A task waits for the open work that it follows, for the open work under the finished work that it
// follows, and for old work that it mustn't overlap.
pub spec fn must_wait(id: Int, step: Step, wait: TaskId, plan: [Task], steps: [Step]) -> Bool {
  opaque
  other = plan.get(wait) else return false
  match other.status {
    :requested => any earlier: TaskId {
      follows(id, step, earlier, plan, steps) and leads_down(finished_links(plan), earlier, wait)
    }
    :canceling | :obsolete | :reversing => other.template == step.template.id
      and other.reversal is some(reversal)
      and not reversal.allows_overlap
    else => false
  }
}

// Work that's underway began on the first working day that it could, and waits for nothing. Other
// work begins no sooner than today, and waits for just what it must.
pub spec fn may_begin(
  id: Int,
  begin: Int,
  waits_for: [TaskId],
  step: Step,
  plan: [Task],
  known: [Task],
  steps: [Step],
  own: Calendar,
  today: Day,
) -> Bool {
  opaque
  if is_underway(id, known, own, today) {
    waits_for.size == 0
      and begin < today
      and own.is_open(begin)
      and could_begin(id, begin, known)
      and not could_begin(id, own.on_or_before(begin - 1), known)
  } else {
    begin >= today and every other: TaskId {
      waits_for.has(other) == must_wait(id, step, other, plan, steps)
    }
  }
}

pub spec fn days_to_undo(task: Task) -> Int {
  if task.status is :obsolete | :reversing and task.reversal is some(reversal) {
    reversal.lead_days
  } else {
    0
  }
}

// A cancel, or a reversal that hasn't been issued, has no due date. This is the least it can take.
pub spec fn due_date(task: Task, own: Calendar, today: Day) -> Int {
  if task.status is :requested | :reversing {
    max(task.schedule.due, own.on_or_after(today))
  } else {
    own.plus(today, days_to_undo(task))
  }
}

// The last day on which a task's reversal can begin, if it's to be over by this one.
pub spec fn latest_begin(task: Task, own: Calendar, day: Int) -> Int {
  own.plus(own.on_or_before(day), -days_to_undo(task))
}

// Whether a task can be over by this day. A reversal that hasn't been issued comes after each
// cancel and reversal of the work on top of it.
pub spec fn is_over_by(id: Int, day: Int, plan: [Task], followed: [Calendar], today: Day) -> Bool {
  opaque

  decreases plan.size - id

  task = plan.get(id) else return false
  own = followed.get(id) else return false
  due_date(task, own, today) <= day and every upper in id + 1..plan.size {
    if task.status is :obsolete and is_undone_before(upper, id, plan) {
      is_over_by(upper, latest_begin(task, own, day), plan, followed, today)
    }
  }
}

pub spec fn is_undone_before(upper: Int, lower: Int, plan: [Task]) -> Bool {
  task = plan.get(upper) else return false
  task.status is not :requested
    and not is_settled(task)
    and undoing.rests_on(plan.map(each => each.depends_on), upper, lower)
}

pub spec fn has_time_for(lead_days: Int, schedule: Schedule, own: Calendar) -> Bool {
  own.is_open(schedule.begin)
    and own.is_open(schedule.due)
    and schedule.due >= own.plus(schedule.begin, lead_days)
}

// Whether a task could be done on this schedule, given the others' in the plan.
pub spec fn can_follow(
  id: Int,
  schedule: Schedule,
  step: Step,
  plan: [Task],
  known: [Task],
  steps: [Step],
  followed: [Calendar],
  today: Day,
) -> Bool {
  own = followed.get(id) else return false
  has_time_for(step.template.lead_days, schedule, own)
    and may_begin(id, schedule.begin, schedule.waits_for, step, plan, known, steps, own, today)
    and every other in schedule.waits_for {
      is_over_by(other, schedule.begin, plan, followed, today)
    }
}

// Rule 7. Each open ticket also has its whole lead time.
pub spec fn can_be_followed(
  plan: [Task],
  known: [Task],
  steps: [Step],
  followed: [Calendar],
  today: Day,
) -> Bool {
  opaque
  every id, task in plan {
    every step in steps {
      if task.status is :requested and task.template == step.template.id {
        can_follow(id, task.schedule, step, plan, known, steps, followed, today)
      }
    }
  }
}

// A reversal begins on the first working day from when it's issued, or later on from when it was to
// begin, and has its whole lead time.
pub spec fn dates_reversals(plan: [Task], known: [Task], followed: [Calendar], today: Day) -> Bool {
  known.size <= plan.size == followed.size and every id, task in known {
    schedule = plan[id].schedule
    from = if task.status is :reversing { task.schedule.begin } else { today }
    if plan[id].status is :reversing {
      has_time_for(days_to_undo(plan[id]), schedule, followed[id])
        and schedule.begin == followed[id].on_or_after(from)
    }
  }
}

// Whether a link takes just its task's lead time, or its reversal's. Overdue work ends on the
// first working day from today on.
pub spec fn takes_lead_time(
  link: Link,
  plan: [Task],
  steps: [Step],
  followed: [Calendar],
  today: Day,
) -> Bool {
  opaque
  task = plan.get(link.task) else return false
  own = followed.get(link.task) else return false
  if task.status is :requested {
    any step in steps {
      step.template.id == task.template
        and link.end == max(own.plus(link.begin, step.template.lead_days), own.on_or_after(today))
    }
  } else {
    not is_settled(task)
      and link.end == max(own.plus(link.begin, days_to_undo(task)), own.on_or_after(today))
  }
}

// Whether a link begins on its first working day from today on, or when its work or reversal does.
pub spec fn begins_at_once(
  link: Link,
  plan: [Task],
  known: [Task],
  followed: [Calendar],
  today: Day,
) -> Bool {
  opaque
  task = plan.get(link.task) else return false
  own = followed.get(link.task) else return false
  has_begun = task.status is :reversing
    or (task.status is :requested and is_underway(link.task, known, own, today))
  link.begin == if has_begun { task.schedule.begin } else { own.on_or_after(today) }
}

// Whether a link has to wait for another, and begins on its first working day once that has ended.
pub spec fn is_held_up(link: Link, previous: Link, plan: [Task], followed: [Calendar]) -> Bool {
  opaque
  task = plan.get(link.task) else return false
  own = followed.get(link.task) else return false
  link.begin == own.on_or_after(previous.end) and match task.status {
    :requested => task.schedule.waits_for.has(previous.task)
    :obsolete => undoing.rests_on(plan.map(each => each.depends_on), previous.task, link.task)
    else => false
  }
}

// Whether the chain shows that some requested task can't be done before `end`.
pub spec fn forces(
  chain: [Link],
  end: Int,
  plan: [Task],
  known: [Task],
  steps: [Step],
  followed: [Calendar],
  today: Day,
) -> Bool {
  last = chain.last() else return false
  last.end == end
    and last.task < plan.size
    and plan[last.task].status is :requested
    and begins_at_once(chain[0], plan, known, followed, today)
    and every link in chain { takes_lead_time(link, plan, steps, followed, today) }
    and every at in 1..chain.size { is_held_up(chain[at], chain[at - 1], plan, followed) }
}

pub spec fn is_ready_by(day: Int, plan: [Task], followed: [Calendar], today: Day) -> Bool {
  plan.size == followed.size and every id, task in plan {
    if task.status is :requested { due_date(task, followed[id], today) <= day }
  }
}

// Rule 6. Either the tickets meet the start date, or they miss it by the days reported, and the
// chain shows that no others could do better.
pub spec fn reports_lateness(
  shortfall: Shortfall?,
  start: Day,
  plan: [Task],
  known: [Task],
  steps: [Step],
  followed: [Calendar],
  today: Day,
) -> Bool {
  opaque
  late = shortfall else return is_ready_by(start, plan, followed, today)
  late.days_late > 0
    and is_ready_by(start + late.days_late, plan, followed, today)
    and forces(late.chain, start + late.days_late, plan, known, steps, followed, today)
}

// The harm behind rule 8, judged by the dates and not the waits. Unless someone is warned, the work
// that a reversal could take away is still to do, and doesn't begin until the reversal is due.
pub spec fn hides_no_overlap(
  listed: [Conflict],
  plan: [Task],
  followed: [Calendar],
  today: Day,
) -> Bool {
  plan.size == followed.size and every reversing, undone in plan {
    every planned, needed in plan {
      if undone.status is :reversing
          and undone.reversal?.allows_overlap == false
          and needed.status is :requested | :completed
          and needed.template == undone.template
          and not listed.has(Conflict { reversing, planned }) {
        needed.status is :requested
          and needed.schedule.begin >= due_date(undone, followed[reversing], today)
      }
    }
  }
}

// Rule 7, for the work that a ticket is built on, judged by the dates and not the waits.
pub spec fn skips_no_open_work(
  plan: [Task],
  known: [Task],
  followed: [Calendar],
  today: Day,
) -> Bool {
  plan.size == followed.size and every id, task in plan {
    if task.status is :requested { skips_nothing_under(id, plan, known, followed[id], today) }
  }
}

pub spec fn skips_nothing_under(
  id: Int,
  plan: [Task],
  known: [Task],
  own: Calendar,
  today: Day,
) -> Bool {
  opaque
  task = plan.get(id) else return false
  is_underway(id, known, own, today) or every base in task.depends_on {
    every lower, other in plan {
      if other.status is :requested and leads_down(finished_links(plan), base, lower) {
        task.schedule.begin >= other.schedule.due
      }
    }
  }
}

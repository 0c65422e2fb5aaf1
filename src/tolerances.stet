// Lets open tickets keep their dates through small slips.

import ./backlog { Backlog }
import ./catalog { Tolerance }
import ./critical_path { Span }
import ./date_rules
import ./instructions
import ./ledger { Schedule, Task, TaskId }
import ./matching { is_plan }
import ./timetable { Given, only_schedules_differ }
import ./tolerance_rules

// Gives an open ticket its own dates back if the plan's are only a little later, and its own can
// still be worked. The steps are in order, so what it waits for already has its final dates.
pub fn keep_dates(backlog: Backlog, edit plan: List<Task>, given: Given, spans: [Span]) {
  proved require is_plan(given.assigned, plan, given.steps)
    and waits_come_first(given.assigned, plan)
  claim tolerance_rules.stays_near_plan(
    plan,
    old plan,
    given.known,
    given.missed_cancels,
    given.steps,
  )
  claim only_moves_earlier(old plan, plan)
  claim has_kept(backlog, given.assigned.size, plan, old plan, given, spans)

  for position, id in given.assigned {
    invariant every later in position..given.assigned.size {
      plan[given.assigned[later]] == (old plan)[given.assigned[later]]
    }

    invariant has_kept(backlog, position, plan, old plan, given, spans)

    tolerance = given.steps[position].template.tolerance_days
    if tolerance == 0 or id >= given.known.size or plan[id].status is not :requested { continue }

    told = given.known[id].schedule
    kept = Schedule { ..plan[id].schedule, begin: told.begin, due: told.due }
    if slips_within(tolerance, told, plan[id].schedule)
        and not instructions.has_moved(told, kept, given.known, given.missed_cancels)
        and can_work(backlog, backlog.positions[id], kept, plan, spans) {
      plan[id].schedule = kept
    }
  }
}

fn slips_within(tolerance: Tolerance, told: Schedule, planned: Schedule) -> Bool {
  0 <= planned.begin - told.begin <= tolerance and 0 <= planned.due - told.due <= tolerance
}

// Whether the job at this position could be done on these dates, given the other tickets' own.
fn can_work(backlog: Backlog, at: Size, dates: Schedule, plan: [Task], spans: [Span]) -> Bool {
  claim result == is_workable(backlog, at, dates, plan, spans)

  job = backlog.jobs[at]
  dates.begin >= spans[at].begin
    and job.workdays.on_or_after(dates.begin) == dates.begin
    and job.workdays.on_or_after(dates.due) == dates.due
    and job.workdays.plus(dates.begin, job.lead_days) <= dates.due
    and dates.waits_for.all(other => {
      plan[other].status is not :requested or plan[other].schedule.due <= dates.begin
    })
}

pub spec fn waits_come_first(assigned: [TaskId], plan: [Task]) -> Bool {
  every position, id in assigned {
    id < plan.size and every later in position..assigned.size {
      if plan[id].status is :requested { not plan[id].schedule.waits_for.has(assigned[later]) }
    }
  }
}

pub spec fn only_moves_earlier(plan: [Task], final: [Task]) -> Bool {
  only_schedules_differ(plan, final) and every id, task in plan {
    schedule = final[id].schedule
    schedule.begin <= task.schedule.begin
      and schedule.due <= task.schedule.due
      and schedule.waits_for == task.schedule.waits_for
      and (task.status is :requested or schedule == task.schedule)
  }
}

pub spec fn is_workable(
  backlog: Backlog,
  at: Size,
  dates: Schedule,
  plan: [Task],
  spans: [Span],
) -> Bool {
  at < min(backlog.jobs.size, spans.size)
    and dates.begin >= spans[at].begin
    and date_rules.has_time_for(backlog.jobs[at].lead_days, dates, backlog.jobs[at].workdays.source)
    and every other in dates.waits_for {
      other < plan.size
        and if plan[other].status is :requested { plan[other].schedule.due <= dates.begin }
    }
}

spec fn is_decided(
  backlog: Backlog,
  id: TaskId,
  tolerance: Tolerance,
  planned: Schedule,
  final: [Task],
  given: Given,
  spans: [Span],
) -> Bool {
  opaque
  schedule = final.get(id)?.schedule else return false
  told = given.known.get(id)?.schedule else return schedule == planned
  kept = Schedule { ..planned, begin: told.begin, due: told.due }
  is_kept = slips_within(tolerance, told, planned)
    and instructions.still_stands(told, kept, given.known, given.missed_cancels)
    and backlog.positions.get(id) is some(at)
    and is_workable(backlog, at, kept, final, spans)
  schedule == if is_kept { kept } else { planned }
}

pub spec fn has_kept(
  backlog: Backlog,
  done: Int,
  final: [Task],
  plan: [Task],
  given: Given,
  spans: [Span],
) -> Bool {
  done <= min(given.assigned.size, given.steps.size) and every position in 0..done {
    id = given.assigned[position]
    id < plan.size
      and if plan[id].status is :requested {
        is_decided(
          backlog,
          id,
          given.steps[position].template.tolerance_days,
          plan[id].schedule,
          final,
          given,
          spans,
        )
      }
  }
}

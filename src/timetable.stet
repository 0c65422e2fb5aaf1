// Gives the pending tasks their dates, and says whether the start date can be met.

part proofs/reversals, proofs/shortfall, proofs/timetable, proofs/tolerance

import ./backlog { Backlog, is_requested_job, is_undoing_job }
import ./calendar { Calendar, Day }
import ./catalog { Step }
import ./critical_path { Job, Span, on_calendar }
import ./date_rules
import ./ledger { Schedule, Task, TaskId }
import ./matching { is_plan }
import ./problem { Problem }
import ./reversal_order
import ./shortfalls { Link, Shortfall, is_link_for, position_of }
import ./tolerance_rules
import ./tolerances { is_workable, only_moves_earlier }
import ./workdays { Workdays, sources_of }

// What a plan's dates are worked out from.
pub data Given {
  known: [Task],
  missed_cancels: [Bool],
  steps: [Step],
  // The plan's task for each step.
  assigned: [TaskId],
  // The working days of each task in the plan.
  workdays: [Frozen<Workdays>],
  start: Day,
  today: Day,
}

pub spec fn Given.followed(self) -> [Calendar] { sources_of(@workdays) }

// Sets the schedule of each task that's requested or reversing.
pub fn set_dates(edit plan: List<Task>, given: Given) -> Shortfall? fails Problem {
  spec known = given.known
  spec steps = given.steps
  spec followed = given.followed()
  spec today = given.today
  proved require is_plan(given.assigned, plan, steps) and ledger.is_intact(plan)
  proved require given.workdays.size == plan.size
  claim only_schedules_differ(old plan, plan) and waits_exist(plan)
  claim if succeeds { keeps_reversals(old plan, plan, followed) }
  claim if succeeds {
    date_rules.can_be_followed(plan, known, steps, followed, today)
  }

  claim if succeeds {
    date_rules.reports_lateness(result, given.start, plan, known, steps, followed, today)
  }

  claim if succeeds {
    tolerance_rules.tolerates_small_slips(plan, known, given.missed_cancels, steps, followed, today)
  }

  backlog = Backlog.of(plan, given)
  spans = critical_path.earliest(backlog.jobs, given.today)
  deadlines = critical_path.deadlines(backlog.jobs)
  write_schedules(backlog, edit plan, spans, deadlines, given.today)
  shortfall = shortfalls.find(backlog, plan, spans, given.start)

  spec worked = Worked { given, undated: old plan, backlog, spans, deadlines, plan }
  proof {
    tickets_can_be_followed(worked)
    lateness_is_reported(shortfall, worked)
    steps_follow_their_waits(worked)
  }

  tolerances.keep_dates(backlog, edit plan, given, spans)
  proof {
    small_slips_are_tolerated(plan, worked)
    kept_dates_can_be_followed(plan, worked)
    kept_dates_hide_no_lateness(shortfall, plan, worked)
  }

  shortfall
}

fn write_schedules(
  backlog: Backlog,
  edit plan: List<Task>,
  spans: [Span],
  deadlines: [Int],
  today: Day,
) fails Problem {
  proved require spans.size == backlog.ids.size and deadlines.size == backlog.ids.size
  proved require waits_exist(plan) and every id in backlog.ids { id < plan.size }
  claim only_schedules_differ(old plan, plan) and waits_exist(plan)
  claim if succeeds {
    has_scheduled(backlog, backlog.ids.size, plan, spans, deadlines, today)
  }

  for at, job in backlog.jobs {
    invariant has_scheduled(backlog, at, plan, spans, deadlines, today)

    id = backlog.ids[at]
    if plan[id].status is :requested | :reversing {
      dates = dates_for(job, spans[at], deadlines[at], plan[id].schedule.due, today)
      waits_for = job.waits_for.map(other => backlog.ids[other])
      prove waits_for == backlog.waits[at]
      plan[id].schedule = Schedule {
        begin: on_calendar(dates.begin),
        due: on_calendar(dates.end),
        waits_for: waits_for.sorted(),
      }
    }
  }
}

// Work is due at its deadline, or as soon as possible if that's out of reach.
fn dates_for(job: Job, soonest: Span, deadline: Int, was_due: Day, today: Day) -> Span {
  spec own = job.workdays.source
  claim if own.is_open(soonest.begin) and own.is_open(deadline) {
    result.end >= own.plus(result.begin, job.lead_days) and result.begin >= soonest.begin
  }

  claim result.end >= today or result.end >= was_due

  // An overdue task is left overdue, but none is made so.
  kept = job.workdays.on_or_after(min(was_due, today))
  end = max(max(deadline, job.workdays.plus(soonest.begin, job.lead_days)), kept)
  is_underway = soonest.begin < today
  Span {
    begin: if is_underway { soonest.begin } else { job.workdays.plus(end, -job.lead_days) },
    end,
  }
}

pub spec fn only_schedules_differ(before: [Task], after: [Task]) -> Bool {
  after.size == before.size
    and every id, task in before { after[id] == Task { ..task, schedule: after[id].schedule } }
}

spec fn keeps_reversals(before: [Task], after: [Task], followed: [Calendar]) -> Bool {
  after.size == before.size == followed.size and every id, task in before {
    if task.status is :reversing {
      after[id].schedule.begin == followed[id].on_or_after(task.schedule.begin)
        and date_rules.has_time_for(date_rules.days_to_undo(task), after[id].schedule, followed[id])
    }
  }
}

spec fn waits_exist(plan: [Task]) -> Bool {
  every task in plan {
    every other in task.schedule.waits_for { other < plan.size }
  }
}

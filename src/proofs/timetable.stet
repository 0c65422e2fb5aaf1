// How the rules about tasks' dates follow from what the scheduler claims of jobs.

part of timetable

spec fn is_schedule_for(
  schedule: Schedule,
  job: Job,
  waits: [TaskId],
  soonest: Span,
  deadline: Int,
  today: Day,
) -> Bool {
  opaque
  own = job.workdays.source
  aim = max(deadline, own.plus(soonest.begin, job.lead_days))
  aim <= schedule.due <= max(aim, own.on_or_after(today))
    and (schedule.due == deadline or own.is_open(schedule.due))
    and every other: TaskId { schedule.waits_for.has(other) == waits.has(other) }
    and schedule.begin
      == if soonest.begin < today { soonest.begin } else { own.plus(schedule.due, -job.lead_days) }
}

spec fn has_scheduled(
  backlog: Backlog,
  done: Int,
  plan: [Task],
  spans: [Span],
  deadlines: [Int],
  today: Day,
) -> Bool {
  done <= backlog.ids.size
    and done <= spans.size
    and done <= deadlines.size
    and every at in 0..done {
      id = backlog.ids[at]
      id < plan.size
        and if plan[id].status is :requested | :reversing {
          is_schedule_for(
            plan[id].schedule,
            backlog.jobs[at],
            backlog.waits[at],
            spans[at],
            deadlines[at],
            today,
          )
        }
    }
}

// All that `set_dates` is given, and works out.
data Worked {
  given: Given,
  // The plan, before it had this call's dates.
  undated: List<Task>,
  backlog: Backlog,
  spans: List<Span>,
  deadlines: List<Int>,
  plan: List<Task>,
}

spec fn Worked.is_consistent(self) -> Bool {
  jobs = @backlog.jobs
  catalog.is_ordered(@given.steps)
    and @backlog.has_right_jobs(@undated, @given)
    and @backlog.has_all_pending(@undated)
    and only_schedules_differ(@undated, @plan)
    and @spans.size == jobs.size
    and critical_path.leaves_time_from(0, jobs, @deadlines)
    and every at in 0..jobs.size {
      critical_path.is_workable(at, jobs, @spans, @given.today)
        and critical_path.is_prompt(at, jobs, @spans, @given.today)
        and @deadlines[at] <= jobs[at].target
    }
    and has_scheduled(@backlog, jobs.size, @plan, @spans, @deadlines, @given.today)
}

proof fn dates_change_no_waits(
  id: TaskId,
  step: Step,
  before: [Task],
  after: [Task],
  steps: [Step],
) {
  require only_schedules_differ(before, after)
  claim every other: TaskId {
    date_rules.must_wait(id, step, other, after, steps)
      == date_rules.must_wait(id, step, other, before, steps)
  }
}

// A ticket may begin on any day from the soonest to the planned one.
proof fn ticket_may_begin(at: Size, dates: Schedule, step: Step, final: [Task], worked: Worked) {
  spec given = worked.given

  require worked.is_consistent(), at < worked.backlog.ids.size, given.steps.has(step)

  spec id = worked.backlog.ids[at]
  spec task = worked.plan[id]

  require task.status is :requested, task.template == step.template.id
  require worked.spans[at].begin <= dates.begin <= task.schedule.begin
  require dates.waits_for == task.schedule.waits_for, only_schedules_differ(worked.undated, final)

  claim date_rules.may_begin(
    id,
    dates.begin,
    dates.waits_for,
    step,
    final,
    given.known,
    given.steps,
    given.followed()[id],
    given.today,
  )

  job = worked.backlog.jobs[at]
  waits = worked.backlog.waits[at]
  soonest = worked.spans[at]
  prove is_schedule_for(task.schedule, job, waits, soonest, worked.deadlines[at], given.today)
  prove if waits.size == 0 { dates.waits_for.size == 0 }
  dates_change_no_waits(id, step, worked.undated, final, given.steps)
}

proof fn ticket_can_be_followed(at: Size, step: Step, worked: Worked) {
  spec given = worked.given

  require worked.is_consistent(), at < worked.backlog.ids.size, given.steps.has(step)

  spec id = worked.backlog.ids[at]

  require worked.plan[id].status is :requested, worked.plan[id].template == step.template.id

  claim date_rules.can_follow(
    id,
    worked.plan[id].schedule,
    step,
    worked.plan,
    given.known,
    given.steps,
    given.followed(),
    given.today,
  )

  schedule = worked.plan[id].schedule
  job = worked.backlog.jobs[at]
  waits = worked.backlog.waits[at]
  prove is_schedule_for(schedule, job, waits, worked.spans[at], worked.deadlines[at], given.today)
  prove is_requested_job(id, job, waits, worked.undated, given)
  prove critical_path.is_prompt(at, worked.backlog.jobs, worked.spans, given.today)
  ticket_may_begin(at, schedule, step, worked.plan, worked)

  prove every other in job.waits_for {
    date_rules.is_over_by(
      worked.backlog.ids[other],
      schedule.begin,
      worked.plan,
      given.followed(),
      given.today,
    )
  } by {
    if worked.plan[worked.backlog.ids[other]].status is not :requested {
      stack_is_undone_by(other, schedule.begin, worked)
    }
  }

  prove every other in schedule.waits_for {
    any position in job.waits_for { worked.backlog.ids[position] == other }
  }
}

proof fn tickets_can_be_followed(worked: Worked) {
  require worked.is_consistent()
  claim date_rules.can_be_followed(
    worked.plan,
    worked.given.known,
    worked.given.steps,
    worked.given.followed(),
    worked.given.today,
  )
  claim keeps_reversals(worked.undated, worked.plan, worked.given.followed())

  prove every at, id in worked.backlog.ids {
    every step in worked.given.steps {
      if worked.plan[id].status is :requested and worked.plan[id].template == step.template.id {
        date_rules.can_follow(
          id,
          worked.plan[id].schedule,
          step,
          worked.plan,
          worked.given.known,
          worked.given.steps,
          worked.given.followed(),
          worked.given.today,
        )
      }
    }
  } by {
    ticket_can_be_followed(at, step, worked)
  }
}
